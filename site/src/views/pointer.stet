// How the mouse and fingers take hold of a surface, move on it and let go. The mouse goes by its
// left button alone, whatever the others do.
import browser
import vectors { vec2 }
import /site/src/editor
import /site/src/game
import /site/src/rules/grid { Point, columns }

pub type Surface = sea | stick | board

// Its bit among the buttons that are down. A finger or a pen that's touching sets it too.
const left_button = 1

fn is_left_down(event: browser.PointerEvent) -> Bool { (event.buttons & left_button) != 0 }

// While another button is down, the left one's press and release each come as a pointermove.
fn has_left_changed(event: browser.PointerEvent) -> Bool { event.button == 0 }

// A pen is a finger while it's touching, and a mouse while it hovers.
fn is_finger(event: browser.PointerEvent) -> Bool {
  event.pointer_type != "mouse" and is_left_down(event)
}

// Handlers in the markup would capture the mouse at a press of any button, and not just the left.
pub fn listen(element: Element, surface: Surface) {
  element.on_pointerdown(event => follow(event, element, surface))
  element.on_pointermove(event => follow(event, element, surface))
  element.on_pointercancel(event => let_go(event, element, surface))

  // A stroke needs its last place. On the sea, that would take the aim from a finger or the keys.
  element.on_pointerup(event => match surface {
    :board => follow(event, element, surface)
    :sea | :stick => let_go(event, element, surface)
  })

  // After a flick, Chromium coasts even where nothing scrolls, and takes the next tap as a brake.
  element.on_touchmove(event => event.prevent_default())
}

fn follow(event: browser.PointerEvent, element: Element, surface: Surface) {
  if is_left_down(event) and has_left_changed(event) {
    take_hold(event, element, surface)
  } else if is_left_down(event) {
    move(event, element, surface)
  } else if surface == :board and has_left_changed(event) {
    // A stroke runs on to where the button comes up.
    move(event, element, surface)
    let_go(event, element, surface)
  } else {
    // Even a pointer that's hovering lets go, in case the page didn't hear its button come up.
    let_go(event, element, surface)
    move(event, element, surface)
  }
}

fn take_hold(event: browser.PointerEvent, element: Element, surface: Surface) {
  (id, place) = (event.pointer_id, place_of(event, element, surface))

  // This fails for a pointer that has already gone, whose last event is still to come.
  element.set_pointer_capture(id) catch _ {}
  match surface {
    :sea if is_finger(event) => game.touch_sea(id, place)
    :sea => {
      game.point_at(place)
      game.hold(:pointer(id), :spray)
    }
    :stick => game.touch_stick(id, place)
    :board => editor.press(:pointer(id), place)
  }
}

fn move(event: browser.PointerEvent, element: Element, surface: Surface) {
  (id, place) = (event.pointer_id, place_of(event, element, surface))
  match surface {
    :sea if is_finger(event) => game.slide_on_sea(id, place)
    :sea => game.point_at(place)
    :stick => game.tilt_stick(id, place)
    :board => {
      // A browser sends one move a frame. Only the brush needs the corners turned since the last.
      if event.supports("getCoalescedEvents") {
        for step in event.get_coalesced_events() {
          editor.move_to(:pointer(id), place_of(step, element, surface))
        }
      }

      editor.move_to(:pointer(id), place)
    }
  }
}

fn let_go(event: browser.PointerEvent, element: Element, surface: Surface) {
  id = event.pointer_id
  match surface {
    :sea | :stick => {
      game.release(:pointer(id))

      // A capture lasts until all the buttons are up, so a press on one of these two could seem to
      // be on the other. The board has no such neighbor.
      if element.has_pointer_capture(id) { element.release_pointer_capture(id) }
    }
    :board => editor.lift(:pointer(id))
  }
}

// The sea goes by pixels, the stick from -1 to 1 each way, and the board by cells.
fn place_of(event: browser.PointerEvent, element: Element, surface: Surface) -> Point {
  box = element.get_bounding_client_rect()
  pixel = vec2(event.client_x - box.x, event.client_y - box.y)
  match surface {
    :sea => pixel
    :stick => pixel.over(vec2(box.width, box.height)) * 2.0 - vec2(1.0, 1.0)
    :board => pixel * F64(columns) / box.width
  }
}
