// How the mouse and fingers take hold of the sea or the stick, and let go of it.
import browser
import vectors { vec2 }
import /site/src/game
import /site/src/rules/grid { Point }
import ./taps { prevent_coasting }

pub type Surface = sea | stick

// Its bit among the buttons that are down. A finger or a pen that's touching sets it too.
const left_button = 1

pub fn is_left_down(event: browser.PointerEvent) -> Bool { (event.buttons & left_button) != 0 }

// A pen is a finger while it's touching, and a mouse while it hovers.
fn is_finger(event: browser.PointerEvent) -> Bool {
  event.pointer_type != "mouse" and is_left_down(event)
}

// Handlers in the markup would have the element keep the mouse until all its buttons were up, so a
// press elsewhere could seem to be on it. These keep the mouse only while the left one is down.
pub fn listen(element: Element, surface: Surface) {
  element.on_pointerdown(event => follow(event, element, surface))
  element.on_pointermove(event => follow(event, element, surface))
  element.on_pointerup(event => let_go(event.pointer_id, element))
  element.on_pointercancel(event => let_go(event.pointer_id, element))
  prevent_coasting(element)
}

// While another button is down, the left one's press and release each come as a pointermove.
fn follow(event: browser.PointerEvent, element: Element, surface: Surface) {
  if not is_left_down(event) {
    let_go(event.pointer_id, element)
  } else if event.button == 0 {
    return take_hold(event, element, surface)
  }

  move(event, element, surface)
}

fn take_hold(event: browser.PointerEvent, element: Element, surface: Surface) {
  (id, place) = (event.pointer_id, place_of(event, element, surface))

  // This fails for a pointer that has already gone, whose last event is still to come.
  element.set_pointer_capture(id) catch _ {}
  match surface {
    :sea if is_finger(event) => game.touch_sea(id, place)
    :sea => {
      game.point_at(place)
      game.hold(:pointer(id), :spray)
    }
    :stick => game.touch_stick(id, place)
  }
}

fn move(event: browser.PointerEvent, element: Element, surface: Surface) {
  (id, place) = (event.pointer_id, place_of(event, element, surface))
  match surface {
    :sea if is_finger(event) => game.slide_on_sea(id, place)
    :sea => game.point_at(place)
    :stick => game.tilt_stick(id, place)
  }
}

fn let_go(id: Int, element: Element) {
  game.release(:pointer(id))
  if element.has_pointer_capture(id) { element.release_pointer_capture(id) }
}

// The sea goes by pixels, and the stick from -1 to 1 each way.
fn place_of(event: browser.PointerEvent, element: Element, surface: Surface) -> Point {
  box = element.get_bounding_client_rect()
  pixel = vec2(event.client_x - box.x, event.client_y - box.y)
  match surface {
    :sea => pixel
    :stick => pixel.over(vec2(box.width, box.height)) * 2.0 - vec2(1.0, 1.0)
  }
}
