// Sees that each tap on a button makes one click. Chromium only makes one for a finger that has had
// the screen to itself, so the rest are made here.
import browser
import vectors { vec2 }
import /site/src/rules/grid { Point }

// In pixels. A finger that lifts farther than this from where it landed has slid off.
const longest_slip = 20.0

// Where each finger that's down landed.
var landings = Map<Int, Point>()

// Whether another finger has been down with the latest one.
var is_crowded = false

// These are touch events, since there are no pointer events while a finger is scrolling.
pub fn listen(page: Element) {
  page.on_touchstart(event => land(event), passive: true)
  page.on_touchend(event => lift(event))

  // The fingers that are down have been interrupted, or have begun to scroll or zoom.
  page.on_pointercancel(_ => @landings.clear())
}

fn land(event: TouchEvent) {
  @is_crowded = event.touches.size > 1
  for touch in event.changed_touches { @landings[touch.identifier] = place_of(touch) }
}

fn lift(event: TouchEvent) {
  for touch in event.changed_touches {
    // Fingers that lift together are each listed in the others' events too.
    if touch.target != event.target { continue }
    landing = @landings.swap_remove(touch.identifier) else continue
    if not @is_crowded or (place_of(touch) - landing).length() > longest_slip { continue }
    button = touch.target.as<Element>()?.closest("button") else continue

    // Some browsers would make a click of their own.
    event.prevent_default()
    press(button)
  }
}

action press(button: HTMLElement) {
  overlap if running

  await button.click()
}

fn place_of(touch: Touch) -> Point { vec2(touch.screen_x, touch.screen_y) }
