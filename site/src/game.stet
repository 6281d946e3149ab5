// The state of the page, and everything that changes it.
import ./controls { Control, Controls, Holder }
import ./paint/camera { Camera }
import ./paint/effects { Effects }
import ./rules/advice { Advice, advice_for }
import ./rules/grid { Point }
import ./rules/tide { tick_seconds }
import ./rules/voyage { Voyage }

// A page that stalls for longer than this loses the time, so that the boat doesn't leap ahead.
const longest_frame = 0.25

// Advice that changed at every tick would flicker too fast to read.
const ticks_between_advice = 30

pub var voyage = Voyage(:tern_cay)
pub var controls = Controls()
pub var effects = Effects()
pub var advice = Advice.cast_off

// The time that has passed, but doesn't yet make up a tick.
var unspent_seconds = 0.0

pub fn hold(take holder: Holder, control: Control) { @controls.hold(holder, control) }
pub fn release(holder: Holder) { @controls.release(holder) }
pub fn point_at(pixel: Point) { @controls.point_at(pixel) }

pub fn toggle_pump() { @controls.is_pumping = not @controls.is_pumping }

pub fn pass_time(seconds: F64, camera: Camera) {
  @unspent_seconds += min(seconds, longest_frame)
  while @unspent_seconds >= tick_seconds {
    @unspent_seconds -= tick_seconds
    tick(camera)
  }
}

// The tide waits for the player's first move.
fn tick(camera: Camera) {
  orders = @controls.orders(camera)
  if @voyage.tick > 0 or @controls.is_driving() {
    @voyage.advance(orders)
    @effects.advance(@voyage)
    if @voyage.tick % ticks_between_advice == 1 { @advice = advice_for(@voyage, orders.is_pumping) }
  } else {
    @voyage.take_aim(orders)
  }
}

// A key that's let go in another window is never reported.
task watch_for_leaving {
  loop {
    await Window.wait_for(["blur"])
    @controls.release_all()
  }
}
