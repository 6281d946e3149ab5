// The state of the page, and everything that changes it.
import ./controls { Control, Controls, Holder }
import ./paint/camera { Camera }
import ./paint/effects { Effects }
import ./rules/grid { Point }
import ./rules/tide { tick_seconds }
import ./rules/voyage { Voyage }

// A page that stalls for longer than this loses the time, so that the boat doesn't leap ahead.
const longest_frame = 0.25

pub var voyage = Voyage(:tern_cay)
pub var controls = Controls()
pub var effects = Effects()

// The time that has passed, but doesn't yet make up a tick.
var unspent_seconds = 0.0

pub fn hold(take holder: Holder, control: Control) { @controls.hold(holder, control) }
pub fn release(holder: Holder) { @controls.release(holder) }
pub fn point_at(pixel: Point) { @controls.point_at(pixel) }

pub fn pass_time(seconds: F64, camera: Camera) {
  @unspent_seconds += min(seconds, longest_frame)
  while @unspent_seconds >= tick_seconds {
    @unspent_seconds -= tick_seconds
    tick(camera)
  }
}

// The tide waits for the player's first move.
fn tick(camera: Camera) {
  orders = @controls.orders(camera)
  if @voyage.tick > 0 or @controls.is_driving() {
    @voyage.advance(orders)
    @effects.advance(@voyage)
  } else {
    @voyage.take_aim(orders)
  }
}

// A key that's let go in another window is never reported.
task watch_for_leaving {
  loop {
    await Window.wait_for(["blur"])
    @controls.release_all()
  }
}
