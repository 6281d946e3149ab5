// Turns held keys, the pointer and the thumb stick into orders for the dredger.
import vectors { vec2 }
import ./paint/camera { Camera }
import ./rules/boat { Boat }
import ./rules/dredger { Aim, Orders, helm_toward }
import ./rules/grid { Point }
import ./rules/sandworks { Load }

pub type Control =
  | ahead
  | astern
  | port
  | starboard
  | spray
  | swing_left
  | swing_right
  | farther
  | nearer

// Keys are known by where they are, so these sit in the same places on any keyboard layout.
pub table control_for(code: Str) -> Control? {
  "KeyW" or "ArrowUp"    => :ahead
  "KeyS" or "ArrowDown"  => :astern
  "KeyA" or "ArrowLeft"  => :port
  "KeyD" or "ArrowRight" => :starboard
  "Space"                => :spray
  "KeyJ"                 => :swing_left
  "KeyL"                 => :swing_right
  "KeyI"                 => :farther
  "KeyK"                 => :nearer
  else                   => none
}

// What's holding a control down. Two things can hold the same one, and let go at different times.
pub type Holder = keyboard(code: Text) | pointer(id: Int)

// A finger that began on the stick. It has no tilt from `release_all` until it next moves.
data Finger { id: Int, tilt: Point? = none }

// `pointer` is in pixels, since the sea can scroll under a mouse that's standing still. `fingers`
// are in the order that they came down.
pub type Controls {
  held: Map<Holder, Control> = Map(),
  pointer: Point? = none,
  fingers: List<Finger> = [],
  pub readonly is_pumping: Bool = true,
  pub readonly is_dumping: Bool = false,
}
  // The pump never runs while the doors are open.
  claim not (@is_pumping and @is_dumping)
  // Nothing else works those two, and in particular a pause doesn't.
  claim every pub method except [reset, toggle_pump, toggle_doors, shut_doors_if_empty] {
    @is_pumping == old @is_pumping and @is_dumping == old @is_dumping
  }

pub fn Controls.new() -> Controls { Controls {} }

pub fn Controls.hold(edit self, take holder: Holder, control: Control) {
  @held[holder] = control
  if control is :swing_left | :swing_right | :farther | :nearer { @pointer = none }
}

pub fn Controls.release(edit self, holder: Holder) {
  _ = @held.swap_remove(holder)
  @fingers.retain(finger => holder != :pointer(finger.id))
}

// A finger keeps its turn at the stick, in case it's still down. One that lifted without the page
// hearing of it never moves again, so it neither steers nor keeps the stick from the others.
pub fn Controls.release_all(edit self) {
  @held = Map()
  for edit finger in @fingers { finger.tilt = none }
}

// A thumb may stay on the stick while the job is started over.
pub fn Controls.reset(edit self) {
  claim @is_pumping and not @is_dumping

  self = Controls { fingers: @fingers }
  @release_all()
}

pub fn Controls.toggle_pump(edit self) {
  claim @is_pumping != old @is_pumping
  claim if @is_pumping { not @is_dumping } else { @is_dumping == old @is_dumping }

  @is_pumping = not @is_pumping
  @is_dumping = false
}

pub fn Controls.toggle_doors(edit self, aboard: Load) {
  claim if aboard == 0 { identical(self, old self) }
  claim if aboard > 0 { @is_dumping != old @is_dumping and not @is_pumping }

  if aboard == 0 { return }
  @is_pumping = false
  @is_dumping = not @is_dumping
}

pub fn Controls.shut_doors_if_empty(edit self, aboard: Load) {
  claim @is_dumping == (old @is_dumping and aboard > 0) and @is_pumping == old @is_pumping

  if aboard == 0 { @is_dumping = false }
}

pub fn Controls.point_at(edit self, pixel: Point) { @pointer = pixel }

// A browser may give a new finger the id of one that has gone.
pub fn Controls.touch_stick(edit self, id: Int) {
  @release(:pointer(id))
  @fingers.push(Finger { id })
}

pub fn Controls.tilt_stick(edit self, id: Int, tilt: Point) {
  at = @fingers.find_where(finger => finger.id == id) else return
  @fingers[at].tilt = tilt / max(tilt.length(), 1.0)
}

// The stick follows the finger that has been on it longest.
pub fn Controls.stick(self) -> Point {
  @fingers.filter_map(finger => finger.tilt).first() else vec2(0.0, 0.0)
}

// A thumb that's only resting on the stick is never quite in its middle.
fn Controls.is_stick_tilted(self) -> Bool { @stick().length() > 0.25 }

fn Controls.is_held(self, control: Control) -> Bool { @held.any((_, held) => held == control) }

// Aiming alone doesn't count, so a player can line up before the clock starts.
pub fn Controls.is_driving(self) -> Bool {
  @is_stick_tilted()
    or @held.any((_, held) => held is :ahead | :astern | :port | :starboard | :spray)
}

pub fn Controls.orders(self, camera: Camera, boat: Boat) -> Orders {
  claim result.is_pumping == @is_pumping and result.is_dumping == @is_dumping

  aim: Aim = match @pointer {
    some(pixel) => :at(camera.place_at(pixel))
    none => :nudge(@axis(:swing_left, :swing_right), @axis(:nearer, :farther))
  }

  helm = if @is_stick_tilted() {
    helm_toward(boat, @stick())
  } else {
    Orders { throttle: @axis(:astern, :ahead), rudder: @axis(:port, :starboard) }
  }

  Orders {
    ..helm,
    aim,
    is_spraying: @is_held(:spray),
    is_pumping: @is_pumping,
    is_dumping: @is_dumping,
  }
}

fn Controls.axis(self, negative: Control, positive: Control) -> F64 {
  (if @is_held(positive) { 1.0 } else { 0.0 }) - (if @is_held(negative) { 1.0 } else { 0.0 })
}
