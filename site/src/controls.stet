// Turns held keys, the pointer and the thumb stick into orders for the dredger.
import vectors { vec2 }
import ./fingers { Fingers }
import ./holder { Holder }
import ./paint/camera { Camera }
import ./rules/boat { Boat }
import ./rules/dredger { Aim, Orders, helm_toward }
import ./rules/grid { Point }
import ./rules/sandworks { Load }

pub type Control =
  | ahead
  | astern
  | port
  | starboard
  | spray
  | swing_left
  | swing_right
  | farther
  | nearer

// Keys are known by where they are, so these sit in the same places on any keyboard layout.
pub table control_for(code: Str) -> Control? {
  "KeyW" or "ArrowUp"    => :ahead
  "KeyS" or "ArrowDown"  => :astern
  "KeyA" or "ArrowLeft"  => :port
  "KeyD" or "ArrowRight" => :starboard
  "Space"                => :spray
  "KeyJ"                 => :swing_left
  "KeyL"                 => :swing_right
  "KeyI"                 => :farther
  "KeyK"                 => :nearer
  else                   => none
}

// Two holders can have the same control, and let go at different times. `pointer` is in pixels,
// since the sea can scroll under a mouse that's standing still.
pub type Controls {
  held: Map<Holder, Control> = Map(),
  pointer: Point? = none,
  on_stick: Fingers = Fingers(),
  on_sea: Fingers = Fingers(),
  pub readonly is_pumping: Bool = true,
  pub readonly is_dumping: Bool = false,
}
  // The pump never runs while the doors are open.
  claim not (@is_pumping and @is_dumping)
  // Nothing else works those two, and in particular a pause doesn't.
  claim every pub method except [reset, toggle_pump, toggle_doors, shut_doors_if_empty] {
    @is_pumping == old @is_pumping and @is_dumping == old @is_dumping
  }
  // Only the mouse and the keys can take the aim from the oldest finger on the sea.
  claim every pub method except [point_at, hold] {
    if old @follows_oldest_finger() { @follows_oldest_finger() }
  }

spec fn Controls.follows_oldest_finger(self) -> Bool {
  @on_sea.oldest_place() is none or identical(@pointer, @on_sea.oldest_place())
}

pub fn Controls.new() -> Controls { Controls {} }

pub fn Controls.hold(edit self, take holder: Holder, control: Control) {
  // A finger that lands on the sea holds the spray, and that mustn't move the aim.
  claim if control == :spray and old @follows_oldest_finger() { @follows_oldest_finger() }

  @held[holder] = control
  if control is :swing_left | :swing_right | :farther | :nearer { @pointer = none }
}

pub fn Controls.release(edit self, holder: Holder) {
  claim if holder is :pointer(lifted) { not @on_sea.has(lifted) and not @on_stick.has(lifted) }

  _ = @held.swap_remove(holder)
  :pointer(id) = holder else return
  @on_stick.lift(id)
  if @on_sea.has(id) {
    @on_sea.lift(id)
    @aim_by_finger()
  }
}

pub fn Controls.release_all(edit self) {
  @held = Map()
  @on_stick.let_go()
  @on_sea.let_go()
}

// Fingers may stay down while the job is started over.
pub fn Controls.reset(edit self) {
  claim @is_pumping and not @is_dumping

  self = Controls { on_stick: @on_stick, on_sea: @on_sea }
  @release_all()
}

pub fn Controls.toggle_pump(edit self) {
  claim @is_pumping != old @is_pumping
  claim if @is_pumping { not @is_dumping } else { @is_dumping == old @is_dumping }

  @is_pumping = not @is_pumping
  @is_dumping = false
}

pub fn Controls.toggle_doors(edit self, aboard: Load) {
  claim if aboard == 0 { identical(self, old self) }
  claim if aboard > 0 { @is_dumping != old @is_dumping and not @is_pumping }

  if aboard == 0 { return }
  @is_pumping = false
  @is_dumping = not @is_dumping
}

pub fn Controls.shut_doors_if_empty(edit self, aboard: Load) {
  claim @is_dumping == (old @is_dumping and aboard > 0) and @is_pumping == old @is_pumping

  if aboard == 0 { @is_dumping = false }
}

pub fn Controls.point_at(edit self, pixel: Point) { @pointer = pixel }

pub fn Controls.touch_sea(edit self, id: Int, pixel: Point, may_spray: Bool = true) {
  claim @follows_oldest_finger()
  claim (@held.get(:pointer(id)) == :spray) == may_spray

  // A browser may give a new finger the id of one that has gone, here or on the stick. This lets go
  // of all that the old one held, so it has to come before the new one holds anything.
  @release(:pointer(id))
  @on_sea.land(id)
  @slide_on_sea(id, pixel)
  if may_spray { @hold(:pointer(id), :spray) }
}

pub fn Controls.slide_on_sea(edit self, id: Int, pixel: Point) {
  claim @follows_oldest_finger()

  @on_sea.slide(id, pixel)
  @aim_by_finger()
}

// With no finger left, the nozzle stays on the last one's place.
fn Controls.aim_by_finger(edit self) {
  if @on_sea.oldest_place() is some(pixel) { @pointer = pixel }
}

pub fn Controls.touch_stick(edit self, id: Int, tilt: Point) {
  @release(:pointer(id))
  @on_stick.land(id)
  @tilt_stick(id, tilt)
}

pub fn Controls.tilt_stick(edit self, id: Int, tilt: Point) {
  @on_stick.slide(id, tilt / max(tilt.length(), 1.0))
}

pub fn Controls.stick(self) -> Point { @on_stick.oldest_place() else vec2(0.0, 0.0) }

// A thumb that's only resting on the stick is never quite in its middle.
fn Controls.is_stick_tilted(self) -> Bool { @stick().length() > 0.25 }

fn Controls.is_held(self, control: Control) -> Bool { @held.any((_, held) => held == control) }

// Aiming alone doesn't count, so a player can line up before the clock starts.
pub fn Controls.is_driving(self) -> Bool {
  @is_stick_tilted()
    or @held.any((_, held) => held is :ahead | :astern | :port | :starboard | :spray)
}

pub fn Controls.orders(self, camera: Camera, boat: Boat) -> Orders {
  claim result.is_pumping == @is_pumping and result.is_dumping == @is_dumping

  aim: Aim = match @pointer {
    some(pixel) => :at(camera.place_at(pixel))
    none => :nudge(@axis(:swing_left, :swing_right), @axis(:nearer, :farther))
  }

  helm = if @is_stick_tilted() {
    helm_toward(boat, @stick())
  } else {
    Orders { throttle: @axis(:astern, :ahead), rudder: @axis(:port, :starboard) }
  }

  Orders {
    ..helm,
    aim,
    is_spraying: @is_held(:spray),
    is_pumping: @is_pumping,
    is_dumping: @is_dumping,
  }
}

fn Controls.axis(self, negative: Control, positive: Control) -> F64 {
  (if @is_held(positive) { 1.0 } else { 0.0 }) - (if @is_held(negative) { 1.0 } else { 0.0 })
}
