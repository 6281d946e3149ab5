// How the hull moves. Distances are in cells and times in seconds, and the empty boat's mass is 1.
import vectors { vec2 }
import ./grid {
  Cell, Direction, Point, center_of, columns, kept_inside, neighbor, rows, unit_toward,
}
import ./keel { Pose, has_water_enough, sound }
import ./sandworks { Load, Sandworks, hopper_capacity }
import ./seabed { Seabed }
import ./tide { tick_seconds }

// The share of its speed that the water takes each second. A flat-bottomed hull hardly grips the
// water sideways, which is why it skids.
const forward_drag = 0.7
const sideways_drag = 1.3
const spin_drag = 2.4

// The hull's resistance to turning, for each unit of mass.
const inertia = 5.0

// The keel can plow this many centimeters into a shoal. Anything higher is a wall.
pub const deepest_furrow = 25

// How close the middle of the boat can come to the edge of the sea.
const margin = 3.0

pub data Boat { pose: Pose, velocity: Point = vec2(0.0, 0.0), spin: F64 = 0.0 }

// Applies a force for one tick, at a point on the center line that's `ahead` of the middle.
pub fn Boat.push(edit self, force: Point, ahead: F64, aboard: Load) {
  @kick(force * (tick_seconds / mass(aboard)), unit_toward(@pose.heading) * ahead)
}

// Applies a clockwise torque for one tick.
pub fn Boat.twist(edit self, torque: F64, aboard: Load) {
  @spin += torque * tick_seconds / (inertia * mass(aboard))
}

fn mass(aboard: Load) -> F64 { 1.0 + 0.4 * F64(aboard) / F64(hopper_capacity) }

fn Boat.kick(edit self, impulse: Point, lever: Point) {
  @velocity += impulse
  @spin += lever.cross(impulse) / inertia
}

pub fn Boat.drag_through_water(edit self) {
  forward = unit_toward(@pose.heading)
  headway = forward * @velocity.dot(forward)
  leeway = @velocity - headway
  @velocity -= (headway * forward_drag + leeway * sideways_drag) * tick_seconds
  @spin -= @spin * spin_drag * tick_seconds
}

// Where a tick takes the boat if the bottom doesn't get in its way.
fn Boat.next_pose(self) -> Pose {
  position = kept_inside(@pose.position + @velocity * tick_seconds, margin)
  Pose { position, heading: @pose.heading + @spin * tick_seconds }
}

// Whether a boat is at an edge of the sea and moving toward it, along an axis of this many cells.
spec fn presses_on_edge(place: F64, speed: F64, cells: F64) -> Bool {
  (place <= 3.0 and speed < 0.0) or (place >= cells - 3.0 and speed > 0.0)
}

spec fn only_edge_slows(before: F64, after: F64, place: F64, cells: F64) -> Bool {
  if presses_on_edge(place, before, cells) { after == 0.0 } else { identical(after, before) }
}

// Afloat or aground, a boat stores up no speed that it would have to undo to leave the edge.
pub spec fn is_free_to_leave_edge(boat: Boat) -> Bool {
  not presses_on_edge(boat.pose.position.x, boat.velocity.x, 128.0)
    and not presses_on_edge(boat.pose.position.y, boat.velocity.y, 72.0)
}

// With water enough where it is and where it's going, the bottom does nothing to the boat. All that
// it can lose is its speed toward an edge of the sea.
pub spec fn floats_if_deep(
  before: Boat,
  after: Boat,
  knock: F64,
  works: Sandworks,
  water_level: Int,
) -> Bool {
  if has_water_enough(before.pose, works, water_level)
      and has_water_enough(before.next_pose(), works, water_level) {
    identical(after, Boat { ..before, pose: before.next_pose(), velocity: after.velocity })
      and only_edge_slows(before.velocity.x, after.velocity.x, after.pose.position.x, 128.0)
      and only_edge_slows(before.velocity.y, after.velocity.y, after.pose.position.y, 72.0)
      and knock == 0.0
  }
}

// No speed carries the boat up a bank, so a wall of sand really is a wall.
pub spec fn climbs_no_bank(before: Pose, after: Pose, works: Sandworks, water_level: Int) -> Bool {
  sound(after, works, water_level).clearance
    >= min(sound(before, works, water_level).clearance, -25)
}

// Moves the boat on by a tick, and returns how hard it struck a bank, which is usually zero.
pub fn Boat.travel(edit self, works: Sandworks, water_level: Int) -> F64 {
  claim floats_if_deep(old self, self, result, works, water_level)
  claim climbs_no_bank(old @pose, @pose, works, water_level)
  claim is_free_to_leave_edge(self)

  here = sound(@pose, works, water_level)
  if here.is_aground() { @scrape(-here.clearance) }
  least_clearance = min(here.clearance, -deepest_furrow)
  there = sound(@next_pose(), works, water_level)
  var knock = 0.0
  if there.clearance < least_clearance {
    knock = @rebound(there.cell, works.seabed)
    if sound(@next_pose(), works, water_level).clearance < least_clearance {
      @stop_at_edge()
      return knock
    }
  }

  @pose = @next_pose()
  @stop_at_edge()
  knock
}

fn Boat.stop_at_edge(edit self) {
  here = @pose.position
  if here.x <= margin and @velocity.x < 0.0 { @velocity.x = 0.0 }
  if here.y <= margin and @velocity.y < 0.0 { @velocity.y = 0.0 }
  if here.x >= F64(columns) - margin and @velocity.x > 0.0 { @velocity.x = 0.0 }
  if here.y >= F64(rows) - margin and @velocity.y > 0.0 { @velocity.y = 0.0 }
}

// The bottom's grip grows with the weight on it. The propeller can pull the boat out of 40 cm, and
// the spray out of about a meter.
fn Boat.scrape(edit self, centimeters: Int) {
  grip = (0.8 + 0.07 * F64(centimeters)) * tick_seconds
  @velocity = @velocity.normalize_or_zero() * max(@velocity.length() * 0.98 - grip, 0.0)
  @spin = @spin.sign() * max(@spin.abs() - grip * 0.25, 0.0)
}

// Bounces the hull off a bank, and returns the speed at which they met.
fn Boat.rebound(edit self, bank: Cell, seabed: Seabed) -> F64 {
  forward = unit_toward(@pose.heading)
  lever = forward * (center_of(bank) - @pose.position).dot(forward)
  away = downhill(seabed, bank).normalize() else -lever.normalize_or_zero()
  closing = max(-(@velocity + vec2(-lever.y, lever.x) * @spin).dot(away), 0.0)

  // Even the gentlest touch pushes off a little, or the keel could snag on the corner of a cell.
  strength = (1.3 * closing + 0.15) / (1.0 + lever.cross(away).powi(2) / inertia)
  @velocity *= 0.98
  @spin *= 0.9
  @kick(away * strength, lever)
  closing
}

fn downhill(seabed: Seabed, cell: Cell) -> Point {
  var slope = vec2(0.0, 0.0)
  for direction in Direction.all {
    next = neighbor(cell, direction) else continue
    drop = F64(seabed.heights[cell] - seabed.heights[next])
    slope += vec2(F64(direction.across), F64(direction.down)) * drop
  }

  slope
}
