// The dredger's machinery: a pump that digs, a nozzle that throws, and a feeble propeller.
import ./boat { Boat }
import ./grid { Point, angle_of, cells_around, kept_inside, turn_between, unit_toward }
import ./keel { Pose }
import ./sandworks { Sandworks }
import ./tide { tick_seconds }

// In cubic meters a tick. The nozzle outruns the pump, so a full hopper makes a stronger spray.
pub const dig_rate = 30
pub const spray_rate = 50

// The pump takes its sand in bites, each from the highest cell that it can reach.
const bite = 5
const pump_reach = 3.6

const propeller_thrust = 3.6
const spray_thrust = 8.0
const rudder_torque = 18.0

// The nozzle stands ahead of the middle, so its recoil turns the hull as well as shoving it.
pub const nozzle_offset = 1.7
pub const shortest_throw = 6.0
pub const longest_throw = 26.0
pub const splash_radius = 1.9

// The nozzle's top speeds, in radians and cells a second.
const swing_speed = 6.0
const reach_speed = 50.0

// The nozzle either follows a point, or is nudged by amounts from -1 to 1.
pub type Aim = at(Point) | nudge(swing: F64, reach: F64)

// Throttle runs from -1 for astern to 1 for ahead, and rudder from -1 for port to 1 for starboard.
pub data Orders {
  throttle: F64 = 0.0,
  rudder: F64 = 0.0,
  aim: Aim = :nudge(0.0, 0.0),
  is_spraying: Bool = false,
  is_pumping: Bool = false,
}

// The throttle and rudder that take a boat along `direction`. It backs while that's behind it.
pub fn helm_toward(boat: Boat, direction: Point) -> Orders {
  turn = turn_between(boat.pose.heading, angle_of(direction))
  Orders { throttle: turn.cos(), rudder: (2.5 * turn - 0.6 * boat.spin).clamp(-1.0, 1.0) }
}

// The nozzle holds its bearing while the hull turns under it. `intake` and `flow` are the sand that
// was dug and thrown in the latest tick.
pub data Dredger { boat: Boat, bearing: F64, throw: F64 = 16.0, intake: Int = 0, flow: Int = 0 }

pub fn Dredger.new(pose: Pose) -> Dredger { Dredger { boat: Boat { pose }, bearing: pose.heading } }

pub fn Dredger.nozzle(self) -> Point { @boat.pose.ahead(nozzle_offset) }

// Where the spray comes down. Sand can't leave the sea, so a throw stops short at its edge.
pub fn Dredger.landing(self) -> Point {
  kept_inside(@nozzle() + unit_toward(@bearing) * @throw, 0.5)
}

pub fn Dredger.has_sand_in_reach(self, works: Sandworks) -> Bool {
  cells_around(@boat.pose.position, pump_reach).any(cell => works.seabed.sand_at(cell) > 0)
}

// Runs the machinery for a tick, and returns how hard the boat struck a bank.
pub fn Dredger.work(edit self, orders: Orders, edit works: Sandworks, water_level: Int) -> F64 {
  @aim(orders.aim)
  @intake = if orders.is_pumping { pump(edit works, @boat.pose.position) } else { 0 }
  @flow = if orders.is_spraying { spray(edit works, @landing()) } else { 0 }

  heading = @boat.pose.heading
  recoil = unit_toward(@bearing) * (-spray_thrust * F64(@flow) / F64(spray_rate))
  @boat.push(recoil, nozzle_offset, works.aboard)
  @boat.push(unit_toward(heading) * (orders.throttle * propeller_thrust), 0.0, works.aboard)
  @boat.twist(orders.rudder * rudder_torque, works.aboard)
  @boat.drag_through_water()
  @boat.travel(works, water_level)
}

pub fn Dredger.aim(edit self, aim: Aim) {
  (swing, reach) = match aim {
    :at(target) => {
      offset = target - @nozzle()
      (turn_between(@bearing, angle_of(offset)), offset.length() - @throw)
    }
    // A key has no sense of distance, so it moves the nozzle more gently than a pointer can.
    :nudge(swing, reach) => (swing * 2.2 * tick_seconds, reach * 16.0 * tick_seconds)
  }

  @bearing += limited(swing, swing_speed * tick_seconds)
  @throw =
    (@throw + limited(reach, reach_speed * tick_seconds)).clamp(shortest_throw, longest_throw)
}

fn limited(change: F64, most: F64) -> F64 { change.clamp(-most, most) }

// Taking the highest sand first leaves a channel with a level floor, and frees a grounded keel.
fn pump(edit works: Sandworks, position: Point) -> Int {
  claim works.dug == old works.dug + result and works.laid == old works.laid

  var cells = cells_around(position, pump_reach), total = 0
  for _ in 0..dig_rate / bite {
    cells.retain(cell => works.seabed.sand_at(cell) > 0)
    highest = cells.max_by(cell => works.seabed.heights[cell]) else break
    total += works.dig(highest, bite)
  }

  total
}

// Sand is laid in the tick that it leaves the nozzle, so none is ever in the air and off the books.
fn spray(edit works: Sandworks, landing: Point) -> Int {
  claim works.laid == old works.laid + result and works.dug == old works.dug

  cells = cells_around(landing, splash_radius)
  units = min(spray_rate, works.aboard)
  var total = 0
  for done, cell in cells {
    total += works.lay(cell, (units - total) / (cells.size - done))
  }

  total
}
