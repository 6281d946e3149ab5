// The dredger's machinery: a pump that digs, a nozzle that throws, doors that dump, and a feeble
// propeller.
import ./boat { Boat, climbs_no_bank, floats_if_deep, is_free_to_leave_edge }
import ./doors { dump, is_dump }
import ./grid { Cell, Point, angle_of, cells_around, kept_inside, turn_between, unit_toward }
import ./keel { Pose }
import ./sandworks { Load, Sandworks, hopper_capacity }
import ./tide { tick_seconds }

// In cubic meters a tick. The nozzle outruns the pump, so a full hopper makes a stronger spray.
pub const dig_rate = 30
pub const spray_rate = 50

// The pump takes its sand in bites, each from the highest cell that it can reach.
const bite = 5
const pump_reach = 3.6

const propeller_thrust = 3.6
const spray_thrust = 8.0
const rudder_torque = 18.0

// The nozzle stands ahead of the middle, so its recoil turns the hull as well as shoving it.
pub const nozzle_offset = 1.7
pub const shortest_throw = 6.0
pub const longest_throw = 26.0
pub const splash_radius = 1.9

// The nozzle's top speeds, in radians and cells a second.
const swing_speed = 6.0
const reach_speed = 50.0

// The nozzle either follows a point, or is nudged by amounts from -1 to 1.
pub type Aim = at(Point) | nudge(swing: F64, reach: F64)

// Throttle runs from -1 for astern to 1 for ahead, and rudder from -1 for port to 1 for starboard.
pub data Orders {
  throttle: F64 = 0.0,
  rudder: F64 = 0.0,
  aim: Aim = :nudge(0.0, 0.0),
  is_spraying: Bool = false,
  is_pumping: Bool = false,
  is_dumping: Bool = false,
}

// The throttle and rudder that take a boat along `direction`. It backs while that's behind it.
pub fn helm_toward(boat: Boat, direction: Point) -> Orders {
  turn = turn_between(boat.pose.heading, angle_of(direction))
  Orders { throttle: turn.cos(), rudder: (2.5 * turn - 0.6 * boat.spin).clamp(-1.0, 1.0) }
}

// The nozzle holds its bearing while the hull turns under it. `intake`, `flow` and `dumped` are the
// sand that was dug, thrown and dropped through the doors in the latest tick.
pub data Dredger {
  boat: Boat,
  bearing: F64,
  throw: F64 = 16.0,
  intake: Int = 0,
  flow: Int = 0,
  dumped: Int = 0,
}

pub fn Dredger.new(pose: Pose) -> Dredger { Dredger { boat: Boat { pose }, bearing: pose.heading } }

pub fn Dredger.nozzle(self) -> Point { @boat.pose.ahead(nozzle_offset) }

// Where the spray comes down. Sand can't leave the sea, so a throw stops short at its edge.
pub fn Dredger.landing(self) -> Point {
  kept_inside(@nozzle() + unit_toward(@bearing) * @throw, 0.5)
}

pub fn Dredger.has_sand_in_reach(self, works: Sandworks) -> Bool {
  cells_around(@boat.pose.position, pump_reach).any(cell => works.seabed.sand_at(cell) > 0)
}

// Runs the machinery for a tick, and returns how hard the boat struck a bank.
pub fn Dredger.work(edit self, orders: Orders, edit works: Sandworks, water_level: Int) -> F64 {
  spec after_spray = (old self).after_spray(orders, old works)
  spec after_doors = (old self).after_doors(orders, old works, water_level)

  // The boat moves last, by the load and the seabed that the doors leave.
  claim identical(works, after_doors.works)
    and identical(self, Dredger { ..after_doors.dredger, boat: @boat })
  claim floats_if_deep(
    after_doors.dredger.driven(orders, works.aboard),
    @boat,
    result,
    works,
    water_level,
  )
  claim climbs_no_bank(old @boat.pose, @boat.pose, works, water_level)
  claim is_free_to_leave_edge(@boat)

  // Open doors dump what the spray has left aboard, and shut ones move no sand.
  claim if orders.is_dumping {
    is_dump(after_spray.works, works, old @boat.pose.position, water_level)
  } else {
    identical(works, after_spray.works)
  }

  // Either way they leave the pump and the nozzle alone, and add no push or turn.
  claim identical(after_doors.dredger, Dredger { ..after_spray.dredger, dumped: @dumped })
  claim identical(
    after_doors.dredger.driven(orders, works.aboard),
    after_spray.dredger.driven(Orders { ..orders, is_dumping: false }, works.aboard),
  )

  @move_sand(orders, edit works)
  @work_doors(orders, edit works, water_level)
  @boat = @driven(orders, works.aboard)
  @boat.travel(works, water_level)
}

fn Dredger.move_sand(edit self, orders: Orders, edit works: Sandworks) {
  claim works.dug == old works.dug + @intake and works.laid == old works.laid + @flow
  claim works.first_volume == old works.first_volume and works.seabed.rock == old works.seabed.rock
  claim 0 <= @intake <= if orders.is_pumping { dig_rate } else { 0 }
  claim 0 <= @flow <= if orders.is_spraying { spray_rate } else { 0 }
  claim (@intake > 0) == (orders.is_pumping and can_dig(old works, @boat.pose.position))
  claim if orders.is_spraying and not cells_around(@landing(), splash_radius).is_empty() {
    @flow == min(spray_rate, old works.aboard + @intake)
  }

  claim identical(@boat, old @boat)

  // The seabed only falls within the pump's reach, and only rises where the spray lands.
  claim every cell: Cell {
    rise = works.seabed.heights[cell] - old works.seabed.heights[cell]
    (rise >= 0 or (orders.is_pumping and cells_around(@boat.pose.position, pump_reach).has(cell)))
      and (rise <= 0 or (orders.is_spraying and cells_around(@landing(), splash_radius).has(cell)))
  }

  @aim(orders.aim)
  @intake = if orders.is_pumping { pump(edit works, @boat.pose.position) } else { 0 }
  @flow = if orders.is_spraying { spray(edit works, @landing()) } else { 0 }
}

// The doors come last, so that the spray has first call on the sand, and nothing that the tick digs
// can sink the keel toward what they've dropped.
fn Dredger.work_doors(edit self, orders: Orders, edit works: Sandworks, water_level: Int) {
  @dumped = if orders.is_dumping { dump(edit works, @boat.pose.position, water_level) } else { 0 }
}

// The dredger and the sand at some moment within a tick, before the boat has moved.
pub spec data Stage { dredger: Dredger, works: Sandworks }

// When the pump and the nozzle have run.
pub spec fn Dredger.after_spray(self, orders: Orders, works: Sandworks) -> Stage {
  var dredger = self, worked = works
  dredger.move_sand(orders, edit worked)
  Stage { dredger, works: worked }
}

// When the doors have run too.
pub spec fn Dredger.after_doors(self, orders: Orders, works: Sandworks, water_level: Int) -> Stage {
  var dredger = self, worked = works
  dredger.move_sand(orders, edit worked)
  dredger.work_doors(orders, edit worked, water_level)
  Stage { dredger, works: worked }
}

// The boat after a tick of recoil, propeller, rudder and drag. It's given neither the seabed nor
// the tide, so this is how the boat would go in deep water.
pub fn Dredger.driven(self, orders: Orders, aboard: Load) -> Boat {
  claim identical(result.pose, @boat.pose)

  var boat = @boat
  recoil = unit_toward(@bearing) * (-spray_thrust * F64(@flow) / F64(spray_rate))
  boat.push(recoil, nozzle_offset, aboard)
  boat.push(unit_toward(boat.pose.heading) * (orders.throttle * propeller_thrust), 0.0, aboard)
  boat.twist(orders.rudder * rudder_torque, aboard)
  boat.drag_through_water()
  boat
}

pub fn Dredger.aim(edit self, aim: Aim) {
  (swing, reach) = match aim {
    :at(target) => {
      offset = target - @nozzle()
      (turn_between(@bearing, angle_of(offset)), offset.length() - @throw)
    }
    // A key has no sense of distance, so it moves the nozzle more gently than a pointer can.
    :nudge(swing, reach) => (swing * 2.2 * tick_seconds, reach * 16.0 * tick_seconds)
  }

  @bearing += limited(swing, swing_speed * tick_seconds)
  @throw =
    (@throw + limited(reach, reach_speed * tick_seconds)).clamp(shortest_throw, longest_throw)
}

fn limited(change: F64, most: F64) -> F64 { change.clamp(-most, most) }

spec fn can_dig(works: Sandworks, position: Point) -> Bool {
  works.aboard < hopper_capacity and any cell in cells_around(position, pump_reach) {
    works.seabed.heights[cell] > works.seabed.rock[cell]
  }
}

// Taking the highest sand first leaves a channel with a level floor, and frees a grounded keel.
fn pump(edit works: Sandworks, position: Point) -> Int {
  claim works.dug == old works.dug + result and works.laid == old works.laid
  claim works.first_volume == old works.first_volume and works.seabed.rock == old works.seabed.rock
  claim 0 <= result <= dig_rate
  claim (result > 0) == can_dig(old works, position)
  claim every cell: Cell {
    rise = works.seabed.heights[cell] - old works.seabed.heights[cell]
    rise == 0 or (rise < 0 and cells_around(position, pump_reach).has(cell))
  }

  var cells = cells_around(position, pump_reach), total = 0
  for bites in 0..dig_rate / bite {
    invariant every cell in cells { cells_around(position, pump_reach).has(cell) }
    invariant every cell: Cell {
      rise = works.seabed.heights[cell] - old works.seabed.heights[cell]
      rise == 0 or (rise < 0 and cells_around(position, pump_reach).has(cell))
    }

    invariant if bites == 0 {
      identical(works, old works) and cells == cells_around(position, pump_reach) and total == 0
    } else {
      (total > 0) == can_dig(old works, position)
    }

    invariant if total == 0 {
      works.aboard == old works.aboard and works.seabed.heights == old works.seabed.heights
    }

    cells.retain(cell => works.seabed.sand_at(cell) > 0)
    highest = cells.max_by(cell => works.seabed.heights[cell]) else break
    total += works.dig(highest, bite)
  }

  total
}

// Sand is laid in the tick that it leaves the nozzle, so none is ever in the air and off the books.
fn spray(edit works: Sandworks, landing: Point) -> Int {
  claim works.laid == old works.laid + result and works.dug == old works.dug
  claim works.first_volume == old works.first_volume and works.seabed.rock == old works.seabed.rock
  claim result
    == if cells_around(landing, splash_radius).is_empty() {
      0
    } else {
      min(spray_rate, old works.aboard)
    }

  claim every cell: Cell {
    rise = works.seabed.heights[cell] - old works.seabed.heights[cell]
    rise == 0 or (rise > 0 and cells_around(landing, splash_radius).has(cell))
  }

  cells = cells_around(landing, splash_radius)
  units = min(spray_rate, works.aboard)
  var total = 0
  for done, cell in cells {
    total += works.lay(cell, (units - total) / (cells.size - done))
  }

  total
}
