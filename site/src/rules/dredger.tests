import math { pi }
import vectors { vec2 }
import ./grid { cell_at, cell_count, center_of }
import ./keel { sound }
import ./sandworks { sea_with_load }
import ./seabed { Seabed }

const start = vec2(60.5, 36.5)

fn dredger_facing_east() -> Dredger { Dredger(Pose { position: start, heading: 0.0 }) }
fn open_sea(load: Size) -> Sandworks { sea_with_load(load, _ => -400) }

fn run(edit dredger: Dredger, edit works: Sandworks, orders: Orders, ticks: Int) {
  for _ in 0..ticks { _ = dredger.work(orders, edit works, 0) }
}

test "spraying to starboard shoves the boat to port, and swings its bow that way" {
  var dredger = Dredger { ..dredger_facing_east(), bearing: pi / 2.0 }, works = open_sea(9000)
  run(edit dredger, edit works, Orders { is_spraying: true }, 60)
  expect dredger.boat.pose.position.y < start.y - 1.0 and dredger.boat.pose.heading < -0.3
  expect works.laid == 3000
}

test "the spray is the strongest engine, even when it only has what the pump brings up" {
  var motoring = dredger_facing_east(), still_water = open_sea(0)
  run(edit motoring, edit still_water, Orders { throttle: 1.0 }, 120)

  var spraying = Dredger { ..dredger_facing_east(), bearing: pi }
  var works = open_sea(each(0, 9000))
  run(edit spraying, edit works, Orders { is_spraying: true, is_pumping: true }, 120)
  expect spraying.boat.velocity.x > 1.3 * motoring.boat.velocity.x > 0.0
}

test "an empty nozzle has no recoil" {
  var dredger = dredger_facing_east(), works = open_sea(0)
  run(edit dredger, edit works, Orders { is_spraying: true }, 30)
  expect dredger.boat.pose.position == start
}

test "the spray and the motor drive a dumping boat, and the spray has first call on the sand" {
  orders = Orders { throttle: 1.0, is_spraying: true }
  var dumping = Dredger { ..dredger_facing_east(), bearing: pi }, works = open_sea(180)
  run(edit dumping, edit works, Orders { ..orders, is_dumping: true }, 1)
  expect (dumping.flow, dumping.dumped, works.aboard) == (50, 75, 55)

  // It moves like any boat that has sprayed as much, and is left with the same load.
  var shut = Dredger { ..dredger_facing_east(), bearing: pi }, lighter = open_sea(105)
  run(edit shut, edit lighter, orders, 1)
  expect dumping.boat == shut.boat and dumping.boat.velocity.x > 0.0

  run(edit dumping, edit works, Orders { ..orders, is_dumping: true }, 1)
  expect (dumping.flow, dumping.dumped, works.aboard) == (50, 5, 0)
}

test "all that's thrown comes down around the landing point, even at the edge of the sea" {
  position = each(start, vec2(124.0, 68.0))
  var dredger = Dredger(Pose { position, heading: 0.3 }), works = open_sea(37)
  landing = dredger.landing()
  run(edit dredger, edit works, Orders { is_spraying: true }, 1)
  expect works.aboard == 0 and dredger.flow == 37
  for cell in 0..cell_count {
    expect (works.seabed.heights[cell] > -400) == ((center_of(cell) - landing).length() <= 1.9)
  }
}

test "the nozzle takes a moment to reach its target, and can't throw beyond its range" {
  var dredger = dredger_facing_east()
  target = dredger.nozzle() + vec2(0.0, -20.0)
  dredger.aim(:at(target))
  expect dredger.bearing.is_near(-0.1, 1e-9)
  for _ in 0..30 { dredger.aim(:at(target)) }
  expect (dredger.landing() - target).length() < 1e-6
  for _ in 0..30 { dredger.aim(:at(vec2(500.0, 0.0))) }
  expect dredger.throw == 26.0
}

test "the pump takes a hump under the keel first, which floats the boat" {
  hump = cell_at(start)
  var dredger = dredger_facing_east()
  var works = Sandworks(Seabed(cell => if cell == hump { 0 } else { -200 }, _ => -900))
  run(edit dredger, edit works, Orders { is_pumping: true }, 3)
  expect works.seabed.heights[hump] == -90 and works.aboard == 90
  expect not sound(dredger.boat.pose, works, 0).is_aground()
}

test "the pump gets nothing from bare rock" {
  var dredger = dredger_facing_east(), works = Sandworks(Seabed(_ => -900, _ => -300))
  run(edit dredger, edit works, Orders { is_pumping: true }, 5)
  expect works.dug == 0
}

// The middle of a boat can come within 30 m of the edge.
const north_edge = 3.0

fn dredger_facing_north(south: F64) -> Dredger {
  Dredger(Pose { position: vec2(start.x, south), heading: -pi / 2.0 })
}

fn ticks_to_back_ten_meters(take dredger: Dredger) -> Int {
  var works = open_sea(0), ticks = 0
  goal = dredger.boat.pose.position.y + 1.0
  while dredger.boat.pose.position.y < goal {
    run(edit dredger, edit works, Orders { throttle: -1.0 }, 1)
    ticks += 1
  }

  ticks
}

test "a boat that was driven against the edge backs away as quickly as one at rest" {
  var dredger = dredger_facing_north(10.0), works = open_sea(0)
  for _ in 0..10 * 60 {
    knock = dredger.work(Orders { throttle: 1.0 }, edit works, 0)
    expect knock == 0.0 and not sound(dredger.boat.pose, works, 0).is_aground()
  }

  expect dredger.boat.pose.position.y == north_edge
  expect ticks_to_back_ten_meters(dredger_facing_north(30.0)) == 49
  expect ticks_to_back_ten_meters(dredger) == 49
}

// The water slows the boat a little, so a tick takes it just under half a meter north.
test "a boat that drifts into the edge at a slant keeps its speed along it" {
  var near = dredger_facing_north(north_edge + 0.049), far = dredger_facing_north(30.0)
  var works = open_sea(0)
  near.boat.velocity = vec2(2.0, -3.0)
  far.boat.velocity = vec2(2.0, -3.0)
  run(edit near, edit works, Orders {}, 1)
  run(edit far, edit works, Orders {}, 1)
  expect near.boat.pose.position == vec2(far.boat.pose.position.x, north_edge)
  expect near.boat.velocity == vec2(far.boat.velocity.x, 0.0)
}
