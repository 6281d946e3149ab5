import vectors { vec2 }
import ./doors { is_under }
import ./dredger { helm_toward }
import ./grid { cell_count }
import ./sandworks { sea_with_load }
import ./seabed { Seabed }
import ./stock_jobs { StockJob }

fn sail(edit voyage: Voyage, orders: Orders, seconds: Int) {
  for _ in 0..seconds * 60 { voyage.advance(orders) }
}

test "every job starts afloat, outside the harbor, with nothing built" {
  for stock in StockJob.all {
    voyage = Voyage(:stock(stock))
    expect not voyage.sounding().is_aground() and not voyage.harbor.shelters(voyage.position())
    expect voyage.survey.filled == 0 and voyage.survey.spilled == 0 and voyage.passage is :open(_)
  }
}

test "a boat that lies in the harbor is home at 0:35, and nothing moves after that" {
  var voyage = Voyage(:stock(:tern_cay))
  sail(edit voyage, Orders { throttle: -1.0 }, 5)
  sail(edit voyage, Orders {}, 109)
  expect voyage.is_in_harbor() and voyage.seconds_left() == 36 and voyage.ending is none
  sail(edit voyage, Orders {}, 1)
  expect voyage.ending == :home and voyage.stars() == 0 and voyage.seconds_left() == 35
  ended_at = voyage.tick
  sail(edit voyage, Orders { throttle: 1.0 }, 1)
  voyage.abandon()
  expect voyage.tick == ended_at and voyage.ending == :home
}

test "a boat that keeps backing slides along the mole, and is still home at 0:35" {
  var voyage = Voyage(:stock(:tern_cay))
  sail(edit voyage, Orders { throttle: -1.0 }, 150)
  expect voyage.ending == :home and voyage.seconds_left() == 35
}

test "a boat that has backed against the mole can motor out again" {
  var voyage = Voyage(:stock(:tern_cay))
  sail(edit voyage, Orders { throttle: -1.0 }, each(8, 20, 40))
  sail(edit voyage, Orders { throttle: 1.0 }, 2)
  expect voyage.is_in_harbor()
  for _ in 0..15 * 60 {
    voyage.advance(helm_toward(voyage.dredger.boat, vec2(33.0, 40.0) - voyage.position()))
  }

  expect not voyage.is_in_harbor() and voyage.ending is none
}

// Tern Cay, with this many of its 294 cells a centimeter above high water. They're bare rock, so
// that they can't slump.
fn with_island(filled: Size, seconds_left: Size) -> Voyage {
  voyage = at_second(Voyage(:stock(:tern_cay)), 150 - seconds_left)
  land = Set.of(voyage.site.plot[..filled])
  with_seabed(voyage, Seabed(_ => -300, cell => if land.has(cell) { 121 } else { -900 }))
}

// What the island gauge shows, the ending and the stars, one tick after the boat is in the harbor.
fn arrival(filled: Size, seconds_left: Size) -> (Int, Ending?, Int) {
  var voyage = in_harbor(with_island(filled, seconds_left))
  voyage.advance(Orders {})
  (voyage.survey.fill_percent(), voyage.ending, voyage.stars())
}

test arrival {
  176, 60 => (59, none, 0)
  177, 60 => (60, :home, 1)
  294, 60 => (100, :home, 3)
  89, 36  => (30, none, 0)
  89, 35  => (30, :home, 0)
  89, 20  => (30, :home, 0)
}

test "a boat that makes the harbor in the tide's last tick is home" {
  var voyage = Voyage { ..in_harbor(Voyage(:stock(:tern_cay))), tick: 150 * 60 - 1 }
  voyage.advance(Orders {})
  expect voyage.ending == :home and voyage.seconds_left() == 0
}

test "an island that falls below 60% just as the boat comes in doesn't end the job" {
  var voyage = in_harbor(with_island(177, 60))
  voyage.works = with_island(176, 60).works
  expect voyage.survey.fill_percent() == 60
  voyage.advance(Orders {})
  expect voyage.ending is none and voyage.survey.fill_percent() == 59
}

test "an island that reaches 60% ends the job for a boat that's already in the harbor" {
  var voyage = in_harbor(with_island(176, 60))
  sail(edit voyage, Orders {}, 1)
  expect voyage.ending is none
  voyage.works = with_island(177, 60).works
  voyage.advance(Orders {})
  expect voyage.ending == :home and voyage.stars() == 1
}

test "until then the harbor is just water" {
  var voyage = Voyage(:stock(:tern_cay))
  sail(edit voyage, Orders { is_pumping: true }, 2)
  voyage = in_harbor(voyage)
  sail(edit voyage, Orders { is_spraying: true }, 1)
  expect voyage.is_in_harbor() and voyage.works.laid == 3000 and voyage.water_level() == 117
  sail(edit voyage, Orders { throttle: 1.0 }, 6)
  expect not voyage.is_in_harbor() and voyage.ending is none
}

test "a boat that's still out at low water is stranded, however fine its island" {
  var voyage = Voyage { ..with_island(each(0, 280), 0), tick: 149 * 60 - 1 }
  sail(edit voyage, Orders {}, 1)
  expect voyage.ending is none
  voyage.advance(Orders {})
  expect voyage.ending == :stranded and voyage.water_level() == 0 and voyage.stars() == 0
}

test "a fine island earns nothing unless the boat gets home" {
  voyage = in_harbor(with_island(294, 60))
  expect Voyage { ..voyage, ending: :home }.stars() == 3
  expect Voyage { ..voyage, ending: each(Ending.stranded, :abandoned) }.stars() == 0
}

test "a job that ends at sea is surveyed as it ends, even between two fixes" {
  var voyage = Voyage { ..with_island(177, 0), tick: 150 * 60 - 2 }
  voyage.works = with_island(100, 0).works
  voyage.advance(Orders {})
  expect voyage.survey.filled == 177
  if each(false, true) { voyage.abandon() } else { voyage.advance(Orders {}) }
  expect voyage.ending is not none and voyage.survey.filled == 100
}

// The second cell is just off the outline's western side, and the third is far out.
test "land is new land whether it's inside the outline, just outside it or spilled" {
  var voyage = Voyage(:stock(:tern_cay))
  for column in [60, 59, 40] {
    cell = 33 * 128 + column
    _ = voyage.works.dig(cell - 10 * 128, 200)
    _ = voyage.works.dig(cell - 11 * 128, 200)
    _ = voyage.works.lay(cell, 400)
  }

  voyage.abandon()
  expect (voyage.survey.filled, voyage.survey.spilled) == (1, 1)
  expect voyage.new_land() == 3
}

type Third = Int where -3 <= it <= 3

data Spell {
  throttle: Third,
  rudder: Third,
  swing: Third,
  is_spraying: Bool,
  is_pumping: Bool,
  is_dumping: Bool,
}

type Spells = List<Spell> where it.size <= 8

test "however it's handled, the boat stays on the sea and no sand is lost" (
  stock: StockJob,
  spells: Spells,
) {
  var voyage = Voyage(:stock(stock))
  volume = voyage.works.seabed.heights.sum()
  for spell in spells {
    orders = Orders {
      throttle: F64(spell.throttle) / 3.0,
      rudder: F64(spell.rudder) / 3.0,
      aim: :nudge(F64(spell.swing) / 3.0, 0.0),
      is_spraying: spell.is_spraying,
      is_pumping: spell.is_pumping,
      is_dumping: spell.is_dumping,
    }

    sail(edit voyage, orders, 1)
    expect 0.0 < voyage.position().x < 128.0 and 0.0 < voyage.position().y < 72.0
    expect voyage.works.seabed.heights.sum() + voyage.works.aboard == volume
  }
}

// Other files' tests use these to set a scene, since only this file can build a Voyage.
pub fn at_second(take voyage: Voyage, second: Size) -> Voyage {
  Voyage { ..voyage, tick: second * 60 }
}

pub fn in_harbor(take voyage: Voyage) -> Voyage {
  voyage.dredger.boat.pose.position = voyage.harbor.center
  voyage
}

pub fn with_seabed(take voyage: Voyage, take seabed: Seabed, load: Size = 0) -> Voyage {
  voyage.works = Sandworks(seabed)
  for cell in 0..1000 { _ = voyage.works.dig(cell, load - voyage.works.aboard) }

  voyage.take_fix()
  voyage
}

// A wall of sand down column 24, between the boat and the harbor, with slopes that are at rest.
fn walled_in() -> Voyage {
  wall = Seabed(cell => max(-200, 180 - 55 * (cell % 128 - 24).abs()), _ => -460)
  with_seabed(Voyage(:stock(:tern_cay)), wall)
}

test "a walled-in boat can't ram its way home" {
  var voyage = walled_in()
  sail(edit voyage, Orders { throttle: -1.0 }, 15)
  expect voyage.passage == :walled_in and voyage.position().x > 26.0
}

test "a walled-in boat can dig its way home" {
  var voyage = walled_in()
  while not voyage.is_in_harbor() and voyage.tick < 30 * 60 {
    helm = helm_toward(voyage.dredger.boat, voyage.harbor.center - voyage.position())
    astern = voyage.position() + vec2(20.0, 0.0)
    voyage.advance(Orders { ..helm, aim: :at(astern), is_pumping: true, is_spraying: true })
  }

  expect voyage.is_in_harbor()
}

test "a heap that's sprayed up slumps until it's at rest" {
  var voyage = Voyage(:stock(:tern_cay))
  sail(edit voyage, Orders { is_pumping: true }, 5)
  sail(edit voyage, Orders { throttle: 1.0, is_spraying: true }, 1)
  var fresh = copy voyage.works.seabed
  expect fresh.slump()
  sail(edit voyage, Orders {}, 4)
  var settled = copy voyage.works.seabed
  expect voyage.ending is none and not settled.slump()
}

test "the falling tide grounds a boat that hasn't moved" {
  shoal = with_seabed(Voyage(:stock(:tern_cay)), Seabed(_ => -20, _ => -500))
  expect not at_second(shoal, 75).sounding().is_aground()
  var late = at_second(shoal, 76)
  expect late.sounding().is_aground()

  // The bottom grips it too, so it gathers less way than it would have at high water.
  var early = copy shoal
  sail(edit early, Orders { throttle: 1.0 }, 1)
  sail(edit late, Orders { throttle: 1.0 }, 1)
  expect late.dredger.boat.velocity.x < 0.7 * early.dredger.boat.velocity.x
}

// At rest 400 m east and 360 m south, at high water.
pub fn loaded_over(load: Size, bottom: fn(Cell) -> Int) -> Voyage {
  var voyage = Voyage { ..Voyage(:stock(:tern_cay)), works: sea_with_load(load, bottom) }
  voyage.dredger.boat.pose.position = vec2(40.0, 36.0)
  voyage.take_fix()
  voyage
}

fn dump_for(edit voyage: Voyage, ticks: Int) {
  for _ in 0..ticks { voyage.advance(Orders { is_dumping: true }) }
}

test "a full load runs out in two seconds, and neither moves nor turns the boat" {
  var voyage = loaded_over(9000, _ => -500)
  boat = voyage.dredger.boat
  dump_for(edit voyage, 60)
  expect voyage.works.aboard == 4500 and voyage.draft() == 140
  dump_for(edit voyage, 60)
  expect voyage.works.aboard == 0 and voyage.works.laid == 9000 and voyage.dredger.boat == boat
}

test "a load spreads evenly over the 44 cells within 36 m" {
  var voyage = loaded_over(1760, _ => -500)
  dump_for(edit voyage, 24)
  expect voyage.works.seabed.heights.count(height => height == -460) == 44
  for cell in 0..cell_count {
    expect voyage.works.seabed.heights[cell] == if is_under(cell, 400, 360) { -460 } else { -500 }
  }
}

test "a load settles on the deeper side" {
  var voyage = loaded_over(880, cell => if cell / 128 >= 36 { -550 } else { -500 })
  dump_for(edit voyage, 12)
  expect voyage.works.seabed.heights.count(height => height == -510) == 22
  for cell in 0..cell_count {
    south = if is_under(cell, 400, 360) { -510 } else { -550 }
    expect voyage.works.seabed.heights[cell] == if cell / 128 >= 36 { south } else { -500 }
  }
}

// The sea is 4 m deep east of column 50, and has just 30 cm under the full keel until then.
test "a load that has no room waits aboard, and runs out over deeper water" {
  var voyage = loaded_over(9000, cell => max(-280, -110 - 50 * max(cell % 128 - 50, 0)))
  dump_for(edit voyage, 60)
  expect voyage.works.aboard == 9000
  for _ in 0..10 * 60 {
    voyage.advance(Orders { throttle: 1.0, is_dumping: true })
    expect not voyage.sounding().is_aground()
  }

  expect voyage.works.aboard == 0
}
