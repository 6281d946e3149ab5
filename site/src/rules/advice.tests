import ./dredger { Orders }
import ./grid { columns }
import ./seabed { Seabed }
import ./voyage { at_second, in_harbor, with_seabed }

// The boat is in column 33, and a bar in column 26 lies between it and the harbor. The tide stands
// at 112 cm after 10 seconds, and at 24 cm after 120.
fn advice_at(second: Size, floor: Int, rock: Int, bar: Int, load: Size) -> Advice {
  seabed = Seabed(cell => if cell % columns == 26 { bar } else { floor }, _ => rock)
  advice_for(with_seabed(at_second(Voyage(:stock(:tern_cay)), second), seabed, load), true)
}

test advice_at {
  0, -300, -900, -300, 0      => :cast_off
  10, -300, -900, -300, 0     => :build
  10, -300, -900, -300, 9000  => :hopper_full
  10, -300, -300, -300, 0     => :no_sand
  10, -50, -900, -300, 9000   => :aground_loaded
  10, 50, -900, -300, 0       => :aground_on_sand
  10, 50, 50, -300, 0         => :aground_on_rock
  10, -300, -900, 50, 0       => :walled_in
  10, -300, -900, -100, 4000  => :build
  120, -300, -900, -100, 4000 => :lighten
  120, -300, -900, -100, 0    => :last_call
}

test "a boat that's too deep to get home is told of its doors" {
  expect advice_at(120, -300, -900, -100, 4000).words
    == "You're too deep to get home. Dump your load, or spray astern."
}

fn advice_in_harbor(floor: Int, rock: Int, load: Size, is_pumping: Bool) -> Advice {
  voyage = in_harbor(at_second(Voyage(:stock(:tern_cay)), 10))
  advice_for(with_seabed(voyage, Seabed(_ => floor, _ => rock), load), is_pumping)
}

test advice_in_harbor {
  -300, -900, 0, true    => :head_back_out
  -300, -900, 0, false   => :head_back_out
  -300, -900, 9000, true => :head_back_out
  -300, -300, 0, true    => :head_back_out
  -50, -900, 9000, true  => :aground_loaded
  50, -900, 0, true      => :aground_on_sand
  50, 50, 0, true        => :aground_on_rock
}

test "a boat that has just come in isn't told that it's walled in" {
  bar = Seabed(cell => if cell % columns == 26 { 50 } else { -300 }, _ => -900)
  voyage = in_harbor(with_seabed(at_second(Voyage(:stock(:tern_cay)), 10), bar))
  expect voyage.passage == :walled_in and advice_for(voyage, true) == :head_back_out
}

test "a stopped pump is pointed out once the hopper is empty" {
  expect advice_for(at_second(Voyage(:stock(:tern_cay)), 10), false) == :pump_stopped
}

test "a fine island is the signal to run" {
  start = at_second(Voyage(:stock(:tern_cay)), 10)
  seabed = Seabed(cell => if start.site.plot.has(cell) { 200 } else { -300 }, _ => -900)
  expect advice_for(with_seabed(start, seabed), true) == :island_done
}

test "digging inside the outline gets a warning" {
  var voyage = Voyage(:stock(:tern_cay))
  while voyage.position().x < 64.0 { voyage.advance(Orders { throttle: 1.0, rudder: -0.008 }) }

  voyage.advance(Orders { is_pumping: true })
  expect advice_for(voyage, true) == :undermining
}
