// A computer player for page tests, which can see only what the page shows.
import test_tabs { BrowserTab, css, wait }
import vectors { vec2 }
import /site/src/rules/grid {
  Point, angle_of, cell_at, cells_around, center_of, turn_between, unit_toward,
}
import ./readings { boat, fill_percent }
import ./steps { stroke }

// This is about the same shape as Tern Cay, so `build_tern_cay` can play it.
pub fn draw_tern_cay(tab: BrowserTab) {
  stroke(tab, [(680, 290), (640, 310), (640, 350), (680, 370), (720, 310), (680, 330), (790, 400)])
}

// Circles Tern Cay at full throttle while sweeping the spray across it, and heads home once it's
// 65% filled. It looks at the page five times a second, and returns the last fill that it saw.
pub fn build_tern_cay(tab: BrowserTab) -> Int {
  middle = vec2(71.5, 35.5)
  spots = (cells_around(vec2(68.0, 33.0), 7.5) + cells_around(vec2(78.0, 39.5), 3.5)).filter(
    cell => cell % 3 == 0 and cell / 128 % 3 == 0
  )
  var held = Set<Text>(), bursts = 0, filled = 0, is_done = false
  tab.key_down("w")
  while tab.is_visible("Pump") {
    seen = boat(tab)
    here = vec2(F64(seen.east), F64(seen.south)) / 10.0
    filled = fill_percent(tab)
    expect tab.texts(css(".goal")).map(star => star == "★") == [filled >= 60, filled >= 90]
    if not is_done and filled >= 65 {
      is_done = true
      tab.press("e")
    }

    around = middle + unit_toward(angle_of(here - middle) + 0.3) * 18.0
    goal = if is_done and here.x < 58.0 { vec2(12.0, 40.0) } else { around }
    turn = turn_between(F64(seen.heading - 90).to_radians(), angle_of(goal - here))
    spot = center_of(spots[bursts / 3 % spots.size])
    is_in_range = (spot - here).length() < 27.0

    // A boat that's aground won't get any nearer to this spot, so it goes on to the next.
    if is_in_range or tab.has_text(css(".keel"), "Aground") { bursts += 1 }
    if is_in_range and bursts % 3 == 1 { tab.point_at(css(".sea"), spot.x * 8.0, spot.y * 8.0) }
    set_key(tab, edit held, "a", turn < -0.2)
    set_key(tab, edit held, "d", turn > 0.2)
    set_key(tab, edit held, "space", is_in_range)
    wait(200ms)
  }

  filled
}

fn set_key(tab: BrowserTab, edit held: Set<Text>, key: Str, is_down: Bool) {
  if is_down == held.has(key) { return }
  if is_down {
    held.add(key)
    tab.key_down(key)
  } else {
    _ = held.swap_remove(key)
    tab.key_up(key)
  }
}
