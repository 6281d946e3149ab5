// What the page tests share, including a player who can see only what the page shows.
import test_tabs { BrowserTab, css, open_blank_tab, open_tab, wait }
import vectors { vec2 }
import ./helpers/readings { boat, fill_percent, gauge }
import ./rules/grid { Point, angle_of, cell_at, cells_around, center_of, turn_between, unit_toward }

// This window shows exactly the whole sea. A low frame rate makes the tests quick, and doesn't
// change what happens.
pub fn start_job(title: Str = "Tern Cay") -> BrowserTab {
  tab = open_tab("/")
  tab.resize(1024, 648)
  tab.set_frame_rate(5)
  tab.click("Start {title}")
  tab
}

pub fn start_on_phone(height: Int = 760) -> BrowserTab {
  tab = open_blank_tab()
  tab.add_touch_screen()
  tab.resize(390, height)
  tab.visit("/")
  tab.set_frame_rate(5)
  tab.tap("Start Tern Cay")
  tab
}

// Unlike `tab.tap`, this leaves the first finger where it is.
pub fn tap_with_second_finger(tab: BrowserTab, button: Str) {
  tab.finger_down(button, 20.0, 20.0, finger: 2)
  tab.finger_up(finger: 2)
}

// Makes the first move, and waits while the pump fills the hopper.
pub fn fill_hopper(tab: BrowserTab) {
  tab.key_down("w")
  wait(200ms)
  tab.key_up("w")
  wait(7s)
  expect gauge(tab, "hopper")[0] == "9,000 m³"
}

pub fn open_board(browser: Str = "tab") -> BrowserTab {
  tab = open_tab("/", browser: browser)
  tab.set_frame_rate(5)
  tab.click("Draw a job")
  tab
}

// One stroke of the mouse, through places that are given in meters east and south.
pub fn stroke(tab: BrowserTab, places: [(Int, Int)]) {
  for i, (east, south) in places {
    tab.point_at(css(".map svg"), F64(east) / 10.0, F64(south) / 10.0)
    if i == 0 { tab.pointer_down() }
  }

  tab.pointer_up()
}

pub fn draw_long_bar(name: Str = "Long Bar") -> BrowserTab {
  tab = open_board()
  stroke(tab, [(600, 360), (1000, 360)])
  tab.type("Name", name)
  tab
}

pub fn answer(tab: BrowserTab, button: Str) { tab.click(css("dialog button", text: button)) }

pub fn give_up(tab: BrowserTab) {
  tab.key_down("w")
  wait(400ms)
  tab.key_up("w")
  tab.click("Pause")
  tab.click("Give up")
}

// This is about the same shape as Tern Cay, so `build_tern_cay` can play it.
pub fn draw_tern_cay(tab: BrowserTab) {
  stroke(tab, [(680, 290), (640, 310), (640, 350), (680, 370), (720, 310), (680, 330), (790, 400)])
}

// Circles Tern Cay at full throttle while sweeping the spray across it, and heads home once it's
// 65% filled. It looks at the page five times a second, and returns the last fill that it saw.
pub fn build_tern_cay(tab: BrowserTab) -> Int {
  middle = vec2(71.5, 35.5)
  spots = (cells_around(vec2(68.0, 33.0), 7.5) + cells_around(vec2(78.0, 39.5), 3.5)).filter(
    cell => cell % 3 == 0 and cell / 128 % 3 == 0
  )
  var held = Set<Text>(), bursts = 0, filled = 0, is_done = false
  tab.key_down("w")
  while tab.is_visible("Pump") {
    seen = boat(tab)
    here = vec2(F64(seen.east), F64(seen.south)) / 10.0
    filled = fill_percent(tab)
    expect tab.texts(css(".goal")).map(star => star == "★") == [filled >= 60, filled >= 90]
    if not is_done and filled >= 65 {
      is_done = true
      tab.press("e")
    }

    around = middle + unit_toward(angle_of(here - middle) + 0.3) * 18.0
    goal = if is_done and here.x < 58.0 { vec2(12.0, 40.0) } else { around }
    turn = turn_between(F64(seen.heading - 90).to_radians(), angle_of(goal - here))
    spot = center_of(spots[bursts / 3 % spots.size])
    is_in_range = (spot - here).length() < 27.0

    // A boat that's aground won't get any nearer to this spot, so it goes on to the next.
    if is_in_range or tab.has_text(css(".keel"), "Aground") { bursts += 1 }
    if is_in_range and bursts % 3 == 1 { tab.point_at(css(".sea"), spot.x * 8.0, spot.y * 8.0) }
    set_key(tab, edit held, "a", turn < -0.2)
    set_key(tab, edit held, "d", turn > 0.2)
    set_key(tab, edit held, "space", is_in_range)
    wait(200ms)
  }

  filled
}

fn set_key(tab: BrowserTab, edit held: Set<Text>, key: Str, is_down: Bool) {
  if is_down == held.has(key) { return }
  if is_down {
    held.add(key)
    tab.key_down(key)
  } else {
    _ = held.swap_remove(key)
    tab.key_up(key)
  }
}
