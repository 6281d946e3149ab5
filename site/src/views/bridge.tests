import test_tabs { BrowserTab, css, wait }
import /site/src/helpers/readings { gauge, is_paused, sand }
import /site/src/helpers/steps { fill_hopper }
import /site/src/helpers/tabs { draw_long_bar, start_job, start_on_phone }

with test_tabs

// The names of those that show as on, of Pump and Dump.
fn switched_on(tab: BrowserTab) -> List<Text> { tab.texts(css(".machine[aria-pressed=true]")) }

fn expect_load_runs_out(tab: BrowserTab) {
  expect switched_on(tab) == ["Dump"]
  wait(3s)
  expect gauge(tab, "hopper") == ["0 m³", "9,000 dug, 9,000 laid"]
  expect gauge(tab, "keel")[1] == "Draft 0.80 m" and switched_on(tab) == []
}

test "Q stops the pump and dumps the load, and then the doors shut" {
  tab = start_job()
  fill_hopper(tab)
  tab.press("q")
  expect_load_runs_out(tab)
}

test "so does a tap on Dump, on a phone" {
  tab = start_on_phone()
  expect tab.has_text(css(".briefing"), "Tap Dump to drop your load.")
  fill_hopper(tab)
  tab.tap("Dump")
  expect_load_runs_out(tab)
}

test "Dump answers a second finger, while the first goes on steering" {
  tab = start_on_phone()
  fill_hopper(tab)
  tab.finger_down(css(".stick"), 64.0, 2.0)
  for is_open in [true, false] {
    tab.finger_down("Dump", 20.0, 20.0, finger: 2)
    tab.finger_up(finger: 2)
    wait(400ms)
    expect switched_on(tab).has("Dump") == is_open and sand(tab).aboard == 9000 - 24 * 75
  }

  expect tab.bounding_box(css(".knob")).y < tab.bounding_box(css(".stick")).y
}

test "a drawn job has the same doors" {
  tab = draw_long_bar()
  tab.click("Play")
  fill_hopper(tab)
  tab.click("Dump")
  expect_load_runs_out(tab)
}

test "with an empty hopper, Dump does nothing at all" {
  tab = start_job()
  tab.press("q")
  expect switched_on(tab) == ["Pump"]
  tab.click("Dump")
  wait(2s)
  expect switched_on(tab) == ["Pump"] and gauge(tab, "tide")[0] == "2:30"
  expect tab.is_visible("The tide waits for your first move.")
}

fn one_second_into_dump() -> BrowserTab {
  tab = start_job()
  fill_hopper(tab)
  tab.press("q")
  wait(1s)
  expect sand(tab).aboard == 4500
  tab
}

test "a second Q keeps the rest aboard, and E then digs" {
  tab = one_second_into_dump()
  tab.press("q")
  wait(1s)
  expect sand(tab).aboard == 4500 and switched_on(tab) == []

  tab.press("q")
  tab.press("e")
  wait(1s)
  expect sand(tab).aboard == 4500 + 1800 and switched_on(tab) == ["Pump"]
}

test "a pause leaves the doors open, and the rest runs out after it" {
  tab = one_second_into_dump()
  tab.press("p")
  wait(1s)
  tab.press("q")
  wait(1s)
  expect is_paused(tab) and sand(tab).aboard == 4500
  tab.click("Resume")
  expect_load_runs_out(tab)
}

test "starting over shuts the doors, and starts the pump" {
  tab = one_second_into_dump()
  tab.press("p")
  tab.click("Start over")
  expect switched_on(tab) == ["Pump"]
}

// Before there was a Dump button, the gauges had 259 pixels here, and the dashboard was 113 high.
test "on a phone Dump is beside Pump, big enough for a thumb, and takes no room from the gauges" {
  tab = start_on_phone()
  fill_hopper(tab)
  (pump, dump) = (tab.bounding_box("Pump"), tab.bounding_box("Dump"))
  expect dump.y == pump.y and pump.x + pump.width < dump.x and dump.x + dump.width < 390.0
  expect dump.width >= 44.0 and dump.height >= 44.0
  expect tab.bounding_box(css(".gauges")).width >= 259.0
  expect tab.bounding_box(css(".dashboard")).height <= 113.0
  expect not tab.overflows_horizontally(css(".machine, .gauge, .dashboard"))
}
