// The doors, as a player works them. rules/doors.tests has where their sand goes.
import test_tabs { BrowserTab, css, wait }
import ./helpers/readings { gauge, is_paused, sand }
import ./helpers/steps { fill_hopper }
import ./helpers/tabs { draw_long_bar, start_job, start_on_phone }

with test_tabs

// The names of those that show as on, of Pump and Dump.
fn switched_on(tab: BrowserTab) -> List<Text> { tab.texts(css(".machine[aria-pressed=true]")) }

fn expect_load_runs_out(tab: BrowserTab) {
  expect switched_on(tab) == ["Dump"]
  wait(3s)
  expect gauge(tab, "hopper") == ["0 m³", "9,000 dug, 9,000 laid"]
  expect gauge(tab, "keel")[1] == "Draft 0.80 m" and switched_on(tab) == []
}

test "Q stops the pump and dumps the load, and then the doors shut" {
  tab = start_job()
  fill_hopper(tab)
  tab.press("q")
  expect_load_runs_out(tab)
}

test "on a phone, a tap on Dump stops the pump and dumps the load" {
  tab = start_on_phone()
  expect tab.has_text(css(".briefing"), "Tap Dump to drop your load.")
  fill_hopper(tab)
  tab.tap("Dump")
  expect_load_runs_out(tab)
}

test "a click on Dump drops the load, at a drawn job too" {
  tab = draw_long_bar()
  tab.click("Play")
  fill_hopper(tab)
  tab.click("Dump")
  expect_load_runs_out(tab)
}

test "with an empty hopper, Dump does nothing at all" {
  tab = start_job()
  tab.press("q")
  expect switched_on(tab) == ["Pump"]
  tab.click("Dump")
  wait(2s)
  expect switched_on(tab) == ["Pump"] and gauge(tab, "tide")[0] == "2:30"
  expect tab.is_visible("The tide waits for your first move.")
}

fn one_second_into_dump() -> BrowserTab {
  tab = start_job()
  fill_hopper(tab)
  tab.press("q")
  wait(1s)
  expect sand(tab).aboard == 4500
  tab
}

test "a second Q keeps the rest aboard, and E then digs" {
  tab = one_second_into_dump()
  tab.press("q")
  wait(1s)
  expect sand(tab).aboard == 4500 and switched_on(tab) == []

  tab.press("q")
  tab.press("e")
  wait(1s)
  expect sand(tab).aboard == 4500 + 1800 and switched_on(tab) == ["Pump"]
}

test "a pause leaves the doors open, and the rest runs out after it" {
  tab = one_second_into_dump()
  tab.press("p")
  wait(1s)
  tab.press("q")
  wait(1s)
  expect is_paused(tab) and sand(tab).aboard == 4500
  tab.click("Resume")
  expect_load_runs_out(tab)
}

test "starting over shuts the doors, and starts the pump" {
  tab = one_second_into_dump()
  tab.press("p")
  tab.click("Start over")
  expect switched_on(tab) == ["Pump"]
}
