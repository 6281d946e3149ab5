import test_tabs { BrowserTab, css, role, wait }
import /site/src/player { fill_hopper, gauge, start_on_phone, tap_with_second_finger }

with test_tabs

fn is_on(tab: BrowserTab, button: Str) -> Bool { tab.attribute(button, "aria-pressed") == "true" }
fn is_paused(tab: BrowserTab) -> Bool { tab.is_visible(role(:dialog, "Paused")) }

fn is_clock_running(tab: BrowserTab) -> Bool {
  before = gauge(tab, "tide")[0]
  wait(1200ms)
  gauge(tab, "tide")[0] != before
}

fn with_full_hopper() -> BrowserTab {
  tab = start_on_phone(height: 800)
  fill_hopper(tab)
  tab
}

test "with a thumb on the stick, Pump stops a dump halfway" {
  tab = with_full_hopper()
  tab.finger_down(css(".stick"), 64.0, 2.0)
  tap_with_second_finger(tab, "Dump")
  wait(1s)
  tap_with_second_finger(tab, "Pump")
  expect not is_on(tab, "Dump") and gauge(tab, "hopper")[0] == "4,500 m³"
  wait(3s)
  expect gauge(tab, "hopper") == ["9,000 m³", "13,500 dug, 4,500 laid"]
}

test "each button acts once, with a finger on the stick, one on the sea, or no other" {
  set_time_limit(3m)
  tab = with_full_hopper()
  if each(".stick", ".sea", none) is some(surface) { tab.finger_down(css(surface), 64.0, 8.0) }
  tap_with_second_finger(tab, "Dump")
  expect is_on(tab, "Dump") and not is_on(tab, "Pump")
  tap_with_second_finger(tab, "Pump")
  expect is_on(tab, "Pump") and not is_on(tab, "Dump")
  tap_with_second_finger(tab, "Sound")
  expect not is_on(tab, "Sound")
  tap_with_second_finger(tab, "Pause")
  expect not is_clock_running(tab) and is_paused(tab)
  tap_with_second_finger(tab, "Resume")
  expect is_clock_running(tab) and not is_paused(tab)
}

test "Dump keeps a tap in the middle of which another finger lands" {
  tab = with_full_hopper()
  tab.finger_down("Dump", 20.0, 20.0)
  tab.finger_down(css(".stick"), 64.0, 2.0, finger: 2)
  tab.finger_up()
  expect is_on(tab, "Dump") and not is_on(tab, "Pump")
}
