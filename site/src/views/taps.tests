import random
import test_tabs { BrowserTab, css, wait }
import /site/src/helpers/gestures { Contact, Habits, Spot, perform, track }
import /site/src/helpers/readings { gauge, is_on, is_paused, listed, measures, sand }
import /site/src/helpers/steps { fill_hopper, stroke, tap_with_second_finger }
import /site/src/helpers/tabs { start_on_phone }

with test_tabs

fn is_clock_running(tab: BrowserTab) -> Bool {
  before = gauge(tab, "tide")[0]
  wait(1200ms)
  gauge(tab, "tide")[0] != before
}

fn with_full_hopper() -> BrowserTab {
  tab = start_on_phone()
  fill_hopper(tab)
  tab
}

test "with a thumb on the stick, Pump stops a dump halfway" {
  tab = with_full_hopper()
  tab.finger_down(css(".stick"), 64.0, 2.0)
  tap_with_second_finger(tab, "Dump")
  wait(1s)
  tap_with_second_finger(tab, "Pump")
  expect not is_on(tab, "Dump") and gauge(tab, "hopper")[0] == "4,500 m³"
  wait(3s)
  expect gauge(tab, "hopper") == ["9,000 m³", "13,500 dug, 4,500 laid"]
}

test "a thumb goes on steering while another finger opens the doors and shuts them" {
  tab = with_full_hopper()
  tab.finger_down(css(".stick"), 64.0, 2.0)
  for is_open in [true, false] {
    tap_with_second_finger(tab, "Dump")
    wait(400ms)
    expect is_on(tab, "Dump") == is_open and sand(tab).aboard == 9000 - 24 * 75
  }

  expect tab.bounding_box(css(".knob")).y < tab.bounding_box(css(".stick")).y
}

test "each button acts once, with a finger on the stick, one on the sea, or no other" {
  set_time_limit(3m)
  tab = with_full_hopper()
  if each(".stick", ".sea", none) is some(surface) { tab.finger_down(css(surface), 64.0, 8.0) }
  tap_with_second_finger(tab, "Dump")
  expect is_on(tab, "Dump") and not is_on(tab, "Pump")
  tap_with_second_finger(tab, "Pump")
  expect is_on(tab, "Pump") and not is_on(tab, "Dump")
  tap_with_second_finger(tab, "Sound")
  expect not is_on(tab, "Sound")
  tap_with_second_finger(tab, "Pause")
  expect not is_clock_running(tab) and is_paused(tab)
  tap_with_second_finger(tab, "Resume")
  expect is_clock_running(tab) and not is_paused(tab)
}

test "a tap counts, though another finger lands in the middle of it" {
  tab = with_full_hopper()
  tab.finger_down("Dump", 20.0, 20.0)
  tab.finger_down(css(".stick"), 64.0, 2.0, finger: 2)
  tab.finger_up()
  expect is_on(tab, "Dump") and not is_on(tab, "Pump")
}

test "a second finger that slips 15 pixels has tapped, and one that slips 30 on the button hasn't" {
  tab = start_on_phone()
  slip = each(15.0, 30.0)
  expect tab.bounding_box("Sound").width > 5.0 + slip
  tab.finger_down(css(".stick"), 64.0, 2.0)
  tab.finger_down("Sound", 5.0, 20.0, finger: 2)
  tab.finger_move("Sound", 5.0 + slip, 20.0, finger: 2)
  tab.finger_up(finger: 2)
  expect is_on(tab, "Sound") == (slip == 30.0)
}

test "a thumb that never lifts keeps no screen's buttons from answering" {
  set_time_limit(3m)
  tab = start_on_phone()
  tab.finger_down(css(".stick"), 64.0, 2.0)
  for button in ["Start over", "Give up"] {
    tab.finger_move(css(".stick"), 2.0, if button == "Give up" { 60.0 } else { 64.0 })
    expect is_clock_running(tab)
    tap_with_second_finger(tab, "Pause")
    tap_with_second_finger(tab, button)
    expect tab.is_visible("The tide waits for your first move.") == (button == "Start over")
  }

  for button in ["Try again", "Pause", "All jobs", "Draw a job"] {
    wait(1s)
    tap_with_second_finger(tab, button)
  }

  stroke(tab, [(600, 360), (1000, 360)])
  stroke(tab, [(800, 200)])
  tap_with_second_finger(tab, "Undo")
  expect measures(tab)[0] == "2.72 ha"
  for button in ["Save", "Back"] { tap_with_second_finger(tab, button) }

  expect listed(tab) == ["My island"]
}

data Switches { is_pumping: Bool, is_dumping: Bool, is_audible: Bool, is_paused: Bool }

fn switches_shown(tab: BrowserTab) -> Switches {
  [is_pumping, is_dumping, is_audible] =
    [Spot.pump, :dump, :sound].map(spot => is_on(tab, css(spot.target))) else panic("three")
  Switches { is_pumping, is_dumping, is_audible, is_paused: is_paused(tab) }
}

// The hopper stays full, since no time passes.
fn Switches.after_tap(self, spot: Spot) -> Switches {
  match spot {
    :pump => Switches { ..self, is_pumping: not @is_pumping, is_dumping: false }
    :dump => Switches { ..self, is_pumping: false, is_dumping: not @is_dumping }
    :sound => Switches { ..self, is_audible: not @is_audible }
    :pause => Switches { ..self, is_paused: true }
    :resume => Switches { ..self, is_paused: false }
    else => self
  }
}

const under_way = Habits {
  landings: [:pump, :dump, :sound, :pause, :stick_north, :sea_northwest, :gauge],
  slides: [:sea_north],
  slide_percent: 17,
}

const in_pause = Habits { ..under_way, landings: [:resume, :pause_heading], slides: [:pause_text] }

test "whatever three fingers do, each tap on a button acts once, and nothing else does" {
  set_time_limit(5m)
  tab = with_full_hopper()
  var rng = random.new(1), contacts = List<Contact>(), expected = switches_shown(tab)
  for step in 0..300 {
    habits = if expected.is_paused { in_pause } else { under_way }
    gesture = habits.next_gesture(contacts, edit rng)
    perform(tab, gesture)
    if contacts.first_where(it => gesture == :lift(it.finger) and it.spot == it.began)
        is some(tap) {
      expected = expected.after_tap(tap.spot)
    }

    track(edit contacts, gesture)

    // Resume goes with the pause, which leaves a finger that was on it over the sea.
    for edit contact in contacts {
      if contact.spot == :resume and not expected.is_paused { contact.spot = :sea_south }
    }

    expect (step, switches_shown(tab)) == (step, expected)
  }
}
