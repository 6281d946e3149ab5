import test_tabs { BrowserTab, css, open_blank_tab, wait }
import /site/src/player { gauge, numbers_in }

with test_tabs

fn start_on_phone() -> BrowserTab {
  tab = open_blank_tab()
  tab.add_touch_screen()
  tab.resize(390, 760)
  tab.visit("/")
  tab.set_frame_rate(5)
  tab.tap("Start Tern Cay")
  tab
}

fn sand_laid(tab: BrowserTab) -> Int { numbers_in(gauge(tab, "hopper")[1])[1] }

test "the boat turns to follow the stick" {
  tab = start_on_phone()
  tab.finger_down(css(".stick"), 64.0, 2.0)
  wait(5s)
  [_, south, heading] = numbers_in(tab.name_of(css(".sea"))) else panic("no position")
  expect south < 320 and (heading < 10 or heading > 350)
  expect sand_laid(tab) == 0 and not tab.overflows_horizontally(css(".dashboard"))
}

test "one finger sprays while another steers, and an interrupted touch lets go of both" {
  tab = start_on_phone()
  tab.finger_down(css(".stick"), 126.0, 64.0)
  tab.finger_down(css(".sea"), 300.0, 250.0, finger: 2)
  wait(1s)
  expect sand_laid(tab) > 0 and tab.bounding_box(css(".knob")).x > 80.0

  tab.cancel_touch()
  wait(200ms)
  laid = sand_laid(tab)
  wait(1s)
  expect sand_laid(tab) == laid and tab.bounding_box(css(".knob")).x < 55.0
}

// How far east and south of its middle the knob is, in tenths of the farthest that it can go.
fn knob(tab: BrowserTab) -> (Int, Int) {
  (stick, box) = (tab.bounding_box(css(".stick")), tab.bounding_box(css(".knob")))
  (tenths(box.x + box.width / 2.0 - stick.x), tenths(box.y + box.height / 2.0 - stick.y))
}

// The stick is 128 pixels across, and its knob can go 38.4 each way.
fn tenths(pixels: F64) -> Int { ((pixels - 64.0) / 3.84).round().to_int_clamped() }

// The first finger is at the stick's right edge, and the second at its top.
fn with_two_fingers_down() -> BrowserTab {
  tab = start_on_phone()
  tab.finger_down(css(".stick"), 126.0, 64.0)
  tab.finger_down(css(".stick"), 64.0, 2.0, finger: 2)
  tab
}

test "a second finger that brushes the stick doesn't take it from the first" {
  tab = with_two_fingers_down()
  wait(400ms)
  expect knob(tab) == (10, 0)
  tab.finger_up(finger: 2)
  expect knob(tab) == (10, 0)
  wait(3s)
  [east, south, heading] = numbers_in(tab.name_of(css(".sea"))) else panic("no position")
  expect east > 400 and (south, heading) == (400, 90)

  tab.finger_move(css(".stick"), 64.0, 126.0)
  expect knob(tab) == (0, 10) and sand_laid(tab) == 0
}

test "the second finger has the stick once the first lifts, and the motor stops when both have" {
  tab = with_two_fingers_down()
  tab.finger_up()
  expect knob(tab) == (0, -10)
  wait(1s)
  tab.finger_up(finger: 2)
  expect knob(tab) == (0, 0)

  wait(10s)
  at_rest = tab.name_of(css(".sea"))
  wait(1s)
  expect tab.name_of(css(".sea")) == at_rest
}

test "a thumb that stays on the stick through a pause steers again once it moves" {
  tab = start_on_phone()
  tab.finger_down(css(".stick"), 126.0, 64.0)
  wait(400ms)
  tab.click("Pause")
  tab.click(each("Resume", "Start over"))
  expect knob(tab) == (0, 0)
  tab.finger_move(css(".stick"), 64.0, 126.0)
  expect knob(tab) == (0, 10)
}
