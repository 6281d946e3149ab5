import test_tabs { BrowserTab, css, wait }
import /site/src/helpers/gestures { Contact, Gesture, Habits, Spot, perform, track }
import /site/src/helpers/readings { boat, sand }
import /site/src/helpers/tabs { start_on_phone }

with test_tabs

test "the boat turns to follow the stick" {
  tab = start_on_phone()
  tab.finger_down(css(".stick"), 64.0, 2.0)
  wait(5s)
  after = boat(tab)
  expect after.south < 320 and (after.heading < 10 or after.heading > 350)
  expect sand(tab).laid == 0 and not tab.overflows_horizontally(css(".dashboard"))
}

test "one finger sprays while another steers, and an interrupted touch lets go of both" {
  tab = start_on_phone()
  tab.finger_down(css(".stick"), 126.0, 64.0)
  tab.finger_down(css(".sea"), 300.0, 250.0, finger: 2)
  wait(1s)
  expect sand(tab).laid > 0 and tab.bounding_box(css(".knob")).x > 80.0

  tab.cancel_touch()
  wait(200ms)
  laid = sand(tab).laid
  wait(1s)
  expect sand(tab).laid == laid and tab.bounding_box(css(".knob")).x < 55.0
}

// How far east and south of its middle the knob is, in tenths of the farthest that it can go.
fn knob(tab: BrowserTab) -> (Int, Int) {
  (stick, box) = (tab.bounding_box(css(".stick")), tab.bounding_box(css(".knob")))
  (tenths(box.x + box.width / 2.0 - stick.x), tenths(box.y + box.height / 2.0 - stick.y))
}

// The stick is 128 pixels across, and its knob can go 38.4 each way.
fn tenths(pixels: F64) -> Int { ((pixels - 64.0) / 3.84).round().to_int_clamped() }

// The first finger is at the stick's right edge, and the second at its top.
fn with_two_fingers_down() -> BrowserTab {
  tab = start_on_phone()
  tab.finger_down(css(".stick"), 126.0, 64.0)
  tab.finger_down(css(".stick"), 64.0, 2.0, finger: 2)
  tab
}

test "a second finger that brushes the stick doesn't take it from the first" {
  tab = with_two_fingers_down()
  wait(400ms)
  expect knob(tab) == (10, 0)
  tab.finger_up(finger: 2)
  expect knob(tab) == (10, 0)
  wait(3s)
  after = boat(tab)
  expect after.east > 400 and after.south == 400 and after.heading == 90

  tab.finger_move(css(".stick"), 64.0, 126.0)
  expect knob(tab) == (0, 10) and sand(tab).laid == 0
}

test "the second finger has the stick once the first lifts, and the motor stops when both have" {
  tab = with_two_fingers_down()
  tab.finger_up()
  expect knob(tab) == (0, -10)
  wait(1s)
  tab.finger_up(finger: 2)
  expect knob(tab) == (0, 0)

  wait(10s)
  at_rest = boat(tab)
  wait(1s)
  expect boat(tab) == at_rest
}

test "a thumb that stays on the stick through a pause steers again once it moves" {
  tab = start_on_phone()
  tab.finger_down(css(".stick"), 126.0, 64.0)
  wait(400ms)
  tab.click("Pause")
  tab.click(each("Resume", "Start over"))
  expect knob(tab) == (0, 0)
  tab.finger_move(css(".stick"), 64.0, 126.0)
  expect knob(tab) == (0, 10)
}

test "a thumb that lifts during a pause leaves the motor off, and the stick free" {
  tab = start_on_phone()
  tab.finger_down(css(".stick"), 126.0, 64.0)
  wait(400ms)
  tab.click("Pause")
  tab.finger_move(css("dialog"), 20.0, 20.0)
  tab.finger_up()
  tab.click("Resume")
  expect knob(tab) == (0, 0)
  tab.finger_down(css(".stick"), 64.0, 2.0, finger: 2)
  expect knob(tab) == (0, -10)
}

// Where the knob goes for a finger that began on the stick, and is now at this spot.
fn knob_for(spot: Spot) -> (Int, Int) {
  match spot {
    :stick_east => (10, 0)
    :stick_south => (0, 10)
    :stick_west => (-5, 0)
    :stick_north => (0, -10)
    :sea_south => (7, -7)
    else => panic("no test slides a finger from the stick to there")
  }
}

fn expect_fingers_obeyed(gestures: [Gesture]) {
  tab = start_on_phone()
  var contacts = List<Contact>()
  for gesture in gestures {
    perform(tab, gesture)
    track(edit contacts, gesture)
    laid = sand(tab).laid
    wait(200ms)
    steering = contacts.first_where(it => it.began != :sea_south)
    expect knob(tab) == (steering.map(it => knob_for(it.spot)) else (0, 0))
    expect (sand(tab).laid > laid) == contacts.any(it => it.began == :sea_south)
  }
}

test "the stick follows its oldest finger, and only a finger that began on the sea sprays" {
  set_time_limit(5m)
  spots: List<Spot> = [:stick_east, :stick_south, :stick_west, :stick_north, :sea_south]
  expect_fingers_obeyed(Habits { landings: spots, slides: spots, slide_percent: 60 }.session(150))
}

test "three fingers have the stick in turn, each from where it has slid to" {
  set_time_limit(3m)
  expect_fingers_obeyed([
    :land(3, :stick_east), :land(1, :stick_north), :land(2, :stick_south), :slide(1, :sea_south),
    :lift(3), :land(3, :stick_west), :lift(1), :lift(2), :lift(3),
  ])
}
