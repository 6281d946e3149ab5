import test_tabs { BrowserTab, css }
import /site/src/helpers/readings { measures, shows }
import /site/src/helpers/steps { stroke }
import /site/src/helpers/tabs { open_board, open_page }
import /site/src/rules/drawing { Drawing, atoll, long_bar, stroked }

with test_tabs

test "a click is too small, and a drag from outside the field draws only inside it" {
  tab = open_board()
  expect measures(tab) == ["0.00 ha", "1:00"] and tab.is_disabled("Undo")
  stroke(tab, [(800, 360)])
  expect measures(tab)[0] == "0.32 ha" and tab.is_visible("Too small: 1.50 ha is the least.")
  expect ["Play", "Save", "Copy link"].all(button => tab.is_disabled(button))

  tab.click("Clear")
  stroke(tab, [(300, 100), (700, 100)])
  expect measures(tab)[0] == "0.83 ha"
  expect shows(tab, stroked(Drawing(), :draw, [(300, 100), (700, 100)]))
}

test "Erase cuts a bar in two, and Undo takes back a Clear and then the cut" {
  tab = open_board()
  stroke(tab, [(600, 360), (1000, 360)])
  expect measures(tab) == ["2.72 ha", "2:30"] and tab.count(css(".missed")) == 0
  tab.click("Erase")
  stroke(tab, [(800, 360)])
  expect measures(tab) == ["2.40 ha", "2:20"]

  tab.click("Clear")
  expect measures(tab)[0] == "0.00 ha"
  tab.click("Undo")
  expect shows(tab, stroked(long_bar(), :erase, [(800, 360)]))
  tab.click("Undo")
  expect measures(tab) == ["2.72 ha", "2:30"] and shows(tab, long_bar())
}

test "the figures follow a stroke as it's made, and say when it's too large" {
  tab = open_board()
  stroke(tab, [(700, 260), (900, 260), (900, 460), (700, 460), (700, 260)])
  expect measures(tab) == ["4.76 ha", "3:30"] and shows(tab, atoll())

  tab.point_at(css(".map svg"), 50.0, 15.0)
  tab.pointer_down()
  tab.point_at(css(".map svg"), 110.0, 15.0)
  expect measures(tab) == ["8.68 ha", "5:30"] and tab.is_visible("Too large: 8.00 ha is the most.")
  expect ["Play", "Save", "Copy link"].all(button => tab.is_disabled(button))
}

test "the right button doesn't draw" {
  tab = open_board()
  tab.point_at(css(".map svg"), 80.0, 36.0)
  tab.right_click(css(".map svg"))
  expect measures(tab)[0] == "0.00 ha"
}

fn press_times(tab: BrowserTab, key: Str, times: Int) {
  for _ in 0..times { tab.press(key) }
}

test "keys alone can draw, erase and undo" {
  tab = open_page()
  tab.press_in("Draw a job", "enter")
  press_times(tab, "shift+left", 4)
  expect tab.name_of(css(".map")) == "The field. The brush is 600 m east and 360 m south."
  tab.key_down("space")
  press_times(tab, "shift+right", 7)
  tab.key_repeat("space")
  press_times(tab, "right", 5)
  tab.key_up("space")
  press_times(tab, "shift+left", 4)
  expect shows(tab, long_bar())

  press_times(tab, "tab", 2)
  tab.press("enter")
  press_times(tab, "shift+tab", 2)
  tab.press("space")
  expect measures(tab)[0] == "2.40 ha"
  press_times(tab, "tab", 3)
  press_times(tab, "enter", 2)
  expect measures(tab)[0] == "0.00 ha"
}

test "the keys' brush stops at the field's edge, and lifts when the focus leaves" {
  tab = open_board()
  press_times(tab, "shift+up", 6)
  press_times(tab, "down", 2)
  expect tab.name_of(css(".map")) == "The field. The brush is 800 m east and 120 m south."
  tab.key_down("space")
  tab.press("tab")
  tab.key_up("space")
  tab.press_in(css(".map"), "shift+down")
  expect shows(tab, stroked(Drawing(), :draw, [(800, 120)]))
}

test "a finger draws as the mouse does, and a second one that brushes the board doesn't" {
  tab = open_board(is_phone: true)
  tab.finger_down(css(".map svg"), 60.0, 36.0)
  tab.finger_down(css(".map svg"), 70.0, 15.0, finger: 2)
  tab.finger_move(css(".map svg"), 100.0, 36.0)
  if each(false, true) {
    tab.cancel_touch()
  } else {
    tab.finger_up()
    tab.finger_up(finger: 2)
  }

  expect measures(tab)[0] == "2.72 ha" and shows(tab, long_bar())
  tab.tap("Undo")
  expect measures(tab)[0] == "0.00 ha"
}

test "in a window of any size, the whole field shows and nothing covers it" {
  set_time_limit(3m)
  tab = open_board(is_phone: true)
  for (width, height) in [
    (320, 568), (390, 800), (667, 375), (844, 390), (768, 1024), (1280, 720),
  ] {
    tab.resize(width, height)
    (field, frame) = (tab.bounding_box(css(".edge")), tab.bounding_box(css(".frame")))
    expect 0.0 <= frame.x < field.x and field.x + field.width < frame.x + frame.width <= F64(width)
    expect 0.0 <= field.y and field.y + field.height <= F64(height) and field.width > 230.0
    expect not tab.bounding_boxes(css(".board header, .panel")).any(box => box.overlaps(field))
    expect not tab.overflows_horizontally(css(".panel"))
  }
}
