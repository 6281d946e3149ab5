import test_tabs { css, open_tab, wait }

with test_tabs

test "the mainland is green and the open sea is blue" {
  tab = open_tab("/")
  tab.resize(1280, 720)
  wait(100ms)
  land = tab.color_at(css(".sea"), 10.0, 100.0)
  water = tab.color_at(css(".sea"), 1000.0, 600.0)
  expect land.g > land.b + 20 and water.b > water.r + 80
}

// The wheelhouse is white, and starts 31 cells from the western edge.
test "the boat waits for the first move, and then leaves" {
  tab = open_tab("/")
  tab.resize(1280, 720)
  tab.set_frame_rate(10)
  wait(1s)
  expect tab.color_at(css(".sea"), 305.0, 405.0).r == 255
  tab.key_down("w")
  wait(3s)
  expect tab.color_at(css(".sea"), 305.0, 405.0).r < 200
}
