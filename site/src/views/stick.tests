import test_tabs { BrowserTab, css, open_blank_tab, wait }
import /site/src/player { gauge, numbers_in }

with test_tabs

fn start_on_phone() -> BrowserTab {
  tab = open_blank_tab()
  tab.add_touch_screen()
  tab.resize(390, 760)
  tab.visit("/")
  tab.set_frame_rate(5)
  tab.tap("Start Tern Cay")
  tab
}

fn sand_laid(tab: BrowserTab) -> Int { numbers_in(gauge(tab, "hopper")[1])[1] }

test "the boat turns to follow the stick" {
  tab = start_on_phone()
  tab.finger_down(css(".stick"), 64.0, 2.0)
  wait(5s)
  [_, south, heading] = numbers_in(tab.name_of(css(".sea"))) else panic("no position")
  expect south < 320 and (heading < 10 or heading > 350)
  expect sand_laid(tab) == 0 and not tab.overflows_horizontally(css(".dashboard"))
}

test "one finger sprays while another steers, and an interrupted touch lets go of both" {
  tab = start_on_phone()
  tab.finger_down(css(".stick"), 126.0, 64.0)
  tab.finger_down(css(".sea"), 300.0, 250.0, finger: 2)
  wait(1s)
  expect sand_laid(tab) > 0 and tab.bounding_box(css(".knob")).x > 80.0

  tab.cancel_touch()
  wait(200ms)
  laid = sand_laid(tab)
  wait(1s)
  expect sand_laid(tab) == laid and tab.bounding_box(css(".knob")).x < 55.0
}
