import test_tabs { becomes_true, css, wait }
import /site/src/helpers/readings { boat }
import /site/src/helpers/steps { fill_hopper }
import /site/src/helpers/tabs { start_job, start_on_phone }

with test_tabs

test "on a phone Dump is beside Pump, fits a thumb, and leaves room for the gauges and the sea" {
  tab = start_on_phone()
  fill_hopper(tab)
  (pump, dump) = (tab.bounding_box("Pump"), tab.bounding_box("Dump"))
  expect dump.y == pump.y and pump.x + pump.width < dump.x and dump.x + dump.width < 390.0
  expect dump.width >= 44.0 and dump.height >= 44.0
  expect tab.bounding_box(css(".gauges")).width >= 259.0
  expect tab.bounding_box(css(".dashboard")).height <= 113.0
  expect not tab.overflows_horizontally(css(".machine, .gauge, .dashboard"))
}

// The harbor's dashed ring reaches 190 m east.
test "the mate sends a boat back out of the harbor, and stops once it has left" {
  set_time_limit(3m)
  warning = "Not enough island yet. Head back out, and fill at least 60%."
  tab = start_job()
  tab.press("e")
  tab.key_down("s")
  wait(3s)
  expect not tab.is_visible(warning)
  expect becomes_true(3s, () => boat(tab).east < 190)
  tab.key_up("s")
  expect becomes_true(1s, () => tab.is_visible(warning))

  tab.key_down("w")
  expect becomes_true(9s, () => boat(tab).east > 190)
  expect becomes_true(1s, () => tab.is_visible("The hopper is empty. Start the pump to dig more."))
}
