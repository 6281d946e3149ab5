import test_tabs { BrowserTab, TestColor, becomes_true, css, role, wait }
import /site/src/helpers/readings { boat, color_of, gauge }
import /site/src/helpers/steps { fill_hopper }
import /site/src/helpers/tabs { start_job }
import /site/src/rules/voyage { Voyage }

with test_tabs

// Looks along a cell and a half of the sea, which is enough to cross a line of the hatching.
fn is_hatched(tab: BrowserTab, x: F64, y: F64) -> Bool {
  reds = List.filled_by(12, pixel => color_of(tab, x + F64(pixel) / 8.0, y).r)
  (reds.max() else 0) - (reds.min() else 0) > 40
}

fn is_pale_sand(color: TestColor) -> Bool { color.r > 220 and color.g > 200 and color.b < 200 }

// The shoal under the outline has about 1.3 m over it, which is between the two drafts.
test "the shoal is hatched only once the boat is too deep for it" {
  tab = start_job()
  wait(400ms)
  expect not is_hatched(tab, 68.0, 33.0)
  tab.key_down("a")
  wait(6s)
  expect is_hatched(tab, 68.0, 33.0) and not is_hatched(tab, 100.0, 40.0)
}

test "sand comes down under the pointer, and the recoil drives the boat the other way" {
  tab = start_job()
  tab.key_down("w")
  wait(6s)
  tab.key_up("w")
  tab.point_at(css(".sea"), 66.0 * 8.0, 34.0 * 8.0)
  wait(1s)
  before = boat(tab)
  expect not is_pale_sand(color_of(tab, 66.0, 34.0))

  tab.pointer_down()
  wait(1600ms)
  tab.pointer_up()
  wait(2s)
  after = boat(tab)
  expect after.east < before.east - 30 and after.south > before.south
  expect is_pale_sand(color_of(tab, 66.0, 34.0)) and not is_pale_sand(color_of(tab, 73.0, 34.0))
  expect gauge(tab, "island")[0] != "0%" and gauge(tab, "island")[1] == "0% spilled outside"
}

test "a full boat grounds on the shoal, and spraying floats it off" {
  tab = start_job()
  tab.key_down("w")
  expect becomes_true(15s, () => tab.has_text(role(:status), "Aground! Spray to lighten"))
  expect tab.has_text(css(".keel"), "Aground") and gauge(tab, "keel")[0].starts_with("−0.")
  expect gauge(tab, "keel")[1] == "Draft 2.00 m"
  expect is_hatched(tab, 67.0, 38.0)

  tab.key_up("w")
  tab.key_down("space")
  wait(2s)
  expect tab.has_text(css(".keel"), "Under keel") and not tab.has_text(role(:status), "Aground")
}

// The boat comes to rest about 340 m east and 400 m south.
fn is_cloudy_beside_boat(tab: BrowserTab) -> List<Bool> {
  [37.5, 42.5].map(south => color_of(tab, 34.0, south).r > 90)
}

test "the water clouds on both sides of the hull while sand falls, and then clears" {
  tab = start_job()
  fill_hopper(tab)
  expect is_cloudy_beside_boat(tab) == [false, false]
  tab.press("q")
  wait(1s)
  expect is_cloudy_beside_boat(tab) == [true, true]
  wait(3s)
  expect is_cloudy_beside_boat(tab) == [false, false]
}

// The boat starts in row 40, over columns 30 to 35.
test "the keel gauge is the water over the highest ground under the boat, less the draft" {
  heights = Voyage(:stock(:tern_cay)).works.seabed.heights
  depth = 120 - (heights[40 * 128 + 30..40 * 128 + 36].max() else panic("there are six cells"))
  tab = start_job()
  expect gauge(tab, "keel") == ["{(F64(depth - 80) / 100.0).to_fixed(2)} m", "Draft 0.80 m"]
  expect tab.attribute(css(".side-view .bottom"), "y") == "{F64(depth) / 10.0}"
}

test "the mainland is green, the open sea is blue, and the wheelhouse is white" {
  tab = start_job()
  wait(1s)
  land = color_of(tab, 1.0, 10.0)
  water = color_of(tab, 100.0, 60.0)
  expect land.g > land.b + 20 and water.b > water.r + 80
  expect color_of(tab, 30.3, 40.6).r > 240
}
