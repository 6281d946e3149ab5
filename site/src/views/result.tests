import test_tabs { BrowserTab, TestColor, TestFile, becomes_true, css, role, wait }
import /site/src/helpers/player { build_tern_cay }
import /site/src/helpers/readings { Sand, color_of, gauge, total }
import /site/src/helpers/steps { give_up, move_and_give_up }
import /site/src/helpers/tabs { start_job }

with test_tabs

// The color at a place on the chart, given in cells.
fn chart_color(tab: BrowserTab, x: F64, y: F64) -> TestColor {
  scale = tab.bounding_box(css(".chart")).width / 136.0
  tab.color_at(css(".chart"), (x + 4.0) * scale, (y + 4.0) * scale)
}

const buff = TestColor { r: 239, g: 212, b: 137, a: 255 }

// How many of the 64 places in a square in the middle of Tern Cay are charted as land.
fn land_on_chart(tab: BrowserTab) -> Int {
  List
    .filled_by(64, i => chart_color(tab, F64(64 + i % 8), F64(29 + i / 8)))
    .count(it => it == buff)
}

test "a whole job ends with a star, a chart of the island and books that balance" {
  set_time_limit(10m)
  tab = start_job()
  filled = build_tern_cay(tab)
  wait(1s)
  expect tab.texts(css("h1")) == ["An island, of a sort"]
  expect tab.texts(css(".met")) == ["★ Fill 60% and get home"]
  expect tab.texts(css(".goals span")) == ["★", "☆", "☆"]
  expect total(tab, "Sand dug") == total(tab, "Laid down") + total(tab, "Still aboard") > 30_000

  expect total(tab, "Spilled outside") == 0 and total(tab, "Outline filled") == filled >= 60

  // A cell is a hundredth of a hectare. The outline has 294, and 71 more are too near to be spill.
  new_land = total(tab, "New land")
  expect 100 * (new_land - 71) / 294 <= filled <= 100 * new_land / 294
  expect land_on_chart(tab) > 24

  tab.click("Next job")
  expect tab.has_text(css(".briefing"), "The Sickle")
  tab.reload()
  expect tab.texts(css(".best")) == ["{filled}% ★☆☆"] and tab.is_focused("Start The Sickle")
}

test "lying in the harbor until 0:35 earns nothing, and Space doesn't skip the chart" {
  set_time_limit(5m)
  tab = start_job()
  tab.resize(400, 300)
  tab.press("e")
  tab.key_down("s")
  tab.key_down("space")
  wait(5s)
  tab.key_up("s")
  wait(109400ms)
  expect gauge(tab, "tide")[0] == "0:36" and not tab.is_visible("Safe in harbor.")
  tab.resize(1024, 648)
  wait(1s)
  expect gauge(tab, "tide")[0] == "0:35" and tab.is_visible("Safe in harbor.")
  expect becomes_true(2s, () => tab.is_visible("Home, but short of an island"))
  tab.key_repeat("space")
  tab.key_up("space")
  wait(1s)
  expect tab.texts(css(".totals dd")) == ["0%", "0%", "0.00 ha", "0:35", "0 m³", "0 m³", "0 m³"]
  expect tab.count(css(".met")) == 0 and not tab.is_visible("Next job")
  expect land_on_chart(tab) == 0 and chart_color(tab, 1.0, 66.0) != chart_color(tab, 68.0, 33.0)

  tab.click("Try again")
  wait(1s)
  expect gauge(tab, "tide")[0] == "2:30" and tab.stored(:local, "logbook") is none
}

// The course runs west from the boat, to the harbor's mouth.
fn shows_course(tab: BrowserTab) -> Bool {
  List
    .filled_by(36, i => color_of(tab, 23.0 + F64(i % 4) * 0.6, 39.4 + F64(i / 4) * 0.15))
    .any(color => color.r > 230)
}

// This sand below the cliffs is about 50 cm above low water.
fn shows_wet_beach(tab: BrowserTab) -> Bool {
  color = color_of(tab, 7.7, 12.5)
  color.r > color.b + 40
}

test "a boat that sits out the tide is warned, and then caught by it" {
  set_time_limit(5m)
  tab = start_job()
  wait(200ms)
  expect not shows_course(tab) and not shows_wet_beach(tab)
  tab.resize(400, 300)
  tab.press("e")
  tab.key_down("a")
  wait(116s)
  expect tab.is_visible("The tide is nearly out. Run for the harbor!")
  tab.resize(1024, 648)
  wait(200ms)
  expect shows_course(tab) and shows_wet_beach(tab)
  wait(36s)
  expect tab.is_visible("Caught by the tide") and not tab.is_visible("Time to spare")
}

fn save_chart(tab: BrowserTab) -> TestFile {
  tab.click("Save chart")

  // The browser encodes the picture in real time, which a wait would skip over and a step doesn't.
  while tab.downloads().is_empty() { tab.hover("Save chart") }

  tab.downloads()[0]
}

test "giving up ends the job, and its chart can be named and saved" {
  tab = start_job()
  tab.key_down("w")
  wait(1s)
  give_up(tab)
  expect tab.is_visible("Towed home") and total(tab, "Still aboard") == total(tab, "Sand dug") > 0
  expect total(tab, "Laid down") == 0

  // These letters drive the boat during a job, but here they're only letters.
  tab.type("Name your island", " Wasp Isle ")
  expect tab.is_visible(role(:img, "A chart of Wasp Isle"))
  picture = save_chart(tab)
  expect picture.name == "Wasp Isle.png" and picture.body[1..4] == "PNG"
}

test "a chart whose name is blank is saved under its job's" {
  tab = start_job()
  move_and_give_up(tab)
  tab.type("Name your island", "   ")
  expect save_chart(tab).name == "Tern Cay.png"
}

// Motors out with the pump running, and sprays the load at a place that's given in cells.
fn spray_one_load(x: F64, y: F64) -> BrowserTab {
  tab = start_job()
  tab.key_down("w")
  wait(6s)
  tab.key_up("w")
  tab.point_at(css(".sea"), x * 8.0, y * 8.0)
  wait(1s)
  tab.pointer_down()
  wait(3s)
  tab.pointer_up()
  wait(3s)
  tab
}

test "land outside the outline shows as spill, on the gauge and in the totals" {
  set_time_limit(3m)
  tab = spray_one_load(63.0, 45.0)
  shown = gauge(tab, "island")
  give_up(tab)

  // Each of the outline's 294 cells is a hundredth of a hectare, and spill is rounded up.
  spill = (100 * total(tab, "New land")).ceil_div(294)
  expect total(tab, "Outline filled") == 0 and total(tab, "Spilled outside") == spill > 0
  expect shown == ["0%", "{spill}% spilled outside"]
}

// Of this heap's 16 cells, 12 are inside the outline. test/chart.mjs reads its chart's caption.
test "the totals count land that's neither fill nor spill as new land" {
  set_time_limit(3m)
  tab = spray_one_load(60.0, 33.0)
  give_up(tab)
  expect tab.texts(css(".totals dd"))[..3] == ["4%", "0%", "0.16 ha"]
}

test "the zoom buttons keep off the chart and its scale bar, and still work" {
  set_time_limit(3m)
  tab = start_job()
  move_and_give_up(tab)
  wait(1s)
  for (width, height) in [(390, 800), (1024, 648), (1280, 720)] {
    tab.resize(width, height)
    wait(1s)
    paper = tab.bounding_box(css(".chart"))
    expect not ["Zoom in", "Zoom out", "Show all"].any(it => tab.bounding_box(it).overlaps(paper))

    for (button, scale) in [("Zoom in", 2), ("Zoom in", 4), ("Zoom out", 2), ("Show all", 1)] {
      tab.click(button)
      wait(1s)
      expect (tab.bounding_box(css(".chart")).width - paper.width * F64(scale)).abs() < 1.0
    }
  }
}

test "in a window of any size, the whole chart shows and nothing covers it" {
  set_time_limit(5m)
  tab = start_job()
  move_and_give_up(tab)
  wait(1s)
  for width in [320, 390, 600, 760, 761, 844, 1024, 1280, 1920] {
    for height in [360, 648, 720, 1080] {
      tab.resize(width, height)
      tab.scroll_by(css(".result"), 0.0, -2000.0)
      wait(200ms)
      paper = tab.bounding_box(css(".chart"))

      // The element around the toasts has no box to measure.
      others = tab.bounding_boxes(css(".game :not(.chart, :has(.chart), :has(> .toasts))"))
      expect others.size > 20 and others.filter(box => box.overlaps(paper)) == []
      for box in [paper, tab.bounding_box("Show all")] {
        expect 0.0 <= box.x and box.x + box.width <= F64(width)
        expect 0.0 <= box.y and box.y + box.height <= F64(height)
      }
    }
  }
}
