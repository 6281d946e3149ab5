import test_tabs { BoundingBox, BrowserTab, css, role, wait }
import /site/src/helpers/readings { gauge, sand }
import /site/src/helpers/tabs { open_page, start_job, start_on_phone }

with test_tabs

// In pixels. It's about two spaces in the labels' type.
const least_gap = 6.0

fn label_and_figure(tab: BrowserTab, name: Str) -> (BoundingBox, BoundingBox) {
  (tab.bounding_box(css(".{name} p span")), tab.bounding_box(css(".{name} p b")))
}

test "each gauge has a gap between its label and its figure" {
  tab = start_job()
  for (width, height) in [(390, 800), (1024, 648), (1280, 720)] {
    tab.resize(width, height)
    wait(200ms)
    for name in ["island", "tide", "hopper", "keel"] {
      (label, figure) = label_and_figure(tab, name)
      expect figure.x - (label.x + label.width) >= least_gap
    }
  }
}

// A touch screen's larger buttons leave less room, and a full hopper has the longest figure.
test "at any width, a label and its figure stand apart, and keep inside their gauge" {
  set_time_limit(5m)
  tab = open_page(is_phone: each(false, true))
  tab.click("Start The Sickle")
  tab.key_down("a")
  wait(6s)
  expect gauge(tab, "hopper")[0] == "9,000 m³"
  for width in 321..1400 by 40 {
    tab.resize(width, 400)
    for name in ["island", "tide", "hopper", "keel"] {
      (label, figure) = label_and_figure(tab, name)
      is_below = figure.y >= label.y + label.height
      expect is_below or figure.x - (label.x + label.width) >= least_gap
    }

    expect not tab.overflows_horizontally(css(".gauge, .gauge p, .dashboard"))
  }
}

const phones = [(320, 568), (360, 740), (390, 800), (641, 360), (667, 375)]

fn seas_on_phones(tab: BrowserTab) -> List<BoundingBox> {
  phones.map(((width, height)) => {
    tab.resize(width, height)
    tab.bounding_box(css(".sea"))
  })
}

test "on a phone, six digits of sand keep inside their gauge, and don't move the sea" {
  set_time_limit(5m)
  tab = start_on_phone()
  at_first = seas_on_phones(tab)
  tab.key_down("w")
  tab.key_down("space")
  wait(80s)
  expect sand(tab).dug >= 100_000 and sand(tab).laid >= 100_000
  expect seas_on_phones(tab) == at_first

  for (width, height) in phones {
    tab.resize(width, height)
    expect not tab.overflows_horizontally(css(".gauge, .gauge p, .gauge small, .dashboard"))
    boxes = tab.bounding_boxes(css(".gauge, .switches"))
    for box in boxes {
      with_margin = BoundingBox { ..box, x: box.x - 8.0, width: box.width + 16.0 }
      expect boxes.count(other => other.overlaps(with_margin)) == 1
    }
  }
}

// How full a gauge's bar is drawn, in percent.
fn bar(tab: BrowserTab, name: Str) -> F64 {
  whole = tab.bounding_box(css(".{name} .bar")).width
  (100.0 * tab.bounding_box(css(".{name} .level")).width / whole).round()
}

test "a full hopper sits the boat deeper, and spraying lays exactly what was dug" {
  tab = start_job()
  tab.key_down("w")
  wait(200ms)
  tab.key_up("w")
  wait(7s)
  expect gauge(tab, "hopper") == ["9,000 m³", "9,000 dug, 0 laid"]
  expect gauge(tab, "keel")[1] == "Draft 2.00 m"
  expect tab.has_text(role(:status), "The hopper is full")
  expect (bar(tab, "island"), bar(tab, "tide"), bar(tab, "hopper")) == (0.0, 95.0, 100.0)

  tab.click("Pump")
  tab.point_at(css(".sea"), 250.0, 20.0)
  tab.pointer_down()
  wait(1s)
  books = sand(tab)
  expect 5000 < books.aboard < 7000 and books.dug == 9000 and books.laid == 9000 - books.aboard
  wait(3s)
  expect gauge(tab, "hopper") == ["0 m³", "9,000 dug, 9,000 laid"]
  expect gauge(tab, "keel")[1] == "Draft 0.80 m"
}
