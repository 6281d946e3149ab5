import test_tabs { BoundingBox, BrowserTab, css, wait }
import /site/src/player { start_job }

with test_tabs

// In pixels. It's about two spaces in the labels' type.
const least_gap = 6.0

fn label_and_figure(tab: BrowserTab, name: Str) -> (BoundingBox, BoundingBox) {
  (tab.bounding_box(css(".{name} p span")), tab.bounding_box(css(".{name} p b")))
}

test "each gauge has a gap between its label and its figure" {
  tab = start_job()
  for (width, height) in [(390, 800), (1024, 648), (1280, 720)] {
    tab.resize(width, height)
    wait(200ms)
    for name in ["island", "tide", "hopper", "keel"] {
      (label, figure) = label_and_figure(tab, name)
      expect figure.x - (label.x + label.width) >= least_gap
    }
  }
}
