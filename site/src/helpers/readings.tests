// What the page tests read off the page.
import test_tabs { BrowserTab, TestColor, css, role }
import /site/src/rules/drawing { Drawing }

// The whole numbers in a text, such as 1200 and 0 in "1,200 dug, 0 laid".
fn numbers_in(text: Str) -> List<Int> {
  text.replace(",", "").words().list().filter_map(word => word.to_int())
}

// A gauge's figure and its small print.
pub fn gauge(tab: BrowserTab, name: Str) -> List<Text> { tab.texts(css(".{name} :is(b, small)")) }

// In cubic meters.
pub data Sand { aboard: Int, dug: Int, laid: Int }

pub fn sand(tab: BrowserTab) -> Sand {
  [aboard, dug, laid] = numbers_in(gauge(tab, "hopper").join(" ")) else panic("no books")
  Sand { aboard, dug, laid }
}

pub fn fill_percent(tab: BrowserTab) -> Int {
  gauge(tab, "island")[0].replace("%", "").to_int() else panic("no fill")
}

// In meters, and in degrees of the compass.
pub data Whereabouts { east: Int, south: Int, heading: Int }

// This is what a screen reader is told of the sea.
pub fn boat(tab: BrowserTab) -> Whereabouts {
  [east, south, heading] = numbers_in(tab.name_of(css(".sea"))) else panic("no position")
  Whereabouts { east, south, heading }
}

// The color at a place on the sea, given in cells.
pub fn color_of(tab: BrowserTab, x: F64, y: F64) -> TestColor {
  tab.color_at(css(".sea"), x * 8.0, y * 8.0)
}

pub fn is_on(tab: BrowserTab, button: Str) -> Bool {
  tab.attribute(button, "aria-pressed") == "true"
}

pub fn is_paused(tab: BrowserTab) -> Bool { tab.is_visible(role(:dialog, "Paused")) }
pub fn is_asking(tab: BrowserTab) -> Bool { tab.count(css("dialog")) > 0 }

// One of the results' totals. An area is in hundredths of a hectare.
pub fn total(tab: BrowserTab, label: Str) -> Int {
  row = tab.texts(css(".totals dt")).find(label) else panic("there's no total for {label}")
  figure = tab.texts(css(".totals dd"))[row].replace("%", "").replace(".", "")
  numbers_in(figure).first() else panic("{label} has no figure")
}

// The names of the drawn jobs that the title lists.
pub fn listed(tab: BrowserTab) -> List<Text> { tab.texts(css(".kept b")) }

// The same jobs, each as its name, any result, its area and its tide.
pub fn cards(tab: BrowserTab) -> List<Text> {
  tab.texts(css(".kept")).map(card => card.replace(" Start Edit Delete", ""))
}

// The board's area and tide.
pub fn measures(tab: BrowserTab) -> List<Text> { tab.texts(css(".measures dd")) }

pub fn shows(tab: BrowserTab, drawing: Drawing, picture: Str = ".map") -> Bool {
  cells_shown(tab, picture) == drawing.cells().map(cell => Int(cell))
}

// The cells that a picture shows as sand, read back from its rectangles.
fn cells_shown(tab: BrowserTab, picture: Str) -> List<Int> {
  path = tab.attribute(css("{picture} .sand"), "d") else ""
  var cells = List<Int>()
  for rectangle in path.split('M').list()[1..] {
    [end, row, run] =
      numbers_in(rectangle.replace("v1h-", " ").replace("v-1z", "")) else panic("not a rectangle")
    for column in end - run..end { cells.push(row * 128 + column) }
  }

  cells
}
