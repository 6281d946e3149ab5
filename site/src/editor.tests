import test_tabs { BrowserTab, css, role, wait }
import ./helpers/readings { color_of, gauge, shows }
import ./helpers/steps { answer, move_and_give_up, stroke }
import ./helpers/tabs { draw_long_bar, open_board }
import ./rules/drawing { long_bar }

with test_tabs

test "a drawn job plays under its own name and tide, and its results offer Edit" {
  tab = draw_long_bar()
  tab.click("Play")
  expect tab.texts(css(".island .name")) == ["Long Bar"] and gauge(tab, "island")[0] == "0%"
  expect gauge(tab, "tide") == ["2:30", "Tide 1.20 m"] and tab.has_text(css(".keel"), "Under keel")
  expect tab.name_of(css(".sea")).contains("330 m east and 400 m south")

  move_and_give_up(tab)
  expect tab.is_visible(role(:img, "A chart of Long Bar"))
  expect tab.texts(css(".report button")) == ["Try again", "Edit", "All jobs", "Save chart"]
  tab.click("Edit")
  expect shows(tab, long_bar()) and tab.value("Name") == "Long Bar"
}

// Looks along two cells of a shore that runs east and west, which is enough to cross a float.
fn has_floats(tab: BrowserTab, x: F64, y: F64) -> Bool {
  List
    .filled_by(16, pixel => color_of(tab, x + F64(pixel) / 8.0, y))
    .any(color => color.r > 220 and color.b < 110)
}

// The same for the chart's dotted line, which is too thin to look for in one row of pixels.
fn has_dots(tab: BrowserTab, x: F64, y: F64) -> Bool {
  scale = tab.bounding_box(css(".chart")).width / 136.0
  List
    .filled_by(16, i => (x + 4.0 + F64(i / 2) / 12.0, y + 3.96 + F64(i % 2) / 12.0))
    .any(((east, south)) => tab.color_at(css(".chart"), east * scale, south * scale).g < 110)
}

test "the floats and the chart mark every shore, and those of the outline that's being played" {
  set_time_limit(3m)
  tab = open_board()
  tab.resize(1024, 648)
  stroke(tab, [(700, 260), (900, 260), (900, 460), (700, 460), (700, 260)])
  stroke(tab, [(1020, 560), (1100, 560)])
  tab.click("Play")
  wait(1s)
  shores = [(78.0, 23.0), (78.0, 29.0), (78.0, 43.0), (78.0, 49.0), (105.0, 53.0), (105.0, 59.0)]
  expect shores.all(((x, y)) => has_floats(tab, x, y)) and not has_floats(tab, 78.0, 36.0)
  move_and_give_up(tab)
  wait(1s)
  expect shores.all(((x, y)) => has_dots(tab, x, y)) and not has_dots(tab, 78.0, 26.0)

  tab.click("Edit")
  tab.click("Erase")
  stroke(tab, [(1020, 560), (1100, 560)])
  tab.click("Play")
  answer(tab, "Replace")
  wait(1s)
  expect has_floats(tab, 78.0, 23.0) and not has_floats(tab, 105.0, 53.0)
}

test "a name has up to 30 characters, and a blank one is My island" {
  tab = draw_long_bar(name: "🌴".repeat(31))
  expect tab.value("Name") == "🌴".repeat(30)
  tab.type("Name", "  ")
  tab.click("Play")
  expect tab.texts(css(".island .name")) == ["My island"]
}

test "the longest name keeps inside its gauge, on one line" {
  tab = draw_long_bar(name: each("W".repeat(30), "WWWWW ".repeat(5)))
  tab.click("Play")
  for width in [320, 390, 700, 1280] {
    tab.resize(width, 700)
    expect not tab.overflows_horizontally(css(".gauge, .gauge p, .dashboard, .briefing"))
    expect tab.bounding_box(css(".island .name")).height < 20.0
  }
}

test "random clicks and keys on the board break nothing" {
  set_time_limit(5m)
  tab = draw_long_bar()
  tab.click("Save")
  tab.resize(700, 400)
  tab.run_random_steps(30)
  expect tab.is_visible(css(".game"))
}
