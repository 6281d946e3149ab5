import test_tabs { BrowserTab, css }
import ./helpers/readings { cards, gauge, is_asking, listed, measures, shows }
import ./helpers/steps {
  answer, award_star, move_and_give_up, save_new, stroke, tap_with_second_finger,
}
import ./helpers/tabs { draw_long_bar, open_page }
import ./rules/drawing { long_bar, stroked }

with test_tabs

test "a new name keeps a job's star, and a new outline clears it once the player says yes" {
  set_time_limit(3m)
  (tab, title) = (open_page(), open_page())
  save_new(tab, "Long Bar")
  award_star(tab)
  tab.store(:local, "logbook", `{"entries":{"tern_cay":{"stars":3,"fill_percent":97}}}`)
  tab.click("Edit Long Bar")
  tab.type("Name", "Tern Cay")
  tab.click("Save")
  expect listed(title) == ["Tern Cay"] and title.texts(css(".best")) == ["97% ★★★", "64% ★☆☆"]

  tab.click("Erase")
  stroke(tab, [(800, 360)])
  tab.click("Undo")
  tab.click("Save")
  expect not is_asking(tab) and title.texts(css(".kept .best")) == ["64% ★☆☆"]

  stroke(tab, [(800, 360)])
  for button in ["Save", "Play"] {
    tab.click(button)
    answer(tab, "Cancel")
    expect shows(title, long_bar(), picture: ".kept") and title.count(css(".kept .best")) == 1
  }

  tab.click("Save")
  answer(tab, "Replace")
  expect shows(title, stroked(long_bar(), :erase, [(800, 360)]), picture: ".kept")
  expect title.texts(css(".best")) == ["97% ★★★"]
}

// Long Bar is kept, and the page has been asked to save North Bar from the same board.
fn saving_second_island() -> BrowserTab {
  tab = draw_long_bar()
  tab.click("Save")
  expect not is_asking(tab)
  tab.click("Clear")
  stroke(tab, [(600, 200), (900, 200)])
  tab.type("Name", "North Bar")
  tab.click("Save")
  expect is_asking(tab) and tab.has_text(css("dialog"), "Long Bar")
  tab
}

test "a second island from the same board is asked about, and Cancel or Escape saves nothing" {
  set_time_limit(3m)
  tab = saving_second_island()
  expect not tab.has_text(css("dialog"), "result")
  if each(false, true) { tab.press("escape") } else { answer(tab, "Cancel") }
  expect not is_asking(tab) and tab.is_focused("Save")
  expect tab.value("Name") == "North Bar" and measures(tab)[0] == "2.12 ha"
  tab.click("Back")
  expect cards(tab) == ["Long Bar 2.72 ha in 2:30"]
}

test "Keep both adds the second island, and the board goes on with that one" {
  tab = saving_second_island()
  answer(tab, "Keep both")
  tab.click("Save")
  expect not is_asking(tab)
  tab.click("Back")
  expect cards(tab) == ["North Bar 2.12 ha in 2:10", "Long Bar 2.72 ha in 2:30"]
}

test "Replace leaves only the second island" {
  tab = saving_second_island()
  answer(tab, "Replace")
  tab.click("Back")
  expect cards(tab) == ["North Bar 2.12 ha in 2:10"]
}

test "Keep both leaves a star with its outline, and plays the new one" {
  set_time_limit(3m)
  tab = open_page()
  save_new(tab, "Long Bar")
  award_star(tab)
  tab.click("Edit Long Bar")
  tab.click("Erase")
  stroke(tab, [(800, 360)])
  tab.click("Play")
  expect tab.has_text(css("dialog"), "Replacing it would clear its best result.")
  answer(tab, "Keep both")
  expect gauge(tab, "tide")[0] == "2:20"
  move_and_give_up(tab)
  tab.click("Edit")
  expect measures(tab)[0] == "2.40 ha"
  tab.click("Back")
  expect cards(tab) == ["Long Bar 2.40 ha in 2:20", "Long Bar 64% ★☆☆ 2.72 ha in 2:30"]

  for row in 1..=2 {
    tab.click(css(".kept:nth-child({row}) button", text: "Edit"))
    tab.type("Name", "Bar {row}")
    tab.click("Save")
    expect not is_asking(tab)
    tab.click("Back")
  }

  expect cards(tab) == ["Bar 1 2.40 ha in 2:20", "Bar 2 64% ★☆☆ 2.72 ha in 2:30"]
}

test "a new name is asked about, if it would undo the outline that another tab has saved" {
  set_time_limit(3m)
  stale = draw_long_bar()
  stale.click("Save")
  other = open_page()
  other.click("Edit Long Bar")
  stroke(other, [(800, 200)])
  other.click("Save")
  answer(other, "Replace")

  stale.type("Name", "Renamed")
  stale.click("Save")
  expect is_asking(stale)
  answer(stale, "Cancel")
  stale.click("Back")
  expect cards(stale) == ["Long Bar 3.04 ha in 2:40"]
}

test "a yes doesn't cover an outline or a star that came while the question was open" {
  set_time_limit(3m)
  tab = saving_second_island()
  is_star = each(false, true)
  if is_star {
    award_star(tab, is_heard: false)
  } else {
    other = open_page()
    other.click("Edit Long Bar")
    stroke(other, [(800, 200)])
    other.click("Save")
    answer(other, "Replace")
  }

  answer(tab, "Replace")
  expect tab.has_text(css("dialog"), if is_star { "clear its best result" } else { "3.04 ha" })
  answer(tab, "Replace")
  tab.click("Back")
  expect cards(tab) == ["North Bar 2.12 ha in 2:10"]
}

test "Replace asks nothing more about a job that was deleted while the question was open" {
  set_time_limit(3m)
  tab = draw_long_bar()
  tab.click("Save")
  stroke(tab, [(800, 200)])
  tab.click("Save")
  other = open_page()
  other.click("Delete Long Bar")
  answer(other, "Delete")
  expect listed(other) == []

  answer(tab, "Replace")
  expect not is_asking(tab)
  tab.click("Back")
  expect cards(tab) == ["Long Bar 3.04 ha in 2:40"]
}

test "Keep both leaves the kept job alone, even if the browser won't store the new one" {
  tab = saving_second_island()
  tab.set_storage_full(true)
  answer(tab, "Keep both")
  expect tab.has_text(css(".toasts"), "This browser wouldn't store the job.")
  tab.set_storage_full(false)
  tab.click("Save")
  tab.click("Back")
  expect cards(tab) == ["North Bar 2.12 ha in 2:10", "Long Bar 2.72 ha in 2:30"]
}

test "Save and Play that are tapped together ask one question, whose answer counts once" {
  tab = saving_second_island()
  answer(tab, "Cancel")
  tab.finger_down("Play", 20.0, 20.0)
  tap_with_second_finger(tab, "Save")
  tab.finger_up()
  answer(tab, "Keep both")
  tab.click("Back")
  expect listed(tab) == ["North Bar", "Long Bar"]
}

test "a bad link that's pasted while the question is open cancels it" {
  tab = saving_second_island()
  tab.visit("/#j")
  expect cards(tab) == ["Long Bar 2.72 ha in 2:30"]
  tab.click("Edit Long Bar")
  expect not is_asking(tab)
}

test "a star that another tab has just earned is kept by a new name, and asked about otherwise" {
  set_time_limit(3m)
  tab = draw_long_bar()
  tab.click("Save")
  award_star(tab, is_heard: false)
  if each(false, true) {
    stroke(tab, [(800, 200)])
    tab.click("Save")
    answer(tab, "Cancel")
  } else {
    tab.type("Name", "Renamed")
    tab.click("Save")
  }

  tab.click("Back")
  tab.reload()
  expect tab.texts(css(".kept .best")) == ["64% ★☆☆"]
}
