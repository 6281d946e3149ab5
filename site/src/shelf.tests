import test_tabs { css, wait }
import ./helpers/player { build_tern_cay, draw_tern_cay }
import ./helpers/readings { gauge, listed, shows }
import ./helpers/steps { answer, move_and_give_up, save_new, stroke }
import ./helpers/tabs { draw_long_bar, open_board, open_page }
import ./rules/drawing { long_bar, stroked }

with test_tabs

test "Play keeps the job, and after a reload it has the same cells and no result" {
  tab = draw_long_bar()
  tab.click("Play")
  move_and_give_up(tab)
  tab.reload()
  expect listed(tab) == ["Long Bar"] and tab.texts(css(".kept small")) == ["2.72 ha in 2:30"]
  expect tab.count(css(".best")) == 0 and shows(tab, long_bar(), picture: ".thumbnail")
  tab.click("Edit Long Bar")
  expect shows(tab, long_bar()) and tab.value("Name") == "Long Bar" and tab.is_disabled("Undo")
  tab.click("Back")
  tab.click("Start Long Bar")
  expect tab.texts(css(".island .name")) == ["Long Bar"] and gauge(tab, "tide")[0] == "2:30"
}

test "Back drops what hasn't been saved, and an edit changes a job in its place" {
  set_time_limit(3m)
  tab = draw_long_bar()
  tab.click("Back")
  expect listed(tab) == []
  for name in ["Twin", "Twin", "Third"] { save_new(tab, name) }

  tab.click(css(".kept:nth-child(2) button", text: "Edit"))
  tab.click("Erase")
  stroke(tab, [(800, 360)])
  tab.type("Name", "Second")
  tab.click("Save")
  answer(tab, "Replace")
  tab.click("Save")
  expect tab.has_text(css(".toasts"), "Saved")
  stroke(tab, [(700, 360)])
  tab.type("Name", "Dropped")
  tab.click("Back")
  expect listed(tab) == ["Third", "Second", "Twin"]
  expect shows(tab, stroked(long_bar(), :erase, [(800, 360)]), picture: ".kept:nth-child(2)")
  expect shows(tab, long_bar(), picture: ".kept:nth-child(3)")
}

test "jobs that are saved in two tabs are all kept, and Delete asks first" {
  set_time_limit(3m)
  (north, south) = (open_page(), open_page())
  save_new(north, "North")
  save_new(south, "South")
  expect listed(north) == ["South", "North"]
  for tab in [north, south] {
    tab.reload()
    expect listed(tab) == ["South", "North"]
  }

  north.click("Delete North")
  expect north.has_text(css("dialog"), "Delete North?")
  answer(north, "Cancel")
  expect listed(north) == ["South", "North"]
  north.click("Delete North")
  answer(north, "Delete")
  expect listed(north) == ["South"]
    and listed(south) == ["South"]
    and north.is_focused("Draw a job")
  north.reload()
  expect listed(north) == ["South"]
}

test "a save loses no job that this tab hasn't heard of, or can't read" {
  tab = open_page()
  save_new(tab, "Unheard")
  key = tab.stored_keys(:local)[0]
  unheard = tab.stored(:local, key)
  tab.store(:local, key, none)
  tab.store(:local, "job/damaged", `{"job":`)
  expect listed(tab) == []
  tab.store(:local, key, unheard, is_heard: false)
  save_new(tab, "Mine")
  expect listed(tab) == ["Mine", "Unheard"] and tab.stored(:local, "job/damaged") == `{"job":`
}

test "a job that the browser won't store can still be played and edited, and the page says so" {
  set_time_limit(3m)
  tab = draw_long_bar()
  tab.set_storage_full(true)
  tab.click(each("Save", "Play"))
  expect tab.has_text(css(".toasts"), "This browser wouldn't store the job.")
  expect not tab.has_text(css(".toasts"), "Saved")
  if tab.is_visible("Play") { tab.click("Play") }
  move_and_give_up(tab)
  tab.click("Edit")
  expect shows(tab, long_bar())
  tab.click("Back")
  expect listed(tab) == []
}

test "Edit on the results opens the job as it's now kept, unless the browser refused this one" {
  set_time_limit(3m)
  tab = draw_long_bar()
  tab.click("Play")
  other = open_page()
  other.click("Edit Long Bar")
  other.type("Name", "Renamed")
  other.click("Save")
  move_and_give_up(tab)
  tab.click("Edit")
  expect tab.value("Name") == "Renamed"

  tab.set_storage_full(true)
  tab.type("Name", "Renamed once more")
  tab.click("Play")
  move_and_give_up(tab)
  tab.click("Edit")
  expect tab.value("Name") == "Renamed once more"
}

test "a drawn job's star goes to that job, and not to its twin or to one of the five" {
  set_time_limit(10m)
  tab = open_page()
  tab.resize(1024, 648)
  for button in ["Save", "Play"] {
    tab.click("Draw a job")
    draw_tern_cay(tab)
    tab.type("Name", "Tern Cay")
    tab.click(button)
    if button == "Save" { tab.click("Back") }
  }

  filled = build_tern_cay(tab)
  wait(1s)
  expect tab.texts(css("h1")) == ["An island, of a sort"]
  expect tab.is_visible("Edit") and not tab.is_visible("Next job")
  tab.reload()
  expect tab.texts(css(".best")) == ["{filled}% ★☆☆"] and tab.count(css(".kept")) == 2
  expect tab.count(css(".kept:first-child .best")) == 1
}

test "a job that's deleted while it's being played still earns its star, and stays deleted" {
  set_time_limit(10m)
  tab = open_board()
  tab.resize(1024, 648)
  draw_tern_cay(tab)
  tab.click("Play")
  other = open_page()
  other.click("Delete My island")
  answer(other, "Delete")
  other.close()

  expect 60 <= build_tern_cay(tab) <= 89
  wait(1s)
  expect tab.texts(css("h1")) == ["An island, of a sort"]
  tab.click("All jobs")
  expect listed(tab) == [] and tab.count(css(".best")) == 0 and tab.stored_keys(:local) == []
}
