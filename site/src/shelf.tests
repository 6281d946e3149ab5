import test_tabs { BrowserTab, css, open_tab, role }
import ./player { answer, draw_long_bar, gauge, give_up, listed, open_board, shows, stroke }
import ./rules/drawing { long_bar, stroked }

with test_tabs

fn save_new(tab: BrowserTab, name: Str) {
  tab.click("Draw a job")
  stroke(tab, [(600, 360), (1000, 360)])
  tab.type("Name", name)
  tab.click("Save")
  tab.click("Back")
}

fn open_title() -> BrowserTab {
  tab = open_tab("/")
  tab.set_frame_rate(5)
  tab
}

test "Play keeps the job, and after a reload it has the same cells and no result" {
  tab = draw_long_bar()
  tab.click("Play")
  give_up(tab)
  tab.reload()
  expect listed(tab) == ["Long Bar"] and tab.texts(css(".kept small")) == ["2.72 ha in 2:30"]
  expect tab.count(css(".best")) == 0 and shows(tab, long_bar(), picture: ".thumbnail")
  tab.click("Edit Long Bar")
  expect shows(tab, long_bar()) and tab.value("Name") == "Long Bar" and tab.is_disabled("Undo")
  tab.click("Back")
  tab.click("Start Long Bar")
  expect tab.texts(css(".island .name")) == ["Long Bar"] and gauge(tab, "tide")[0] == "2:30"
}

test "Back drops what hasn't been saved, and an edit changes a job in its place" {
  tab = draw_long_bar()
  tab.click("Back")
  expect listed(tab) == []
  for name in ["Twin", "Twin", "Third"] { save_new(tab, name) }

  tab.click(css(".kept:nth-child(2) button", text: "Edit"))
  tab.click("Erase")
  stroke(tab, [(800, 360)])
  tab.type("Name", "Second")
  tab.click("Save")
  tab.click("Save")
  expect tab.has_text(css(".toasts"), "Saved")
  stroke(tab, [(700, 360)])
  tab.type("Name", "Dropped")
  tab.click("Back")
  expect listed(tab) == ["Third", "Second", "Twin"]
  expect shows(tab, stroked(long_bar(), :erase, [(800, 360)]), picture: ".kept:nth-child(2)")
  expect shows(tab, long_bar(), picture: ".kept:nth-child(3)")
}

test "jobs that are saved in two tabs are all kept, and Delete asks first" {
  set_time_limit(3m)
  (north, south) = (open_title(), open_title())
  save_new(north, "North")
  save_new(south, "South")
  expect listed(north) == ["South", "North"]
  for tab in [north, south] {
    tab.reload()
    expect listed(tab) == ["South", "North"]
  }

  north.click("Delete North")
  expect north.has_text(css("dialog"), "Delete North?")
  answer(north, "Cancel")
  expect listed(north) == ["South", "North"]
  north.click("Delete North")
  answer(north, "Delete")
  expect listed(north) == ["South"]
    and listed(south) == ["South"]
    and north.is_focused("Draw a job")
  north.reload()
  expect listed(north) == ["South"]
}

test "a save loses no job that this tab hasn't heard of, or can't read" {
  tab = open_title()
  save_new(tab, "Unheard")
  key = tab.stored_keys(:local)[0]
  unheard = tab.stored(:local, key)
  tab.store(:local, key, none)
  tab.store(:local, "job/damaged", `{"job":`)
  expect listed(tab) == []
  tab.store(:local, key, unheard, is_heard: false)
  save_new(tab, "Mine")
  expect listed(tab) == ["Mine", "Unheard"] and tab.stored(:local, "job/damaged") == `{"job":`
}

test "a job that the browser won't store can still be played and edited, and the page says so" {
  tab = draw_long_bar()
  tab.set_storage_full(true)
  tab.click(each("Save", "Play"))
  expect tab.has_text(css(".toasts"), "This browser wouldn't store the job.")
  expect not tab.has_text(css(".toasts"), "Saved")
  if tab.is_visible("Play") { tab.click("Play") }
  give_up(tab)
  tab.click("Edit")
  expect shows(tab, long_bar())
  tab.click("Back")
  expect listed(tab) == []
}
