import test_tabs { BrowserTab, css }
import ./helpers/readings { is_asking, listed, measures, shows }
import ./helpers/steps { award_star, fill_hopper, save_new, stroke }
import ./helpers/tabs { draw_long_bar, open_board, open_page, start_job }
import ./rules/design { named }
import ./rules/drawing { atoll, long_bar }

with test_tabs

const odd_name = "Île & <b>Co</b> #1"
const refusal = "That link doesn't hold a job"

fn long_bar_link() -> Text { "/#{link_text(named("Long Bar", long_bar()))}" }

// The copied link, without its site.
fn copy_link(tab: BrowserTab) -> Text {
  tab.click("Copy link")
  (_, some(place)) = (tab.copied() else "").cut_text("://") else panic("no link was copied")
  "/{place.cut('/').1 else ""}"
}

test "a link shows its job in a fresh browser, which keeps it once, and only when it's saved" {
  set_time_limit(3m)
  sender = open_board()
  stroke(sender, [(700, 260), (900, 260), (900, 460), (700, 460), (700, 260)])
  sender.type("Name", odd_name)
  link = copy_link(sender)
  expect sender.has_text(css(".toasts"), "Link copied") and sender.stored_keys(:local) == []

  tab = open_page(address: link, browser: "friend")
  expect shows(tab, atoll()) and measures(tab) == ["4.76 ha", "3:30"]
  expect tab.value("Name") == odd_name
  tab.click("Back")
  expect listed(tab) == [] and tab.stored_keys(:local) == []

  for _ in 0..2 {
    tab.visit(link)
    tab.click("Save")
    tab.reload()
    expect listed(tab) == [odd_name] and not tab.is_visible(refusal)
  }

  tab.visit(link[..link.size - 1])
  expect tab.texts(css(".title [role=alert]")) == [refusal] and listed(tab) == [odd_name]
  tab.click("Draw a job")
  tab.click("Back")
  expect not tab.is_visible(refusal)
}

test "a link to the same outline under another name is another job" {
  set_time_limit(3m)
  tab = draw_long_bar()
  tab.click("Save")
  tab.visit("/#{link_text(named("Other Bar", long_bar()))}")
  tab.click("Save")
  tab.click("Back")
  expect listed(tab) == ["Other Bar", "Long Bar"]
}

test "a link that can't be read shows the title, and stores nothing" {
  set_time_limit(3m)
  tab = open_page(address: each("/#j", "/#job1-", "/#job1-%E0%zz.0"))
  expect tab.is_visible(refusal) and tab.count(css(".job")) == 5 and tab.stored_keys(:local) == []
}

test "any link drops a job under way without asking, and stores nothing" {
  set_time_limit(3m)
  tab = start_job()
  fill_hopper(tab)
  if each(false, true) {
    tab.visit(long_bar_link())
    expect measures(tab) == ["2.72 ha", "2:30"]
  } else {
    tab.visit("/#j")
    expect tab.texts(css(".title [role=alert]")) == [refusal]
  }

  expect not is_asking(tab) and not tab.is_visible("Pump") and tab.stored_keys(:local) == []
}

test "a link opens the newest of the kept jobs that it matches" {
  set_time_limit(3m)
  tab = open_page()
  for _ in 0..2 { save_new(tab, "Long Bar") }

  tab.visit(long_bar_link())
  tab.type("Name", "Newer")
  tab.click("Save")
  expect not is_asking(tab)
  tab.click("Back")
  expect listed(tab) == ["Newer", "Long Bar"]
}

test "a link holds no result, and opens its kept job with the star that it has" {
  set_time_limit(3m)
  tab = draw_long_bar()
  tab.click("Save")
  link = copy_link(tab)
  award_star(tab)
  expect copy_link(tab) == link
  tab.visit(link)
  tab.click("Save")
  tab.click("Back")
  expect listed(tab) == ["Long Bar"] and tab.texts(css(".best")) == ["64% ★☆☆"]
}

test "a link that's pasted while the question is open cancels it, and nothing is saved or played" {
  set_time_limit(3m)
  tab = draw_long_bar()
  tab.click("Save")
  award_star(tab)
  stroke(tab, [(800, 200)])
  tab.click("Play")
  expect tab.count(css("dialog")) == 1
  tab.visit("/#{link_text(named("Atoll", atoll()))}")
  expect not is_asking(tab) and shows(tab, atoll())
  tab.click("Back")
  expect shows(tab, long_bar(), picture: ".kept") and tab.count(css(".best")) == 1
}
