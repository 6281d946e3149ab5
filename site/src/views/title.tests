import test_tabs { BrowserTab, css }
import /site/src/helpers/tabs { open_page }

with test_tabs

fn open_with_logbook(saved: Str) -> BrowserTab {
  tab = open_page()
  tab.store(:local, "logbook", saved)
  tab.reload()
  tab
}

test "each job shows its best result, and the first that isn't passed is suggested" {
  tab = open_with_logbook(
    `{"entries":{"sisters":{"stars":1,"fill_percent":64},"tern_cay":{"stars":3,"fill_percent":97}}}`
  )

  expect tab.texts(css(".best")) == ["97% ★★★", "64% ★☆☆"]
  expect tab.texts(css(".job:has(.best) b")) == ["Tern Cay", "The Sisters"]
  expect tab.texts(css(".suggested b")) == ["The Sickle"]
}

test "a damaged logbook counts as an empty one" {
  tab = open_with_logbook(`{"entries":{"tern_cay":{"stars":7,"fill_percent":97}}}`)
  expect tab.count(css(".best")) == 0 and tab.texts(css(".suggested b")) == ["Tern Cay"]
}
