import test_tabs { BrowserTab, becomes_true, css, wait }
import /site/src/helpers/readings { boat, gauge }
import /site/src/helpers/tabs { open_page }

with test_tabs

fn open_with_logbook(saved: Str) -> BrowserTab {
  tab = open_page()
  tab.store(:local, "logbook", saved)
  tab.reload()
  tab
}

test "each job shows its best result, and the first that isn't passed is suggested" {
  tab = open_with_logbook(
    `{"entries":{"sisters":{"stars":1,"fill_percent":64},"tern_cay":{"stars":3,"fill_percent":97}}}`
  )

  expect tab.texts(css(".best")) == ["97% ★★★", "64% ★☆☆"]
  expect tab.texts(css(".job:has(.best) b")) == ["Tern Cay", "The Sisters"]
  expect tab.texts(css(".suggested b")) == ["The Sickle"]
}

test "once all are passed, the first job with the fewest stars is suggested, whatever its fill" {
  entries = [
    `"tern_cay":{"stars":3,"fill_percent":97}`,
    `"sickle":{"stars":2,"fill_percent":92}`,
    `"sisters":{"stars":1,"fill_percent":80}`,
    `"starfish":{"stars":1,"fill_percent":61}`,
    `"noose":{"stars":2,"fill_percent":90}`,
  ]

  tab = open_with_logbook(`{"entries":{` + entries.join(",") + `}}`)
  expect tab.texts(css(".best")) == ["97% ★★★", "92% ★★☆", "80% ★☆☆", "61% ★☆☆", "90% ★★☆"]
  expect tab.texts(css(".suggested b")) == ["The Sisters"] and tab.is_focused("Start The Sisters")
}

test "a damaged logbook counts as an empty one" {
  tab = open_with_logbook(`{"entries":{"tern_cay":{"stars":7,"fill_percent":97}}}`)
  expect tab.count(css(".best")) == 0 and tab.texts(css(".suggested b")) == ["Tern Cay"]
}

test "the pilot builds behind the title, and leaves nothing in the player's job" {
  tab = open_page()
  wait(1s)
  expect tab.count(css(".job")) == 5 and not tab.is_visible("Pump")
  tab.click("Start The Sickle")
  wait(1s)
  expect gauge(tab, "hopper") == ["0 m³", "0 dug, 0 laid"] and gauge(tab, "tide")[0] == "3:00"
  expect tab.has_text(css(".briefing"), "A sandbar lies across the way home")
}

// The pilot's ending lasts for one tick, so the page needs a frame for each if it's to see it.
test "the pilot's stars aren't the player's, and it goes on to its next job" {
  set_time_limit(5m)
  tab = open_page()
  tab.resize(400, 300)
  wait(20s)
  expect becomes_true(2m, () => boat(tab).east < 240)
  tab.set_frame_rate(120)
  expect becomes_true(10s, () => boat(tab).east > 300)
  tab.set_frame_rate(5)
  wait(2s)
  expect tab.count(css(".job")) == 5 and tab.stored(:local, "logbook") is none
}
