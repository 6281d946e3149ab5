// When the game's clock runs, and what stops it.
import test_tabs { css, wait }
import ./helpers/readings { color_of, gauge, is_paused, sand }
import ./helpers/tabs { start_job }

with test_tabs

test "the tide waits for the first move, and then the boat leaves" {
  tab = start_job()
  tab.point_at(css(".sea"), 500.0, 100.0)
  wait(3s)
  expect gauge(tab, "tide") == ["2:30", "Tide 1.20 m"]
  expect gauge(tab, "island") == ["0%", "0% spilled outside"]
  expect tab.is_visible("The tide waits for your first move.")

  tab.key_down("w")
  wait(5400ms)
  expect gauge(tab, "tide") == ["2:25", "Tide 1.15 m"]
  expect color_of(tab, 30.3, 40.6).r < 200
}

// The pump brings up 1,800 m³ a second, which shows the time more finely than the clock does.
test "the game keeps real time on a screen of any rate" {
  set_time_limit(3m)
  tab = start_job()
  tab.resize(400, 300)
  tab.set_frame_rate(each(24, 60, 144))
  wait(400ms)
  tab.key_down("a")
  wait(2500ms)
  expect gauge(tab, "tide")[0] == "2:28"
  expect (sand(tab).aboard - 4500).abs() <= 90
}

test "pausing stops the tide, and lets go of the spray" {
  tab = start_job()
  tab.key_down("space")
  wait(2400ms)
  tab.press(each("p", "escape"))
  (tide, books) = (gauge(tab, "tide"), sand(tab))
  wait(3s)
  expect is_paused(tab) and gauge(tab, "tide") == tide and sand(tab) == books

  tab.click("Resume")
  wait(2s)
  expect gauge(tab, "tide")[0] == "2:26"
  expect sand(tab).laid == books.laid > 0
}

test "leaving the tab pauses the job" {
  tab = start_job()
  tab.key_down("w")
  wait(1s)
  tab.hide()
  wait(20s)
  tab.show()
  expect is_paused(tab) and gauge(tab, "tide")[0] >= "2:29"
}

test "until the first move, leaving the tab doesn't pause, and there's nothing to give up" {
  tab = start_job()
  tab.hide()
  wait(5s)
  tab.show()
  expect not is_paused(tab) and gauge(tab, "tide")[0] == "2:30"
  tab.click("Pause")
  expect tab.is_disabled("Give up")

  tab.click("Resume")
  tab.key_down("w")
  wait(400ms)
  tab.key_up("w")
  tab.click("Pause")
  expect tab.is_enabled("Give up")
}

test "starting over gives a fresh sea, with the pump running again" {
  tab = start_job()
  tab.key_down("w")
  wait(1s)
  tab.press("e")
  expect tab.attribute("Pump", "aria-pressed") == "false"
  tab.click("Pause")
  tab.click("Start over")
  wait(1s)
  expect gauge(tab, "hopper") == ["0 m³", "0 dug, 0 laid"] and gauge(tab, "tide")[0] == "2:30"
  expect tab.attribute("Pump", "aria-pressed") == "true"
}
