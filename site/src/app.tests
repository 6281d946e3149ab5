import test_tabs { BrowserTab, becomes_true, css, role, wait }
import ./figures { clock }
import ./helpers/readings { boat, color_of, gauge, is_paused, sand }
import ./helpers/tabs { open_page, start_job }
import ./rules/jobs { Job }

with test_tabs

// How full a gauge's bar is drawn, in percent.
fn bar(tab: BrowserTab, name: Str) -> F64 {
  whole = tab.bounding_box(css(".{name} .bar")).width
  (100.0 * tab.bounding_box(css(".{name} .level")).width / whole).round()
}

test "the mainland is green, the open sea is blue, and the wheelhouse is white" {
  tab = start_job()
  wait(1s)
  land = color_of(tab, 1.0, 10.0)
  water = color_of(tab, 100.0, 60.0)
  expect land.g > land.b + 20 and water.b > water.r + 80
  expect color_of(tab, 30.3, 40.6).r > 240
}

test "the tide waits for the first move, and then the boat leaves" {
  tab = start_job()
  tab.point_at(css(".sea"), 500.0, 100.0)
  wait(3s)
  expect gauge(tab, "tide") == ["2:30", "Tide 1.20 m"]
  expect gauge(tab, "island") == ["0%", "0% spilled outside"]
  expect tab.is_visible("The tide waits for your first move.")

  tab.key_down("w")
  wait(5400ms)
  expect gauge(tab, "tide") == ["2:25", "Tide 1.15 m"]
  expect color_of(tab, 30.3, 40.6).r < 200
}

// The pump brings up 1,800 m³ a second, which shows the time more finely than the clock does.
test "the game keeps real time on a screen of any rate" {
  set_time_limit(3m)
  tab = start_job()
  tab.resize(400, 300)
  tab.set_frame_rate(each(24, 60, 144))
  wait(400ms)
  tab.key_down("a")
  wait(2500ms)
  expect gauge(tab, "tide")[0] == "2:28"
  expect (sand(tab).aboard - 4500).abs() <= 90
}

test "a full hopper sits the boat deeper, and spraying lays exactly what was dug" {
  tab = start_job()
  tab.key_down("w")
  wait(200ms)
  tab.key_up("w")
  wait(7s)
  expect gauge(tab, "hopper") == ["9,000 m³", "9,000 dug, 0 laid"]
  expect gauge(tab, "keel")[1] == "Draft 2.00 m"
  expect tab.has_text(role(:status), "The hopper is full")
  expect (bar(tab, "island"), bar(tab, "tide"), bar(tab, "hopper")) == (0.0, 95.0, 100.0)

  tab.click("Pump")
  tab.point_at(css(".sea"), 250.0, 20.0)
  tab.pointer_down()
  wait(1s)
  books = sand(tab)
  expect 5000 < books.aboard < 7000 and books.dug == 9000 and books.laid == 9000 - books.aboard
  wait(3s)
  expect gauge(tab, "hopper") == ["0 m³", "9,000 dug, 9,000 laid"]
  expect gauge(tab, "keel")[1] == "Draft 0.80 m"
}

test "every job is still running after ten seconds of spray, and its books balance" {
  set_time_limit(5m)
  job = each(Job.all)
  tab = start_job(title: job.title)
  tab.key_down("space")
  wait(10400ms)
  expect tab.is_visible("Pump") and gauge(tab, "tide")[0] == clock(job.plan().tide.seconds - 10)
  books = sand(tab)
  expect books.dug == books.aboard + books.laid and books.laid > 0
}

// The harbor's dashed ring reaches 190 m east.
test "the mate sends a boat back out of the harbor, and stops once it has left" {
  set_time_limit(3m)
  warning = "Not enough island yet. Head back out, and fill at least 60%."
  tab = start_job()
  tab.press("e")
  tab.key_down("s")
  wait(3s)
  expect not tab.is_visible(warning)
  expect becomes_true(3s, () => boat(tab).east < 190)
  tab.key_up("s")
  expect becomes_true(1s, () => tab.is_visible(warning))

  tab.key_down("w")
  expect becomes_true(9s, () => boat(tab).east > 190)
  expect becomes_true(1s, () => tab.is_visible("The hopper is empty. Start the pump to dig more."))
}

test "the pilot builds behind the title, and leaves nothing in the player's job" {
  tab = open_page()
  wait(1s)
  expect tab.count(css(".job")) == 5 and not tab.is_visible("Pump")
  tab.click("Start The Sickle")
  wait(1s)
  expect gauge(tab, "hopper") == ["0 m³", "0 dug, 0 laid"] and gauge(tab, "tide")[0] == "3:00"
  expect tab.has_text(css(".briefing"), "A sandbar lies across the way home")
}

// The pilot's ending lasts for one tick, so the page needs a frame for each if it's to see it.
test "the pilot's stars aren't the player's, and it goes on to its next job" {
  set_time_limit(5m)
  tab = open_page()
  tab.resize(400, 300)
  wait(20s)
  expect becomes_true(2m, () => boat(tab).east < 240)
  tab.set_frame_rate(120)
  expect becomes_true(10s, () => boat(tab).east > 300)
  tab.set_frame_rate(5)
  wait(2s)
  expect tab.count(css(".job")) == 5 and tab.stored(:local, "logbook") is none
}

test "pausing stops the tide, and lets go of the spray" {
  tab = start_job()
  tab.key_down("space")
  wait(2400ms)
  tab.press(each("p", "escape"))
  (tide, books) = (gauge(tab, "tide"), sand(tab))
  wait(3s)
  expect is_paused(tab) and gauge(tab, "tide") == tide and sand(tab) == books

  tab.click("Resume")
  wait(2s)
  expect gauge(tab, "tide")[0] == "2:26"
  expect sand(tab).laid == books.laid > 0
}

test "the help says when the harbor ends a job" {
  tab = start_job()
  tab.click("Pause")
  expect tab.has_text(
    role(:dialog, "Paused"),
    "The harbor ends the job once 60% is filled, or the clock shows 0:35 or less.",
  )
}

test "leaving the tab pauses the job" {
  tab = start_job()
  tab.key_down("w")
  wait(1s)
  tab.hide()
  wait(20s)
  tab.show()
  expect is_paused(tab) and gauge(tab, "tide")[0] >= "2:29"
}

test "starting over gives a fresh sea, with the pump running again" {
  tab = start_job()
  tab.key_down("w")
  wait(1s)
  tab.press("e")
  expect tab.attribute("Pump", "aria-pressed") == "false"
  tab.click("Pause")
  tab.click("Start over")
  wait(1s)
  expect gauge(tab, "hopper") == ["0 m³", "0 dug, 0 laid"] and gauge(tab, "tide")[0] == "2:30"
  expect tab.attribute("Pump", "aria-pressed") == "true"
}

test "Space sprays, and doesn't press the button that was last clicked" {
  tab = start_job()
  tab.click("Pump")
  tab.click("Pump")
  tab.key_down("space")
  wait(1s)
  tab.key_up("space")
  expect tab.attribute("Pump", "aria-pressed") == "true"
  expect sand(tab).laid > 0
}

test "P pauses and resumes, and the keys still work afterward" {
  tab = start_job()
  tab.press("p")
  tab.press("p")
  expect not tab.is_visible("Paused")
  tab.key_down("up")
  wait(1400ms)
  expect gauge(tab, "tide")[0] == "2:29"
}

test "pressing Command lets go of the spray" {
  tab = start_job()
  tab.key_down("space")
  wait(1s)
  tab.press("meta+k")
  laid = sand(tab).laid
  wait(1s)
  expect sand(tab).laid == laid > 0
}

test "random clicks and keys break nothing" {
  set_time_limit(5m)
  tab = start_job()
  tab.resize(700, 400)
  tab.run_random_steps(20)
  expect tab.is_visible(css(".game"))
}
