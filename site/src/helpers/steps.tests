// What page tests do in a tab that's already open.
import json
import test_tabs { BrowserTab, css, wait }
import /site/src/rules/kept { KeptJob }
import /site/src/rules/score { Score }
import ./readings { gauge }

// Makes the first move, and waits while the pump fills the hopper.
pub fn fill_hopper(tab: BrowserTab) {
  tab.key_down("w")
  wait(200ms)
  tab.key_up("w")
  wait(7s)
  expect gauge(tab, "hopper")[0] == "9,000 m³"
}

// There's nothing to give up until the first move, so this makes one.
pub fn move_and_give_up(tab: BrowserTab) {
  tab.key_down("w")
  wait(400ms)
  tab.key_up("w")
  give_up(tab)
}

pub fn give_up(tab: BrowserTab) {
  tab.click("Pause")
  tab.click("Give up")
}

// Unlike `tab.tap`, this leaves the first finger where it is.
pub fn tap_with_second_finger(tab: BrowserTab, button: Str) {
  tab.finger_down(button, 20.0, 20.0, finger: 2)
  tab.finger_up(finger: 2)
}

// One stroke of the mouse, through places that are given in meters east and south.
pub fn stroke(tab: BrowserTab, places: [(Int, Int)]) {
  for i, (east, south) in places {
    tab.point_at(css(".map svg"), F64(east) / 10.0, F64(south) / 10.0)
    if i == 0 { tab.pointer_down() }
  }

  tab.pointer_up()
}

// Draws and saves Long Bar's outline on a new board, and comes back to the title.
pub fn save_new(tab: BrowserTab, name: Str) {
  tab.click("Draw a job")
  stroke(tab, [(600, 360), (1000, 360)])
  tab.type("Name", name)
  tab.click("Save")
  tab.click("Back")
}

pub fn answer(tab: BrowserTab, button: Str) { tab.click(css("dialog button", text: button)) }

// Gives the only kept job a star, as another tab would.
pub fn award_star(tab: BrowserTab, is_heard: Bool = true) {
  key = tab.stored_keys(:local).first_where(it => it.starts_with("job/")) else panic("no job")
  var kept = json.decode<KeptJob>(tab.stored(:local, key) else "")
  kept.record(copy kept.drawn, Score { stars: 1, fill_percent: 64 })
  tab.store(:local, key, json.encode(kept), is_heard: is_heard)
}
