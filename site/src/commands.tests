import test_tabs { BrowserTab, role, wait }
import ./player { start_job }

with test_tabs

fn is_paused(tab: BrowserTab) -> Bool { tab.is_visible(role(:dialog, "Paused")) }

test "a job that's paused in the middle of a spray stays paused when Space is let go" {
  tab = start_job()
  tab.key_down("space")
  wait(400ms)
  tab.click("Pause")
  tab.key_repeat("space")
  tab.key_up("space")
  expect is_paused(tab)
}

test "no key that was already down ends a pause, however long it's held" {
  set_time_limit(3m)
  tab = start_job()
  for key in ["space", "escape", "enter", "p", "e", "m", "w", "down", "j"] {
    tab.key_down(key)
    if not is_paused(tab) { tab.click("Pause") }
    for _ in 0..3 {
      tab.key_repeat(key)
      expect (key, is_paused(tab)) == (key, true)
    }

    tab.key_up(key)
    expect (key, is_paused(tab)) == (key, true)
    tab.click("Resume")
  }
}

test "a fresh press of Space, Enter, Escape or P ends a pause, even if it's a long one" {
  tab = start_job()
  key = each("space", "enter", "escape", "p")
  tab.click("Pause")
  expect is_paused(tab)
  tab.key_down(key)
  tab.key_repeat(key)
  tab.key_up(key)
  expect not is_paused(tab)
}

test "on a Dvorak keyboard, the pump's key is still the one beside the motor's" {
  expect meaning_of(KeyEvent { code: "KeyW", key: "," }) == :held(:ahead)
  expect meaning_of(KeyEvent { code: "KeyE", key: "." }) == :pressed(:pump)
}
