import test_tabs { BrowserTab, role, wait }
import ./player { start_job }

with test_tabs

fn is_paused(tab: BrowserTab) -> Bool { tab.is_visible(role(:dialog, "Paused")) }

test "a job that's paused in the middle of a spray stays paused when Space is let go" {
  tab = start_job()
  tab.key_down("space")
  wait(400ms)
  tab.click("Pause")
  tab.key_repeat("space")
  tab.key_up("space")
  expect is_paused(tab)
}
