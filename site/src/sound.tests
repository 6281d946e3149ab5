import test_tabs { wait }
import ./helpers/tabs { start_job }

with test_tabs

test "the sound can be turned off in the middle of a job, and stays off" {
  tab = start_job()
  tab.key_down("space")
  wait(1s)
  expect tab.attribute("Sound", "aria-pressed") == "true"
  tab.press("m")
  wait(400ms)
  tab.reload()
  tab.click("Start Tern Cay")
  expect tab.attribute("Sound", "aria-pressed") == "false"
  tab.click("Sound")
  expect tab.attribute("Sound", "aria-pressed") == "true"
}
