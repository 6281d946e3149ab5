import test_tabs { role }
import /site/src/helpers/tabs { start_job }

with test_tabs

test "the help says when the harbor ends a job" {
  tab = start_job()
  tab.click("Pause")
  expect tab.has_text(
    role(:dialog, "Paused"),
    "The harbor ends the job once 60% is filled, or the clock shows 0:35 or less.",
  )
}
