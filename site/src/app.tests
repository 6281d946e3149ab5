import test_tabs { css, wait }
import ./figures { clock }
import ./helpers/readings { gauge, sand }
import ./helpers/tabs { start_job }
import ./rules/stock_jobs { StockJob }

with test_tabs

// A person's six seconds may be a little short or long.
test "the first job goes as README.md's example says" {
  set_time_limit(3m)
  (motoring, filled) = each((5400ms, "8%"), (6s, "10%"), (6600ms, "8%"))
  tab = start_job()
  wait(1s)
  expect gauge(tab, "tide")[0] == "2:30" and gauge(tab, "hopper")[0] == "0 m³"
  expect gauge(tab, "keel")[1] == "Draft 0.80 m"

  tab.key_down("w")
  wait(motoring)
  tab.key_up("w")
  expect gauge(tab, "hopper")[0] == "9,000 m³" and gauge(tab, "keel")[1] == "Draft 2.00 m"

  tab.press("e")
  tab.point_at(css(".sea"), 70.0 * 8.0, 34.0 * 8.0)
  wait(1s)
  tab.pointer_down()
  wait(4s)
  tab.pointer_up()
  expect gauge(tab, "hopper") == ["0 m³", "9,000 dug, 9,000 laid"]
    and gauge(tab, "island")[0] == filled
}

test "every job is still running after ten seconds of spray, and its books balance" {
  set_time_limit(5m)
  stock = each(StockJob.all)
  tab = start_job(title: stock.title)
  tab.key_down("space")
  wait(10400ms)
  expect tab.is_visible("Pump") and gauge(tab, "tide")[0] == clock(stock.plan().tide.seconds - 10)
  books = sand(tab)
  expect books.dug == books.aboard + books.laid and books.laid > 0
}

test "random clicks and keys break nothing" {
  set_time_limit(5m)
  tab = start_job()
  tab.resize(700, 400)
  tab.run_random_steps(20)
  expect tab.is_visible(css(".game"))
}
