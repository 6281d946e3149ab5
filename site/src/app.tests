import test_tabs { css, wait }
import ./figures { clock }
import ./helpers/readings { gauge, sand }
import ./helpers/tabs { start_job }
import ./rules/stock_jobs { StockJob }

with test_tabs

test "every job is still running after ten seconds of spray, and its books balance" {
  set_time_limit(5m)
  stock = each(StockJob.all)
  tab = start_job(title: stock.title)
  tab.key_down("space")
  wait(10400ms)
  expect tab.is_visible("Pump") and gauge(tab, "tide")[0] == clock(stock.plan().tide.seconds - 10)
  books = sand(tab)
  expect books.dug == books.aboard + books.laid and books.laid > 0
}

test "random clicks and keys break nothing" {
  set_time_limit(5m)
  tab = start_job()
  tab.resize(700, 400)
  tab.run_random_steps(20)
  expect tab.is_visible(css(".game"))
}
