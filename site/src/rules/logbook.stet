// The best that the player has done at each of the five jobs.
import json { Json }
import ./score { Score }
import ./stock_jobs { StockJob }

// Entries are kept by the job's name, so that jobs can be added or reordered.
pub type Logbook { entries: Map<Text, Score> = Map() }
pub Logbook is Json

pub fn Logbook.new() -> Logbook { Logbook {} }

pub fn Logbook.best(self, stock: StockJob) -> Score? { @entries.get(stock.name) }
pub fn Logbook.stars(self, stock: StockJob) -> Int { @best(stock)?.stars else 0 }

pub fn Logbook.record(edit self, stock: StockJob, score: Score) {
  claim @stars(stock) == max(old @stars(stock), score.stars)
  claim @best(stock) == score or @best(stock) == old @best(stock)
  claim @best(stock) is some(best)
    and (best.stars > score.stars or best.fill_percent >= score.fill_percent)
  claim if old @best(stock) is some(was) {
    @best(stock) is some(best) and (best.stars > was.stars or best.fill_percent >= was.fill_percent)
  }

  claim every other: StockJob { other == stock or @best(other) == old @best(other) }

  if score.beats(@best(stock)) { @entries[stock.name] = score }
}

// The first job that hasn't been passed, or else the one with the most left to win.
pub fn Logbook.suggestion(self) -> StockJob {
  StockJob.all.min_by(stock => @stars(stock)) else :tern_cay
}

test "only a better result replaces a score" {
  var book = Logbook()
  book.record(:sickle, Score { stars: 3, fill_percent: 91 })
  book.record(:sickle, Score { stars: 2, fill_percent: 99 })
  expect book.best(:sickle) == Score { stars: 3, fill_percent: 91 }
  book.record(:sickle, Score { stars: 3, fill_percent: 92 })
  expect book.best(:sickle) == Score { stars: 3, fill_percent: 92 }
  expect book.best(:noose) is none
}
