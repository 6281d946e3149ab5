// The best that the player has done at each job.
import json { Json }
import ./stock_jobs { StockJob }
import ./survey { Stars }

pub data Entry { stars: Stars, fill_percent: Int }
Entry is Json

// More stars beat a fuller outline.
pub fn Entry.beats(self, best: Entry?) -> Bool {
  other = best else return true
  (@stars, @fill_percent) > (other.stars, other.fill_percent)
}

// Entries are kept by the job's name, so that jobs can be added or reordered.
pub type Logbook { entries: Map<Text, Entry> = Map() }
pub Logbook is Json

pub fn Logbook.new() -> Logbook { Logbook {} }

pub fn Logbook.best(self, stock: StockJob) -> Entry? { @entries.get(stock.name) }
pub fn Logbook.stars(self, stock: StockJob) -> Int { @best(stock)?.stars else 0 }

pub fn Logbook.record(edit self, stock: StockJob, entry: Entry) {
  claim @stars(stock) == max(old @stars(stock), entry.stars)
  claim @best(stock) == entry or @best(stock) == old @best(stock)
  claim @best(stock) is some(best)
    and (best.stars > entry.stars or best.fill_percent >= entry.fill_percent)
  claim if old @best(stock) is some(was) {
    @best(stock) is some(best) and (best.stars > was.stars or best.fill_percent >= was.fill_percent)
  }

  claim every other: StockJob { other == stock or @best(other) == old @best(other) }

  if entry.beats(@best(stock)) { @entries[stock.name] = entry }
}

// The first job that hasn't been passed, or else the one with the most left to win.
pub fn Logbook.suggestion(self) -> StockJob {
  StockJob.all.min_by(stock => @stars(stock)) else :tern_cay
}

test "only a better result replaces an entry" {
  var book = Logbook()
  book.record(:sickle, Entry { stars: 3, fill_percent: 91 })
  book.record(:sickle, Entry { stars: 2, fill_percent: 99 })
  expect book.best(:sickle) == Entry { stars: 3, fill_percent: 91 }
  book.record(:sickle, Entry { stars: 3, fill_percent: 92 })
  expect book.best(:sickle) == Entry { stars: 3, fill_percent: 92 }
  expect book.best(:noose) is none
}
