// The best that the player has done at each job.
import json { Json }
import ./jobs { Job }
import ./survey { Stars }

pub data Entry { stars: Stars, fill_percent: Int }
Entry is Json

// More stars beat a fuller outline.
pub fn Entry.beats(self, best: Entry?) -> Bool {
  other = best else return true
  (@stars, @fill_percent) > (other.stars, other.fill_percent)
}

// Entries are kept by the job's name, so that jobs can be added or reordered.
pub type Logbook { entries: Map<Text, Entry> = Map() }
pub Logbook is Json

pub fn Logbook.new() -> Logbook { Logbook {} }

pub fn Logbook.best(self, job: Job) -> Entry? { @entries.get(job.name) }
pub fn Logbook.stars(self, job: Job) -> Int { @best(job)?.stars else 0 }

pub fn Logbook.record(edit self, job: Job, entry: Entry) {
  claim @stars(job) == max(old @stars(job), entry.stars)
  claim @best(job) == entry or @best(job) == old @best(job)
  claim @best(job) is some(best)
    and (best.stars > entry.stars or best.fill_percent >= entry.fill_percent)
  claim if old @best(job) is some(was) {
    @best(job) is some(best) and (best.stars > was.stars or best.fill_percent >= was.fill_percent)
  }

  claim every other: Job { other == job or @best(other) == old @best(other) }

  if entry.beats(@best(job)) { @entries[job.name] = entry }
}

// The first job that hasn't been passed, or else the one with the most left to win.
pub fn Logbook.suggestion(self) -> Job { Job.all.min_by(job => @stars(job)) else :tern_cay }

test "only a better result replaces an entry" {
  var book = Logbook()
  book.record(:sickle, Entry { stars: 3, fill_percent: 91 })
  book.record(:sickle, Entry { stars: 2, fill_percent: 99 })
  expect book.best(:sickle) == Entry { stars: 3, fill_percent: 91 }
  book.record(:sickle, Entry { stars: 3, fill_percent: 92 })
  expect book.best(:sickle) == Entry { stars: 3, fill_percent: 92 }
  expect book.best(:noose) is none
}
