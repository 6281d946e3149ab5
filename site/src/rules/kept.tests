import ./design { named }
import ./drawing { atoll, block, long_bar, stroked }

const one_star = Score { stars: 1, fill_percent: 64 }

fn starred_bar() -> KeptJob {
  var kept = KeptJob(DrawnJob { id: "bar", design: named("Long Bar", long_bar()) }, 7)
  kept.record(copy kept.drawn, one_star)
  kept
}

test "a new name keeps the result, and a new outline clears it for good" {
  var kept = starred_bar()
  renamed = named("Tern Cay", long_bar())
  cut = named("Tern Cay", stroked(long_bar(), :erase, [(800, 360)]))
  kept.revise(renamed)
  expect kept.best == one_star and kept.drawn.design == renamed
  kept.revise(cut)
  expect kept.best is none
  kept.revise(renamed)
  expect kept.best is none and kept.rank == 7
}

fn stars_after(id: Str, name: Str, is_same_outline: Bool, stars: Int, fill_percent: Int) -> Int? {
  var kept = starred_bar()
  design = named(name, if is_same_outline { long_bar() } else { atoll() })
  kept.record(DrawnJob { id, design }, Score { stars, fill_percent })
  kept.best?.stars
}

test stars_after {
  "bar", "Long Bar", true, 2, 90  => 2
  "bar", "Renamed", true, 2, 90   => 2
  "bar", "Long Bar", true, 0, 99  => 1
  "bar", "Long Bar", false, 2, 90 => 1
  "twin", "Long Bar", true, 2, 90 => 1
}

test "a kept job reads back as it was, unless it's outside the limits" {
  saved = json.encode(starred_bar())
  expect json.try_decode<KeptJob>(saved) == starred_bar()
  expect json.try_decode<KeptJob>(saved.replace("AAAA", "////")) is none
  expect json.try_decode<KeptJob>(saved.replace("AAAA", "")) is none
  expect json.try_decode<KeptJob>(saved.replace("Long Bar", "W".repeat(31))) is none
}

// This stands for the jobs that are already in players' browsers.
test "a job is kept in the layout that browsers hold" {
  bits = "{"/".repeat(26)}8{"A".repeat(607)}=="
  saved = `{"job":{"id":"n","design":{"name":"North","drawing":{"bits":"`
    + bits
    + `"}}},"rank":7,"best":{"stars":1,"fill_percent":64}}`
  design = named("North", block(160, west: 45, north: 10, width: 73))
  kept = KeptJob { drawn: DrawnJob { id: "n", design }, rank: 7, best: one_star }
  expect json.try_decode<KeptJob>(saved) == kept and json.encode(kept) == saved
}
