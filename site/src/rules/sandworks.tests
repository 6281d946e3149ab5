fn sand_of_depth(depth: Int) -> Sandworks { Sandworks(Seabed(_ => 0, _ => -depth)) }

// The load is dug from a heap that's put there for it, which leaves the seabed as `bottom` gives
// it.
pub fn sea_with_load(load: Size, bottom: fn(Cell) -> Int) -> Sandworks {
  var works =
    Sandworks(Seabed(cell => bottom(cell) + if cell == 0 { load } else { 0 }, _ => -20_000))
  _ = works.dig(0, load)
  works
}

test "digging stops at the rock" {
  var works = sand_of_depth(200)
  expect works.dig(5, 150) == 150
  expect works.dig(5, 150) == 50
  expect works.dig(5, 150) == 0
  expect works.seabed.heights[5] == -200 and works.aboard == 200
}

test "digging stops when the hopper is full" {
  var works = sand_of_depth(20_000)
  expect works.dig(5, 9001) == 9000
  expect works.dig(6, 1) == 0
}

test "only what's aboard can be laid" {
  var works = sand_of_depth(200)
  expect works.lay(9, 10) == 0
  _ = works.dig(5, 30)
  expect works.lay(9, 20) == 20 and works.lay(9, 20) == 10
  expect (works.dug, works.aboard, works.laid, works.seabed.heights[9]) == (30, 0, 30, 30)
}

type Nearby = Int where 0 <= it <= 3
type Move = dig(Nearby, u16) | lay(Nearby, u16) | slump
type Moves = List<Move> where it.size <= 12

test "whatever is missing from the seabed is aboard" (moves: Moves) {
  var works = sand_of_depth(4000)
  for move in moves {
    match move {
      :dig(cell, units) => _ = works.dig(cell, units)
      :lay(cell, units) => _ = works.lay(cell, units)
      :slump => works.slump()
    }

    expect works.seabed.heights.sum() == -works.aboard
    expect works.dug == works.aboard + works.laid
  }
}
