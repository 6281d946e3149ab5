import ./grid { columns }

const middle = 30 * columns + 60

fn level_sand() -> Seabed { Seabed(_ => 0, _ => -500) }

test "a heap at the limit stands, and one a centimeter higher slumps" {
  var seabed = level_sand()
  seabed.add(middle, 60)
  expect not seabed.slump()
  seabed.add(middle, 1)
  expect seabed.slump()
  expect seabed.heights[middle] == 60
}

test "the limit toward a corner is 85" {
  var seabed = level_sand()
  seabed.remove(middle + columns + 1, 60)
  seabed.add(middle, 25)
  expect not seabed.slump()
  seabed.add(middle, 1)
  expect seabed.slump() and seabed.heights[middle + columns + 1] == -59
}

test "a heap slumps toward its lowest neighbor" (direction: Direction) {
  lowest = neighbor(middle, direction) else panic("the middle has every neighbor")
  var seabed = level_sand()
  seabed.remove(lowest, 10)
  seabed.add(middle, 100)
  expect seabed.slump_cell(middle)

  // The excess is 50 over a low side, and 40 over the other sides when the low cell is a corner.
  units = if direction.is_diagonal() { 20 } else { 25 }
  expect seabed.heights[middle] == 100 - units and seabed.heights[lowest] == units - 10
  expect seabed.heights.count(height => height != 0) == 2
}

test "a cliff of rock stands, though the sand on top of it slides off" {
  var seabed = Seabed(_ => 0, cell => if cell == middle { 400 } else { -500 })
  seabed.add(middle, 7)
  expect seabed.slump()
  expect seabed.heights[middle] == 400 and seabed.heights.sum() == 407
  expect not seabed.slump()
}

test "a tower comes to rest with all of its sand" {
  place = each(0, middle, cell_count - 1)
  var seabed = level_sand()
  seabed.add(place, 3000)
  var passes = 0
  while seabed.slump() { passes += 1 }

  expect passes < 100 and seabed.heights.sum() == 3000
  for cell in 0..cell_count - columns {
    expect (seabed.heights[cell] - seabed.heights[cell + columns]).abs() <= 60
  }
}
