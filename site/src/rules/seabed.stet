// The seabed is loose sand lying on rock. Heights are in centimeters above low water, and sand is
// counted in whole cubic meters, each of which is one centimeter of one cell.
import ./grid { Cell, Direction, cell_count, neighbor }

// The most that sand can stand above the next cell. A diagonal neighbor is √2 times as far off, so
// the same slope is a longer drop.
pub fn steepest_drop(direction: Direction) -> Int {
  if direction.is_diagonal() { 85 } else { 60 }
}

pub type Seabed { pub readonly heights: List<Int>, pub readonly rock: List<Int> }
  claim @heights.size == cell_count and @rock.size == cell_count
  // Rock is never dug away, and never slumps.
  claim every cell in 0..cell_count { @heights[cell] >= @rock[cell] }

// Where the rock is higher than the sand would be, it's bare.
pub fn Seabed.new(sand_top: fn(Cell) -> Int, rock_top: fn(Cell) -> Int) -> Seabed {
  rock = List.filled_by(cell_count, cell => rock_top(cell))
  Seabed { heights: List.filled_by(cell_count, cell => max(sand_top(cell), rock[cell])), rock }
}

pub fn Seabed.sand_at(self, cell: Cell) -> Int { @heights[cell] - @rock[cell] }

pub fn Seabed.remove(edit self, cell: Cell, units: Int) {
  proved require 0 <= units <= @sand_at(cell)
  claim @heights == (old @heights).with_item_at(cell, old @heights[cell] - units)
  claim @rock == old @rock

  @heights[cell] -= units
}

pub fn Seabed.add(edit self, cell: Cell, units: Int) {
  proved require units >= 0
  claim @heights == (old @heights).with_item_at(cell, old @heights[cell] + units)
  claim @rock == old @rock

  @heights[cell] += units
}

// The limits are written out again here, so that a slip in `steepest_drop` breaks a proof.
pub spec fn Seabed.is_too_steep(self, cell: Cell) -> Bool {
  @heights[cell] > @rock[cell] and any direction: Direction {
    limit = if direction is :west | :east | :north | :south { 60 } else { 85 }
    neighbor(cell, direction) is some(next) and @heights[cell] - @heights[next] > limit
  }
}

spec fn Seabed.is_lowest_neighbor(self, cell: Cell, lowest: Cell) -> Bool {
  (any direction: Direction { neighbor(cell, direction) == lowest })
    and every direction: Direction {
      if neighbor(cell, direction) is some(next) { @heights[lowest] <= @heights[next] }
    }
}

// What one cell's turn does. A heap that's too steep gives some sand to its lowest neighbor, and
// nothing else moves.
spec fn is_turn(before: Seabed, cell: Cell, after: Seabed) -> Bool {
  if not before.is_too_steep(cell) { return identical(after, before) }
  units = before.heights[cell] - after.heights[cell]
  units > 0 and after.rock == before.rock and any lowest: Cell {
    before.is_lowest_neighbor(cell, lowest)
      and after.heights == before.heights
        .with_item_at(cell, after.heights[cell])
        .with_item_at(lowest, before.heights[lowest] + units)
  }
}

// Whether `after` comes of giving the first `count` cells a turn each, in order.
spec fn are_turns(before: Seabed, count: Int, after: Seabed) -> Bool {
  require 0 <= count <= cell_count

  if count == 0 { return identical(after, before) }
  any between: Seabed {
    are_turns(before, count - 1, between) and is_turn(between, count - 1, after)
  }
}

// A pass gives every cell of the sea one turn.
pub spec fn is_pass(before: Seabed, after: Seabed) -> Bool { are_turns(before, cell_count, after) }

data Slide { to: Cell, units: Int }

// The sand that's about to slide off a cell. It's half of the excess, since the cell that receives
// it rises by as much as this one falls.
fn Seabed.slide_from(self, cell: Cell) -> Slide? {
  claim (result is not none) == @is_too_steep(cell)
  claim if result is some(slide) {
    @is_lowest_neighbor(cell, slide.to) and 1 <= slide.units <= @sand_at(cell)
  }

  // Sand never ends up higher than the heap that it left, so it can't slosh back and forth.
  claim if result is some(slide) {
    @heights[slide.to] + slide.units < @heights[cell] - slide.units
  }

  if @sand_at(cell) == 0 { return none }
  var lowest = cell, excess = 0
  for direction in Direction.all {
    next = neighbor(cell, direction) else continue
    if @heights[next] < @heights[lowest] { lowest = next }
    excess = max(excess, @heights[cell] - @heights[next] - steepest_drop(direction))
  }

  if excess == 0 { return none }
  Slide { to: lowest, units: min(excess.ceil_div(2), @sand_at(cell)) }
}

spec fn Seabed.roughness(self) -> Int {
  claim result >= 0

  @heights.sum(height => height * height)
}

// Returns whether any sand slid.
fn Seabed.slump_cell(edit self, cell: Cell) -> Bool {
  spec before = old self
  claim result == before.is_too_steep(cell)
  claim if not result { identical(self, before) }
  claim is_turn(before, cell, self)
  claim @heights.sum() == before.heights.sum() and @rock == before.rock
  claim if result { @roughness() < before.roughness() }

  slide = @slide_from(cell) else return false
  @remove(cell, slide.units)
  @add(slide.to, slide.units)
  true
}

// Gives every heap one chance to slump, and returns whether any did. A tall heap takes many passes
// to come to rest.
pub fn Seabed.slump(edit self) -> Bool {
  claim is_pass(old self, self)
  claim @heights.sum() == old @heights.sum() and @rock == old @rock
  claim result == any cell: Cell { (old self).is_too_steep(cell) }
  claim if not result { identical(self, old self) }

  // Roughness is a whole number that's never negative, so heaps can't go on sliding forever.
  claim if result { @roughness() < old @roughness() }

  var has_slid = false
  for cell in 0..cell_count {
    invariant has_slid == any done in 0..cell { (old self).is_too_steep(done) }
    invariant has_slid or identical(self, old self)

    // The cells before this one have each had their turn.
    invariant are_turns(old self, cell, self)

    // No turn makes the seabed rougher, so it's enough that one has made it smoother.
    invariant if has_slid { @roughness() < old @roughness() }

    if @slump_cell(cell) { has_slid = true }
  }

  has_slid
}
