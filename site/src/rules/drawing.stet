// The cells that a player has drawn, and the brush that draws them.
import json { Json }
import ./grid { Cell, Point, cell_count, center_of, columns }

// The field is the part of the sea that can be drawn on. These are its edges, in cells.
pub const field_west = 45
pub const field_east = 118
pub const field_north = 10
pub const field_south = 62

pub const brush_radius = 3.0

const field_width = field_east - field_west
const field_size = field_width * (field_south - field_north)
pub const byte_count = (field_size + 7) / 8

// A cell's number within the field, row by row.
type Slot = Int where 0 <= it < field_size

// There's a bit for each cell of the field, so a drawing can't leave it. The last byte's spare bits
// are clear, or the same cells could make two different drawings.
pub data Drawing { bits: List<u8> }
  where bits.size == byte_count and bits[byte_count - 1] < 1 << (field_size % 8)

Drawing is Json

pub type Tool = draw | erase

pub fn Drawing.new() -> Drawing {
  claim every cell: Cell { not result.has(cell) }

  Drawing { bits: List.filled(byte_count, u8(0)) }
}

pub fn Drawing.from_bits(bits: [u8]) -> Drawing? {
  if bits.size != byte_count or bits[byte_count - 1] >= 1 << (field_size % 8) { return none }
  Drawing { bits }
}

// The field's edges are written out again here, in meters, so that a slip above breaks a proof.
spec fn is_in_field(cell: Cell) -> Bool {
  450 < cell % 128 * 10 + 5 < 1180 and 100 < cell / 128 * 10 + 5 < 620
}

fn slot_of(cell: Cell) -> Slot? {
  (column, row) = (cell % columns, cell / columns)
  if not (field_west <= column < field_east and field_north <= row < field_south) { return none }
  (row - field_north) * field_width + column - field_west
}

fn mask_of(slot: Slot) -> u8 { u8(1) << (slot % 8) }

pub fn Drawing.has(self, cell: Cell) -> Bool {
  claim if result { is_in_field(cell) }

  slot_of(cell) is some(slot) and (@bits[slot / 8] & mask_of(slot)) != 0
}

pub fn Drawing.cells(self) -> List<Cell> {
  claim every cell: Cell { result.has(cell) == @has(cell) }
  claim every i in 1..result.size { result[i - 1] < result[i] }

  var cells = List<Cell>()
  for cell in 0..cell_count {
    if @has(cell) { cells.push(cell) }
  }

  cells
}

// In cells, each of which is a hundredth of a hectare.
pub fn Drawing.area(self) -> Int { @cells().size }

// A cell that's outside the field is left alone.
pub fn Drawing.mark(edit self, cell: Cell, tool: Tool) {
  claim every other: Cell {
    @has(other) == if other == cell and is_in_field(cell) { tool == :draw } else { old @has(other) }
  }

  slot = slot_of(cell) else return
  byte = @bits[slot / 8]
  @bits[slot / 8] = if tool == :draw { byte | mask_of(slot) } else { byte & ~mask_of(slot) }
}

// Marks all that the brush passes over, on a straight line between two places.
pub fn Drawing.sweep(edit self, from: Point, to: Point, tool: Tool) {
  claim every cell: Cell {
    is_marked = is_in_field(cell) and is_brushed(center_of(cell), from, to)
    @has(cell) == if is_marked { tool == :draw } else { old @has(cell) }
  }

  for cell in 0..cell_count {
    invariant every other: Cell {
      is_marked = other < cell and is_in_field(other) and is_brushed(center_of(other), from, to)
      @has(other) == if is_marked { tool == :draw } else { old @has(other) }
    }

    if is_brushed(center_of(cell), from, to) { @mark(cell, tool) }
  }
}

// This doesn't divide, so a cell that's exactly 30 m from a straight stroke isn't lost to rounding.
fn is_brushed(point: Point, from: Point, to: Point) -> Bool {
  (path, offset, reach) = (to - from, point - from, brush_radius * brush_radius)
  if offset.dot(path) <= 0.0 { return offset.length_squared() <= reach }
  if offset.dot(path) >= path.length_squared() { return (point - to).length_squared() <= reach }
  offset.cross(path) * offset.cross(path) <= reach * path.length_squared()
}
