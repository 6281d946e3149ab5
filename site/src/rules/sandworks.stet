// All the sand there is: what lies on the seabed, what's aboard, and the books that account for it.
// No other file can change any of them, so sand only moves by the functions here.
import ./grid { Cell }
import ./seabed { Seabed, is_pass }

pub const hopper_capacity = 9000
pub type Load = Int where 0 <= it <= hopper_capacity

pub type Sandworks {
  pub readonly seabed: Seabed,
  pub readonly aboard: Load = 0,
  pub readonly dug: Int = 0,
  pub readonly laid: Int = 0,
  pub readonly first_volume: Int,
}
  claim @dug == @aboard + @laid
  // Books can balance while the sea gains or loses sand, so this counts the sand itself.
  claim @seabed.heights.sum() + @aboard == @first_volume
  claim every method {
    @first_volume == old @first_volume and @seabed.rock == old @seabed.rock
  }

pub fn Sandworks.new(take seabed: Seabed) -> Sandworks {
  claim result.dug == 0 and result.aboard == 0 and result.laid == 0

  Sandworks { first_volume: seabed.heights.sum(), seabed }
}

// Pumps up what's wanted, as far as the cell's sand and the room in the hopper allow, and returns
// how much that was.
pub fn Sandworks.dig(edit self, cell: Cell, wanted: Size) -> Int {
  spec before = old self
  claim result == min(wanted, min(before.seabed.sand_at(cell), hopper_capacity - before.aboard))
  claim @dug == before.dug + result and @laid == before.laid
  claim @seabed.heights
    == before.seabed.heights.with_item_at(cell, before.seabed.heights[cell] - result)

  units = min(wanted, min(@seabed.sand_at(cell), hopper_capacity - @aboard))
  @seabed.remove(cell, units)
  @aboard += units
  @dug += units
  units
}

// Lays down what's wanted, or all that's aboard if that's less, and returns how much that was.
pub fn Sandworks.lay(edit self, cell: Cell, wanted: Size) -> Int {
  spec before = old self
  claim result == min(wanted, before.aboard)
  claim @laid == before.laid + result and @dug == before.dug
  claim @seabed.heights
    == before.seabed.heights.with_item_at(cell, before.seabed.heights[cell] + result)

  units = min(wanted, @aboard)
  @seabed.add(cell, units)
  @aboard -= units
  @laid += units
  units
}

// Sand that slumps has been neither dug nor laid.
pub fn Sandworks.slump(edit self) {
  claim @dug == old @dug and @laid == old @laid
  claim is_pass(old @seabed, @seabed)

  _ = @seabed.slump()
}
