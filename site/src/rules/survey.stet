// Measures the island against its outline, and awards the stars.
import ./grid { Cell, cell_count }
import ./outline { Outline }
import ./seabed { Seabed }

// In percent of the outline's area.
pub const passing_fill = 60
pub const fine_fill = 90
pub const tidy_spill = 5

// `sea` is the cells that aren't land when the job begins, `plot` is those inside the outline, and
// `fairway` is those that ought to stay sea.
pub type Site {
  pub readonly sea: List<Cell>,
  pub readonly plot: List<Cell>,
  pub readonly fairway: List<Cell>,
  pub readonly high_water: Int,
}
  // No cell is counted twice, or as both island and spill.
  claim is_ascending(@sea) and is_ascending(@plot) and is_ascending(@fairway)
  claim every cell in @plot { not @fairway.has(cell) }

spec fn is_ascending(cells: [Cell]) -> Bool {
  every later in 0..cells.size {
    every earlier in 0..later { cells[earlier] < cells[later] }
  }
}

pub fn Site.new(outline: Outline, seabed: Seabed, high_water: Int) -> Site {
  claim result.high_water == high_water
  claim every cell: Cell { result.sea.has(cell) == (seabed.heights[cell] <= high_water) }
  claim every cell: Cell { result.plot.has(cell) == outline.covers(cell) }

  // Land that was there from the start is never held against the player.
  claim every cell: Cell {
    result.fairway.has(cell) == (outline.is_far_from(cell) and seabed.heights[cell] <= high_water)
  }

  var site = Site { sea: [], plot: [], fairway: [], high_water }
  for cell in 0..cell_count {
    if not site.is_land(seabed, cell) { site.sea.push(cell) }
    if outline.covers(cell) { site.plot.push(cell) }
    if outline.is_far_from(cell) and not site.is_land(seabed, cell) { site.fairway.push(cell) }
  }

  site
}

// Sand that the next tide will cover isn't land, even if it's dry just now.
pub fn Site.is_land(self, seabed: Seabed, cell: Cell) -> Bool { seabed.heights[cell] > @high_water }

// These are numbers of cells: the outline's, those of them that are land, and stray land outside.
pub data Survey { area: Size, filled: Size, spilled: Size } where 0 < area and filled <= area

pub spec fn Survey.is_true_of(self, site: Site, seabed: Seabed) -> Bool {
  @area == site.plot.size
    and @filled == site.plot.count(cell => seabed.heights[cell] > site.high_water)
    and @spilled == site.fairway.count(cell => seabed.heights[cell] > site.high_water)
}

pub fn Site.survey(self, seabed: Seabed) -> Survey {
  claim result.is_true_of(self, seabed)

  Survey {
    area: @plot.size,
    filled: @plot.count(cell => @is_land(seabed, cell)),
    spilled: @fairway.count(cell => @is_land(seabed, cell)),
  }
}

// Both percentages round against the player, so the figure that's shown never promises a star that
// isn't given.
pub fn Survey.fill_percent(self) -> Int {
  claim result * @area <= 100 * @filled < (result + 1) * @area

  100 * Int(@filled) / @area
}

pub fn Survey.spill_percent(self) -> Int {
  claim (result - 1) * @area < 100 * @spilled <= result * @area

  (100 * Int(@spilled)).ceil_div(@area)
}

pub type Stars = Int where 0 <= it <= 3

// The stars that this island earns, provided that the boat gets home.
pub fn Survey.stars(self) -> Stars {
  claim (result >= 1) == (100 * @filled >= 60 * @area)
  claim (result >= 2) == (100 * @filled >= 90 * @area)
  claim (result == 3) == (100 * @filled >= 90 * @area and 100 * @spilled <= 5 * @area)

  if @fill_percent() < passing_fill { return 0 }
  if @fill_percent() < fine_fill { return 1 }
  if @spill_percent() > tidy_spill { 2 } else { 3 }
}
