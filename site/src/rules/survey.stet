// Measures the island against its outline, and awards the stars.
import ./grid { Cell, cell_count, center_of }
import ./seabed { Seabed }
import ./shape { Shape, distance_to_all }

// In percent of the outline's area.
pub const passing_fill = 60
pub const fine_fill = 90
pub const tidy_spill = 5

// Land this close outside the outline isn't held against the player.
const verge = 1.0

// `plot` is the cells inside the outline, and `fairway` is those that ought to stay sea.
pub type Site { pub readonly plot: List<Cell>, fairway: List<Cell>, high_water: Int }

pub fn Site.new(outline: [Shape], seabed: Seabed, high_water: Int) -> Site {
  var site = Site { plot: [], fairway: [], high_water }
  for cell in 0..cell_count {
    distance = distance_to_all(outline, center_of(cell))
    if distance <= 0.0 { site.plot.push(cell) }
    if distance > verge and not site.is_land(seabed, cell) { site.fairway.push(cell) }
  }

  site
}

// Sand that the next tide will cover isn't land, even if it's dry just now.
pub fn Site.is_land(self, seabed: Seabed, cell: Cell) -> Bool { seabed.heights[cell] > @high_water }

// These are numbers of cells: the outline's, those of them that are land, and stray land outside.
pub data Survey { area: Size, filled: Size, spilled: Size } where 0 < area and filled <= area

pub fn Site.survey(self, seabed: Seabed) -> Survey {
  Survey {
    area: @plot.size,
    filled: @plot.count(cell => @is_land(seabed, cell)),
    spilled: @fairway.count(cell => @is_land(seabed, cell)),
  }
}

pub fn Survey.new_land(self) -> Int { Int(@filled) + @spilled }

// Both percentages round against the player, so the figure that's shown never promises a star that
// isn't given.
pub fn Survey.fill_percent(self) -> Int { 100 * Int(@filled) / @area }
pub fn Survey.spill_percent(self) -> Int { (100 * Int(@spilled)).ceil_div(@area) }

pub type Stars = Int where 0 <= it <= 3

// The stars that this island earns, provided that the boat gets home.
pub fn Survey.stars(self) -> Stars {
  claim (result >= 1) == (100 * @filled >= 60 * @area)
  claim (result >= 2) == (100 * @filled >= 90 * @area)
  claim (result == 3) == (100 * @filled >= 90 * @area and 100 * @spilled <= 5 * @area)

  if @fill_percent() < passing_fill { return 0 }
  if @fill_percent() < fine_fill { return 1 }
  if @spill_percent() > tidy_spill { 2 } else { 3 }
}
