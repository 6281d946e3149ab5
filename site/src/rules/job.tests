import vectors { vec2 }
import ./design { named }
import ./dredger { Orders }
import ./drawing { atoll, block, drawing_of, long_bar }
import ./grid { Cell, cell_count }
import ./pilot { piloted }
import ./seabed { Seabed }
import ./terrain { first_seabed }
import ./voyage { Ending, Voyage, at_second, in_harbor, with_seabed }

fn drawn(drawing: Drawing) -> Job { :drawn(DrawnJob { id: "1", design: named("", drawing) }) }

// The field's western edge is the nearest that an outline can come to the start and the harbor.
fn western_wall() -> Drawing { block(15 * 52, west: 45, north: 10, width: 15) }

fn specks() -> Drawing {
  drawing_of(List.filled_by(800, i => Cell((10 + i / 37 * 2) * 128 + 45 + i % 37 * 2)))
}

test "a drawn job starts as Tern Cay does, afloat, with a way home and nothing built" {
  drawing = each(long_bar(), atoll(), western_wall(), specks())
  voyage = Voyage(drawn(drawing))
  expect voyage.site.plot == drawing.cells()
  expect voyage.position() == vec2(33.0, 40.0) and voyage.water_level() == 120
  expect voyage.harbor == Voyage(:stock(:tern_cay)).harbor
  expect not voyage.sounding().is_aground() and voyage.passage is :open(_)
  expect voyage.survey.filled == 0 and voyage.survey.spilled == 0
  var seabed = copy voyage.works.seabed
  expect not seabed.slump()
}

// Drawing more only ever raises the sand, so no outline has a higher seabed than the whole field.
test "even a shoal under the whole field would float an empty boat, all the way to the harbor" {
  whole = drawing_of(List.filled_by(cell_count, cell => Cell(cell)))
  heights = first_seabed(plan_for(whole)).heights
  for cell in 0..cell_count {
    if cell % 128 >= 24 or (cell / 128 == 40 and cell % 128 >= 12) {
      expect heights[cell] <= 120 - 80
    }
  }

  lower = first_seabed(plan_for(each(long_bar(), western_wall(), specks()))).heights
  expect every cell in 0..cell_count { lower[cell] <= heights[cell] }
}

test "the sea is Tern Cay's without its reefs, and its shoal is under the new outline" {
  (cay, sea) = (
    Voyage(:stock(:tern_cay)).works.seabed,
    first_seabed(plan_for(block(200, west: 95, north: 48))),
  )
  for cell in 0..cell_count {
    if cell % 128 < 95 { expect sea.rock[cell] == cay.rock[cell] }
    if cell % 128 < 45 { expect sea.heights[cell] == cay.heights[cell] }
  }

  (reef, old_shoal, new_shoal) = (14 * 128 + 108, 33 * 128 + 68, 53 * 128 + 105)
  expect cay.heights[reef] > 120 and sea.heights[reef] < -100 and sea.sand_at(reef) > 230
  expect sea.heights[old_shoal] < -100 and sea.heights[new_shoal] > -40
}

// The outline runs from (700, 300) to (900, 400). Its land is bare rock, so that it can't slump.
fn arrival(filled: Size, has_verge: Bool, strays: Size) -> (Ending?, Int) {
  voyage = at_second(Voyage(drawn(block(200))), 60)
  expect voyage.seconds_left() == 60
  verge =
    block(22 * 12, west: 69, north: 29, width: 22).cells().filter(it => not block(200).has(it))
  expect verge.size == 64

  // The strays are in the nearest row that doesn't touch the outline.
  land =
    Set.of(block(filled).cells() + block(strays, north: 28).cells() + verge.filter(_ => has_verge))

  seabed = Seabed(_ => -300, cell => if land.has(cell) { 121 } else { -900 })
  var home = in_harbor(with_seabed(voyage, seabed))
  home.advance(Orders {})
  (home.ending, home.stars())
}

test arrival {
  119, false, 0 => (none, 0)
  120, false, 0 => (:home, 1)
  180, true, 10 => (:home, 3)
  180, true, 11 => (:home, 2)
}

test "a drawn job can be played to a finish, and no sand is lost" {
  set_time_limit(120s)
  expect piloted(drawn(long_bar())).stars() >= 2
}

test "neither The Noose nor a drawn job has a next one" {
  expect Job.stock(:starfish).next() == :stock(:noose)
  expect Job.stock(:noose).next() is none and drawn(long_bar()).next() is none
}
