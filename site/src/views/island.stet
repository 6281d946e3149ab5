// A drawing's cells as sand in the shallows, for an <svg> that's measured in cells.
import /site/src/rules/drawing { Drawing }
import /site/src/rules/grid { columns, rows }

pub view Island(drawing: Drawing) {
  live path = path_of(drawing)

  <path class="shoal" d={@path}/>
  <path class="surf" d={@path}/>
  <path class="sand" d={@path}/>
}

pub view Thumbnail(drawing: Drawing) {
  <svg class="thumbnail" viewBox={box_around(drawing)} aria-hidden="true">
    <Island drawing={drawing}/>
  </svg>
}

// This leaves room for the shallows.
fn box_around(drawing: Drawing) -> Text {
  var west = columns, east = 0, north = rows, south = 0
  for cell in drawing.cells() {
    west = min(west, cell % columns - 4)
    east = max(east, cell % columns + 5)
    north = min(north, cell / columns - 4)
    south = max(south, cell / columns + 5)
  }

  "{west} {north} {east - west} {south - north}"
}

// A rectangle for each run of cells in a row.
fn path_of(drawing: Drawing) -> Text {
  var path = "", run = 0
  for cell in drawing.cells() {
    run += 1
    if drawing.has(cell + 1) { continue }
    path.add("M{cell % columns + 1} {cell / columns}v1h-{run}v-1z")
    run = 0
  }

  path
}
