// A map of snow depths that fits a terminal.
import ./bands { Band }
import ./doorsteps { marked_places }
import ./geometry { Rect }
import ./layout { Layout }
import ./snow { Snow }
import ./terrain { Grid }

const max_characters = 118
const max_lines = 60

pub fn draw(layout: Layout, snow: Snow) -> Text {
  grid = layout.site.terrain.grid

  // A character is about twice as tall as it's wide. It shows the deepest of its cells.
  across = max(grid.columns.ceil_div(max_characters), grid.rows.ceil_div(2 * max_lines))
  frame = Frame { grid, across, up: 2 * across }
  var deepest = List.filled(frame.width() * frame.height(), 0)
  for cell in 0..grid.cell_count() {
    at = frame.character_of(cell)
    deepest[at] = max(deepest[at], snow.depth(cell))
  }

  var symbols = deepest.map(depth => Band.of_depth(depth).symbol)
  for building in layout.site.buildings { frame.mark(edit symbols, building.area, "B") }
  for area in layout.footprints() { frame.mark(edit symbols, area, "C") }
  for place in marked_places(layout) { frame.mark(edit symbols, place.area, "o") }

  edge = "+{"-".repeat(frame.width())}+\n"
  var text = copy edge
  for line in reverse 0..frame.height() {
    text.add("|{symbols[line * frame.width()..(line + 1) * frame.width()].join("")}|\n")
  }

  depths = Band.all.map(band => "[{band.symbol}] {band.label()}").join("  ")
  scale = geometry.format_metres(across * grid.cell_mm)
  text
    + edge
    + "Metres of snow, from: {depths}\n"
    + "B building  C container  o marked place. North is up, and a character is {scale} m wide.\n"
}

// Each character stands for `across` by `up` cells.
type Frame { grid: Grid, across: Int, up: Int }

fn Frame.width(self) -> Size { @grid.columns.ceil_div(@across) }

fn Frame.height(self) -> Size { @grid.rows.ceil_div(@up) }

fn Frame.character_of(self, cell: Int) -> Int {
  cell / @grid.columns / @up * @width() + cell % @grid.columns / @across
}

fn Frame.mark(self, edit symbols: [Str], area: Rect, symbol: Str) {
  from symbol

  for cell in @grid.cells_in(area) { symbols[@character_of(cell)] = symbol }
}
