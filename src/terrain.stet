// The height map, which is an Esri ASCII grid, as any GIS exports it.
import ./geometry { Rect, covers }
import ./input { BadInput }

// Cells are numbered a row at a time from the south-west corner, so the file's last row comes
// first.
pub data Grid { columns: Size, rows: Size, cell_mm: CellSize }
pub type CellSize = Int where 10 <= it <= 100_000

pub data Terrain {
  grid: Grid,
  heights: List<F64>,  // In metres, for each cell.
  header: Text,  // The lines that say where the map is, so that depth maps can line up with it.
}

// No ground is this far from sea level, in metres, so such a height can only be a code for a gap.
const impossible_height = 9000.0

pub fn Grid.cell_count(self) -> Size { @columns * @rows }

pub fn Grid.cell_metres(self) -> F64 { F64(@cell_mm) / 1000.0 }

pub fn Grid.bounds(self) -> Rect {
  Rect { west: 0, south: 0, east: @columns * @cell_mm, north: @rows * @cell_mm }
}

// Returns the cells whose centres are in the rectangle. Rectangles that don't overlap therefore
// share no cell.
pub fn Grid.cells_in(self, rect: Rect) -> List<Int> {
  require @bounds().contains(rect)
  claim every cell: Int { result.has(cell) == @has_centre_in(cell, rect) }

  var cells = List<Int>()
  for row in @centres_before(rect.south)..@centres_before(rect.north) {
    invariant every cell: Int {
      cells.has(cell) == (@has_centre_in(cell, rect) and cell < row * @columns)
    }

    for column in @centres_before(rect.west)..@centres_before(rect.east) {
      invariant every cell: Int {
        cells.has(cell) == (@has_centre_in(cell, rect) and cell < row * @columns + column)
      }

      cells.push(row * @columns + column)
    }
  }

  cells
}

// Returns the cells whose centres are in any of the rectangles.
pub fn Grid.cells_in_any(self, rects: [Rect]) -> Set<Int> {
  claim every cell: Int { result.has(cell) == @has_centre_in_any(cell, rects) }

  var cells = Set<Int>()
  for rect in rects { cells.extend(@cells_in(rect)) }

  cells
}

pub spec fn Grid.has_centre_in_any(self, cell: Int, rects: [Rect]) -> Bool {
  any rect in rects { @has_centre_in(cell, rect) }
}

// The cell is on the map, and the rectangle covers its centre.
pub spec fn Grid.has_centre_in(self, cell: Int, rect: Rect) -> Bool {
  0 <= cell < @columns * @rows
    and covers(rect, @centre_of(cell % @columns), @centre_of(cell / @columns))
}

// How far the centre of a row or a column is from the map's edge, rounded down to the millimetre.
spec fn Grid.centre_of(self, index: Int) -> Int { index * @cell_mm + @cell_mm / 2 }

// Counts the rows or columns whose centres come before this distance from the map's edge.
fn Grid.centres_before(self, distance: Int) -> Int {
  claim if distance >= 0 {
    result >= 0 and every index: Int { (index < result) == (@centre_of(index) < distance) }
  }

  (2 * distance + @cell_mm - 1) / (2 * @cell_mm)
}

pub fn parse(text: Str) -> Terrain {
  var settings = Map<Text, F64>(), header = "", values = List<F64>()
  for index, line in text.trim_prefix("\u{feff}").lines() {
    words = line.words().list()
    if values.is_empty() and words is [name, value] and is_setting(name) {
      // GDAL may say that gaps are marked by nan, which is refused as a height in any case.
      if name.equals_no_case_ascii("nodata_value") and value.equals_no_case_ascii("nan") {
        continue
      }

      settings[name.lower_ascii()] = number(value, index + 1)
      if not name.equals_no_case_ascii("nodata_value") { header.add("{name} {value}\n") }
      continue
    }

    for word in words {
      height = number(word, index + 1)
      if settings.get("nodata_value") == height or height.abs() >= impossible_height {
        fail BadInput {
          message: "line {index + 1}: {word} is a gap, and every cell needs a height",
        }
      }

      values.push(height)
    }
  }

  grid = grid_of(settings)
  if grid.columns.checked_mul(grid.rows) != values.size {
    fail BadInput {
      message: "expected {grid.rows} rows of {grid.columns} heights, but found {values.size} in all",
    }
  }

  if max(grid.columns, grid.rows) * grid.cell_mm > geometry.farthest_mm {
    fail BadInput {
      message: "the map is over {geometry.format_metres(geometry.farthest_mm)} metres across",
    }
  }

  var heights = List<F64>()
  for row in reverse 0..grid.rows {
    heights.extend(values[row * grid.columns..(row + 1) * grid.columns])
  }

  Terrain { grid, heights, header }
}

// Writes a value in metres for each cell, as a grid that lies exactly over the height map.
pub fn Terrain.overlay(self, metres_at: fn(Int) -> F64) -> Text {
  var text = @header
  for row in reverse 0..@grid.rows {
    values =
      List.filled_by(@grid.columns, column => metres_at(row * @grid.columns + column).to_fixed(3))
    text.add("{values.join(" ")}\n")
  }

  text
}

fn is_setting(word: Str) -> Bool {
  word.lower_ascii() is "ncols" | "nrows" | "cellsize" | "nodata_value" | "xllcorner" | "yllcorner"
    | "xllcenter" | "yllcenter"
}

fn number(word: Str, line_number: Int) -> F64 {
  if word.to_float() is some(value) and not value.is_nan() { return value }
  fail BadInput { message: "line {line_number}: expected a number, but found {word}" }
}

fn grid_of(settings: Map<Text, F64>) -> Grid {
  columns = count(settings, "ncols")
  rows = count(settings, "nrows")
  metres = settings.get("cellsize") else fail BadInput { message: "the header has no cellsize" }
  cell_mm = (metres * 1000.0).round().to_int(10, 100_000)
    else fail BadInput { message: "cellsize must be from 0.01 to 100 metres" }
  Grid { columns, rows, cell_mm }
}

fn count(settings: Map<Text, F64>, name: Str) -> Size {
  value = settings.get(name) else fail BadInput { message: "the header has no {name}" }
  if value == value.floor() and value.to_int(1, 1 << 48) is some(whole) { return whole }
  fail BadInput { message: "{name} must be a whole number above 0" }
}
