// Walks the map downwind. The cells are taken in lines that lie across the wind as nearly as the
// grid allows, and each cell of a line is in its own lane. A slanting wind changes lane now and
// then, as a line on a screen does, which keeps a wake as sharp on a diagonal as along an axis.
import ./terrain { Grid }

pub type Sweep {
  pub readonly lines: Size,
  pub readonly lanes: Size,
  pub readonly line_metres: F64,  // How far the wind travels from one line to the next.
  pub readonly mixing: F64,       // The share of a lane that eddies into each neighbor on the way.
  first_cell: Int,
  line_stride: Int,
  lane_stride: Int,
  slant: F64,  // Lanes crossed for each line, from -1 to 1.
  phase: F64,
  is_upwind: Bool = false,
}

// How strongly eddies mix neighboring lanes, in metres.
const eddy_size = 0.1

// `from` is in degrees clockwise from north. `phase`, from 0 to 1, chooses the lines at which the
// wind changes lane. Varying it keeps those from leaving steps in the drifts.
pub fn Sweep.new(grid: Grid, from: F64, phase: F64) -> Sweep {
  east = -from.to_radians().sin()
  north = -from.to_radians().cos()
  (along, across, lines, lanes, line_stride, lane_stride) = if east.abs() > north.abs() {
    (east, north, grid.columns, grid.rows, 1, Int(grid.columns))
  } else {
    (north, east, grid.rows, grid.columns, Int(grid.columns), 1)
  }

  line_metres = grid.cell_metres() / along.abs()
  lane_metres = grid.cell_metres() * along.abs()
  Sweep {
    lines,
    lanes,
    line_metres,
    mixing: min(eddy_size * line_metres / (lane_metres * lane_metres), 1.0 / 3.0),
    first_cell: if along > 0.0 { 0 } else { (lines - 1) * line_stride },
    line_stride: if along > 0.0 { line_stride } else { -line_stride },
    lane_stride,
    slant: across / along.abs(),
    phase,
  }
}

// Walks back along the same path. The opposite wind's sweep wouldn't, since it counts its changes
// of lane from the other edge of the map.
pub fn Sweep.reversed(self) -> Sweep {
  Sweep {
    ..self,
    first_cell: @cell(@lines - 1, 0),
    line_stride: -@line_stride,
    is_upwind: not @is_upwind,
  }
}

// Returns none beyond the edge of the map.
pub fn Sweep.find_cell(self, line: Int, lane: Int) -> Int? {
  if 0 <= line < @lines and 0 <= lane < @lanes { @cell(line, lane) } else { none }
}

pub fn Sweep.cell(self, line: Int, lane: Int) -> Int {
  @first_cell + line * @line_stride + lane * @lane_stride
}

// Returns the lanes that the wind crosses as it comes to this line from the one before.
pub fn Sweep.shift_into(self, line: Int) -> Int {
  (@offset(line) - @offset(line - 1)).to_int() else panic("a slant is from -1 to 1")
}

// The lanes that the wind has crossed between the map's upwind edge and this line.
fn Sweep.offset(self, line: Int) -> F64 {
  downwind = if @is_upwind { @lines - 1 - line } else { line }
  (F64(downwind) * @slant + @phase).floor()
}
