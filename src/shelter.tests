import ./fixtures { Bearing }

const grid = Grid { columns: 61, rows: 61, cell_mm: 1000 }

// Flat ground, with a block 3 m high in the middle.
fn with_block(half_width: Int) -> List<F64> {
  List.filled_by(61 * 61, cell => {
    is_block = (cell % 61 - 30).abs() <= half_width and (cell / 61 - 30).abs() <= half_width
    if is_block { 103.0 } else { 100.0 }
  })
}

// Returns the cell that's this far from the middle, on a compass bearing.
fn cell_at(bearing: Int, metres: F64) -> Int {
  column = (30.5 + metres * F64(bearing).to_radians().sin()).to_int_clamped()
  row = (30.5 + metres * F64(bearing).to_radians().cos()).to_int_clamped()
  row * 61 + column
}

test "flat ground has no shelter" (from: Bearing) {
  expect exposure(grid, List.filled(61 * 61, 12.0), F64(from), 0.5).all(share => share == 1.0)
}

test "a block shelters its lee from any wind, and not its sides" (from: Bearing) {
  shares = exposure(grid, with_block(3), F64(from), 0.5)
  expect shares.all(share => 0.0 <= share <= 1.0)
  expect shares[cell_at(from + 180, 10.0)] < 0.3
  expect shares[cell_at(from, 12.0)] == 1.0
  expect shares[cell_at(from + 90, 7.0)] == 1.0 and shares[cell_at(from + 270, 7.0)] == 1.0
  expect shares[cell_at(0, 0.0)] == 1.0
}

test "the wind slows just before a wall" {
  expect exposure(grid, with_block(3), 270.0, 0.5)[cell_at(270, 4.0)] == 0.0
}

test "a narrow block has a shorter shadow than a wide one" {
  expect exposure(grid, with_block(0), 0.0, 0.5)[cell_at(180, 12.0)] == 1.0
  expect exposure(grid, with_block(4), 0.0, 0.5)[cell_at(180, 16.0)] < 0.5
}

test "a long wall's shadow is ten times its height" {
  strip = Grid { columns: 40, rows: 1, cell_mm: 1000 }
  shares = exposure(strip, List.filled_by(40, x => if x == 0 { 2.05 } else { 0.0 }), 270.0, 0.5)
  expect shares[20] < 1.0 and shares[21] == 1.0
}

test "a shadow's length in metres doesn't depend on the size of the cells" {
  cell_mm = each(500, 1000, 2000)
  (columns, wall) = (60_000 / cell_mm, 20_000 / cell_mm)
  surface = List.filled_by(columns, x => if x == wall { 2.02 } else { 0.0 })
  shares = exposure(Grid { columns, rows: 1, cell_mm }, surface, 270.0, 0.5)
  expect shares[wall..].count(share => share < 1.0) == 20_200 / cell_mm
  expect shares[..wall].count(share => share < 1.0) == 3366 / cell_mm
}

type Phase = Int where 0 <= it < 100

test "the shelter on both sides of a post lies along the wind's own path" (
  from: Bearing,
  percent: Phase,
) {
  // Cells are 4 m, and the post is 20 m high, so that both shadows last a few of them.
  (map, phase) = (Grid { columns: 15, rows: 12, cell_mm: 4000 }, F64(percent) / 100.0)
  wind = Sweep(map, F64(from), phase)
  var path: List<Int> = [wind.cell(0, 6)], lane = 6
  for line in 1..=5 {
    lane += wind.shift_into(line)
    path.push(wind.cell(line, lane))
  }

  surface = List.filled_by(15 * 12, cell => if cell == path[3] { 20.0 } else { 0.0 })
  shares = exposure(map, surface, F64(from), phase)
  expect [1, 2, 4, 5].all(line => shares[path[line]] < 1.0)
}
