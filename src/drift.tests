import ./fixtures { Bearing }
import ./geometry { Rect }
import ./terrain { CellSize }

const grid = Grid { columns: 41, rows: 41, cell_mm: 1000 }
const flat: List<F64> = List.filled(41 * 41, 0.0)
const westerly = Wind { from: 270.0, speed: 20.0 }

// Returns the cell that's this many metres east and north of the middle.
fn at(east: Int, north: Int) -> Int { (20 + north) * 41 + 20 + east }

// Flat ground, with a block 2.5 m high in the middle.
fn with_block() -> List<F64> {
  List.filled_by(41 * 41, cell => {
    if (cell % 41 - 20).abs() <= 2 and (cell / 41 - 20).abs() <= 2 { 2.5 } else { 0.0 }
  })
}

fn after_hours(hours: Int, ground: [F64], wind: Wind) -> Snow {
  var snow = Snow(41 * 41)
  for _ in 0..hours { blow(edit snow, grid, ground, wind, 0.5, 0.5) }
  snow
}

test "a wind from any side crosses open ground without leaving a drift" (from: Bearing) {
  balance = after_hours(1, flat, Wind { from: F64(from), speed: 20.0 }).balance()
  expect balance.lying == 0 and balance.airborne > 0

  // Half of 1.3 m³ crosses each metre of the map's breadth. Eddies along the sides add a little.
  breadth = 41.0 * (F64(from).to_radians().sin().abs() + F64(from).to_radians().cos().abs())
  expect 0.97 < F64(balance.carried_off) * 1e-6 / (0.65 * breadth) < 1.21
}

test "a drift forms in the lee of a block, and not on it or beside it" {
  snow = after_hours(48, with_block(), westerly)
  expect snow.depth(at(5, 0)) > 1_000_000
  expect snow.depth(at(5, 0)) > snow.depth(at(15, 0))
  expect [at(0, 0), at(0, 4), at(-10, 0)].all(cell => snow.depth(cell) == 0)
}

test "turning the wind turns the drift" {
  east = after_hours(6, with_block(), westerly)
  south = after_hours(6, with_block(), Wind { from: 0.0, speed: 20.0 })
  for x in -20..=20 {
    for y in -20..=20 {
      expect (east.depth(at(x, y)) - south.depth(at(y, -x))).abs() < 100
    }
  }
}

test "no wind builds a drift higher than what shelters it" (from: Bearing) {
  snow = after_hours(5, with_block(), Wind { from: F64(from), speed: 95.0 })
  expect snow.loose.all(depth => depth <= 2_500_000)
}

test "a light wind moves nothing, and a strong one strips loose snow but not hard" {
  var snow = Snow(41 * 41)
  snow.fall(20_000)
  snow.harden(0.5)
  blow(edit snow, grid, flat, Wind { from: 270.0, speed: 7.0 }, 0.5, 0.5)
  expect snow.loose.all(depth => depth == 10_000)

  blow(edit snow, grid, flat, westerly, 0.5, 0.5)
  expect snow.loose.all(depth => depth == 0) and snow.hard.all(depth => depth == 10_000)
}

test "an old drift shelters the ground behind it when the wind turns" {
  northerly = Wind { from: 0.0, speed: 20.0 }
  expect after_hours(12, with_block(), northerly).depth(at(8, -4)) == 0

  var snow = after_hours(48, with_block(), westerly)
  expect snow.depth(at(8, -4)) == 0
  harden(edit snow, 500.0)
  for _ in 0..12 { blow(edit snow, grid, with_block(), northerly, 0.5, 0.5) }
  expect snow.depth(at(8, -4)) > 200_000
}

test "snow hardens over days" {
  var snow = Snow(1)
  snow.fall(1000)
  harden(edit snow, 48.0)
  expect snow.hard == [632]
}

// Returns the cubic metres that a day of westerly wind leaves behind a block 4 m square.
fn drift_with_cells_of(cell_mm: CellSize) -> F64 {
  side = 48_000 / cell_mm
  map = Grid { columns: side, rows: side, cell_mm }
  var ground = List.filled(side * side, 0.0), snow = Snow(side * side)
  for cell in map.cells_in(Rect { west: 12_000, south: 22_000, east: 16_000, north: 26_000 }) {
    ground[cell] = 2.5
  }

  for _ in 0..24 { blow(edit snow, map, ground, westerly, 0.5, 0.5) }
  lee = map.cells_in(Rect { ..map.bounds(), west: 16_000 })
  lee.map(cell => snow.metres(cell)).sum() * map.cell_metres().powi(2)
}

test "halving or doubling the cells changes a drift's volume by less than 15%" {
  expect 0.85 < drift_with_cells_of(each(500, 2000)) / drift_with_cells_of(1000) < 1.15
}

test "the wind takes about 20 m of loose snow to pick up most of its load" {
  var snow = Snow(41 * 41)
  snow.fall(1_000_000)
  blow(edit snow, grid, flat, westerly, 0.0, 0.5)

  // A full load is 1.3 m³ for each metre of breadth, and "most" is 1 - 1/e of it.
  lifted = List.filled_by(20, x => 1_000_000 - snow.depth(at(x - 20, 0))).sum()
  expect 0.62 < F64(lifted) * 1e-6 / 1.3 < 0.64
}

type Tilt = Int where -10 <= it <= 10

// The books would balance all the same if snow in mid-map were counted as carried off or blown in.
test "snow only leaves or joins the map at its edges" (tilt: Tilt) {
  wind = Wind { from: F64(each(0, 90, 180, 270) + tilt), speed: 20.0 }
  sweep = Sweep(grid, wind.from, 0.5)
  var snow = Snow(41 * 41)
  snow.carry(none, sweep.cell(0, 20), 1_000_000_000_000)
  blow(edit snow, grid, flat, wind, 0.0, 0.5)
  expect snow.blown_in == 1_000_000_000_000

  // A small, fixed share stays over each line that the cloud crosses, so that shows its size there.
  trail = List.filled_by(41, line => {
    F64(List.filled_by(41, lane => snow.air[sweep.cell(line, lane)]).sum())
  })

  expect trail.all(amount => 0.999 < amount / trail[0] <= 1.0)
}
