import random
import ./fixtures { camp, camp_json, site_of }
import ./input { BadInput }
import ./spot { Spot }

fn camp_with_dug_track() -> Site {
  site_of(
    camp_json
      .replace(`"width": 3`, `"width": 3, "max_depth": 0.4`)
      .replace(`"dumps": [`, `"dumps": [{"name": "west", "corners": [[0, 20], [3, 23]]}, `)
  )
}

test "a route is only dug if it has a depth" {
  expect jobs_at(camp(), []).map(each => each.name) == ["door"]
  expect jobs_at(camp_with_dug_track(), []).map(each => each.name) == ["door", "track"]
}

fn cells_of_piles(job: Job) -> List<List<Int>> { job.piles.map(pile => pile.cells) }

test "each job uses its nearest dump first" {
  station = camp_with_dug_track()
  (west, east) = (station.dumps[0].pile.cells, station.dumps[1].pile.cells)
  expect jobs_at(station, []).map(each => cells_of_piles(each)) == [[east, west], [west, east]]
}

test "digging leaves each place open, and changes nothing else but the dumps" (depth: u32) {
  station = camp_with_dug_track()
  (door, track) = (station.places[0].cells, station.routes[0].cells)
  var snow = Snow(40 * 30)
  snow.fall(depth)
  snow.harden(0.3)

  expect dig(edit snow, jobs_at(station, []))
    == [9 * max(Int(depth) - 100_000, 0), track.size * max(Int(depth) - 400_000, 0)]
  for cell in 0..40 * 30 {
    if station.dumps.any(dump => dump.pile.cells.has(cell)) { continue }
    limit = if door.has(cell) { 100_000 } else if track.has(cell) { 400_000 } else { Int(depth) }
    expect snow.depth(cell) == min(Int(depth), limit)
  }
}

// The porch overlaps the door, the track runs over both and on through the hut, and the east dump
// touches the porch along a line of cells' centres.
const crowded_json = """
  \{
    "buildings": [\{"name": "hut", "corners": [[20, 8], [28, 14]], "height": 3}],
    "places": [
      \{"name": "door", "corners": [[23, 14], [26, 17]], "max_depth": 0.3},
      \{"name": "porch", "corners": [[24, 15], [28.5, 18]], "max_depth": 0.1},
      \{"name": "valve", "corners": [[2, 2], [4, 3]], "max_depth": 0}
    ],
    "routes": [\{"name": "track", "points": [[24, 21], [24, 7]], "width": 2, "max_depth": 0.2}],
    "dumps": [
      \{"name": "west", "corners": [[0, 5], [3, 6]]},
      \{"name": "east", "corners": [[28.5, 15], [30, 18]]}
    ]
  }
  """

fn block(west: Int, south: Int, east: Int, north: Int) -> List<Int> {
  List
    .filled_by(40 * 30, cell => cell)
    .filter(cell => { west <= cell % 40 < east and south <= cell / 40 < north })
}

test "uneven snow is dug from overlapping places as a hand count says" (seed: u64) {
  var rng = random.new(seed), snow = Snow(40 * 30)
  for share in [0.7, 0.0] {
    for cell in 0..40 * 30 { snow.carry(none, cell, rng.below(250_000)) }
    snow.settle()
    snow.harden(share)
  }

  (west, east) = (block(0, 5, 3, 6), block(28, 15, 30, 18))
  by_hand = [
    (block(23, 14, 26, 17), 300_000, east),
    (block(24, 15, 28, 18), 100_000, east),
    (block(2, 2, 4, 3), 0, west),
    (block(23, 6, 25, 8) + block(23, 14, 25, 22), 200_000, east),
  ]

  // The model piles up exact shares. Whole micrometres put each job out by less than one a cell.
  var depths = List.filled_by(40 * 30, cell => F64(snow.depth(cell))), amounts = List<F64>()
  for (cells, limit, pile) in by_hand {
    var dug = 0.0
    for cell in cells {
      dug += max(depths[cell] - F64(limit), 0.0)
      depths[cell] = min(depths[cell], F64(limit))
    }

    for cell in pile { depths[cell] += dug / F64(pile.size) }
    amounts.push(dug)
  }

  expect dig(edit snow, jobs_at(site_of(crowded_json), [])).map(amount => F64(amount)) == amounts
  for cell, depth in depths {
    jobs_piled_here = by_hand.count(((_, _, pile)) => pile.has(cell))
    expect (F64(snow.depth(cell)) - depth).abs() <= F64(jobs_piled_here)
  }
}

test "the nearest dump is measured from middle to middle, both east and north" {
  // The long dump's end is closest to the door, and the others are level with it one way each.
  station = site_of(
    camp_json.replace(
      `"dumps": [`,
      """
        "dumps": [
          \{"name": "long", "corners": [[0, 17], [23, 18]]},
          \{"name": "level", "corners": [[38, 14], [40, 17]]},
          \{"name": "abreast", "corners": [[23, 0], [26, 2]]},
          \{"name": "nearest", "corners": [[30, 21], [32, 23]]},
        """,
    )
  )
  expect jobs_at(station, [])[0].piles[0].cells == block(30, 21, 32, 23)
}

test "dumps that tie keep their order, even if a roof puts one's middle between the cells" {
  // Each is the root of 29 metres from the door. Floats would put the notched one a little nearer.
  var dumps: List<Text> = [
    `{"name": "whole", "corners": [[29, 17], [30, 18]]}`,
    `{"name": "notched", "corners": [[18, 13], [21, 15]]}`,
  ]
  if each(false, true) { dumps.reverse() }
  station = site_of(camp_json.replace(`"dumps": [`, "\"dumps\": [{dumps.join(", ")}, "))
  expect cells_of_piles(jobs_at(station, [])[0]) == station.dumps.map(dump => dump.pile.cells)
}

// A dump in the west of the camp. It may overlap the shed, or another dump.
type Tip { west: Offset, south: Offset, width: Side, length: Side, depth_cm: Centimetres }
type Offset = Int where 0 <= it <= 6
type Side = Int where 2 <= it <= 4
type Centimetres = Int where 0 <= it <= 150
type Tips = List<Tip> where 1 <= it.size <= 8

fn share_ground(a: Tip, b: Tip) -> Bool { Set.of(cells_of(a)).has_any(Set.of(cells_of(b))) }

fn cells_of(tip: Tip) -> List<Int> {
  block(tip.west, tip.south, tip.west + tip.width, tip.south + tip.length)
}

// Leaves out each that overlaps one that's been kept.
fn kept_apart(tips: [Tip]) -> List<Tip> {
  var kept = List<Tip>()
  for tip in tips {
    if not kept.any(other => share_ground(tip, other)) { kept.push(tip) }
  }

  kept
}

fn site_with_tips(tips: [Tip], containers: Str = "") -> Site {
  dumps = tips.map(tip => {
    corners = "[[{tip.west}, {tip.south}], [{tip.west + tip.width}, {tip.south + tip.length}]]"
    "\{\"name\": \"tip\", \"corners\": {corners}, \"max_depth\": {F64(tip.depth_cm) / 100.0}}"
  })

  site_of("""
    \{
      "buildings": [\{"name": "shed", "corners": [[4, 4], [5, 5]], "height": 3}],
      "containers": [{containers}],
      "places": [
        \{"name": "door", "corners": [[3, 11], [6, 14]], "max_depth": 0.1},
        \{"name": "valve", "corners": [[11, 4], [13, 6]], "max_depth": 0}
      ],
      "routes": [\{"name": "track", "points": [[4, 13], [13, 13], [13, 9]], "width": 2, "max_depth": 0.2}],
      "dumps": [{dumps.join(", ")}]
    }
    """)
}

test "dumps are refused just when two of them share ground" (tips: Tips) {
  if kept_apart(tips).size == tips.size {
    expect site_with_tips(tips) succeeds
  } else {
    expect site_with_tips(tips) fails BadInput { message: `the dumps "tip" and "tip" overlap` }
  }
}

// Returns the square of the distance between two sets of cells' middles, as a fraction.
fn squared_distance(a: [Int], b: [Int]) -> (Int, Int) {
  east = a.sum(cell => cell % 40) * b.size - b.sum(cell => cell % 40) * a.size
  north = a.sum(cell => cell / 40) * b.size - b.sum(cell => cell / 40) * a.size
  (east * east + north * north, (a.size * b.size).pow(2))
}

// Digs one place or route in a plain list of depths. Returns what's dug, and what's hauled away.
fn dig_by_hand(edit depths: [Int], station: Site, cells: [Int], limit: Int) -> (Int, Int) {
  dug = cells.sum(cell => max(depths[cell] - limit, 0))
  for cell in cells { depths[cell] = min(depths[cell], limit) }

  var left = dug, unvisited = copy station.dumps
  while not unvisited.is_empty() {
    var nearest = 0
    for i, dump in unvisited {
      (over, under) = squared_distance(cells, dump.pile.cells)
      (least_over, least_under) = squared_distance(cells, unvisited[nearest].pile.cells)
      if over * least_under < least_over * under { nearest = i }
    }

    // The odd micrometres go on the last cells.
    dump = unvisited.remove(nearest)
    count = dump.pile.cells.size
    load =
      min(left, max(dump.pile.max_depth * count - dump.pile.cells.sum(cell => depths[cell]), 0))
    for i, cell in dump.pile.cells { depths[cell] += (load + i) / count }
    left -= load
  }

  (dug, left)
}

test "dumps fill from the nearest to the farthest, and only the rest is hauled away" (
  tips: Tips,
  seed: u64,
) {
  station = site_with_tips(kept_apart(tips))
  expect_digging_as_by_hand(Layout(station, []), [], seed)
}

type Row = Int where 0 <= it <= 14

test "doorsteps are dug last and in order, onto the dumps nearest to where they are" (
  tips: Tips,
  row: Row,
  faces_west: Bool,
  seed: u64,
) {
  station = site_with_tips(kept_apart(tips), """
    \{"name": "fixed", "length": 2, "width": 2, "door": \{"clear": 9, "max_depth": 0.15}},
    \{"name": "shut", "length": 2, "width": 2},
    \{"name": "moved", "length": 3, "width": 2, "door": \{"clear": 6, "max_depth": 0.05}}
    """)

  // Facing west, the last doorstep may lie across the valve, the track and the first doorstep.
  parked = Layout(station, [
    Spot { x: 13_000, y: 17_000, along: :north_south, door: :south },
    Spot { x: 30_000, y: 0, along: :east_west },
    Spot {
      x: 16_000,
      y: 1000 * row,
      along: :east_west,
      door: if faces_west { :west } else { :east },
    },
  ])
  west = if faces_west { 10 } else { 19 }
  doorsteps = [(block(13, 8, 15, 17), 150_000), (block(west, row, west + 6, row + 2), 50_000)]
  expect jobs_for(parked).map(each => each.name)
    == ["door", "valve", "track", "fixed door", "moved door"]
  expect_digging_as_by_hand(parked, doorsteps, seed)
}

// Each doorstep is given as its cells and its limit.
fn expect_digging_as_by_hand(parked: Layout, doorsteps: [(List<Int>, Int)], seed: u64) {
  station = parked.site
  fixed: List<(List<Int>, Int)> = [
    (station.places[0].cells, 100_000),
    (station.places[1].cells, 0),
    (station.routes[0].cells, 200_000),
  ]
  var rng = random.new(seed), snow = Snow(40 * 30), hauled = 0
  for _ in 0..3 {
    // Loose snow, hard snow and airborne snow are all about, and only the last takes no room.
    snow.settle()
    snow.harden(0.5)
    snow.fall(rng.below(200_000))
    for cell in 0..40 * 30 { snow.carry(none, cell, rng.below(200_000)) }

    var depths = List.filled_by(40 * 30, cell => Int(snow.depth(cell))), taken = List<Int>()
    for (cells, limit) in fixed + doorsteps {
      (dug, left) = dig_by_hand(edit depths, station, cells, limit)
      taken.push(dug)
      hauled += left
    }

    expect dig(edit snow, jobs_for(parked)).map(amount => Int(amount)) == taken
    expect snow.carried_off == hauled
    expect List.filled_by(40 * 30, cell => Int(snow.depth(cell))) == depths
  }
}
