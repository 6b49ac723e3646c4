import ./doorsteps { doorsteps_of }
import ./fixtures {
  bad_layout, camp, camp_json, facing, flat_heights, layout_header, site_of, weather_header,
  westerlies, with_door,
}
import ./geometry
import ./layout_file
import ./spot { End }
import ./way_out

fn search(start: Layout, record: Str, tries: Size, seed: u64) -> Found {
  from start

  improve(start, weather.parse(record), tries, seed, (_, _) => {})
}

fn camp_with_parking(corners: Str) -> Site {
  site_of(
    camp_json.replace(
      `"dumps"`,
      `"parking": [{"name": "lot", "corners": ` + corners + `}], "dumps"`,
    )
  )
}

test "the badly parked container is moved away, and a seed repeats its answer" {
  station = camp()
  start = layout_file.parse(bad_layout, station)
  storms = weather.parse(westerlies)
  seed = each(1, 2, 3)
  found = search(start, westerlies, 20, u64(seed))
  expect found.tried == 20
  expect total_digging(found.best(), storms) * 10 < total_digging(start, storms)
  expect search(start, westerlies, 20, u64(seed)).best().spots == found.best().spots
}

test "each layout that was the best so far is kept, in order" (seed: u64) {
  station = site_of(with_door(""))
  start = Layout(station, blue_facing(:east, 10_000, 18_000))
  storms = weather.parse(weather_header + "2026-05-01 00:00,2,270,20,20")
  var progress = List<Effort>()
  found = improve(start, storms, 24, seed, (_, least) => progress.push(least))
  expect found.kept.map(each => total_digging(each, storms)) == progress
}

test "nothing is moved for no gain" {
  station = camp()
  start = layout_file.parse(bad_layout, station)
  expect search(start, weather_header + "2026-05-01 00:00,1,0,0,30", 16, 1).best().spots
    == start.spots
}

test "a container that's moved goes to a parking area" {
  station = camp_with_parking("[[31, 4], [34, 10.5]]")
  found = search(layout_file.parse(bad_layout, station), westerlies, 16, 1)
  expect found.best().spots[0] == Spot { x: 31_000, y: 4000, along: :north_south }
}

test "with nowhere to go, the start is the answer" {
  station = camp_with_parking("[[0, 0], [1, 1]]")
  start = layout_file.parse(bad_layout, station)
  found = search(start, westerlies, 16, 1)
  expect found.tried == 0 and found.best().spots == start.spots
}

test "every container and every parking area is tried, and one move builds on another" {
  // Each container shelters a door of its own, and each lot only has room for one of them.
  station = site_of(
    camp_json
      .replace(`"places": [`, `"places": [{"name": "valve", "corners": [[4, 10], [6, 13]]}, `)
      .replace(
        `"dumps"`,
        """
          "parking": [
            \{"name": "long", "corners": [[31, 4], [33.5, 10.5]]},
            \{"name": "short", "corners": [[30, 1], [34, 3]]}
          ],
          "dumps"
          """,
      )
  )
  start = layout_file.parse(bad_layout.replace("30,1,east-west", "2,10,north-south"), station)
  expect search(start, westerlies, 32, 1).best().spots == [
    Spot { x: 31_000, y: 4000, along: :north_south },
    Spot { x: 30_000, y: 1000, along: :east_west },
  ]
}

test "a container is only moved to save 0.1 m³, whatever the size of the cells" {
  cell_mm = each(500, 2000)
  cell_metres = F64(cell_mm) / 1000.0

  // The only move that there's room for is the red container's, to one spot.
  station = site_of(
    camp_json
      .replace(`"width": 2`, `"width": 3`)
      .replace("[26, 17]]", `[26, 17]], "max_depth": 0`)
      .replace(
        `"dumps"`,
        `"parking": [{"name": "lot", "corners": [[31, 4], [33.438, 10.058]]}], "dumps"`,
      ),
    flat_heights(40_000 / cell_mm, 30_000 / cell_mm, cell_mm),
  )
  start = layout_file.parse(bad_layout, station)
  moved = layout_file.parse(bad_layout.replace("20,14", "31,4"), station)

  var savings = List<F64>()
  for speed in 10..=20 by 2 {
    record = weather_header + "2026-05-01 00:00,1,270,{speed},0"
    storms = weather.parse(record)
    saved = total_digging(start, storms) - total_digging(moved, storms)
    saving = F64(saved) * 1e-6 * cell_metres * cell_metres
    expect search(start, record, 24, 1).best().spots
      == if saving >= 0.1 { moved.spots } else { start.spots }
    savings.push(saving)
  }

  // The savings come within a factor of two of the limit, from both sides.
  expect savings.any(saving => 0.05 < saving < 0.1) and savings.any(saving => 0.1 < saving < 0.2)
}

test "a site with no containers has nothing to try" {
  station = site_of(`{"dumps": [{"name": "tip", "corners": [[34, 24], [40, 30]]}]}`)
  expect search(Layout(station, []), westerlies, 16, 1).tried == 0
}

test "a door into a closed courtyard isn't blocked" {
  // The door is in a recess, and the only lot lies right across its mouth. Moving the container
  // there would save digging at the valve.
  station = site_of("""
    \{
      "buildings": [
        \{"name": "hut", "corners": [[18, 8], [32, 14]], "height": 3},
        \{"name": "west porch", "corners": [[18, 14], [23, 17]], "height": 3},
        \{"name": "east porch", "corners": [[26, 14], [32, 17]], "height": 3},
        \{"name": "west wing", "corners": [[18, 17], [19, 28]], "height": 3},
        \{"name": "east wing", "corners": [[31, 17], [32, 28]], "height": 3},
        \{"name": "north wing", "corners": [[19, 27], [31, 28]], "height": 3}
      ],
      "containers": [\{"name": "red"}],
      "places": [
        \{"name": "door", "corners": [[23, 14], [26, 17]]},
        \{"name": "valve", "corners": [[5, 5], [7, 8]]}
      ],
      "parking": [\{"name": "lot", "corners": [[21, 17], [27.1, 19.5]]}],
      "dumps": [\{"name": "tip", "corners": [[34, 24], [40, 30]]}]
    }
    """)
  start = layout_file.parse(layout_header + "red,2,4,north-south", station)
  expect search(start, westerlies, 16, 1).best().spots == start.spots
}

type Crack = Int where 0 <= it <= 1200
type Recess = Int where 1 <= it <= 4

// The yard's north wing stops short of its east wing by the crack. The walker may pass under that
// wing, as if it were on stilts, so only a container can stop them.
test "no move keeps a person from crossing a courtyard, whatever way there is out of it" (
  crack: Crack,
  recess: Recess,
  seed: u64,
) {
  station = site_of("""
    \{
      "buildings": [
        \{"name": "north wing", "corners": [[11, 27], [{geometry.format_metres(31_000 - crack)}, 28]], "height": 3},
        \{"name": "hut", "corners": [[10, 8], [32, 14]], "height": 3},
        \{"name": "west porch", "corners": [[10, 14], [20, 17]], "height": 3},
        \{"name": "east porch", "corners": [[{20 + recess}, 14], [32, 17]], "height": 3},
        \{"name": "west wing", "corners": [[10, 17], [11, 28]], "height": 3},
        \{"name": "east wing", "corners": [[31, 17], [32, 28]], "height": 3}
      ],
      "containers": [\{"name": "red"}],
      "places": [\{"name": "door", "corners": [[20, 14], [{20 + recess}, 17]]}],
      "parking": [
        \{"name": "yard", "corners": [[16, 17.2], [28, 23]]},
        \{"name": "outside", "corners": [[0, 0], [9, 9]]}
      ],
      "dumps": [\{"name": "tip", "corners": [[34, 24], [40, 30]]}]
    }
    """)

  var rng = random.new(seed)
  moves = moves_from(station, [Spot { x: 0, y: 0, along: :east_west }], 200, edit rng)
  walls = station.buildings[1..].map(each => each.area)
  for move in moves {
    expect way_out.exists(station.places[0].area, walls + move.footprints(), 500)
  }

  // Open ground is always used, and so is a yard that a person can walk into.
  expect moves.any(move => move.spots[0].y < 9000)
  expect crack < 500 or moves.any(move => move.spots[0].y > 17_000)
}

test "a courtyard is used if its entrance is half a metre from corner to corner" {
  // The north wing ends at 27, 19, which is 0.4 m north of the east wing's end.
  (east_wing, is_used) = each(("27.3", true), ("27.299", false))
  station = site_of("""
    \{
      "buildings": [
        \{"name": "west", "corners": [[10, 10], [11, 20]], "height": 3},
        \{"name": "south", "corners": [[10, 10], [30, 11]], "height": 3},
        \{"name": "north", "corners": [[10, 19], [27, 20]], "height": 3},
        \{"name": "east", "corners": [[{east_wing}, 10], [30, 18.6]], "height": 3}
      ],
      "containers": [\{"name": "red"}],
      "parking": [\{"name": "yard", "corners": [[11, 11], [27, 19]]}],
      "dumps": [\{"name": "tip", "corners": [[34, 24], [40, 30]]}]
    }
    """)
  var rng = random.new(1)
  moves = moves_from(station, [Spot { x: 0, y: 0, along: :east_west }], 8, edit rng)
  expect moves.is_empty() != is_used
}

test "no move leaves a door only the way out over a dump" (seed: u64) {
  // The yard opens to the north over the dump, and to the east through a gap beside the lot.
  station = site_of("""
    \{
      "buildings": [
        \{"name": "hut", "corners": [[4, 4], [8, 18]], "height": 3},
        \{"name": "shed", "corners": [[8, 4], [18, 8]], "height": 3},
        \{"name": "store", "corners": [[14, 12], [18, 18]], "height": 3}
      ],
      "containers": [\{"name": "red"}],
      "places": [\{"name": "door", "corners": [[8, 9], [10, 11]]}],
      "parking": [\{"name": "lot", "corners": [[18, 7], [22, 13.1]]}],
      "dumps": [\{"name": "tip", "corners": [[8, 14], [14, 18]]}]
    }
    """)

  // The lot has room for the container across the gap's mouth, or a metre back from it.
  var rng = random.new(seed)
  moves = moves_from(station, [Spot { x: 30_000, y: 0, along: :east_west }], 20, edit rng)
  expect not moves.is_empty() and moves.all(move => move.spots[0].x == 19_000)
}

// The blue container has a door, and the red one is at 0, 0.
fn blue_facing(end: End, x: Int, y: Int) -> List<Spot> {
  [Spot { x: 0, y: 0, along: :east_west }, facing(end, x, y)]
}

fn doors_with_parking(corners: Str) -> Site {
  lot = "\{\"name\": \"lot\", \"corners\": {corners}}"
  site_of(with_door("").replace(`"dumps"`, "\"parking\": [{lot}], \"dumps\""))
}

test "a container is turned end for end where it stands, but only in a parking area" (seed: u64) {
  // The lot has no room for any other move, nor for a doorstep.
  station = doors_with_parking("[[10.3, 10.3], [14.3, 12.3]]")
  var rng = random.new(seed)
  moves = moves_from(station, blue_facing(:east, 10_300, 10_300), 8, edit rng)
  expect not moves.is_empty()
    and moves.all(move => move.spots == blue_facing(:west, 10_300, 10_300))

  // Here it's a millimetre outside the lot, so every move has to take it in.
  outside = moves_from(station, blue_facing(:east, 10_301, 10_300), 8, edit rng)
  expect outside.all(move => move.spots[1].x == 10_300)
}

test "a door is turned out of the lee, to save digging its doorstep" {
  station = doors_with_parking("[[10, 18], [14, 20]]")
  start = Layout(station, blue_facing(:east, 10_000, 18_000))
  expect search(start, westerlies, 8, 1).best().spots == blue_facing(:west, 10_000, 18_000)
}

test "moves face a door every way, and keep its doorstep clear and near a route" (seed: u64) {
  station = site_of(with_door(`"clear": 3, "within": 4`))
  var rng = random.new(seed)

  // Only about one legal move in a hundred faces south, so 400 may have none.
  var moves = List<Layout>()
  while not End.all.all(end => moves.any(move => move.spots[1].door == end)) {
    expect moves.size < 4000
    more = moves_from(station, blue_facing(:north, 3000, 18_000), 400, edit rng)
    expect more.size == 400
    moves.append(more)
  }

  for move in moves {
    step = doorsteps_of(move)[0].area
    solid = [station.buildings[0].area, station.dumps[0].area] + move.footprints()[..]
    expect station.terrain.grid.bounds().contains(step)
      and not solid.any(area => area.overlaps(step))
    expect way_out.exists(step, solid, 1000)
    expect station.routes[0].areas.any(piece => piece.is_within(4000, step))
  }
}
