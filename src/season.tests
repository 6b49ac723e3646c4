import ./fixtures {
  Bearing, bad_layout, camp, camp_json, facing, flat_heights, good_layout, layout_header, site_of,
  weather_header, westerlies,
}
import ./geometry { format_metres }
import ./layout_file
import ./spot { End, Spot }

fn aftermaths_of(layout_text: Str, record: Str) -> List<Aftermath> {
  run(layout_file.parse(layout_text, camp()), weather.parse(record), (_, _) => {})
}

fn door_digging(layout_text: Str, record: Str) -> Effort {
  digging_by_job(layout_file.parse(layout_text, camp()), weather.parse(record))[0]
}

test "one badly parked container buries the door" {
  // The storms bring 12 m³ to each metre of the container, and the door has the first 3 m of its
  // lee.
  expect 5_000_000 < door_digging(bad_layout, westerlies) < 15_000_000
  expect door_digging(good_layout, westerlies) < 500_000
}

test "snow that falls in still air lies where it fell, and is dug by the depth" {
  [first, second] = aftermaths_of(
    good_layout,
    weather_header + "2026-05-01 00:00,7,0,0,25\n2026-06-01 00:00,1,0,0,5",
  ) else panic("there are two storms")
  expect first.diggings == [[9 * 150_000]] and second.diggings == [[9 * 50_000]]
  expect second.balance
    == Balance { fallen: 360_000_000, blown_in: 0, lying: 360_000_000, airborne: 0, carried_off: 0 }
}

test "snow that has had a week to harden stays through a gale that would have stripped it" {
  snowfall = weather_header + "2026-05-01 00:00,1,0,0,10\n"
  fresh = aftermaths_of(good_layout, snowfall + "2026-05-01 01:00,4,90,25,0")
  hardened = aftermaths_of(good_layout, snowfall + "2026-05-08 01:00,4,90,25,0")
  expect hardened[1].balance.lying > fresh[0].balance.lying + 60_000_000
}

test "an hourly log and a summary of it give the same season" {
  var hourly = copy weather_header
  for hour in 0..6 { hourly.add("2026-05-01 0{hour}:00,1,250,20,1\n") }
  expect aftermaths_of(bad_layout, hourly)
    == aftermaths_of(bad_layout, weather_header + "2026-05-01 00:00,6,250,20,6")
}

test "a roof is level on sloping ground" {
  terrain = Terrain {
    grid: terrain.Grid { columns: 3, rows: 1, cell_mm: 1000 },
    heights: [1.0, 2.0, 3.0],
    header: "",
  }

  var ground = copy terrain.heights
  raise(edit ground, terrain, Rect { west: 0, south: 0, east: 2000, north: 1000 }, 2500)
  expect ground == [4.5, 4.5, 3.0]
}

test "each building and container stands at its own height, on the highest ground under it" {
  // The ground rises by 1 m to each cell east, and by 100 m to each cell north.
  var heights = "ncols 6\nnrows 4\ncellsize 1\n"
  for row in reverse 0..4 {
    for column in 0..6 { heights.add("{100 * row + column} ") }
  }

  station = site_of(
    """
      \{
        "buildings": [
          \{"name": "tower", "corners": [[1, 3], [2, 4]], "height": 9},
          \{"name": "hall", "corners": [[0, 3], [3, 4]], "height": 4}
        ],
        "containers": [
          \{"name": "low", "length": 2, "width": 1, "height": 0.5},
          \{"name": "tall", "length": 3, "width": 1, "height": 2.25}
        ],
        "dumps": [\{"name": "tip", "corners": [[5, 3], [6, 4]]}]
      }
      """,
    heights,
  )
  parked = layout_file.parse(layout_header + "tall,4,0,north-south\nlow,1,1,east-west", station)
  expect ground_of(parked).chunks(6).map(row => row.map(height => "{height}").join(" ")) == [
    "0 1 2 3 206.25 5",
    "100 102.5 102.5 103 206.25 105",
    "200 201 202 203 206.25 205",
    "306 310 306 303 304 305",
  ]
}

test "snow hardens at one pace during a storm, in a lull and between storms" {
  // Each record ends 48 hours after it starts. A trace of snow keeps a row from counting as calm.
  later = each(
    "2026-05-01 01:00,47,0,0,0.0001",
    "2026-05-01 11:00,37,0,0,0.0001",
    "2026-05-02 23:00,1,0,0,0.0001",
  )
  storms = weather.parse(weather_header + "2026-05-01 00:00,1,0,0,10\n" + later)
  var hard = 0
  _ = run(layout_file.parse(good_layout, camp()), storms, (_, snow) => { hard = snow.hard[0] })

  // That's 1 - 1/e of the 10 cm, less up to a micrometre of rounding in each hour.
  expect 63_212 - 48 <= hard <= 63_212
}

test "the wind brings in the share of its load that the site says" {
  supply = each(0.0, 0.2, 0.5, 1.0)
  station = site_of(camp_json.replace(`"dumps"`, "\"upwind_supply\": {supply}, \"dumps\""))
  storms = weather.parse(weather_header + "2026-05-01 00:00,1,270,20,0")
  blown_in = run(layout_file.parse(good_layout, station), storms, (_, _) => {})[0].balance.blown_in

  // A full load is 1.3 m³ for each metre of the map's breadth, which is 30 m from due west and up
  // to 36.5 m as the wind wanders. Eddies along the sides add up to 8 m.
  expect supply * 1.3 * 30.0 <= F64(blown_in) * 1e-6 <= supply * 1.3 * 44.5
}

// Lets a cloud of snow go at the west edge of open ground, in a wind that's recorded as due west.
// Returns how many degrees to the north of due east its trail leaves the map.
fn trail_bearing(station: Site, start: Moment) -> F64 {
  var snow = Snow(40 * 30)
  snow.carry(none, 15 * 40, 1_000_000_000_000)
  period = Period { start, hours: 1, wind: Wind { from: 270.0, speed: 20.0 }, snowfall: 0 }
  weather_through(edit snow, station, station.terrain.heights, period, 0)

  trail = List.filled_by(30, row => snow.air[row * 40 + 39])
  north = F64(List.filled_by(30, row => (row - 15) * trail[row]).sum()) / F64(trail.sum())
  north.atan2(39.0).to_degrees()
}

test "the wind wanders evenly, up to 10° to each side of the record" {
  station = camp()
  start = Moment.from_seconds(each(1_777_593_600, -86_400))
  bearings = List.filled_by(100, hour => trail_bearing(station, start + 1h * hour))

  // The trail keeps to whole cells, and one of those is 1.5° at the far edge.
  expect bearings.all(bearing => bearing.abs() < 11.5)
  for low in [-10.0, -5.0, 0.0, 5.0] {
    expect 15 <= bearings.count(bearing => low <= bearing < low + 5.0) <= 35
  }
}

test "every layout meets the same wind" {
  // How much blows in depends on the wind's direction in each hour.
  expect aftermaths_of(bad_layout, westerlies).map(each => each.balance.blown_in)
    == aftermaths_of(good_layout, westerlies).map(each => each.balance.blown_in)
}

type Speed = Int where 0 <= it <= 95
type Spells = List<(Bearing, Speed, u8)> where it.size <= 4

test "in any weather, the snow that's counted as fallen is what the record says" (spells: Spells) {
  var record = weather_header + "2026-05-01 00:00,1,0,0,1\n", centimetres = 1
  for day, (from, speed, snowfall) in spells {
    record.add("2026-06-0{day + 1} 00:00,1,{from},{speed},{snowfall}\n")
    centimetres += snowfall
  }

  last = aftermaths_of(bad_layout, record).last() else panic("there's a storm")
  expect last.balance.fallen == centimetres * 10_000 * 40 * 30
}

test "each place is charged for its own digging, and the total is of them all" {
  station = site_of(
    camp_json
      .replace(`"places": [`, `"places": [{"name": "valve", "corners": [[2, 2], [4, 3]]}, `)
      .replace(`[[0, 27], [12, 27], [18, 21]]`, `[[3, 26], [5, 26]]`)
      .replace(`"width": 3`, `"width": 2, "max_depth": 0.27`)
  )
  parked = layout_file.parse(good_layout, station)
  storms = weather.parse(weather_header + "2026-05-01 00:00,7,0,0,25\n2026-06-01 00:00,1,0,0,5")

  // The valve has 2 cells, the door 9 and the track 8.
  expect run(parked, storms, (_, _) => {}).map(each => each.diggings)
    == [[[2 * 150_000, 9 * 150_000, 0]], [[2 * 50_000, 9 * 50_000, 8 * 30_000]]]
  expect digging_by_job(parked, storms) == [400_000, 1_800_000, 240_000]
  expect total_digging(parked, storms) == 2_440_000
}

test "a slanting road needs as much digging as a straight one of its size" {
  // Each is 4 m wide, and 25 m long between its points. Its ends add at most 4 m to that.
  end = each("[30, 5]", "[29, 12]", "[25, 20]", "[20, 25]")
  station = site_of("""
    \{
      "routes": [\{"name": "road", "points": [[5, 5], {end}], "width": 4, "max_depth": 0}],
      "dumps": [\{"name": "tip", "corners": [[34, 24], [40, 30]]}]
    }
    """)
  storms = weather.parse(weather_header + "2026-05-01 00:00,1,0,0,100")
  cubic_metres = Int(total_digging(Layout(station, []), storms)) / 1_000_000
  expect (cubic_metres - 4 * 29).abs() <= 6
}

test "the balance is taken with snow still in the air, which lands before the map is drawn" {
  var mapped = Snow(0).balance()
  storms = weather.parse(weather_header + "2026-05-01 00:00,2,270,20,0")
  [gale] = run(layout_file.parse(good_layout, camp()), storms, (_, snow) => {
    mapped = snow.balance()
  }) else panic("there's one storm")

  books = gale.balance
  expect books.airborne > 0
  expect mapped == Balance { ..books, lying: books.lying + books.airborne, airborne: 0 }
}

test "a calm hour is the same, whether it's recorded or left out" {
  // A trace of snow keeps the calm hour in the storm. It adds a micrometre to each of 1200 cells.
  (before, after) = ("2026-05-01 00:00,2,270,20,0\n", "2026-05-01 03:00,1,0,0,0.0001\n")
  left_out = aftermaths_of(good_layout, weather_header + before + after)[0].balance
  recorded = aftermaths_of(
    good_layout,
    weather_header + before + "2026-05-01 02:00,1,0,7,0.0001\n" + after,
  )[0].balance
  expect recorded
    == Balance { ..left_out, fallen: left_out.fallen + 1200, lying: left_out.lying + 1200 }
  expect recorded.airborne == 0
}

test "what's airborne lands in a lull, and begins to harden" {
  // The north-west corner is open ground, where no snow is dropped while the wind blows.
  storms =
    weather.parse(weather_header + "2026-05-01 00:00,1,270,25,0\n2026-05-01 12:00,1,270,25,0")
  var hard = 0
  _ = run(layout_file.parse(good_layout, camp()), storms, (_, snow) => {
    hard = snow.hard[25 * 40 + 5]
  })

  expect storms.size == 1 and hard > 0
}

test "a digging during a storm leaves the airborne snow in the air" {
  // There's nothing to dig, so the crew's rounds make no difference at all.
  storms = weather.parse(weather_header + "2026-05-01 00:00,4,270,20,0")
  [hourly, daily] = [1, 24].map(hours => {
    station = site_of("""
      \{"dig_every_hours": {hours}, "dumps": [\{"name": "tip", "corners": [[0, 0], [1, 1]]}]}
      """)
    run(Layout(station, []), storms, (_, _) => {})[0]
  }) else panic("there are two")

  expect hourly.diggings.size == 4 and daily.diggings.size == 1
  expect hourly.balance == daily.balance
}

test "the wait for a digging starts again at one that finds nothing to dig" {
  // The door is first over its 10 cm in the 25th hour, and then waits until the 48th.
  record = weather_header + "2026-05-01 00:00,24,0,0,10\n2026-05-02 00:00,30,0,0,30"
  expect aftermaths_of(good_layout, record)[0].diggings == [[0], [9 * 240_000], [9 * 60_000]]
}

// These are in millimetres.
type CellSide = Int where 250 <= it <= 2000
type Surplus = Int where 0 <= it <= 3000

// A container's size and position, as how much each is over the least that it can be.
type Sizes { length: Surplus, width: Surplus, clear: Surplus }
type Stance { east: Surplus, north: Surplus, end: End }

test "in even snow, a doorstep needs its area times the depth dug, wherever it stands" (
  cell_mm: CellSide,
  sizes: Sizes,
  stances: (Stance, Stance),
  centimetres: u8,
) {
  (length, width, clear) = (cell_mm + sizes.length, cell_mm + sizes.width, cell_mm + sizes.clear)
  (side, cell) = (20_000 / cell_mm, format_metres(cell_mm))
  station = site_of(
    """
      \{
        "containers": [\{
          "name": "box",
          "length": {format_metres(length)},
          "width": {format_metres(width)},
          "door": \{"clear": {format_metres(clear)}}
        }],
        "dumps": [\{"name": "tip", "corners": [[0, 0], [{cell}, {cell}]]}]
      }
      """,
    flat_heights(side, side, cell_mm),
  )

  // There are two diggings, which leave 10 cm.
  storms = weather.parse(weather_header + "2026-05-01 00:00,31,0,0,{Int(centimetres) + 10}")
  needs = [stances.0, stances.1].map(at => {
    spot = facing(at.end, 5000 + at.east, 5000 + at.north)
    total_digging(Layout(station, [spot]), storms)
  })

  // A need is in whole micrometres on one cell.
  by_hand = Effort(width * clear * Int(centimetres) * 10_000 / (cell_mm * cell_mm))
  expect needs == [by_hand, by_hand]
}

type Margin = Int where 0 <= it <= 9

// The wind is `from` a side or a corner of a map that's 30 m square, and the margins are added
// along the sides that it leaves by. The container has a place on every side.
fn digging_with_margins(from: Int, east_west: Int, north_south: Int, day: Int) -> List<Effort> {
  (columns, rows) = (30 + east_west, 30 + north_south)
  x = if 0 < from < 180 { east_west } else { 0 }
  y = if 90 < from < 270 { 0 } else { north_south }
  station = site_of(
    """
      \{
        "containers": [\{"name": "box", "length": 4, "width": 2}],
        "places": [
          \{"name": "west", "corners": [[{x + 11}, {y + 12}], [{x + 13}, {y + 18}]], "max_depth": 0},
          \{"name": "east", "corners": [[{x + 17}, {y + 12}], [{x + 19}, {y + 18}]], "max_depth": 0},
          \{"name": "south", "corners": [[{x + 13}, {y + 12}], [{x + 17}, {y + 14}]], "max_depth": 0},
          \{"name": "north", "corners": [[{x + 13}, {y + 16}], [{x + 17}, {y + 18}]], "max_depth": 0}
        ],
        "dumps": [\{"name": "tip", "corners": [[{x}, {y}], [{x + 1}, {y + 1}]]}]
      }
      """,
    flat_heights(columns, rows),
  )
  spot = Spot { x: 1000 * (x + 13), y: 1000 * (y + 14), along: :east_west }
  storms = weather.parse(weather_header + "2026-05-{day + 10} 00:00,3,{from},18,3")
  digging_by_job(Layout(station, [spot]), storms)
}

test "level, empty ground that's far downwind changes no digging" (
  from: Bearing,
  margins: (Margin, Margin),
  day: Margin,
) {
  // Within 10° of an axis, the wandering wind may enter by either of the sides along it.
  east_west = if 10 <= from % 180 <= 170 { margins.0 } else { 0 }
  north_south = if 80 < from % 180 < 100 { 0 } else { margins.1 }
  needs = digging_with_margins(from, 0, 0, day)
  expect needs.sum() > 0
  expect digging_with_margins(from, east_west, north_south, day) == needs
}
