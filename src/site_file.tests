import ./fixtures { camp, camp_json, flat_heights, site_of, with_door }

// Returns the message for the camp's file after one change.
fn complaint(text: Str, replacement: Str) -> Text {
  _ = site_of(camp_json.replace(text, replacement)) catch e { return e.message }
  "none"
}

test "a site is read in millimetres, with its defaults" {
  found = camp()
  hut = Rect { west: 20_000, south: 8000, east: 28_000, north: 14_000 }
  expect found.buildings == [Building { name: "hut", area: hut, height: 3000 }]
  expect found.containers[0] == Container { name: "red", length: 6058, width: 2438, height: 2591 }
  expect found.places[0].max_depth == 100_000 and found.places[0].cells.size == 9
  expect found.parking == [found.terrain.grid.bounds()]
}

// Returns five entries, 5 m apart from west to east. In `fields`, # is each one's number.
fn row_of(kind: Str, south: Int, fields: Str) -> Text {
  entries = List.filled_by(5, i => {
    corners = "[[{5 * i}, {south}], [{5 * i + 2}, {south + 3}]]"
    "\{\"name\": \"{kind} {i}\", \"corners\": {corners}{fields.replace("#", "{i + 1}")}}"
  })

  "\"{kind}\": [{entries.join(", ")}]"
}

fn areas_in_row(south: Int) -> List<Rect> {
  List.filled_by(5, i => {
    Rect { west: 5000 * i, south: 1000 * south, east: 5000 * i + 2000, north: 1000 * south + 3000 }
  })
}

fn rows_json() -> Text {
  lists = [
    row_of("buildings", 0, `, "height": #`),
    row_of("places", 5, `, "max_depth": 0.#`),
    row_of("dumps", 10, ""),
    row_of("parking", 15, ""),
  ]
  "\{{lists.join(", ")}}"
}

test "every entry of each list is read, with its own figures" {
  found = site_of(rows_json())
  expect found.buildings.map(each => each.area) == areas_in_row(0)
  expect found.buildings.map(each => each.height) == [1000, 2000, 3000, 4000, 5000]
  expect found.places.map(each => each.area) == areas_in_row(5)
  expect found.places.map(each => each.max_depth) == [100_000, 200_000, 300_000, 400_000, 500_000]
  expect found.dumps.map(each => each.area) == areas_in_row(10)
  expect found.parking == areas_in_row(15)
  expect found.upwind_supply == 0.5
}

test "a place is checked against every building, and a dump against every place" {
  expect site_of(rows_json().replace("[[0, 5], [2, 8]]", "[[21, 2], [23, 4]]")) fails BadInput {
    message: `"places 0" must be outside "buildings 4"`,
  }

  expect site_of(rows_json().replace("[[0, 10], [2, 13]]", "[[21, 7], [23, 9]]")) fails BadInput {
    message: `the dump "dumps 0" would bury "places 4"`,
  }
}

type Waypoint { x: Tenths, y: Tenths }
type Tenths = Int where 0 <= it <= 200
type Waypoints = List<Waypoint> where 2 <= it.size <= 6

test "a route covers every leg to its full width, but not beyond the map" (points: Waypoints) {
  listed = points.map(point => "[{F64(point.x) / 10.0}, {F64(point.y) / 10.0}]").join(", ")
  station = site_of(
    camp_json.replace(
      `"routes": [`,
      `"routes": [{"name": "road", "width": 3, "points": [` + listed + "]}, ",
    )
  )
  expect station.routes.map(each => each.name) == ["road", "track"]

  (areas, bounds) = (station.routes[0].areas, station.terrain.grid.bounds())
  expect areas.all(area => bounds.contains(area))
  for leg in 1..points.size {
    (from, to) = (points[leg - 1], points[leg])
    for tenth in 0..=10 {
      for (east, north) in [
        (-1499, 0),
        (1499, 0),
        (0, -1499),
        (0, 1499),
        (1000, 1000),
        (1000, -1000),
      ] {
        x = 100 * from.x + 10 * tenth * (to.x - from.x) + east
        y = 100 * from.y + 10 * tenth * (to.y - from.y) + north
        speck = Rect { west: x, south: y, east: x + 1, north: y + 1 }
        expect areas.any(area => area.contains(speck)) == bounds.contains(speck)
      }
    }
  }
}

// Returns a map 24 m square with one route, which has these fields.
fn site_with_road(cell_mm: Int, fields: Str) -> Site {
  side = 24_000 / cell_mm
  site_of(
    `{"routes": [{"name": "road", `
      + fields
      + `}], `
      + `"dumps": [{"name": "tip", "corners": [[23, 23], [24, 24]]}]}`,
    flat_heights(side, side, cell_mm),
  )
}

test "a route that's dug can't run between the cells' centres" {
  // The centres are at odd metres, so the long leg has none, and the short one has.
  unseen = each(
    `"points": [[2, 10], [19, 10], [19, 13]], "width": 1.5`,
    `"points": [[2, 0], [19, 0], [19, 3]], "width": 2`,
  )
  expect site_with_road(2000, unseen + `, "max_depth": 0`) fails BadInput {
    message: `"road" is narrower than a cell, so the height map needs smaller ones`,
  }

  expect site_with_road(2000, unseen) succeeds
  expect site_with_road(2000, `"points": [[2, 10], [19, 10]], "width": 2, "max_depth": 0`) succeeds
}

type RoadWidth = Int where 1 <= it <= 50  // In tenths of a metre.

test "a route is dug along its whole length, or refused as too narrow for the cells" (
  points: Waypoints,
  width: RoadWidth,
) {
  cell_mm = each(500, 1000, 2000)
  listed = points.map(point => "[{F64(point.x) / 10.0}, {F64(point.y) / 10.0}]").join(", ")
  fields = "\"points\": [{listed}], \"width\": {F64(width) / 10.0}, \"max_depth\": 0"
  station = site_with_road(cell_mm, fields) catch _ {
    expect 100 * width < cell_mm * 3 / 2  // A circle this wide always has a centre in it.
    return
  }

  columns = station.terrain.grid.columns
  for leg in 1..points.size {
    (from, to) = (points[leg - 1], points[leg])
    for twentieth in 0..=20 {
      column = (100 * from.x + 5 * twentieth * (to.x - from.x)) / cell_mm
      row = (100 * from.y + 5 * twentieth * (to.y - from.y)) / cell_mm
      expect station.routes[0].cells.any(cell => {
        (cell % columns - column).abs() <= 1 and (cell / columns - row).abs() <= 1
      })
    }
  }
}

test "any two opposite corners will do" {
  expect site_of(camp_json.replace("[20, 8], [28, 14]", "[28, 8], [20, 14]")) == camp()
}

test "a dump that reaches into a building leaves out its roof" {
  found = site_of(camp_json.replace("[34, 24], [40, 30]", "[27, 8], [29, 9]"))
  expect found.dumps[0].pile.cells == [8 * 40 + 28]
}

test "a site that can't be simulated is refused" {
  expect complaint("[28, 14]", "[40.001, 14]")
    == `"hut" is off the map, which runs from 0, 0 to 40, 30`
  expect complaint(`"blue"`, `"red"`) == `two containers are named "red"`
  expect complaint(`"width": 2`, `"width": 0.9`)
    == `"blue" is narrower than a cell, so the height map needs smaller ones`
  expect complaint(`"length": 4`, `"length": 0.9`)
    == `"blue" is narrower than a cell, so the height map needs smaller ones`
  expect complaint("[28, 14]", "[20.4, 14]")
    == `"hut" is narrower than a cell, so the height map needs smaller ones`
  expect complaint("[26, 17]", "[26, 12]") == `"door" must be outside "hut"`
  expect complaint("[26, 17]", "[26, 14.4]")
    == `"door" is narrower than a cell, so the height map needs smaller ones`
  expect complaint("[34, 24], [40, 30]", "[21, 9], [23, 11]")
    == `"tip" must cover the centre of a cell that's outdoors`
  expect complaint("[34, 24]", "[19, 21]") == `the dump "tip" would bury "track"`
  expect complaint("[0, 27]", "[-1, 27]")
    == `"track" is off the map, which runs from 0, 0 to 40, 30`
  expect complaint(`"track"`, `"door"`) == `two places or routes are named "door"`
  expect complaint("[34, 24]", "[25, 16]") == `the dump "tip" would bury "door"`
  expect complaint(`{"name": "tip", "corners": [[34, 24], [40, 30]]}`, "")
    == "there must be a dump, for the snow that's dug"
}

test "a misspelled or impossible value is refused, and not skipped" {
  expect complaint(`"places"`, `"palces"`).contains("palces")
  expect complaint(`"height": 3`, `"height": 0`)
    == `"buildings[0].height": must be over 0 and at most 1000 metres`
}

test "dig_every_hours is a whole number from 1 to 8784, and a day if it's left out" {
  expect camp().dig_every_hours == 24
  hours = each(1, 8784)
  expect site_of(
    camp_json.replace(`"dumps"`, "\"dig_every_hours\": {hours}, \"dumps\"")
  ).dig_every_hours == hours
}

test "any other dig_every_hours is refused by name" {
  value = each("0", "-1", "8785", "1.5", "24.0", "99999999999999999999", `"24"`, "null", "[]")
  expect complaint(`"dumps"`, "\"dig_every_hours\": {value}, \"dumps\"")
    .starts_with(`"dig_every_hours": `)
}

test "a dump's max_depth is from 0 to 1000 m, and 5 m if it's left out" {
  expect camp().dumps[0].pile.max_depth == 5_000_000
  metres = each(0, 1000)
  expect site_of(
    camp_json.replace(`"tip"`, "\"tip\", \"max_depth\": {metres}")
  ).dumps[0].pile.max_depth == metres * 1_000_000
  expect complaint(`"tip"`, `"tip", "max_depth": ` + each("-0.001", "1000.001"))
    == `"dumps[0].max_depth": must be from 0 to 1000 metres`
}

test "a parking area has no max_depth" {
  lot = `{"name": "lot", "corners": [[0, 0], [9, 9]], "max_depth": 5}`
  expect complaint(`"dumps"`, "\"parking\": [{lot}], \"dumps\"").starts_with(`"parking[0]": `)
}

test "dumps may touch, but not overlap by a millimetre" {
  expect site_of(rows_json().replace("[[20, 10], [22, 13]]", "[[7, 10], [10, 13]]")) succeeds
  expect site_of(
    rows_json().replace("[[20, 10], [22, 13]]", "[[6.999, 10], [10, 13]]")
  ) fails BadInput { message: `the dumps "dumps 1" and "dumps 4" overlap` }
}

test "a door is read with its own figures, or else its defaults" {
  (fields, expected) = each(
    ("", Door { clear: 2000, max_depth: 100_000, within: none }),
    (`"clear": 1, "max_depth": 0, "within": 0`, Door { clear: 1000, max_depth: 0, within: 0 }),
    (
      `"clear": 3, "max_depth": 0.4, "within": 5`,
      Door { clear: 3000, max_depth: 400_000, within: 5000 },
    ),
    (
      `"clear": 1000, "max_depth": 1000, "within": 1000`,
      Door { clear: 1_000_000, max_depth: 1_000_000_000, within: 1_000_000 },
    ),
  )
  [red, blue] = site_of(with_door(fields)).containers else panic("there are two")
  expect red.door is none and blue.door == expected
}

test "a door's figure that's out of range is refused by name" {
  (field, value) = (each("clear", "max_depth", "within"), each("-0.001", "1000.001", `"far"`))
  expect complaint(camp_json, with_door("\"{field}\": {value}"))
    .starts_with("\"containers[1].door.{field}\": ")
  expect complaint(camp_json, with_door(`"claer": 2`)).contains("claer")
}

test "a door's clear can't be less than a cell, even by default" {
  expect complaint(camp_json, with_door(`"clear": 0.999`))
    == "the door of \"blue\" needs `clear` to be at least a cell, which is 1 m"

  coarse = flat_heights(20, 15, cell_mm: 2001)
  expect site_of(with_door("").replace(`"width": 2`, `"width": 3`), coarse) fails BadInput {
    message: "the door of \"blue\" needs `clear` to be at least a cell, which is 2.001 m",
  }
}

test "a door can only be within reach of a route if the site has one" {
  track = `{"name": "track", "points": [[0, 27], [12, 27], [18, 21]], "width": 3}`
  expect site_of(with_door("").replace(track, "")) succeeds
  expect site_of(with_door(`"within": 1000`).replace(track, "")) fails BadInput {
    message: "the door of \"blue\" has `within`, but there's no route",
  }
}

test "no place or route may have a doorstep's name" {
  name = each(`"name": "door"`, `"name": "track"`)
  expect site_of(with_door("").replace(name, `"name": "red door"`)) succeeds
  expect site_of(with_door("").replace(name, `"name": "blue door"`)) fails BadInput {
    message: `a place or a route is named "blue door", as the door of "blue" is`,
  }
}
