import ./fixtures { camp_json, facing, site_of, with_door }
import ./layout { Layout }

const door = `{"name": "door", "corners": [[23, 14], [26, 17]]}`

fn with_third_container() -> Text {
  camp_json.replace(`"height": 2}`, `"height": 2}, {"name": "green"}`)
}

// Three containers make a porch round the hut's door, with a gap between two of them.
fn porch(gap: Int) -> List<Spot> {
  [
    Spot { x: 20_562, y: 14_000, along: :north_south },
    Spot { x: 26_000, y: 14_000, along: :north_south },
    Spot { x: 23_000 + gap, y: 18_000, along: :east_west },
  ]
}

test "containers may not wall a door in" {
  station = site_of(with_third_container())
  expect Layout(station, porch(1000)).spots == porch(1000)
  expect Layout(station, porch(999)) fails BadInput {
    message: `the containers leave no way out from "door"`,
  }
}

test "every place needs a way out, wherever it comes in the site's list" {
  var places: List<Text> = [
    `{"name": "valve", "corners": [[2, 2], [3, 3]]}`,
    `{"name": "hatch", "corners": [[28, 9], [30, 11]]}`,
  ]
  places.insert(each(0..=2), door)
  station = site_of(with_third_container().replace(door, places.join(", ")))
  expect Layout(station, porch(1000)).spots == porch(1000)
  expect Layout(station, porch(999)) fails BadInput {
    message: `the containers leave no way out from "door"`,
  }
}

test "a door in a courtyard isn't blamed on the containers" {
  station = site_of(
    camp_json.replace(
      `"height": 3}`,
      """
        "height": 3},
        \{"name": "west wing", "corners": [[20, 14], [22, 22]], "height": 3},
        \{"name": "east wing", "corners": [[27, 14], [29, 22]], "height": 3},
        \{"name": "north wing", "corners": [[20, 20], [29, 22]], "height": 3}
        """,
    )
  )
  spots = [Spot { x: 0, y: 0, along: :east_west }, Spot { x: 0, y: 5000, along: :east_west }]
  expect Layout(station, copy spots[..]).spots == spots
}

test "a door down a passage that's under a metre wide can't be walled in either" {
  // The passage runs north between two wings of the hut, and is 0.9 m wide.
  station = site_of(
    camp_json
      .replace("[[23, 14], [26, 17]]", "[[23, 14], [23.9, 15]]")
      .replace(
        `"height": 3}`,
        """
          "height": 3},
          \{"name": "west wing", "corners": [[20, 14], [23, 16]], "height": 3},
          \{"name": "east wing", "corners": [[23.9, 14], [28, 16]], "height": 3}
          """,
      )
  )

  red = Spot { x: 0, y: 0, along: :east_west }
  expect Layout(station, [red, Spot { x: 22_000, y: 16_900, along: :east_west }]) succeeds
  expect Layout(station, [
    red,
    Spot { x: 22_000, y: each(16_000, 16_899), along: :east_west },
  ]) fails BadInput { message: `the containers leave no way out from "door"` }
}

test "a door down a passage that's under half a metre wide can't be walled in" {
  // The passage is 0.45 m wide.
  station = site_of(
    camp_json
      .replace("[[23, 14], [26, 17]]", "[[23.2, 14], [23.65, 15]]")
      .replace(
        `"height": 3}`,
        """
          "height": 3},
          \{"name": "west wing", "corners": [[20, 14], [23.2, 16]], "height": 3},
          \{"name": "east wing", "corners": [[23.65, 14], [28, 16]], "height": 3}
          """,
      )
  )

  red = Spot { x: 0, y: 0, along: :east_west }
  expect Layout(station, [red, Spot { x: 22_000, y: 16_400, along: :east_west }]) succeeds
  expect Layout(station, [
    red,
    Spot { x: 22_000, y: each(16_000, 16_399), along: :east_west },
  ]) fails BadInput { message: `the containers leave no way out from "door"` }
}

// The door is at the end of a passage 3 m wide, which runs north. A dump lies across the passage,
// all but a gap at its east side.
fn passage_with_dump(gap: Int) -> Site {
  east = geometry.format_metres(26_000 - gap)
  site_of(
    camp_json
      .replace("[[34, 24], [40, 30]]", "[[23, 18], [{east}, 20]]")
      .replace(
        `"height": 3}`,
        """
          "height": 3},
          \{"name": "west wing", "corners": [[20, 14], [23, 20]], "height": 3},
          \{"name": "east wing", "corners": [[26, 14], [28, 20]], "height": 3}
          """,
      )
  )
}

// The blue container, which is 4 m long and 2 m wide, stands here, and the red one is far away.
fn blue_at(x: Int, y: Int) -> List<Spot> {
  [Spot { x: 0, y: 0, along: :east_west }, Spot { x, y, along: :east_west }]
}

test "the way out beside a dump is kept as wide as the dump leaves it, up to a metre" {
  (gap, needed) = each((1500, 1000), (1000, 1000), (650, 600), (50, 1))
  station = passage_with_dump(gap)

  // The container leaves over a metre of the passage's mouth free, but only behind the dump.
  expect Layout(station, blue_at(24_400, 20_000 + needed)) succeeds
  expect Layout(station, blue_at(24_400, 20_000 + needed - 1)) fails BadInput {
    message: `the containers leave no way out from "door"`,
  }
}

test "a way over a dump is still kept a metre wide, if there's no other or it's narrower" {
  station = passage_with_dump(each(0, 650))
  expect Layout(station, blue_at(22_500, 21_000)) succeeds
  expect Layout(station, blue_at(22_500, 20_999)) fails BadInput {
    message: `the containers leave no way out from "door"`,
  }
}

// The blue container, which has a door, stands here, and the red one is at 0, 0.
fn complaint(site_json: Str, blue: Spot) -> Text {
  station = site_of(site_json)
  _ = Layout(station, [Spot { x: 0, y: 0, along: :east_west }, blue]) catch e { return e.message }
  "none"
}

test "a doorstep may touch anything, but not overlap it by a millimetre" {
  (touching, over, reason) = each(
    (facing(:east, 34_000, 0), facing(:east, 34_001, 0), "is off the map"),
    (facing(:west, 2000, 10_000), facing(:west, 1999, 10_000), "is off the map"),
    (facing(:north, 30_000, 24_000), facing(:north, 30_000, 24_001), "is off the map"),
    (facing(:south, 30_000, 2000), facing(:south, 30_000, 1999), "is off the map"),
    (facing(:east, 14_000, 9000), facing(:east, 14_001, 9000), `overlaps the building "hut"`),
    (facing(:north, 35_000, 18_000), facing(:north, 35_000, 18_001), `overlaps the dump "tip"`),
    (facing(:west, 8058, 0), facing(:west, 8057, 0), `is blocked by "red"`),
  )
  expect complaint(with_door(""), touching) == "none"
  expect complaint(with_door(""), over) == "the doorstep of \"blue\" {reason}"
}

test "a doorstep may overlap a place, a route or another doorstep" {
  expect complaint(with_door(""), each(facing(:west, 26_000, 15_000), facing(:north, 3000, 21_500)))
    == "none"

  station = site_of(with_door("").replace(`"red"`, `"red", "door": {}`))
  expect Layout(station, [facing(:east, 0, 0), facing(:west, 8058, 0)]) succeeds
}

// The doorstep is in a recess, between the hut and two wings. The blue container stands in its
// mouth, against the west wing, and leaves a gap between itself and whatever is to its east.
test "a doorstep needs a full metre to get out by, whatever narrows the way" {
  wing = `{"name": "wing", "height": 3, "corners": `
  recess =
    with_door("").replace(`"buildings": [`, `"buildings": [` + wing + "[[18, 2], [20, 8]]}, ")
  narrowed = each(
    recess.replace(`"buildings": [`, `"buildings": [` + wing + "[[EDGE, 2], [26, 8]]}, "),
    recess.replace("[[34, 24], [40, 30]]", "[[EDGE, 2], [26, 8]]"),
  )
  blue = facing(:north, 20_000, 2000)
  refusal = `the doorstep of "blue" has no way out that's a metre wide and crosses no dump`
  expect complaint(narrowed.replace("EDGE", "23"), blue) == "none"
  expect complaint(narrowed.replace("EDGE", each("22.999", "22")), blue) == refusal

  station = site_of(recess)
  expect Layout(station, [Spot { x: 23_000, y: 1942, along: :north_south }, blue]) succeeds
  expect Layout(station, [Spot { x: 22_999, y: 1942, along: :north_south }, blue]) fails BadInput {
    message: refusal,
  }
}

test "a doorstep's way out is measured from corner to corner" {
  // The container stands against a wing, and the gap is from its north-east corner to the hut's
  // south-west one, which is 0.6 m to the east and 0.8 m to the north.
  station = with_door("").replace(
    `"buildings": [`,
    """
      "buildings": [
        \{"name": "west wing", "corners": [[15.4, 1], [17.4, 14]], "height": 3},
        \{"name": "north wing", "corners": [[15.4, 12], [20, 14]], "height": 3},
      """,
  )
  expect complaint(station, facing(:north, 17_400, 3200)) == "none"
  expect complaint(station, facing(:north, 17_400, 3201))
    == `the doorstep of "blue" has no way out that's a metre wide and crosses no dump`
}

// The camp has a second route, which is 2 m wide and isn't dug.
fn with_road(points: Str, within: Str) -> Text {
  road = "\{\"name\": \"road\", \"points\": {points}, \"width\": 2}"
  with_door("\"within\": {within}").replace(`"width": 3}`, "\"width\": 3}, {road}")
}

test "a doorstep may be just `within` from any route, in a straight line through anything" {
  // The road's ground is from 10, 10 to 19, 12. The hut is between it and the last of these.
  (within, near, far) = each(
    ("0", facing(:north, 12_000, 4000), facing(:north, 12_000, 3999)),
    ("5", facing(:east, 1000, 4000), facing(:east, 999, 4000)),
    ("5", facing(:west, 21_000, 3000), facing(:west, 21_001, 3000)),
    ("10", facing(:west, 31_000, 10_000), facing(:west, 31_001, 10_000)),
  )
  station = with_road("[[11, 11], [18, 11]]", within)
  expect complaint(station, near) == "none"
  expect complaint(station, far) == "the doorstep of \"blue\" is over {within} m from any route"
}

test "the part of a route that's under a building isn't near anything" {
  // The road runs into the hut's west wall, at 20, and the doorstep is against its east wall.
  blue = facing(:west, 30_000, 10_000)
  expect complaint(with_road("[[11, 11], [26, 11]]", "8"), blue) == "none"
  expect complaint(with_road("[[11, 11], [26, 11]]", "7.999"), blue)
    == `the doorstep of "blue" is over 7.999 m from any route`
}

test "a slanting route is measured from its edge, and not from the box round it" {
  // The doorstep's corner, at 12, 20, is 4.95 m from the track's middle and 3.45 m from its edge.
  // The track's steps may stick out by 7.5 cm.
  blue = facing(:east, 6000, 18_000)
  expect complaint(with_door(`"within": 3.45`), blue) == "none"
  expect complaint(with_door(`"within": 3.37`), blue)
    == `the doorstep of "blue" is over 3.37 m from any route`
}
