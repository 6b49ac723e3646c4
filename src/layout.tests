import ./fixtures { camp_json, site_of }

const door = `{"name": "door", "corners": [[23, 14], [26, 17]]}`

fn with_third_container() -> Text {
  camp_json.replace(`"height": 2}`, `"height": 2}, {"name": "green"}`)
}

// Three containers make a porch round the hut's door, with a gap between two of them.
fn porch(gap: Int) -> List<Spot> {
  [
    Spot { x: 20_562, y: 14_000, along: :north_south },
    Spot { x: 26_000, y: 14_000, along: :north_south },
    Spot { x: 23_000 + gap, y: 18_000, along: :east_west },
  ]
}

test "containers may not wall a door in" {
  station = site_of(with_third_container())
  expect Layout(station, porch(1000)).spots == porch(1000)
  expect Layout(station, porch(999)) fails BadInput {
    message: `the containers leave no way out from "door"`,
  }
}

test "every place needs a way out, wherever it comes in the site's list" {
  var places: List<Text> = [
    `{"name": "valve", "corners": [[2, 2], [3, 3]]}`,
    `{"name": "hatch", "corners": [[28, 9], [30, 11]]}`,
  ]
  places.insert(each(0..=2), door)
  station = site_of(with_third_container().replace(door, places.join(", ")))
  expect Layout(station, porch(1000)).spots == porch(1000)
  expect Layout(station, porch(999)) fails BadInput {
    message: `the containers leave no way out from "door"`,
  }
}

test "a door in a courtyard isn't blamed on the containers" {
  station = site_of(
    camp_json.replace(
      `"height": 3}`,
      """
        "height": 3},
        \{"name": "west wing", "corners": [[20, 14], [22, 22]], "height": 3},
        \{"name": "east wing", "corners": [[27, 14], [29, 22]], "height": 3},
        \{"name": "north wing", "corners": [[20, 20], [29, 22]], "height": 3}
        """,
    )
  )
  spots = [Spot { x: 0, y: 0, along: :east_west }, Spot { x: 0, y: 5000, along: :east_west }]
  expect Layout(station, copy spots[..]).spots == spots
}

test "a door down a passage that's under a metre wide can't be walled in either" {
  // The passage runs north between two wings of the hut, and is 0.9 m wide.
  station = site_of(
    camp_json
      .replace("[[23, 14], [26, 17]]", "[[23, 14], [23.9, 15]]")
      .replace(
        `"height": 3}`,
        """
          "height": 3},
          \{"name": "west wing", "corners": [[20, 14], [23, 16]], "height": 3},
          \{"name": "east wing", "corners": [[23.9, 14], [28, 16]], "height": 3}
          """,
      )
  )

  red = Spot { x: 0, y: 0, along: :east_west }
  expect Layout(station, [red, Spot { x: 22_000, y: 16_900, along: :east_west }]) succeeds
  expect Layout(station, [
    red,
    Spot { x: 22_000, y: each(16_000, 16_899), along: :east_west },
  ]) fails BadInput { message: `the containers leave no way out from "door"` }
}

test "a door down a passage that's under half a metre wide can't be walled in" {
  // The passage is 0.45 m wide.
  station = site_of(
    camp_json
      .replace("[[23, 14], [26, 17]]", "[[23.2, 14], [23.65, 15]]")
      .replace(
        `"height": 3}`,
        """
          "height": 3},
          \{"name": "west wing", "corners": [[20, 14], [23.2, 16]], "height": 3},
          \{"name": "east wing", "corners": [[23.65, 14], [28, 16]], "height": 3}
          """,
      )
  )

  red = Spot { x: 0, y: 0, along: :east_west }
  expect Layout(station, [red, Spot { x: 22_000, y: 16_400, along: :east_west }]) succeeds
  expect Layout(station, [
    red,
    Spot { x: 22_000, y: each(16_000, 16_399), along: :east_west },
  ]) fails BadInput { message: `the containers leave no way out from "door"` }
}

// The door is at the end of a passage 3 m wide, which runs north. A dump lies across the passage,
// all but a gap at its east side.
fn passage_with_dump(gap: Int) -> Site {
  east = geometry.format_metres(26_000 - gap)
  site_of(
    camp_json
      .replace("[[34, 24], [40, 30]]", "[[23, 18], [{east}, 20]]")
      .replace(
        `"height": 3}`,
        """
          "height": 3},
          \{"name": "west wing", "corners": [[20, 14], [23, 20]], "height": 3},
          \{"name": "east wing", "corners": [[26, 14], [28, 20]], "height": 3}
          """,
      )
  )
}

// The blue container, which is 4 m long and 2 m wide, stands here, and the red one is far away.
fn blue_at(x: Int, y: Int) -> List<Spot> {
  [Spot { x: 0, y: 0, along: :east_west }, Spot { x, y, along: :east_west }]
}

test "the way out beside a dump is kept as wide as the dump leaves it, up to a metre" {
  (gap, needed) = each((1500, 1000), (1000, 1000), (650, 600), (50, 1))
  station = passage_with_dump(gap)

  // The container leaves over a metre of the passage's mouth free, but only behind the dump.
  expect Layout(station, blue_at(24_400, 20_000 + needed)) succeeds
  expect Layout(station, blue_at(24_400, 20_000 + needed - 1)) fails BadInput {
    message: `the containers leave no way out from "door"`,
  }
}

test "a way over a dump is still kept a metre wide, if there's no other or it's narrower" {
  station = passage_with_dump(each(0, 650))
  expect Layout(station, blue_at(22_500, 21_000)) succeeds
  expect Layout(station, blue_at(22_500, 20_999)) fails BadInput {
    message: `the containers leave no way out from "door"`,
  }
}
