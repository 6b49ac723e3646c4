// What `suggest` prints and saves, with no limit on lifts.
import server/scenarios { CommandResult, read_file, run_command, write_file }
import ../fixtures { door_header, flat_heights, good_layout, layout_header, weather_header }
import ../main {
  answer_to, door_and_dump, empty_layout, row, snowy_morning, still_snow, with_camp, with_station,
}

test "suggest saves a layout that needs the digging that it promised" with scenarios {
  with_camp(() => {
    suggested = run_command("suggest camp bad.csv --tries 8 --out new.csv")
    expect suggested.exit_code == 0
      and suggested.stdout.starts_with("Tried 8 other layouts.\n\nMoves\n")
    expect row(suggested.stdout, "red")[..4] == ["red", "20,", "14", "north-south"]
    expect row(suggested.stdout, "place") == ["place", "suggested", "bad.csv"]
    expect row(run_command("compare camp bad.csv new.csv").stdout, "all")
      == row(suggested.stdout, "all")
  })
}

test "a seed repeats its suggestion, and another seed tries other moves" with scenarios {
  with_camp(() => {
    first = run_command("suggest camp bad.csv --tries 8")
    expect run_command("suggest camp bad.csv --tries 8 --seed 1") == first
    expect row(run_command("suggest camp bad.csv --tries 8 --seed 2").stdout, "red")
      != row(first.stdout, "red")
  })
}

test "suggest turns a door to share a place's digging, and saves which way it faces"
    with scenarios {
  station = """
    \{
      "places": [\{"name": "Door", "corners": [[6, 3], [9, 6]]}],
      "dumps": [\{"name": "Dump", "corners": [[0, 8], [10, 10]]}],
      "containers": [\{"name": "Food", "length": 2, "width": 1, "door": \{}}],
      "parking": [\{"name": "Yard", "corners": [[4, 4], [6, 5]]}]
    }
    """
  spots = door_header + "Food,4,4,east-west,west\n"
  with_station(flat_heights(10, 10), station, snowy_morning, spots, () => {
    expect run_command("suggest s l.csv --tries 1 --out o.csv") == CommandResult {
      stdout: """
        Tried 1 other layout.

        Moves
        container  from                       to
        Food       4, 4 east-west, door west  4, 4 east-west, door east

        Digging over the season in m³, best layout first
        place          suggested  l.csv
        Door                 4.5    4.5
        Food door            0.0    1.0
        all                  4.5    5.5
        over the best        0.0    1.0

        """,
      stderr: "1 of 1 tried: down to 4.5 m³\n",
    }

    expect read_file("o.csv") == door_header + "Food,4,4,east-west,east\n"
  })
}

test "suggest says so when it finds nothing better" with scenarios {
  with_camp(() => {
    write_file("camp/weather.csv", still_snow)
    expect run_command("suggest camp good.csv --tries 1 -o new.csv").stdout
      .starts_with("Tried 1 other layout.\n\nNone was better")
    expect read_file("new.csv") == good_layout
  })
}

fn box_and_yard(corners: Str) -> Text {
  door_and_dump(
    `"containers": [{"name": "Box"}], "parking": [{"name": "Yard", "corners": ` + corners + "}],"
  )
}

test "suggest says so when it had nothing to compare the layout with" with scenarios {
  station = box_and_yard("[[7, 0], [9, 2]]")
  spots = layout_header + "Box,0,3,east-west"
  with_station(flat_heights(10, 10), station, snowy_morning, spots, () => {
    expect run_command("suggest s l.csv") == CommandResult {
      stdout: """
        Tried 0 other layouts.

        No legal move was found. Check the parking areas.

        Digging over the season in m³, best layout first
        place          l.csv  suggested
        Door             5.0        5.0
        all              5.0        5.0
        over the best    0.0        0.0

        """,
    }
  })
}

test "suggest finds no move if the only parking is in a courtyard with a gate of 0.4 m"
    with scenarios {
  station = """
    \{
      "buildings": [
        \{"name": "South", "corners": [[8, 2], [20, 3]], "height": 3},
        \{"name": "West", "corners": [[8, 3], [9, 14]], "height": 3},
        \{"name": "East", "corners": [[19, 3], [20, 13]], "height": 3},
        \{"name": "North", "corners": [[9, 13], [18.6, 14]], "height": 3}
      ],
      "places": [\{"name": "Door", "corners": [[0, 0], [5, 2]]}],
      "dumps": [\{"name": "Dump", "corners": [[0, 12], [6, 16]]}],
      "containers": [\{"name": "Box"}],
      "parking": [\{"name": "Court", "corners": [[9, 3], [19, 13]]}]
    }
    """
  spots = layout_header + "Box,0,5,east-west"
  with_station(flat_heights(20, 16), station, snowy_morning, spots, () => {
    expect answer_to("suggest s l.csv") == """
      Tried 0 other layouts.

      No legal move was found. Check the parking areas.

      Digging over the season in m³, best layout first
      place          l.csv  suggested
      Door             5.0        5.0
      all              5.0        5.0
      over the best    0.0        0.0

      """
  })
}

type Edge = Int where 0 <= it <= 10

// The yard may be too small, or lie on the door or the dump. In still air, no move saves anything.
test "suggest only advises leaving the containers if it tried another layout" (
  east: Edge,
  north: Edge,
) with scenarios {
  (station, spots) = each(
    (box_and_yard("[[0, 0], [{east}, {north}]]"), layout_header + "Box,0,3,east-west"),
    (box_and_yard("[[0, 0], [10, 10]]"), layout_header + "Box,0,3,east-west"),
    (door_and_dump(""), empty_layout),
  )
  record = weather_header + "2026-05-01 00:00,1,90,3,60"
  with_station(flat_heights(10, 10), station, record, spots, () => {
    lines =
      run_command("suggest s l.csv --tries 2 --out new.csv").stdout.lines().map(line => "{line}")
    if lines[0] == "Tried 0 other layouts." {
      expect lines[2] == "No legal move was found. Check the parking areas."
    } else {
      expect lines[2] == "None was better, so leave the containers where they are."
    }

    expect read_file("new.csv") is some(saved) and saved.trim() == spots.trim()
  })
}
