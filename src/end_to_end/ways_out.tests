// The ways out that containers have to leave from a marked place.
import server/scenarios { CommandResult, run_command, write_file }
import ../fixtures { flat_heights, layout_header }
import ../main { answer_to, empty_layout, snowy_morning, with_station }

// The door's yard opens to the north over the dump, and to the east through a gap by the store.
const yard_json = """
  \{
    "buildings": [
      \{"name": "Hut", "corners": [[4, 4], [8, 18]], "height": 3},
      \{"name": "Shed", "corners": [[8, 4], [18, 8]], "height": 3},
      \{"name": "Store", "corners": [[14, 12], [18, 18]], "height": 3}
    ],
    "places": [\{"name": "Door", "corners": [[8, 9], [10, 11]]}],
    "dumps": [\{"name": "Dump", "corners": [[8, 14], [14, 18]]}],
    "containers": [\{"name": "Box"}]
  }
  """

test "a container may not leave a door only the way out over a dump" with scenarios {
  spots = layout_header + "Box,18.999,7,north-south"
  with_station(flat_heights(24, 20), yard_json, snowy_morning, spots, () => {
    expect run_command(each("compare s l.csv", "run s l.csv", "suggest s l.csv")) == CommandResult {
      exit_code: 1,
      stderr: "snowdrift: l.csv: the containers leave no way out from \"Door\"\n",
    }
  })
}

test "a container may stand a metre from the only way out that crosses no dump" with scenarios {
  spots = layout_header + "Box,19,7,north-south"
  with_station(flat_heights(24, 20), yard_json, snowy_morning, spots, () => {
    expect run_command("compare s l.csv") == CommandResult {
      stdout: """
        Digging over the season in m³, best layout first
        place          l.csv
        Door             2.0
        all              2.0
        over the best    0.0

        """,
    }
  })
}

// The yard's north wall ends at 27, 19, and its east side is open.
const walled_json = """
  \{
    "buildings": [
      \{"name": "West", "corners": [[10, 10], [11, 20]], "height": 3},
      \{"name": "South", "corners": [[10, 10], [30, 11]], "height": 3},
      \{"name": "North", "corners": [[10, 19], [27, 20]], "height": 3}
    ],
    "places": [\{"name": "Door", "corners": [[11, 14], [13, 16]]}],
    "dumps": [\{"name": "Dump", "corners": [[0, 0], [4, 4]]}],
    "containers": [\{"name": "Box", "length": 7.1}]
  }
  """

test "a slanting gate of 1.06 m doesn't let a container leave 0.7 m" with scenarios {
  east_wall = `{"name": "East", "corners": [[27.75, 10], [30, 18.25]], "height": 3}, `
  station =
    walled_json.replace(`"buildings": [`, `"buildings": [` + east_wall).replace("7.1", "7.3")
  spots = layout_header + "Box,14,11,north-south"
  with_station(flat_heights(40, 30), station, snowy_morning, spots, () => {
    expect run_command("compare s l.csv") == CommandResult {
      exit_code: 1,
      stderr: "snowdrift: l.csv: the containers leave no way out from \"Door\"\n",
    }
  })
}

test "a container may leave 1.27 m, or just a metre, from corner to corner" with scenarios {
  with_station(flat_heights(40, 30), walled_json, snowy_morning, empty_layout, () => {
    write_file("a.csv", layout_header + "Box,27.9,11,north-south\n")
    write_file("b.csv", layout_header + "Box,27.6,11.1,north-south\n")
    expect answer_to("compare s a.csv b.csv") == """
      Digging over the season in m³, best layout first
      place          a.csv  b.csv
      Door             2.0    2.0
      all              2.0    2.0
      over the best    0.0    0.0

      """
  })
}

// The door is at the end of a passage 0.95 m wide, whose mouth is at 8 m north.
const passage_json = """
  \{
    "buildings": [
      \{"name": "Hut", "corners": [[2, 2], [12, 5]], "height": 3},
      \{"name": "West wing", "corners": [[2, 5], [6, 8]], "height": 3},
      \{"name": "East wing", "corners": [[6.95, 5], [12, 8]], "height": 3}
    ],
    "places": [\{"name": "Door", "corners": [[6, 5], [6.95, 7]]}],
    "dumps": [\{"name": "Dump", "corners": [[13, 0], [16, 4]]}],
    "containers": [\{"name": "Box"}]
  }
  """

test "a container may leave 0.9 m at the mouth of a passage that's 0.95 m wide" with scenarios {
  spots = layout_header + "Box,4,8.9,east-west"
  with_station(flat_heights(16, 14), passage_json, snowy_morning, spots, () => {
    expect answer_to("compare s l.csv") == """
      Digging over the season in m³, best layout first
      place          l.csv
      Door             1.0
      all              1.0
      over the best    0.0

      """
  })
}

test "a container may not leave a millimetre less at the mouth of that passage" with scenarios {
  spots = layout_header + "Box,4,8.899,east-west"
  with_station(flat_heights(16, 14), passage_json, snowy_morning, spots, () => {
    expect run_command("compare s l.csv") == CommandResult {
      exit_code: 1,
      stderr: "snowdrift: l.csv: the containers leave no way out from \"Door\"\n",
    }
  })
}
