// How `suggest --lifts` keeps within the crane's time.
import server/scenarios { read_file, run_command }
import ../fixtures { door_header, flat_heights, weather_header }
import ../main { answer_to, row, snowy_morning, with_station }

const cargo_json = """
  \{
    "places": [
      \{"name": "Main door", "corners": [[6, 6], [8, 8]]},
      \{"name": "Fuel valve", "corners": [[9, 11], [11, 13]]}
    ],
    "dumps": [\{"name": "Dump", "corners": [[0, 0], [3, 3]]}],
    "containers": [
      \{"name": "Food", "length": 4, "width": 2},
      \{"name": "Spares", "length": 4, "width": 2, "door": \{}},
      \{"name": "Waste", "length": 4, "width": 2, "door": \{}}
    ],
    "parking": [\{"name": "Yard", "corners": [[10, 1], [20, 13]]}]
  }
  """

const cargo_layout =
  door_header + "Food,15,7,east-west,\nSpares,8,5,east-west,east\nWaste,16,3,north-south,south\n"

// In 80 tries, the search moves all three containers.
fn with_cargo(scene: fn()) {
  record = weather_header + "2026-05-01 00:00,20,90,18,30"
  with_station(flat_heights(24, 14), cargo_json, record, cargo_layout, scene)
}

// Returns the rows of a saved layout that aren't in `cargo_layout`, each as its cells.
fn changed_rows(file: Str) -> List<List<Text>> {
  saved = read_file(file) else panic("it was saved")
  saved.lines()
    .filter(line => not cargo_layout.lines().has(line))
    .map(line => line.split(',').map(cell => "{cell}"))
}

test "with one lift, suggest prints and saves just one move" with scenarios {
  with_cargo(() => {
    expect answer_to("suggest s l.csv --tries 80 --lifts 1 --out o.csv") == """
      Tried 80 other layouts.

      Moves
      container  from                       to
      Spares     8, 5 east-west, door east  13, 8 north-south, door north
      Without the limit: 3 lifts, and 2.5 m³ of digging.

      Digging over the season in m³, best layout first
      place          suggested  l.csv
      Main door            2.5    3.0
      Fuel valve           1.6    0.0
      Spares door          0.0    3.7
      Waste door           0.1    0.1
      all                  4.2    6.8
      over the best        0.0    2.6

      """
    expect read_file("o.csv")
      == cargo_layout.replace("8,5,east-west,east", "13,8,north-south,north")
  })
}

test "with two lifts, suggest gives up the move that saves the least" with scenarios {
  with_cargo(() => {
    expect answer_to("suggest s l.csv --tries 80 --lifts 2") == """
      Tried 80 other layouts.

      Moves
      container  from                       to
      Food       15, 7 east-west            16, 8 east-west
      Spares     8, 5 east-west, door east  13, 8 north-south, door north
      Without the limit: 3 lifts, and 2.5 m³ of digging.

      Digging over the season in m³, best layout first
      place          suggested  l.csv
      Main door            1.5    3.0
      Fuel valve           1.6    0.0
      Spares door          0.0    3.7
      Waste door           0.1    0.1
      all                  3.2    6.8
      over the best        0.0    3.6

      """
  })
}

test "a limit that the search's layout meets changes nothing" with scenarios {
  limit = each("", " --lifts 3", " --lifts 1000")
  with_cargo(() => {
    expect answer_to("suggest s l.csv --tries 80{limit}") == """
      Tried 80 other layouts.

      Moves
      container  from                           to
      Food       15, 7 east-west                16, 8 east-west
      Spares     8, 5 east-west, door east      13, 8 north-south, door north
      Waste      16, 3 north-south, door south  17, 2 north-south, door south

      Digging over the season in m³, best layout first
      place          suggested  l.csv
      Main door            0.8    3.0
      Fuel valve           1.6    0.0
      Spares door          0.0    3.7
      Waste door           0.0    0.1
      all                  2.5    6.8
      over the best        0.0    4.3

      """
  })
}

test "each return is judged with the other containers where they then are" with scenarios {
  station = cargo_json
    .replace(`"Waste"`, `"Gas"`)
    .replace(`{"name": "Spares"`, `{"name": "Spares", "length": 4, "width": 2}, {"name": "Waste"`)
  spots = door_header
    + "Food,10,3,east-west,\nSpares,18,10,north-south,\nWaste,13,5,east-west,west\nGas,12,11,east-west,east\n"
  record = weather_header + "2026-05-01 00:00,20,70,18,30"
  with_station(flat_heights(24, 14), station, record, spots, () => {
    expect answer_to("suggest s l.csv --tries 80 --lifts 1") == """
      Tried 80 other layouts.

      Moves
      container  from                        to
      Waste      13, 5 east-west, door west  17, 3 north-south, door north
      Without the limit: 3 lifts, and 2.8 m³ of digging.

      Digging over the season in m³, best layout first
      place          suggested  l.csv
      Main door            1.4    1.4
      Fuel valve           1.9    1.9
      Waste door           0.3    3.6
      Gas door             4.5    4.5
      all                  8.1   11.4
      over the best        0.0    3.3

      """
  })
}

test "turning a container is a lift, and on a tie the first goes back" with scenarios {
  station = """
    \{
      "places": [\{"name": "Door", "corners": [[6, 1], [9, 7]]}],
      "dumps": [\{"name": "Dump", "corners": [[0, 8], [10, 10]]}],
      "containers": [
        \{"name": "Spares", "length": 2, "width": 1, "door": \{}},
        \{"name": "Food", "length": 2, "width": 1, "door": \{}}
      ],
      "parking": [
        \{"name": "North", "corners": [[4, 5], [6, 6]]},
        \{"name": "South", "corners": [[4, 2], [6, 3]]}
      ]
    }
    """
  spots = door_header + "Spares,4,5,east-west,west\nFood,4,2,east-west,west\n"
  with_station(flat_heights(10, 10), station, snowy_morning, spots, () => {
    expect answer_to("suggest s l.csv --tries 16 --lifts 1") == """
      Tried 16 other layouts.

      Moves
      container  from                       to
      Food       4, 2 east-west, door west  4, 2 east-west, door east
      Without the limit: 2 lifts, and 9.0 m³ of digging.

      Digging over the season in m³, best layout first
      place          suggested  l.csv
      Door                 9.0    9.0
      Spares door          1.0    1.0
      Food door            0.0    1.0
      all                 10.0   11.0
      over the best        0.0    1.0

      """
  })
}

test "a layout that the search kept on its way is given, if putting back leaves a worse one"
    with scenarios {
  station = """
    \{
      "places": [\{"name": "Door", "corners": [[6, 1], [9, 7]]}],
      "dumps": [\{"name": "Dump", "corners": [[0, 8], [10, 10]]}],
      "containers": [
        \{"name": "Spares", "length": 2, "width": 1, "door": \{}},
        \{"name": "Food", "length": 2, "width": 1, "door": \{}}
      ],
      "parking": [\{"name": "Yard", "corners": [[2, 2], [6, 5]]}]
    }
    """
  spots = door_header + "Spares,5,2,north-south,north\nFood,4,1,north-south,north\n"
  with_station(flat_heights(10, 10), station, snowy_morning, spots, () => {
    expect answer_to("suggest s l.csv --tries 80 --lifts 1 --out o.csv") == """
      Tried 80 other layouts.

      Moves
      container  from                          to
      Spares     5, 2 north-south, door north  2, 4 east-west, door east
      Without the limit: 2 lifts, and 9.0 m³ of digging.

      Digging over the season in m³, best layout first
      place          suggested  l.csv
      Door                 9.0    9.0
      Spares door          1.0    1.0
      Food door            0.5    1.0
      all                 10.5   11.0
      over the best        0.0    0.5

      """
    expect read_file("o.csv") == spots.replace("5,2,north-south,north", "2,4,east-west,east")
  })
}

test "if every container has to go back, suggest gives the layout of a shorter search"
    with scenarios {
  // With seed 14 the only legal return leaves more digging than the start, and the next is blocked.
  // With seed 65 the last two containers are in each other's way.
  (seed, limit, volume, tries) = each((14, 2, "2.5", 16), (65, 1, "1.1", 8))
  with_cargo(() => {
    shorter = answer_to("suggest s l.csv --tries {tries} --seed {seed} --out shorter.csv")
    expect changed_rows("shorter.csv").size == limit
    expect answer_to("suggest s l.csv --tries 80 --seed {seed} --lifts {limit} --out o.csv")
      == shorter
        .replace("Tried {tries} ", "Tried 80 ")
        .replace(
          "\n\nDigging",
          "\nWithout the limit: 3 lifts, and {volume} m³ of digging.\n\nDigging",
        )
    expect read_file("o.csv") == read_file("shorter.csv")
  })
}

test "whatever the seed, what's saved is within the limit, and is what was printed" (seed: u64)
    with scenarios {
  limit = each(1, 2)
  with_cargo(() => {
    free = answer_to("suggest s l.csv --tries 24 --seed {seed} --out free.csv")
    printed = answer_to("suggest s l.csv --tries 24 --seed {seed} --lifts {limit} --out o.csv")
    (found, kept) = (changed_rows("free.csv"), changed_rows("o.csv"))
    expect kept.size <= limit and kept.is_empty() == found.is_empty()

    // The search keeps at most one layout in each eight tries.
    expect kept.all(cells => found.has(cells)) or [8, 16].any(tries => {
      _ = answer_to("suggest s l.csv --tries {tries} --seed {seed} --out shorter.csv")
      changed_rows("shorter.csv") == kept
    })

    // Only the rows of Moves say which way a container lies.
    moves =
      printed.lines().filter(line => line.contains("east-west") or line.contains("north-south"))
    expect moves.size == kept.size
    for i, cells in kept {
      door = if cells[4] == "" { "" } else { ", door {cells[4]}" }
      expect moves[i].starts_with("{cells[0]} ")
        and moves[i].ends_with("  {cells[1]}, {cells[2]} {cells[3]}{door}")
    }

    compared = answer_to("compare s l.csv o.csv")
    for name in ["Main", "Fuel", "all", "over"] { expect row(printed, name) == row(compared, name) }
    expect row(printed, "all").last() == "6.8"

    if found.size <= limit {
      expect printed == free
    } else {
      expect printed.starts_with("{free.lines()[0]}\n")
      expect printed.contains(
        "\nWithout the limit: {found.size} lifts, and {row(free, "all")[1]} m³ of digging.\n\nDigging"
      )
    }
  })
}

test "--lifts takes only a whole number from 1 to 1000" with scenarios {
  limit = each("0", "-1", "1001", "1.5", "2.0", "two", "99999999999999999999", "")
  with_cargo(() => {
    ran = run_command("suggest s l.csv --lifts {limit}")
    expect ran.exit_code == 2 and ran.stdout == "" and ran.stderr.contains("--lifts")
  })
}
