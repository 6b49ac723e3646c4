// The helpers that run the real main on a simulated machine, and tests of how it treats its files.
// The tests in end_to_end/ use them too, and have a file for each subject.
import server/scenarios { CommandResult, read_file, run_command, write_file }
import ./fixtures {
  bad_layout, camp_heights, camp_json, door_header, flat_heights, good_layout, layout_header,
  weather_header, westerlies,
}

pub fn with_camp(scene: fn()) {
  scenarios.run(main, autostart: false, scene: () => {
    write_file("camp/heights.asc", camp_heights)
    write_file("camp/site.json", camp_json)
    write_file("camp/weather.csv", westerlies)
    write_file("bad.csv", bad_layout)
    write_file("good.csv", good_layout)
    scene()
  })
}

// With no wind, every figure can be worked out by hand: the map is 1200 m², and the door 9 m².
pub const still_snow = weather_header + "2026-05-01 00:00,7,0,0,30\n2026-06-01 12:00,2,45,3,10\n"

// Writes the three files of the station s, and its layout l.csv.
pub fn with_station(heights: Str, site_json: Str, record: Str, spots: Str, scene: fn()) {
  scenarios.run(main, autostart: false, scene: () => {
    write_file("s/heights.asc", heights)
    write_file("s/site.json", site_json)
    write_file("s/weather.csv", record)
    write_file("l.csv", spots)
    scene()
  })
}

// The door is 10 m², so each centimetre that's dug from it is 0.1 m³.
pub fn door_and_dump(more_fields: Str) -> Text {
  """
    \{
      {more_fields}
      "places": [\{"name": "Door", "corners": [[0, 0], [5, 2]]}],
      "dumps": [\{"name": "Dump", "corners": [[0, 6], [10, 10]]}]
    }
    """
}

// 60 cm of snow falls, and the wind is too light to move it.
pub const snowy_morning = weather_header + "2026-05-01 00:00,10,90,3,60"

// For a station with no containers, or a test that writes several layouts of its own.
pub const empty_layout = layout_header

// Returns what a command that has to succeed prints.
pub fn answer_to(command: Str) -> Text {
  ran = run_command(command)
  expect ran.exit_code == 0
  ran.stdout
}

// Returns the words of the first line that starts with this one.
pub fn row(text: Str, first_word: Str) -> List<Text> {
  line = text.lines().first_where(each => each.starts_with("{first_word} ")) else return []
  var words = List<Text>()
  for word in line.words() { words.push(word) }
  words
}

test "suggest saves a layout that needs the digging that it promised" with scenarios {
  with_camp(() => {
    suggested = run_command("suggest camp bad.csv --tries 8 --out new.csv")
    expect suggested.exit_code == 0
      and suggested.stdout.starts_with("Tried 8 other layouts.\n\nMoves\n")
    expect row(suggested.stdout, "red")[..4] == ["red", "20,", "14", "north-south"]
    expect row(suggested.stdout, "place") == ["place", "suggested", "bad.csv"]
    expect row(run_command("compare camp bad.csv new.csv").stdout, "all")
      == row(suggested.stdout, "all")
  })
}

test "a seed repeats its suggestion, and another seed tries other moves" with scenarios {
  with_camp(() => {
    first = run_command("suggest camp bad.csv --tries 8")
    expect run_command("suggest camp bad.csv --tries 8 --seed 1") == first
    expect row(run_command("suggest camp bad.csv --tries 8 --seed 2").stdout, "red")
      != row(first.stdout, "red")
  })
}

test "suggest says so when it finds nothing better" with scenarios {
  with_camp(() => {
    write_file("camp/weather.csv", still_snow)
    expect run_command("suggest camp good.csv --tries 1 -o new.csv").stdout
      .starts_with("Tried 1 other layout.\n\nNone was better")
    expect read_file("new.csv") == good_layout
  })
}

test "suggest won't save over an input" with scenarios {
  file = each("./bad.csv", "camp/heights.asc", "camp/site.json", "camp/weather.csv")
  with_camp(() => {
    expect run_command("suggest camp bad.csv -o {file}") == CommandResult {
      exit_code: 1,
      stderr: "snowdrift: {file}: --out would replace one of the inputs\n",
    }
  })
}

test "a mistake is reported with its file" with scenarios {
  with_camp(() => {
    write_file("blocked.csv", good_layout.replace("32,4", "24,15"))
    expect run_command("run camp blocked.csv")
      == CommandResult { exit_code: 1, stderr: "snowdrift: blocked.csv: \"red\" blocks \"door\"\n" }
    expect run_command("run camp lost.csv")
      == CommandResult { exit_code: 2, stderr: "snowdrift: \"lost.csv\": no such file or folder\n" }
    expect run_command("run camp").exit_code == 2

    write_file("camp/heights.asc", "")
    expect run_command("run camp good.csv") == CommandResult {
      exit_code: 1,
      stderr: "snowdrift: camp/heights.asc: the header has no ncols\n",
    }
  })
}

fn box_and_yard(corners: Str) -> Text {
  door_and_dump(
    `"containers": [{"name": "Box"}], "parking": [{"name": "Yard", "corners": ` + corners + "}],"
  )
}

test "suggest says so when it had nothing to compare the layout with" with scenarios {
  station = box_and_yard("[[7, 0], [9, 2]]")
  spots = layout_header + "Box,0,3,east-west"
  with_station(flat_heights(10, 10), station, snowy_morning, spots, () => {
    expect run_command("suggest s l.csv") == CommandResult {
      stdout: """
        Tried 0 other layouts.

        No legal move was found. Check the parking areas.

        Digging over the season in m³, best layout first
        place          l.csv  suggested
        Door             5.0        5.0
        all              5.0        5.0
        over the best    0.0        0.0

        """,
    }
  })
}

type Edge = Int where 0 <= it <= 10

// The yard may be too small, or lie on the door or the dump. In still air, no move saves anything.
test "suggest only advises leaving the containers if it tried another layout" (
  east: Edge,
  north: Edge,
) with scenarios {
  (station, spots) = each(
    (box_and_yard("[[0, 0], [{east}, {north}]]"), layout_header + "Box,0,3,east-west"),
    (box_and_yard("[[0, 0], [10, 10]]"), layout_header + "Box,0,3,east-west"),
    (door_and_dump(""), empty_layout),
  )
  record = weather_header + "2026-05-01 00:00,1,90,3,60"
  with_station(flat_heights(10, 10), station, record, spots, () => {
    lines =
      run_command("suggest s l.csv --tries 2 --out new.csv").stdout.lines().map(line => "{line}")
    if lines[0] == "Tried 0 other layouts." {
      expect lines[2] == "No legal move was found. Check the parking areas."
    } else {
      expect lines[2] == "None was better, so leave the containers where they are."
    }

    expect read_file("new.csv") is some(saved) and saved.trim() == spots.trim()
  })
}

test "suggest turns a door to share a place's digging, and saves which way it faces"
    with scenarios {
  station = """
    \{
      "places": [\{"name": "Door", "corners": [[6, 3], [9, 6]]}],
      "dumps": [\{"name": "Dump", "corners": [[0, 8], [10, 10]]}],
      "containers": [\{"name": "Food", "length": 2, "width": 1, "door": \{}}],
      "parking": [\{"name": "Yard", "corners": [[4, 4], [6, 5]]}]
    }
    """
  spots = door_header + "Food,4,4,east-west,west\n"
  with_station(flat_heights(10, 10), station, snowy_morning, spots, () => {
    expect run_command("suggest s l.csv --tries 1 --out o.csv") == CommandResult {
      stdout: """
        Tried 1 other layout.

        Moves
        container  from                       to
        Food       4, 4 east-west, door west  4, 4 east-west, door east

        Digging over the season in m³, best layout first
        place          suggested  l.csv
        Door                 4.5    4.5
        Food door            0.0    1.0
        all                  4.5    5.5
        over the best        0.0    1.0

        """,
      stderr: "1 of 1 tried: down to 4.5 m³\n",
    }

    expect read_file("o.csv") == door_header + "Food,4,4,east-west,east\n"
  })
}

const cargo_json = """
  \{
    "places": [
      \{"name": "Main door", "corners": [[6, 6], [8, 8]]},
      \{"name": "Fuel valve", "corners": [[9, 11], [11, 13]]}
    ],
    "dumps": [\{"name": "Dump", "corners": [[0, 0], [3, 3]]}],
    "containers": [
      \{"name": "Food", "length": 4, "width": 2},
      \{"name": "Spares", "length": 4, "width": 2, "door": \{}},
      \{"name": "Waste", "length": 4, "width": 2, "door": \{}}
    ],
    "parking": [\{"name": "Yard", "corners": [[10, 1], [20, 13]]}]
  }
  """

const cargo_layout =
  door_header + "Food,15,7,east-west,\nSpares,8,5,east-west,east\nWaste,16,3,north-south,south\n"

// In 80 tries, the search moves all three containers.
fn with_cargo(scene: fn()) {
  record = weather_header + "2026-05-01 00:00,20,90,18,30"
  with_station(flat_heights(24, 14), cargo_json, record, cargo_layout, scene)
}

test "with one lift, suggest prints and saves just one move" with scenarios {
  with_cargo(() => {
    expect answer_to("suggest s l.csv --tries 80 --lifts 1 --out o.csv") == """
      Tried 80 other layouts.

      Moves
      container  from                       to
      Spares     8, 5 east-west, door east  13, 8 north-south, door north
      Without the limit: 3 lifts, and 2.5 m³ of digging.

      Digging over the season in m³, best layout first
      place          suggested  l.csv
      Main door            2.5    3.0
      Fuel valve           1.6    0.0
      Spares door          0.0    3.7
      Waste door           0.1    0.1
      all                  4.2    6.8
      over the best        0.0    2.6

      """
    expect read_file("o.csv")
      == cargo_layout.replace("8,5,east-west,east", "13,8,north-south,north")
  })
}

test "with two lifts, suggest gives up the move that saves the least" with scenarios {
  with_cargo(() => {
    expect answer_to("suggest s l.csv --tries 80 --lifts 2") == """
      Tried 80 other layouts.

      Moves
      container  from                       to
      Food       15, 7 east-west            16, 8 east-west
      Spares     8, 5 east-west, door east  13, 8 north-south, door north
      Without the limit: 3 lifts, and 2.5 m³ of digging.

      Digging over the season in m³, best layout first
      place          suggested  l.csv
      Main door            1.5    3.0
      Fuel valve           1.6    0.0
      Spares door          0.0    3.7
      Waste door           0.1    0.1
      all                  3.2    6.8
      over the best        0.0    3.6

      """
  })
}

test "a limit that the search's layout meets changes nothing" with scenarios {
  limit = each("", " --lifts 3", " --lifts 1000")
  with_cargo(() => {
    expect answer_to("suggest s l.csv --tries 80{limit}") == """
      Tried 80 other layouts.

      Moves
      container  from                           to
      Food       15, 7 east-west                16, 8 east-west
      Spares     8, 5 east-west, door east      13, 8 north-south, door north
      Waste      16, 3 north-south, door south  17, 2 north-south, door south

      Digging over the season in m³, best layout first
      place          suggested  l.csv
      Main door            0.8    3.0
      Fuel valve           1.6    0.0
      Spares door          0.0    3.7
      Waste door           0.0    0.1
      all                  2.5    6.8
      over the best        0.0    4.3

      """
  })
}

test "each return is judged with the other containers where they then are" with scenarios {
  station = cargo_json
    .replace(`"Waste"`, `"Gas"`)
    .replace(`{"name": "Spares"`, `{"name": "Spares", "length": 4, "width": 2}, {"name": "Waste"`)
  spots = door_header
    + "Food,10,3,east-west,\nSpares,18,10,north-south,\nWaste,13,5,east-west,west\nGas,12,11,east-west,east\n"
  record = weather_header + "2026-05-01 00:00,20,70,18,30"
  with_station(flat_heights(24, 14), station, record, spots, () => {
    expect answer_to("suggest s l.csv --tries 80 --lifts 1") == """
      Tried 80 other layouts.

      Moves
      container  from                        to
      Waste      13, 5 east-west, door west  17, 3 north-south, door north
      Without the limit: 3 lifts, and 2.8 m³ of digging.

      Digging over the season in m³, best layout first
      place          suggested  l.csv
      Main door            1.4    1.4
      Fuel valve           1.9    1.9
      Waste door           0.3    3.6
      Gas door             4.5    4.5
      all                  8.1   11.4
      over the best        0.0    3.3

      """
  })
}

test "turning a container is a lift, and on a tie the first goes back" with scenarios {
  station = """
    \{
      "places": [\{"name": "Door", "corners": [[6, 1], [9, 7]]}],
      "dumps": [\{"name": "Dump", "corners": [[0, 8], [10, 10]]}],
      "containers": [
        \{"name": "Spares", "length": 2, "width": 1, "door": \{}},
        \{"name": "Food", "length": 2, "width": 1, "door": \{}}
      ],
      "parking": [
        \{"name": "North", "corners": [[4, 5], [6, 6]]},
        \{"name": "South", "corners": [[4, 2], [6, 3]]}
      ]
    }
    """
  spots = door_header + "Spares,4,5,east-west,west\nFood,4,2,east-west,west\n"
  with_station(flat_heights(10, 10), station, snowy_morning, spots, () => {
    expect answer_to("suggest s l.csv --tries 16 --lifts 1") == """
      Tried 16 other layouts.

      Moves
      container  from                       to
      Food       4, 2 east-west, door west  4, 2 east-west, door east
      Without the limit: 2 lifts, and 9.0 m³ of digging.

      Digging over the season in m³, best layout first
      place          suggested  l.csv
      Door                 9.0    9.0
      Spares door          1.0    1.0
      Food door            0.0    1.0
      all                 10.0   11.0
      over the best        0.0    1.0

      """
  })
}

test "a layout that the search kept on its way is given, if putting back leaves a worse one"
    with scenarios {
  station = """
    \{
      "places": [\{"name": "Door", "corners": [[6, 1], [9, 7]]}],
      "dumps": [\{"name": "Dump", "corners": [[0, 8], [10, 10]]}],
      "containers": [
        \{"name": "Spares", "length": 2, "width": 1, "door": \{}},
        \{"name": "Food", "length": 2, "width": 1, "door": \{}}
      ],
      "parking": [\{"name": "Yard", "corners": [[2, 2], [6, 5]]}]
    }
    """
  spots = door_header + "Spares,5,2,north-south,north\nFood,4,1,north-south,north\n"
  with_station(flat_heights(10, 10), station, snowy_morning, spots, () => {
    expect answer_to("suggest s l.csv --tries 80 --lifts 1 --out o.csv") == """
      Tried 80 other layouts.

      Moves
      container  from                          to
      Spares     5, 2 north-south, door north  2, 4 east-west, door east
      Without the limit: 2 lifts, and 9.0 m³ of digging.

      Digging over the season in m³, best layout first
      place          suggested  l.csv
      Door                 9.0    9.0
      Spares door          1.0    1.0
      Food door            0.5    1.0
      all                 10.5   11.0
      over the best        0.0    0.5

      """
    expect read_file("o.csv") == spots.replace("5,2,north-south,north", "2,4,east-west,east")
  })
}

test "if every container has to go back, suggest gives the layout of a shorter search"
    with scenarios {
  // With seed 14 the only legal return leaves more digging than the start, and the next is blocked.
  // With seed 65 the last two containers are in each other's way.
  (seed, limit, volume, tries) = each((14, 2, "2.5", 16), (65, 1, "1.1", 8))
  with_cargo(() => {
    shorter = answer_to("suggest s l.csv --tries {tries} --seed {seed} --out shorter.csv")
    expect changed_rows("shorter.csv").size == limit
    expect answer_to("suggest s l.csv --tries 80 --seed {seed} --lifts {limit} --out o.csv")
      == shorter
        .replace("Tried {tries} ", "Tried 80 ")
        .replace(
          "\n\nDigging",
          "\nWithout the limit: 3 lifts, and {volume} m³ of digging.\n\nDigging",
        )
    expect read_file("o.csv") == read_file("shorter.csv")
  })
}

// Returns the rows of a saved layout that aren't in `cargo_layout`, each as its cells.
fn changed_rows(file: Str) -> List<List<Text>> {
  saved = read_file(file) else panic("it was saved")
  saved.lines()
    .filter(line => not cargo_layout.lines().has(line))
    .map(line => line.split(',').map(cell => "{cell}"))
}

test "whatever the seed, what's saved is within the limit, and is what was printed" (seed: u64)
    with scenarios {
  limit = each(1, 2)
  with_cargo(() => {
    free = answer_to("suggest s l.csv --tries 24 --seed {seed} --out free.csv")
    printed = answer_to("suggest s l.csv --tries 24 --seed {seed} --lifts {limit} --out o.csv")
    (found, kept) = (changed_rows("free.csv"), changed_rows("o.csv"))
    expect kept.size <= limit and kept.is_empty() == found.is_empty()

    // The search keeps at most one layout in each eight tries.
    expect kept.all(cells => found.has(cells)) or [8, 16].any(tries => {
      _ = answer_to("suggest s l.csv --tries {tries} --seed {seed} --out shorter.csv")
      changed_rows("shorter.csv") == kept
    })

    // Only the rows of Moves say which way a container lies.
    moves =
      printed.lines().filter(line => line.contains("east-west") or line.contains("north-south"))
    expect moves.size == kept.size
    for i, cells in kept {
      door = if cells[4] == "" { "" } else { ", door {cells[4]}" }
      expect moves[i].starts_with("{cells[0]} ")
        and moves[i].ends_with("  {cells[1]}, {cells[2]} {cells[3]}{door}")
    }

    compared = answer_to("compare s l.csv o.csv")
    for name in ["Main", "Fuel", "all", "over"] { expect row(printed, name) == row(compared, name) }
    expect row(printed, "all").last() == "6.8"

    if found.size <= limit {
      expect printed == free
    } else {
      expect printed.starts_with("{free.lines()[0]}\n")
      expect printed.contains(
        "\nWithout the limit: {found.size} lifts, and {row(free, "all")[1]} m³ of digging.\n\nDigging"
      )
    }
  })
}

test "--lifts takes only a whole number from 1 to 1000" with scenarios {
  limit = each("0", "-1", "1001", "1.5", "2.0", "two", "99999999999999999999", "")
  with_cargo(() => {
    ran = run_command("suggest s l.csv --lifts {limit}")
    expect ran.exit_code == 2 and ran.stdout == "" and ran.stderr.contains("--lifts")
  })
}

type Input = heights | site | layout | weather
type Typo = u8 where it < 128

// Changes one byte of one file, or cuts the file short there.
test "a damaged file is refused or simulated, and never causes a panic" (
  input: Input,
  position: u16,
  typo: Typo?,
) {
  (site_json, spots) = each(
    ("{camp_json}", "{bad_layout}"),
    (
      fixtures.with_door(`"clear": 3, "max_depth": 0.2, "within": 30`),
      door_header + "red,20,14,north-south,\nblue,30,1,east-west,west\n",
    ),
  )
  var texts: List<Text> = [
    camp_heights,
    site_json,
    spots,
    weather_header + "2026-05-01 00:00,2,70,18,2",
  ]
  var bytes = copy texts[Int(input)].bytes
  index = Int(position) % bytes.size
  if typo is some(byte) { bytes[index] = byte } else { bytes.truncate(index) }
  texts[Int(input)] = bytes.into_text() else panic("it's all ASCII")

  station = site_file.parse(texts[1], terrain.parse(texts[0])) catch _ { return }
  chosen = layout_file.parse(texts[2], station) catch _ { return }
  storms = weather.parse(texts[3]) catch _ { return }
  expect season.total_digging(chosen, storms) >= 0
}
