// The helpers that run the real main on a simulated machine, and tests of how it treats its files.
// The tests in end_to_end/ use them too, and have a file for each subject.
import server/scenarios { CommandResult, read_file, run_command, write_file }
import ./fixtures {
  bad_layout, camp_heights, camp_json, flat_heights, good_layout, layout_header, weather_header,
  westerlies,
}

pub fn with_camp(scene: fn()) {
  scenarios.run(main, autostart: false, scene: () => {
    write_file("camp/heights.asc", camp_heights)
    write_file("camp/site.json", camp_json)
    write_file("camp/weather.csv", westerlies)
    write_file("bad.csv", bad_layout)
    write_file("good.csv", good_layout)
    scene()
  })
}

// With no wind, every figure can be worked out by hand: the map is 1200 m², and the door 9 m².
pub const still_snow = weather_header + "2026-05-01 00:00,7,0,0,30\n2026-06-01 12:00,2,45,3,10\n"

// Writes the three files of the station s, and its layout l.csv.
pub fn with_station(heights: Str, site_json: Str, record: Str, spots: Str, scene: fn()) {
  scenarios.run(main, autostart: false, scene: () => {
    write_file("s/heights.asc", heights)
    write_file("s/site.json", site_json)
    write_file("s/weather.csv", record)
    write_file("l.csv", spots)
    scene()
  })
}

// The door is 10 m², so each centimetre that's dug from it is 0.1 m³.
pub fn door_and_dump(more_fields: Str) -> Text {
  """
    \{
      {more_fields}
      "places": [\{"name": "Door", "corners": [[0, 0], [5, 2]]}],
      "dumps": [\{"name": "Dump", "corners": [[0, 6], [10, 10]]}]
    }
    """
}

// 60 cm of snow falls, and the wind is too light to move it.
pub const snowy_morning = weather_header + "2026-05-01 00:00,10,90,3,60"

// For a station with no containers, or a test that writes several layouts of its own.
pub const empty_layout = layout_header

// Returns what a command that has to succeed prints.
pub fn answer_to(command: Str) -> Text {
  ran = run_command(command)
  expect ran.exit_code == 0
  ran.stdout
}

// Returns the words of the first line that starts with this one.
pub fn row(text: Str, first_word: Str) -> List<Text> {
  line = text.lines().first_where(each => each.starts_with("{first_word} ")) else return []
  var words = List<Text>()
  for word in line.words() { words.push(word) }
  words
}

test "suggest won't save over an input" with scenarios {
  file = each("./bad.csv", "camp/heights.asc", "camp/site.json", "camp/weather.csv")
  with_camp(() => {
    expect run_command("suggest camp bad.csv -o {file}") == CommandResult {
      exit_code: 1,
      stderr: "snowdrift: {file}: --out would replace one of the inputs\n",
    }
  })
}

test "a layout that --out would have replaced is left as it was" with scenarios {
  station = door_and_dump(`"containers": [{"name": "Box"}],`)
  spots = layout_header + "Box,0,3,east-west\n"
  with_station(flat_heights(10, 10), station, snowy_morning, spots, () => {
    expect run_command("suggest s l.csv --out ./l.csv") == CommandResult {
      exit_code: 1,
      stderr: "snowdrift: ./l.csv: --out would replace one of the inputs\n",
    }

    expect read_file("l.csv") == spots
  })
}

test "a mistake is reported with its file" with scenarios {
  with_camp(() => {
    write_file("blocked.csv", good_layout.replace("32,4", "24,15"))
    expect run_command("run camp blocked.csv")
      == CommandResult { exit_code: 1, stderr: "snowdrift: blocked.csv: \"red\" blocks \"door\"\n" }
    expect run_command("run camp lost.csv")
      == CommandResult { exit_code: 2, stderr: "snowdrift: \"lost.csv\": no such file or folder\n" }
    expect run_command("run camp").exit_code == 2

    write_file("camp/heights.asc", "")
    expect run_command("run camp good.csv") == CommandResult {
      exit_code: 1,
      stderr: "snowdrift: camp/heights.asc: the header has no ncols\n",
    }
  })
}

test "a gap in the height map is refused, with its line" with scenarios {
  level = "0 0 0 0 0 0 0 0 0 0\n"
  heights = "ncols 10\nnrows 10\nxllcorner 0\nyllcorner 0\ncellsize 1\n"
    + level.repeat(6)
    + "0 0 0 0 0 0 0 -9999 0 0\n"
    + level.repeat(3)
  station = door_and_dump(`"containers": [{"name": "Box"}],`)
  with_station(heights, station, snowy_morning, layout_header + "Box,0,3,east-west", () => {
    expect run_command("run s l.csv") == CommandResult {
      exit_code: 1,
      stderr: "snowdrift: s/heights.asc: line 12: -9999 is a gap, and every cell needs a height\n",
    }
  })
}
