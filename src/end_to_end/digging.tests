// When the crew digs, and how much.
import time
import server/scenarios { CommandResult, read_file, run_command }
import ../fixtures { flat_heights, weather_header }
import ../main { answer_to, door_and_dump, empty_layout, row, snowy_morning, with_station }
import ../terrain

test "the crew digs each day of a long storm, which still has one map" with scenarios {
  record = weather_header + "2026-05-01 00:00,60,90,3,60"
  with_station(flat_heights(10, 10), door_and_dump(""), record, empty_layout, () => {
    expect run_command("run s l.csv --maps m") == CommandResult {
      stdout: """
        Storms
        storm             start  hours  peak m/s  from  snowfall cm  dug m³
        1      2026-05-01 00:00     60       3.0   90°         60.0     5.0

        All snow so far, as each storm ends, in m³
        storm  fallen  + blown in  = lying  + airborne  + carried off
        1        60.0         0.0     60.0         0.0            0.0

        Digging
        place  times  most m³  total m³
        Door       3      2.4       5.0
        all        3      2.4       5.0

        """,
    }

    // The door has the 10 cm that was left after 48 hours, and the 12 cm that fell since.
    expect terrain.parse(read_file("m/storm-01.asc") else "").heights[0] == 0.22
    expect read_file("m/storm-02.asc") is none
  })
}

test "a lull counts towards the next digging, which waits for the storm to resume" with scenarios {
  record = weather_header + "2026-05-01 00:00,6,90,3,18\n2026-05-01 17:00,12,90,2,24"
  station = door_and_dump(`"dig_every_hours": 10,`)
  with_station(flat_heights(10, 10), station, record, empty_layout, () => {
    expect run_command("run s l.csv --maps m") == CommandResult {
      stdout: """
        Storms
        storm             start  hours  peak m/s  from  snowfall cm  dug m³
        1      2026-05-01 00:00     29       3.0   90°         42.0     3.2

        All snow so far, as each storm ends, in m³
        storm  fallen  + blown in  = lying  + airborne  + carried off
        1        42.0         0.0     42.0         0.0            0.0

        Digging
        place  times  most m³  total m³
        Door       3      2.0       3.2
        all        3      2.0       3.2

        """,
    }
  })
}

test "a door in a hut's lee fills again after each digging in a gale" with scenarios {
  station = """
    \{
      "buildings": [\{"name": "Hut", "corners": [[12, 2], [16, 10]], "height": 3}],
      "places": [\{"name": "Door", "corners": [[9, 5], [12, 7]]}],
      "dumps": [\{"name": "Dump", "corners": [[0, 0], [5, 12]]}]
    }
    """
  record = weather_header + "2026-05-01 00:00,96,90,18,8"
  with_station(flat_heights(20, 12), station, record, empty_layout, () => {
    expect run_command("run s l.csv --maps m") == CommandResult {
      stdout: """
        Storms
        storm             start  hours  peak m/s  from  snowfall cm  dug m³
        1      2026-05-01 00:00     96      18.0   90°          8.0    23.9

        All snow so far, as each storm ends, in m³
        storm  fallen  + blown in  = lying  + airborne  + carried off
        1        19.2       730.4    213.6         0.0          535.9

        Digging
        place  times  most m³  total m³
        Door       4      7.0      23.9
        all        4      7.0      23.9

        """,
    }
  })
}

// Steady snow in still air, after a pause. With no snow, it's a calm that's in the record.
type Spell { pause_half_hours: Few, hours: Few, cm_each_hour: Rate } where hours > 0
type Few = Int where 0 <= it <= 30
type Rate = Int where 0 <= it <= 3
type Spells = List<Spell> where it.size <= 6

// Follows the crew from one snowy hour to the next, given the minute at which each ends and its
// snowfall. Returns the centimetres that each digging takes from the door.
fn diggings_by_hand(snowy_hours: [(Int, Int)], every_hours: Int) -> List<Int> {
  var depth = 0, waiting_since = snowy_hours[0].0 - 60, taken = List<Int>()
  for i, (end, centimetres) in snowy_hours {
    depth += centimetres
    next_start = snowy_hours.get(i + 1).map(next => next.0 - 60)
    is_over = next_start is not some(start) or start - end >= 12 * 60
    if is_over or end - waiting_since >= 60 * every_hours {
      taken.push(max(depth - 10, 0))
      depth = min(depth, 10)
      waiting_since = if is_over { next_start else end } else { end }
    }
  }

  taken
}

test "however storms and lulls fall, the crew digs when it's due, and all of it is counted" (
  spells: Spells,
  wait: Few,
) with scenarios {
  var record = copy weather_header, snowy_hours = List<(Int, Int)>(), minute = 0
  for spell in [Spell { pause_half_hours: 0, hours: 4, cm_each_hour: 3 }] + spells[..] {
    minute += 30 * spell.pause_half_hours
    start = time.format(Moment.from_seconds(60 * minute))
    record.add("{start},{spell.hours},90,7,{spell.hours * spell.cm_each_hour}\n")
    for _ in 0..spell.hours {
      minute += 60
      if spell.cm_each_hour > 0 { snowy_hours.push((minute, spell.cm_each_hour)) }
    }
  }

  taken = diggings_by_hand(snowy_hours, wait + 1)
  times = "{taken.count(centimetres => centimetres > 0)}"
  most = (F64(taken.max() else 0) / 10.0).to_fixed(1)
  total = (F64(taken.sum()) / 10.0).to_fixed(1)
  station = door_and_dump("\"dig_every_hours\": {wait + 1},")
  with_station(flat_heights(10, 10), station, record, empty_layout, () => {
    expect row(run_command("run s l.csv").stdout, "Door") == ["Door", times, most, total]
    expect row(run_command("compare s l.csv").stdout, "Door") == ["Door", total]
    expect row(run_command("suggest s l.csv").stdout, "Door") == ["Door", total, total]
  })
}

test "a crew can't dig every 0 hours" with scenarios {
  station = door_and_dump(`"dig_every_hours": 0,`)
  with_station(flat_heights(10, 10), station, snowy_morning, empty_layout, () => {
    expect run_command("compare s l.csv") == CommandResult {
      exit_code: 1,
      stderr: "snowdrift: s/site.json: \"dig_every_hours\": must be from 1 to 8784, which is a year\n",
    }
  })
}

test "a slanting road is dug outside its garage, and a track with no limit isn't dug"
    with scenarios {
  station = """
    \{
      "buildings": [\{"name": "Garage", "corners": [[0, 0], [4, 4]], "height": 3}],
      "routes": [
        \{"name": "Road", "points": [[2, 2], [8, 2], [14, 10]], "width": 2, "max_depth": 0.2},
        \{"name": "Track", "points": [[1, 6], [6, 6]], "width": 2}
      ],
      "dumps": [\{"name": "Dump", "corners": [[0, 8], [6, 12]]}]
    }
    """
  with_station(flat_heights(32, 24, cell_mm: 500), station, snowy_morning, empty_layout, () => {
    expect answer_to("compare s l.csv") == """
      Digging over the season in m³, best layout first
      place          l.csv
      Road            11.9
      all             11.9
      over the best    0.0

      """
  })
}
