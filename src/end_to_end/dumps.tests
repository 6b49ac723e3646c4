// Where dug snow goes.
import server/scenarios { CommandResult, read_file, run_command }
import ../fixtures { flat_heights, weather_header }
import ../main { door_and_dump, empty_layout, row, snowy_morning, with_station }
import ../terrain

test "a dump fills up, at 5 m unless the site says otherwise" with scenarios {
  // The dump is 1 m², and 9 m³ are dug in the first storm.
  station = door_and_dump("").replace("[[0, 6], [10, 10]]", "[[0, 3], [1, 4]]")
  record = weather_header + "2026-05-01 00:00,10,90,3,100\n2026-05-05 04:00,10,90,3,20"
  with_station(flat_heights(10, 10), station, record, empty_layout, () => {
    expect run_command("run s l.csv --maps m").exit_code == 0
    expect terrain.parse(read_file("m/storm-02.asc") else "").heights[3 * 10] == 5.2
  })
}

test "snow goes on to the next dump, and is hauled away when they're all full" with scenarios {
  station = """
    \{
      "places": [\{"name": "Door", "corners": [[0, 0], [5, 2]]}],
      "dumps": [
        \{"name": "Far", "corners": [[8, 8], [10, 10]], "max_depth": 1.5},
        \{"name": "Near", "corners": [[0, 3], [1, 4]]}
      ]
    }
    """
  record = weather_header + "2026-05-01 00:00,10,90,3,100\n2026-05-05 04:00,10,90,3,20"
  with_station(flat_heights(10, 10), station, record, empty_layout, () => {
    expect run_command("run s l.csv --maps m") == CommandResult {
      stdout: """
        Storms
        storm             start  hours  peak m/s  from  snowfall cm  dug m³
        1      2026-05-01 00:00     10       3.0   90°        100.0     9.0
        2      2026-05-05 04:00     10       3.0   90°         20.0     2.0

        All snow so far, as each storm ends, in m³
        storm  fallen  + blown in  = lying  + airborne  + carried off
        1       100.0         0.0    100.0         0.0            0.0
        2       120.0         0.0    117.0         0.0            3.0

        Digging
        place  times  most m³  total m³
        Door       2      9.0      11.0
        all        2      9.0      11.0

        Hauled off the map, as the dumps were full: 5.0 m³

        """,
    }
  })
}

test "snow that's hauled away during a storm is in that storm's balance" with scenarios {
  station = door_and_dump("").replace(`"Dump"`, `"Dump", "max_depth": 0`)
  record = weather_header + "2026-05-01 00:00,60,90,3,60"
  with_station(flat_heights(10, 10), station, record, empty_layout, () => {
    // The three diggings take 1.4, 2.4 and 1.2 m³, and the last comes after the balance.
    printed = run_command("run s l.csv --maps m").stdout
    expect printed.contains("\n1        60.0         0.0     56.2         0.0            3.8\n")
    expect printed.ends_with("  5.0\n\nHauled off the map, as the dumps were full: 5.0 m³\n")
    expect row(run_command("compare s l.csv").stdout, "all") == ["all", "5.0"]
  })
}

test "dumps that overlap are a mistake in site.json" with scenarios {
  station = """
    \{
      "places": [\{"name": "Door", "corners": [[0, 0], [5, 2]]}],
      "dumps": [
        \{"name": "Near", "corners": [[0, 3], [2, 5]]},
        \{"name": "Far", "corners": [[1.999, 3], [4, 6]]}
      ]
    }
    """
  with_station(flat_heights(10, 10), station, snowy_morning, empty_layout, () => {
    expect run_command("compare s l.csv") == CommandResult {
      exit_code: 1,
      stderr: "snowdrift: s/site.json: the dumps \"Near\" and \"Far\" overlap\n",
    }
  })
}
