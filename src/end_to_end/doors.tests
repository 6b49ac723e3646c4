// Containers' doors: where a doorstep may be, and then how its digging is counted.
import server/scenarios { CommandResult, run_command, write_file }
import ../fixtures { door_header, flat_heights, weather_header }
import ../main { answer_to, empty_layout, snowy_morning, with_station }

test "a container may not stand on another's doorstep" with scenarios {
  station = """
    \{
      "places": [\{"name": "Door", "corners": [[0, 8], [2, 10]]}],
      "dumps": [\{"name": "Dump", "corners": [[0, 12], [6, 16]]}],
      "containers": [\{"name": "Waste"}, \{"name": "Food", "door": \{}}]
    }
    """
  spots = door_header + "Waste,9.057,2,north-south,\nFood,1,3,east-west,east\n"
  with_station(flat_heights(20, 16), station, snowy_morning, spots, () => {
    expect run_command(each("compare s l.csv", "run s l.csv", "suggest s l.csv")) == CommandResult {
      exit_code: 1,
      stderr: "snowdrift: l.csv: the doorstep of \"Food\" is blocked by \"Waste\"\n",
    }
  })
}

test "a container may not leave its own door only the way out over a dump" with scenarios {
  station = """
    \{
      "buildings": [
        \{"name": "Hut", "corners": [[4, 2], [16, 5]], "height": 3},
        \{"name": "Shed", "corners": [[4, 8], [16, 11]], "height": 3}
      ],
      "places": [\{"name": "Door", "corners": [[0, 13], [2, 15]]}],
      "dumps": [\{"name": "Dump", "corners": [[13, 5], [16, 8]]}],
      "containers": [\{"name": "Food", "door": \{}}]
    }
    """
  spots = door_header + "Food,4,5,east-west,east\n"
  with_station(flat_heights(20, 16), station, snowy_morning, spots, () => {
    expect run_command("compare s l.csv") == CommandResult {
      exit_code: 1,
      stderr: "snowdrift: l.csv: the doorstep of \"Food\" has no way out that's a metre wide and crosses no dump\n",
    }
  })
}

const road_json = """
  \{
    "places": [\{"name": "Door", "corners": [[0, 8], [2, 10]]}],
    "routes": [\{"name": "Road", "points": [[1, 1], [9, 1]], "width": 2, "max_depth": 0.4}],
    "dumps": [\{"name": "Dump", "corners": [[0, 12], [6, 16]]}],
    "containers": [\{"name": "Food", "length": 4, "width": 2, "door": \{"within": 5}}]
  }
  """

test "a doorstep may not be a millimetre farther from a route than was asked" with scenarios {
  spots = door_header + "Food,15.001,6,east-west,west\n"
  with_station(flat_heights(20, 16), road_json, snowy_morning, spots, () => {
    expect run_command("compare s l.csv") == CommandResult {
      exit_code: 1,
      stderr: "snowdrift: l.csv: the doorstep of \"Food\" is over 5 m from any route\n",
    }
  })
}

test "a doorstep isn't near a route for being near its part under a building" with scenarios {
  station = """
    \{
      "buildings": [\{"name": "Garage", "corners": [[0, 0], [6, 3]], "height": 3}],
      "routes": [\{"name": "Road", "points": [[2, 1], [10, 1]], "width": 2}],
      "dumps": [\{"name": "Dump", "corners": [[0, 8], [10, 10]]}],
      "containers": [\{"name": "Food", "length": 2, "width": 1, "door": \{"within": 2}}]
    }
    """
  spots = door_header + "Food,0,4,east-west,east\n"
  with_station(flat_heights(10, 10), station, snowy_morning, spots, () => {
    expect run_command("compare s l.csv") == CommandResult {
      exit_code: 1,
      stderr: "snowdrift: l.csv: the doorstep of \"Food\" is over 2 m from any route\n",
    }
  })
}

test "a doorstep is only charged for what a place or a route has left on it" with scenarios {
  with_station(flat_heights(20, 16), road_json, snowy_morning, empty_layout, () => {
    write_file("far.csv", door_header + "Food,15,6,east-west,west\n")
    write_file("road.csv", door_header + "Food,4,2,north-south,south\n")
    write_file("door.csv", door_header + "Food,0,3,north-south,north\n")
    expect run_command("compare s far.csv road.csv door.csv") == CommandResult {
      stdout: """
        Digging over the season in m³, best layout first
        place          door.csv  road.csv  far.csv
        Door                2.0       2.0      2.0
        Road                4.0       4.0      4.0
        Food door           1.0       1.2      2.0
        all                 7.0       7.2      8.0
        over the best       0.0       0.2      1.0

        """,
    }
  })
}

const food_json = """
  \{
    "dumps": [\{"name": "Dump", "corners": [[0, 0], [10, 10]]}],
    "containers": [\{"name": "Food", "door": \{}}]
  }
  """

fn food_at(x: Str) -> Text { door_header + "Food,{x},20,north-south,south\n" }

test "a doorstep needs the same digging on four cells as on six" with scenarios {
  record = weather_header + "2026-05-01 00:00,20,90,0,110"
  with_station(flat_heights(60, 40), food_json, record, empty_layout, () => {
    write_file("a.csv", food_at("30"))
    write_file("b.csv", food_at("30.3"))
    expect answer_to("compare s b.csv a.csv") == """
      Digging over the season in m³, best layout first
      place          b.csv  a.csv
      Food door        4.9    4.9
      all              4.9    4.9
      over the best    0.0    0.0

      """
    expect answer_to("suggest s b.csv --tries 16").contains("\nNone was better")
  })
}

test "a doorstep's digging is by its true area, but the balance and the hauling are of snow moved"
    with scenarios {
  station = """
    \{
      "places": [\{"name": "Valve", "corners": [[32, 18], [34, 20]]}],
      "dumps": [\{"name": "Dump", "corners": [[0, 0], [10, 10]], "max_depth": 0}],
      "containers": [\{"name": "Food", "door": \{}}]
    }
    """
  record = weather_header + "2026-05-01 00:00,30,90,0,150"
  spots = food_at("30.3")
  with_station(flat_heights(60, 40), station, record, spots, () => {
    expect answer_to("run s l.csv --maps m") == """
      Storms
      storm             start  hours  peak m/s  from  snowfall cm  dug m³
      1      2026-05-01 00:00     30       0.0   90°        150.0    10.2

      All snow so far, as each storm ends, in m³
      storm  fallen  + blown in  = lying  + airborne  + carried off
      1      3600.0         0.0   3591.2         0.0            8.8

      Digging
      place      times  most m³  total m³
      Valve          2      4.4       5.6
      Food door      2      3.6       4.6
      all            2      8.0      10.2

      Hauled off the map, as the dumps were full: 11.2 m³

      """
  })
}

test "3 m more of empty map downwind doesn't change which layout is best" with scenarios {
  more = each(0, 3)
  station = food_json.replace("[10, 10]", "[{10 + more}, 10]")
  record = weather_header + "2026-05-01 00:00,240,90,18,30"
  with_station(flat_heights(60 + more, 40), station, record, empty_layout, () => {
    write_file("a.csv", food_at("{36 + more}"))
    write_file("b.csv", food_at("{39 + more}"))
    write_file("c.csv", food_at("{42 + more}"))
    expect answer_to("compare s a.csv b.csv c.csv") == """
      Digging over the season in m³, best layout first
      place          a.csv  b.csv  c.csv
      Food door        0.1    0.3    0.4
      all              0.1    0.3    0.4
      over the best    0.0    0.2    0.3

      """
  })
}

test "a door in its container's lee needs the most digging" with scenarios {
  station = """
    \{
      "places": [\{"name": "Valve", "corners": [[26, 10], [28, 12]]}],
      "dumps": [\{"name": "Dump", "corners": [[0, 12], [8, 16]]}],
      "containers": [\{"name": "Food", "door": \{}}]
    }
    """
  record = weather_header + "2026-05-01 00:00,48,90,18,8"
  with_station(flat_heights(30, 16), station, record, empty_layout, () => {
    write_file("lee.csv", door_header + "Food,14,4,east-west,west\n")
    write_file("windward.csv", door_header + "Food,14,4,east-west,east\n")
    write_file("across.csv", door_header + "Food,14,3,north-south,south\n")
    expect run_command("compare s lee.csv windward.csv across.csv") == CommandResult {
      stdout: """
        Digging over the season in m³, best layout first
        place          across.csv  windward.csv  lee.csv
        Valve                 0.0           0.0      0.0
        Food door             0.0           8.1     10.1
        all                   0.0           8.1     10.1
        over the best         0.0           8.1     10.1

        """,
    }
  })
}

test "run marks each doorstep on its maps, and counts it in every total" with scenarios {
  station = """
    \{
      "places": [\{"name": "Door", "corners": [[0, 0], [4, 2]]}],
      "dumps": [
        \{"name": "West", "corners": [[0, 10], [2, 12]]},
        \{"name": "East", "corners": [[18, 10], [20, 12]]}
      ],
      "containers": [
        \{"name": "Food", "door": \{}},
        \{"name": "Waste"},
        \{"name": "Gas", "length": 3, "width": 2, "door": \{"clear": 3, "max_depth": 0.3}}
      ]
    }
    """
  record = weather_header + "2026-05-01 00:00,30,90,3,60\n2026-05-05 04:00,10,90,3,10"
  spots =
    door_header + "Food,8,6,east-west,east\nWaste,10,0,east-west,\nGas,4,6,north-south,south\n"
  with_station(flat_heights(20, 12), station, record, spots, () => {
    expect run_command("run s l.csv") == CommandResult {
      stdout: """
        After storm 1, 2026-05-02 06:00, before digging
        +--------------------+
        |++::::::::::::::::::|
        |::::CC::::::::::::::|
        |::::CC::CCCCCCoo::::|
        |::::oo::::::::::::::|
        |::::oo::::::::::::::|
        |oooo::::::CCCCCC::::|
        +--------------------+
        Metres of snow, from: [ ] 0  [.] 0.25  [:] 0.5  [-] 1  [+] 1.5  [*] 2  [%] 3  [@] 4
        B building  C container  o marked place. North is up, and a character is 1 m wide.

        After storm 2, 2026-05-05 14:00, before digging
        +--------------------+
        |**::::::::::::::::--|
        |::::CC::::::::::::::|
        |::::CC::CCCCCCoo::::|
        |::::oo::::::::::::::|
        |::::oo::::::::::::::|
        |oooo::::::CCCCCC::::|
        +--------------------+
        Metres of snow, from: [ ] 0  [.] 0.25  [:] 0.5  [-] 1  [+] 1.5  [*] 2  [%] 3  [@] 4
        B building  C container  o marked place. North is up, and a character is 1 m wide.

        Storms
        storm             start  hours  peak m/s  from  snowfall cm  dug m³
        1      2026-05-01 00:00     30       3.0   90°         60.0     8.2
        2      2026-05-05 04:00     10       3.0   90°         10.0     1.9

        All snow so far, as each storm ends, in m³
        storm  fallen  + blown in  = lying  + airborne  + carried off
        1       144.0         0.0    144.0         0.0            0.0
        2       168.0         0.0    168.0         0.0            0.0

        Digging
        place      times  most m³  total m³
        Door           3      3.0       4.8
        Food door      3      1.9       2.9
        Gas door       3      1.1       2.4
        all            3      6.0      10.1

        """,
    }
  })
}
