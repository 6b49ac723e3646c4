// The maps and tables that `run` gives.
import server/scenarios { read_file, run_command, write_file }
import ../fixtures { camp_json, flat_heights, layout_header, weather_header }
import ../main { answer_to, door_and_dump, empty_layout, still_snow, with_camp, with_station }
import ../terrain

test "run accounts for the snow and the digging" with scenarios {
  with_camp(() => {
    write_file("camp/weather.csv", still_snow)
    ran = run_command("run camp good.csv")
    expect ran.exit_code == 0 and ran.stderr == ""
    expect ran.stdout.starts_with("After storm 1, 2026-05-01 07:00, before digging\n+---")
    expect ran.stdout.contains("m wide.\n\nAfter storm 2, 2026-06-01 14:00, before digging\n+---")
    expect ran.stdout.ends_with("""
        m wide.

        Storms
        storm             start  hours  peak m/s  from  snowfall cm  dug m³
        1      2026-05-01 00:00      7       0.0    0°         30.0     1.8
        2      2026-06-01 12:00      2       3.0   45°         10.0     0.9

        All snow so far, as each storm ends, in m³
        storm  fallen  + blown in  = lying  + airborne  + carried off
        1       360.0         0.0    360.0         0.0            0.0
        2       480.0         0.0    480.0         0.0            0.0

        Digging
        place  times  most m³  total m³
        door       2      1.8       2.7
        all        2      1.8       2.7

        """)
  })
}

test "--maps saves each storm's depths, as they were before digging" with scenarios {
  with_camp(() => {
    write_file("camp/weather.csv", still_snow)
    write_file("camp/site.json", camp_json.replace("hut", "<hut & co>"))
    expect run_command("run camp good.csv --maps out/maps").stdout.starts_with("Storms\n")

    header = "ncols 40\nnrows 30\nxllcorner 500\nyllcorner 700\ncellsize 1\n"
    expect read_file("out/maps/storm-01.asc")
      == header + ("0.300 ".repeat(39) + "0.300\n").repeat(30)

    // The first storm's 1.8 m³ has gone from the door to the 36 m² of the dump.
    second = terrain.parse(read_file("out/maps/storm-02.asc") else "").heights
    expect [second[0], second[15 * 40 + 24], second[29 * 40 + 39]] == [0.4, 0.2, 0.45]
    drawing = read_file("out/maps/storm-02.svg") else ""
    expect drawing.contains(">&lt;hut &amp; co&gt;</text>")
    expect drawing.contains(
      ">After storm 2, 2026-06-01 14:00, before digging. Peak wind 3 m/s from 45°.<"
    )
  })
}

test "two gales build drifts on sloping ground, with cells of 2 m" with scenarios {
  // The ground rises by 5 cm to each cell east.
  slope = List.filled_by(24, column => "{F64(column) / 20.0}").join(" ")
  heights = "ncols 24\nnrows 12\ncellsize 2\n" + "{slope}\n".repeat(12)
  station = """
    \{
      "upwind_supply": 0.8,
      "buildings": [\{"name": "Hut", "corners": [[28, 8], [36, 16]], "height": 4}],
      "places": [\{"name": "Door", "corners": [[24, 10], [28, 14]]}],
      "dumps": [\{"name": "Dump", "corners": [[0, 0], [8, 6]]}],
      "containers": [\{"name": "Box"}]
    }
    """
  record = weather_header + "2026-05-01 00:00,40,90,19,6\n2026-05-09 08:00,20,20,17,0"
  with_station(heights, station, record, layout_header + "Box,16,18,east-west", () => {
    expect answer_to("run s l.csv") == """
      After storm 1, 2026-05-02 16:00, before digging
      +------------------------+
      |   .   .                |
      |..::-++*CCC-....::.     |
      | ....:::--++ooBBBB*-    |
      | ...::::--++ooBBBB*-    |
      |....    ...........     |
      |....                    |
      +------------------------+
      Metres of snow, from: [ ] 0  [.] 0.25  [:] 0.5  [-] 1  [+] 1.5  [*] 2  [%] 3  [@] 4
      B building  C container  o marked place. North is up, and a character is 2 m wide.

      After storm 2, 2026-05-10 04:00, before digging
      +------------------------+
      |   .  .::--.            |
      |..::-++*CCC-:----+-:    |
      | ..::---++++ooBBBB*-    |
      | ...::----++ooBBBB*-    |
      |::::..:::---:------:    |
      |::::   ..::....:::.     |
      +------------------------+
      Metres of snow, from: [ ] 0  [.] 0.25  [:] 0.5  [-] 1  [+] 1.5  [*] 2  [%] 3  [@] 4
      B building  C container  o marked place. North is up, and a character is 2 m wide.

      Storms
      storm             start  hours  peak m/s  from  snowfall cm  dug m³
      1      2026-05-01 00:00     40      19.0   90°          6.0    42.6
      2      2026-05-09 08:00     20      17.0   20°          0.0    14.2

      All snow so far, as each storm ends, in m³
      storm  fallen  + blown in  = lying  + airborne  + carried off
      1        69.1      1112.0    393.6         0.0          787.5
      2        69.1      1734.5    653.3         0.0         1150.3

      Digging
      place  times  most m³  total m³
      Door       3     22.0      56.8
      all        3     22.0      56.8

      """
  })
}

test "a storm ends after 12 quiet hours, and its times are in UTC whatever the record's zone"
    with scenarios {
  record = """
    Hours,Start,temperature,snowfall_cm,wind_m_s,wind_from
    4,2026-05-01T03:00:00+03:00,-20,20,3,90
    3,2026-05-01 15:00,-22,12,5,120
    12,2026-05-01 18:00,-25,0,7,200
    2,2026-05-02T06:00:00Z,-21,8,2,45
    """
  with_station(flat_heights(10, 10), door_and_dump(""), record, empty_layout, () => {
    expect answer_to("run s l.csv --maps m") == """
      Storms
      storm             start  hours  peak m/s  from  snowfall cm  dug m³
      1      2026-05-01 00:00     18       5.0  120°         32.0     2.2
      2      2026-05-02 06:00      2       2.0   45°          8.0     0.8

      All snow so far, as each storm ends, in m³
      storm  fallen  + blown in  = lying  + airborne  + carried off
      1        32.0         0.0     32.0         0.0            0.0
      2        40.0         0.0     40.0         0.0            0.0

      Digging
      place  times  most m³  total m³
      Door       2      2.2       3.0
      all        2      2.2       3.0

      """
  })
}
