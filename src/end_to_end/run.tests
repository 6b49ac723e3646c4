// The maps and tables that `run` gives.
import server/scenarios { read_file, run_command, write_file }
import ../fixtures { camp_json }
import ../main { still_snow, with_camp }
import ../terrain

test "run accounts for the snow and the digging" with scenarios {
  with_camp(() => {
    write_file("camp/weather.csv", still_snow)
    ran = run_command("run camp good.csv")
    expect ran.exit_code == 0 and ran.stderr == ""
    expect ran.stdout.starts_with("After storm 1, 2026-05-01 07:00, before digging\n+---")
    expect ran.stdout.contains("m wide.\n\nAfter storm 2, 2026-06-01 14:00, before digging\n+---")
    expect ran.stdout.ends_with("""
        m wide.

        Storms
        storm             start  hours  peak m/s  from  snowfall cm  dug m³
        1      2026-05-01 00:00      7       0.0    0°         30.0     1.8
        2      2026-06-01 12:00      2       3.0   45°         10.0     0.9

        All snow so far, as each storm ends, in m³
        storm  fallen  + blown in  = lying  + airborne  + carried off
        1       360.0         0.0    360.0         0.0            0.0
        2       480.0         0.0    480.0         0.0            0.0

        Digging
        place  times  most m³  total m³
        door       2      1.8       2.7
        all        2      1.8       2.7

        """)
  })
}

test "--maps saves each storm's depths, as they were before digging" with scenarios {
  with_camp(() => {
    write_file("camp/weather.csv", still_snow)
    write_file("camp/site.json", camp_json.replace("hut", "<hut & co>"))
    expect run_command("run camp good.csv --maps out/maps").stdout.starts_with("Storms\n")

    header = "ncols 40\nnrows 30\nxllcorner 500\nyllcorner 700\ncellsize 1\n"
    expect read_file("out/maps/storm-01.asc")
      == header + ("0.300 ".repeat(39) + "0.300\n").repeat(30)

    // The first storm's 1.8 m³ has gone from the door to the 36 m² of the dump.
    second = terrain.parse(read_file("out/maps/storm-02.asc") else "").heights
    expect [second[0], second[15 * 40 + 24], second[29 * 40 + 39]] == [0.4, 0.2, 0.45]
    drawing = read_file("out/maps/storm-02.svg") else ""
    expect drawing.contains(">&lt;hut &amp; co&gt;</text>")
    expect drawing.contains(
      ">After storm 2, 2026-06-01 14:00, before digging. Peak wind 3 m/s from 45°.<"
    )
  })
}
