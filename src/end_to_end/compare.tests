// How `compare` ranks layouts.
import server/scenarios { CommandResult, run_command, write_file }
import ../main { row, still_snow, with_camp }

test "compare puts the least digging first, and agrees with run" with scenarios {
  with_camp(() => {
    good = row(run_command("run camp good.csv").stdout, "all")[3]
    bad = row(run_command("run camp bad.csv").stdout, "all")[3]
    compared = run_command("compare camp bad.csv good.csv").stdout
    expect row(compared, "place") == ["place", "good.csv", "bad.csv"]
    expect row(compared, "door") == ["door", good, bad]
      and row(compared, "all") == ["all", good, bad]
    expect run_command("compare camp").exit_code == 2
  })
}

test "layouts that tie keep their order" with scenarios {
  with_camp(() => {
    write_file("camp/weather.csv", still_snow)
    expect run_command("compare camp bad.csv good.csv") == CommandResult {
      stdout: """
        Digging over the season in m³, best layout first
        place          bad.csv  good.csv
        door               2.7       2.7
        all                2.7       2.7
        over the best      0.0       0.0

        """,
    }
  })
}
