import ./fixtures { weather_header }

fn complaint(rows: Str) -> Text {
  _ = parse(weather_header + rows) catch e { return e.message }
  "none"
}

test "twelve quiet hours end a storm, whether they're recorded or left out" {
  storms = parse(
    weather_header + """
      2026-05-01 00:00,6,90,15,1.5
      2026-05-01 17:00,1,100,20,0
      2026-05-01 18:00,12,100,7,0
      2026-05-02 06:00,2,0,0,0.5
      2026-05-02 20:00,1,270,7.1,0
      """
  )
  expect storms.map(storm => "{format_time(storm.start())} to {format_time(storm.end())}") == [
    "2026-05-01 00:00 to 2026-05-01 18:00",
    "2026-05-02 06:00 to 2026-05-02 08:00",
    "2026-05-02 20:00 to 2026-05-02 21:00",
  ]
  expect storms[0].snowfall() == 15_000
  expect storms[0].strongest_wind() == Wind { from: 100.0, speed: 20.0 }
}

test "columns are found by name, and times may have a zone" {
  start = each("2026-05-01 06:00", "2026-05-01T06:00:00", "2026-05-01T08:00:00+02:00")
  storms =
    parse("Hours, Start, temperature, snowfall_cm, wind_m_s, wind_from\n1, {start}, -30, 0, 9, 0")
  expect format_time(storms[0].start()) == "2026-05-01 06:00"
}

test "a bad record is refused" {
  expect complaint("2026-05-02 00:00,2,0,9,0\n2026-05-02 01:00,1,0,9,0")
    == "line 3: this starts before the row above has ended"
  expect complaint("2026-05-02 00:00,1,0,9,0\n2026-05-01 00:00,1,0,9,0")
    == "line 3: this starts before the row above has ended"
  expect complaint("2026-02-30 00:00,1,0,9,0") == "line 2: start must look like 2026-05-01 18:00"
  expect complaint("") == "there's no storm: no snow falls, and no wind is over 7 m/s"
  expect complaint("2026-05-02 00:00,1,0,99.9,0") == "wind_m_s: must be from 0 to 95, on line 2"
  expect complaint("2026-05-02 00:00,1,0,9,-1") == "snowfall_cm: must be from 0 to 900, on line 2"
  expect complaint("2026-05-02 00:00,1,NaN,9,0") == "wind_from: must be from 0 to 360, on line 2"
  expect complaint("2026-05-02 00:00,0,0,9,0")
    == "hours: must be from 1 to 8784, which is a year, on line 2"
  expect complaint("2026-05-02 00:00,1,0,9")
    == "a row has a different number of cells than the header, on line 2"
}

test "a period's snowfall is shared among its hours with none lost" (hours: Hours, snowfall: u32) {
  period = Period { start: Moment.epoch(), hours, wind: Wind { from: 0.0, speed: 0.0 }, snowfall }
  expect List.filled_by(hours, hour => period.snowfall_in(hour)).sum() == snowfall
}
