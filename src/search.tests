import ./fixtures { bad_layout, camp, camp_json, site_of, weather_header, westerlies }
import ./layout_file

fn search(start: Layout, record: Str, tries: Size, seed: u64) -> Found {
  from start

  improve(start, weather.parse(record), tries, seed, (_, _) => {})
}

fn camp_with_parking(corners: Str) -> Site {
  site_of(
    camp_json.replace(
      `"dumps"`,
      `"parking": [{"name": "lot", "corners": ` + corners + `}], "dumps"`,
    )
  )
}

test "the badly parked container is moved away, and a seed repeats its answer" {
  station = camp()
  start = layout_file.parse(bad_layout, station)
  storms = weather.parse(westerlies)
  seed = each(1, 2, 3)
  found = search(start, westerlies, 20, u64(seed))
  expect found.tried == 20
  expect total_digging(found.layout, storms) * 10 < total_digging(start, storms)
  expect search(start, westerlies, 20, u64(seed)).layout.spots == found.layout.spots
}

test "nothing is moved for no gain" {
  station = camp()
  start = layout_file.parse(bad_layout, station)
  expect search(start, weather_header + "2026-05-01 00:00,1,0,0,30", 16, 1).layout.spots
    == start.spots
}

test "a container that's moved goes to a parking area" {
  station = camp_with_parking("[[31, 4], [34, 10.5]]")
  found = search(layout_file.parse(bad_layout, station), westerlies, 16, 1)
  expect found.layout.spots[0] == Spot { x: 31_000, y: 4000, along: :north_south }
}

test "with nowhere to go, the start is the answer" {
  station = camp_with_parking("[[0, 0], [1, 1]]")
  start = layout_file.parse(bad_layout, station)
  found = search(start, westerlies, 16, 1)
  expect found.tried == 0 and found.layout.spots == start.spots
}
