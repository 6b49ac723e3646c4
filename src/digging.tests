import ./fixtures { camp, camp_json, site_of }

fn camp_with_dug_track() -> Site {
  site_of(
    camp_json
      .replace(`"width": 3`, `"width": 3, "max_depth": 0.4`)
      .replace(`"dumps": [`, `"dumps": [{"name": "west", "corners": [[0, 20], [3, 23]]}, `)
  )
}

test "a route is only dug if it has a depth" {
  expect jobs_at(camp()).map(each => each.name) == ["door"]
  expect jobs_at(camp_with_dug_track()).map(each => each.name) == ["door", "track"]
}

test "each job uses its nearest dump" {
  station = camp_with_dug_track()
  expect jobs_at(station).map(each => each.pile) == [station.dumps[1].cells, station.dumps[0].cells]
}

test "digging leaves each place open, and changes nothing else but the dumps" (depth: u32) {
  station = camp_with_dug_track()
  (door, track) = (station.places[0].cells, station.routes[0].cells)
  var snow = Snow(40 * 30)
  snow.fall(depth)
  snow.harden(0.3)

  expect dig(edit snow, jobs_at(station))
    == [9 * max(Int(depth) - 100_000, 0), track.size * max(Int(depth) - 400_000, 0)]
  for cell in 0..40 * 30 {
    if station.dumps.any(dump => dump.cells.has(cell)) { continue }
    limit = if door.has(cell) { 100_000 } else if track.has(cell) { 400_000 } else { Int(depth) }
    expect snow.depth(cell) == min(Int(depth), limit)
  }
}
