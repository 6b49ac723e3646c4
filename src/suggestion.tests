import random { Rng }
import ./effort { Effort }
import ./fixtures { facing, flat_heights, site_of, weather_header }
import ./site { Site }
import ./spot { End }

// Every container is 2 m by 1 m, and so is its doorstep, which costs nothing where it's on the
// apron.
const yard_json = """
  \{
    "places": [\{"name": "apron", "corners": [[0, 0], [4, 10]]}],
    "dumps": [\{"name": "tip", "corners": [[0, 10], [4, 12]]}],
    "containers": [
      \{"name": "a", "length": 2, "width": 1, "door": \{}},
      \{"name": "b", "length": 2, "width": 1, "door": \{}},
      \{"name": "c", "length": 2, "width": 1, "door": \{}}
    ]
  }
  """

// In still air, each square metre of doorstep that's dug costs 0.5 m³.
const still_snow = weather_header + "2026-05-01 00:00,1,0,0,60"

fn trimmed(start: [Spot], found: [Spot], limit: Limit) -> List<Spot> {
  yard = site_of(yard_json)
  trim(Layout(yard, start), Layout(yard, found), weather.parse(still_snow), limit).spots
}

// Each container faces west in a row of its own, so its doorstep is on the apron at 4 m, and wholly
// off it from 6 m.
fn in_rows(a: Int, b: Int, c: Int) -> List<Spot> {
  [facing(:west, a, 0), facing(:west, b, 3000), facing(:west, c, 6000)]
}

test "the moves that save the least are given up first, even if they'd round to the same" {
  (start, found) = (in_rows(5000, 5000, 5000), in_rows(4000, 4000, 4000))

  // A millimetre more is left on b's doorstep, so its move saves 0.001 m³ less than the others'.
  yard = site_of(
    yard_json.replace(
      `"b", "length": 2, "width": 1, "door": {`,
      `"b", "length": 2, "width": 1, "door": {"max_depth": 0.101`,
    )
  )
  left = trim(Layout(yard, start), Layout(yard, found), weather.parse(still_snow), 2)
  expect left.spots == in_rows(4000, 5000, 4000)
}

test "on a tie the first container goes back, and none does that needn't" {
  (start, found) = (in_rows(6000, 5000, 5000), in_rows(4000, 4000, 4000))
  expect trimmed(start, found, each(3, 1000)) == found
  expect trimmed(start, found, 2) == in_rows(4000, 5000, 4000)
  expect trimmed(start, found, 1) == in_rows(4000, 5000, 5000)
}

test "a container isn't put back on another, or where either would block the other's door" {
  // Neither move saves anything, so a would go back first, but b has moved into its row.
  start = [facing(:east, 6000, 0), facing(:west, 6000, 3000), facing(:west, 4000, 6000)]
  a = facing(:east, 20_000, 0)
  b = each(facing(:west, 6000, 0), facing(:east, 9000, 0), facing(:east, 4000, 0))
  expect trimmed(start, [a, b, start[2]], 1) == [a, start[1], start[2]]
}

test "containers that have swapped places go back together" {
  start = in_rows(6000, 4000, 6000)
  found = [start[1], start[0], facing(:west, 4000, 6000)]
  expect trimmed(start, found, 2) == [start[1], start[0], start[2]]
  expect trimmed(start, found, 1) == start
}

test "moves that only pay together aren't split to leave more digging than the start" {
  // a's and b's doorsteps each have 1 m² off the apron at the start, and then share the same 2 m².
  start = in_rows(5000, 5000, 6000)
  found = [facing(:east, 10_000, 0), facing(:west, 14_000, 0), start[2]]
  expect trimmed(start, found, 1) == start
}

test "containers only go back until the digging is no more than at the start" {
  // a and b only pay together again, and a has taken c's place, so c can't be the first to go back.
  start = [facing(:west, 5000, 0), facing(:west, 5000, 3000), facing(:west, 10_000, 0)]
  found = [facing(:east, 10_000, 0), facing(:west, 14_000, 0), facing(:west, 20_000, 6000)]
  expect trimmed(start, found, 2) == [start[0], start[1], found[2]]
}

// `kept` has the layouts that the search went through, in order.
fn chosen(start: [Spot], kept: [List<Spot>], limit: Limit) -> List<Spot> {
  yard = site_of(yard_json)
  layouts = kept.map(spots => Layout(yard, spots))
  found = Found { start: Layout(yard, start), kept: layouts, tried: 80 }
  choose(found, weather.parse(still_snow), limit).spots
}

test "a layout that the search kept is given only if it needs less than putting back leaves" {
  // Each metre nearer the apron saves 0.5 m³, and putting back a and then b leaves c's move.
  start = in_rows(5000, 5000, 5000)
  kept = [in_rows(4000, 5000, 5000), in_rows(4000, 4000, 5000), in_rows(4000, 4000, 4000)]
  expect chosen(start, kept, 1) == in_rows(5000, 5000, 4000)

  // Here a's second move only pays with b's, as their doorsteps then share the same 2 m².
  far = in_rows(6000, 6000, 6000)
  (halfway, facing_b) = (in_rows(5000, 6000, 6000), facing(:east, 10_000, 0))
  together = [facing_b, facing(:west, 14_000, 0), far[2]]
  expect chosen(far, [halfway, together], 1) == halfway
}

test "it's the last layout within the limit that counts, even after one that was over it" {
  start = in_rows(6000, 6000, 5000)
  last_within = in_rows(4000, 6000, 5000)
  together: List<Spot> = [
    facing(:east, 10_000, 0),
    facing(:west, 14_000, 0),
    facing(:west, 4000, 6000),
  ]
  kept = [in_rows(5000, 6000, 5000), in_rows(5000, 5000, 5000), last_within, together]
  expect chosen(start, kept, 1) == last_within
}

// Follows the rules for `--lifts` word for word.
fn trimmed_by_hand(
  site: Site,
  start: [Spot],
  found: [Spot],
  storms: [Storm],
  limit: Int,
) -> List<Spot> {
  var spots = copy found, lifted = 0
  for i, spot in found {
    if spot != start[i] { lifted += 1 }
  }

  while lifted > limit
      or total_digging(Layout(site, spots), storms) > total_digging(Layout(site, start), storms) {
    var best: (Int, Effort)? = none
    for i, home in start {
      if spots[i] == home { continue }
      var tried = copy spots
      tried[i] = home
      need = total_digging(Layout(site, tried) catch _ { continue }, storms)
      if best is not some((_, least)) or need < least { best = (i, need) }
    }

    (index, _) = best else return start
    spots[index] = start[index]
    lifted -= 1
  }

  spots
}

// The containers are crowded together, so that they're often in each other's way.
fn scatter(site: Site, edit rng: Rng) -> Layout {
  from site

  loop {
    var spots = List<Spot>()
    for _ in site.containers {
      spots.push(facing(End.all[rng.below(4)], 1000 * rng.between(4, 8), 1000 * rng.between(0, 7)))
    }

    return Layout(site, spots) catch _ { continue }
  }
}

fn crowded_yard() -> Site {
  site_of(
    yard_json.replace(
      `{"name": "a"`,
      `{"name": "d", "length": 2, "width": 1, "door": {}}, {"name": "a"`,
    ),
    flat_heights(12, 12),
  )
}

test "any two layouts are trimmed as they would be by hand" (seed: u64) {
  yard = crowded_yard()
  storms = weather.parse(weather_header + "2026-05-01 00:00,2,90,{each(0, 18)},30")
  var rng = random.new(seed)
  pair = [scatter(yard, edit rng), scatter(yard, edit rng)]
  ranked = pair.sorted_by(chosen => total_digging(chosen, storms))
  (found, start) = (ranked[0], ranked[1])
  for limit in 1..=4 {
    expect trim(start, found, storms, limit).spots
      == trimmed_by_hand(yard, start.spots, found.spots, storms, limit)
  }
}

test "any search's answer is kept within the limit as it would be by hand" (seed: u64) {
  yard = crowded_yard()
  storms = weather.parse(weather_header + "2026-05-01 00:00,2,90,{each(0, 18)},30")
  var rng = random.new(seed)
  start = scatter(yard, edit rng)
  found = search.improve(start, storms, 48, seed, (_, _) => {})
  for limit in 1..=3 {
    var best = trimmed_by_hand(yard, start.spots, found.best().spots, storms, limit)
    within = found.kept.filter(kept => {
      List.filled_by(4, i => kept.spots[i] != start.spots[i]).count(is_moved => is_moved) <= limit
    })

    if within.last() is some(last)
        and total_digging(last, storms) < total_digging(Layout(yard, best), storms) {
      best = last.spots
    }

    expect choose(found, storms, limit).spots == best
  }
}
