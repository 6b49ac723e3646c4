// Looks for a layout that needs less digging. Each round tries a few ways to move one container,
// takes each through the whole season, and keeps the best of them if it's an improvement.
import parallel
import random { Rng }
import ./effort { Effort }
import ./layout { Layout }
import ./lifts
import ./season { total_digging }
import ./site { Site }
import ./spot { Axis, Spot, footprint }
import ./way_out
import ./weather { Storm }

// This doesn't depend on the number of cores, so that a seed gives one answer on any of them.
const round_size = 8

// A try is given up after this many random moves that all break a rule.
const attempts_per_try = 200

// How far a nudge may move a container each way, in millimetres.
const nudge_reach = 5000

// The share of a container's moves that turn it end for end where it stands, if it has a door.
const turning_share = 0.1

// Nobody can walk into a courtyard through less than this, in millimetres.
const narrowest_entrance = 500

// Nobody would start the crane to save less than this, which is 0.1 m³, in micrometres on a square
// millimetre.
const worthwhile_saving = 100_000_000_000

// `kept` has each layout that was the best so far, in order, without the start. `tried` counts the
// other layouts that were taken through the season.
pub data Found { start: Layout, kept: List<Layout>, tried: Size }

// Returns the layout that the search ended with.
pub fn Found.best(self) -> read Layout { @kept.last() else @start }

// Each layout that was kept is worth moving to, and the first takes just one lift.
pub spec fn Found.has_only_gains(self, storms: [Storm]) -> Bool {
  (every each in @kept {
    identical(each.site, @start.site) and is_worth_it(@start, each, storms)
  }) and (@kept.is_empty() or lifts.count(@start.spots, @kept[0].spots) <= 1)
}

// The other layout saves at least 0.1 m³.
pub spec fn is_worth_it(start: Layout, other: Layout, storms: [Storm]) -> Bool {
  cell_mm = start.site.terrain.grid.cell_mm
  saving = total_digging(start, storms) - total_digging(other, storms)
  Int(saving) >= worthwhile_saving.ceil_div(cell_mm * cell_mm)
}

// `on_progress` gets the number of layouts tried so far and the digging, for each one that's kept.
pub fn improve(
  start: Layout,
  storms: [Storm],
  tries: Size,
  seed: u64,
  on_progress: fn(Int, Effort),
) -> Found {
  from start
  claim identical(result.start, start)

  // A suggestion is for the same site, and never needs more digging than the start.
  claim identical(result.best().site, start.site)
  claim total_digging(result.best(), storms) <= total_digging(start, storms)
  claim result.has_only_gains(storms)

  // Each container stays where it was, or goes wholly inside a parking area.
  claim moves_only_to_parking(start.site, start.spots, result.best().spots)
  claim every each in result.kept { moves_only_to_parking(start.site, start.spots, each.spots) }

  cell_mm = start.site.terrain.grid.cell_mm
  worthwhile = Effort(worthwhile_saving.ceil_div(cell_mm * cell_mm))
  var best = start, least = total_digging(start, storms), tried = 0, rng = random.new(seed)
  var kept = List<Layout>()
  for done in 0..tries by round_size {
    invariant least == total_digging(best, storms) and least <= total_digging(start, storms)

    // `best` is the start until a layout is kept, and from then on the last that was.
    invariant identical(best, if kept.is_empty() { start } else { kept[kept.size - 1] })
    invariant every each in kept {
      identical(each.site, start.site) and is_worth_it(start, each, storms)
    }

    invariant kept.is_empty() or lifts.count(start.spots, kept[0].spots) <= 1

    candidates = moves_from(start.site, best.spots, min(round_size, tries - done), edit rng)
    tried += candidates.size

    needs = parallel.map(candidates, candidate => total_digging(candidate, storms))
    winner = needs.find_min_by(need => need) else continue
    if least - needs[winner] >= worthwhile {
      best = candidates[winner]
      least = needs[winner]
      kept.push(best)
      on_progress(tried, least)
    }
  }

  Found { start, kept, tried }
}

spec fn moves_only_to_parking(site: Site, before: [Spot], after: [Spot]) -> Bool {
  after.size == before.size and after.size == site.containers.size and every i, spot in after {
    spot == before[i]
      or any lot in site.parking { lot.contains(footprint(site.containers[i], spot)) }
  }
}

// Returns up to `count` layouts, each with one container moved to somewhere in a parking area.
fn moves_from(site: Site, current: [Spot], count: Int, edit rng: Rng) -> List<Layout> {
  from site
  claim every each in result { identical(each.site, site) }
  claim every each in result { moves_only_to_parking(site, current, each.spots) }
  claim every each in result { lifts.count(current, each.spots) <= 1 }

  var moves = List<Layout>()
  if current.is_empty() { return moves }

  buildings = site.buildings.map(building => building.area)
  for _ in 0..count * attempts_per_try {
    index = rng.below(current.size)
    spot = propose(site, current[index], edit rng)
    area = footprint(site.containers[index], spot)
    if spot == current[index] or not site.parking.any(lot => lot.contains(area)) { continue }

    // A layout's rules can't tell whether a door into a closed courtyard is blocked, so stay out.
    if not way_out.exists(area, buildings, narrowest_entrance) { continue }

    var spots = copy current
    spots[index] = spot
    proof lifts.one_move_is_one_lift(current, spots, index)
    moves.push(Layout(site, spots) catch _ { continue })
    if moves.size == count { break }
  }

  moves
}

// Returns a random spot for a container, which may break a rule. One with a door is either turned
// end for end where it stands, or moved with its door at either end.
fn propose(site: Site, spot: Spot, edit rng: Rng) -> Spot {
  end = spot.door else return relocate(site, spot, edit rng)
  if rng.chance(turning_share) { return Spot { ..spot, door: end.opposite() } }

  moved = relocate(site, spot, edit rng)
  ends = moved.along.ends()
  Spot { ..moved, door: ends[rng.below(ends.size)] }
}

// Either nudges a container or sends it anywhere in a parking area. It moves by whole cells, since
// the simulation can't see less.
fn relocate(site: Site, spot: Spot, edit rng: Rng) -> Spot {
  step = site.terrain.grid.cell_mm
  along = if rng.chance(0.5) { Axis.east_west } else { Axis.north_south }
  if rng.chance(0.5) {
    reach = nudge_reach.ceil_div(step)
    return Spot {
      x: spot.x + step * rng.between(-reach, reach),
      y: spot.y + step * rng.between(-reach, reach),
      along,
    }
  }

  lot = site.parking[rng.below(site.parking.size)]
  Spot {
    x: lot.west + step * rng.between(0, (lot.east - lot.west) / step),
    y: lot.south + step * rng.between(0, (lot.north - lot.south) / step),
    along,
  }
}
