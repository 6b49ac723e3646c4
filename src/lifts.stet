// Keeps a suggestion within the crane's time, by putting containers back where they started.
import parallel
import ./layout { Layout }
import ./season { total_digging }
import ./weather { Storm }

pub type Limit = Int where 1 <= it <= 1000

// Returns the positions in site.json of the containers that the crane has to lift, even if only to
// turn them end for end.
pub fn between(before: Layout, after: Layout) -> List<Int> {
  var lifted = List<Int>()
  for i, spot in before.spots {
    if after.spots[i] != spot { lifted.push(i) }
  }

  lifted
}

// Puts containers back one at a time, until what's left of `found` takes no more lifts than the
// limit. Some moves only pay together, so it goes on while that needs more digging than the start.
pub fn trim(start: Layout, found: Layout, storms: [Storm], limit: Limit?) -> Layout {
  from start, found

  most = limit else return found
  if between(start, found).size <= most { return found }

  at_start = total_digging(start, storms)
  var left = found
  loop {
    // If the containers are all in each other's way, as after a swap, they can only go back
    // together.
    left = best_return(start, left, storms) else return start
    if between(start, left).size <= most and total_digging(left, storms) <= at_start { return left }
  }
}

// Puts back the container whose return leaves the least digging, or the first of those that tie.
// Returns none if no container can go back.
fn best_return(start: Layout, current: Layout, storms: [Storm]) -> Layout? {
  from start

  candidates = between(start, current).filter_map(i => put_back(start, current, i))
  needs = parallel.map(candidates, candidate => total_digging(candidate, storms))
  candidates[try needs.find_min_by(need => need)]
}

// Returns none if the container's return would break a rule, as when another has taken its place.
fn put_back(start: Layout, current: Layout, index: Int) -> Layout? {
  from start

  var spots = copy current.spots
  spots[index] = start.spots[index]
  Layout(start.site, spots) catch _ { return none }
}
