// Makes a suggestion from what the search found. It keeps within the crane's time by putting
// containers back where they started, or by going back to a layout that the search passed.
import parallel
import ./effort { Effort }
import ./layout { Layout }
import ./lifts { Limit }
import ./search { Found, is_worth_it }
import ./season { Score, score_of, total_digging }
import ./spot { Spot }
import ./weather { Storm }

// All that `suggest` has to say.
pub type Suggestion {
  pub readonly start: Layout,
  pub readonly layout: Layout,
  pub readonly scores: List<Score>,  // Of those two layouts.
  pub readonly tried: Size,
  pub readonly given_up: GivenUp?,
}
  claim identical(@layout.site, @start.site)

// What the search's own layout would have taken, where the limit ruled it out.
pub data GivenUp { lifts: Size, digging: Effort }

pub fn Suggestion.new(found: Found, start_name: Str, storms: [Storm], limit: Limit?) -> Suggestion {
  from found
  proved require found.has_only_gains(storms)
  claim identical(result.start, found.start)
  claim identical(result.layout, choose(found, storms, limit))

  (start, best) = (found.start, found.best())
  chosen = choose(found, storms, limit)
  Suggestion {
    start,
    layout: chosen,
    scores: [score_of(start_name, start, storms), score_of("suggested", chosen, storms)],
    tried: found.tried,
    given_up: if chosen.spots == best.spots {
      none
    } else {
      GivenUp { lifts: lifts.between(start, best).size, digging: total_digging(best, storms) }
    },
  }
}

// Each container has its spot from one layout or the other.
spec fn is_mix(spots: [Spot], one: [Spot], other: [Spot]) -> Bool {
  every i, spot in spots { spot == one.get(i) or spot == other.get(i) }
}

// Returns the better of what putting containers back leaves, and the last layout within the limit
// that the search kept.
fn choose(found: Found, storms: [Storm], limit: Limit?) -> Layout {
  from found
  proved require found.has_only_gains(storms)
  spec start = found.start

  // It's within the limit, and never needs more digging than the start.
  claim identical(result.site, start.site)
  claim if limit is some(most) { lifts.count(start.spots, result.spots) <= most }
  claim total_digging(result, storms) <= total_digging(start, storms)

  // Nothing moves if the search kept no layout, and otherwise the moves save at least 0.1 m³.
  claim if found.kept.is_empty() {
    result.spots == start.spots
  } else {
    result.spots != start.spots and is_worth_it(start, result, storms)
  }

  // The search kept it, or else each container is where it started or where the search left it.
  claim is_mix(result.spots, start.spots, found.best().spots)
    or any each in found.kept { result.spots == each.spots }

  // The search's layout is only changed if it's over the limit.
  claim if limit is not some(most) or lifts.count(start.spots, found.best().spots) <= most {
    identical(result, found.best())
  }

  most = limit else return found.best()
  if lifts.between(found.start, found.best()).size <= most { return found.best() }

  left = trim(found.start, found.best(), storms, most)
  better_of(left, last_within(found, most), storms)
}

// Returns the last layout within the limit that the search kept.
fn last_within(found: Found, limit: Limit) -> read Layout {
  proved require every each in found.kept { identical(each.site, found.start.site) }
  claim lifts.count(found.start.spots, result.spots) <= limit
  claim any each in found.kept { identical(result, each) }

  found.kept.last_where(each => lifts.between(found.start, each).size <= limit)
    else panic("the first layout that's kept takes one lift")
}

// Returns the one that needs less digging, or on a tie the first.
fn better_of(take first: Layout, second: Layout, storms: [Storm]) -> Layout {
  from first, second
  claim identical(result, old first) or identical(result, second)
  claim total_digging(result, storms)
    == min(total_digging(old first, storms), total_digging(second, storms))

  if total_digging(second, storms) < total_digging(first, storms) { second } else { first }
}

// Puts containers back one at a time, until what's left of `found` takes no more lifts than the
// limit. Some moves only pay together, so it goes on while that needs more digging than the start.
fn trim(start: Layout, found: Layout, storms: [Storm], limit: Limit) -> Layout {
  from start, found
  proved require identical(found.site, start.site)
  proved require total_digging(found, storms) <= total_digging(start, storms)

  // What's left is within the limit, and never needs more digging than the start.
  claim identical(result.site, start.site)
  claim lifts.count(start.spots, result.spots) <= limit
  claim total_digging(result, storms) <= total_digging(start, storms)

  // Each container is where it started, or where the search put it.
  claim is_mix(result.spots, start.spots, found.spots)

  // Nothing is put back unless the search's layout is over the limit.
  claim if lifts.count(start.spots, found.spots) <= limit { identical(result, found) }

  at_start = total_digging(start, storms)
  var left = found
  while lifts.between(start, left).size > limit or total_digging(left, storms) > at_start {
    // If the containers are all in each other's way, as after a swap, they can only go back
    // together.
    left = best_return(start, left, storms) else return start
  }

  left
}

// Puts back the container whose return leaves the least digging, or the first of those that tie.
// Returns none if no container can go back.
fn best_return(start: Layout, current: Layout, storms: [Storm]) -> Layout? {
  from start
  proved require identical(current.site, start.site)
  claim (result is none) == every i in 0..start.spots.size { not can_return(start, current, i) }
  claim if result is some(best) {
    any i in 0..start.spots.size {
      can_return(start, current, i) and best.spots == put_back(start, current, i)?.spots
    }
  }

  claim every i in 0..start.spots.size {
    if can_return(start, current, i) and put_back(start, current, i) is some(other) {
      result is some(best) and total_digging(best, storms) <= total_digging(other, storms)
    }
  }

  candidates = lifts.between(start, current).filter_map(i => put_back(start, current, i))
  needs = parallel.map(candidates, candidate => total_digging(candidate, storms))
  candidates[try needs.find_min_by(need => need)]
}

spec fn can_return(start: Layout, current: Layout, index: Int) -> Bool {
  current.spots[index] != start.spots[index] and put_back(start, current, index) is not none
}

// Returns none if the container's return would break a rule, as when another has taken its place.
fn put_back(start: Layout, current: Layout, index: Int) -> Layout? {
  from start
  claim if result is some(next) {
    next.spots.size == current.spots.size and every i, spot in next.spots {
      spot == if i == index { start.spots[i] } else { current.spots[i] }
    }
  }

  var spots = copy current.spots
  spots[index] = start.spots[index]
  Layout(start.site, spots) catch _ { return none }
}
