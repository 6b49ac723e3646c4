// Counts the crane's lifts between one layout and another.
import ./layout { Layout }
import ./spot { Spot }

pub type Limit = Int where 1 <= it <= 1000

// Returns the positions in site.json of the containers that the crane has to lift, even if only to
// turn them end for end.
pub fn between(before: Layout, after: Layout) -> List<Int> {
  proved require identical(before.site, after.site)
  claim result.size == count(before.spots, after.spots)
  claim every i: Int {
    result.has(i) == (0 <= i < before.spots.size and before.spots[i] != after.spots[i])
  }

  var lifted = List<Int>()
  for i, spot in before.spots {
    if after.spots[i] != spot { lifted.push(i) }
  }

  lifted
}

pub spec fn count(before: [Spot], after: [Spot]) -> Int {
  range_list(0, before.size).count(i => before.get(i) != after.get(i))
}

pub proof fn one_move_is_one_lift(before: [Spot], after: [Spot], moved: Int) {
  require every i in 0..before.size { i == moved or before.get(i) == after.get(i) }
  claim count(before, after) <= 1
}
