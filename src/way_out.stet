// Whether a person can walk from a place to open country. A ring of containers would keep a door
// free of snow without standing on it, so a search for the least digging has to be told not to
// build one.
import ./geometry { Rect }

pub const full_width = 1000

// A way out should be a metre wide, but buildings may leave less.
const widths = [full_width, 900, 800, 700, 600, 500, 400, 300, 200, 100, 1]

// Returns how wide the way out is, up to a metre, or none if the place is shut in.
pub fn width(place: Rect, obstacles: [Rect]) -> Int? {
  // The rule for layouts is stated through this, so it mustn't ask for less than the buildings
  // leave.
  claim if result is some(found) { 1 <= found <= 1000 and exists(place, obstacles, found) }

  claim every tenths in 1..=10 {
    if exists(place, obstacles, 100 * tenths) { result is some(found) and found >= 100 * tenths }
  }

  claim if exists(place, obstacles, 1) { result is not none }

  widths.first_where(walker => exists(place, obstacles, walker))
}

// The person is a square that's `walker` millimetres wide.
pub fn exists(place: Rect, obstacles: [Rect], walker: Int) -> Bool {
  // The walker's south-west corner only needs to travel on these lines. On each, it brushes an
  // obstacle or a side of the place. The outermost lines are beyond every obstacle.
  rects = obstacles + [place]
  xs = lines(rects.flat_map(each => [each.west, each.east]), walker)
  ys = lines(rects.flat_map(each => [each.south, each.north]), walker)

  var pending = List<(Int, Int)>(), seen = Set<(Int, Int)>()
  for i, x in xs {
    if not starts_within(x, place.west, place.east, walker) { continue }
    for j, y in ys {
      if starts_within(y, place.south, place.north, walker)
          and is_clear(swept(x, y, x, y, walker), obstacles) {
        pending.push((i, j))
      }
    }
  }

  while pending.pop() is some((i, j)) {
    if i == 0 or j == 0 or i == xs.size - 1 or j == ys.size - 1 { return true }
    for (next_i, next_j) in [(i - 1, j), (i + 1, j), (i, j - 1), (i, j + 1)] {
      if seen.has((next_i, next_j)) { continue }
      if is_clear(swept(xs[i], ys[j], xs[next_i], ys[next_j], walker), obstacles) {
        seen.add((next_i, next_j))
        pending.push((next_i, next_j))
      }
    }
  }

  false
}

fn lines(sides: [Int], walker: Int) -> List<Int> {
  var positions = sides.flat_map(side => [side - walker, side])
  positions.sort()
  positions.dedup()
  positions
}

// The walker starts wholly inside the place, or astride it if it's narrower. Merely touching it
// wouldn't do, since a shoulder fits through a gap that a body doesn't.
fn starts_within(position: Int, start: Int, end: Int, walker: Int) -> Bool {
  min(start, end - walker) <= position <= max(start, end - walker)
}

// Returns the ground that the walker covers in one straight step.
fn swept(x1: Int, y1: Int, x2: Int, y2: Int, walker: Int) -> Rect {
  Rect {
    west: min(x1, x2),
    south: min(y1, y2),
    east: max(x1, x2) + walker,
    north: max(y1, y2) + walker,
  }
}

fn is_clear(area: Rect, obstacles: [Rect]) -> Bool {
  not obstacles.any(each => each.overlaps(area))
}
