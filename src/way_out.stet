// Whether a person can walk from a place to open country. A ring of containers would keep a door
// free of snow without standing on it, so a search for the least digging has to be told not to
// build one.
import ./geometry { Rect }

pub const full_width = 1000

// A way out should be a metre wide, but buildings may leave less.
const widths = [full_width, 900, 800, 700, 600, 500, 400, 300, 200, 100, 1]

// Returns how wide the way out is, up to a metre, or none if the place is shut in.
pub fn width(place: Rect, obstacles: [Rect]) -> Int? {
  // The rule for layouts is stated through this, so it mustn't ask for less than the buildings
  // leave.
  claim if result is some(found) { 1 <= found <= 1000 and exists(place, obstacles, found) }

  claim every tenths in 1..=10 {
    if exists(place, obstacles, 100 * tenths) { result is some(found) and found >= 100 * tenths }
  }

  claim if exists(place, obstacles, 1) { result is not none }

  widths.first_where(walker => exists(place, obstacles, walker))
}

// The person is round, and `walker` millimetres across. They can get out unless they're inside a
// ring of obstacles, each too close to the next to pass between. Looking for such a ring takes as
// long whichever way the way out lies, and however it winds.
pub fn exists(place: Rect, obstacles: [Rect], walker: Int) -> Bool {
  var solid = obstacles.map(each => in_micrometres(each))
  solid.sort_by_int(each => each.west)
  radius = 500 * walker
  neighbors = close_neighbors(solid, 2 * radius)
  starts(in_micrometres(place), solid, radius).any(start => not is_ringed(start, solid, neighbors))
}

// Millimetres would be too coarse for the middle of a gap, so all that follows is in micrometres.
fn in_micrometres(rect: Rect) -> Rect {
  Rect {
    west: 1000 * rect.west,
    south: 1000 * rect.south,
    east: 1000 * rect.east,
    north: 1000 * rect.north,
  }
}

data Point { x: Int, y: Int }

// Returns where the walker's centre may start, which is with their body wholly inside the place, or
// astride it if it's narrower. Merely touching it wouldn't do, since a shoulder fits through a gap
// that a body doesn't. Any way out crosses the edge of that ground, so one point is enough for each
// clear stretch of the edge. Such a stretch begins at a corner, or just past an obstacle.
fn starts(place: Rect, obstacles: [Rect], radius: Int) -> List<Point> {
  centres = Rect {
    west: min(place.west + radius, place.east - radius),
    south: min(place.south + radius, place.north - radius),
    east: max(place.west + radius, place.east - radius),
    north: max(place.south + radius, place.north - radius),
  }

  near = obstacles.filter(each => is_closer(radius, each, centres))
  var points = List<Point>()
  for y in [centres.south, centres.north] {
    points.push(Point { x: centres.west, y })
    for each in near {
      points.push(Point { x: each.east + clearance(radius, y, each.south, each.north), y })
    }
  }

  for x in [centres.west, centres.east] {
    points.push(Point { x, y: centres.south })
    for each in near {
      points.push(Point { x, y: each.north + clearance(radius, x, each.west, each.east) })
    }
  }

  points.filter(point => {
    spot = Rect { west: point.x, south: point.y, east: point.x, north: point.y }
    centres.contains(spot) and not near.any(each => is_closer(radius, each, spot))
  })
}

// A walker goes along the line `at`, past an obstacle that reaches from `low` to `high` across it.
// Returns how far beyond the obstacle their centre has to be.
fn clearance(radius: Int, at: Int, low: Int, high: Int) -> Int {
  aside = (at - at.clamp(low, high)).abs()
  if aside >= radius { return 0 }
  (radius * radius - aside * aside - 1).isqrt() + 1
}

// For each obstacle, lists those that are less than `gap` from it. They're in order from the west.
fn close_neighbors(obstacles: [Rect], gap: Int) -> List<List<Int>> {
  var neighbors = List.filled(obstacles.size, List<Int>())
  for i, each in obstacles {
    for j in i + 1..obstacles.size {
      if obstacles[j].west >= each.east + gap { break }
      if is_closer(gap, each, obstacles[j]) {
        neighbors[i].push(j)
        neighbors[j].push(i)
      }
    }
  }

  neighbors
}

// A ring goes round the point if it passes north of it an odd number of times. There's such a ring
// if two chains lead to the same obstacle, and one has passed an odd number of times and one
// hasn't.
fn is_ringed(point: Point, obstacles: [Rect], neighbors: [List<Int>]) -> Bool {
  var is_odd: List<Bool?> = List.filled(obstacles.size, none), pending = List<(Int, Bool)>()
  for first in 0..obstacles.size {
    if is_odd[first] is none { pending.push((first, false)) }
    while pending.pop() is some((i, odd)) {
      if is_odd[i] is some(before) {
        if before != odd { return true }
        continue
      }

      is_odd[i] = odd
      for j in neighbors[i] {
        pending.push((j, odd != passes_north(point, obstacles[i], obstacles[j])))
      }
    }
  }

  false
}

// Whether a chain crosses the line due north of the point, as it goes from one obstacle's west side
// to a neighbor's, by way of the middle of the gap between them.
fn passes_north(point: Point, a: Rect, b: Rect) -> Bool {
  middle = (max(a.south, b.south) + min(a.north, b.north)) / 2
  (a.west > point.x) != (b.west > point.x) and middle > point.y
}

// Whether the shortest straight line between the two is shorter than this. The first two tests keep
// the squares from overflowing.
fn is_closer(distance: Int, a: Rect, b: Rect) -> Bool {
  east = max(max(a.west, b.west) - min(a.east, b.east), 0)
  north = max(max(a.south, b.south) - min(a.north, b.north), 0)
  east < distance and north < distance and east * east + north * north < distance * distance
}
