// Whether a person can walk from a place to open country. A ring of containers would keep a door
// free of snow without standing on it, so a search for the least digging has to be told not to
// build one.
import ./geometry { Rect, gap, space_between }

pub const full_width = 1000

// A way out should be a metre wide, but buildings may leave less.
const widths = [full_width, 900, 800, 700, 600, 500, 400, 300, 200, 100, 1]

// Returns how wide the way out is, up to a metre, or none if the place is shut in.
pub fn width(place: Rect, obstacles: [Rect]) -> Int? {
  // The rule for layouts is stated through this, so it mustn't ask for less than the buildings
  // leave.
  claim if result is some(found) { 1 <= found <= 1000 and exists(place, obstacles, found) }

  claim every tenths in 1..=10 {
    if exists(place, obstacles, 100 * tenths) { result is some(found) and found >= 100 * tenths }
  }

  claim if exists(place, obstacles, 1) { result is not none }

  widths.first_where(walker => exists(place, obstacles, walker))
}

// The person is round, and `walker` millimetres across. They can get out unless they're inside a
// ring of obstacles, each too close to the next to pass between. Looking for such a ring takes as
// long whichever way the way out lies, and however it winds.
pub fn exists(place: Rect, obstacles: [Rect], walker: Int) -> Bool {
  var solid = obstacles.map(each => FineRect(each))
  solid.sort_by_int(each => each.west)
  diameter = micrometres(walker)
  neighbors = close_neighbors(solid, diameter)
  starts(FineRect(place), solid, diameter / 2).any(start => not is_ringed(start, solid, neighbors))
}

// Half of a millimetre matters to a walker's radius and to the middle of a gap, so all that follows
// is in micrometres.
data FineRect { west: Int, south: Int, east: Int, north: Int }
data FinePoint { x: Int, y: Int }

fn micrometres(millimetres: Int) -> Int { 1000 * millimetres }

fn FineRect.new(rect: Rect) -> FineRect {
  FineRect {
    west: micrometres(rect.west),
    south: micrometres(rect.south),
    east: micrometres(rect.east),
    north: micrometres(rect.north),
  }
}

// Returns where the walker's centre may start, which is with their body wholly inside the place, or
// astride it if it's narrower. Merely touching it wouldn't do, since a shoulder fits through a gap
// that a body doesn't. Any way out crosses the edge of that ground, so one point is enough for each
// clear stretch of the edge. Such a stretch begins at a corner, or just past an obstacle.
fn starts(place: FineRect, obstacles: [FineRect], radius: Int) -> List<FinePoint> {
  centres = FineRect {
    west: min(place.west + radius, place.east - radius),
    south: min(place.south + radius, place.north - radius),
    east: max(place.west + radius, place.east - radius),
    north: max(place.south + radius, place.north - radius),
  }

  near = obstacles.filter(each => is_closer(radius, each, centres))
  var points = List<FinePoint>()
  for y in [centres.south, centres.north] {
    points.push(FinePoint { x: centres.west, y })
    for each in near {
      points.push(FinePoint { x: each.east + clearance(radius, y, each.south, each.north), y })
    }
  }

  for x in [centres.west, centres.east] {
    points.push(FinePoint { x, y: centres.south })
    for each in near {
      points.push(FinePoint { x, y: each.north + clearance(radius, x, each.west, each.east) })
    }
  }

  points.filter(point => {
    spot = FineRect { west: point.x, south: point.y, east: point.x, north: point.y }
    centres.west <= point.x <= centres.east
      and centres.south <= point.y <= centres.north
      and not near.any(each => is_closer(radius, each, spot))
  })
}

// A walker goes along the line `at`, past an obstacle that reaches from `low` to `high` across it.
// Returns how far beyond the obstacle their centre has to be, to be a radius from its corner.
fn clearance(radius: Int, at: Int, low: Int, high: Int) -> Int {
  // That's far enough, and a micrometre less isn't.
  spec beside = gap(at, at, low, high)
  claim radius < 0 or result * result + beside * beside >= radius * radius
  claim result == 0 or (result - 1) * (result - 1) + beside * beside < radius * radius

  aside = space_between(at, at, low, high)
  if aside >= radius { return 0 }
  root_rounded_up(radius * radius - aside * aside)
}

// `isqrt` rounds down, so it gives the last number whose square is under n when it's given n - 1.
// The next number is then the first whose square isn't.
fn root_rounded_up(n: Int) -> Int {
  require n > 0
  claim result > 0 and (result - 1) * (result - 1) < n <= result * result

  (n - 1).isqrt() + 1
}

// For each obstacle, lists those that are too close to it for the walker to pass between. The
// obstacles are in order from the west.
fn close_neighbors(obstacles: [FineRect], diameter: Int) -> List<List<Int>> {
  var neighbors = List.filled(obstacles.size, List<Int>())
  for i, each in obstacles {
    for j in i + 1..obstacles.size {
      if obstacles[j].west >= each.east + diameter { break }
      if is_closer(diameter, each, obstacles[j]) {
        neighbors[i].push(j)
        neighbors[j].push(i)
      }
    }
  }

  neighbors
}

// A ring goes round the point if it passes north of it an odd number of times. There's such a ring
// if two chains lead to the same obstacle, and one has passed an odd number of times and one
// hasn't.
fn is_ringed(point: FinePoint, obstacles: [FineRect], neighbors: [List<Int>]) -> Bool {
  var is_odd: List<Bool?> = List.filled(obstacles.size, none), pending = List<(Int, Bool)>()
  for first in 0..obstacles.size {
    if is_odd[first] is none { pending.push((first, false)) }
    while pending.pop() is some((i, odd)) {
      if is_odd[i] is some(before) {
        if before != odd { return true }
        continue
      }

      is_odd[i] = odd
      for j in neighbors[i] {
        pending.push((j, odd != passes_north(point, obstacles[i], obstacles[j])))
      }
    }
  }

  false
}

// Whether a chain crosses the line due north of the point, on its way between two neighbors. The
// point is somewhere that the walker's centre can be.
//
// A chain may take any path over ground where that centre can't be, so this takes a simple one. It
// leaves one obstacle's west side due north or south, goes due east or west at the height `middle`,
// and then due north or south to the other's west side. `middle` is in both obstacles if they share
// any height, and otherwise halfway between their nearest corners. They're less than a diameter
// apart, so the whole path is less than a radius from one or the other.
//
// Each west side joins one link of the chain to the next. Only the level leg can cross the line,
// and it does if the west sides are on opposite sides of the point and the leg is north of it.
fn passes_north(point: FinePoint, a: FineRect, b: FineRect) -> Bool {
  middle = (max(a.south, b.south) + min(a.north, b.north)) / 2
  (a.west > point.x) != (b.west > point.x) and middle > point.y
}

// Whether the shortest straight line between the two is shorter than this. At exactly the distance
// it's false, as a walker fits a gap of just their width. `Rect.is_within` is true there, as a door
// may be just `within` from a route.
fn is_closer(distance: Int, a: FineRect, b: FineRect) -> Bool {
  spec across = gap(a.west, a.east, b.west, b.east)
  spec up = gap(a.south, a.north, b.south, b.north)
  claim result == (distance > 0 and across * across + up * up < distance * distance)

  east = space_between(a.west, a.east, b.west, b.east)
  north = space_between(a.south, a.north, b.south, b.north)

  // The first two tests only keep the squares from overflowing.
  east < distance and north < distance and east * east + north * north < distance * distance
}
