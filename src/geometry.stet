// Positions on the site, in whole millimetres east and north of the map's south-west corner.

// A distance as the technician's files give it. Its `units` are millimetres. The range takes in any
// map, and keeps sums of distances from overflowing.
pub type Metres = Thousandths where -1_000_000 <= it <= 1_000_000
pub type Thousandths = Decimal(3)

pub const farthest_mm = 1_000_000_000  // The end of the range of Metres.

pub fn format_metres(millimetres: Int) -> Text {
  Thousandths.units(millimetres).text().without_trailing_zeros()
}

// A rectangle whose sides run along the map's axes.
pub data Rect { west: Int, south: Int, east: Int, north: Int }

// Rectangles that only touch don't overlap.
pub fn Rect.overlaps(self, other: Rect) -> Bool {
  max(@west, other.west) < min(@east, other.east)
    and max(@south, other.south) < min(@north, other.north)
}

pub fn Rect.contains(self, other: Rect) -> Bool {
  @west <= other.west and other.east <= @east and @south <= other.south and other.north <= @north
}

// Returns the part that's inside the frame.
pub fn Rect.clipped_to(self, frame: Rect) -> Rect {
  Rect {
    west: max(@west, frame.west),
    south: max(@south, frame.south),
    east: min(@east, frame.east),
    north: min(@north, frame.north),
  }
}

// Whether the shortest straight line between the two is no longer than this.
pub fn Rect.is_within(self, distance: Int, other: Rect) -> Bool {
  claim result == lie_within(distance, self, other)

  east = space_between(@west, @east, other.west, other.east)
  north = space_between(@south, @north, other.south, other.north)
  east * east + north * north <= distance * distance
}

// Returns the space between two stretches of one axis, in any unit, or 0 if they meet.
pub fn space_between(start: Int, end: Int, other_start: Int, other_end: Int) -> Int {
  claim result == gap(start, end, other_start, other_end)

  max(max(start, other_start) - min(end, other_end), 0)
}

pub spec fn lie_within(distance: Int, a: Rect, b: Rect) -> Bool {
  east = gap(a.west, a.east, b.west, b.east)
  north = gap(a.south, a.north, b.south, b.north)
  east * east + north * north <= distance * distance
}

// The space between two stretches of one axis.
pub spec fn gap(start: Int, end: Int, other_start: Int, other_end: Int) -> Int {
  max(max(start, other_start) - min(end, other_end), 0)
}

// Returns rectangles that cover just the ground that's in one of the areas and in none of the
// holes.
pub fn subtract(areas: [Rect], holes: [Rect]) -> List<Rect> {
  claim every x: Int, y: Int {
    any_covers(result, x, y) == (any_covers(areas, x, y) and not any_covers(holes, x, y))
  }

  var rest = copy areas
  for hole in holes {
    if rest.any(area => area.overlaps(hole)) { rest = rest.flat_map(area => area.without(hole)) }
  }

  rest
}

fn Rect.without(self, hole: Rect) -> List<Rect> {
  claim every x: Int, y: Int {
    any_covers(result, x, y) == (covers(self, x, y) and not covers(hole, x, y))
  }

  if not @overlaps(hole) { return [self] }
  cut = hole.clipped_to(self)
  [
    Rect { ..self, east: cut.west },
    Rect { ..self, west: cut.east },
    Rect { ..cut, south: @south, north: cut.south },
    Rect { ..cut, south: cut.north, north: @north },
  ].filter(part => part.west < part.east and part.south < part.north)
}

// Returns rectangles that cover all ground within half the width of a straight line. A slanting
// line gets a staircase of thin slices, which errs on the wide side by at most one slice.
pub fn strip(from: (Int, Int), to: (Int, Int), width: Int) -> List<Rect> {
  require width > 0

  reach = width.ceil_div(2)
  if from.0 == to.0 or from.1 == to.1 {
    return [
      Rect {
        west: min(from.0, to.0) - reach,
        south: min(from.1, to.1) - reach,
        east: max(from.0, to.0) + reach,
        north: max(from.1, to.1) + reach,
      },
    ]
  }

  ((x, y), northern) = if from.1 < to.1 { (from, to) } else { (to, from) }
  (east, north) = (northern.0 - x, northern.1 - y)
  radius = reach + 1  // The millimetre is for rounding.
  thickness = max(width / 40, 25)
  var slices = List<Rect>()
  for low in -radius..north + radius by thickness {
    high = min(low + thickness, north + radius)
    slices.push(Rect {
      west: x - farthest_east(-east, north, radius, low, high),
      south: y + low,
      east: x + farthest_east(east, north, radius, low, high),
      north: y + high,
    })
  }

  slices
}

// A circle slides from 0, 0 to `east`, `north`. Returns how far east it reaches between the
// parallels at `low` and `high`.
fn farthest_east(east: Int, north: Int, radius: Int, low: Int, high: Int) -> Int {
  require north > 0 and low <= high

  // That's on the parallel that's nearest to the line's eastern end.
  parallel = F64((if east > 0 { north } else { 0 }).clamp(low, high))

  // The circle gets there with its radius square to the line, unless that's beyond an end.
  (dx, dy, r) = (F64(east), F64(north), F64(radius))
  centre = (parallel + r * dx / dx.hypot(dy)).clamp(0.0, dy)
  half_chord = max(r * r - (parallel - centre).powi(2), 0.0).sqrt()
  (centre * dx / dy + half_chord).ceil().to_int() else panic("a position has a range")
}

// Whether the square millimetre to the north-east of this point is in the rectangle.
pub spec fn covers(rect: Rect, x: Int, y: Int) -> Bool {
  rect.west <= x < rect.east and rect.south <= y < rect.north
}

pub spec fn any_covers(rects: [Rect], x: Int, y: Int) -> Bool {
  any rect in rects { covers(rect, x, y) }
}

// The rules for layouts rest on `overlaps` and `contains`, so this ties them to what they mean.
pub proof fn rectangles_are_judged_by_their_ground(a: Rect, b: Rect, x: Int, y: Int) {
  claim if covers(a, x, y) and covers(b, x, y) { a.overlaps(b) }
  claim if a.contains(b) and covers(b, x, y) { covers(a, x, y) }

  spec corner_x = max(a.west, b.west)
  spec corner_y = max(a.south, b.south)
  claim if a.overlaps(b) {
    covers(a, corner_x, corner_y) and covers(b, corner_x, corner_y)
  }
}

// The point is in the rectangle, or on one of its sides.
spec fn reaches(rect: Rect, x: Int, y: Int) -> Bool {
  rect.west <= x <= rect.east and rect.south <= y <= rect.north
}

spec fn squared_length(east: Int, north: Int) -> Int { east * east + north * north }

// A door's `within` rests on `lie_within`, so this ties that to the nearest two points.
pub proof fn distance_is_between_the_nearest_points(
  a: Rect,
  b: Rect,
  distance: Int,
  p: (Int, Int),
  q: (Int, Int),
) {
  require reaches(a, p.0, p.1) and reaches(b, q.0, q.1)
  claim if squared_length(q.0 - p.0, q.1 - p.1) <= distance * distance {
    lie_within(distance, a, b)
  }

  spec from_x = max(a.west, min(b.west, a.east))
  spec from_y = max(a.south, min(b.south, a.north))
  spec to_x = max(b.west, min(from_x, b.east))
  spec to_y = max(b.south, min(from_y, b.north))
  claim reaches(a, from_x, from_y) and reaches(b, to_x, to_y)
  claim if lie_within(distance, a, b) {
    squared_length(to_x - from_x, to_y - from_y) <= distance * distance
  }

  same_square(to_x - from_x, gap(a.west, a.east, b.west, b.east))
  same_square(to_y - from_y, gap(a.south, a.north, b.south, b.north))
  larger_square(q.0 - p.0, gap(a.west, a.east, b.west, b.east))
  larger_square(q.1 - p.1, gap(a.south, a.north, b.south, b.north))
}

proof fn same_square(a: Int, b: Int) {
  require a == b or a == -b
  claim a * a == b * b
}

proof fn larger_square(a: Int, b: Int) {
  require 0 <= b <= max(a, -a)
  claim a * a >= b * b
}
