// Positions on the site, in whole millimetres east and north of the map's south-west corner.

// A distance as the technician's files give it. Its `units` are millimetres. The range takes in any
// map, and keeps sums of distances from overflowing.
pub type Metres = Thousandths where -1_000_000 <= it <= 1_000_000
pub type Thousandths = Decimal(3)

pub const farthest_mm = 1_000_000_000  // The end of the range of Metres.

pub fn format_metres(millimetres: Int) -> Text {
  Thousandths.units(millimetres).text().without_trailing_zeros()
}

// A rectangle whose sides run along the map's axes.
pub data Rect { west: Int, south: Int, east: Int, north: Int }

// Rectangles that only touch don't overlap.
pub fn Rect.overlaps(self, other: Rect) -> Bool {
  max(@west, other.west) < min(@east, other.east)
    and max(@south, other.south) < min(@north, other.north)
}

pub fn Rect.contains(self, other: Rect) -> Bool {
  @west <= other.west and other.east <= @east and @south <= other.south and other.north <= @north
}

// Returns the part that's inside the frame.
pub fn Rect.clipped_to(self, frame: Rect) -> Rect {
  Rect {
    west: max(@west, frame.west),
    south: max(@south, frame.south),
    east: min(@east, frame.east),
    north: min(@north, frame.north),
  }
}

// Returns rectangles that cover all ground within half the width of a straight line. A slanting
// line gets a staircase, which errs on the wide side.
pub fn strip(from: (Int, Int), to: (Int, Int), width: Int) -> List<Rect> {
  require width > 0

  (east, north) = (to.0 - from.0, to.1 - from.1)
  steps = 1 + min(east.abs(), north.abs()) / max(width / 8, 100)

  // Rounding a slanting line's points can move them by a millimetre.
  margin = width.ceil_div(2) + if steps > 1 { 1 } else { 0 }
  List.filled_by(steps, step => {
    (x1, y1) = (from.0 + east * step / steps, from.1 + north * step / steps)
    (x2, y2) = (from.0 + east * (step + 1) / steps, from.1 + north * (step + 1) / steps)
    Rect {
      west: min(x1, x2) - margin,
      south: min(y1, y2) - margin,
      east: max(x1, x2) + margin,
      north: max(y1, y2) + margin,
    }
  })
}

// Whether the square millimetre to the north-east of this point is in the rectangle.
pub spec fn covers(rect: Rect, x: Int, y: Int) -> Bool {
  rect.west <= x < rect.east and rect.south <= y < rect.north
}

// The rules for layouts rest on `overlaps` and `contains`, so this ties them to what they mean.
pub proof fn rectangles_are_judged_by_their_ground(a: Rect, b: Rect, x: Int, y: Int) {
  claim if covers(a, x, y) and covers(b, x, y) { a.overlaps(b) }
  claim if a.contains(b) and covers(b, x, y) { covers(a, x, y) }

  spec corner_x = max(a.west, b.west)
  spec corner_y = max(a.south, b.south)
  claim if a.overlaps(b) {
    covers(a, corner_x, corner_y) and covers(b, corner_x, corner_y)
  }
}
