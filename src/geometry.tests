type Position = Int where -50_000 <= it <= 50_000
type Width = Int where 1 <= it <= 10_000
type Percent = Int where 0 <= it <= 100

test "a strip covers all ground within half its width of the line" (
  from: (Position, Position),
  to: (Position, Position),
  width: Width,
  along: Percent,
  bearing: Percent,
) {
  angle = (F64(bearing) * 3.6).to_radians()
  x = F64(from.0) + F64((to.0 - from.0) * along) / 100.0 + F64(width) / 2.0 * angle.sin()
  y = F64(from.1) + F64((to.1 - from.1) * along) / 100.0 + F64(width) / 2.0 * angle.cos()
  expect strip(from, to, width).any(rect => {
    F64(rect.west) <= x <= F64(rect.east) and F64(rect.south) <= y <= F64(rect.north)
  })
}

test "a strip along an axis is one rectangle" {
  expect strip((9000, 0), (1000, 0), 4000)
    == [Rect { west: -1000, south: -2000, east: 11_000, north: 2000 }]
}

test "a strip is no wider or longer than asked, but for a step at its edge" (
  from: (Position, Position),
  to: (Position, Position),
  width: Width,
) {
  (east, north) = (F64(to.0 - from.0), F64(to.1 - from.1))
  heading = north.atan2(east)
  reach = F64(width / 2 + max(width / 40, 25) + 4)
  for rect in strip(from, to, width) {
    for x in [rect.west, rect.east] {
      for y in [rect.south, rect.north] {
        along = F64(x - from.0) * heading.cos() + F64(y - from.1) * heading.sin()
        aside = F64(y - from.1) * heading.cos() - F64(x - from.0) * heading.sin()
        expect aside.abs() <= reach and -reach <= along <= east.hypot(north) + reach
      }
    }
  }
}

test "a strip covers its edges on the longest line, however slight its slant" {
  rise = each(1, -1, 1000, -70_000)
  rects = strip((0, 0), (farthest_mm, rise), 4000)
  for tenth in 0..=10 {
    for aside in [-1999, 1999] {
      (x, y) = (farthest_mm / 10 * tenth, rise * tenth / 10 + aside)
      expect rects.any(rect => rect.contains(Rect { west: x, south: y, east: x + 1, north: y + 1 }))
    }
  }
}

type Corner = Int where 0 <= it <= 8
type Side = Int where 1 <= it <= 5
type Block { west: Corner, south: Corner, width: Side, length: Side }
type Blocks = List<Block> where it.size <= 4

fn Block.area(self) -> Rect {
  Rect { west: @west, south: @south, east: @west + @width, north: @south + @length }
}

// Returns the whole points that are in the rectangle or on its sides.
fn points_of(area: Rect) -> List<(Int, Int)> {
  var points = List<(Int, Int)>()
  for x in area.west..=area.east {
    for y in area.south..=area.north { points.push((x, y)) }
  }

  points
}

test "rectangles are as far apart as their nearest points" (a: Block, b: Block) {
  squares = points_of(a.area()).flat_map(from => {
    points_of(b.area()).map(to => (to.0 - from.0).pow(2) + (to.1 - from.1).pow(2))
  })

  for distance in 0..=10 {
    expect a.area().is_within(distance, b.area())
      == squares.any(each => each <= distance * distance)
  }
}

test "the far corners of the largest map can be measured" {
  far = Rect {
    west: farthest_mm - 1,
    south: farthest_mm - 1,
    east: farthest_mm,
    north: farthest_mm,
  }

  expect not far.is_within(1_000_000, Rect { west: 0, south: 0, east: 1, north: 1 })
}

test "subtracting leaves just the ground that no hole covers" (blocks: Blocks, cuts: Blocks) {
  (areas, holes) = (blocks.map(block => block.area()), cuts.map(block => block.area()))
  rest = subtract(areas, holes)

  // A sliver with no ground would still count as near.
  expect rest.all(part => part.west < part.east and part.south < part.north)
  for (x, y) in points_of(Rect { west: -1, south: -1, east: 13, north: 13 }) {
    speck = Rect { west: x, south: y, east: x + 1, north: y + 1 }
    expect rest.any(part => part.contains(speck))
      == (areas.any(area => area.contains(speck)) and not holes.any(hole => hole.contains(speck)))
  }
}
