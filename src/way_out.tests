import random
import ./fixtures { rect }

const door = Rect { west: 4000, south: 4000, east: 6000, north: 6000 }

// A yard round the door, with a gap in its north wall.
fn yard(gap: Int) -> List<Rect> {
  [
    rect(0, 0, 10_000, 1000),
    rect(0, 0, 1000, 10_000),
    rect(9000, 0, 10_000, 10_000),
    rect(0, 9000, 7000, 10_000),
    rect(7000 + gap, 9000, 10_000, 10_000),
  ]
}

test "a way out is at least a metre wide" {
  expect exists(door, [], 1000)
  expect exists(door, yard(1000), 1000)
  expect not exists(door, yard(999), 1000)
}

test "a narrower way out is measured to 10 cm, and any gap at all counts" {
  gaps = [3000, 1000, 999, 900, 850, 700, 699, 500, 499, 100, 99, 1, 0]
  expect gaps.map(gap => width(door, yard(gap)) else 0)
    == [1000, 1000, 900, 900, 800, 700, 600, 500, 400, 100, 1, 1, 0]
}

test "a slanting gap at the door's corner has to be wide enough too" {
  walls = [
    rect(3000, 3000, 7000, 4000),
    rect(3000, 3000, 4000, 7000),
    rect(3000, 6000, 5500, 7000),
    rect(6000, 3000, 7000, 5500),
  ]
  expect not exists(door, walls, 1000)
}

test "a place that's narrower than a person can still be left" {
  expect exists(rect(4000, 1000, 4500, 1500), yard(1000), 1000)
  expect not exists(rect(4000, 1000, 4500, 1500), yard(999), 1000)
}

// Floods a lattice of half metres, from the walker's south-west corner at these points of it. Among
// walls on that lattice, a square walker gets through the same gaps as a round one.
fn can_flood_out(starts: [(Int, Int)], obstacles: [Rect], walker: Int) -> Bool {
  var reached = Set.of(starts), pending = copy starts
  while pending.pop() is some((x, y)) {
    if not (-3 < x < 40 and -3 < y < 40) { return true }
    for (a, b) in [(x + 1, y), (x - 1, y), (x, y + 1), (x, y - 1)] {
      body = rect(a * 500, b * 500, a * 500 + walker, b * 500 + walker)
      if not reached.has((a, b)) and obstacles.all(each => not each.overlaps(body)) {
        reached.add((a, b))
        pending.push((a, b))
      }
    }
  }

  false
}

fn walls_round(place: Rect, edit rng: random.Rng) -> List<Rect> {
  walls = List.filled_by(24, _ => {
    (x, y) = (rng.below(18) * 500, rng.below(18) * 500)
    if rng.chance(0.5) { rect(x, y, x + 4500, y + 500) } else { rect(x, y, x + 500, y + 4500) }
  })

  walls.filter(each => not each.overlaps(place))
}

test "it agrees with a plain flood fill among scattered walls" {
  var rng = random.new(1), open_count = 0
  for _ in 0..300 {
    obstacles = walls_round(door, edit rng)
    expect exists(door, obstacles, 1000) == can_flood_out([(9, 9)], obstacles, 1000)
    if exists(door, obstacles, 1000) { open_count += 1 }
  }

  expect 30 < open_count < 270  // Both answers are tried.
}

test "it agrees with the flood fill for narrow places and narrow walkers" {
  var rng = random.new(2), open_count = 0
  for _ in 0..600 {
    walker = 500 * rng.between(1, 2)
    place = rect(4000, 4500, 4000 + 500 * rng.between(1, 4), 4500 + 500 * rng.between(1, 4))
    obstacles = walls_round(place, edit rng)

    // The walker starts with as much of their body on the place as will go.
    fullest = (min(walker, place.east - place.west), min(walker, place.north - place.south))
    var starts = List<(Int, Int)>()
    for x in 0..16 {
      for y in 0..16 {
        body = rect(x * 500, y * 500, x * 500 + walker, y * 500 + walker)
        on = body.clipped_to(place)
        if (on.east - on.west, on.north - on.south) == fullest
            and obstacles.all(each => not each.overlaps(body)) {
          starts.push((x, y))
        }
      }
    }

    expect exists(place, obstacles, walker) == can_flood_out(starts, obstacles, walker)
    if exists(place, obstacles, walker) { open_count += 1 }
  }

  expect 60 < open_count < 540  // Both answers are tried.
}

type Reach = Int where 0 <= it <= 1100
type QuarterTurns = Int where 0 <= it <= 3

// The walls stop short of the yard's north-east corner, and their ends are this far apart.
fn yard_with_gate(east: Int, north: Int) -> List<Rect> {
  yard(0)[..2] + [rect(0, 9000, 8000, 10_000), rect(8000 + east, 0, 10_000, 9000 - north)][..]
}

// Turns it about the middle of the door.
fn turned(area: Rect, turns: Int) -> Rect {
  if turns == 0 { return area }
  turned(rect(10_000 - area.north, area.west, 10_000 - area.south, area.east), turns - 1)
}

test "a gap is as wide as the straight line across it, whichever way that slants" (
  east: Reach,
  north: Reach,
  turns: QuarterTurns,
) {
  walls = yard_with_gate(east, north).map(each => turned(each, turns))
  gap = (east * east + north * north).isqrt()
  expect gap == 0 or exists(door, walls, gap)
  expect not exists(door, walls, gap + 1)
}

// Floods a lattice of 10 cm with the centre of a round walker, who starts anywhere in `centres`.
fn can_roll_out(centres: Rect, obstacles: [Rect], walker: Int) -> Bool {
  var is_closed = List.filled(70 * 70, false), pending = List<(Int, Int)>()
  for x in 0..70 {
    for y in 0..70 {
      centre = rect(100 * x, 100 * y, 100 * x, 100 * y)
      if centres.contains(centre) { pending.push((x, y)) }
    }
  }

  while pending.pop() is some((x, y)) {
    if not (0 <= x < 70 and 0 <= y < 70) { return true }
    if is_closed[70 * y + x] { continue }
    is_closed[70 * y + x] = true
    is_clear = obstacles.all(each => {
      east = 100 * x - (100 * x).clamp(each.west, each.east)
      north = 100 * y - (100 * y).clamp(each.south, each.north)
      4 * (east * east + north * north) >= walker * walker
    })

    if is_clear {
      pending.extend([(x + 1, y), (x - 1, y), (x, y + 1), (x, y - 1)])
    }
  }

  false
}

test "it agrees with a round walker's flood fill among posts, to within the flood's steps" {
  var rng = random.new(3), open_count = 0, shut_count = 0
  for _ in 0..400 {
    (half_width, half_length) = (100 * rng.between(1, 8), 100 * rng.between(1, 8))
    place = rect(3500 - half_width, 3500 - half_length, 3500 + half_width, 3500 + half_length)
    posts = List
      .filled_by(rng.between(10, 30), _ => {
        (x, y) = (rng.between(700, 5300), rng.between(700, 5300))
        rect(x, y, x + rng.between(100, 1000), y + rng.between(100, 1000))
      })
      .filter(each => not each.overlaps(place))

    (east, north) = ((half_width - 500).abs(), (half_length - 500).abs())
    centres = rect(3500 - east, 3500 - north, 3500 + east, 3500 + north)

    // No path is more than 71 mm from the lattice, and no step cuts a corner by 3 mm.
    if exists(place, posts, 1000) {
      expect can_roll_out(centres, posts, 1000 - 2 * 71)
      open_count += 1
    } else {
      expect not can_roll_out(centres, posts, 1000 + 2 * 3)
      shut_count += 1
    }
  }

  expect open_count > 80 and shut_count > 80  // Both answers are tried.
}

test "a narrow place is left from wherever the walker fits, however far from its ends" {
  // The place is 20 cm deep, against a wall. Another stands 90 cm off, with a gap in it.
  place = rect(0, 0, 5000, 200)
  (gap, is_open) = each((1000, true), (999, false))
  walls = [
    rect(-1000, -1000, 6000, 0),
    rect(-1000, 900, 2000, 1000),
    rect(2000 + gap, 900, 6000, 1000),
  ]
  ends = [rect(-1000, 0, 0, 900), rect(5000, 0, 6000, 900)]
  expect exists(place, walls[..] + ends[..], 1000) == is_open
}

test "at exactly a distance, two rectangles are within it but no closer" {
  (a, b) = (rect(0, 0, 1000, 1000), rect(1600, 1800, 2000, 2000))
  expect a.is_within(1000, b) and not a.is_within(999, b)
  expect not is_closer(1_000_000, FineRect(a), FineRect(b))
  expect is_closer(1_000_001, FineRect(a), FineRect(b))
}
