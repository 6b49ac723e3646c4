import random

fn rect(west: Int, south: Int, east: Int, north: Int) -> Rect { Rect { west, south, east, north } }

const door = Rect { west: 4000, south: 4000, east: 6000, north: 6000 }

// A yard round the door, with a gap in its north wall.
fn yard(gap: Int) -> List<Rect> {
  [
    rect(0, 0, 10_000, 1000),
    rect(0, 0, 1000, 10_000),
    rect(9000, 0, 10_000, 10_000),
    rect(0, 9000, 7000, 10_000),
    rect(7000 + gap, 9000, 10_000, 10_000),
  ]
}

test "a way out is at least a metre wide" {
  expect exists(door, [])
  expect exists(door, yard(1000))
  expect not exists(door, yard(999))
}

test "a slanting gap at the door's corner has to be wide enough too" {
  walls = [
    rect(3000, 3000, 7000, 4000),
    rect(3000, 3000, 4000, 7000),
    rect(3000, 6000, 5500, 7000),
    rect(6000, 3000, 7000, 5500),
  ]
  expect not exists(door, walls)
}

test "a place that's narrower than a person can still be left" {
  expect exists(rect(4000, 1000, 4500, 1500), yard(1000))
  expect not exists(rect(4000, 1000, 4500, 1500), yard(999))
}

// Floods a lattice of half metres, on which the walker is two squares wide.
fn can_flood_out(obstacles: [Rect]) -> Bool {
  var reached = Set.of([(9, 9)]), pending: List<(Int, Int)> = [(9, 9)]
  while pending.pop() is some((x, y)) {
    if not (-3 < x < 40 and -3 < y < 40) { return true }
    for (a, b) in [(x + 1, y), (x - 1, y), (x, y + 1), (x, y - 1)] {
      body = rect(a * 500, b * 500, a * 500 + 1000, b * 500 + 1000)
      if not reached.has((a, b)) and obstacles.all(each => not each.overlaps(body)) {
        reached.add((a, b))
        pending.push((a, b))
      }
    }
  }

  false
}

test "it agrees with a plain flood fill among scattered walls" {
  var rng = random.new(1), open_count = 0
  for _ in 0..300 {
    obstacles = List
      .filled_by(24, _ => {
        (x, y) = (rng.below(18) * 500, rng.below(18) * 500)
        if rng.chance(0.5) { rect(x, y, x + 4500, y + 500) } else { rect(x, y, x + 500, y + 4500) }
      })
      .filter(each => not each.overlaps(door))
    expect exists(door, obstacles) == can_flood_out(obstacles)
    if exists(door, obstacles) { open_count += 1 }
  }

  expect 30 < open_count < 270  // Both answers are tried.
}
