import ./fixtures { facing, site_of, with_door }

test "a doorstep is against the door's end, as wide as the container and `clear` long" {
  blue = site_of(with_door(`"clear": 1.5`)).containers[1]
  expect End.all.map(end => doorstep(blue, facing(end, 10_000, 20_000))) == [
    Rect { west: 14_000, south: 20_000, east: 15_500, north: 22_000 },
    Rect { west: 8500, south: 20_000, east: 10_000, north: 22_000 },
    Rect { west: 10_000, south: 24_000, east: 12_000, north: 25_500 },
    Rect { west: 10_000, south: 18_500, east: 12_000, north: 20_000 },
  ]
}
