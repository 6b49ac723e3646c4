test "snow is followed from the sky to the edge of the map" {
  var snow = Snow.new(2)
  snow.fall(100)
  snow.lift(0, 60)
  snow.carry(0, 1, 50)
  snow.carry(none, 0, 7)
  snow.deposit(1, 20)
  snow.carry(1, none, 25)

  expect snow.loose == [40, 120] and snow.air == [17, 5]
  expect snow.balance()
    == Balance { fallen: 200, blown_in: 7, lying: 160, airborne: 22, carried_off: 25 }
}

test "airborne snow settles where it is" {
  var snow = Snow.new(2)
  snow.carry(none, 1, 9)
  snow.settle()
  expect snow.loose == [0, 9] and snow.air == [0, 0]
}

test "hardening keeps the depth" {
  var snow = Snow.new(1)
  snow.fall(100)
  snow.harden(0.25)
  expect snow.loose == [75] and snow.hard == [25] and snow.depth(0) == 100
}

fn pile(cells: [Int], max_depth: Amount) -> Frozen<Pile> { Frozen.of(Pile(cells, max_depth)) }

test "a shovel takes the loose snow on top first, and piles it evenly" {
  var snow = Snow.new(5)
  snow.fall(100)
  snow.harden(0.5)
  expect snow.shovel([0], 60, [pile([2, 3, 4], 1000)]) == 40
  expect snow.shovel([1], 20, [pile([4], 1000)]) == 80
  expect snow.loose == [10, 0, 50, 50, 50] and snow.hard == [50, 20, 63, 63, 144]
}

test "a pile's room is judged over all its cells, and an overfull one takes nothing" {
  var snow = Snow.new(4)
  snow.fall(100)
  snow.carry(none, 2, 50)
  snow.settle()

  // The second pile has room for 2 * 140 - 250, though one of its cells is already over 140.
  expect snow.shovel([0], 0, [pile([1], 99), pile([2, 3], 140)]) == 100
  expect [0, 1, 2, 3].map(cell => snow.depth(cell)) == [0, 100, 165, 115]
  expect snow.hauled == 70 and snow.carried_off == 70
}
