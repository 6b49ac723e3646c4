// Keeps the books on snow. Other modules decide where snow goes, but they can only move it through
// these methods, so no rule for wind or digging can make or lose any.

// A depth of snow on one cell, in micrometres. All cells are the same size and all snow has the
// same density, so this measures volume too. Whole numbers keep the books exact.
pub type Amount = Int where it >= 0

// Each list has an entry for each cell of the map.
pub type Snow {
  pub readonly loose: List<Amount>,
  pub readonly hard: List<Amount>,
  pub readonly air: List<Amount>,
  pub readonly fallen: Amount = 0,
  pub readonly blown_in: Amount = 0,
  pub readonly carried_off: Amount = 0,
  pub readonly hauled: Amount = 0,  // The part of `carried_off` that the crew took.
}
  claim @hard.size == @loose.size and @air.size == @loose.size
  // All snow is lying, airborne or carried off the map.
  claim @loose.sum() + @hard.sum() + @air.sum() + @carried_off == @fallen + @blown_in

// Where the snow came from and where it is now.
pub data Balance { fallen: Int, blown_in: Int, lying: Int, airborne: Int, carried_off: Int }

pub spec fn Balance.adds_up(self) -> Bool {
  @lying + @airborne + @carried_off == @fallen + @blown_in
}

// Returns a map with no snow on it.
pub fn Snow.new(cell_count: Size) -> Snow {
  bare = List.filled(cell_count, Amount(0))
  Snow { loose: bare, hard: bare, air: bare }
}

pub fn Snow.depth(self, cell: Int) -> Amount {
  claim result == @lying_on(cell)

  @loose[cell] + @hard[cell]
}

// The depth as claims speak of it. Nothing lies on a cell that isn't on the map.
pub spec fn Snow.lying_on(self, cell: Int) -> Int {
  if 0 <= cell < @loose.size { @loose[cell] + @hard[cell] } else { 0 }
}

pub fn Snow.metres(self, cell: Int) -> F64 { F64(@depth(cell)) * 1e-6 }

// Counts the lying and airborne snow afresh, cell by cell.
pub fn Snow.balance(self) -> Balance {
  claim result.adds_up()
  claim result.lying == @loose.sum() + @hard.sum() and result.airborne == @air.sum()
  claim result.fallen == @fallen and result.blown_in == @blown_in

  Balance {
    fallen: @fallen,
    blown_in: @blown_in,
    lying: @loose.sum() + @hard.sum(),
    airborne: @air.sum(),
    carried_off: @carried_off,
  }
}

// Lays the same depth of new snow on every cell.
pub fn Snow.fall(edit self, depth: Amount) {
  claim @fallen == old @fallen + depth * @loose.size

  for cell in 0..@loose.size {
    @loose[cell] += depth
    @fallen += depth
  }
}

pub fn Snow.lift(edit self, cell: Int, amount: Amount) {
  @loose[cell] -= amount
  @air[cell] += amount
}

pub fn Snow.deposit(edit self, cell: Int, amount: Amount) {
  @air[cell] -= amount
  @loose[cell] += amount
}

// Moves airborne snow. An end that's none is beyond the edge of the map.
pub fn Snow.carry(edit self, from: Int?, to: Int?, amount: Amount) {
  if from is some(cell) { @air[cell] -= amount } else { @blown_in += amount }
  if to is some(cell) { @air[cell] += amount } else { @carried_off += amount }
}

// Lets all airborne snow land where it is.
pub fn Snow.settle(edit self) {
  for cell in 0..@air.size { @deposit(cell, @air[cell]) }
}

// Hardens this share of each cell's loose snow.
pub fn Snow.harden(edit self, share: F64) {
  for cell in 0..@loose.size {
    amount = share_of(@loose[cell], share)
    @loose[cell] -= amount
    @hard[cell] += amount
  }
}

// Where dug snow can go. It's full when the snow on its cells averages `max_depth`.
pub type Pile { pub readonly cells: List<Int>, pub readonly max_depth: Amount }
  claim @cells.all_distinct(cell => cell)

pub fn Pile.new(take cells: List<Int>, max_depth: Amount) -> Pile {
  proved require cells.all_distinct(cell => cell)

  Pile { cells, max_depth }
}

// Digs the cells down to `max_depth`, and fills each pile in turn with the snow, which sets hard,
// as worked snow does. What's left is hauled off the map. Returns the amount that was dug.
pub fn Snow.shovel(edit self, cells: [Int], max_depth: Amount, piles: [Frozen<Pile>]) -> Amount {
  claim is_rearranged(old self, self)

  // The cells are dug down to the limit and no further, and only the piles gain.
  claim every cell: Int {
    rest = left_after_shovel((old self).lying_on(cell), cell, cells, max_depth)
    if is_on_any(piles, cell) { @lying_on(cell) >= rest } else { @lying_on(cell) == rest }
  }

  claim result == excess_on(old self, cells, max_depth)
  claim @hauled == old @hauled or every pile in piles { @room_on(pile) == 0 }
  claim every pile: Pile {
    if stands_apart(pile, piles) { @fits_on(pile, old self) }
  }

  var dug: Amount = 0
  for done, cell in cells {
    invariant @loose.sum() + @hard.sum() + dug == (old @loose).sum() + (old @hard).sum()
    invariant every each: Int {
      @lying_on(each)
        == left_after_shovel((old self).lying_on(each), each, cells[..done], max_depth)
    }

    excess = max(@loose[cell] + @hard[cell] - max_depth, 0)
    loose = min(excess, @loose[cell])
    @loose[cell] -= loose
    @hard[cell] -= excess - loose
    dug += excess
  }

  prove dug == excess_on(old self, cells, max_depth)

  left = fill(piles, @loose, edit @hard, dug)
  @carried_off += left
  @hauled += left
  dug
}

// Adds the amount to the hard snow on each pile in turn. Returns what they had no room for.
fn fill(piles: [Frozen<Pile>], loose: [Amount], edit hard: [Amount], amount: Amount) -> Amount {
  claim hard.sum() + result == (old hard).sum() + amount
  claim every cell: Int {
    if is_on_any(piles, cell) {
      depth_at(hard, cell) >= depth_at(old hard, cell)
    } else {
      depth_at(hard, cell) == depth_at(old hard, cell)
    }
  }

  claim result == 0 or every pile in piles { pile.load(loose, hard) >= pile.capacity() }
  claim every pile: Pile {
    if stands_apart(pile, piles) {
      pile.load(loose, hard) <= max(pile.load(loose, old hard), pile.capacity())
    }
  }

  var left = amount
  for done, pile in piles {
    // Snow that isn't on a pile yet is still in `left`.
    invariant hard.sum() + left == (old hard).sum() + amount
    invariant left == 0 or every each in piles[..done] { each.load(loose, hard) >= each.capacity() }

    // A pile that stands apart only gains in its own turn, and then no more than its room.
    invariant every each: Pile {
      if stands_apart(each, piles) {
        each.load(loose, hard) <= max(each.load(loose, old hard), each.capacity())
      }
    }

    if left == 0 { break }
    lying = pile.cells.sum(cell => loose[cell] + hard[cell])
    portion = min(left, max(pile.max_depth * pile.cells.size - lying, 0))
    spread(edit hard, pile.cells, portion)
    left -= portion
  }

  left
}

// Shares the load among the cells, evenly to the micrometre.
fn spread(edit depths: [Amount], cells: [Int], load: Amount) {
  require cells.size > 0
  proved require cells.all_distinct(cell => cell)
  claim depths.sum() == (old depths).sum() + load
  claim total(depths, cells) == total(old depths, cells) + load
  claim every cell: Int {
    if cells.has(cell) {
      depth_at(depths, cell) >= depth_at(old depths, cell)
    } else {
      depth_at(depths, cell) == depth_at(old depths, cell)
    }
  }

  var left = load
  for done, cell in cells {
    invariant depths.sum() + left == (old depths).sum() + load
    invariant total(depths, cells) + left == total(old depths, cells) + load

    // The last cell takes all that's left, so rounding loses nothing.
    invariant done < cells.size or left == 0

    portion = left / (cells.size - done)
    depths[cell] += portion
    left -= portion
  }
}

spec fn depth_at(depths: [Amount], cell: Int) -> Int { depths.get(cell) else 0 }

spec fn total(depths: [Amount], cells: [Int]) -> Int { cells.sum(cell => depth_at(depths, cell)) }

spec fn Pile.load(self, loose: [Amount], hard: [Amount]) -> Int {
  total(loose, @cells) + total(hard, @cells)
}

spec fn Pile.capacity(self) -> Int { @max_depth * @cells.size }

pub spec fn Snow.room_on(self, pile: Pile) -> Int {
  max(pile.capacity() - pile.load(@loose, @hard), 0)
}

// The pile has gained no more than it had room for.
pub spec fn Snow.fits_on(self, pile: Pile, before: Snow) -> Bool {
  pile.load(@loose, @hard) - pile.load(before.loose, before.hard) <= before.room_on(pile)
}

pub proof fn more_snow_leaves_less_room(before: Snow, after: Snow, pile: Pile) {
  require every cell in pile.cells { after.lying_on(cell) >= before.lying_on(cell) }
  claim after.room_on(pile) <= before.room_on(pile)
}

// No other pile shares a cell with this one.
pub spec fn stands_apart(pile: Pile, piles: [Frozen<Pile>]) -> Bool {
  every other in piles {
    identical(other, pile) or every cell in pile.cells { not other.cells.has(cell) }
  }
}

pub spec fn is_on_any(piles: [Frozen<Pile>], cell: Int) -> Bool {
  any pile in piles { pile.cells.has(cell) }
}

// None of the cells has more than this depth on it.
pub spec fn Snow.is_open(self, cells: [Int], max_depth: Int) -> Bool {
  every cell in cells { @lying_on(cell) <= max_depth }
}

spec fn left_after_shovel(depth: Int, cell: Int, cells: [Int], max_depth: Int) -> Int {
  if cells.has(cell) { min(depth, max_depth) } else { depth }
}

// All the snow that's above the limit on these cells.
pub spec fn excess_on(snow: Snow, cells: [Int], max_depth: Int) -> Int {
  range_list(0, snow.loose.size).sum(cell => {
    if cells.has(cell) { max(snow.lying_on(cell) - max_depth, 0) } else { 0 }
  })
}

// The same amount of snow is lying, but for what's been hauled off. No other snow has come or gone
// or taken to the air.
pub spec fn is_rearranged(before: Snow, after: Snow) -> Bool {
  hauled = after.hauled - before.hauled
  hauled >= 0
    and after.loose.sum() + after.hard.sum() + hauled == before.loose.sum() + before.hard.sum()
    and after.air == before.air
    and after.fallen == before.fallen
    and after.blown_in == before.blown_in
    and after.carried_off == before.carried_off + hauled
}

// Returns a share of an amount, from 0 to 1, rounded down.
pub fn share_of(amount: Amount, share: F64) -> Amount {
  (F64(amount) * share).to_int(0, amount) else panic("a share is from 0 to 1")
}
