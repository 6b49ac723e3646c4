// Keeps the books on snow. Other modules decide where snow goes, but they can only move it through
// these methods, so no rule for wind or digging can make or lose any.

// A depth of snow on one cell, in micrometres. All cells are the same size and all snow has the
// same density, so this measures volume too. Whole numbers keep the books exact.
pub type Amount = Int where it >= 0

// Each list has an entry for each cell of the map.
pub type Snow {
  pub readonly loose: List<Amount>,
  pub readonly hard: List<Amount>,
  pub readonly air: List<Amount>,
  pub readonly fallen: Amount = 0,
  pub readonly blown_in: Amount = 0,
  pub readonly carried_off: Amount = 0,
}
  claim @hard.size == @loose.size and @air.size == @loose.size
  // All snow is lying, airborne or carried off the map.
  claim @loose.sum() + @hard.sum() + @air.sum() + @carried_off == @fallen + @blown_in

// Where the snow came from and where it is now.
pub data Balance { fallen: Int, blown_in: Int, lying: Int, airborne: Int, carried_off: Int }

pub spec fn Balance.adds_up(self) -> Bool {
  @lying + @airborne + @carried_off == @fallen + @blown_in
}

// Returns a map with no snow on it.
pub fn Snow.new(cell_count: Size) -> Snow {
  bare = List.filled(cell_count, Amount(0))
  Snow { loose: bare, hard: bare, air: bare }
}

pub fn Snow.depth(self, cell: Int) -> Amount {
  claim result == @lying_on(cell)

  @loose[cell] + @hard[cell]
}

// The depth as claims speak of it. Nothing lies on a cell that isn't on the map.
pub spec fn Snow.lying_on(self, cell: Int) -> Int {
  if 0 <= cell < @loose.size { @loose[cell] + @hard[cell] } else { 0 }
}

pub fn Snow.metres(self, cell: Int) -> F64 { F64(@depth(cell)) * 1e-6 }

// Counts the lying and airborne snow afresh, cell by cell.
pub fn Snow.balance(self) -> Balance {
  claim result.adds_up()
  claim result.lying == @loose.sum() + @hard.sum() and result.airborne == @air.sum()
  claim result.fallen == @fallen and result.blown_in == @blown_in

  Balance {
    fallen: @fallen,
    blown_in: @blown_in,
    lying: @loose.sum() + @hard.sum(),
    airborne: @air.sum(),
    carried_off: @carried_off,
  }
}

// Lays the same depth of new snow on every cell.
pub fn Snow.fall(edit self, depth: Amount) {
  claim @fallen == old @fallen + depth * @loose.size

  for cell in 0..@loose.size {
    @loose[cell] += depth
    @fallen += depth
  }
}

pub fn Snow.lift(edit self, cell: Int, amount: Amount) {
  @loose[cell] -= amount
  @air[cell] += amount
}

pub fn Snow.deposit(edit self, cell: Int, amount: Amount) {
  @air[cell] -= amount
  @loose[cell] += amount
}

// Moves airborne snow. An end that's none is beyond the edge of the map.
pub fn Snow.carry(edit self, from: Int?, to: Int?, amount: Amount) {
  if from is some(cell) { @air[cell] -= amount } else { @blown_in += amount }
  if to is some(cell) { @air[cell] += amount } else { @carried_off += amount }
}

// Lets all airborne snow land where it is.
pub fn Snow.settle(edit self) {
  for cell in 0..@air.size { @deposit(cell, @air[cell]) }
}

// Hardens this share of each cell's loose snow.
pub fn Snow.harden(edit self, share: F64) {
  for cell in 0..@loose.size {
    amount = share_of(@loose[cell], share)
    @loose[cell] -= amount
    @hard[cell] += amount
  }
}

// Digs the cells down to `max_depth`, and spreads the snow evenly over the pile's cells, where it
// sets hard, as worked snow does. Returns the amount that was moved.
pub fn Snow.shovel(edit self, cells: [Int], max_depth: Amount, pile: [Int]) -> Amount {
  require pile.size > 0
  claim is_rearranged(old self, self)

  // The cells are dug down to the limit and no further, and only the pile gains.
  claim every cell: Int {
    rest = left_after_shovel((old self).lying_on(cell), cell, cells, max_depth)
    if pile.has(cell) { @lying_on(cell) >= rest } else { @lying_on(cell) == rest }
  }

  claim result == excess_on(old self, cells, max_depth)

  var dug: Amount = 0
  for done, cell in cells {
    invariant @loose.sum() + @hard.sum() + dug == (old @loose).sum() + (old @hard).sum()
    invariant every each: Int {
      @lying_on(each)
        == left_after_shovel((old self).lying_on(each), each, cells[..done], max_depth)
    }

    excess = max(@loose[cell] + @hard[cell] - max_depth, 0)
    loose = min(excess, @loose[cell])
    @loose[cell] -= loose
    @hard[cell] -= excess - loose
    dug += excess
  }

  prove dug == excess_on(old self, cells, max_depth)
  var left = dug
  for done, cell in pile {
    invariant @loose.sum() + @hard.sum() + left == (old @loose).sum() + (old @hard).sum()
    invariant done < pile.size or left == 0

    portion = left / (pile.size - done)
    @hard[cell] += portion
    left -= portion
  }

  dug
}

// None of the cells has more than this depth on it.
pub spec fn Snow.is_open(self, cells: [Int], max_depth: Int) -> Bool {
  every cell in cells { @lying_on(cell) <= max_depth }
}

spec fn left_after_shovel(depth: Int, cell: Int, cells: [Int], max_depth: Int) -> Int {
  if cells.has(cell) { min(depth, max_depth) } else { depth }
}

// All the snow that's above the limit on these cells.
pub spec fn excess_on(snow: Snow, cells: [Int], max_depth: Int) -> Int {
  range_list(0, snow.loose.size).sum(cell => {
    if cells.has(cell) { max(snow.lying_on(cell) - max_depth, 0) } else { 0 }
  })
}

// The same amount of snow is lying, and none has come or gone or taken to the air.
pub spec fn is_rearranged(before: Snow, after: Snow) -> Bool {
  after.loose.sum() + after.hard.sum() == before.loose.sum() + before.hard.sum()
    and after.air == before.air
    and after.fallen == before.fallen
    and after.blown_in == before.blown_in
    and after.carried_off == before.carried_off
}

// Returns a share of an amount, from 0 to 1, rounded down.
pub fn share_of(amount: Amount, share: F64) -> Amount {
  (F64(amount) * share).to_int(0, amount) else panic("a share is from 0 to 1")
}
