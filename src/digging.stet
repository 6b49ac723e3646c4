// What the crew digs out, and where they put it.
import big { Integer }
import ./layout { Layout }
import ./site { Place, Site }
import ./snow {
  Amount, Pile, Snow, excess_on, is_on_any, is_rearranged, more_snow_leaves_less_room, stands_apart,
}
import ./terrain { Grid }

// A place, a route or a doorstep that's kept open, and every dump, with the nearest first.
pub data Job {
  name: Text,
  cells: List<Int>,
  max_depth: Amount,
  piles: List<Frozen<Pile>>,
  scale: Scale = Scale { area: 1, cells_area: 1 },
}

// A job's digging is the snow that's taken for it, times `area` and divided by `cells_area`.
pub data Scale { area: Int, cells_area: Int }

// Every layout of a site has jobs of the same names, in the same order.
pub fn jobs_for(layout: Layout) -> List<Job> {
  claim are_jobs_for(layout, result)

  jobs_at(layout.site, layout.doorsteps())
}

pub spec fn are_jobs_for(layout: Layout, jobs: [Job]) -> Bool {
  any steps: List<Place> {
    layout.has_doorsteps(steps) and are_jobs_at(layout.site, steps, jobs)
  }
}

fn jobs_at(site: Site, doorsteps: [Place]) -> List<Job> {
  proved require every dump in site.dumps { dump.keeps_clear_of(doorsteps, []) }
  claim are_jobs_at(site, doorsteps, result)

  var jobs = site.places.map(place => job(site, place.name, place.cells, place.max_depth))
  for route in site.routes {
    if route.max_depth is some(depth) { jobs.push(job(site, route.name, route.cells, depth)) }
  }

  jobs.append(doorsteps.map(step => doorstep_job(site, step)))

  prove every each in jobs {
    every cell in each.cells {
      every dump in site.dumps { not dump.pile.cells.has(cell) }
    }
  }

  prove every each in jobs {
    every pile in each.piles {
      any dump in site.dumps { identical(pile, dump.pile) }
    }
  }

  jobs
}

spec fn are_jobs_at(site: Site, doorsteps: [Place], jobs: [Job]) -> Bool {
  // Each place has its job, in the site's order, and so has each route that has a limit.
  has_places = jobs.size >= site.places.size and every i, place in site.places {
    jobs[i].name == place.name and jobs[i].digs(place.cells, place.max_depth)
  }

  has_routes = every route in site.routes {
    if route.max_depth is some(depth) {
      any each in jobs { each.digs(route.cells, depth) }
    }
  }

  // The doorsteps come last, in their own order.
  first_step = jobs.size - doorsteps.size
  has_doorsteps = first_step >= site.places.size and every i, step in doorsteps {
    jobs[first_step + i].name == step.name and jobs[first_step + i].digs(step.cells, step.max_depth)
  }

  // Nothing else is dug, and each job's snow may go to every dump, and nowhere else.
  has_no_others = every each in jobs { is_asked_for(site, doorsteps, each) }
  has_places and has_routes and has_doorsteps and has_no_others and piles_keep_clear(jobs)
}

spec fn Job.digs(self, cells: [Int], max_depth: Int) -> Bool {
  @cells == cells and @max_depth == max_depth
}

spec fn is_asked_for(site: Site, doorsteps: [Place], asked: Job) -> Bool {
  is_place = any place in site.places { asked.digs(place.cells, place.max_depth) }
  is_route = any route in site.routes {
    route.max_depth is some(depth) and asked.digs(route.cells, depth)
  }

  is_doorstep = any step in doorsteps { asked.digs(step.cells, step.max_depth) }
  (is_place or is_route or is_doorstep) and is_permutation(asked.piles, site.piles())
}

// Dumps are measured from middle to middle, and those that tie keep their order.
fn job(site: Site, name: Str, cells: [Int], max_depth: Amount) -> Job {
  claim result.name == name and result.digs(cells, max_depth)
  claim is_permutation(result.piles, site.piles())

  grid = site.terrain.grid
  here = middle(grid, cells)
  var ranked = site.dumps.map(dump => (middle(grid, dump.pile.cells), dump.pile))
  ranked.sort_with((a, b) => is_nearer(a.0, b.0, here))
  Job { name, cells, max_depth, piles: ranked.map(each => each.1) }
}

// A doorstep covers more cells in some layouts than in others, so it counts by its true area.
fn doorstep_job(site: Site, step: Place) -> Job {
  cell_mm = site.terrain.grid.cell_mm
  scale = Scale {
    area: (step.area.east - step.area.west) * (step.area.north - step.area.south),
    cells_area: step.cells.size * cell_mm * cell_mm,
  }

  Job { ..job(site, step.name, step.cells, step.max_depth), scale }
}

// The point at `columns / count` and `rows / count`. Dividing would round some ties apart.
data Middle { columns: Int, rows: Int, count: Int }

fn middle(grid: Grid, cells: [Int]) -> Middle {
  Middle {
    columns: cells.sum(cell => cell % grid.columns),
    rows: cells.sum(cell => cell / grid.columns),
    count: cells.size,
  }
}

fn is_nearer(a: Middle, b: Middle, to: Middle) -> Bool {
  scaled_square(a, to, b.count).compare(scaled_square(b, to, a.count)) < 0
}

// Returns the square of the distance, once that's been multiplied by both counts and the scale.
fn scaled_square(from: Middle, to: Middle, scale: Int) -> Integer {
  east = product(to.columns, from.count).sub(product(from.columns, to.count)).mul_int(scale)
  north = product(to.rows, from.count).sub(product(from.rows, to.count)).mul_int(scale)
  east.mul(east).add(north.mul(north))
}

fn product(a: Int, b: Int) -> Integer { Integer.from_int(a).mul_int(b) }

// Returns the amount that each job took. Where two overlap, the first is charged for the snow.
pub fn dig(edit snow: Snow, jobs: [Job]) -> List<Amount> {
  proved require piles_keep_clear(jobs)

  // Digging only moves snow elsewhere.
  claim is_rearranged(old snow, snow)

  // Every job is left open, whatever the others did after it.
  claim every each in jobs { snow.is_open(each.cells, each.max_depth) }

  // No more is dug than has to be, and only the piles gain.
  claim every cell: Int {
    before = (old snow).lying_on(cell)
    if is_piled_on(jobs, cell) {
      snow.lying_on(cell) >= before
    } else {
      snow.lying_on(cell) == left_after(jobs, cell, before)
    }
  }

  // Snow is only hauled away once the piles are full, and none is overfilled.
  claim snow.hauled == old snow.hauled or any each in jobs {
    every pile in each.piles { snow.room_on(pile) == 0 }
  }

  claim every pile: Pile {
    if (every each in jobs { stands_apart(pile, each.piles) }) { snow.fits_on(pile, old snow) }
  }

  claim result.size == jobs.size
  claim every i in 0..jobs.size { result[i] == charge(old snow, jobs[..i], jobs[i]) }

  var amounts = List<Amount>()
  for done, each in jobs {
    invariant is_rearranged(old snow, snow) and amounts.size == done
    invariant every cell: Int {
      before = (old snow).lying_on(cell)
      if is_piled_on(jobs, cell) {
        snow.lying_on(cell) >= before
      } else {
        snow.lying_on(cell) == left_after(jobs[..done], cell, before)
      }
    }

    invariant snow.hauled == old snow.hauled or any earlier in jobs[..done] {
      every pile in earlier.piles { snow.room_on(pile) == 0 }
    }

    prove excess_on(snow, each.cells, each.max_depth) == charge(old snow, jobs[..done], each)
    spec earlier_snow = snow
    amounts.push(snow.shovel(each.cells, each.max_depth, each.piles))
    prove every other in jobs {
      every pile in other.piles { snow.room_on(pile) <= earlier_snow.room_on(pile) }
    } by {
      more_snow_leaves_less_room(earlier_snow, snow, pile)
    }
  }

  amounts
}

// Returns what these diggings count as for each job, given the snow that each one took. Fractions
// are carried on to the next job, so that rounding can't part two totals that tie.
pub fn count(jobs: [Job], diggings: [List<Amount>]) -> List<Amount> {
  var counts = List<Amount>(), carried = Integer.from_int(0), divisor = Integer.from_int(1)
  for i, each in jobs {
    scaled = product(diggings.sum(taken => taken[i]), each.scale.area)
    due = scaled.mul(divisor).add(carried.mul_int(each.scale.cells_area))
    divisor = divisor.mul_int(each.scale.cells_area)
    division = due.div_rem_floor(divisor) else panic("a doorstep covers a cell")
    counts.push(division.quotient.to_int() else panic("a count is at most four times the snow"))
    carried = division.remainder
  }

  counts
}

spec fn is_piled_on(jobs: [Job], cell: Int) -> Bool {
  any each in jobs { is_on_any(each.piles, cell) }
}

// No job's snow is piled on its own cells, or on another job's.
pub spec fn piles_keep_clear(jobs: [Job]) -> Bool {
  every each in jobs {
    every cell in each.cells { not is_piled_on(jobs, cell) }
  }
}

// What these jobs leave on a cell that had this depth.
spec fn left_after(jobs: [Job], cell: Int, depth: Int) -> Int {
  claim result <= depth
  claim every each in jobs {
    if each.cells.has(cell) { result <= each.max_depth }
  }

  last = jobs.last() else return depth
  rest = left_after(jobs[..jobs.size - 1], cell, depth)
  if last.cells.has(cell) { min(rest, last.max_depth) } else { rest }
}

// A job is charged for the snow above its limit that the earlier jobs have left on its cells.
spec fn charge(snow: Snow, earlier: [Job], charged: Job) -> Int {
  range_list(0, snow.loose.size).sum(cell => {
    rest = left_after(earlier, cell, snow.lying_on(cell))
    if charged.cells.has(cell) { max(rest - charged.max_depth, 0) } else { 0 }
  })
}
