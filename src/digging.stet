// What the crew digs out, and where they put it.
import big { Integer }
import ./doorsteps { are_doorsteps_of, doorsteps_of }
import ./layout { Layout }
import ./site { Place, Site }
import ./snow {
  Amount, Pile, Snow, excess_on, is_on_any, is_rearranged, more_snow_leaves_less_room, stands_apart,
}
import ./terrain { Grid }

// A place, a route or a doorstep that's kept open, and every dump, with the nearest first.
pub data Job {
  name: Text,
  cells: List<Int>,
  max_depth: Amount,
  piles: List<Frozen<Pile>>,
  measure: Measure,
}

// How the snow that's taken for a job counts as effort.
pub type Measure =
  | whole_cells       // A place's or a route's counts as it is.
  | true_area(Areas)  // A doorstep's is scaled from the area of its cells to its own.

pub data Areas { doorstep: Int, cells: Int }  // In square millimetres.

// The snow that one digging really moved for each job, in the order of the jobs.
pub type SnowTaken = List<Amount>

// Every layout of a site has jobs of the same names, in the same order.
pub fn jobs_for(layout: Layout) -> List<Job> {
  claim are_jobs_for(layout, result)

  jobs_at(layout.site, doorsteps_of(layout))
}

pub spec fn are_jobs_for(layout: Layout, jobs: [Job]) -> Bool {
  any steps: List<Place> {
    are_doorsteps_of(layout, steps) and are_jobs_at(layout.site, steps, jobs)
  }
}

fn jobs_at(site: Site, doorsteps: [Place]) -> List<Job> {
  proved require every dump in site.dumps { dump.keeps_clear_of(doorsteps, []) }
  claim are_jobs_at(site, doorsteps, result)

  var jobs =
    site.places.map(place => job(site, place.name, place.cells, place.max_depth, :whole_cells))
  for route in site.routes {
    if route.max_depth is some(depth) {
      jobs.push(job(site, route.name, route.cells, depth, :whole_cells))
    }
  }

  jobs.append(doorsteps.map(step => doorstep_job(site, step)))

  prove every each in jobs {
    every cell in each.cells {
      every dump in site.dumps { not dump.pile.cells.has(cell) }
    }
  }

  prove every each in jobs {
    every pile in each.piles {
      any dump in site.dumps { identical(pile, dump.pile) }
    }
  }

  jobs
}

spec fn are_jobs_at(site: Site, doorsteps: [Place], jobs: [Job]) -> Bool {
  // Each place has its job, in the site's order, and so has each route that has a limit.
  has_places = jobs.size >= site.places.size and every i, place in site.places {
    jobs[i].name == place.name and jobs[i].digs(place.cells, place.max_depth)
  }

  has_routes = every route in site.routes {
    if route.max_depth is some(depth) {
      any each in jobs { each.digs(route.cells, depth) }
    }
  }

  // The doorsteps come last, in their own order.
  first_step = jobs.size - doorsteps.size
  has_doorsteps = first_step >= site.places.size and every i, step in doorsteps {
    jobs[first_step + i].name == step.name and jobs[first_step + i].digs(step.cells, step.max_depth)
  }

  // Nothing else is dug, and each job's snow may go to every dump, and nowhere else.
  has_no_others = every each in jobs { is_asked_for(site, doorsteps, each) }
  has_places and has_routes and has_doorsteps and has_no_others and piles_keep_clear(jobs)
}

spec fn Job.digs(self, cells: [Int], max_depth: Int) -> Bool {
  @cells == cells and @max_depth == max_depth
}

spec fn is_asked_for(site: Site, doorsteps: [Place], asked: Job) -> Bool {
  is_place = any place in site.places { asked.digs(place.cells, place.max_depth) }
  is_route = any route in site.routes {
    route.max_depth is some(depth) and asked.digs(route.cells, depth)
  }

  is_doorstep = any step in doorsteps { asked.digs(step.cells, step.max_depth) }
  (is_place or is_route or is_doorstep) and is_permutation(asked.piles, site.piles())
}

// Dumps are measured from middle to middle, and those that tie keep their order.
fn job(site: Site, name: Str, cells: [Int], max_depth: Amount, measure: Measure) -> Job {
  claim result.name == name and result.digs(cells, max_depth)
  claim is_permutation(result.piles, site.piles())

  grid = site.terrain.grid
  here = middle(grid, cells)
  var ranked = site.dumps.map(dump => (middle(grid, dump.pile.cells), dump.pile))
  ranked.sort_with((a, b) => is_nearer(a.0, b.0, here))
  Job { name, cells, max_depth, piles: ranked.map(each => each.1), measure }
}

fn doorstep_job(site: Site, step: Place) -> Job {
  cell_mm = site.terrain.grid.cell_mm
  areas = Areas {
    doorstep: (step.area.east - step.area.west) * (step.area.north - step.area.south),
    cells: step.cells.size * cell_mm * cell_mm,
  }

  job(site, step.name, step.cells, step.max_depth, :true_area(areas))
}

// The point at `columns / count` and `rows / count`. Dividing would round some ties apart.
data Middle { columns: Int, rows: Int, count: Int }

fn middle(grid: Grid, cells: [Int]) -> Middle {
  Middle {
    columns: cells.sum(cell => cell % grid.columns),
    rows: cells.sum(cell => cell / grid.columns),
    count: cells.size,
  }
}

fn is_nearer(a: Middle, b: Middle, to: Middle) -> Bool {
  scaled_square(a, to, b.count).compare(scaled_square(b, to, a.count)) < 0
}

// Returns the square of the distance, once that's been multiplied by both counts and the scale.
fn scaled_square(from: Middle, to: Middle, scale: Int) -> Integer {
  east = product(to.columns, from.count).sub(product(from.columns, to.count)).mul_int(scale)
  north = product(to.rows, from.count).sub(product(from.rows, to.count)).mul_int(scale)
  east.mul(east).add(north.mul(north))
}

fn product(a: Int, b: Int) -> Integer { Integer.from_int(a).mul_int(b) }

// Where two jobs overlap, the first takes the snow.
pub fn dig(edit snow: Snow, jobs: [Job]) -> SnowTaken {
  proved require piles_keep_clear(jobs)

  // Digging only moves snow elsewhere.
  claim is_rearranged(old snow, snow)

  // Every job is left open, whatever the others did after it.
  claim every each in jobs { snow.is_open(each.cells, each.max_depth) }

  // No more is dug than has to be, and only the piles gain.
  claim every cell: Int {
    before = (old snow).lying_on(cell)
    if is_piled_on(jobs, cell) {
      snow.lying_on(cell) >= before
    } else {
      snow.lying_on(cell) == left_after(jobs, cell, before)
    }
  }

  // Snow is only hauled away once the piles are full, and none is overfilled.
  claim snow.hauled == old snow.hauled or any each in jobs {
    every pile in each.piles { snow.room_on(pile) == 0 }
  }

  claim every pile: Pile {
    if (every each in jobs { stands_apart(pile, each.piles) }) { snow.fits_on(pile, old snow) }
  }

  claim result.size == jobs.size
  claim every i in 0..jobs.size { result[i] == snow_left_for(old snow, jobs[..i], jobs[i]) }

  var taken = List<Amount>()
  for done, each in jobs {
    invariant is_rearranged(old snow, snow) and taken.size == done
    invariant every cell: Int {
      before = (old snow).lying_on(cell)
      if is_piled_on(jobs, cell) {
        snow.lying_on(cell) >= before
      } else {
        snow.lying_on(cell) == left_after(jobs[..done], cell, before)
      }
    }

    invariant snow.hauled == old snow.hauled or any earlier in jobs[..done] {
      every pile in earlier.piles { snow.room_on(pile) == 0 }
    }

    prove excess_on(snow, each.cells, each.max_depth) == snow_left_for(old snow, jobs[..done], each)
    spec earlier_snow = snow
    taken.push(snow.shovel(each.cells, each.max_depth, each.piles))
    prove every other in jobs {
      every pile in other.piles { snow.room_on(pile) <= earlier_snow.room_on(pile) }
    } by {
      more_snow_leaves_less_room(earlier_snow, snow, pile)
    }
  }

  taken
}

spec fn is_piled_on(jobs: [Job], cell: Int) -> Bool {
  any each in jobs { is_on_any(each.piles, cell) }
}

// No job's snow is piled on its own cells, or on another job's.
pub spec fn piles_keep_clear(jobs: [Job]) -> Bool {
  every each in jobs {
    every cell in each.cells { not is_piled_on(jobs, cell) }
  }
}

// What these jobs leave on a cell that had this depth.
spec fn left_after(jobs: [Job], cell: Int, depth: Int) -> Int {
  claim result <= depth
  claim every each in jobs {
    if each.cells.has(cell) { result <= each.max_depth }
  }

  last = jobs.last() else return depth
  rest = left_after(jobs[..jobs.size - 1], cell, depth)
  if last.cells.has(cell) { min(rest, last.max_depth) } else { rest }
}

// A job takes the snow above its limit that the earlier jobs have left on its cells.
spec fn snow_left_for(snow: Snow, earlier: [Job], next: Job) -> Int {
  range_list(0, snow.loose.size).sum(cell => {
    rest = left_after(earlier, cell, snow.lying_on(cell))
    if next.cells.has(cell) { max(rest - next.max_depth, 0) } else { 0 }
  })
}
