// What the crew digs out, and where they put it.
import ./site { Site }
import ./snow { Amount, Snow, excess_on, is_rearranged }
import ./terrain { Grid }

// A place or a route that's kept open, and the cells of its dump.
pub data Job { name: Text, cells: List<Int>, max_depth: Amount, pile: List<Int> }

pub fn jobs_at(site: Site) -> List<Job> {
  claim piles_keep_clear(result)

  // Each place has its job, in the site's order, and so has each route that has a limit.
  claim result.size >= site.places.size and every i, place in site.places {
    result[i].name == place.name and result[i].digs(place.cells, place.max_depth)
  }

  claim every route in site.routes {
    if route.max_depth is some(depth) {
      any each in result { each.digs(route.cells, depth) }
    }
  }

  // Nothing else is dug, and the snow only goes to dumps.
  claim every each in result { is_asked_for(site, each) }

  var jobs = site.places.map(place => job(site, place.name, place.cells, place.max_depth))
  for route in site.routes {
    if route.max_depth is some(depth) { jobs.push(job(site, route.name, route.cells, depth)) }
  }

  prove every each in jobs { is_asked_for(site, each) }
  prove every each in jobs {
    every cell in each.cells {
      every dump in site.dumps { not dump.cells.has(cell) }
    }
  }

  jobs
}

spec fn Job.digs(self, cells: [Int], max_depth: Int) -> Bool {
  @cells == cells and @max_depth == max_depth
}

spec fn is_asked_for(site: Site, asked: Job) -> Bool {
  is_place = any place in site.places { asked.digs(place.cells, place.max_depth) }
  is_route = any route in site.routes {
    route.max_depth is some(depth) and asked.digs(route.cells, depth)
  }

  (is_place or is_route) and any dump in site.dumps { asked.pile == dump.cells }
}

// The snow goes to the nearest dump, measured from middle to middle.
fn job(site: Site, name: Str, cells: [Int], max_depth: Amount) -> Job {
  claim result.name == name and result.digs(cells, max_depth)
  claim any dump in site.dumps { result.pile == dump.cells }

  grid = site.terrain.grid
  (x, y) = middle(grid, cells)
  nearest = site.dumps.min_by(dump => {
    (dump_x, dump_y) = middle(grid, dump.cells)
    (dump_x - x).powi(2) + (dump_y - y).powi(2)
  }) else panic("a site has a dump")

  Job { name, cells, max_depth, pile: nearest.cells }
}

fn middle(grid: Grid, cells: [Int]) -> (F64, F64) {
  columns = cells.sum(cell => cell % grid.columns)
  rows = cells.sum(cell => cell / grid.columns)
  (F64(columns) / F64(cells.size), F64(rows) / F64(cells.size))
}

// Returns the amount that each job took. Where two overlap, the first is charged for the snow.
pub fn dig(edit snow: Snow, jobs: [Job]) -> List<Amount> {
  proved require piles_keep_clear(jobs)

  // Digging only moves snow elsewhere.
  claim is_rearranged(old snow, snow)

  // Every job is left open, whatever the others did after it.
  claim every each in jobs { snow.is_open(each.cells, each.max_depth) }

  // No more is dug than has to be, and only the piles gain.
  claim every cell: Int {
    before = (old snow).lying_on(cell)
    if is_piled_on(jobs, cell) {
      snow.lying_on(cell) >= before
    } else {
      snow.lying_on(cell) == left_after(jobs, cell, before)
    }
  }

  claim result.size == jobs.size
  claim every i in 0..jobs.size { result[i] == charge(old snow, jobs[..i], jobs[i]) }

  var amounts = List<Amount>()
  for done, each in jobs {
    invariant is_rearranged(old snow, snow) and amounts.size == done
    invariant every cell: Int {
      before = (old snow).lying_on(cell)
      if is_piled_on(jobs, cell) {
        snow.lying_on(cell) >= before
      } else {
        snow.lying_on(cell) == left_after(jobs[..done], cell, before)
      }
    }

    prove excess_on(snow, each.cells, each.max_depth) == charge(old snow, jobs[..done], each)
    amounts.push(snow.shovel(each.cells, each.max_depth, each.pile))
  }

  amounts
}

spec fn is_piled_on(jobs: [Job], cell: Int) -> Bool {
  any each in jobs { each.pile.has(cell) }
}

// No job's snow is piled on its own cells, or on another job's.
pub spec fn piles_keep_clear(jobs: [Job]) -> Bool {
  every each in jobs {
    every cell in each.cells { not is_piled_on(jobs, cell) }
  }
}

// What these jobs leave on a cell that had this depth.
spec fn left_after(jobs: [Job], cell: Int, depth: Int) -> Int {
  claim result <= depth
  claim every each in jobs {
    if each.cells.has(cell) { result <= each.max_depth }
  }

  last = jobs.last() else return depth
  rest = left_after(jobs[..jobs.size - 1], cell, depth)
  if last.cells.has(cell) { min(rest, last.max_depth) } else { rest }
}

// A job is charged for the snow above its limit that the earlier jobs have left on its cells.
spec fn charge(snow: Snow, earlier: [Job], charged: Job) -> Int {
  range_list(0, snow.loose.size).sum(cell => {
    rest = left_after(earlier, cell, snow.lying_on(cell))
    if charged.cells.has(cell) { max(rest - charged.max_depth, 0) } else { 0 }
  })
}
