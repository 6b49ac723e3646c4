// What the crew digs out after a storm, and where they put it.
import ./site { Site }
import ./snow { Amount, Snow, is_rearranged }
import ./terrain { Grid }

// A place or a route that's kept open, and the cells of its dump.
pub data Job { name: Text, cells: List<Int>, max_depth: Amount, pile: List<Int> }

pub fn jobs_at(site: Site) -> List<Job> {
  var jobs = site.places.map(place => job(site, place.name, place.cells, place.max_depth))
  for route in site.routes {
    if route.max_depth is some(depth) { jobs.push(job(site, route.name, route.cells, depth)) }
  }

  jobs
}

// The snow goes to the nearest dump, measured from middle to middle.
fn job(site: Site, name: Str, cells: [Int], max_depth: Amount) -> Job {
  grid = site.terrain.grid
  (x, y) = middle(grid, cells)
  nearest = site.dumps.min_by(dump => {
    (dump_x, dump_y) = middle(grid, dump.cells)
    (dump_x - x).powi(2) + (dump_y - y).powi(2)
  }) else panic("a site has a dump")

  Job { name, cells, max_depth, pile: nearest.cells }
}

fn middle(grid: Grid, cells: [Int]) -> (F64, F64) {
  columns = cells.sum(cell => cell % grid.columns)
  rows = cells.sum(cell => cell / grid.columns)
  (F64(columns) / F64(cells.size), F64(rows) / F64(cells.size))
}

// Returns the amount that each job took. Where two overlap, the first is charged for the snow.
pub fn dig(edit snow: Snow, jobs: [Job]) -> List<Amount> {
  // Digging only moves snow elsewhere.
  claim is_rearranged(old snow, snow)

  var amounts = List<Amount>()
  for each in jobs {
    amounts.push(snow.shovel(each.cells, each.max_depth, each.pile))
  }

  amounts
}
