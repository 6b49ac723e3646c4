// Takes one layout through all of the storms, an hour at a time, digging during and after each.
import ./digging { Job, SnowTaken }
import ./drift
import ./effort { Effort }
import ./geometry { Rect }
import ./layout { Layout }
import ./site { Site }
import ./snow { Amount, Balance, Snow, is_rearranged, stands_apart }
import ./spot { doorstep }
import ./terrain { Terrain }
import ./weather { Period, Storm, Wind }

// Real wind wanders this many degrees to each side of its recorded direction. Without that, a
// layout could win by lining up exactly with a number in the record.
const wander = 10.0

// What one storm left. The balance counts from the start of the season to the storm's last hour.
// `diggings` ends with the one after the storm. `hauled` counts from the start of the season too,
// but takes in that last digging.
pub data Aftermath { balance: Balance, diggings: List<SnowTaken>, hauled: Amount }

// `look` gets each storm's index, and the snow as the storm leaves it, before its last digging.
pub fn run<E>(layout: Layout, storms: [Storm], look: fn(Int, Snow) fails E) -> List<Aftermath> {
  claim if succeeds {
    result.size == storms.size and every each in result { each.balance.adds_up() }
  }

  // The snow that's counted as fallen is the record's so far, on every cell of the height map.
  claim if succeeds {
    every i, each in result {
      each.balance.fallen == snowfall_of(storms[..i + 1]) * layout.site.terrain.heights.size
    }
  }

  ground = ground_of(layout)
  jobs = digging.jobs_for(layout)
  var snow = Snow(ground.size), aftermaths = List<Aftermath>(), last_end: Moment? = none
  for index, storm in storms {
    // Each storm's digging, the last one's too, leaves the station open. README.md calls this
    // proved, so keep it, though no other proof needs it.
    invariant is_dug_out(layout, snow)

    invariant snow.loose.size == ground.size and aftermaths.size == index
    invariant snow.fallen == snowfall_of(storms[..index]) * ground.size

    var diggings = List<SnowTaken>(), waiting_since = storm.start()
    for done, period in storm.periods {
      invariant snow.fallen
        == (snowfall_of(storms[..index]) + storm.periods[..done].sum(each => each.snowfall))
          * ground.size

      if last_end is some(end) and end < period.start {
        snow.settle()
        drift.harden(edit snow, (period.start - end).float_seconds() / 3600.0)
      }

      spec fallen_before = snow.fallen
      for hour in 0..period.hours {
        invariant snow.fallen == fallen_before + period.snowfall * hour / period.hours * ground.size

        weather_through(edit snow, layout.site, ground, period, hour)
        now = period.start + 1h * (hour + 1)
        if now < storm.end() and now - waiting_since >= 1h * layout.site.dig_every_hours {
          diggings.push(dig_out(edit snow, layout, jobs))
          waiting_since = now
        }
      }

      last_end = period.end()
    }

    balance = snow.balance()
    snow.settle()
    look(index, snow)
    diggings.push(dig_out(edit snow, layout, jobs))
    aftermaths.push(Aftermath { balance, diggings, hauled: snow.hauled })
  }

  aftermaths
}

// Every digging is done here, during a storm or after it.
fn dig_out(edit snow: Snow, layout: Layout, jobs: [Job]) -> SnowTaken {
  proved require digging.are_jobs_for(layout, jobs)
  claim is_rearranged(old snow, snow) and is_dug_out(layout, snow)

  // Dug snow only leaves the map when no dump has room.
  claim snow.carried_off == old snow.carried_off
    or every dump in layout.site.dumps { snow.room_on(dump.pile) == 0 }

  // No dump gains more than it has room for.
  claim every dump in layout.site.dumps { snow.fits_on(dump.pile, old snow) }

  prove every dump in layout.site.dumps { stands_apart(dump.pile, layout.site.piles()) }
  prove every dump in layout.site.dumps {
    every each in jobs { stands_apart(dump.pile, each.piles) }
  }

  digging.dig(edit snow, jobs)
}

spec fn snowfall_of(storms: [Storm]) -> Int {
  storms.sum(storm => storm.periods.sum(period => period.snowfall))
}

// No marked place, no route that has a limit and no doorstep has more snow on it than it may.
spec fn is_dug_out(layout: Layout, snow: Snow) -> Bool {
  site = layout.site
  (every place in site.places { snow.is_open(place.cells, place.max_depth) })
    and (every route in site.routes {
      if route.max_depth is some(depth) { snow.is_open(route.cells, depth) }
    })
    and every i, container in site.containers {
      if container.door is some(door) {
        doorstep(container, layout.spots[i]) is some(area) and every cell: Int {
          if site.terrain.grid.has_centre_in(cell, area) { snow.lying_on(cell) <= door.max_depth }
        }
      }
    }
}

// Returns what each job needs over the whole season.
pub fn digging_by_job(layout: Layout, storms: [Storm]) -> List<Effort> {
  diggings = run(layout, storms, (_, _) => {}).flat_map(each => each.diggings)
  effort.by_job(digging.jobs_for(layout), diggings)
}

pub fn total_digging(layout: Layout, storms: [Storm]) -> Effort {
  digging_by_job(layout, storms).sum()
}

// The digging that a layout needs over the season, for each job.
pub data Score { name: Text, by_job: List<Effort> }

pub fn score_of(name: Str, layout: Layout, storms: [Storm]) -> Score {
  Score { name, by_job: digging_by_job(layout, storms) }
}

// Takes the snow through one hour of the period.
fn weather_through(edit snow: Snow, site: Site, ground: [F64], period: Period, hour: Size) {
  claim snow.loose.size == (old snow).loose.size
  claim snow.fallen == old snow.fallen + period.snowfall_in(hour) * snow.loose.size

  // No weather takes snow that has hardened.
  claim every cell, before in (old snow).hard { snow.hard[cell] >= before }

  // These depend on the time alone, so every layout meets the same weather.
  clock_hour = (period.start + 1h * hour).seconds().floor_div(3600)
  veer = wander * (2.0 * scattered(clock_hour, 0.7548776662) - 1.0)
  phase = scattered(clock_hour, 0.5698402910)

  wind = Wind { ..period.wind, from: period.wind.from + veer }
  snow.fall(period.snowfall_in(hour))
  drift.blow(edit snow, site.terrain.grid, ground, wind, site.upwind_supply, phase)
  drift.harden(edit snow, 1.0)
}

// For an irrational stride, consecutive values of n cover 0 to 1 evenly.
fn scattered(n: Int, stride: F64) -> F64 {
  position = F64(n) * stride
  position - position.floor()
}

// To the wind, buildings and containers are raised ground, so snow can lie on them and bury them.
fn ground_of(layout: Layout) -> List<F64> {
  claim result.size == layout.site.terrain.heights.size

  terrain = layout.site.terrain
  var ground = copy terrain.heights
  for building in layout.site.buildings {
    raise(edit ground, terrain, building.area, building.height)
  }

  for i, area in layout.footprints() {
    raise(edit ground, terrain, area, layout.site.containers[i].height)
  }

  ground
}

// A roof is level, and its height is measured from the highest ground under it.
fn raise(edit ground: [F64], terrain: Terrain, area: Rect, height_mm: Int) {
  cells = terrain.grid.cells_in(area)
  base = cells.map(cell => terrain.heights[cell]).max() else panic("everything covers a cell")
  for cell in cells {
    ground[cell] = max(ground[cell], base + F64(height_mm) / 1000.0)
  }
}
