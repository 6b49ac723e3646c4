// Turns the snow that was taken into the figures for digging. The two differ at a doorstep, which
// covers more cells in some layouts than in others, and so counts by its true area.
import big { Integer }
import ./digging { Job, SnowTaken }

// Digging as it's counted, in the tables and in every comparison of layouts. It has an Amount's
// units, but it isn't snow that was moved, so the two don't mix.
pub type Effort = distinct Int

// Returns each job's effort over all these diggings. Fractions are carried on to the next job, so
// that rounding can't part two totals that tie.
pub fn by_job(jobs: [Job], diggings: [SnowTaken]) -> List<Effort> {
  var efforts = List<Effort>(), carried = Integer.from_int(0), divisor = Integer.from_int(1)
  for i, job in jobs {
    (area, cells_area) = match job.measure {
      :whole_cells => (1, 1)
      :true_area(areas) => (areas.doorstep, areas.cells)
    }

    scaled = Integer.from_int(diggings.sum(taken => taken[i])).mul_int(area)
    due = scaled.mul(divisor).add(carried.mul_int(cells_area))
    divisor = divisor.mul_int(cells_area)
    division = due.div_rem_floor(divisor) else panic("a doorstep covers a cell")

    // Each side of a doorstep is at least a cell long. If it covers n centres, it's shorter than
    // n + 1 cells, which is at most 2n. So its area is under four times that of its cells.
    whole = division.quotient.to_int() else panic("an effort is at most four times the snow")
    efforts.push(Effort(whole))
    carried = division.remainder
  }

  efforts
}

// `times` counts the diggings that took any snow, and `most` is the largest of them.
pub data Tally { times: Size, most: Effort, total: Effort }

// Every figure for digging that `run` prints.
pub data Summary { by_storm: List<Effort>, by_job: List<Tally>, all: Tally }

// `storms` has each storm's diggings.
pub fn summarize(jobs: [Job], storms: [List<SnowTaken>]) -> Summary {
  diggings = storms.flat_map(storm => storm)
  singly = diggings.map(taken => by_job(jobs, [taken]))
  totals = by_job(jobs, diggings)
  Summary {
    by_storm: storms.map(storm => by_job(jobs, storm).sum()),
    by_job: List.filled_by(jobs.size, i => Tally {
      times: diggings.count(taken => taken[i] > 0),
      most: singly.map(efforts => efforts[i]).max() else 0,
      total: totals[i],
    }),
    all: Tally {
      times: diggings.count(taken => taken.sum() > 0),
      most: singly.map(efforts => efforts.sum()).max() else 0,
      total: totals.sum(),
    },
  }
}
