// Where the wind is slowed. Anything that stands up casts a long shadow downwind and a short one
// upwind. It makes no difference whether that's a hill, a building, a container or an old drift.
import ./sweep { Sweep }
import ./terrain { Grid }

// How far a shadow's top falls in each metre.
const lee_slope = 0.1
const windward_slope = 0.6

// The air is still at this many metres below a shadow's top.
const still_depth = 1.5

// Returns the share of the open wind's speed that reaches each cell, from 0 to 1. `surface` has the
// height of whatever is uppermost there.
pub fn exposure(grid: Grid, surface: [F64], from: F64, phase: F64) -> List<F64> {
  var shares = List.filled(surface.size, 1.0)
  sweep = Sweep(grid, from, phase)
  cast_shadows(sweep, lee_slope, surface, edit shares)
  cast_shadows(sweep.reversed(), windward_slope, surface, edit shares)
  shares
}

// A cell with this exposure is at least this many metres below a shadow's top.
pub fn shadow_depth(exposure: F64) -> F64 { (1.0 - exposure) * still_depth }

fn cast_shadows(sweep: Sweep, slope: F64, surface: [F64], edit shares: [F64]) {
  // For each lane, the height of the shadow's top, or of the surface where there's no shadow.
  var tops = List.filled_by(sweep.lanes, lane => surface[sweep.cell(0, lane)])
  var next_tops = copy tops
  for line in 1..sweep.lines {
    shift = sweep.shift_into(line)
    for lane in 0..sweep.lanes {
      cell = sweep.cell(line, lane)
      var top = surface[cell]
      if 0 <= lane - shift < sweep.lanes {
        top = max(top, worn_top(tops, lane - shift, sweep.mixing) - slope * sweep.line_metres)
      }

      next_tops[lane] = top
      shares[cell] = min(shares[cell], max(1.0 - (top - surface[cell]) / still_depth, 0.0))
    }

    swap(edit tops, edit next_tops)
  }
}

// Eddies wear a shadow away from its sides, so a narrow thing has a shorter one than a wide thing.
fn worn_top(tops: [F64], lane: Int, mixing: F64) -> F64 {
  top = tops[lane]
  left = tops[max(lane - 1, 0)]
  right = tops[min(lane + 1, tops.size - 1)]
  min(top, top + mixing * (left + right - 2.0 * top))
}
