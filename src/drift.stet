// The rules by which the wind lifts, carries and drops snow. Air can carry a load that rises
// steeply with its speed. It lifts loose snow where it has less than that, and drops snow where it
// has more.
import ./shelter
import ./snow { Amount, Snow, share_of }
import ./sweep { Sweep }
import ./terrain { Grid }
import ./weather { Wind, drifting_speed }

// Scales the wind's capacity, so that at 20 m/s it moves 1.3 m³ an hour across each metre.
const capacity_scale = 0.00025

// The metres over which air makes up most of a shortfall, and over which it drops most of an
// excess.
const lift_distance = 20.0
const drop_distance = 8.0

// Most loose snow has hardened after this many hours.
const hardening_hours = 48.0

// The wind arrives at the map with this share of the snow that it could carry.
pub type Supply = F64 where 0.0 <= it <= 1.0, "must be from 0 to 1"

// Blows for one hour. `ground` has the height of each cell without its snow. `phase` is as for
// Sweep.
pub fn blow(edit snow: Snow, grid: Grid, ground: [F64], wind: Wind, supply: Supply, phase: F64) {
  // The wind never takes snow that has hardened.
  claim snow.hard == old snow.hard

  // Nor can it balance the books by changing how much has fallen.
  claim snow.fallen == old snow.fallen

  if wind.speed <= drifting_speed { return snow.settle() }

  surface = List.filled_by(ground.size, cell => ground[cell] + snow.metres(cell))
  exposure = shelter.exposure(grid, surface, wind.from, phase)
  sweep = Sweep(grid, wind.from, phase)
  flow = Flow(sweep, wind.speed)
  arriving = share_of(flow.capacity(1.0), supply)

  // An hour's air crosses the whole map, so each line is finished before the next one is begun. The
  // cells just beyond the edges take part too, as the source of the snow that blows in.
  for line in -1..sweep.lines {
    shift = sweep.shift_into(line + 1)
    for lane in -2..sweep.lanes + 2 {
      from = sweep.find_cell(line, lane)
      var leaving = arriving
      if from is some(cell) {
        flow.lift_or_drop(edit snow, cell, exposure[cell])
        leaving = share_of(snow.air[cell], flow.leaving_share)
      }

      aside = share_of(leaving, sweep.mixing)
      carry(edit snow, from, sweep.find_cell(line + 1, lane + shift - 1), aside)
      carry(edit snow, from, sweep.find_cell(line + 1, lane + shift), leaving - 2 * aside)
      carry(edit snow, from, sweep.find_cell(line + 1, lane + shift + 1), aside)
    }
  }
}

// Snow that passes the map by isn't counted.
inline fn carry(edit snow: Snow, from: Int?, to: Int?, amount: Amount) {
  if from is not none or to is not none { snow.carry(from, to, amount) }
}

pub fn harden(edit snow: Snow, hours: F64) { snow.harden(1.0 - (-hours / hardening_hours).exp()) }

// What an hour of one wind does to a cell.
type Flow {
  speed: F64,
  amount_scale: F64,
  lift_share: F64,
  drop_share: F64,
  leaving_share: F64,  // The rest is still over the cell when the hour ends.
}

fn Flow.new(sweep: Sweep, speed: F64) -> Flow {
  hour_metres = speed * 3600.0
  Flow {
    speed,
    amount_scale: capacity_scale * 1e6 / sweep.line_metres,
    lift_share: 1.0 - (-sweep.line_metres / lift_distance).exp(),
    drop_share: 1.0 - (-sweep.line_metres / drop_distance).exp(),
    leaving_share: hour_metres / (hour_metres + sweep.line_metres),
  }
}

// Returns how much snow the air can carry over a cell in the hour.
fn Flow.capacity(self, exposure: F64) -> Amount {
  speed = @speed * exposure
  if speed <= drifting_speed { return 0 }
  (@amount_scale * speed * speed * (speed - drifting_speed)).to_int(0)
    else panic("a wind's speed has a range")
}

inline fn Flow.lift_or_drop(self, edit snow: Snow, cell: Int, exposure: F64) {
  capacity = @capacity(exposure)
  load = snow.air[cell]
  if load < capacity {
    snow.lift(cell, min(share_of(capacity - load, @lift_share), snow.loose[cell]))
  } else {
    // However fierce the wind, a drift can't grow out of the shadow that it's forming in.
    room = (shelter.shadow_depth(exposure) * 1e6).to_int(0) else panic("an exposure is from 0 to 1")
    snow.deposit(cell, min(share_of(load - capacity, @drop_share), room))
  }
}
