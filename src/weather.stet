// The record of wind and snowfall, and how it divides into storms.
import csv
import time
import ./input { BadInput }
import ./snow { Amount }

// The wind, in metres a second, above which loose snow moves.
pub const drifting_speed = 7.0

// A storm is over once no snow has fallen or moved for this long.
const lull: Duration = 12h

// `from` is in degrees clockwise from the top of the map, and `speed` is in metres a second.
pub data Wind { from: F64, speed: F64 }

// A stretch of steady weather. `snowfall` is the total for all of its hours.
pub data Period { start: Moment, hours: Hours, wind: Wind, snowfall: Amount }
pub type Hours = Int where 1 <= it <= 8784, "must be from 1 to 8784, which is a year"

// The periods are in order, and any time between them is calm.
pub data Storm { periods: List<Period> } where periods.size > 0

// The ranges are wider than any real weather, but refuse a logger's codes for missing data.
data Row { start: Text, hours: Hours, wind_from: Degrees, wind_m_s: Speed, snowfall_cm: Snowfall }
type Degrees = F64 where 0.0 <= it <= 360.0, "must be from 0 to 360"
type Speed = F64 where 0.0 <= it <= 95.0, "must be from 0 to 95"
type Snowfall = F64 where 0.0 <= it <= 900.0, "must be from 0 to 900"

Row is csv.Csv

pub fn Period.end(self) -> Moment { @start + 1h * @hours }

// Returns the snow that falls in one hour. The hours' amounts add up to the total exactly.
pub fn Period.snowfall_in(self, hour: Size) -> Amount {
  @snowfall * (hour + 1) / @hours - @snowfall * hour / @hours
}

pub fn Storm.start(self) -> Moment { @periods[0].start }

pub fn Storm.end(self) -> Moment { @periods[@periods.size - 1].end() }

pub fn Storm.snowfall(self) -> Amount { @periods.sum(period => period.snowfall) }

pub fn Storm.strongest_wind(self) -> Wind {
  strongest = @periods.max_by(period => period.wind.speed) else panic("a storm has a period")
  strongest.wind
}

pub fn parse(text: Str) -> List<Storm> {
  periods = read_periods(text) catch e {
    fail match e {
      BadInput(problem) => problem
      csv.ParseError(problem) => BadInput { message: "{problem}" }
      csv.RecordError(problem) => BadInput { message: "{problem}" }
    }
  }

  storms = storms_in(periods)
  if storms.is_empty() {
    fail BadInput {
      message: "there's no storm: no snow falls, and no wind is over {drifting_speed} m/s",
    }
  }

  storms
}

fn read_periods(text: Str) -> List<Period> {
  var reader = csv.named_reader(text, ','), periods = List<Period>()
  reader.rename_columns(name => name.trim().lower_ascii())
  while reader.next() {
    row = reader.decode<Row>(csv.RecordOptions { trim_cells: true })
    start = parse_time(row.start)
      else fail BadInput { message: "line {reader.line}: start must look like 2026-05-01 18:00" }
    if periods.last() is some(previous) and start < previous.end() {
      fail BadInput { message: "line {reader.line}: this starts before the row above has ended" }
    }

    snowfall = (row.snowfall_cm * 10_000.0).round().to_int(0) else panic("Snowfall has a range")
    wind = Wind { from: row.wind_from, speed: row.wind_m_s }
    periods.push(Period { start, hours: row.hours, wind, snowfall })
  }

  periods
}

// Accepts RFC 3339, or a date and a time with no zone, with or without seconds.
fn parse_time(text: Str) -> Moment? {
  stamp = text.replace(" ", "T")
  time.parse(stamp) else time.parse("{stamp}Z") else time.parse("{stamp}:00Z")
}

pub fn format_time(moment: Moment) -> Text {
  clock = time.time_of_day(moment)
  "{time.date(moment)} {clock.hour.zero_pad(2)}:{clock.minute.zero_pad(2)}"
}

fn storms_in(periods: [Period]) -> List<Storm> {
  var storms = List<Storm>()
  for period in periods {
    if period.snowfall == 0 and period.wind.speed <= drifting_speed { continue }

    if storms.last() is some(latest) and period.start - latest.end() < lull {
      storms[storms.size - 1].periods.push(period)
    } else {
      storms.push(Storm { periods: [period] })
    }
  }

  storms
}
