// The tables that the commands print.
import unicode { Align }
import ./digging { Job }
import ./geometry
import ./layout { Layout, Spot }
import ./lifts
import ./season { Aftermath }
import ./snow { Amount }
import ./terrain { Grid }
import ./weather { Storm }

pub fn cubic_metres(grid: Grid, amount: Int) -> Text {
  (F64(amount) * 1e-6 * grid.cell_metres().powi(2)).to_fixed(1)
}

pub fn map_title(index: Int, storm: Storm) -> Text {
  "After storm {index + 1}, {weather.format_time(storm.end())}, before digging"
}

// The first column is for names, and the others are for numbers.
fn tabulate(title: Str, rows: [List<Text>]) -> Text {
  alignments =
    List.filled_by(rows[0].size, column => if column == 0 { Align.left } else { Align.right })
  "{title}\n{unicode.format_table(rows, alignments)}"
}

pub fn season_tables(grid: Grid, jobs: [Job], storms: [Storm], aftermaths: [Aftermath]) -> Text {
  var parts: List<Text> = [
    storm_table(grid, jobs, storms, aftermaths),
    balance_table(grid, aftermaths),
    digging_table(grid, jobs, aftermaths),
  ]
  if aftermaths.last() is some(last) and last.hauled > 0 {
    parts.push("Hauled off the map, as the dumps were full: {cubic_metres(grid, last.hauled)} m³\n")
  }

  parts.join("\n")
}

fn storm_table(grid: Grid, jobs: [Job], storms: [Storm], aftermaths: [Aftermath]) -> Text {
  var rows: List<List<Text>> = [
    ["storm", "start", "hours", "peak m/s", "from", "snowfall cm", "dug m³"],
  ]
  for index, storm in storms {
    wind = storm.strongest_wind()
    rows.push([
      "{index + 1}",
      weather.format_time(storm.start()),
      "{(storm.end() - storm.start()).seconds() / 3600}",
      wind.speed.to_fixed(1),
      "{wind.from.to_fixed(0)}°",
      (F64(storm.snowfall()) / 10_000.0).to_fixed(1),
      cubic_metres(grid, digging.count(jobs, aftermaths[index].diggings).sum()),
    ])
  }

  tabulate("Storms", rows)
}

fn balance_table(grid: Grid, aftermaths: [Aftermath]) -> Text {
  var rows: List<List<Text>> = [
    ["storm", "fallen", "+ blown in", "= lying", "+ airborne", "+ carried off"],
  ]
  for index, aftermath in aftermaths {
    books = aftermath.balance
    amounts = [books.fallen, books.blown_in, books.lying, books.airborne, books.carried_off]
    rows.push(["{index + 1}"] + amounts.map(amount => cubic_metres(grid, amount)))
  }

  tabulate("All snow so far, as each storm ends, in m³", rows)
}

fn digging_table(grid: Grid, jobs: [Job], aftermaths: [Aftermath]) -> Text {
  diggings = aftermaths.flat_map(each => each.diggings)
  counts = diggings.map(taken => digging.count(jobs, [taken]))
  totals = digging.count(jobs, diggings)
  var rows: List<List<Text>> = [["place", "times", "most m³", "total m³"]]
  for index, job in jobs {
    times = diggings.count(taken => taken[index] > 0)
    rows.push(digging_row(grid, job.name, times, counts.map(each => each[index]), totals[index]))
  }

  times = diggings.count(taken => taken.sum() > 0)
  rows.push(digging_row(grid, "all", times, counts.map(each => each.sum()), totals.sum()))
  tabulate("Digging", rows)
}

fn digging_row(grid: Grid, name: Str, times: Int, by_digging: [Int], total: Int) -> List<Text> {
  [name, "{times}", cubic_metres(grid, by_digging.max() else 0), cubic_metres(grid, total)]
}

// The digging that a layout needs over the season, for each job.
pub data Score { name: Text, by_job: List<Amount> }

// Has a column for each layout, with the least digging first. Equal layouts keep their order.
pub fn comparison(grid: Grid, jobs: [Job], scores: [Score]) -> Text {
  require scores.size > 0

  ranked = scores.sorted_by(score => score.by_job.sum())
  least = ranked[0].by_job.sum()
  var rows: List<List<Text>> = [["place"]]
  rows[0].append(ranked.map(score => score.name))
  for index, job in jobs {
    rows.push([job.name] + ranked.map(score => cubic_metres(grid, score.by_job[index])))
  }

  rows.push(["all"] + ranked.map(score => cubic_metres(grid, score.by_job.sum())))
  rows.push(["over the best"] + ranked.map(score => cubic_metres(grid, score.by_job.sum() - least)))
  tabulate("Digging over the season in m³, best layout first", rows)
}

// `tried` counts the other layouts that `before` was compared with.
pub fn moves(before: Layout, after: Layout, tried: Size) -> Text {
  proved require identical(before.site, after.site)

  if tried == 0 { return "No legal move was found. Check the parking areas.\n" }
  if before.spots == after.spots {
    return "None was better, so leave the containers where they are.\n"
  }

  var rows: List<List<Text>> = [["container", "from", "to"]]
  for i in lifts.between(before, after) {
    rows.push([before.site.containers[i].name, describe(before.spots[i]), describe(after.spots[i])])
  }

  "Moves\n{unicode.format_table(rows, [])}"
}

// `found` is the search's own layout, before any container was put back, and `need` is its digging.
pub fn without_limit(start: Layout, found: Layout, need: Int) -> Text {
  proved require identical(start.site, found.site)

  volume = cubic_metres(start.site.terrain.grid, need)
  "Without the limit: {lifts.between(start, found).size} lifts, and {volume} m³ of digging.\n"
}

fn describe(spot: Spot) -> Text {
  position = "{geometry.format_metres(spot.x)}, {geometry.format_metres(spot.y)} {spot.along.word}"
  if spot.door is some(end) { "{position}, door {end.name}" } else { position }
}
