// The tables that the commands print.
import unicode { Align }
import ./digging { Job }
import ./effort { Effort, Summary, Tally }
import ./geometry
import ./layout { Layout }
import ./lifts
import ./season { Aftermath, Score }
import ./spot { Spot }
import ./suggestion { GivenUp, Suggestion }
import ./terrain { Grid }
import ./weather { Storm }

// Returns an amount of snow in cubic metres.
fn snow_volume(grid: Grid, amount: Int) -> Text {
  (F64(amount) * 1e-6 * grid.cell_metres().powi(2)).to_fixed(1)
}

pub fn effort_volume(grid: Grid, dug: Effort) -> Text { snow_volume(grid, Int(dug)) }

pub fn map_title(index: Int, storm: Storm) -> Text {
  "After storm {index + 1}, {weather.format_time(storm.end())}, before digging"
}

// The first column is for names, and the others are for numbers.
fn tabulate(title: Str, rows: [List<Text>]) -> Text {
  alignments =
    List.filled_by(rows[0].size, column => if column == 0 { Align.left } else { Align.right })
  "{title}\n{unicode.format_table(rows, alignments)}"
}

pub fn season_tables(grid: Grid, jobs: [Job], storms: [Storm], aftermaths: [Aftermath]) -> Text {
  dug = effort.summarize(jobs, aftermaths.map(each => each.diggings))
  var parts: List<Text> = [
    storm_table(grid, storms, dug),
    balance_table(grid, aftermaths),
    digging_table(grid, jobs, dug),
  ]
  if aftermaths.last() is some(last) and last.hauled > 0 {
    parts.push("Hauled off the map, as the dumps were full: {snow_volume(grid, last.hauled)} m³\n")
  }

  parts.join("\n")
}

fn storm_table(grid: Grid, storms: [Storm], dug: Summary) -> Text {
  var rows: List<List<Text>> = [
    ["storm", "start", "hours", "peak m/s", "from", "snowfall cm", "dug m³"],
  ]
  for index, storm in storms {
    wind = storm.strongest_wind()
    rows.push([
      "{index + 1}",
      weather.format_time(storm.start()),
      "{(storm.end() - storm.start()).seconds() / 3600}",
      wind.speed.to_fixed(1),
      "{wind.from.to_fixed(0)}°",
      (F64(storm.snowfall()) / 10_000.0).to_fixed(1),
      effort_volume(grid, dug.by_storm[index]),
    ])
  }

  tabulate("Storms", rows)
}

fn balance_table(grid: Grid, aftermaths: [Aftermath]) -> Text {
  var rows: List<List<Text>> = [
    ["storm", "fallen", "+ blown in", "= lying", "+ airborne", "+ carried off"],
  ]
  for index, aftermath in aftermaths {
    books = aftermath.balance
    amounts = [books.fallen, books.blown_in, books.lying, books.airborne, books.carried_off]
    rows.push(["{index + 1}"] + amounts.map(amount => snow_volume(grid, amount)))
  }

  tabulate("All snow so far, as each storm ends, in m³", rows)
}

fn digging_table(grid: Grid, jobs: [Job], dug: Summary) -> Text {
  var rows: List<List<Text>> = [["place", "times", "most m³", "total m³"]]
  for index, job in jobs { rows.push(digging_row(grid, job.name, dug.by_job[index])) }

  rows.push(digging_row(grid, "all", dug.all))
  tabulate("Digging", rows)
}

fn digging_row(grid: Grid, name: Str, tally: Tally) -> List<Text> {
  [name, "{tally.times}", effort_volume(grid, tally.most), effort_volume(grid, tally.total)]
}

// Has a column for each layout, with the least digging first. Equal layouts keep their order.
pub fn comparison(grid: Grid, jobs: [Job], scores: [Score]) -> Text {
  require scores.size > 0

  ranked = scores.sorted_by(score => score.by_job.sum())
  least = ranked[0].by_job.sum()
  var rows: List<List<Text>> = [["place"]]
  rows[0].append(ranked.map(score => score.name))
  for index, job in jobs {
    rows.push([job.name] + ranked.map(score => effort_volume(grid, score.by_job[index])))
  }

  rows.push(["all"] + ranked.map(score => effort_volume(grid, score.by_job.sum())))
  rows.push(
    ["over the best"] + ranked.map(score => effort_volume(grid, score.by_job.sum() - least))
  )
  tabulate("Digging over the season in m³, best layout first", rows)
}

// Returns all that `suggest` prints.
pub fn advice(suggested: Suggestion) -> Text {
  grid = suggested.start.site.terrain.grid
  [
    "Tried {suggested.tried.with_noun("other layout", "other layouts")}.\n",
    moves(suggested.start, suggested.layout, suggested.tried)
      + without_limit(grid, suggested.given_up),
    comparison(grid, digging.jobs_for(suggested.start), suggested.scores),
  ].join("\n")
}

// `tried` counts the other layouts that `before` was compared with.
pub fn moves(before: Layout, after: Layout, tried: Size) -> Text {
  proved require identical(before.site, after.site)

  if tried == 0 { return "No legal move was found. Check the parking areas.\n" }
  if before.spots == after.spots {
    return "None was better, so leave the containers where they are.\n"
  }

  var rows: List<List<Text>> = [["container", "from", "to"]]
  for i in lifts.between(before, after) {
    rows.push([before.site.containers[i].name, describe(before.spots[i]), describe(after.spots[i])])
  }

  "Moves\n{unicode.format_table(rows, [])}"
}

fn without_limit(grid: Grid, given_up: GivenUp?) -> Text {
  best = given_up else return ""
  "Without the limit: {best.lifts} lifts, and {effort_volume(grid, best.digging)} m³ of digging.\n"
}

fn describe(spot: Spot) -> Text {
  position = "{geometry.format_metres(spot.x)}, {geometry.format_metres(spot.y)} {spot.along.word}"
  if spot.door is some(end) { "{position}, door {end.name}" } else { position }
}
