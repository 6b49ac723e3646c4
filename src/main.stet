// The command line and the files. No other module reaches outside the program.
import cli
import io
import parallel
import system
import ./digging
import ./input { BadInput }
import ./layout { Layout }
import ./layout_file
import ./lifts
import ./picture
import ./report
import ./search
import ./season { Score }
import ./site { Site }
import ./site_file
import ./suggestion { Suggestion }
import ./terrain
import ./text_map
import ./weather { Storm }

// Blows snow across a polar station, to find where to park containers for the least digging.
// STATION is a folder that holds heights.asc, site.json and weather.csv.
type Command =
  | run(station: cli.File, layout: cli.File, Run)  // take one layout through the season
  | compare(station: cli.File, layouts: Layouts)  // rank layouts by the digging that they need
  | suggest(station: cli.File, layout: cli.File, Suggest)  // look for a better layout than this one

type Layouts = List<cli.File> where it.size > 0

data Run {
  maps: cli.File?,  // save each storm's map in this folder, as a picture and a grid
}

data Suggest {
  out: cli.File?,       // save the suggested layout in this file
  tries: Tries = 400,   // how many other layouts to take through the season
  seed: u64 = 1,        // another seed tries other layouts
  lifts: lifts.Limit?,  // the most containers that the crane may move or turn
}

type Tries = Int where 1 <= it <= 1_000_000_000

Command is cli.Cli
Suggest is cli.Cli { out as "-o --out FILE" }
Run is cli.Cli { maps as "--maps FOLDER" }

// A mistake in one of the technician's files.
data BadFile { file: Text, message: Text }

const station_files = ["heights.asc", "site.json", "weather.csv"]

data Station { site: Site, storms: List<Storm> }

fn read<T: Owned>(file: Path, parse: fn(Str) -> T fails BadInput) -> T {
  text = io.read_text(file)
  parse(text) catch e { fail BadFile { file: "{file}", message: e.message } }
}

fn read_station(folder: Path) -> Station {
  heights = read("{folder}/heights.asc", text => terrain.parse(text))
  Station {
    site: read("{folder}/site.json", text => site_file.parse(text, heights)),
    storms: read("{folder}/weather.csv", text => weather.parse(text)),
  }
}

fn read_layout(file: Path, site: Site) -> Layout {
  from site

  text = io.read_text(file)
  layout_file.parse(text, site) catch e { fail BadFile { file: "{file}", message: e.message } }
}

fn print(text: Str) { io.with_stdout(add => add(text)) }

fn run(folder: Path, layout_path: Path, maps: Path?) {
  Station { site, storms } = read_station(folder)
  chosen = read_layout(layout_path, site)
  if maps is some(destination) { io.make_folders(destination) }

  aftermaths = season.run(chosen, storms, (index, snow) => {
    title = report.map_title(index, storms[index])
    if maps is some(destination) {
      name = "storm-{(index + 1).zero_pad(2)}"
      drawing = picture.draw(chosen, snow, title, storms[index].strongest_wind())
      io.save("{destination}/{name}.svg", drawing)
      io.save("{destination}/{name}.asc", site.terrain.overlay(cell => snow.metres(cell)))
    } else {
      print("{title}\n{text_map.draw(chosen, snow)}\n")
    }
  })

  print(report.season_tables(site.terrain.grid, digging.jobs_for(chosen), storms, aftermaths))
}

fn compare(folder: Path, files: [cli.File]) {
  Station { site, storms } = read_station(folder)
  var layouts = List<Layout>()
  for file in files { layouts.push(read_layout(file.path(), site)) }

  needs = parallel.map(layouts, each => season.digging_by_job(each, storms))
  scores = List.filled_by(files.size, i => Score { name: "{files[i]}", by_job: needs[i] })
  print(report.comparison(site.terrain.grid, digging.jobs_for(layouts[0]), scores))
}

fn suggest(folder: Path, layout_path: Path, options: Suggest) {
  // Printing can end the program, so it mustn't come between a long search and saving its answer.
  claim before print(_) { options.out is none or io.save called }

  // If the answer can't be saved, it's still printed.
  claim after io.save(_, _) failed { print called }

  // What's saved is the layout whose moves and digging are in the answer.
  claim before io.save(_, bytes) {
    any layout_file.format(_) returned text { bytes == text.bytes }
  }

  claim before layout_file.format(saved) {
    report.moves(after: saved) returned _ and season.score_of("suggested", saved, _) returned _
  }

  // The moves are from the layout that was given, and within the limit.
  claim before report.moves(first, last, _) {
    read_layout returned first
      and if options.lifts is some(most) { lifts.count(first.spots, last.spots) <= most }
  }

  // The crew is only told to leave everything if the search ended where it began.
  claim before report.moves(first, last, _) {
    any search.improve(_, _, _, _, _) returned found {
      last.spots != first.spots or found.best().spots == first.spots
    }
  }

  out = options.out?.path()
  if out is some(destination) { refuse_to_replace_input(destination, folder, layout_path) }
  Station { site, storms } = read_station(folder)
  start = read_layout(layout_path, site)
  grid = site.terrain.grid
  found = search.improve(start, storms, options.tries, options.seed, (tried, least) => {
    io.print_error(
      "{tried} of {options.tries} tried: down to {report.effort_volume(grid, least)} m³"
    )
  })

  suggested = Suggestion(found, "{layout_path}", storms, options.lifts)
  answer = report.advice(suggested)
  if out is some(destination) {
    io.save(destination, layout_file.format(suggested.layout)) catch e {
      print(answer)
      fail e
    }
  }

  print(answer)
}

fn refuse_to_replace_input(destination: Path, folder: Path, layout_path: Path) {
  if io.is_same_file(destination, layout_path)
      or station_files.any(name => io.is_same_file(destination, "{folder}/{name}")) {
    fail BadFile { file: "{destination}", message: "--out would replace one of the inputs" }
  }
}

fn perform(command: Command) {
  match command {
    :run(station, layout_path, options) =>
      run(station.path(), layout_path.path(), options.maps?.path())
    :compare(station, files) => compare(station.path(), files)
    :suggest(station, layout_path, options) => suggest(station.path(), layout_path.path(), options)
  }
}

fn main() -> u8 {
  command = cli.read<Command>("snowdrift") catch e { return cli.report(e) }
  perform(command) catch e {
    return match e {
      BadFile(bad) => io.report(1, "snowdrift: {system.unquoted_line("{bad.file}: {bad.message}")}")
      io.Error(reason) => io.report(2, "snowdrift: {reason}")
    }
  }

  0
}
