// The command line and the files. No other module reaches outside the program.
import cli
import io
import parallel
import system
import ./digging
import ./input { BadInput }
import ./layout { Layout }
import ./layout_file
import ./picture
import ./report { Score }
import ./season
import ./site { Site }
import ./site_file
import ./terrain
import ./text_map
import ./weather { Storm }

// Blows snow across a polar station, to find where to park containers for the least digging.
// STATION is a folder that holds heights.asc, site.json and weather.csv.
type Command =
  | run(station: cli.File, layout: cli.File, Run)  // take one layout through the season
  | compare(station: cli.File, layouts: Layouts)   // rank layouts by the digging that they need

type Layouts = List<cli.File> where it.size > 0

data Run {
  maps: cli.File?,  // save each storm's map in this folder, as a picture and a grid
}

Command is cli.Cli
Run is cli.Cli { maps as "--maps FOLDER" }

// A mistake in one of the technician's files.
data BadFile { file: Text, message: Text }

data Station { site: Site, storms: List<Storm> }

fn read<T: Owned>(file: Path, parse: fn(Str) -> T fails BadInput) -> T {
  text = io.read_text(file)
  parse(text) catch e { fail BadFile { file: "{file}", message: e.message } }
}

fn read_station(folder: Path) -> Station {
  heights = read("{folder}/heights.asc", text => terrain.parse(text))
  Station {
    site: read("{folder}/site.json", text => site_file.parse(text, heights)),
    storms: read("{folder}/weather.csv", text => weather.parse(text)),
  }
}

fn read_layout(file: Path, site: Site) -> Layout {
  from site

  text = io.read_text(file)
  layout_file.parse(text, site) catch e { fail BadFile { file: "{file}", message: e.message } }
}

fn print(text: Str) { io.with_stdout(add => add(text)) }

fn run(folder: Path, layout_path: Path, maps: Path?) {
  Station { site, storms } = read_station(folder)
  chosen = read_layout(layout_path, site)
  if maps is some(destination) { io.make_folders(destination) }

  aftermaths = season.run(chosen, storms, (index, snow) => {
    title = report.map_title(index, storms[index])
    if maps is some(destination) {
      name = "storm-{(index + 1).zero_pad(2)}"
      drawing = picture.draw(chosen, snow, title, storms[index].strongest_wind())
      io.save("{destination}/{name}.svg", drawing)
      io.save("{destination}/{name}.asc", site.terrain.overlay(cell => snow.metres(cell)))
    } else {
      print("{title}\n{text_map.draw(chosen, snow)}\n")
    }
  })

  print(report.season_tables(site.terrain.grid, digging.jobs_at(site), storms, aftermaths))
}

fn compare(folder: Path, files: [cli.File]) {
  Station { site, storms } = read_station(folder)
  var layouts = List<Layout>()
  for file in files { layouts.push(read_layout(file.path(), site)) }

  needs = parallel.map(layouts, each => season.digging_by_job(each, storms))
  scores = List.filled_by(files.size, i => Score { name: "{files[i]}", by_job: needs[i] })
  print(report.comparison(site.terrain.grid, digging.jobs_at(site), scores))
}

fn perform(command: Command) {
  match command {
    :run(station, layout_path, options) =>
      run(station.path(), layout_path.path(), options.maps?.path())
    :compare(station, files) => compare(station.path(), files)
  }
}

fn main() -> u8 {
  command = cli.read<Command>("snowdrift") catch e { return cli.report(e) }
  perform(command) catch e {
    return match e {
      BadFile(bad) => io.report(1, "snowdrift: {system.unquoted_line("{bad.file}: {bad.message}")}")
      io.Error(reason) => io.report(2, "snowdrift: {reason}")
    }
  }

  0
}
