// A layout as a CSV file, with a row for each container.
import csv
import ./geometry { Metres }
import ./input { BadInput }
import ./layout { Layout }
import ./site { Site }
import ./spot { Axis, End, Spot }

data Row { container: Text, x: Metres, y: Metres, along: Text, door: Text = "" }

Row is csv.Csv

const columns: List<Text> = ["container", "x", "y", "along", "door"]

data Entry { name: Text, spot: Spot }

pub fn parse(text: Str, site: Site) -> Layout {
  options = csv.RecordOptions { trim_cells: true, allow_missing: ["door"] }
  rows = csv.decode<Row>(text, ',', options) catch e { fail BadInput { message: "{e}" } }

  Layout(site, spots_for(site, rows.map(row => entry_of(row))))
}

pub fn format(chosen: Layout) -> Text {
  var writer = csv.Writer.for_programs(',', line_ending: :lf)
  has_doors = chosen.site.containers.any(container => container.door is not none)
  width = if has_doors { columns.size } else { columns.size - 1 }
  writer.write_row(columns[..width])
  for i, spot in chosen.spots {
    (x, y) = (geometry.format_metres(spot.x), geometry.format_metres(spot.y))
    door = spot.door?.name else ""
    cells: List<Text> = [chosen.site.containers[i].name, x, y, spot.along.word, door]
    writer.write_row(cells[..width])
  }

  writer.take_text()
}

fn entry_of(row: Row) -> Entry {
  along = Axis.all.first_where(axis => axis.word == row.along)
    else fail BadInput { message: "\"{row.container}\" must lie along east-west or north-south" }
  door = End.from_name(row.door)
  if door is none and row.door != "" {
    fail BadInput {
      message: "the door of \"{row.container}\" must be east, west, north or south, or blank if it has none",
    }
  }

  Entry { name: row.container, spot: Spot { x: row.x.units, y: row.y.units, along, door } }
}

// Puts the entries in the order of the site's containers.
fn spots_for(site: Site, entries: [Entry]) -> List<Spot> {
  // Each container is named exactly once, and gets the spot that's beside its name.
  claim if succeeds {
    result.size == site.containers.size and every i, container in site.containers {
      entries.count(entry => entry.name == container.name) == 1
        and entries.has(Entry { name: container.name, spot: result[i] })
    }
  }

  for entry in entries {
    if not site.containers.any(container => container.name == entry.name) {
      fail BadInput { message: "the site has no container named \"{entry.name}\"" }
    }
  }

  var spots = List<Spot>()
  for container in site.containers { spots.push(only_spot(entries, container.name)) }

  spots
}

fn only_spot(entries: [Entry], name: Str) -> Spot {
  found = entries.first_where(entry => entry.name == name)
    else fail BadInput { message: "\"{name}\" isn't placed" }
  if entries.count(entry => entry.name == name) > 1 {
    fail BadInput { message: "\"{name}\" is placed more than once" }
  }

  found.spot
}
