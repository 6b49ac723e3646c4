// A layout as a CSV file, with a row for each container.
import csv
import ./geometry { Metres }
import ./input { BadInput }
import ./layout { Axis, Layout, Spot }
import ./site { Site }

data Row { container: Text, x: Metres, y: Metres, along: Text }

Row is csv.Csv

data Entry { name: Text, spot: Spot }

pub fn parse(text: Str, site: Site) -> Layout {
  rows = csv.decode<Row>(text, ',', csv.RecordOptions { trim_cells: true }) catch e {
    fail BadInput { message: "{e}" }
  }

  Layout(site, spots_for(site, rows.map(row => entry_of(row))))
}

pub fn format(chosen: Layout) -> Text {
  var writer = csv.Writer.for_programs(',', line_ending: :lf)
  writer.write_header<Row>()
  for i, spot in chosen.spots {
    (x, y) = (geometry.format_metres(spot.x), geometry.format_metres(spot.y))
    writer.write_row([chosen.site.containers[i].name, x, y, spot.along.word])
  }

  writer.take_text()
}

fn entry_of(row: Row) -> Entry {
  along = Axis.all.first_where(axis => axis.word == row.along)
    else fail BadInput { message: "\"{row.container}\" must lie along east-west or north-south" }
  Entry { name: row.container, spot: Spot { x: row.x.units, y: row.y.units, along } }
}

// Puts the entries in the order of the site's containers.
fn spots_for(site: Site, entries: [Entry]) -> List<Spot> {
  // Each container is named exactly once, and gets the spot that's beside its name.
  claim if succeeds {
    result.size == site.containers.size and every i, container in site.containers {
      entries.count(entry => entry.name == container.name) == 1
        and entries.has(Entry { name: container.name, spot: result[i] })
    }
  }

  for entry in entries {
    if not site.containers.any(container => container.name == entry.name) {
      fail BadInput { message: "the site has no container named \"{entry.name}\"" }
    }
  }

  var spots = List<Spot>()
  for container in site.containers { spots.push(only_spot(entries, container.name)) }

  spots
}

fn only_spot(entries: [Entry], name: Str) -> Spot {
  found = entries.first_where(entry => entry.name == name)
    else fail BadInput { message: "\"{name}\" isn't placed" }
  if entries.count(entry => entry.name == name) > 1 {
    fail BadInput { message: "\"{name}\" is placed more than once" }
  }

  found.spot
}
