// A map of snow depths as an SVG picture, with the names of things on it.
import markup
import ./bands { Band }
import ./doorsteps { marked_places }
import ./geometry { Rect }
import ./layout { Layout }
import ./snow { Snow }
import ./terrain { Grid }
import ./weather { Wind }

// Sizes are in pixels. The map is scaled to fit a square of `map_size`.
const map_size = 990
const margin = 40
const title_height = 56
const key_height = 84

const ink = "#20262e"
const building_color = "#4a4f57"
const container_color = "#f59e2b"
const place_color = "#d6212b"
const route_color = "#8a5a19"
const dump_color = "#1c7c3c"

pub fn draw(layout: Layout, snow: Snow, title: Str, wind: Wind) -> Text {
  grid = layout.site.terrain.grid
  bounds = grid.bounds()
  view = View { bounds, scale: F64(map_size) / F64(max(bounds.east, bounds.north)) }
  width = map_size + 2 * margin
  bottom = view.y(0).ceil().to_int_clamped()
  height = bottom + key_height

  heading = "{title}. Peak wind {wind.speed.to_fixed(0)} m/s from {wind.from.to_fixed(0)}°."
  svg: Html = """
    <svg xmlns="http://www.w3.org/2000/svg" width="{width}" height="{height}" font-family="sans-serif" font-size="12">
    <rect width="{width}" height="{height}" fill="white"/>
    <text x="{margin}" y="34" font-size="18" fill="{ink}">{heading}</text>
    {depths(view, grid, snow)}
    {things(view, layout)}
    {axes(view)}
    {key(bottom + 38)}
    </svg>

    """
  svg.xml()
}

// Turns millimetres on the site into pixels.
type View { bounds: Rect, scale: F64 }

fn View.x(self, east: Int) -> F64 { F64(margin) + F64(east) * @scale }

fn View.y(self, north: Int) -> F64 { F64(title_height) + F64(@bounds.north - north) * @scale }

// Pixels count downward, so the result's `south` is its top.
fn View.in_pixels(self, area: Rect) -> Rect {
  Rect {
    west: @x(area.west).to_int_clamped(),
    south: @y(area.north).to_int_clamped(),
    east: @x(area.east).to_int_clamped(),
    north: @y(area.south).to_int_clamped(),
  }
}

fn pixels(value: F64) -> Text { value.to_fixed(2).without_trailing_zeros() }

// Returns the outline as part of a path.
fn View.outline(self, area: Rect) -> Text {
  (left, right) = (pixels(@x(area.west)), pixels(@x(area.east)))
  "M{left} {pixels(@y(area.north))}H{right}V{pixels(@y(area.south))}H{left}z"
}

fn View.box(self, area: Rect, fill: Str, stroke: Str) -> Html {
  """
    <path d="{@outline(area)}" fill="{fill}" stroke="{stroke}" stroke-width="1.5"/>
    """
}

// Each band is one path, of a rectangle for each of its runs along a row.
fn depths(view: View, grid: Grid, snow: Snow) -> List<Html> {
  var paths: List<Text> = List.filled(Band.all.size, "")
  for row in 0..grid.rows {
    bands =
      List.filled_by(grid.columns, column => Band.of_depth(snow.depth(row * grid.columns + column)))
    var west = 0
    for run in bands.chunks_by(band => band) {
      east = west + run.size * grid.cell_mm
      area = Rect { west, south: row * grid.cell_mm, east, north: (row + 1) * grid.cell_mm }
      paths[Int(run[0])].add(view.outline(area))
      west = east
    }
  }

  var drawn = List<Html>()
  for band in Band.all {
    drawn.push("""
      <path d="{paths[Int(band)]}" fill="{band.color}" shape-rendering="crispEdges"/>
      """)
  }

  drawn
}

// The labels come last, so that nothing covers them.
fn things(view: View, layout: Layout) -> List<Html> {
  site = layout.site
  places = marked_places(layout)
  var shapes = List<Html>(), labels = List<Html>()
  var taken = places.map(place => view.in_pixels(place.area))
  for route in site.routes {
    shapes.push(route_outline(view, site.terrain.grid, route.cells))
    labels.push(label(view, edit taken, route.end, route.name, route_color))
  }

  for dump in site.dumps {
    shapes.push(view.box(dump.area, "none", dump_color))
    labels.push(label(view, edit taken, dump.area, dump.name, dump_color))
  }

  for building in site.buildings {
    shapes.push(view.box(building.area, building_color, ink))
    labels.push(label(view, edit taken, building.area, building.name, ink))
  }

  for i, area in layout.footprints() {
    shapes.push(view.box(area, container_color, ink))
    labels.push(label(view, edit taken, area, site.containers[i].name, ink))
  }

  for place in places {
    shapes.push(view.box(place.area, "none", place_color))
    labels.push(label(view, edit taken, place.area, place.name, place_color))
  }

  shapes + labels
}

// Draws each side of a route's cell that has no other beside it.
fn route_outline(view: View, grid: Grid, cells: [Int]) -> Html {
  spots = Set.of(cells.map(cell => (cell % grid.columns, cell / grid.columns)))
  var path = ""
  for (column, row) in spots {
    (left, right) =
      (pixels(view.x(column * grid.cell_mm)), pixels(view.x((column + 1) * grid.cell_mm)))
    (low, high) = (pixels(view.y(row * grid.cell_mm)), pixels(view.y((row + 1) * grid.cell_mm)))
    if not spots.has((column - 1, row)) { path.add("M{left} {low}V{high}") }
    if not spots.has((column + 1, row)) { path.add("M{right} {low}V{high}") }
    if not spots.has((column, row - 1)) { path.add("M{left} {low}H{right}") }
    if not spots.has((column, row + 1)) { path.add("M{left} {high}H{right}") }
  }

  """
    <path d="{path}" fill="none" stroke="{route_color}"/>
    """
}

// A name on a white tag, in the middle of the area, or else as near to it as there's room.
fn label(view: View, edit taken: List<Rect>, area: Rect, name: Str, color: Str) -> Html {
  (own, frame) = (view.in_pixels(area), view.in_pixels(view.bounds))
  half_width = name.char_count() * 7 / 2 + 3
  x = max(min((own.west + own.east) / 2, frame.east - half_width), frame.west + half_width)
  middle = (own.south + own.north) / 2
  choices = [middle, own.north + 10, own.south - 10, own.north + 28, own.south - 28].map(y => {
    Rect { west: x - half_width, south: y - 8, east: x + half_width, north: y + 8 }
  })

  tag = choices.first_where(choice => not taken.any(other => other.overlaps(choice)))
    else choices[0]
  taken.push(tag)
  """
    <rect x="{tag.west}" y="{tag.south}" width="{2 * half_width}" height="16" rx="3" fill="white" fill-opacity="0.85"/>
    <text x="{x}" y="{tag.south + 12}" text-anchor="middle" fill="{color}">{name}</text>
    """
}

// The edges are marked in metres, as positions are in the technician's files.
fn axes(view: View) -> List<Html> {
  var step = 1000
  while max(view.bounds.east, view.bounds.north) > 20 * step { step *= 10 }

  var marks: List<Html> = [view.box(view.bounds, "none", ink)]
  for mark in 0..=view.bounds.east / step {
    x = view.x(mark * step)
    marks.push(caption(x, view.y(0) + 16.0, "middle", geometry.format_metres(mark * step)))
  }

  for mark in 0..=view.bounds.north / step {
    y = view.y(mark * step)
    marks.push(caption(view.x(0) - 5.0, y + 4.0, "end", geometry.format_metres(mark * step)))
  }

  marks
}

fn caption(x: F64, y: F64, anchor: Str, words: Str) -> Html {
  """
    <text x="{pixels(x)}" y="{pixels(y)}" text-anchor="{anchor}" fill="{ink}">{words}</text>
    """
}

fn key(top: Int) -> List<Html> {
  var parts: List<Html> = [caption(F64(margin), F64(top + 12), "start", "Metres of snow")]
  for band in Band.all {
    left = margin + 110 + 48 * Int(band)
    parts.push("""
      <rect x="{left}" y="{top}" width="48" height="16" fill="{band.color}" stroke="{ink}"/>
      """)
    parts.push(caption(F64(left), F64(top + 31), "middle", band.label()))
  }

  parts.push(
    caption(F64(margin + map_size), F64(top + 12), "end", "North is up. The axes are in metres.")
  )
  parts
}
