// These tests read the picture as a person does: they find a position by the marks on the axes, and
// a depth by its color in the key.
import random
import ./fixtures {
  camp, camp_json, door_header, flat_heights, good_layout, rect, site_of, with_door,
}
import ./layout_file

const westerly = Wind { from: 265.0, speed: 22.0 }

fn elements(svg: Str, tag: Str) -> List<Text> {
  var found = List<Text>()
  for piece in svg.split('<') {
    if piece.starts_with("{tag} ") { found.push(piece) }
  }

  found
}

fn attribute(element: Str, name: Str) -> Text {
  after = element.cut_text(" {name}=\"").1 else panic("the element has that attribute")
  after.cut('"').0
}

fn number(text: Str) -> F64 { text.to_float() else panic("it's a number") }

// Returns the position of the first text with these words. The axes come before the key.
fn position_of(svg: Str, words: Str, anchor: Str) -> (F64, F64) {
  texts = elements(svg, "text")
  text = texts.first_where(each => each.ends_with(">{words}") and each.contains("\"{anchor}\""))
    else panic("the picture has that text")
  (number(attribute(text, "x")), number(attribute(text, "y")))
}

// The pixel at the map's origin, and the pixels to a metre east and north.
data Axes { x: F64, y: F64, east: F64, north: F64 }

fn axes_of(svg: Str) -> Axes {
  (x, y) = (position_of(svg, "0", "middle").0, position_of(svg, "0", "end").1)
  Axes {
    x,
    y: y - 4.0,  // A number's baseline is 4 pixels below its middle.
    east: (position_of(svg, "10", "middle").0 - x) / 10.0,
    north: (position_of(svg, "10", "end").1 - y) / 10.0,
  }
}

fn Axes.millimetres_east(self, x: F64) -> Int {
  ((x - @x) / @east * 1000.0).round().to_int_clamped()
}

fn Axes.millimetres_north(self, y: F64) -> Int {
  ((y - @y) / @north * 1000.0).round().to_int_clamped()
}

data Shape { area: Rect, fill: Text, stroke: Text }

// Returns the rectangles of all the paths, in the order that they're painted, in millimetres.
fn shapes_of(svg: Str) -> List<Shape> {
  scale = axes_of(svg)
  var shapes = List<Shape>()
  for path in elements(svg, "path") {
    fill = attribute(path, "fill")
    stroke = if path.contains(" stroke=") { attribute(path, "stroke") } else { "none" }
    for outline in attribute(path, "d").split('M') {
      if not outline.ends_with("z") { continue }
      [left, top, right, bottom, back] = outline.trim_suffix("z")
          .split_in(ascii_set(" HV"))
          .map(each => number(each))
        else panic("an outline has five numbers")
      expect back == left
      area = Rect {
        west: scale.millimetres_east(left),
        south: scale.millimetres_north(bottom),
        east: scale.millimetres_east(right),
        north: scale.millimetres_north(top),
      }

      shapes.push(Shape { area, fill, stroke })
    }
  }

  shapes
}

fn color_seen_at(shapes: [Shape], x: Int, y: Int) -> Text? {
  speck = Rect { west: x, south: y, east: x + 1, north: y + 1 }
  shapes.last_where(shape => shape.fill != "none" and shape.area.contains(speck))?.fill
}

// Returns the color of the swatch whose left edge has this label.
fn color_in_key(svg: Str, metres: Str) -> Text {
  texts = elements(svg, "text")
  mark = texts.last_where(each => each.ends_with(">{metres}")) else panic("the key has that depth")
  rects = elements(svg, "rect")
  swatch = rects.last_where(each => each.contains(" x=\"{attribute(mark, "x")}\""))
    else panic("the depth has a swatch")
  attribute(swatch, "fill")
}

const key_labels: List<Text> = ["0", "0.25", "0.5", "1", "1.5", "2", "3", "4"]

test "each cell has the key's color for its depth, unless something stands on it" (seed: u64) {
  // One map is wide, and the other is tall and has larger cells.
  (columns, rows, cell_mm) = each((40, 30, 1000), (27, 30, 1500))
  station = site_of(camp_json, flat_heights(columns, rows, cell_mm))
  parked = layout_file.parse(good_layout, station)

  // Depths are at the start of a band or just short of it, and some of the snow is hard.
  var rng = random.new(seed), snow = Snow(columns * rows)
  for cell in 0..columns * rows {
    snow.carry(none, cell, max(250_000 * rng.below(18) - rng.below(2), 0))
  }

  snow.settle()
  snow.harden(0.5)

  svg = draw(parked, snow, "title", westerly)
  shapes = shapes_of(svg)
  colors = key_labels.map(metres => color_in_key(svg, metres))
  expect Set.of(colors).size == key_labels.size
  for cell in 0..columns * rows {
    x = cell % columns * cell_mm + cell_mm / 2
    y = cell / columns * cell_mm + cell_mm / 2
    speck = Rect { west: x, south: y, east: x + 1, north: y + 1 }
    band = key_labels.count(metres => number(metres) * 1e6 <= F64(snow.depth(cell))) - 1
    expected = if station.buildings[0].area.contains(speck) {
      building_color
    } else if parked.footprints().any(area => area.contains(speck)) {
      container_color
    } else {
      colors[band]
    }

    expect color_seen_at(shapes, x, y) == expected
  }
}

fn camp_picture() -> Text {
  draw(layout_file.parse(good_layout, camp()), Snow(40 * 30), "After storm 2", westerly)
}

test "things are drawn where the files put them, to the millimetre" {
  shapes = shapes_of(camp_picture())
  expect shapes.filter(shape => shape.fill == container_color).map(shape => shape.area)
    == [rect(32_000, 4000, 34_438, 10_058), rect(30_000, 1000, 34_000, 3000)]
  expect shapes.filter(shape => shape.fill == building_color).map(shape => shape.area)
    == [rect(20_000, 8000, 28_000, 14_000)]
  expect shapes.filter(shape => shape.stroke == place_color).map(shape => shape.area)
    == [rect(23_000, 14_000, 26_000, 17_000)]
  expect shapes.filter(shape => shape.stroke == dump_color).map(shape => shape.area)
    == [rect(34_000, 24_000, 40_000, 30_000)]
}

test "north is up, east is right, and the whole map is on the page" {
  svg = camp_picture()
  scale = axes_of(svg)
  expect scale.east > 0.0 and (scale.north + scale.east).abs() < 0.01

  page = elements(svg, "svg")[0]
  expect 0.0 < scale.x and scale.x + 40.0 * scale.east < number(attribute(page, "width"))
  expect 0.0 < scale.y + 30.0 * scale.north and scale.y < number(attribute(page, "height"))
  expect svg.contains(">After storm 2. Peak wind 22 m/s from 265°.</text>")
}

test "each name is on the thing that it names" {
  svg = camp_picture()
  scale = axes_of(svg)
  (name, area) = each(
    ("red", rect(32_000, 4000, 34_438, 10_058)),
    ("blue", rect(30_000, 1000, 34_000, 3000)),
    ("hut", rect(20_000, 8000, 28_000, 14_000)),
    ("tip", rect(34_000, 24_000, 40_000, 30_000)),
    ("track", rect(16_500, 19_500, 19_500, 22_500)),
    // A place's name goes just south of it, so that the snow on the place shows.
    ("door", rect(23_000, 13_000, 26_000, 14_000)),
  )
  (x, y) = position_of(svg, name, "middle")
  (east, north) = (scale.millimetres_east(x), scale.millimetres_north(y))
  expect area.contains(rect(east, north, east, north))
}

test "a route is outlined round its cells" {
  station = site_of(
    camp_json.replace(`[[0, 27], [12, 27], [18, 21]], "width": 3`, `[[3, 26], [5, 26]], "width": 2`)
  )
  svg = draw(layout_file.parse(good_layout, station), Snow(40 * 30), "title", westerly)
  scale = axes_of(svg)
  paths = elements(svg, "path")
  path = paths.first_where(each => each.contains(route_color)) else panic("the route is drawn")

  var sides = List<Rect>()
  for side in attribute(path, "d").trim_prefix("M").split('M') {
    [x, y, end] = side.split_in(ascii_set(" HV")).map(each => number(each))
      else panic("a side has three numbers")
    (end_x, end_y) = if side.has('H') { (end, y) } else { (x, end) }
    sides.push(Rect {
      west: scale.millimetres_east(x),
      south: scale.millimetres_north(y),
      east: scale.millimetres_east(end_x),
      north: scale.millimetres_north(end_y),
    })
  }

  // The route covers 2, 25 to 6, 27.
  var expected = List<Rect>()
  for x in 2000..6000 by 1000 {
    expected.append([rect(x, 25_000, x + 1000, 25_000), rect(x, 27_000, x + 1000, 27_000)])
  }

  for y in [25_000, 26_000] {
    expected.append([rect(2000, y, 2000, y + 1000), rect(6000, y, 6000, y + 1000)])
  }

  expect sides.size == expected.size and expected.all(side => sides.has(side))
}

test "a doorstep is outlined and named as a place is" {
  station = site_of(with_door(""))
  spots = door_header + "red,32,4,north-south,\nblue,10,3,east-west,west"
  svg = draw(layout_file.parse(spots, station), Snow(40 * 30), "title", westerly)
  expect shapes_of(svg).filter(shape => shape.stroke == place_color).map(shape => shape.area)
    == [rect(23_000, 14_000, 26_000, 17_000), rect(8000, 3000, 10_000, 5000)]

  (x, y) = position_of(svg, "blue door", "middle")
  (east, north) = (axes_of(svg).millimetres_east(x), axes_of(svg).millimetres_north(y))
  expect rect(8000, 2000, 10_000, 3000).contains(rect(east, north, east, north))
}
