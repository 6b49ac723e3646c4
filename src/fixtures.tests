// The helpers that the tests share, and a small station called the camp.
import ./geometry { Rect, format_metres }
import ./site { Site }
import ./site_file
import ./spot { End, Spot }
import ./terrain

pub type Bearing = Int where 0 <= it <= 360

pub const weather_header = "start,hours,wind_from,wind_m_s,snowfall_cm\n"
pub const layout_header = "container,x,y,along\n"
pub const door_header = "container,x,y,along,door\n"

pub fn rect(west: Int, south: Int, east: Int, north: Int) -> Rect {
  Rect { west, south, east, north }
}

// The spot of a container whose door is at this end.
pub fn facing(end: End, x: Int, y: Int) -> Spot { Spot { x, y, along: end.along, door: end } }

// Returns a heights.asc of level ground.
pub fn flat_heights(columns: Int, rows: Int, cell_mm: Int = 1000, metres_up: Int = 0) -> Text {
  "ncols {columns}\nnrows {rows}\nxllcorner 500\nyllcorner 700\ncellsize {format_metres(cell_mm)}\n"
    + ("{metres_up} ".repeat(columns) + "\n").repeat(rows)
}

// The camp is 40 m from west to east, and 30 m from south to north.
pub const camp_heights: Text = flat_heights(40, 30, metres_up: 5)

// The hut's door is in its north wall.
pub const camp_json = """
  \{
    "buildings": [\{"name": "hut", "corners": [[20, 8], [28, 14]], "height": 3}],
    "containers": [\{"name": "red"}, \{"name": "blue", "length": 4, "width": 2, "height": 2}],
    "places": [\{"name": "door", "corners": [[23, 14], [26, 17]]}],
    "routes": [\{"name": "track", "points": [[0, 27], [12, 27], [18, 21]], "width": 3}],
    "dumps": [\{"name": "tip", "corners": [[34, 24], [40, 30]]}]
  }
  """

// The camp, where the blue container has a door with these fields.
pub fn with_door(fields: Str) -> Text {
  camp_json.replace(`"blue"`, "\"blue\", \"door\": \{{fields}}")
}

pub fn site_of(json: Str, heights: Str = camp_heights) -> Site {
  site_file.parse(json, terrain.parse(heights))
}

pub fn camp() -> Site { site_of(camp_json) }

// Two westerly storms, which blow along the hut's north wall.
pub const westerlies =
  weather_header + "2026-05-01 00:00,12,270,18,2\n2026-05-09 06:00,8,265,22,0\n"

// The red container stands just upwind of the door in one layout, and out of the way in the other.
pub const bad_layout = layout_header + "red,20,14,north-south\nblue,30,1,east-west\n"
pub const good_layout = layout_header + "red,32,4,north-south\nblue,30,1,east-west\n"
