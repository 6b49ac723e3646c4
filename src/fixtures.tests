// A small station for the tests to share.
import ./site { Site }
import ./site_file
import ./terrain

// Flat ground, 40 m from west to east and 30 m from south to north.
pub fn flat_heights() -> Text {
  "ncols 40\nnrows 30\nxllcorner 500\nyllcorner 700\ncellsize 1\n"
    + ("5 ".repeat(40) + "\n").repeat(30)
}

// The hut's door is in its north wall.
pub const camp_json = """
  \{
    "buildings": [\{"name": "hut", "corners": [[20, 8], [28, 14]], "height": 3}],
    "containers": [\{"name": "red"}, \{"name": "blue", "length": 4, "width": 2, "height": 2}],
    "places": [\{"name": "door", "corners": [[23, 14], [26, 17]]}],
    "routes": [\{"name": "track", "points": [[0, 27], [12, 27], [18, 21]], "width": 3}],
    "dumps": [\{"name": "tip", "corners": [[34, 24], [40, 30]]}]
  }
  """

// The camp, where the blue container has a door with these fields.
pub fn with_door(fields: Str) -> Text {
  camp_json.replace(`"blue"`, "\"blue\", \"door\": \{{fields}}")
}

pub fn site_of(json: Str) -> Site { site_file.parse(json, terrain.parse(flat_heights())) }

pub fn camp() -> Site { site_of(camp_json) }

pub const weather_header = "start,hours,wind_from,wind_m_s,snowfall_cm\n"

// Two westerly storms, which blow along the hut's north wall.
pub const westerlies =
  weather_header + "2026-05-01 00:00,12,270,18,2\n2026-05-09 06:00,8,265,22,0\n"

// The red container stands just upwind of the door in one layout, and out of the way in the other.
pub const bad_layout = "container,x,y,along\nred,20,14,north-south\nblue,30,1,east-west\n"
pub const good_layout = "container,x,y,along\nred,32,4,north-south\nblue,30,1,east-west\n"
