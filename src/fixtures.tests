// A small station for the tests to share.
import ./site { Site }
import ./site_file
import ./terrain

// Flat ground, 40 m from west to east and 30 m from south to north.
pub fn flat_heights() -> Text {
  "ncols 40\nnrows 30\nxllcorner 500\nyllcorner 700\ncellsize 1\n"
    + ("5 ".repeat(40) + "\n").repeat(30)
}

// The hut's door is in its north wall.
pub const camp_json = """
  \{
    "buildings": [\{"name": "hut", "corners": [[20, 8], [28, 14]], "height": 3}],
    "containers": [\{"name": "red"}, \{"name": "blue", "length": 4, "width": 2, "height": 2}],
    "places": [\{"name": "door", "corners": [[23, 14], [26, 17]]}],
    "routes": [\{"name": "track", "points": [[0, 27], [12, 27], [18, 21]], "width": 3}],
    "dumps": [\{"name": "tip", "corners": [[34, 24], [40, 30]]}]
  }
  """

pub fn site_of(json: Str) -> Site { site_file.parse(json, terrain.parse(flat_heights())) }

pub fn camp() -> Site { site_of(camp_json) }
