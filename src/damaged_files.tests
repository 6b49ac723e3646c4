// Takes damaged files through every reader and the season.
import ./fixtures { bad_layout, camp_heights, camp_json, door_header, weather_header, with_door }
import ./layout_file
import ./season
import ./site_file
import ./terrain
import ./weather

type Input = heights | site | layout | weather
type Typo = u8 where it < 128

// Changes one byte of one file, or cuts the file short there.
test "a damaged file is refused or simulated, and never causes a panic" (
  input: Input,
  position: u16,
  typo: Typo?,
) {
  (site_json, spots) = each(
    ("{camp_json}", "{bad_layout}"),
    (
      with_door(`"clear": 3, "max_depth": 0.2, "within": 30`),
      door_header + "red,20,14,north-south,\nblue,30,1,east-west,west\n",
    ),
  )
  var texts: List<Text> = [
    camp_heights,
    site_json,
    spots,
    weather_header + "2026-05-01 00:00,2,70,18,2",
  ]
  var bytes = copy texts[Int(input)].bytes
  index = Int(position) % bytes.size
  if typo is some(byte) { bytes[index] = byte } else { bytes.truncate(index) }
  texts[Int(input)] = bytes.into_text() else panic("it's all ASCII")

  station = site_file.parse(texts[1], terrain.parse(texts[0])) catch _ { return }
  chosen = layout_file.parse(texts[2], station) catch _ { return }
  storms = weather.parse(texts[3]) catch _ { return }
  expect season.total_digging(chosen, storms) >= 0
}
