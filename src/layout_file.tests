import ./fixtures { camp, camp_json, door_header, layout_header, site_of, with_door }

fn complaint(rows: Str) -> Text {
  _ = parse(layout_header + rows, camp()) catch e { return e.message }
  "none"
}

// Returns the message for a layout with the blue container here, and the red one at 0, 0.
fn with_blue_at(position: Str) -> Text { complaint("red,0,0,east-west\nblue,{position}") }

test "rows may come in any order" {
  station = camp()
  expect parse(layout_header + "blue, 10.5, 2, north-south\nred,0,0,east-west", station).spots
    == [Spot { x: 0, y: 0, along: :east_west }, Spot { x: 10_500, y: 2000, along: :north_south }]
}

type Offset = Int where 0 <= it <= 12_000

test "a layout reads back as it was written" (x: Offset, y: Offset, along: Axis) {
  station = site_of(camp_json.replace(`"red"`, `"=red, \"big\""`))
  spots: List<Spot> = [Spot { x, y, along }, Spot { x: 30_000, y: 0, along }]
  expect parse(format(Layout(station, spots)), station).spots == spots
}

test "each container is placed exactly once" {
  expect complaint("red,0,0,east-west") == `"blue" isn't placed`
  expect with_blue_at("9,0,east-west\nred,0,9,east-west") == `"red" is placed more than once`
  expect with_blue_at("9,0,east-west\ngreen,0,9,east-west")
    == `the site has no container named "green"`
  expect with_blue_at("9,0,sideways") == `"blue" must lie along east-west or north-south`
}

test "a container may touch anything, but not overlap it by a millimetre" {
  expect with_blue_at("6.058,0,east-west") == "none"
  expect with_blue_at("6.057,0,east-west") == `"blue" overlaps "red"`
  expect with_blue_at("18,8,north-south") == "none"
  expect with_blue_at("18.001,8,north-south") == `"blue" overlaps the building "hut"`
  expect with_blue_at("23,17,east-west") == "none"
  expect with_blue_at("23,16.999,east-west") == `"blue" blocks "door"`
  expect with_blue_at("36,22,east-west") == "none"
  expect with_blue_at("36,22.001,east-west") == `"blue" stands on the dump "tip"`
  expect with_blue_at("36.001,22,east-west") == `"blue" is off the map`
  expect with_blue_at("-0.001,22,east-west") == `"blue" is off the map`
}

test "a container may stand beside a route, but not on it" {
  expect with_blue_at("2,23.5,east-west") == "none"
  expect with_blue_at("2,23.501,east-west") == `"blue" blocks the route "track"`
  expect with_blue_at("11,21.5,east-west") == `"blue" blocks the route "track"`
  expect with_blue_at("9,20,east-west") == "none"
}

// The blue container has a door, and the red one has none.
fn door_complaint(text: Str) -> Text {
  _ = parse(text, site_of(with_door(""))) catch e { return e.message }
  "none"
}

test "a door is at one end of its container's length" {
  (along, ends) = each(("east-west", ["east", "west"]), ("north-south", ["north", "south"]))
  door = each("east", "west", "north", "south", "")
  found = door_complaint("{door_header}red,0,0,east-west,\nblue,10,10,{along}, {door}")
  if ends.has(door) {
    expect found == "none"
  } else {
    expect found == "\"blue\" lies {along}, so its door must be {ends[0]} or {ends[1]}"
  }
}

test "anything else in the door column is refused" {
  expect door_complaint(door_header + "red,0,0,east-west,east\nblue,10,10,east-west,east")
    == `"red" has no door, so that column must be blank`

  word = each("East", "none", "east-west")
  expect door_complaint("{door_header}red,0,0,east-west,{word}\nblue,10,10,east-west,east")
    == `the door of "red" must be east, west, north or south, or blank if it has none`
}

test "the door column may only be left out if no container has a door" {
  expect door_complaint(layout_header + "red,0,0,east-west\nblue,10,10,east-west")
    == `"blue" lies east-west, so its door must be east or west`

  station = camp()
  expect format(parse(door_header + "red,0,0,east-west,\nblue,10,10,east-west,", station))
    == layout_header + "red,0,0,east-west\nblue,10,10,east-west\n"
}

test "a layout with a door is written with that column last" {
  end = each(End.all)
  station = site_of(with_door(""))
  text = "{door_header}red,0,0,east-west,\nblue,10,10,{end.along.word},{end.name}\n"
  expect parse(text, station).spots[1].door == end
  expect format(parse(text, station)) == text
}
