import ./fixtures { camp, camp_json, site_of }

// Returns the message for the camp's file after one change.
fn complaint(text: Str, replacement: Str) -> Text {
  _ = site_of(camp_json.replace(text, replacement)) catch e { return e.message }
  "none"
}

test "a site is read in millimetres, with its defaults" {
  found = camp()
  hut = Rect { west: 20_000, south: 8000, east: 28_000, north: 14_000 }
  expect found.buildings == [Building { name: "hut", area: hut, height: 3000 }]
  expect found.containers[0] == Container { name: "red", length: 6058, width: 2438, height: 2591 }
  expect found.places[0].max_depth == 100_000 and found.places[0].cells.size == 9
  expect found.parking == [found.terrain.grid.bounds()]
}

test "any two opposite corners will do" {
  expect site_of(camp_json.replace("[20, 8], [28, 14]", "[28, 8], [20, 14]")) == camp()
}

test "a dump that reaches into a building leaves out its roof" {
  found = site_of(camp_json.replace("[34, 24], [40, 30]", "[27, 8], [29, 9]"))
  expect found.dumps[0].cells == [8 * 40 + 28]
}

test "a site that can't be simulated is refused" {
  expect complaint("[28, 14]", "[40.001, 14]")
    == `"hut" is off the map, which runs from 0, 0 to 40, 30`
  expect complaint(`"blue"`, `"red"`) == `two containers are named "red"`
  expect complaint(`"width": 2`, `"width": 0.9`)
    == `"blue" is narrower than a cell, so the height map needs smaller ones`
  expect complaint("[28, 14]", "[20.4, 14]")
    == `"hut" is narrower than a cell, so the height map needs smaller ones`
  expect complaint("[26, 17]", "[26, 12]") == `"door" must be outside "hut"`
  expect complaint("[26, 17]", "[26, 14.4]")
    == `"door" is narrower than a cell, so the height map needs smaller ones`
  expect complaint("[34, 24], [40, 30]", "[21, 9], [23, 11]")
    == `"tip" must cover the centre of a cell that's outdoors`
  expect complaint("[34, 24]", "[19, 21]") == `the dump "tip" would bury "track"`
  expect complaint("[0, 27]", "[-1, 27]")
    == `"track" is off the map, which runs from 0, 0 to 40, 30`
  expect complaint(`"track"`, `"door"`) == `two places or routes are named "door"`
  expect complaint("[34, 24]", "[25, 16]") == `the dump "tip" would bury "door"`
  expect complaint(`{"name": "tip", "corners": [[34, 24], [40, 30]]}`, "")
    == "there must be a dump, for the snow that's dug"
}

test "a misspelled or impossible value is refused, and not skipped" {
  expect complaint(`"places"`, `"palces"`).contains("palces")
  expect complaint(`"height": 3`, `"height": 0`)
    == `"buildings[0].height": must be over 0 and at most 1000 metres`
}
