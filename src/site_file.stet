// Reads site.json, and checks it against the height map.
import json { Json }
import ./drift { Supply }
import ./geometry { Metres, Rect }
import ./input { BadInput }
import ./site { Building, Container, Dump, Place, Site }
import ./terrain { Grid, Terrain }

type Length = Metres where 0 < it <= 1000, "must be over 0 and at most 1000 metres"
type Depth = Metres where 0 <= it <= 1000, "must be from 0 to 1000 metres"

type Name = Text
  where not it.is_blank() and it == it.trim(), "can't be blank, or have spaces around it"

type Point = (Metres, Metres)

data SiteFile is Json {
  upwind_supply: Supply = 0.5,
  buildings: List<BuildingEntry> = [],
  containers: List<ContainerEntry> = [],
  places: List<PlaceEntry> = [],
  dumps: List<AreaEntry>,
  parking: List<AreaEntry> = [],
}

data AreaEntry { name: Name, corners: (Point, Point) }
data BuildingEntry { name: Name, corners: (Point, Point), height: Length }
data PlaceEntry { name: Name, corners: (Point, Point), max_depth: Depth = 0.1 }

// The defaults are those of a 20-foot shipping container.
data ContainerEntry {
  name: Name,
  length: Length = 6.058,
  width: Length = 2.438,
  height: Length = 2.591,
}

pub fn parse(text: Str, take terrain: Terrain) -> Site {
  file = json.decode_strict<SiteFile>(text) catch e { fail BadInput { message: "{e}" } }
  grid = terrain.grid
  refuse_repeats("containers", file.containers.map(entry => entry.name))
  refuse_repeats("places", file.places.map(entry => entry.name))

  buildings = file.buildings.map(entry => building(grid, entry))
  roofs = Set.of(buildings.flat_map(each => grid.cells_in(each.area)))
  containers = file.containers.map(entry => container(grid, entry))
  places = file.places.map(entry => place(grid, roofs, entry))
  dumps = file.dumps.map(entry => dump(grid, roofs, places, entry))
  if dumps.is_empty() {
    fail BadInput { message: "there must be a dump, for the snow that's dug" }
  }

  var parking = file.parking.map(entry => area_on(grid, entry.name, entry.corners))
  if parking.is_empty() { parking.push(grid.bounds()) }

  Site { terrain, upwind_supply: file.upwind_supply, buildings, containers, places, dumps, parking }
}

fn refuse_repeats(what: Str, names: [Name]) {
  var seen = Set<Text>()
  for name in names {
    if seen.has(name) { fail BadInput { message: "two {what} are named \"{name}\"" } }
    seen.add(name)
  }
}

fn area_on(grid: Grid, name: Str, corners: (Point, Point)) -> Rect {
  ((x1, y1), (x2, y2)) = corners
  area = Rect {
    west: min(x1, x2).units,
    south: min(y1, y2).units,
    east: max(x1, x2).units,
    north: max(y1, y2).units,
  }

  if not grid.bounds().contains(area) { fail off_map(grid, name) }
  area
}

fn off_map(grid: Grid, name: Str) -> BadInput {
  width = geometry.format_metres(grid.bounds().east)
  height = geometry.format_metres(grid.bounds().north)
  BadInput { message: "\"{name}\" is off the map, which runs from 0, 0 to {width}, {height}" }
}

// The wind would pass through something that fell between the cells' centres.
fn too_small(name: Str) -> BadInput {
  BadInput { message: "\"{name}\" is narrower than a cell, so the height map needs smaller ones" }
}

fn building(grid: Grid, entry: BuildingEntry) -> Building {
  area = area_on(grid, entry.name, entry.corners)
  if grid.cells_in(area).is_empty() { fail too_small(entry.name) }
  Building { name: entry.name, area, height: entry.height.units }
}

fn container(grid: Grid, entry: ContainerEntry) -> Container {
  if min(entry.length, entry.width).units < grid.cell_mm { fail too_small(entry.name) }
  Container {
    name: entry.name,
    length: entry.length.units,
    width: entry.width.units,
    height: entry.height.units,
  }
}

fn open_cells(grid: Grid, roofs: Set<Int>, name: Str, area: Rect) -> List<Int> {
  cells = grid.cells_in(area).filter(cell => not roofs.has(cell))
  if cells.is_empty() {
    fail BadInput { message: "\"{name}\" must cover the centre of a cell that's outdoors" }
  }

  cells
}

fn place(grid: Grid, roofs: Set<Int>, entry: PlaceEntry) -> Place {
  area = area_on(grid, entry.name, entry.corners)
  cells = open_cells(grid, roofs, entry.name, area)
  Place { name: entry.name, area, cells, max_depth: entry.max_depth.units * 1000 }
}

fn dump(grid: Grid, roofs: Set<Int>, places: [Place], entry: AreaEntry) -> Dump {
  area = area_on(grid, entry.name, entry.corners)
  if places.first_where(each => each.area.overlaps(area)) is some(buried) {
    fail BadInput { message: "the dump \"{entry.name}\" would bury \"{buried.name}\"" }
  }

  Dump { name: entry.name, area, cells: open_cells(grid, roofs, entry.name, area) }
}
