// Reads site.json, and checks it against the height map.
import json { Json }
import ./drift { Supply }
import ./geometry { Metres, Rect }
import ./input { BadInput }
import ./site { Building, Container, Door, Dump, Place, Route, Site, doorstep_name, is_roof }
import ./snow { Amount, Pile }
import ./terrain { Grid, Terrain }
import ./weather { Hours }

type Length = Metres where 0 < it <= 1000, "must be over 0 and at most 1000 metres"
type Extent = Metres where 0 <= it <= 1000, "must be from 0 to 1000 metres"

type Name = Text
  where not it.is_blank() and it == it.trim(), "can't be blank, or have spaces around it"

type Point = (Metres, Metres)
type Points = List<Point> where it.size >= 2, "needs at least two points"

data SiteFile is Json {
  upwind_supply: Supply = 0.5,
  dig_every_hours: Hours = 24,
  buildings: List<BuildingEntry> = [],
  containers: List<ContainerEntry> = [],
  places: List<PlaceEntry> = [],
  routes: List<RouteEntry> = [],
  dumps: List<DumpEntry>,
  parking: List<AreaEntry> = [],
}

data AreaEntry { name: Name, corners: (Point, Point) }
data BuildingEntry { name: Name, corners: (Point, Point), height: Length }
data PlaceEntry { name: Name, corners: (Point, Point), max_depth: Extent = 0.1 }
data RouteEntry { name: Name, points: Points, width: Length, max_depth: Extent? }
data DumpEntry { name: Name, corners: (Point, Point), max_depth: Extent = 5 }

// The defaults are those of a 20-foot shipping container.
data ContainerEntry {
  name: Name,
  length: Length = 6.058,
  width: Length = 2.438,
  height: Length = 2.591,
  door: DoorEntry?,
}

data DoorEntry { clear: Length = 2, max_depth: Extent = 0.1, within: Extent? }

pub fn parse(text: Str, take terrain: Terrain) -> Site {
  file = json.decode_strict<SiteFile>(text) catch e { fail BadInput { message: "{e}" } }
  site_from(file, terrain)
}

fn site_from(file: SiteFile, take terrain: Terrain) -> Site {
  // The rules for layouts and digging only cover what's in the Site, so no entry may be left out.
  claim if succeeds {
    result.buildings.size == file.buildings.size
      and result.containers.size == file.containers.size
      and result.places.size == file.places.size
      and result.routes.size == file.routes.size
      and result.dumps.size == file.dumps.size
  }

  grid = terrain.grid
  refuse_repeats("containers", file.containers.map(entry => entry.name))
  names = file.places.map(entry => entry.name) + file.routes.map(entry => entry.name)
  refuse_repeats("places or routes", names)
  for entry in file.containers {
    check_door(entry, names, has_routes: not file.routes.is_empty())
  }

  buildings = file.buildings.map(entry => building(grid, entry))
  roofs = grid.cells_in_any(buildings.map(each => each.area))
  prove every cell: Int { roofs.has(cell) == is_roof(grid, buildings, cell) }
  containers = file.containers.map(entry => container(grid, entry))
  places = file.places.map(entry => place(grid, buildings, entry))
  routes = file.routes.map(entry => route(grid, buildings, roofs, entry))
  dumps = file.dumps.map(entry => dump(grid, roofs, places, routes, entry))
  if dumps.is_empty() {
    fail BadInput { message: "there must be a dump, for the snow that's dug" }
  }

  refuse_overlaps(dumps)

  var parking = file.parking.map(entry => area_on(grid, entry.name, entry.corners))
  if parking.is_empty() { parking.push(grid.bounds()) }

  Site(
    terrain, file.upwind_supply, file.dig_every_hours, buildings, containers, places, routes, dumps,
    parking,
  )
}

fn refuse_repeats(what: Str, names: [Name]) {
  var seen = Set<Text>()
  for name in names {
    if seen.has(name) { fail BadInput { message: "two {what} are named \"{name}\"" } }
    seen.add(name)
  }
}

// `taken` has the names of the places and routes, which share a table with the doorsteps.
fn check_door(entry: ContainerEntry, taken: [Name], has_routes: Bool) {
  wanted = entry.door else return
  name = doorstep_name(entry.name)
  if taken.any(each => each == name) {
    fail BadInput {
      message: "a place or a route is named \"{name}\", as the door of \"{entry.name}\" is",
    }
  }

  if wanted.within is not none and not has_routes {
    fail BadInput { message: "the door of \"{entry.name}\" has `within`, but there's no route" }
  }
}

fn refuse_overlaps(dumps: [Dump]) {
  claim succeeds == every i, later in dumps {
    every earlier in dumps[..i] { not earlier.area.overlaps(later.area) }
  }

  for i, later in dumps {
    if dumps[..i].first_where(each => each.area.overlaps(later.area)) is some(earlier) {
      fail BadInput { message: "the dumps \"{earlier.name}\" and \"{later.name}\" overlap" }
    }
  }
}

fn area_on(grid: Grid, name: Str, corners: (Point, Point)) -> Rect {
  ((x1, y1), (x2, y2)) = corners
  area = Rect {
    west: min(x1, x2).units,
    south: min(y1, y2).units,
    east: max(x1, x2).units,
    north: max(y1, y2).units,
  }

  if not grid.bounds().contains(area) { fail off_map(grid, name) }
  area
}

fn off_map(grid: Grid, name: Str) -> BadInput {
  width = geometry.format_metres(grid.bounds().east)
  height = geometry.format_metres(grid.bounds().north)
  BadInput { message: "\"{name}\" is off the map, which runs from 0, 0 to {width}, {height}" }
}

// The simulation wouldn't see something that fell between the cells' centres.
fn too_small(name: Str) -> BadInput {
  BadInput { message: "\"{name}\" is narrower than a cell, so the height map needs smaller ones" }
}

fn building(grid: Grid, entry: BuildingEntry) -> Building {
  area = area_on(grid, entry.name, entry.corners)
  if grid.cells_in(area).is_empty() { fail too_small(entry.name) }
  Building { name: entry.name, area, height: entry.height.units }
}

fn container(grid: Grid, entry: ContainerEntry) -> Container {
  if min(entry.length, entry.width).units < grid.cell_mm { fail too_small(entry.name) }
  Container {
    name: entry.name,
    length: entry.length.units,
    width: entry.width.units,
    height: entry.height.units,
    door: entry.door.map(wanted => door(grid, entry.name, wanted)),
  }
}

fn door(grid: Grid, owner: Str, entry: DoorEntry) -> Door {
  if entry.clear.units < grid.cell_mm {
    cell = geometry.format_metres(grid.cell_mm)
    fail BadInput {
      message: "the door of \"{owner}\" needs `clear` to be at least a cell, which is {cell} m",
    }
  }

  Door {
    clear: entry.clear.units,
    max_depth: amount_of(entry.max_depth),
    within: entry.within.map(distance => distance.units),
  }
}

fn open_cells(grid: Grid, roofs: Set<Int>, name: Str, areas: [Rect]) -> List<Int> {
  claim if succeeds {
    are_open_cells(result, grid, roofs, areas) and result.all_distinct(cell => cell)
  }

  cells = grid.cells_in_any(areas).difference(roofs).keys()
  if cells.is_empty() {
    fail BadInput { message: "\"{name}\" must cover the centre of a cell that's outdoors" }
  }

  cells
}

spec fn are_open_cells(cells: [Int], grid: Grid, roofs: Set<Int>, areas: [Rect]) -> Bool {
  every cell: Int {
    cells.has(cell) == (grid.has_centre_in_any(cell, areas) and not roofs.has(cell))
  }
}

fn place(grid: Grid, buildings: [Building], entry: PlaceEntry) -> Place {
  claim if succeeds { result.has_its_cells(grid) }

  area = area_on(grid, entry.name, entry.corners)
  if buildings.first_where(each => each.area.overlaps(area)) is some(cover) {
    fail BadInput { message: "\"{entry.name}\" must be outside \"{cover.name}\"" }
  }

  cells = grid.cells_in(area)
  if cells.is_empty() { fail too_small(entry.name) }
  Place { name: entry.name, area, cells, max_depth: amount_of(entry.max_depth) }
}

fn amount_of(depth: Extent) -> Amount { depth.units * 1000 }

fn route(grid: Grid, buildings: [Building], roofs: Set<Int>, entry: RouteEntry) -> Route {
  claim if succeeds { are_open_cells(result.cells, grid, roofs, result.areas) }

  var areas = List<Rect>()
  for i in 1..entry.points.size {
    (from, to) = (entry.points[i - 1], entry.points[i])
    _ = area_on(grid, entry.name, (from, to))
    leg = strip_on(grid, from, to, entry.width)

    // A stretch between the cells' centres would never be dug. A leg that's wide enough can still
    // be one, if it runs along the map's edge.
    is_unseen =
      entry.width.units < grid.cell_mm or (leg is [only] and grid.cells_in(only).is_empty())
    if entry.max_depth is not none and is_unseen { fail too_small(entry.name) }
    areas.append(leg)
  }

  cells = open_cells(grid, roofs, entry.name, areas)
  last = entry.points[entry.points.size - 1]
  Route {
    name: entry.name,
    areas,
    ground: geometry.subtract(areas, buildings.map(each => each.area)),
    cells,
    max_depth: entry.max_depth.map(depth => amount_of(depth)),
    end: strip_on(grid, last, last, entry.width)[0],
  }
}

// Leaves out what's beyond the map.
fn strip_on(grid: Grid, from: Point, to: Point, width: Length) -> List<Rect> {
  geometry.strip((from.0.units, from.1.units), (to.0.units, to.1.units), width.units)
    .filter(area => area.overlaps(grid.bounds()))
    .map(area => area.clipped_to(grid.bounds()))
}

fn dump(grid: Grid, roofs: Set<Int>, places: [Place], routes: [Route], entry: DumpEntry) -> Dump {
  proved require every each in places { each.has_its_cells(grid) }
  proved require every each in routes { are_open_cells(each.cells, grid, roofs, each.areas) }
  claim if succeeds {
    result.keeps_clear_of(places, routes) and result.keeps_to_its_area(grid)
  }

  area = area_on(grid, entry.name, entry.corners)
  buried = places.first_where(each => each.area.overlaps(area))?.name
    else routes.first_where(each => each.areas.any(piece => piece.overlaps(area)))?.name
  if buried is some(name) {
    fail BadInput { message: "the dump \"{entry.name}\" would bury \"{name}\"" }
  }

  pile = Pile(open_cells(grid, roofs, entry.name, [area]), amount_of(entry.max_depth))
  Dump { name: entry.name, area, pile: Frozen.of(pile) }
}
