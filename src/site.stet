// The station: all that stays the same from one layout to another. site_file makes one.
import ./drift { Supply }
import ./geometry { Rect }
import ./snow { Amount, Pile, stands_apart }
import ./terrain { Grid, Terrain }
import ./weather { Hours }

pub type Site {
  pub readonly terrain: Terrain,
  pub readonly upwind_supply: Supply,
  pub readonly dig_every_hours: Hours,  // While a storm lasts.
  pub readonly buildings: List<Building>,
  pub readonly containers: List<Container>,
  pub readonly places: List<Place>,
  pub readonly routes: List<Route>,
  pub readonly dumps: List<Dump>,
  pub readonly parking: List<Rect>,  // Where a container may be moved to.
}
  claim every place in @places { place.has_its_cells(@terrain.grid) }
  claim every route in @routes { route.has_its_cells(@terrain.grid, @buildings) }
  claim every dump in @dumps { dump.keeps_clear_of(@places, @routes) }
  claim every dump in @dumps { dump.keeps_to_its_area(@terrain.grid) }
  claim share_no_cell(@dumps)

pub type Millimetres = Int where 1 <= it <= 1_000_000
pub type Distance = Int where 0 <= it <= 1_000_000  // In millimetres.

pub data Building { name: Text, area: Rect, height: Millimetres }

pub data Container {
  name: Text,
  length: Millimetres,
  width: Millimetres,
  height: Millimetres,
  door: Door? = none,
}

// A door at one end of a container's length. Its doorstep is `clear` long, and may be `within` this
// distance of a route, or anywhere if that's none.
pub data Door { clear: Millimetres, max_depth: Amount, within: Distance? }

pub fn doorstep_name(container_name: Str) -> Text { "{container_name} door" }

// A door, a fuel valve or anything else that has to be kept open.
pub data Place { name: Text, area: Rect, cells: List<Int>, max_depth: Amount }

// A vehicle route. Its areas cover it between them, and its ground and its cells leave out any
// roof. With no `max_depth` it's never dug, as tracked vehicles drive over the drifts.
pub data Route {
  name: Text,
  areas: List<Rect>,
  ground: List<Rect>,
  cells: List<Int>,
  max_depth: Amount?,
  end: Rect,  // The ground round its last point, where a map names it.
}

// Where dug snow is piled. Its cells leave out any roof.
pub data Dump { name: Text, area: Rect, pile: Frozen<Pile> }

pub fn Site.new(
  take terrain: Terrain,
  upwind_supply: Supply,
  dig_every_hours: Hours,
  take buildings: List<Building>,
  take containers: List<Container>,
  take places: List<Place>,
  take routes: List<Route>,
  take dumps: List<Dump>,
  take parking: List<Rect>,
) -> Site {
  proved require every place in places { place.has_its_cells(terrain.grid) }
  proved require every route in routes { route.has_its_cells(terrain.grid, buildings) }
  proved require every dump in dumps { dump.keeps_clear_of(places, routes) }
  proved require every dump in dumps { dump.keeps_to_its_area(terrain.grid) }
  proved require share_no_cell(dumps)

  Site {
    terrain,
    upwind_supply,
    dig_every_hours,
    buildings,
    containers,
    places,
    routes,
    dumps,
    parking,
  }
}

pub spec fn Site.piles(self) -> [Frozen<Pile>] { @dumps.map(dump => dump.pile) }

// The cells that are dug for a place are just those whose centres it covers.
pub spec fn Place.has_its_cells(self, grid: Grid) -> Bool {
  every cell: Int { @cells.has(cell) == grid.has_centre_in(cell, @area) }
}

// The same goes for a route, apart from roofs.
pub spec fn Route.has_its_cells(self, grid: Grid, buildings: [Building]) -> Bool {
  every cell: Int {
    @cells.has(cell)
      == (grid.has_centre_in_any(cell, @areas) and not is_roof(grid, buildings, cell))
  }
}

pub spec fn is_roof(grid: Grid, buildings: [Building], cell: Int) -> Bool {
  any building in buildings { grid.has_centre_in(cell, building.area) }
}

// Snow that's piled on the dump lands on no place and no route.
pub spec fn Dump.keeps_clear_of(self, places: [Place], routes: [Route]) -> Bool {
  every cell in @pile.cells {
    (every place in places { not place.cells.has(cell) })
      and (every route in routes { not route.cells.has(cell) })
  }
}

// Snow that's piled on one dump lands on no other.
pub spec fn share_no_cell(dumps: [Dump]) -> Bool {
  every dump in dumps { stands_apart(dump.pile, dumps.map(each => each.pile)) }
}

pub spec fn Dump.keeps_to_its_area(self, grid: Grid) -> Bool {
  every cell in @pile.cells { grid.has_centre_in(cell, @area) }
}
