// The station: all that stays the same from one layout to another. site_file makes one.
import ./drift { Supply }
import ./geometry { Rect }
import ./snow { Amount }
import ./terrain { Terrain }

pub data Site {
  terrain: Terrain,
  upwind_supply: Supply,
  buildings: List<Building>,
  containers: List<Container>,
  places: List<Place>,
  routes: List<Route>,
  dumps: List<Dump>,
  parking: List<Rect>,  // Where a container may be moved to.
}

pub type Millimetres = Int where 1 <= it <= 1_000_000

pub data Building { name: Text, area: Rect, height: Millimetres }
pub data Container { name: Text, length: Millimetres, width: Millimetres, height: Millimetres }

// A door, a fuel valve or anything else that has to be kept open.
pub data Place { name: Text, area: Rect, cells: List<Int>, max_depth: Amount }

// A vehicle route. Its areas cover it between them, and its cells leave out any roof. With no
// `max_depth` it's never dug, as tracked vehicles drive over the drifts.
pub data Route { name: Text, areas: List<Rect>, cells: List<Int>, max_depth: Amount? }

// Where dug snow is piled. Its cells leave out any roof, and no place or route has any of them.
pub data Dump { name: Text, area: Rect, cells: List<Int> }
