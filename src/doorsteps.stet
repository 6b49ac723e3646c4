// A layout's doorsteps, as places for the crew to dig out and for the maps to mark.
import ./layout { Layout }
import ./site { Place, doorstep_name }
import ./spot { doorstep }

// Returns each doorstep as a place to keep open, in the order of the containers.
pub fn doorsteps_of(layout: Layout) -> List<Place> {
  claim are_doorsteps_of(layout, result)

  var steps = List<Place>()
  for i, container in layout.site.containers {
    door = container.door else continue
    area = doorstep(container, layout.spots[i]) else panic("a layout gives each door an end")
    cells = layout.site.terrain.grid.cells_in(area)
    steps.push(Place {
      name: doorstep_name(container.name),
      area,
      cells,
      max_depth: door.max_depth,
    })
  }

  steps
}

// Returns all that a map marks as a place.
pub fn marked_places(layout: Layout) -> List<Place> { layout.site.places + doorsteps_of(layout) }

// Every door has its doorstep, where the rules were checked, and there are no others.
pub spec fn are_doorsteps_of(layout: Layout, steps: [Place]) -> Bool {
  has_all = every i in 0..layout.spots.size {
    layout.site.containers[i].door is none or any step in steps { is_doorstep(layout, i, step) }
  }

  has_all and every step in steps {
    any i in 0..layout.spots.size { is_doorstep(layout, i, step) }
  }
}

spec fn is_doorstep(layout: Layout, i: Int, step: Place) -> Bool {
  container = layout.site.containers[i]
  container.door is some(door)
    and doorstep(container, layout.spots[i]) == step.area
    and step.max_depth == door.max_depth
    and step.has_its_cells(layout.site.terrain.grid)
}
