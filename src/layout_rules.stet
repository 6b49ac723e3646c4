// The rules for layouts: first for the containers, then for their doorsteps, and then for the ways
// out from marked places. Each rule is a spec function, and is followed by the code that checks it,
// which claims to agree with it and words the message.
import ./geometry { Rect, lie_within }
import ./input { BadInput }
import ./site { Container, Site }
import ./spot { Spot, doorstep, footprint, footprints_of, suits_door }
import ./way_out

// Each container has one spot, on free ground, and no two overlap. A door is at one of its ends.
pub spec fn is_legal(site: Site, spots: [Spot]) -> Bool {
  spots.size == site.containers.size and every i in 0..spots.size { stands_well(site, spots, i) }
}

spec fn stands_well(site: Site, spots: [Spot], i: Int) -> Bool {
  area = footprint(site.containers[i], spots[i])
  is_free(site, area)
    and suits_door(site.containers[i], spots[i])
    and every j in 0..i { not area.overlaps(footprint(site.containers[j], spots[j])) }
}

pub fn check_containers(site: Site, spots: [Spot]) {
  require spots.size == site.containers.size
  claim succeeds == is_legal(site, spots)

  for i, container in site.containers {
    invariant every done in 0..i { stands_well(site, spots, done) }

    area = footprint(container, spots[i])
    if (misplaced_door(container, spots[i]) else obstruction(site, area)) is some(reason) {
      fail BadInput { message: "\"{container.name}\" {reason}" }
    }

    for j in 0..i {
      invariant every done in 0..j {
        not area.overlaps(footprint(site.containers[done], spots[done]))
      }

      other = site.containers[j]
      if area.overlaps(footprint(other, spots[j])) {
        fail BadInput { message: "\"{container.name}\" overlaps \"{other.name}\"" }
      }
    }

    prove stands_well(site, spots, i)
  }
}

// Says what's wrong with the end that the spot gives for a door, if anything is.
fn misplaced_door(container: Container, spot: Spot) -> Text? {
  claim (result is none) == suits_door(container, spot)

  if container.door is none {
    return if spot.door is none { none } else { "has no door, so that column must be blank" }
  }

  if spot.door is some(end) and end.along == spot.along { return none }
  choices = spot.along.ends().map(end => end.name).join(" or ")
  "lies {spot.along.word}, so its door must be {choices}"
}

// The area is on the map, and clear of every building, marked place, route and dump.
spec fn is_free(site: Site, area: Rect) -> Bool {
  site.terrain.grid.bounds().contains(area)
    and (every building in site.buildings { not area.overlaps(building.area) })
    and (every place in site.places { not area.overlaps(place.area) })
    and (every route in site.routes {
      every piece in route.areas { not area.overlaps(piece) }
    })
    and (every dump in site.dumps { not area.overlaps(dump.area) })
}

// Says why no container may stand on the area, if there's a reason.
fn obstruction(site: Site, area: Rect) -> Text? {
  claim (result is none) == is_free(site, area)

  if not site.terrain.grid.bounds().contains(area) { return "is off the map" }
  for building in site.buildings {
    if area.overlaps(building.area) { return "overlaps the building \"{building.name}\"" }
  }

  for place in site.places {
    if area.overlaps(place.area) { return "blocks \"{place.name}\"" }
  }

  for route in site.routes {
    if route.areas.any(piece => area.overlaps(piece)) { return "blocks the route \"{route.name}\"" }
  }

  for dump in site.dumps {
    if area.overlaps(dump.area) { return "stands on the dump \"{dump.name}\"" }
  }

  none
}

// Every doorstep is clear, is as near a route as was asked, and has a way out a metre wide that
// crosses no dump.
pub spec fn keeps_doors_open(site: Site, spots: [Spot]) -> Bool {
  every i in 0..spots.size {
    has_good_doorstep(site, spots, i) and can_be_left(site, spots, i)
  }
}

spec fn has_good_doorstep(site: Site, spots: [Spot], i: Int) -> Bool {
  if doorstep(site.containers[i], spots[i]) is some(step) {
    is_clear(site, spots, step)
      and if site.containers[i].door?.within is some(distance) {
        has_route_within(site, distance, step)
      }
  }
}

spec fn has_route_within(site: Site, distance: Int, area: Rect) -> Bool {
  any route in site.routes {
    any piece in route.ground { lie_within(distance, area, piece) }
  }
}

spec fn can_be_left(site: Site, spots: [Spot], i: Int) -> Bool {
  if doorstep(site.containers[i], spots[i]) is some(step) {
    way_out.exists(step, obstacles(site, :buildings_and_dumps, spots), 1000)
  }
}

// The ways out come last, since they take the longest to check.
pub fn check_doors(site: Site, spots: [Spot]) {
  require spots.size == site.containers.size
  claim succeeds == keeps_doors_open(site, spots)

  for i, container in site.containers {
    step = doorstep(container, spots[i]) else continue
    if doorstep_obstruction(site, spots, step) is some(reason) {
      fail bad_doorstep(container, reason)
    }

    distance = container.door?.within else continue
    if not site.routes.any(route => route.ground.any(piece => step.is_within(distance, piece))) {
      fail bad_doorstep(container, "is over {geometry.format_metres(distance)} m from any route")
    }
  }

  everything = obstacles(site, :buildings_and_dumps, spots)
  for i, container in site.containers {
    step = doorstep(container, spots[i]) else continue
    if not way_out.exists(step, everything, way_out.full_width) {
      fail bad_doorstep(container, "has no way out that's a metre wide and crosses no dump")
    }
  }
}

fn bad_doorstep(container: Container, reason: Str) -> BadInput {
  BadInput { message: "the doorstep of \"{container.name}\" {reason}" }
}

// The area is on the map, and clear of every building, dump and container.
spec fn is_clear(site: Site, spots: [Spot], area: Rect) -> Bool {
  site.terrain.grid.bounds().contains(area)
    and (every building in site.buildings { not area.overlaps(building.area) })
    and (every dump in site.dumps { not area.overlaps(dump.area) })
    and (every j, spot in spots { not area.overlaps(footprint(site.containers[j], spot)) })
}

// Says why no doorstep may be on the area, if there's a reason.
fn doorstep_obstruction(site: Site, spots: [Spot], area: Rect) -> Text? {
  require spots.size == site.containers.size
  claim (result is none) == is_clear(site, spots, area)

  if not site.terrain.grid.bounds().contains(area) { return "is off the map" }
  for building in site.buildings {
    if area.overlaps(building.area) { return "overlaps the building \"{building.name}\"" }
  }

  for dump in site.dumps {
    if area.overlaps(dump.area) { return "overlaps the dump \"{dump.name}\"" }
  }

  for j, other in site.containers {
    if area.overlaps(footprint(other, spots[j])) { return "is blocked by \"{other.name}\"" }
  }

  none
}

// What's in the way before any container is. A dump may be too deep to cross, but crossing one may
// also be the only way out, or the widest, so each of these is judged by itself.
type Walls = buildings | buildings_and_dumps

// Returns all that a person has to walk round.
fn obstacles(site: Site, walls: Walls, spots: [Spot]) -> List<Rect> {
  // `walls_nothing_in` is stated through this, so it mustn't leave anything out.
  spec first_dump = site.buildings.size + spots.size
  claim result.size == first_dump + if walls is :buildings { 0 } else { site.dumps.size }
  claim every i, building in site.buildings { result[i] == building.area }
  claim every i, spot in spots {
    result[site.buildings.size + i] == footprint(site.containers[i], spot)
  }

  claim walls is :buildings or every i, dump in site.dumps { result[first_dump + i] == dump.area }

  solid = site.buildings.map(building => building.area) + footprints_of(site, spots)
  match walls {
    :buildings => solid
    :buildings_and_dumps => solid + site.dumps.map(dump => dump.area)
  }
}

// Every place that has a way out past the walls has one as wide past all the containers too.
pub spec fn walls_nothing_in(site: Site, spots: [Spot]) -> Bool {
  keeps_ways_out(site, :buildings, spots) and keeps_ways_out(site, :buildings_and_dumps, spots)
}

spec fn keeps_ways_out(site: Site, walls: Walls, spots: [Spot]) -> Bool {
  every place in site.places {
    if way_out.width(place.area, obstacles(site, walls, [])) is some(width) {
      way_out.exists(place.area, obstacles(site, walls, spots), width)
    }
  }
}

pub fn check_ways_out(site: Site, spots: [Spot]) {
  claim succeeds == walls_nothing_in(site, spots)

  shut_in =
    walled_in_place(site, :buildings, spots) else walled_in_place(site, :buildings_and_dumps, spots)
  if shut_in is some(name) {
    fail BadInput { message: "the containers leave no way out from \"{name}\"" }
  }
}

// Names a place that the containers shut in. One that the walls alone shut in doesn't count.
fn walled_in_place(site: Site, walls: Walls, spots: [Spot]) -> Text? {
  claim (result is none) == keeps_ways_out(site, walls, spots)

  (fixed, everything) = (obstacles(site, walls, []), obstacles(site, walls, spots))
  site.places.first_where(place => {
    way_out.width(place.area, fixed) is some(width)
      and not way_out.exists(place.area, everything, width)
  })?.name
}

// Whatever widths are asked for, the containers never close the last gap that leads from a place,
// nor the last that crosses no dump.
pub spec fn seals_nothing(site: Site, spots: [Spot]) -> Bool {
  every walls: Walls {
    every place in site.places {
      if way_out.exists(place.area, obstacles(site, walls, []), 1) {
        any width in 1..=1000 {
          way_out.exists(place.area, obstacles(site, walls, spots), width)
        }
      }
    }
  }
}
