// The rules for layouts: first for the containers, then for their doorsteps, and then for the ways
// out from marked places. Each rule is a spec function, and is followed by the code that checks it,
// which claims to agree with it and words the message.
import ./geometry { Rect, lie_within }
import ./input { BadInput }
import ./site { Container, Site }
import ./spot { Spot, doorstep, footprint, footprints_of, suits_door }
import ./way_out

pub spec fn is_legal(site: Site, spots: [Spot]) -> Bool {
  containers_stand_well(site, spots)
    and doorsteps_are_usable(site, spots)
    and leaves_wide_ways_out(site, :buildings, spots)
    and leaves_wide_ways_out(site, :buildings_and_dumps, spots)
}

// Fails with the first rule that the spots break.
pub fn check(site: Site, spots: [Spot]) {
  require spots.size == site.containers.size
  claim succeeds == is_legal(site, spots)

  check_containers(site, spots)
  check_doorsteps(site, spots)
  check_ways_out(site, :buildings, spots)
  check_ways_out(site, :buildings_and_dumps, spots)
}

// Each container has one spot, with room for it, and no two overlap. A door is at one of its ends.
spec fn containers_stand_well(site: Site, spots: [Spot]) -> Bool {
  spots.size == site.containers.size and every i in 0..spots.size { stands_well(site, spots, i) }
}

spec fn stands_well(site: Site, spots: [Spot], i: Int) -> Bool {
  area = footprint(site.containers[i], spots[i])
  has_room_for_container(site, area)
    and suits_door(site.containers[i], spots[i])
    and every j in 0..i { not area.overlaps(footprint(site.containers[j], spots[j])) }
}

fn check_containers(site: Site, spots: [Spot]) {
  require spots.size == site.containers.size
  claim succeeds == containers_stand_well(site, spots)

  for i, container in site.containers {
    invariant every done in 0..i { stands_well(site, spots, done) }

    area = footprint(container, spots[i])
    fault = misplaced_door(container, spots[i]) else why_no_room_for_container(site, area)
    if fault is some(reason) { fail BadInput { message: "\"{container.name}\" {reason}" } }

    for j in 0..i {
      invariant every done in 0..j {
        not area.overlaps(footprint(site.containers[done], spots[done]))
      }

      other = site.containers[j]
      if area.overlaps(footprint(other, spots[j])) {
        fail BadInput { message: "\"{container.name}\" overlaps \"{other.name}\"" }
      }
    }

    prove stands_well(site, spots, i)
  }
}

// Says what's wrong with the end that the spot gives for a door, if anything is.
fn misplaced_door(container: Container, spot: Spot) -> Text? {
  claim (result is none) == suits_door(container, spot)

  if container.door is none {
    return if spot.door is none { none } else { "has no door, so that column must be blank" }
  }

  if spot.door is some(end) and end.along == spot.along { return none }
  choices = spot.along.ends().map(end => end.name).join(" or ")
  "lies {spot.along.word}, so its door must be {choices}"
}

// The area is on the map, and on no building. Containers and doorsteps both have to be.
spec fn is_outdoors(site: Site, area: Rect) -> Bool {
  site.terrain.grid.bounds().contains(area)
    and (every building in site.buildings { not area.overlaps(building.area) })
}

fn why_not_outdoors(site: Site, area: Rect) -> Text? {
  claim (result is none) == is_outdoors(site, area)

  if not site.terrain.grid.bounds().contains(area) { return "is off the map" }
  for building in site.buildings {
    if area.overlaps(building.area) { return "overlaps the building \"{building.name}\"" }
  }

  none
}

// A container may touch a marked place, a route or a dump, but not stand on one.
spec fn has_room_for_container(site: Site, area: Rect) -> Bool {
  is_outdoors(site, area)
    and (every place in site.places { not area.overlaps(place.area) })
    and (every route in site.routes {
      every piece in route.areas { not area.overlaps(piece) }
    })
    and (every dump in site.dumps { not area.overlaps(dump.area) })
}

fn why_no_room_for_container(site: Site, area: Rect) -> Text? {
  claim (result is none) == has_room_for_container(site, area)

  if why_not_outdoors(site, area) is some(reason) { return reason }
  for place in site.places {
    if area.overlaps(place.area) { return "blocks \"{place.name}\"" }
  }

  for route in site.routes {
    if route.areas.any(piece => area.overlaps(piece)) { return "blocks the route \"{route.name}\"" }
  }

  for dump in site.dumps {
    if area.overlaps(dump.area) { return "stands on the dump \"{dump.name}\"" }
  }

  none
}

// Every doorstep has room, is as near a route as was asked, and has a way out a metre wide that
// crosses no dump.
spec fn doorsteps_are_usable(site: Site, spots: [Spot]) -> Bool {
  every i in 0..spots.size {
    doorstep_lies_well(site, spots, i) and doorstep_has_way_out(site, spots, i)
  }
}

spec fn doorstep_lies_well(site: Site, spots: [Spot], i: Int) -> Bool {
  if doorstep(site.containers[i], spots[i]) is some(step) {
    has_room_for_doorstep(site, spots, step)
      and if site.containers[i].door?.within is some(distance) {
        has_route_within(site, distance, step)
      }
  }
}

spec fn has_route_within(site: Site, distance: Int, area: Rect) -> Bool {
  any route in site.routes {
    any piece in route.ground { lie_within(distance, area, piece) }
  }
}

spec fn doorstep_has_way_out(site: Site, spots: [Spot], i: Int) -> Bool {
  if doorstep(site.containers[i], spots[i]) is some(step) {
    way_out.exists(step, obstacles(site, :buildings_and_dumps, spots), 1000)
  }
}

// The ways out come last, since they take the longest to check.
fn check_doorsteps(site: Site, spots: [Spot]) {
  require spots.size == site.containers.size
  claim succeeds == doorsteps_are_usable(site, spots)

  for i, container in site.containers {
    step = doorstep(container, spots[i]) else continue
    if why_no_room_for_doorstep(site, spots, step) is some(reason) {
      fail bad_doorstep(container, reason)
    }

    distance = container.door?.within else continue
    if not site.routes.any(route => route.ground.any(piece => step.is_within(distance, piece))) {
      fail bad_doorstep(container, "is over {geometry.format_metres(distance)} m from any route")
    }
  }

  everything = obstacles(site, :buildings_and_dumps, spots)
  for i, container in site.containers {
    step = doorstep(container, spots[i]) else continue
    if not way_out.exists(step, everything, way_out.full_width) {
      fail bad_doorstep(container, "has no way out that's a metre wide and crosses no dump")
    }
  }
}

fn bad_doorstep(container: Container, reason: Str) -> BadInput {
  BadInput { message: "the doorstep of \"{container.name}\" {reason}" }
}

// A doorstep may lie on a marked place or a route, but not on a dump or a container.
spec fn has_room_for_doorstep(site: Site, spots: [Spot], area: Rect) -> Bool {
  is_outdoors(site, area)
    and (every dump in site.dumps { not area.overlaps(dump.area) })
    and (every j, spot in spots { not area.overlaps(footprint(site.containers[j], spot)) })
}

fn why_no_room_for_doorstep(site: Site, spots: [Spot], area: Rect) -> Text? {
  require spots.size == site.containers.size
  claim (result is none) == has_room_for_doorstep(site, spots, area)

  if why_not_outdoors(site, area) is some(reason) { return reason }
  for dump in site.dumps {
    if area.overlaps(dump.area) { return "overlaps the dump \"{dump.name}\"" }
  }

  for j, other in site.containers {
    if area.overlaps(footprint(other, spots[j])) { return "is blocked by \"{other.name}\"" }
  }

  none
}

// What's in the way before any container is. A dump may be too deep to cross, but crossing one may
// also be the only way out, or the widest, so each of these is judged by itself.
type Walls = buildings | buildings_and_dumps

// Returns all that a person has to walk round.
fn obstacles(site: Site, walls: Walls, spots: [Spot]) -> List<Rect> {
  // The rules for ways out are stated through this, so it mustn't leave anything out.
  spec first_dump = site.buildings.size + spots.size
  claim result.size == first_dump + if walls is :buildings { 0 } else { site.dumps.size }
  claim every i, building in site.buildings { result[i] == building.area }
  claim every i, spot in spots {
    result[site.buildings.size + i] == footprint(site.containers[i], spot)
  }

  claim walls is :buildings or every i, dump in site.dumps { result[first_dump + i] == dump.area }

  solid = site.buildings.map(building => building.area) + footprints_of(site, spots)
  match walls {
    :buildings => solid
    :buildings_and_dumps => solid + site.dumps.map(dump => dump.area)
  }
}

// Every place that has a way out past the walls has one as wide past all the containers too.
spec fn leaves_wide_ways_out(site: Site, walls: Walls, spots: [Spot]) -> Bool {
  every place in site.places {
    if way_out.width(place.area, obstacles(site, walls, [])) is some(width) {
      way_out.exists(place.area, obstacles(site, walls, spots), width)
    }
  }
}

// A place that the walls alone shut in isn't blamed on the containers.
fn check_ways_out(site: Site, walls: Walls, spots: [Spot]) {
  claim succeeds == leaves_wide_ways_out(site, walls, spots)

  (fixed, everything) = (obstacles(site, walls, []), obstacles(site, walls, spots))
  shut_in = site.places.first_where(place => {
    way_out.width(place.area, fixed) is some(width)
      and not way_out.exists(place.area, everything, width)
  })

  if shut_in is some(place) {
    fail BadInput { message: "the containers leave no way out from \"{place.name}\"" }
  }
}

// Whatever widths are asked for, the containers never close the last gap that leads from a place,
// nor the last that crosses no dump. This has no check, as it's proved from `leaves_wide_ways_out`.
pub spec fn never_closes_last_gap(site: Site, spots: [Spot]) -> Bool {
  every walls: Walls {
    every place in site.places {
      if way_out.exists(place.area, obstacles(site, walls, []), 1) {
        any width in 1..=1000 {
          way_out.exists(place.area, obstacles(site, walls, spots), width)
        }
      }
    }
  }
}
