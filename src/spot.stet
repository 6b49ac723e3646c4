// Where one container stands, and the ground that it and its doorstep then cover.
import ./geometry { Rect }
import ./site { Container, Site }

// The way that a container's length runs.
pub table Axis | word: Str {
  east_west    | "east-west"
  north_south  | "north-south"
}

// The end of a container that its door is at.
pub table End | along: Axis {
  east        | :east_west
  west        | :east_west
  north       | :north_south
  south       | :north_south
}

pub table End.opposite(self) -> End {
  :east  => :west
  :west  => :east
  :north => :south
  :south => :north
}

pub fn Axis.ends(self) -> List<End> { End.all.filter(end => end.along == self) }

// The position of a container's south-west corner, in millimetres, and the way that it faces.
pub data Spot { x: Coordinate, y: Coordinate, along: Axis, door: End? = none }
pub type Coordinate = Int where -2_000_000_000 <= it <= 2_000_000_000

// The spot gives a door an end of the container's length, and gives no end if there's no door.
pub spec fn suits_door(container: Container, spot: Spot) -> Bool {
  if container.door is none {
    spot.door is none
  } else if spot.along is :east_west {
    spot.door is some(:east | :west)
  } else {
    spot.door is some(:north | :south)
  }
}

pub fn footprint(container: Container, spot: Spot) -> Rect {
  // The rules for layouts are stated of footprints, so a footprint mustn't be short of the real
  // thing.
  claim result.west == spot.x and result.south == spot.y
  claim if spot.along is :east_west {
    result.east - result.west == container.length and result.north - result.south == container.width
  } else {
    result.north - result.south == container.length and result.east - result.west == container.width
  }

  (across, up) = match spot.along {
    :east_west => (container.length, container.width)
    :north_south => (container.width, container.length)
  }

  Rect { west: spot.x, south: spot.y, east: spot.x + across, north: spot.y + up }
}

pub fn footprints_of(site: Site, spots: [Spot]) -> List<Rect> {
  List.filled_by(spots.size, i => footprint(site.containers[i], spots[i]))
}

// Returns the ground in front of the container's door, if it has one.
pub fn doorstep(container: Container, spot: Spot) -> Rect? {
  claim (result is none) == (container.door is none or spot.door is none)

  // It's against an end, as wide as the container and `clear` long.
  claim if result is some(step) and container.door is some(door) and suits_door(container, spot) {
    (east, north) = (step.west - spot.x, step.south - spot.y)
    size = (step.east - step.west, step.north - step.south)
    match spot.door {
      some(:east) =>
        (east, north) == (container.length, 0) and size == (door.clear, container.width)
      some(:west) => (east, north) == (-door.clear, 0) and size == (door.clear, container.width)
      some(:north) =>
        (east, north) == (0, container.length) and size == (container.width, door.clear)
      else => (east, north) == (0, -door.clear) and size == (container.width, door.clear)
    }
  }

  (door, end) = (try container.door, try spot.door)
  body = footprint(container, spot)
  match end {
    :east => Rect { ..body, west: body.east, east: body.east + door.clear }
    :west => Rect { ..body, west: body.west - door.clear, east: body.west }
    :north => Rect { ..body, south: body.north, north: body.north + door.clear }
    :south => Rect { ..body, south: body.south - door.clear, north: body.south }
  }
}
