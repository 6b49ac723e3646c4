# Notes

## Open questions
None.

## Rules that must always hold
1. No snow appears or vanishes. All that fell or blew in is lying, airborne or carried off the map.
2. Every digging, during a storm or after it, only moves snow, and leaves every marked place and
   every doorstep open. It puts no more on any dump than it has room for, and hauls snow off the map
   only if none has room.
3. Every layout places each container exactly once, on the map, and not on another or on a building.
4. No container blocks an exit or a vehicle route by standing on it, or walls an exit in.
   Containers never leave a place only a way out over a dump, if it had another.
5. A suggestion never needs more digging than the layout that it started from.
6. The wind never takes snow that has hardened, and old drifts give shelter as buildings do.
7. In every layout, written or suggested, each container's doorstep is on the map and clear of
   buildings, dumps and containers. It has a way out a metre wide that crosses no dump, and is as
   near a route as was asked.
8. A suggestion never takes more lifts than `--lifts` allows. Each container that stands or faces
   differently from the starting layout is one lift.
9. The moves and the digging that `suggest` prints are those of the layout that it saves.
10. In even snow, a doorstep that overlaps nothing needs the same digging wherever it stands.
11. Level, empty ground that's always far downwind changes no layout's digging.
12. `suggest` says that none was better only if its search kept none.

## Other rules
- Buildings, containers and places are rectangles along the map's axes, and stand on the ground.
  Nothing is on stilts or stacked.
- Things may touch, and overlap is judged to the millimetre. A slanting route is kept clear and dug
  as a staircase, whose steps stick out by up to a fortieth of its width, or 3 cm if that's more. A
  route's ends reach half its width past its points, and a slanting leg's are round.
- The snow only sees whole cells: a thing has those whose centres it covers. A building or a place
  that covers none is refused, and so is a route or a dump. A container or a dug route can't be
  narrower than a cell, and a dug route's leg along the map's edge has to cover some.
- Positions and sizes have at most three decimal places, and `cellsize` is rounded to the millimetre.
- A place may not overlap a building, and a dump may not overlap a place or a route. Where a route
  or a dump overlaps a building, the roof isn't part of it. Two dumps may not overlap, even on a
  roof.
- A door's `clear` can't be less than a cell even if it's left out, so cells over 2 m need it given.
- A route that's never dug can't have a doorstep's name either. `Food door` is free for a place or a
  route if Food has no door.
- A roof is level, at its height above the highest ground under it. Snow can lie on it.
- Containers leave a way out a metre wide from each place. Where the buildings alone leave less,
  they leave that much, rounded down to 10 cm, and never close the gap. A place with no gap needs
  none. By the same rule, with dumps counted as buildings, they also leave one that crosses no dump.
  A way out isn't dug, and it may leave the map, even to get round a dump at the edge.
- The walker starts wholly inside a place or a doorstep, or astride it where it's narrower than
  they are.
- All snow has one density, so hardening doesn't shrink it, and hard snow costs no more to dig. Dug
  snow is hard at once. Snow doesn't slump.
- Distances to dumps are from the middle of a place's, a route's or a doorstep's cells to the middle
  of the dump's.
- A dump's `max_depth` only limits digging, so snowfall and drifts can take it higher.
- The line about hauling is printed for any amount, even one that rounds to 0.0 m³. What the last
  digging of a storm hauls is first in the next storm's balance.
- The wind wanders up to 10° to each side of the record, in the same way for every layout.
- A storm's map shows the snow before its last digging. The balance is taken in its last hour, and
  what's airborne then lands where it is. Its figures are each rounded to 0.1 m³.
- A digging during a storm leaves airborne snow in the air, and the wait for the next starts again
  even if it took no snow. Snow counts as falling in every hour of a row that has any.
- `dig_every_hours` is written without a point, so `24.0` is refused.
- Where two dug places overlap, the first in site.json is charged for the snow, and places come
  before routes, and routes before doorsteps. A later one with a lower `max_depth` is charged for
  the rest.
- `suggest` puts a container a whole number of cells from where it was, or from a parking area's
  south-west corner, and only to save at least 0.1 m³. One that it doesn't move may be outside the
  parking areas, but it's never turned end for end there. The same seed gives the same answer.
- The rules for layouts come before putting containers back for `--lifts`.
- With `--lifts`, the progress on standard error is that of the search, before any container is put
  back.
- Layouts that tie are listed in the order they were given.
- A time with no zone is taken as UTC, and times are printed in UTC.
- A weather row lasts whole hours, up to a year. Rows that overlap, a record with no storm, and
  values that look like codes for missing data (wind over 95 m/s, snowfall over 900 cm, ground 9000 m
  or more from sea level) are refused.
- A suggestion is saved even if it can't be printed, and printed even if it can't be saved.
- `--out` never replaces an input. `--maps` replaces maps of the same name, and removes no others.
- A station's three files can't be links that lead out of its folder.
