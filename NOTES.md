# Notes

## Rules that must always hold
1. No snow appears or vanishes. All that fell or blew in is lying, airborne or carried off the map,
   and digging only moves it.
2. Every digging, during a storm or after it, leaves every marked place and every doorstep open. It
   puts no more on any dump than it has room for, and hauls snow off the map only if none has room.
3. The wind never takes snow that has hardened, and old drifts give shelter as buildings do.
4. Every layout, written or suggested, places each container exactly once, on the map, and not on
   another container, a building, an exit or a vehicle route.
5. Containers never wall an exit in, or leave a place only a way out over a dump if it had another.
6. In every layout, each container's doorstep is on the map and clear of buildings, dumps and
   containers. It has a way out a metre wide that crosses no dump, and is as near a route as was
   asked.
7. A suggestion never needs more digging than the layout that it started from, and `suggest` says
   that none was better only if its search kept none.
8. A suggestion never takes more lifts than `--lifts` allows. Each container that stands or faces
   differently from the starting layout is one lift.
9. The moves and the digging that `suggest` prints are those of the layout that it saves.
10. In even snow, a doorstep that overlaps nothing needs the same digging wherever it stands.
11. Level, empty ground that's always far downwind changes no layout's digging.

## Other rules

### The site
- Buildings, containers and places are rectangles along the map's axes, and nothing is on stilts or
  stacked. A roof is level, at its height above the highest ground under it, and snow can lie on it.
- Positions and sizes have at most three decimal places, and `cellsize` is rounded to the
  millimetre. Things may touch, and overlap is judged to the millimetre.
- A place may not overlap a building, and a dump may not overlap a place or a route. Where a route
  or a dump overlaps a building, the roof isn't part of it, but two dumps can't overlap even there.
- A slanting route is kept clear and dug as a staircase, whose steps stick out by up to a fortieth
  of its width, or 3 cm if that's more. A route's ends reach half its width past its points, and a
  slanting leg's are round.
- The snow only sees whole cells: a thing has those whose centres it covers. A building, a place, a
  route or a dump that covers none is refused. A container or a dug route can't be narrower than a
  cell, and a dug route's leg along the map's edge has to cover some. Cells over 2 m need each
  door's `clear` to be given, since its default is then too short.
- A way out isn't dug, and it may leave the map, even to get round a dump at the edge. The walker
  starts wholly inside a place or a doorstep, or astride it where it's narrower than they are.

### The weather
- A weather row lasts whole hours, up to a year, and snow counts as falling in every hour of a row
  that has any. Rows that overlap are refused, and so is a record with no storm.
- Values that look like codes for missing data are refused: wind over 95 m/s, snowfall over 900 cm,
  and ground 9000 m or more from sea level.
- A time with no zone is taken as UTC, and times are printed in UTC.
- The wind wanders up to 10° to each side of the record, in the same way for every layout.

### Snow and digging
- All snow has one density, so hardening doesn't shrink it, and hard snow costs no more to dig. Dug
  snow is hard at once. Snow doesn't slump.
- A digging during a storm leaves airborne snow in the air, and the wait for the next starts again
  even if it took no snow.
- Where two places or two routes overlap, the snow counts for the first in site.json, and places
  come before routes. Anything that's dug later to a lower `max_depth` gets the rest.
- Distances to dumps are from the middle of a place's, a route's or a doorstep's cells to the middle
  of the dump's.
- A dump's `max_depth` only limits digging, so snowfall and drifts can take it higher.
- A storm's balance is taken in its last hour, and what's airborne then lands where it is. What its
  last digging hauls is therefore first in the next storm's balance. Each figure is rounded by
  itself to 0.1 m³, and the line about hauling is printed even if its amount rounds to 0.0 m³.

### Commands and files
- `suggest` puts a container a whole number of cells from where it was, or from a parking area's
  south-west corner. The same seed gives the same answer.
- A container that `suggest` doesn't move may be outside the parking areas.
- With `--lifts`, the progress on standard error is that of the search, before any container is put
  back.
- `--out` never replaces an input. `--maps` replaces maps of the same name, and removes no others.
- `dig_every_hours` is written without a point, so `24.0` is refused.
- A station's three files can't be links that lead out of its folder.
