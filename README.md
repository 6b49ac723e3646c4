# snowdrift

Blows snow across a polar station through a season of storms, to show where to park containers so
that doors and fuel valves need less digging. It's for comparing layouts: the wind rules are simple
and uncalibrated, so don't take its cubic metres as a forecast.

## Running it

    stet build -o snowdrift

    ./snowdrift run example example/as-unloaded.csv
    ./snowdrift run example example/as-unloaded.csv --maps maps
    ./snowdrift compare example example/as-unloaded.csv example/cargo-line.csv
    ./snowdrift suggest example example/as-unloaded.csv --out better.csv
    ./snowdrift suggest example example/as-unloaded.csv --lifts 2

- `run` prints a map of depths after each storm, where all the snow went, and the digging at each
  place. With `--maps`, it saves each map as an SVG picture and as a grid for a GIS instead.
- `compare` ranks layouts by the digging that they need.
- `suggest` starts from a layout and looks for a better one. Each of its `--tries` (400) is a whole
  season, and another `--seed` tries other moves. In the example it cuts 962 m³ of digging to 392.
  It also chooses which way each container's door faces, and turning one end for end is a move.
  If it finds no legal move to try, it says so, and the parking areas need checking.
  With `--lifts`, it keeps within [the crane's time](#the-cranes-time).

A season takes about 20 ms for each million cells in each hour of storm. The exit code is 1 for a
mistake in a file, and 2 for a wrong command line or a file that can't be read or saved.

## The files

A station is a folder with three files, as in [example/](example). Positions are in metres east and
north of the map's south-west corner, and "north" is the top of the map, for the wind too.

**heights.asc** is the surface at the start of the season, without buildings or cargo, as an Esri
ASCII grid in metres with no gaps. Cells of 0.5 to 2 m work well.

**site.json** has these lists. Every entry has a `name`, and `corners` are two opposite corners of a
rectangle, as in `[[40, 20], [56, 30]]`. Only `dumps` is required.

| List | Each has | Meaning |
|-|-|-|
| `buildings` | `corners`, `height` | Overlap several to make other shapes |
| `containers` | `length`, `width`, `height`, `door` | A size that's left out is a 20-foot container's. Doors are [below](#doors) |
| `places` | `corners`, `max_depth` (0.1) | The ground outside an exit, a valve or anything else to keep open |
| `routes` | `points`, `width`, `max_depth` | A vehicle route, which is only dug if it has a `max_depth` |
| `dumps` | `corners`, `max_depth` (5) | Where dug snow is piled, to an average depth of 0 to 1000 m. Dumps may touch, but not overlap |
| `parking` | `corners` | Where `suggest` may move containers to. With none, it may use the whole map |

It may also set `upwind_supply` (0.5), the share of its full load that the wind brings onto the map,
and `dig_every_hours` (24), a whole number from 1 to 8784, for how often the crew digs in a storm.

**weather.csv** has rows in order of time, which may be hourly readings or whole spells. Time that's
left out is calm. `wind_from` is in degrees, and `snowfall_cm` is the row's total, as settled snow.

    start,hours,wind_from,wind_m_s,snowfall_cm
    2026-04-06 04:00,10,75,14,4

**A layout** gives each container's south-west corner, and whether its length runs `east-west` or
`north-south`.

    container,x,y,along
    Spares,56,30.5,north-south

## Doors

A container that the crew opens all winter can have a door in site.json, at one end of its length.

    {"name": "Food", "door": {"clear": 2, "max_depth": 0.1, "within": 10}}

All three are in metres, up to 1000, and may be left out. `clear` (2) is the ground needed in front,
and is at least a cell. `max_depth` (0.1) is as for a place. `within` (no limit) is how far the
doorstep may be from a route, so it needs a site that has one.

The layout then needs a `door` column: `east` or `west` for a container along `east-west`, `north`
or `south` for one along `north-south`, and blank for one with no door.

    container,x,y,along,door
    Spares,56,30.5,north-south,
    Food,57,41.5,east-west,east

The doorstep is the rectangle against that end, as wide as the container and `clear` long. A layout
is refused unless each doorstep:
- is on the map, and overlaps no building, dump or container. It may touch them, overlap places,
  routes and other doorsteps, and be outside the parking areas.
- has a way out that's a full metre wide and crosses no dump, however little the buildings leave.
- is no more than `within` from the ground that's kept clear for some route, dug or not, in a
  straight line through whatever stands between. The part of a route that's under a building
  doesn't count.

Doorsteps are dug at every digging, after places and routes, in the order of the containers. Each is
marked on the maps as a place is, counts in every total, and has a row named like `Food door`. No
place or route may have that name.

A doorstep covers more cells in some spots than in others, so its digging counts as the snow taken
for it, times its true area, divided by the area of all its cells. Every digging figure, the
ranking, the search and `--lifts` use that count. The maps, the balance and the hauling are of the
snow really moved, so more or less may be hauled than is counted as dug.

## The crane's time

`suggest --lifts N`, from 1 to 1000, gives a layout that takes no more than N lifts. Each container
with a row in Moves is one lift, even if it's only turned end for end.

The search is the same as without it. If its layout takes too many lifts, containers are put back
one at a time, standing and facing as they started. Each time it's the one whose return leaves the
least digging, or on a tie the first in site.json. What's left is compared with the last layout
within the limit that the search kept on its way. The answer is whichever needs less digging before
rounding, or on a tie what putting back left, so it always saves at least 0.1 m³. Moves, the digging
table and `--out` give that layout, and one more line says what was given up. In the example, two
lifts cut the digging to 507 m³, and the line is:

    Without the limit: 5 lifts, and 391.5 m³ of digging.

Some moves depend on others, so putting back may leave fewer than N lifts, or none:
- A container isn't put back while that would break a rule for layouts, as when another has taken
  its place. If none can go back by itself, they all do.
- More are put back for as long as what's left needs more digging than the start.

Coming down from K lifts takes up to K²/2 more seasons, which can be longer than the search.

## How the snow moves

- Anything that stands up shelters up to ten times its height downwind, less if it's narrow, and a
  short way upwind, back along the same path. That includes old drifts and the dumps.
- Wind over 7 m/s lifts loose snow until it has all that it can carry, and drops snow where shelter
  slows it.
- Loose snow hardens over a few days, and after that no wind lifts it.
- A storm ends when no snow has fallen or moved for 12 hours. Each place is then dug down to its
  `max_depth`.
- The crew also digs during a storm, after any hour of snowfall or of wind over 7 m/s, once
  `dig_every_hours` have passed since it began or they last dug in it. Lulls count towards that.
  Every total counts every digging. In the Digging table, `times` counts those that took snow, and
  `most` is the largest of them.
- Dug snow is spread evenly over the nearest dump until its room is used, then over the next
  nearest, with ties going to the first in site.json. A dump's room is its `max_depth` over all its
  cells, less the snow lying on them. The rest is hauled off the map. It still counts as digging,
  and as carried off from then on, and `run` ends with the season's total if there was any.

## Limits

- The wind's numbers are rules of thumb. There are no surveyed drifts to fit them to.
- A written layout that blocks an exit or a route is refused, so it can't be run to see what it costs.
- A site whose buildings leave a very narrow way out still runs, even if nobody could walk through it.
- `suggest` never moves a container into or within a courtyard with no entrance half a metre wide,
  even in a parking area. A written layout may put one there, and is only kept off the places and
  routes themselves.
- "Blown in" and "carried off" both count snow that eddies in and out along the map's sides, so they
  vary with the cell size. On an empty strip of 200 by 40 m, both are 75% higher with 0.5 m cells
  than with 2 m. That doesn't affect the depths or the digging.
- A slanting road is dug by whole cells, so its figure is approximate. At 45°, a road 4 m wide on
  1 m cells is charged about a tenth too little.
- One narrow gate allows as narrow a gap anywhere on that way out.
- Containers that take each other's ground count one lift each, though one must be set aside first.
  Moves isn't in working order.
- Ground that falls more than 1 in 10 downwind is all sheltered, so its figures depend on where the
  map is cut.
- The wind sees containers as whole cells, so close layouts need finer ones.

## What's proved, and what's only tested

The proofs start from the files as they've been read, and stop at the figures, before any table or
map is made of them. They cover the runs that finish, and don't rule out a crash.

Proved for every input:
- All snow that fell or blew in is lying, airborne or carried off the map, exactly, after every
  movement and in each storm's balance. The total that has fallen is the record's snowfall over the
  whole map. That it falls evenly, and that the wind only brings snow in and carries it off at the
  map's edges, are only tested.
- The wind never takes hardened snow. That snow hardens at all is only tested.
- After each digging, during a storm or after it, no marked place, doorstep or dug route has more
  than its `max_depth` on any cell whose centre it covers. That the crew digs when it's due during a
  storm is only tested, against a count by hand.
- Digging takes just the snow that's over those limits. The snow that's recorded for each place,
  route and doorstep is exactly what was taken from it, and where two overlap, none is recorded
  twice. Digging the doorsteps in the containers' order, counting them by their true areas, and
  adding up the season's digging and hauling, are only tested.
- Dug snow goes onto dumps, and only leaves the map when no dump has room. No digging puts more on
  a dump than it has room for. Finding a dump's cells, taking the nearest first and spreading the
  snow evenly are only tested.
- Every layout, read or suggested, has one position for each container, on the map, and overlapping
  no other container, building, marked place, route or dump. A layout file is only accepted if it
  names each container exactly once.
- In every layout, each door is at one end of its container's length. Its doorstep is on the map,
  overlaps no building, dump or container, and is no farther than `within` from a route.
- A suggestion needs no more digging than its starting layout, as the program simulates them, and
  each container that it moves or turns ends up wholly inside a parking area.
- A suggestion takes no more lifts than `--lifts` allows. It's a layout that the search kept, or
  else each container is where it started or where the search left it. With no limit, or one that
  it meets, the search's layout is unchanged.
- A suggestion leaves every container where it is only if the search kept no layout, and otherwise
  saves at least 0.1 m³. What it prints in each case is only tested.
- Of the containers that `--lifts` finds it can put back, it picks one that leaves the least
  digging. Finding them, breaking ties, stopping as soon as it may and comparing what's left with
  the search's earlier layout are only tested. It isn't promised to give the best layout within the
  limit.
- The layout that `--out` saves is the one whose moves and digging were worked out for the answer.
  That the printed tables and the saved file then agree is only tested.
- `suggest` tries to save `--out` before it prints its answer, and tries to print if that fails.

Ways out are checked for every layout, read or suggested:
- Each marked place keeps a way out a metre wide. If the buildings alone leave less at any point,
  the containers may leave as little, rounded down to 10 cm, anywhere along the way. They never
  close it. A place that the buildings shut in isn't checked.
- Each marked place also keeps one that crosses no dump, by the same rule with dumps counted as
  buildings.
- Each doorstep has one that's a full metre wide and crosses no dump.

Every gap is measured in a straight line, whichever way it slants, as for a round walker. That goes
for the entrance to a courtyard too.

It's proved that these checks leave out no place, doorstep or obstacle, and that a layout is
accepted if it passes them and keeps the rules above. The search for a way out is itself only
tested, against flood fills and against gates of every slant.

Only tested:
- Working out the ground that a route covers, from its points and width, and leaving out the parts
  under buildings for `within`. Every rule above about routes relies on this.
- The shapes and sizes of drifts, with the shelter from old ones and the heights of buildings and
  containers, and the wind's wandering and its `upwind_supply`. These are tested against the rules
  above, and not against real snow.
- That level, empty ground far downwind changes no digging.
- That the search finds improvements, tries doors each way, only moves a container to save 0.1 m³,
  and parks none in a closed courtyard, where it could block a door. It may miss the best layout.
- Reading and writing the files, dividing the record into storms, and the tables and their ranking.
- The maps. A picture's shapes are read back by its own axes and key, but no test renders one.
