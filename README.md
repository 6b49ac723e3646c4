# snowdrift

One badly parked container can bury a polar station's door all winter. This program helps the
station's technician choose where to park containers, so that doors and fuel valves need less
digging. It blows snow across a map of the station through a season of storms, and adds up what the
crew would dig. It's for comparing layouts: the wind rules are simple and uncalibrated, so don't
take its cubic metres as a forecast.

## Running it

Build the program, and run the commands below from the same folder. Each takes a station's folder
and at least one layout, which are described under [The files](#the-files).

    stet build -o snowdrift

### Comparing layouts

`compare` ranks layouts by the digging that they need. The example station has two.

    ./snowdrift compare example example/as-unloaded.csv example/cargo-line.csv

It prints this table:

    Digging over the season in m³, best layout first
    place          example/cargo-line.csv  example/as-unloaded.csv
    Main door                       117.2                    161.3
    Fire exit                        71.7                    109.9
    Workshop door                   223.5                    403.2
    Fuel valve                       13.5                     60.0
    Skiway road                       1.1                    227.2
    all                             427.0                    961.6
    over the best                     0.0                    534.6

Each column is a layout, with the best on the left, and layouts that tie stay in the order they were
given. Each row is something that the crew keeps open, with the cubic metres dug there in the whole
season. `all` is their total, and `over the best` is how much more that is than the best layout's.
Here, parking the containers in a line saves 534.6 m³, mostly on the road and at the workshop door.

### Looking for a better layout

`suggest` starts from a layout and looks for a better one. With `--out`, it also saves what it
finds, as a layout that the other commands can read.

    ./snowdrift suggest example example/as-unloaded.csv --out better.csv

It reports its progress on standard error, and then prints this:

    Tried 400 other layouts.

    Moves
    container  from                  to
    Spares     56, 30.5 north-south  43, 7 east-west
    Food       57, 41.5 north-south  76, 54 north-south
    Waste      22, 8 north-south     77, 28 north-south
    Science    62, 54 north-south    65, 50 east-west
    Gas        59, 58 north-south    75, 18 north-south

    Digging over the season in m³, best layout first
    place          suggested  example/as-unloaded.csv
    Main door          101.2                    161.3
    Fire exit           66.7                    109.9
    Workshop door      208.6                    403.2
    Fuel valve          14.3                     60.0
    Skiway road          0.8                    227.2
    all                391.5                    961.6
    over the best        0.0                    570.1

Each row of Moves gives a container's south-west corner in metres, and the way that its length runs,
before and after the move. The second table reads as `compare`'s does.

The search tries 400 layouts unless `--tries` says otherwise, and takes each through the whole
season. Another `--seed` tries other moves, and `--lifts` keeps it within
[the crane's time](#the-cranes-time). If it finds no legal move to try, it says so, and the parking
areas need checking.

### Seeing the drifts

`run` takes one layout through the season.

    ./snowdrift run example example/as-unloaded.csv

It prints a map of depths for each storm, before that storm's last digging, with a key below it.
Three tables follow. The first lists the storms and what was dug in each. The second shows that all
the snow that has fallen or blown in is lying, airborne or carried off the map. This is the third:

    Digging
    place          times  most m³  total m³
    Main door         16     23.5     161.3
    Fire exit         16     18.3     109.9
    Workshop door     16     65.3     403.2
    Fuel valve        16      7.1      60.0
    Skiway road       16     36.7     227.2
    all               16    150.9     961.6

`times` counts the diggings that took snow, `most` is the largest of them, and `total` is their sum.
If you add `--maps maps`, each map is saved in the folder maps instead of being printed, as an SVG
picture and as a grid for a GIS.

A season takes about 20 ms for each million cells in each hour of storm. The exit code is 1 for a
mistake in a file, and 2 for a wrong command line or a file that can't be read or saved.

## The files

A station is a folder with three files, as in [example/](example). Positions are in metres east and
north of the map's south-west corner, and "north" is the top of the map, for the wind too.

**heights.asc** is the surface at the start of the season, without buildings or cargo, as an Esri
ASCII grid in metres with no gaps. Cells of 0.5 to 2 m work well.

**site.json** has these lists. Every entry has a `name`, and `corners` are two opposite corners of a
rectangle, as in `[[40, 20], [56, 30]]`. Only `dumps` is required. A number in parentheses is the
default, here and below.

| List | Each has | Meaning |
|-|-|-|
| `buildings` | `corners`, `height` | Overlap several to make other shapes |
| `containers` | `length`, `width`, `height`, `door` | A size that's left out is a 20-foot container's. Doors are [below](#doors) |
| `places` | `corners`, `max_depth` (0.1) | The ground outside an exit, a valve or anything else to keep open |
| `routes` | `points`, `width`, `max_depth` | A vehicle route, which is only dug if it has a `max_depth` |
| `dumps` | `corners`, `max_depth` (5) | Where dug snow is piled, to an average depth of 0 to 1000 m. Dumps may touch, but not overlap |
| `parking` | `corners` | Where `suggest` may move containers to. With none, it may use the whole map |

It may also set `upwind_supply` (0.5), the share of its full load that the wind brings onto the map,
and `dig_every_hours` (24), a whole number from 1 to 8784, for how often the crew digs in a storm.

**weather.csv** has rows in order of time, which may be hourly readings or whole spells. Time that's
left out is calm. `wind_from` is in degrees, and `snowfall_cm` is the row's total, as settled snow.

    start,hours,wind_from,wind_m_s,snowfall_cm
    2026-04-06 04:00,10,75,14,4

**A layout** gives each container's south-west corner, and whether its length runs `east-west` or
`north-south`.

    container,x,y,along
    Spares,56,30.5,north-south

## The rules for layouts

A layout is refused, and is never suggested, unless it keeps these rules.

It places each container exactly once, on the map. No container may overlap another, a building, a
marked place, a route or a dump.

The containers also have to leave ways out to open country:
- Each marked place keeps a way out a metre wide. If the buildings alone leave less at any point,
  the containers may leave as little, rounded down to 10 cm, anywhere along the way. They never
  close it. A place that the buildings shut in isn't checked.
- Each marked place also keeps one that crosses no dump, by the same rule with dumps counted as
  buildings.
- Each doorstep has one that's a full metre wide and crosses no dump. Doorsteps have
  [more rules](#doors) too.

Every gap is measured in a straight line, whichever way it slants, as for a round walker. That goes
for the entrance to a courtyard too.

## Doors

A container that the crew opens all winter can have a door in site.json, at one end of its length.

    {"name": "Food", "door": {"clear": 2, "max_depth": 0.1, "within": 10}}

All three are in metres, up to 1000, and may be left out. `clear` (2) is the ground needed in front,
and is at least a cell. `max_depth` (0.1) is as for a place. `within` (no limit) is how far the
doorstep may be from a route, so it needs a site that has one.

The layout then needs a `door` column: `east` or `west` for a container along `east-west`, `north`
or `south` for one along `north-south`, and blank for one with no door.

    container,x,y,along,door
    Spares,56,30.5,north-south,
    Food,57,41.5,east-west,east

The doorstep is the rectangle against that end, as wide as the container and `clear` long. A layout
is refused unless each doorstep:
- is on the map, and overlaps no building, dump or container. It may touch them, overlap places,
  routes and other doorsteps, and be outside the parking areas.
- has a way out that's a full metre wide and crosses no dump, however little the buildings leave.
- is no more than `within` from the ground that's kept clear for some route, dug or not, in a
  straight line through whatever stands between. The part of a route that's under a building
  doesn't count.

Doorsteps are dug at every digging, after places and routes, in the order of the containers. Each is
marked on the maps as a place is, counts in every total, and has a row named like `Food door`. No
place or route may have that name.

A doorstep covers more cells in some spots than in others, so its digging counts as the snow taken
for it, times its true area, divided by the area of all its cells. Every digging figure, the
ranking, the search and `--lifts` use that count. The maps, the balance and the hauling are of the
snow really moved, so more or less may be hauled than is counted as dug.

## The rules for suggestions

The search only moves a container to save at least 0.1 m³, and only to a spot that's wholly inside a
parking area. It also chooses which way each container's door faces, and turning one end for end is
a move. With `--out`, a suggestion is saved even if it can't be printed, and printed even if it
can't be saved.

### The crane's time

`suggest --lifts N`, from 1 to 1000, gives a layout that takes no more than N lifts. Each container
with a row in Moves is one lift, even if it's only turned end for end.

The search is the same as without it. If its layout takes too many lifts, containers are put back
one at a time, standing and facing as they started. Each time it's the one whose return leaves the
least digging, or on a tie the first in site.json. What's left is compared with the last layout
within the limit that the search kept on its way. The answer is whichever needs less digging before
rounding, or on a tie what putting back left, so it always saves at least 0.1 m³. Moves, the digging
table and `--out` give that layout, and one more line says what was given up. In the example, two
lifts cut the digging to 507 m³, and the line is:

    Without the limit: 5 lifts, and 391.5 m³ of digging.

Some moves depend on others, so putting back may leave fewer than N lifts, or none:
- A container isn't put back while that would break a rule for layouts, as when another has taken
  its place. If none can go back by itself, they all do.
- More are put back for as long as what's left needs more digging than the start.

Coming down from K lifts takes up to K²/2 more seasons, which can be longer than the search.

## How the snow moves

- Anything that stands up shelters up to ten times its height downwind, less if it's narrow, and a
  short way upwind, back along the same path. That includes old drifts and the dumps.
- Wind over 7 m/s lifts loose snow until it has all that it can carry, and drops snow where shelter
  slows it.
- Loose snow hardens over a few days, and after that no wind lifts it.
- A storm ends when no snow has fallen or moved for 12 hours. Each place is then dug down to its
  `max_depth`.
- The crew also digs during a storm, after any hour of snowfall or of wind over 7 m/s, once
  `dig_every_hours` have passed since it began or they last dug in it. Lulls count towards that.
  Every total counts every digging.
- Dug snow is spread evenly over the nearest dump until its room is used, then over the next
  nearest, with ties going to the first in site.json. A dump's room is its `max_depth` over all its
  cells, less the snow lying on them. The rest is hauled off the map. It still counts as digging,
  and as carried off from then on, and `run` ends with the season's total if there was any.

## Limits

- The wind's numbers are rules of thumb. There are no surveyed drifts to fit them to.
- `suggest` may miss the best layout, with or without `--lifts`.
- A written layout that blocks an exit or a route is refused, so it can't be run to see what it costs.
- A site whose buildings leave a very narrow way out still runs, even if nobody could walk through it.
- `suggest` never moves a container into or within a courtyard with no entrance half a metre wide,
  even in a parking area. A written layout may put one there, and is only kept off the places and
  routes themselves.
- "Blown in" and "carried off" both count snow that eddies in and out along the map's sides, so they
  vary with the cell size. On an empty strip of 200 by 40 m, both are 75% higher with 0.5 m cells
  than with 2 m. That doesn't affect the depths or the digging.
- A slanting road is dug by whole cells, so its figure is approximate. At 45°, a road 4 m wide on
  1 m cells is charged about a tenth too little.
- One narrow gate allows as narrow a gap anywhere on that way out.
- Containers that take each other's ground count one lift each, though one must be set aside first.
  Moves isn't in working order.
- Ground that falls more than 1 in 10 downwind is all sheltered, so its figures depend on where the
  map is cut.
- The wind sees containers as whole cells, so close layouts need finer ones.

## What's proved

These hold for every input. The proofs start from the files as they've been read, and stop at the
figures, before any table or map is made of them. They cover the runs that finish, and don't rule
out a crash. They take the ground that a route covers, a dump's cells and the search for a way out
as given, and those are [only tested](#whats-only-tested).

Snow and digging:
- All snow that fell or blew in is lying, airborne or carried off the map, exactly, after every
  movement and in each storm's balance. The total that has fallen is the record's snowfall over the
  whole map.
- The wind never takes hardened snow.
- After each digging, during a storm or after it, no marked place, doorstep or dug route has more
  than its `max_depth` on any cell whose centre it covers.
- Digging takes just the snow that's over those limits. The snow that's recorded for each place,
  route and doorstep is exactly what was taken from it, and where two overlap, none is recorded
  twice.
- Dug snow goes onto dumps, and only leaves the map when no dump has room. No digging puts more on
  a dump than it has room for.

Layouts:
- Every layout, read or suggested, has one position for each container, on the map, and overlapping
  no other container, building, marked place, route or dump. A layout file is only accepted if it
  names each container exactly once.
- In every layout, each door is at one end of its container's length. Its doorstep is on the map,
  overlaps no building, dump or container, and is no farther than `within` from a route.
- Every layout has passed the checks for ways out, and those leave out no place, doorstep or
  obstacle. A layout that passes them and keeps the two rules above is accepted.

Suggestions:
- A suggestion needs no more digging than its starting layout, as the program simulates them, and
  each container that it moves or turns ends up wholly inside a parking area.
- A suggestion takes no more lifts than `--lifts` allows. It's a layout that the search kept, or
  else each container is where it started or where the search left it. With no limit, or one that
  it meets, the search's layout is unchanged.
- A suggestion leaves every container where it is only if the search kept no layout, and otherwise
  saves at least 0.1 m³.
- Of the containers that `--lifts` finds it can put back, it picks one that leaves the least
  digging.
- The layout that `--out` saves is the one whose moves and digging were worked out for the answer.
- `suggest` tries to save `--out` before it prints its answer, and tries to print if that fails.

## What's only tested

Snow and digging:
- Snow falls evenly and hardens, and the wind only brings it in and carries it off at the map's
  edges.
- Drifts have the shapes and sizes that the rules above give, with the shelter from old ones and the
  heights of buildings and containers. The wind wanders, and brings its `upwind_supply`. None of
  this is tested against real snow.
- Level, empty ground far downwind changes no digging.
- The crew digs when it's due during a storm. This is tested against a count by hand.
- Doorsteps are dug in the containers' order and counted by their true areas, and the season's
  digging and hauling are added up correctly.
- A dump's cells are found correctly, the nearest dump is filled first, and the snow is spread
  evenly over it.

Layouts:
- The search for a way out finds one just when there is one. It's tested against flood fills and
  against gates of every slant, and every rule about ways out relies on it.
- The ground that a route covers is worked out correctly from its points and width, and the parts
  under buildings are left out for `within`. Every rule about routes relies on this.

Suggestions:
- The search finds improvements, tries doors each way, and only moves a container to save 0.1 m³. It
  parks none in a closed courtyard, where it could block a door.
- `--lifts` finds the containers that can go back, breaks ties as described, stops as soon as it
  may, and compares what's left with the search's earlier layout.
- `suggest` prints the right answer in each case, and its tables agree with the file that it saves.

Files and output:
- The files are read and written correctly, and the record is divided into storms as described.
- The tables have the right figures and ranking.
- The maps show the right depths and things. A picture's shapes are read back by its own axes and
  key, but no test renders one.
