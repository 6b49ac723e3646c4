# Reviews

## 2027-01-09, at 46ce155: two bugs

### 1. `suggest --lifts` says that no layout was better, when it has found one within the limit

The station `s` is 24 by 14 flat cells of 1 m, with this site.json, weather.csv and l.csv. It's the
one from case 1 of the ticket "Keep a suggestion within the crane's time".

    {"places": [{"name": "Main door", "corners": [[6, 6], [8, 8]]},
                {"name": "Fuel valve", "corners": [[9, 11], [11, 13]]}],
     "dumps": [{"name": "Dump", "corners": [[0, 0], [3, 3]]}],
     "containers": [{"name": "Food", "length": 4, "width": 2},
                    {"name": "Spares", "length": 4, "width": 2, "door": {}},
                    {"name": "Waste", "length": 4, "width": 2, "door": {}}],
     "parking": [{"name": "Yard", "corners": [[10, 1], [20, 13]]}]}

    start,hours,wind_from,wind_m_s,snowfall_cm
    2026-05-01 00:00,20,90,18,30

    container,x,y,along,door
    Food,15,7,east-west,
    Spares,8,5,east-west,east
    Waste,16,3,north-south,south

**What it did.** `suggest s l.csv --seed 5 --lifts 1` exits with 0, and prints:

    Tried 400 other layouts.

    None was better, so leave the containers where they are.
    Without the limit: 3 lifts, and 0.9 m³ of digging.

**The right answer** can't say that, since it's false. The start needs 6.7 m³, and the first layout
that this search kept takes one lift and needs 6.1 (`--tries 8` prints it). Making only the search's
final move of Spares, to 11, 1 with its door north, is legal too, and needs 5.7. The crew is told
that one lift is no use, and keeps the digging. Of seeds 1 to 200, 46 do this with `--lifts 1`, and
7 with `--lifts 2`. README.md warns of it, but the output doesn't. Which layout to give is the
owner's choice (below), but the sentence is wrong whichever it is.

### 2. `suggest` takes minutes for containers with doors in a yard that's open to the west

The station `y` is 200 by 120 flat cells of 1 m, with the weather above. It has a dump at
`[[0, 112], [60, 120]]`, and a windbreak of three buildings 2 m high: `[[10, 110], [190, 111]]`,
`[[10, 9], [190, 10]]` and `[[189, 9], [190, 111]]`. The containers b0, b1 and so on are each like
`{"name": "b0", "door": {}}`, and stand in rough rows, as surveyed ones would:

    awk -v n=60 'BEGIN { print "container,x,y,along,door"; for (i = 0; i < n; i++)
      printf "b%d,%.2f,%.2f,east-west,east\n", i, 40 + i % 10 * 14 + i * 37 % 200 / 100,
        14 + int(i / 10) * 9 + i * 53 % 200 / 100 }' > l.csv

**What it did.** `suggest y l.csv` took this long, on a machine of four cores:

| Containers | With the windbreak | Without it |
|-|-|-|
| 60 | 3 min 27 s | 6 s |
| 100 | 16 min 56 s | 9 s |

**The right answer** comes in seconds. The cells and the weather are the same in both columns, and
at README.md's rate, 400 such seasons take about 4 s. The yard's whole west side is open. In short
runs on a like yard, taking the doors away also made it quick.

### For the owner to decide
- Where putting containers back leaves no move, as in bug 1, should `suggest` give a layout within
  the limit that beats the start? The search always met one. In 15 of the 46 runs above, one of its
  final moves would also have helped by itself.
- Should `--lifts` send the crane out for a move that saves nothing? On 5 of 8,531 small random
  sites, it gave a move whose printed saving was 0.0 m³. NOTES.md asks this too.
- Should one narrow spot between buildings let containers narrow the rest of the way out? In a yard
  whose only gate is 0.5 m wide, a written layout was accepted that leaves 0.5 m right by the door,
  12 m from the gate. With a gate of 0.1 m, so was one that leaves 0.1 m. NOTES.md allows this.

### What else was tried, with no bug found
- 10,600 random layouts of buildings, dumps, places and doors, against a separate flood fill. For
  each legal one, what `suggest --lifts` saved was legal, within the limit, and had the digging
  that was printed.
- 200 seeds of `--lifts 1`, against putting containers back by hand with `compare`.
- 4,000 slanting and nearly straight routes, with `within`, against exact distances.
- Turning a site and its wind together, cells of 0.01 to 100 m, a million cells, an hourly log
  against its summary, lulls at and just under 12 hours, a year's storm, and the years 1969 and 9999.
- Odd names through `--out` and the SVG, byte-order marks, CR LF, repeated keys, rows and columns,
  files cut short, links, pipes, output that can't be written, and odd values for `--lifts`.

No picture was rendered. The limits that the owner has settled, in README.md, aren't raised again.

## 2027-01-09, at ab3fe8d: three more bugs

This review looked mostly at the snow's figures. The two bugs above still stand.

Bugs 3 and 4 use the station `q`, which is 60 by 40 flat cells of 1 m, with this site.json. "Fine
cells" means the same ground as 600 by 400 cells of 0.1 m. Each layout has the one row
`Food,X,20,north-south,south`.

    {"dumps": [{"name": "Dump", "corners": [[0, 0], [10, 10]]}],
     "containers": [{"name": "Food", "door": {}}]}

### 3. Moving a container 30 cm changes its door's digging by half, and `suggest` acts on it

**What it did.** With no wind at all (`2026-05-01 00:00,20,90,0,110`) and X = 30.3, `suggest` moves
Food to 56, 27, and says that this cuts 6.0 m³ to 4.0. With the example's weather.csv:

| Cells | X = 30 | X = 30.3 |
|-|-|-|
| 1 m | 16.2 m³ | 23.9 m³ |
| Fine | 28.2 m³ | 28.1 m³ |

On 2 m cells, X = 30 needs 4.5 m³ and X = 30.6 needs 14.7.

It also happens in the example, with `"door": {}` on all five containers. Stand them north-south
with their doors north, at y = 6, 15, 24, 44 and 60 in site.json's order. `compare` gives 529.3 m³
for the row at x = 70, and 581.2 at x = 70.4. With the heights resampled to 0.1 m, the order is the
other way round, at 557.8 and 554.5.

**The right answer** with no wind is "None was better". The snow lies evenly, and the doorstep is
the same size everywhere, so it needs 4.9 m³ wherever it is. NOTES.md says that the snow sees whole
cells, but this error differs from one layout to the next, so it changes the ranking and sends the
crane out for nothing. It needs only the default container and door. README.md says that cells of
0.5 to 2 m work well, and only calls a slanting road's figure approximate.

### 4. On flat ground, the digging depends on how far the map's downwind edge is

The weather is a steady east wind, `2026-05-01 00:00,240,90,18,30`.

**What it did.** `compare` gave these totals:

| Map | X = 36 | X = 39 | X = 42 |
|-|-|-|-|
| `q` | 0.0 m³ | 6.3 m³ | 0.9 m³ |
| `q` with 3 m more on the west | 6.1 m³ | 1.0 m³ | 0.1 m³ |
| Fine cells, either map | 5.2 m³ | 5.1 m³ | 5.0 to 5.2 m³ |

In the wider map, the container and the dump's east side are 3 m farther from the west edge, so they
stand on the same ground as before. The best of the three layouts has become the worst.

It isn't only doorsteps. On `q` with no container, take a hut 3 m high at `[[38, 20], [42, 28]]`, a
place at `[[39, 18], [41, 20]]` and the dump at `[[10, 0], [20, 8]]`. The place needs 12.3 m³. With
3 m less of the map on the west it needs 1.6, and with 5 m more it needs 0.6.

The peak is about 40 cells from the west edge, on maps 57 to 120 cells wide. It's there in storms of
72 to 4,000 hours, though its size changes with the date. With the example's mixed weather the
effect is smaller: X = 30 needs 16.2 m³ and X = 33 needs 12.5, where fine cells give 28.2 and 27.6.

**The right answer** is nearly the same for all three, as fine cells give. The ground is level and
the container stands alone. Empty ground over 30 m downwind shelters nothing by README.md's rules,
so it can't change which layout is best.

### 5. Containers may narrow a way out to 0.7 m, where the buildings leave over a metre

The station is 40 by 30 flat cells of 1 m, with any weather. The yard's gate is between the corners
at 27, 19 and 27.75, 18.25, so it's 1.06 m wide.

    {"buildings": [{"name": "W", "corners": [[10, 10], [11, 20]], "height": 3},
                   {"name": "S", "corners": [[10, 10], [30, 11]], "height": 3},
                   {"name": "N", "corners": [[10, 19], [27, 20]], "height": 3},
                   {"name": "E", "corners": [[27.75, 10], [30, 18.25]], "height": 3}],
     "places": [{"name": "Door", "corners": [[11, 14], [13, 16]]}],
     "dumps": [{"name": "Dump", "corners": [[0, 0], [4, 4]]}],
     "containers": [{"name": "A", "length": 7.3}]}

**What it did.** It accepted `A,14,11,north-south`, which leaves Door just 0.7 m between A and N.

**The right answer** is to refuse it, since README.md and NOTES.md promise a metre unless the
buildings alone leave less. It is refused with a narrower gate that's square to the map, 1.0 m wide,
with E at `[[28, 10], [30, 20]]`.

The opposite happens too. With no E, and A 7.1 m long, `A,27.9,11,north-south` leaves 1.27 m between
two corners, and is refused with "the containers leave no way out". Neither file says that a
slanting gap is measured differently.

### For the owner to decide
- Should `--lifts` count the extra lift when two containers each take the other's ground? On bug 1's
  station, `--seed 68 --lifts 2` moves Spares onto Waste's ground and Waste onto Spares'. Neither can
  go first, so the crane needs three lifts. That happens with 5 of 200 seeds, and with 30 the rows of
  Moves can't be done in the order printed. The ticket counts rows, so it's as asked.
- Should the program warn of ground that falls more than 1 in 10 downwind? All of such a slope counts
  as sheltered, so the answer depends on where the map is cut. With the example's site and weather on
  ground that rises eastward by 15%, the unloaded layout needs 1,628 m³ on a map 110 m wide, and 41
  on one 400 m wide. On level ground it needs 929 and 1,344.

### What else was tried
- Bug 2 doesn't need doors. Its yard, with 60 doorless containers and 12 places along y = 100, takes
  38 s, against 1.5 s without the windbreak.
- 900 storms on 300 random sites, checking the SVG's bands, the terminal's map, the balance and the
  digging against the saved grid. All agreed.
- The example on cells of 0.125 to 2 m, and with up to 300 m more ground upwind. With no doors on the
  containers, three layouts kept their order.
- Twelve seeds on the example. Every move helped, and in the four that were mapped, each place's way
  out had less snow than at the start.
- A road of 2,000 points, slanting huts of 24 rectangles each, and one core against four.
- Decimal commas, extra columns, stray quotes, time zones, odd times and numbers, a header repeated
  in the record, and `-` or a folder in place of a file.

There's no SVG renderer on this machine, so again no picture was looked at.
