# Reviews

## 2027-01-09, at 46ce155: two bugs

### 1. `suggest --lifts` says that no layout was better, when it has found one within the limit

The station `s` is 24 by 14 flat cells of 1 m, with this site.json, weather.csv and l.csv. It's the
one from case 1 of the ticket "Keep a suggestion within the crane's time".

    {"places": [{"name": "Main door", "corners": [[6, 6], [8, 8]]},
                {"name": "Fuel valve", "corners": [[9, 11], [11, 13]]}],
     "dumps": [{"name": "Dump", "corners": [[0, 0], [3, 3]]}],
     "containers": [{"name": "Food", "length": 4, "width": 2},
                    {"name": "Spares", "length": 4, "width": 2, "door": {}},
                    {"name": "Waste", "length": 4, "width": 2, "door": {}}],
     "parking": [{"name": "Yard", "corners": [[10, 1], [20, 13]]}]}

    start,hours,wind_from,wind_m_s,snowfall_cm
    2026-05-01 00:00,20,90,18,30

    container,x,y,along,door
    Food,15,7,east-west,
    Spares,8,5,east-west,east
    Waste,16,3,north-south,south

**What it did.** `suggest s l.csv --seed 5 --lifts 1` exits with 0, and prints:

    Tried 400 other layouts.

    None was better, so leave the containers where they are.
    Without the limit: 3 lifts, and 0.9 m³ of digging.

**The right answer** can't say that, since it's false. The start needs 6.7 m³, and the first layout
that this search kept takes one lift and needs 6.1 (`--tries 8` prints it). Making only the search's
final move of Spares, to 11, 1 with its door north, is legal too, and needs 5.7. The crew is told
that one lift is no use, and keeps the digging. Of seeds 1 to 200, 46 do this with `--lifts 1`, and
7 with `--lifts 2`. README.md warns of it, but the output doesn't. Which layout to give is the
owner's choice (below), but the sentence is wrong whichever it is.

### 2. `suggest` takes minutes for containers with doors in a yard that's open to the west

The station `y` is 200 by 120 flat cells of 1 m, with the weather above. It has a dump at
`[[0, 112], [60, 120]]`, and a windbreak of three buildings 2 m high: `[[10, 110], [190, 111]]`,
`[[10, 9], [190, 10]]` and `[[189, 9], [190, 111]]`. The containers b0, b1 and so on are each like
`{"name": "b0", "door": {}}`, and stand in rough rows, as surveyed ones would:

    awk -v n=60 'BEGIN { print "container,x,y,along,door"; for (i = 0; i < n; i++)
      printf "b%d,%.2f,%.2f,east-west,east\n", i, 40 + i % 10 * 14 + i * 37 % 200 / 100,
        14 + int(i / 10) * 9 + i * 53 % 200 / 100 }' > l.csv

**What it did.** `suggest y l.csv` took this long, on a machine of four cores:

| Containers | With the windbreak | Without it |
|-|-|-|
| 60 | 3 min 27 s | 6 s |
| 100 | 16 min 56 s | 9 s |

**The right answer** comes in seconds. The cells and the weather are the same in both columns, and
at README.md's rate, 400 such seasons take about 4 s. The yard's whole west side is open. In short
runs on a like yard, taking the doors away also made it quick.

### For the owner to decide
- Where putting containers back leaves no move, as in bug 1, should `suggest` give a layout within
  the limit that beats the start? The search always met one. In 15 of the 46 runs above, one of its
  final moves would also have helped by itself.
- Should `--lifts` send the crane out for a move that saves nothing? On 5 of 8,531 small random
  sites, it gave a move whose printed saving was 0.0 m³. NOTES.md asks this too.
- Should one narrow spot between buildings let containers narrow the rest of the way out? In a yard
  whose only gate is 0.5 m wide, a written layout was accepted that leaves 0.5 m right by the door,
  12 m from the gate. With a gate of 0.1 m, so was one that leaves 0.1 m. NOTES.md allows this.

### What else was tried, with no bug found
- 10,600 random layouts of buildings, dumps, places and doors, against a separate flood fill. For
  each legal one, what `suggest --lifts` saved was legal, within the limit, and had the digging
  that was printed.
- 200 seeds of `--lifts 1`, against putting containers back by hand with `compare`.
- 4,000 slanting and nearly straight routes, with `within`, against exact distances.
- Turning a site and its wind together, cells of 0.01 to 100 m, a million cells, an hourly log
  against its summary, lulls at and just under 12 hours, a year's storm, and the years 1969 and 9999.
- Odd names through `--out` and the SVG, byte-order marks, CR LF, repeated keys, rows and columns,
  files cut short, links, pipes, output that can't be written, and odd values for `--lifts`.

No picture was rendered. The limits that the owner has settled, in README.md, aren't raised again.
