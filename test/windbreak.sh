#!/bin/sh
# Checks that suggest is about as quick inside a windbreak as on open ground.
set -eu

mkdir s
awk 'BEGIN {
  print "ncols 200\nnrows 120\nxllcorner 0\nyllcorner 0\ncellsize 1"
  for (row = 0; row < 120; row++) { for (column = 0; column < 200; column++) printf "0 "; print "" }
}' > s/heights.asc
printf 'start,hours,wind_from,wind_m_s,snowfall_cm\n2026-05-01 00:00,20,90,3,5\n' > s/weather.csv

# Writes a yard with walls on the sides that $1 names, and $2 containers in rough rows. $3 says
# whether they have `doors`, or marked `places` beside them.
write_yard() {
  awk -v sides="$1" -v count="$2" -v kind="$3" 'BEGIN {
    wall["north"] = "[[10, 110], [190, 111]]"; wall["south"] = "[[10, 9], [190, 10]]"
    wall["east"] = "[[189, 9], [190, 111]]"; wall["west"] = "[[10, 9], [11, 111]]"
    printf "{\"dumps\": [{\"name\": \"Dump\", \"corners\": [[0, 112], [60, 120]]}], \"buildings\": ["
    for (i = 1; i <= split(sides, side); i++) printf "%s{\"name\": \"%s\", \"corners\": %s, \"height\": 2}",
      (i > 1 ? "," : ""), side[i], wall[side[i]]
    printf "], \"containers\": ["
    print "container,x,y,along,door" > "l.csv"
    for (i = 0; i < count; i++) {
      x = 40 + i % 10 * 14 + i * 37 % 200 / 100
      y = 14 + int(i / 10) * 9 + i * 53 % 200 / 100
      printf "%s{\"name\": \"b%d\"%s}", i ? "," : "", i, kind == "doors" ? ", \"door\": {}" : ""
      printf "b%d,%.2f,%.2f,east-west,%s\n", i, x, y, (kind == "doors" ? "east" : "") > "l.csv"
      places = places sprintf("%s{\"name\": \"p%d\", \"corners\": [[%.2f, %.2f], [%.2f, %.2f]]}",
        i ? "," : "", i, x + 7, y, x + 9, y + 2)
    }
    print "], \"places\": [" (kind == "places" ? places : "") "]}"
  }' > s/site.json
}

# Times are of the processor, so that a busy machine doesn't change them.
suggest_in_the_open() {
  ("$PROGRAM" suggest s l.csv "$@" > open; times > spent)
  allowed=$(awk -F '[ms] *' 'NR == 2 { print int(3 * (60 * $1 + $2 + 60 * $3 + $4)) + 2 }' spent)
}

# So little snow falls that nothing is dug, and the walls don't change the answer.
suggest_as_quickly() {
  (ulimit -t "$allowed"; "$PROGRAM" suggest s l.csv "$@" > walled) \
    || { echo "failed, or took over $allowed s, with $(head -c 400 s/site.json)"; exit 1; }
  cmp open walled
}

write_yard "" 60 doors
suggest_in_the_open
write_yard "north south east" 60 doors
suggest_as_quickly
grep -q '^Tried 400 other layouts' walled
grep -q '^None was better' walled
[ "$(grep -c '^b[0-9]* door  *0\.0  *0\.0$' walled)" -eq 60 ]

for kind in doors places; do
  write_yard "" 100 $kind
  suggest_in_the_open --tries 40
  for sides in "north south east" "north south west" "north east west" "south east west"; do
    write_yard "$sides" 100 $kind
    suggest_as_quickly --tries 40
  done
done
