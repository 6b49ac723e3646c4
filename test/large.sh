#!/bin/sh
# Runs each command on a large station: 120,000 cells, 60 containers, and an hourly log of six months.
set -eu

mkdir big
awk 'BEGIN {
  print "ncols 400\nnrows 300\nxllcorner 0\nyllcorner 0\ncellsize 1"
  for (row = 0; row < 300; row++) {
    for (column = 0; column < 400; column++) printf "%.2f ", 30 + sin(column / 30) + cos(row / 23)
    print ""
  }
}' > big/heights.asc

# Each month has two storms of two days.
awk 'BEGIN {
  print "start,hours,wind_from,wind_m_s,snowfall_cm"
  for (month = 4; month < 10; month++) for (day = 1; day <= 30; day++) for (hour = 0; hour < 24; hour++) {
    stormy = day % 15 == 1 || day % 15 == 2
    printf "2026-%02d-%02d %02d:00,1,%d,%d,%s\n", month, day, hour, (month * 50 + hour) % 360,
      stormy ? 12 + hour / 2 : 3, stormy ? 0.1 : 0
  }
}' > big/weather.csv

awk 'BEGIN {
  printf "{\"buildings\": ["
  for (i = 0; i < 12; i++) printf "%s{\"name\": \"hut %d\", \"corners\": [[%d, 160], [%d, 170]], \"height\": 4}",
    i ? "," : "", i, 20 + 30 * i, 35 + 30 * i
  printf "], \"places\": ["
  for (i = 0; i < 12; i++) printf "%s{\"name\": \"door %d\", \"corners\": [[%d, 157], [%d, 160]]}",
    i ? "," : "", i, 25 + 30 * i, 28 + 30 * i
  printf "], \"containers\": ["
  for (i = 0; i < 60; i++) printf "%s{\"name\": \"box %d\"}", i ? "," : "", i
  print "], \"routes\": [{\"name\": \"road\", \"points\": [[0, 20], [400, 110]], \"width\": 5, \"max_depth\": 0.5}],"
  print "\"dumps\": [{\"name\": \"tip\", \"corners\": [[150, 240], [250, 290]]}]}"
}' > big/site.json

awk 'BEGIN {
  print "container,x,y,along"
  for (i = 0; i < 60; i++) printf "box %d,%d,%d,east-west\n", i, 20 + 12 * (i % 30), 140 + 10 * int(i / 30)
}' > rows.csv

"$PROGRAM" run big rows.csv > out
[ "$(grep -c '^After storm' out)" -eq 12 ]
"$PROGRAM" run big rows.csv --maps maps > out
[ "$(ls maps | wc -l)" -eq 24 ]
"$PROGRAM" suggest big rows.csv --tries 4 --out new.csv > out
[ "$(wc -l < new.csv)" -eq 61 ]
"$PROGRAM" compare big rows.csv new.csv > out
grep -q '^door 11 ' out

# The same again for the first month, with a door on every container.
sed -i '/^2026-0[5-9]/d' big/weather.csv
sed -i 's/"name": "box [0-9]*"/&, "door": {"within": 130}/g' big/site.json
sed '1s/$/,door/; 2,$s/$/,east/' rows.csv > doors.csv
"$PROGRAM" run big doors.csv --maps maps > out
[ "$(grep -c '^box [0-9]* door ' out)" -eq 60 ]
grep -q '>box 59 door</text>' maps/storm-02.svg
"$PROGRAM" suggest big doors.csv --tries 4 --out new.csv > out
grep -q '^Tried 4 other layouts' out
"$PROGRAM" compare big doors.csv new.csv > out
grep -q '^box 59 door ' out

# The search moves several containers, and all but one go back.
"$PROGRAM" suggest big doors.csv --tries 24 --lifts 1 --out new.csv > out
grep -q '^Without the limit: ' out
[ "$(grep -cvxFf doors.csv new.csv)" -eq 1 ]
