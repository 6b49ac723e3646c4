#!/bin/sh
# Tests the output and exit codes of the built program, $PROGRAM. It runs in an empty folder.
set -eu

cp -R "$(dirname "$0")/../example" example
readme="$(dirname "$0")/../README.md"

# Runs a command, saves what it prints in the files out and err, and checks its exit code.
expect_exit() {
  expected_code=$1
  shift
  code=0
  "$@" > out 2> err || code=$?
  if [ "$code" != "$expected_code" ]; then
    echo "$*: expected exit code $expected_code, but got $code: $(cat err)"
    exit 1
  fi
}

expect_text() {
  grep -qF -- "$2" "$1" || { echo "expected '$2' in $1, but got: $(cat "$1")"; exit 1; }
}

# Runs a command that README.md shows, which must also show its output from the line that matches $1.
expect_as_in_readme() {
  first_line=$1
  shift
  expect_text "$readme" "    ./snowdrift $*"
  expect_exit 0 "$PROGRAM" "$@"
  sed -n "/$first_line/,\$ s/^./    &/p" out > shown
  [ -s shown ]
  if grep -vxFf "$readme" shown; then
    echo "README.md doesn't show those lines of: $*"
    exit 1
  fi
}

expect_as_in_readme '^Digging' compare example example/as-unloaded.csv example/cargo-line.csv
expect_as_in_readme '^Digging' run example example/as-unloaded.csv
expect_text out 'Workshop door'

# The printed balance of all nine storms adds up, but for the rounding of its five figures.
sed -n '/^All snow/,/^$/p' out | awk '
  /^[0-9]/ { rows++; gap = $2 + $3 - $4 - $5 - $6; if (gap > 0.25 || gap < -0.25) bad = 1 }
  END { exit bad || rows != 9 }'

# Old maps of the same name are replaced, and other files are left alone.
mkdir maps
echo old | tee maps/storm-09.svg > maps/storm-10.svg
expect_exit 0 "$PROGRAM" run example example/as-unloaded.csv --maps maps
[ "$(ls maps | wc -l)" -eq 19 ]
expect_text maps/storm-10.svg old
expect_text maps/storm-09.svg '>Workshop door</text>'

# What's suggested can be read back, and beats both of the example's layouts.
expect_as_in_readme '^Tried' suggest example example/as-unloaded.csv --out better.csv
expect_exit 0 "$PROGRAM" compare example example/as-unloaded.csv example/cargo-line.csv better.csv
grep -q '^place  *better.csv  *example/cargo-line.csv  *example/as-unloaded.csv$' out

# README.md quotes these totals. They also show up any change to the wind's constants, so if one is
# meant, update both.
grep -q '^all  *391\.5  *427\.0  *961\.6$' out

# README.md also quotes what two lifts can do.
expect_exit 0 "$PROGRAM" suggest example example/as-unloaded.csv --lifts 2 --out two.csv
expect_text out 'Without the limit: 5 lifts, and 391.5 m³ of digging.'
grep -q '^all  *507\.4  *961\.6$' out
[ "$(grep -cvxFf example/as-unloaded.csv two.csv)" -eq 2 ]

# A wind that never drops makes the season one storm, and no less digging. Each lull blows from the
# direction of the row before it.
cp -R example windy
sed 1d example/weather.csv | {
  head -n 1 example/weather.csv
  lull_start=
  while IFS=, read -r start hours from rest; do
    seconds=$(date -u -d "$start" +%s)
    if [ "${lull_start:-$seconds}" -lt "$seconds" ]; then
      echo "$(date -u -d "@$lull_start" '+%F %R'),$(((seconds - lull_start) / 3600)),$lull_from,7.1,0"
    fi
    echo "$start,$hours,$from,$rest"
    lull_start=$((seconds + 3600 * hours)) lull_from=$from
  done
} > windy/weather.csv
expect_exit 0 "$PROGRAM" compare windy example/as-unloaded.csv
grep -q '^all  *1013\.2$' out

# A dump that's 4 m square stops at about 5 m high. Snow that falls or drifts on it may add a little.
cp -R example cramped
sed 's/\[\[2, 32\], \[16, 48\]\]/[[90, 45], [94, 49]]/' example/site.json > cramped/site.json
expect_exit 0 "$PROGRAM" run cramped example/as-unloaded.csv --maps cramped-maps
expect_text out 'Hauled off the map, as the dumps were full: '
sed 1,5d cramped-maps/storm-09.asc | tr ' ' '\n' | awk '$1 > top { top = $1 } END { exit top < 5 || top > 5.5 }'

# A suggestion is saved even if it can't be printed, and printed even if it can't be saved.
suggest() { "$PROGRAM" suggest example example/as-unloaded.csv --tries 8 --out "$1"; }
suggest_to_full_disk() { suggest "$1" > /dev/full; }
expect_exit 0 suggest saved.csv
mv out answer
expect_exit 2 suggest_to_full_disk unprinted.csv
cmp saved.csv unprinted.csv
suggest unread.csv 2>&1 | true
cmp saved.csv unread.csv
expect_exit 2 suggest missing/unsaved.csv
expect_text err 'missing/unsaved.csv'
cmp answer out

# A station's file can't be a link that leads out of its folder.
for file in heights.asc site.json weather.csv; do
  cp -R example linked
  ln -sf "../example/$file" "linked/$file"
  expect_exit 2 "$PROGRAM" run linked example/as-unloaded.csv
  expect_text err "linked/$file"
  rm -r linked
done

expect_exit 2 "$PROGRAM" run example missing
expect_text err 'no such file or folder'

expect_exit 0 "$PROGRAM" --help
expect_text out usage
