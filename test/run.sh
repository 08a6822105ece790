#!/bin/sh
# Runs the built program, $PROGRAM, in an empty folder.
set -eu

# Every tiling that's listed can be folded, and gets both pictures.
for tiling in $("$PROGRAM" list | awk 'NR > 1 { print $1 }'); do
  "$PROGRAM" fold "$tiling" --out "designs/$tiling" > summary
  for file in summary "designs/$tiling/creases.svg" "designs/$tiling/backlit.svg"; do
    grep -q 'Locally foldable only' "$file"
  done
done
test "$(ls designs | wc -l)" -eq 11

# A twist that crosses creases is refused, and doesn't even make the folder.
code=0
"$PROGRAM" fold square --twist 60 --out refused 2> message || code=$?
test "$code" -eq 1
grep -q 'creases cross' message
test ! -e refused

# The busiest tiling, with far more creases than anyone could fold, has every one of them drawn.
"$PROGRAM" fold truncated-trihexagonal --sheet square --repeats 60 --out large > summary
counted=$(tr -d , < summary | awk '/^creases.svg/ { print $2 + $5 }')
test "$counted" -gt 300000
test "$(grep -c '^M' large/creases.svg)" -eq "$counted"
test "$(tail -n 1 large/backlit.svg)" = '</svg>'
