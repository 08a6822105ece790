#!/bin/sh
# Runs the built program, $PROGRAM, in an empty folder.
set -eu

# Every tiling that's listed can be folded, and gets both pictures.
for tiling in $("$PROGRAM" list | awk 'NR > 1 { print $1 }'); do
  "$PROGRAM" fold "$tiling" --out "designs/$tiling" > summary
  for file in summary "designs/$tiling/creases.svg" "designs/$tiling/backlit.svg"; do
    grep -q 'Locally foldable only' "$file"
  done
done
test "$(ls designs | wc -l)" -eq 11

# A twist that crosses creases is refused, and doesn't even make the folder.
code=0
"$PROGRAM" fold square --twist 60 --out refused 2> message || code=$?
test "$code" -eq 1
grep -q 'creases cross' message
test ! -e refused

# The thickest piles are settled in a second or less. The limit only catches a search that blows up.
timeout 20 "$PROGRAM" list --shrink 50 > listed
timeout 20 "$PROGRAM" fold square --shrink 50 --twist 1 --out thick > summary
code=0
timeout 20 "$PROGRAM" fold truncated-trihexagonal -s 50 -t 0 --out refused 2> message || code=$?
test "$code" -eq 1
grep -q 'the layers would collide' message
test ! -e refused

# Takes the number of creases that a design has, and then its options.
expect_all_drawn() {
  creases=$1
  shift
  "$PROGRAM" fold "$@" --sheet square --out large > summary
  test "$(tr -d , < summary | awk '/^creases.svg/ { print $2 + $5 }')" -eq "$creases"
  test "$(grep -c '^M' large/creases.svg)" -eq "$creases"
  test "$(tail -n 1 large/backlit.svg)" = '</svg>'
}

# The busiest tiling at its most repeats, on the usual sheet and the widest. Then the largest design
# of all on the usual sheet. On the widest, that takes over ten minutes.
expect_all_drawn 91044 truncated-trihexagonal --shrink 38 --twist 19.1 --repeats 33
expect_all_drawn 1385322 truncated-trihexagonal --shrink 38 --twist 19.1 --repeats 129 --width 700
expect_all_drawn 259920 square --shrink 50 --twist 0 --repeats 180
