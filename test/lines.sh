#!/bin/sh
# Reads back the lines of very large sheets from the built program, $PROGRAM.
set -eu

# No line is under 0.1 mm, and no path has a million dashes, which Chromium would draw solid.
expect_printable() {
  "$PROGRAM" fold "$@" --out out > summary
  awk -F '[ ",ML]' '
    /stroke-/ {
      for (i = 1; i <= NF; i++) {
        if ($i == "stroke-width=" && $(i + 1) < 0.1) { print "a line is too thin"; exit 1 }
        if ($i == "stroke-dasharray=") { period = $(i + 1) + $(i + 2); dashes = 0 }
      }
    }
    /^M/ && period > 0 { dashes += sqrt(($4 - $2) ^ 2 + ($5 - $3) ^ 2) / period }
    dashes >= 1000000 { print "a path has too many dashes"; exit 1 }
  ' out/creases.svg
}

expect_printable square --twist 0 --repeats 560 --width 700
expect_printable truncated-trihexagonal -s 38 -t 19.1 --repeats 129 --width 700 --sheet square
