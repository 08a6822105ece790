#!/usr/bin/env python3
# Shows a sheet of over a million valleys in Chromium, and looks for gaps in those near one corner.
# It takes about a minute. Run it in an empty folder, with the built program's path in PROGRAM.
import re
import sys
from pathlib import Path

sys.path.append(str(Path(__file__).resolve().parents[1] / "test"))
from chromium import PIXELS_PER_MM, Chromium, fold

# The part of the page that's looked at, in pixels, and where the page begins, in millimeters.
CLIP = {"x": 30, "y": 30, "width": 40, "height": 40, "scale": 12}
PAGE_CORNER = -358

picture = fold("square -t 0 -r 560 -w 700") / "creases.svg"
with Chromium() as browser:
    browser.show(picture)
    rows = browser.screenshot(clip=CLIP)


def is_bare(x, y):
    column = int(((x - PAGE_CORNER) * PIXELS_PER_MM - CLIP["x"]) * CLIP["scale"])
    row = int(((y - PAGE_CORNER) * PIXELS_PER_MM - CLIP["y"]) * CLIP["scale"])
    return min(rows[row][3 * column:3 * column + 3]) == 255


def has_gap(ax, ay, bx, by):
    return any(is_bare(ax + (bx - ax) * i / 20, ay + (by - ay) * i / 20) for i in range(20))


paths = "".join(re.findall(r'class="valley"[^>]* d="([^"]*)"', picture.read_text()))
valleys = (list(map(float, ends)) for ends in re.findall(r"M(\S+),(\S+)L(\S+),([-\d.]+)", paths))
seen = [valley for valley in valleys if all(-350 < at < -340 for at in valley)]
solid = [valley for valley in seen if not has_gap(*valley)]
assert len(seen) > 200 and not solid, f"{len(solid)} of {len(seen)} valleys are solid"
