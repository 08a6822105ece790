#!/usr/bin/env python3
# Shows the built program's backlit views in a real viewer, and compares the pixels with the number
# of layers at each spot. Only a viewer can tell what the style sheet and the blending really do.
import os
import shutil
import struct
import subprocess
import sys
import zlib
from collections import defaultdict
from pathlib import Path
from xml.etree import ElementTree

SVG = "{http://www.w3.org/2000/svg}"
PIXELS_PER_MM = 96 / 25.4


def screenshot(picture):
    here = Path.cwd()
    subprocess.run(
        ["chromium", "--headless", "--no-sandbox", "--disable-gpu", "--hide-scrollbars",
         "--disable-background-networking", "--force-color-profile=srgb", "--window-size=760,1000",
         f"--user-data-dir={here / 'profile'}", f"--screenshot={picture}.png", picture.as_uri()],
        env={**os.environ, "HOME": str(here)}, check=True, capture_output=True, timeout=120)
    return read_png(Path(f"{picture}.png").read_bytes())


def predicted(kind, left, up, corner):
    if kind == 4:
        return min((left, up, corner), key=lambda near: abs(left + up - corner - near))
    return (0, left, up, (left + up) // 2)[kind]


# Returns a row of red, green and blue bytes for each line of pixels.
def read_png(data):
    width, height, depth, color_type = struct.unpack(">IIBB", data[16:26])
    assert (depth, color_type) == (8, 2), "the screenshot isn't plain RGB"
    packed, at = b"", 8
    while at < len(data):
        size, name = struct.unpack(">I4s", data[at:at + 8])
        if name == b"IDAT":
            packed += data[at + 8:at + 8 + size]
        at += size + 12

    raw, stride = zlib.decompress(packed), 3 * width + 1
    rows, above = [], bytes(stride + 2)
    for y in range(height):
        kind, row = raw[y * stride], bytearray(3) + raw[y * stride + 1:(y + 1) * stride]
        for i in range(3, len(row)):
            row[i] = (row[i] + predicted(kind, row[i - 3], above[i], above[i - 3])) % 256
        rows.append(row[3:])
        above = row
    return rows


# How far inside a convex polygon the point is, whichever way the corners run.
def depth(corners, x, y):
    offsets = [((bx - ax) * (y - ay) - (by - ay) * (x - ax)) / length
               for (ax, ay), (bx, by) in zip(corners, corners[1:] + corners[:1])
               if (length := ((bx - ax) ** 2 + (by - ay) ** 2) ** 0.5) > 0]
    return max(min(offsets), -max(offsets)) if offsets else -180


def check(options):
    subprocess.run([os.environ["PROGRAM"], "fold", *options.split(), "-o", "out"], check=True)
    picture = Path("out/backlit.svg").resolve()
    page = ElementTree.parse(picture).getroot()
    left, top = map(float, page.get("viewBox").split()[:2])
    rows = screenshot(picture)

    def color_at(x, y):
        column = int((x - left) * PIXELS_PER_MM)
        return tuple(rows[int((y - top) * PIXELS_PER_MM)][3 * column:3 * column + 3])

    layers = [[tuple(map(float, point.split(","))) for point in layer.get("points").split()]
              for layer in page.iter(SVG + "polygon")]
    colors = defaultdict(set)
    for y in range(-89, 90, 3):
        for x in range(-89, 90, 3):
            depths = [depth(layer, x, y) for layer in layers]
            # A pixel on an edge is a mix of two shades.
            if all(abs(each) > 0.5 for each in depths):
                colors[sum(each > 0 for each in depths)].add(color_at(x, y))

    colors.pop(0, None)
    assert len(colors) >= 4, f"too few thicknesses were seen: {colors}"

    legend = page.find(f".//{SVG}g[@transform]")
    shift_x, shift_y = map(float, legend.get("transform")[len("translate("):-1].split())
    for stack, label in zip(legend.findall(SVG + "g[@class]"), legend.findall(SVG + "text")[1:]):
        x, y = float(stack[0].get("x")), float(stack[0].get("y"))
        colors[int(label.text)].add(color_at(shift_x + x + 2.5, shift_y + y + 2.5))

    assert all(len(seen) == 1 for seen in colors.values()), f"a count has two shades: {colors}"
    shades = [colors[count].pop() for count in sorted(colors)]
    for thinner, thicker in zip(shades, shades[1:]):
        assert thicker != thinner and all(b <= a for a, b in zip(thinner, thicker)), shades


if __name__ == "__main__":
    if not shutil.which("chromium"):
        Path(os.environ["SKIP_FILE"]).write_text("Chromium isn't installed")
        sys.exit(0)

    check("trihexagonal -s 40 -t 30 -r 2")
    check("square -s 45 -t -8 -r 3")
