#!/usr/bin/env python3
# Shows the built program's backlit views in a real viewer, and compares the pixels with the number
# of layers at each spot. Only a viewer can tell what the style sheet and the blending really do.
from collections import defaultdict
from xml.etree import ElementTree

from chromium import PIXELS_PER_MM, Chromium, fold, skip_unless_installed

SVG = "{http://www.w3.org/2000/svg}"


# How far inside a convex polygon the point is, whichever way the corners run.
def depth(corners, x, y):
    offsets = [((bx - ax) * (y - ay) - (by - ay) * (x - ax)) / length
               for (ax, ay), (bx, by) in zip(corners, corners[1:] + corners[:1])
               if (length := ((bx - ax) ** 2 + (by - ay) ** 2) ** 0.5) > 0]
    return max(min(offsets), -max(offsets)) if offsets else -180


def check(browser, options):
    picture = fold(options) / "backlit.svg"
    page = ElementTree.parse(picture).getroot()
    left, top = map(float, page.get("viewBox").split()[:2])
    browser.show(picture)
    rows = browser.screenshot()

    def color_at(x, y):
        column = int((x - left) * PIXELS_PER_MM)
        return tuple(rows[int((y - top) * PIXELS_PER_MM)][3 * column:3 * column + 3])

    layers = [[tuple(map(float, point.split(","))) for point in layer.get("points").split()]
              for layer in page.iter(SVG + "polygon")]
    colors = defaultdict(set)
    for y in range(-89, 90, 3):
        for x in range(-89, 90, 3):
            depths = [depth(layer, x, y) for layer in layers]
            # A pixel on an edge is a mix of two shades.
            if all(abs(each) > 0.5 for each in depths):
                colors[sum(each > 0 for each in depths)].add(color_at(x, y))

    colors.pop(0, None)
    assert len(colors) >= 4, f"too few thicknesses were seen: {colors}"

    legend = page.find(f".//{SVG}g[@transform]")
    shift_x, shift_y = map(float, legend.get("transform")[len("translate("):-1].split())
    for stack, label in zip(legend.findall(SVG + "g[@class]"), legend.findall(SVG + "text")[1:]):
        x, y = float(stack[0].get("x")), float(stack[0].get("y"))
        colors[int(label.text)].add(color_at(shift_x + x + 2.5, shift_y + y + 2.5))

    assert all(len(seen) == 1 for seen in colors.values()), f"a count has two shades: {colors}"
    shades = [colors[count].pop() for count in sorted(colors)]
    for thinner, thicker in zip(shades, shades[1:]):
        assert thicker != thinner and all(b <= a for a, b in zip(thinner, thicker)), shades


if __name__ == "__main__":
    skip_unless_installed()
    with Chromium() as browser:
        check(browser, "trihexagonal -s 40 -t 30 -r 2")
        check(browser, "square -s 45 -t -8 -r 3")
