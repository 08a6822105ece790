#!/usr/bin/env python3
# Prints the built program's crease patterns from a real viewer, at 100% with its default margins,
# and measures the PDFs. Only a viewer can tell what it does to fit a page on the paper.
import random
import re
import zlib

from chromium import MM_PER_INCH, Chromium, fold, skip_unless_installed

# Letter, Tabloid, and A4 to A0.
PAPERS = [(215.9, 279.4), (279.4, 431.8), (210, 297), (297, 420), (420, 594), (594, 841), (841, 1189)]


# Yields the color of each path that's stroked on the first page, and its subpaths. Those are lists
# of points, in millimeters from the paper's bottom left corner.
def strokes(pdf):
    number = re.search(rb"/Contents (\d+) 0 R", pdf)[1]
    start = re.search(rb"\n%s 0 obj.*?stream\n" % number, pdf, re.S).end()
    content = zlib.decompressobj().decompress(pdf[start:]).decode("latin-1")

    place, color, saved, path = (MM_PER_INCH / 72, MM_PER_INCH / 72, 0, 0), None, [], []
    for operands, operator in re.findall(r"((?:-?[\d.]+ )*)([A-Za-z*]+)\s", content):
        values = [float(word) for word in operands.split()]
        wide, tall, left, bottom = place
        if operator == "q":
            saved.append((place, color))
        elif operator == "Q":
            place, color = saved.pop()
        elif operator == "cm":
            a, b, c, d, x, y = values
            assert b == c == 0, "the page is turned"
            place = (wide * a, tall * d, left + wide * x, bottom + tall * y)
        elif operator == "RG":
            color = "#" + "".join(f"{round(255 * part):02x}" for part in values)
        elif operator == "m":
            path.append([values])
        elif operator == "l":
            path[-1].append(values)
        elif operator == "re":
            x, y, across, down = values
            path.append([(x, y), (x + across, y + down)])
        elif operator in ("S", "f", "f*", "n"):
            if operator == "S":
                yield color, [[(left + wide * x, bottom + tall * y) for x, y in part]
                              for part in path]
            path = []


# The page's own size, and each usual paper that holds it, either way up.
def papers_for(width):
    across, down = max(width, 180) + 16, max(width, 180) + 40
    papers = [(across, down)] + PAPERS + [paper[::-1] for paper in PAPERS]
    return [paper for paper in papers if paper[0] >= across and paper[1] >= down]


def check_size(browser, width, shape):
    browser.show(fold(f"square -w {width} --sheet {shape}") / "creases.svg")
    for paper in papers_for(width):
        pdf, case = browser.print_on(paper), f"a {shape} of {width} mm on {paper}"
        pages = len(re.findall(rb"/Type /Page\b", pdf))
        assert pages == 1, f"{case} takes {pages} pages"

        [[corners]] = [path for color, path in strokes(pdf) if color == "#222222"]
        xs, ys = zip(*corners)
        across, down = max(xs) - min(xs), max(ys) - min(ys)
        height = width if shape == "square" else width * 3 ** 0.5 / 2
        assert max(abs(across - width), abs(down - height)) <= 0.5, \
            f"{case} prints at {across:.1f} by {down:.1f}"
        assert all(0 < x < paper[0] and 0 < y < paper[1] for x, y in corners), f"{case} is cut off"


if __name__ == "__main__":
    skip_unless_installed()
    with Chromium() as browser:
        # The pages for 194 and 281 mm are exactly as wide as A4 and A3.
        for width in [150, 180, 280, 50, 181, 194, 281, 700]:
            check_size(browser, width, "square")

        rng = random.Random(1)
        for _ in range(8):
            check_size(browser, rng.randint(50, 700), rng.choice(["square", "hexagon"]))
