import vectors { vec2 }
import ./design { Design, Refusal, caution }
import ./inspection
import ./model
import ./pattern { Crease }
import ./pictures { Element, crease_paths, elements, is_same_line, sheet_outline, view_box }
import ./plane { Bounds, Point, Segment }
import ./samples { accepted_design, any_design, sample }
import ./sheet { Shape }
import ./tiling { Tiling }

// Where the creases are.

test "the picture has every crease, in its place and its color" {
  pattern = sample(:snub_hexagonal, :hexagon)
  drawn = pictures.creases(elements(draw("", pattern)))
  expect drawn.size == pattern.creases.size
  expect pattern.creases.all(crease => drawn.any(other => {
    other.direction == crease.direction
      and (other.line.from - crease.line.from).length() < 1e-6
      and (other.line.to - crease.line.to).length() < 1e-6
  }))
}

test "the creases pass the local tests as they're written in the picture" {
  pattern = sample(each(Tiling.all), :square, turn: each(30.0, -40.0))
  expect inspection.passes(Pattern {
    ..pattern,
    creases: pictures.creases(elements(draw("", pattern))),
  })
}

fn Design.drawn_lines(self) -> List<Segment> {
  pictures.creases(elements(draw("", @pattern(), @width))).map(crease => crease.line)
}

test "the drawn creases are those of the tiling, shrunk and turned as was asked" (seed: u64) {
  design = accepted_design(seed)
  drawn = design.drawn_lines()
  wanted = model.creases(design)
  expect drawn.all(line => wanted.any(other => is_same_line(line, other)))

  sheet = model.printed_sheet(design)
  for line in wanted.filter(line => plane.depth(sheet, line.middle()) > 1e-4) {
    expect drawn.count(other => is_same_line(line, other)) == 1
  }
}

// The middle tile is 36 mm wide. Turned clockwise, its top left corner rises toward the top middle.
test "a negative twist turns the tiles clockwise" {
  design = Design { tiling: :square, shrink: 80.0, turn: -30.0, repeats: 1, shape: :square }
  expect draw("", design.pattern()).contains("M-6.588457,-24.588457L")
}

test "no two drawn creases cross, in any design that the program accepts" (seed: u64) {
  lines = any_design(seed).drawn_lines() catch Refusal(_) { return }
  expect not model.any_two_cross(lines)
}

// This measures the picture with no help from src/inspection.stet.
test "every drawn vertex passes both of the spec's tests" (seed: u64) {
  design = accepted_design(seed)
  creases = pictures.creases(elements(draw("", design.pattern(), design.width)))
  ends = creases.flat_map(
    crease => [
      crease,
      Crease { ..crease, line: Segment { from: crease.line.to, to: crease.line.from } },
    ][..]
  )

  sheet = model.printed_sheet(design)
  inside = ends.filter(end => plane.depth(sheet, end.line.from) > 1e-4)
  for _, rays in inside.group_by(end => plane.key(end.line.from)) {
    expect rays.size == 4 and rays.count(ray => ray.direction == :mountain) is 1 | 3

    // Coordinates have six places, so a short crease's heading is less exact.
    rounding = rays.sum(ray => (1.5e-6 / ray.line.span().length()).to_degrees())
    headings = rays.map(ray => plane.heading(ray.line.span())).sorted_by(heading => heading)
    expect (headings[1] - headings[0] + headings[3] - headings[2] - 180.0).abs() < rounding
  }
}

test "valleys with too many dashes for one path are all drawn, in several" {
  pattern = sample(:square, :square)
  printout = Printout(pattern, 180)
  whole: Html = "{creases(printout, :valley)}"
  split: Html = "{creases(printout, :valley, most_dashes: 100.0)}"
  paths = elements(split.text())
  expect pictures.creases(paths) == pictures.creases(elements(whole.text()))

  // A path ends with the valley that fills it, and none of these has ten dashes.
  counts = paths.map(path => path.lines().sum(line => line.span().length()) / 2.45)
  expect counts.size > 1 and counts.all(count => count < 110.0)
  expect counts[..counts.size - 1].all(count => count >= 100.0)
}

// Which creases are on top.

fn covers(line: Segment, width: F64, point: Point) -> Bool {
  0.0 <= (point - line.from).dot(line.span()) <= line.span().length_squared()
    and line.offset(point).abs() < width / 2.0
}

// How many creases have their middles painted over by a solid line. A dashed one hides nothing,
// since what's under it shows in its gaps.
fn hidden_creases(page: [Element]) -> Int {
  var painted = List<Segment>(), hidden = 0
  for path in crease_paths(page) {
    (drawn, width) = (path.lines(), path.number("stroke-width"))
    if path.get("stroke-dasharray") == "none" {
      hidden += painted.count(under => drawn.any(line => covers(line, width, under.middle())))
    }

    painted.extend(drawn)
  }

  hidden
}

test "the valleys of the sharpest suggested twist can be seen" {
  expect hidden_creases(elements(draw("", sample(:square, :square, scale: 36.0, turn: 51.0)))) == 0
}

// The sheet's edge cuts some of these valleys to 0.25 mm, so a mountain's ink reaches their
// middles.
test "a short valley is painted on top of the mountain that it meets" {
  design = Design { tiling: :square, shrink: 0.28, turn: 0.0, repeats: 1, shape: :square }
  expect hidden_creases(elements(draw("", design.pattern()))) == 0
}

test "no crease is hidden under a solid line, in any design" (seed: u64) {
  design = accepted_design(seed)
  expect hidden_creases(elements(draw("", design.pattern(), design.width))) == 0
}

// The page.

expect draw("", samples.single_twist()).contains(caution)

test "the legend names each kind of line, just to the right of it" {
  legend = elements(draw("", samples.single_twist())).filter(part => part.is_legend)
  words = legend.filter(part => part.name == "text")
  expect words.map(word => word.text) == ["mountain", "valley"]

  keys = legend.filter(part => part.name == "path")
  for word in words {
    [key] = keys.filter(key => (key.lines()[0].to - word.position()).length() < 4.0)
      else panic("a word needs one line beside it")
    expect key.direction().name == word.text
  }
}

test "the sheet is drawn 180 mm wide, and a hexagon is measured from corner to corner" {
  (shape, sides, side) = each((Shape.square, 4, 180.0), (Shape.hexagon, 6, 90.0))
  outline = sheet_outline(elements(draw("", sample(:square, shape))))
  expect outline.get("fill") == "none" and outline.color("stroke").brightness() < 0.5
  expect outline.number("stroke-width") > 0.1

  corners = outline.corners()
  expect corners.size == sides
  expect plane.sides(corners).all(edge => (edge.span().length() - side).abs() < 1e-5)
  expect corners.map(corner => corner.x).min() == -90.0
  expect corners.map(corner => corner.x).max() == 90.0
}

test "at every width, the sheet prints that wide, on the page and clear of the words" {
  pattern = sample(:square, each(Shape.all), scale: 90.0)
  for width in 50..=700 {
    page = elements(draw("A title", pattern, width))
    view = view_box(page)
    expect page[0].get("width") == "{view.width}mm" and page[0].get("height") == "{view.height}mm"

    corners = sheet_outline(page).corners()
    expect Bounds.around(corners).extent().x == F64(width)

    // A millimeter is more than enough for the thickness of the lines.
    ends = pictures.creases(page).flat_map(crease => [crease.line.from, crease.line.to][..])
    drawn = Bounds.around(corners + ends)
    expect view.left + 1.0 < drawn.low.x and drawn.high.x < view.left + view.width - 1.0
    expect view.top + 1.0 < -drawn.high.y

    words = page.filter(part => part.name == "text")
    expect words.map(word => word.text) == ["A title", "mountain", "valley", caution]
    for word in words {
      expect 1.0 - drawn.low.y + word.number("font-size")
        < -word.position().y
        < view.top + view.height
    }
  }
}

test "only a sheet over 180 mm gets a larger page" {
  (width, view) = each(
    (50, "-98 -98 196 220"),
    (179, "-98 -98 196 220"),
    (180, "-98 -98 196 220"),
    (181, "-98.5 -98.5 197 221"),
    (450, "-233 -233 466 490"),
    (700, "-358 -358 716 740"),
  )

  page = elements(draw("", sample(:square, each(Shape.all)), width))
  expect page[0].get("viewBox") == view
  expect Bounds.around(sheet_outline(page).corners()).center() == plane.origin

  background = page.first_where(part => part.name == "rect") else panic("no background")
  expect background.frame() == view_box(page)
}

// The size of each word and each of the legend's lines, and its place from the page's bottom left.
fn caption(width: Width) -> List<(Text, Text, Point)> {
  page = elements(draw("A title", samples.single_twist(), width))
  view = view_box(page)
  bottom_left = vec2(view.left, -view.top - view.height)
  page.filter(part => part.name == "text" or part.is_legend).map(part => {
    (part.get("font-size"), part.get("stroke-width"), part.position() - bottom_left)
  })
}

test "the words keep their size, and their corner of the page" {
  expect caption(each(50, 150, 181, 450, 700)) == caption(180)
}
