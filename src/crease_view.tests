import ./design { Design, caution }
import ./inspection
import ./pattern { Crease }
import ./pictures { Element, elements }
import ./plane { Point, Segment }
import ./samples { accepted_design, sample }
import ./sheet { Shape }
import ./tiling { Tiling }

test "the picture has every crease, in its place and its color" {
  pattern = sample(:snub_hexagonal, :hexagon)
  drawn = pictures.creases(elements(draw("", pattern)))
  expect drawn.size == pattern.creases.size
  expect pattern.creases.all(crease => drawn.any(other => {
    other.direction == crease.direction
      and (other.line.from - crease.line.from).length() < 1e-6
      and (other.line.to - crease.line.to).length() < 1e-6
  }))
}

test "the creases still pass the local tests as they're written" {
  pattern = sample(each(Tiling.all), :square, turn: each(30.0, -40.0))
  expect inspection.passes(Pattern {
    ..pattern,
    creases: pictures.creases(elements(draw("", pattern))),
  })
}

expect draw("", samples.single_twist()).contains(caution)

test "the legend names each kind of line, just to the right of it" {
  legend = elements(draw("", samples.single_twist())).filter(part => part.is_legend)
  words = legend.filter(part => part.name == "text")
  expect words.map(word => word.text) == ["mountain", "valley"]

  keys = legend.filter(part => part.name == "path")
  for word in words {
    [key] = keys.filter(key => (key.lines()[0].to - word.position()).length() < 4.0)
      else panic("a word needs one line beside it")
    expect key.direction().name == word.text
  }
}

test "the sheet is drawn 180 mm wide, and a hexagon is measured from corner to corner" {
  (shape, sides, side) = each((Shape.square, 4, 180.0), (Shape.hexagon, 6, 90.0))
  [outline] = elements(draw("", sample(:square, shape))).filter(part => part.name == "polygon")
    else panic("a sheet needs one outline")
  expect outline.get("fill") == "none" and outline.color("stroke").brightness() < 0.5
  expect outline.number("stroke-width") > 0.1

  corners = outline.corners()
  expect corners.size == sides
  expect plane.sides(corners).all(edge => (edge.span().length() - side).abs() < 1e-5)
  expect corners.map(corner => corner.x).min() == -90.0
  expect corners.map(corner => corner.x).max() == 90.0
}

test "lines can be printed, and are finer in a dense pattern" {
  (scale, most) = each((90.0, 0.5), (5.0, 0.2))
  page = elements(draw("", sample(:square, :square, scale: scale)))
  for path in page.filter(part => part.name == "path" and not part.is_legend) {
    expect 0.1 < path.number("stroke-width") < most

    // Even a short valley has room for a dash and a gap.
    if path.direction() == :valley {
      expect pictures.numbers(path.get("stroke-dasharray")).sum(length => length) < 3.0
    }
  }
}

fn covers(line: Segment, width: F64, point: Point) -> Bool {
  0.0 <= (point - line.from).dot(line.span()) <= line.span().length_squared()
    and line.offset(point).abs() < width / 2.0
}

// How many creases have their middles painted over by a solid line. A dashed one hides nothing,
// since what's under it shows in its gaps.
fn hidden_creases(page: [Element]) -> Int {
  var painted = List<Segment>(), hidden = 0
  for path in page.filter(part => part.name == "path" and not part.is_legend) {
    (drawn, width) = (path.lines(), path.number("stroke-width"))
    if path.get("stroke-dasharray") == "none" {
      hidden += painted.count(under => drawn.any(line => covers(line, width, under.middle())))
    }

    painted.extend(drawn)
  }

  hidden
}

test "the valleys of the sharpest suggested twist can be seen" {
  expect hidden_creases(elements(draw("", sample(:square, :square, scale: 36.0, turn: 51.0)))) == 0
}

// The sheet's edge cuts some of these valleys to 0.25 mm, so a mountain's ink reaches their
// middles.
test "a short valley is painted on top of the mountain that it meets" {
  design = Design { tiling: :square, shrink: 0.28, turn: 0.0, repeats: 1, shape: :square }
  expect hidden_creases(elements(draw("", design.pattern()))) == 0
}

test "no crease is hidden, and every facet keeps some bare paper" (seed: u64) {
  pattern = accepted_design(seed).pattern()
  page = elements(draw("", pattern))
  expect hidden_creases(page) == 0

  for path in page.filter(part => part.name == "path" and not part.is_legend) {
    for facet in pattern.facets {
      room = 2.0 * plane.depth(facet, plane.center(facet))
      expect path.number("stroke-width") < room
    }
  }
}
