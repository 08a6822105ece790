// These read the lines' thickness and dashes back from the finished picture.
import ./crease_view { draw }
import ./design { Design }
import ./ink
import ./pictures { Element, crease_paths, elements, numbers, sheet_outline }
import ./samples { accepted_design, crowded_design, sample }
import ./sheet { Shape }
import ./tiling { Tiling }

// Thickness.

fn crease_thicknesses(page: [Element]) -> List<F64> {
  crease_paths(page).map(path => path.number("stroke-width"))
}

test "lines are 0.35 mm thick wherever the printed pattern has room" {
  (scale, turn, width) = each(
    (90.0, 30.0, 50),
    (36.0, 30.0, 150),
    (36.0, 30.0, 700),
    (9.0, 30.0, 450),   // This is dense at 180 mm.
    (36.0, 52.0, 450),  // This has narrow pleats at 180 mm.
  )

  page = elements(draw("", sample(:square, :square, scale: scale, turn: turn), width))
  expect crease_thicknesses(page) == [0.35, 0.35]
  expect sheet_outline(page).number("stroke-width") == 0.35
}

test "lines are finer in a dense pattern, and a dash and its gap take under 3 mm" {
  (scale, most) = each((90.0, 0.5), (5.0, 0.2))
  page = elements(draw("", sample(:square, :square, scale: scale)))
  for path in crease_paths(page) {
    expect 0.1 < path.number("stroke-width") < most

    if path.direction() == :valley {
      expect numbers(path.get("stroke-dasharray")).sum(length => length) < 3.0
    }
  }
}

// Each of these prints with a repeat every 5 mm.
test "patterns that print equally crowded have equally fine lines" {
  width = each(60, 180, 300)
  page = elements(draw("", sample(:square, :square, scale: 900.0 / F64(width)), width))
  expect crease_thicknesses(page).all(thickness => 0.13 < thickness < 0.14)
}

test "a dense pattern's lines are still thick enough to print" {
  design = Design { tiling: :square, shrink: 40.0, turn: 30.0, repeats: 90, shape: :square }
  expect crease_thicknesses(elements(draw("", design.pattern()))) == [0.1, 0.1]
}

fn expect_printable_lines(design: Design) {
  pattern = design.pattern()
  for thickness in crease_thicknesses(elements(draw("", pattern, design.width))) {
    for facet in pattern.facets {
      room = 2.0 * plane.depth(facet, plane.center(facet)) * F64(design.width) / 180.0
      expect 0.1 <= thickness < room
    }
  }
}

test "lines are at least 0.1 mm and leave bare paper in every facet, with a few repeats" (
  seed: u64,
) {
  expect_printable_lines(accepted_design(seed))
}

test "lines are at least 0.1 mm and leave bare paper in every facet, however crowded" (seed: u64) {
  set_time_limit(120s)
  expect_printable_lines(crowded_design(seed))
}

// Dashes.

// The last has valleys of 1.87 mm, which is just enough for a gap of 0.1 mm.
test "a design whose valleys all have gaps keeps the usual lines, dashes and outline" {
  (shrink, turn) = each((40.0, 30.0), (40.0, -50.0), (10.0, 0.0), (5.2, 0.0))
  design = Design { tiling: :square, shrink, turn, repeats: 5, shape: :square }
  page = elements(draw("", design.pattern()))
  expect crease_thicknesses(page) == [0.35, 0.35] and sheet_outline(page).get("fill") == "none"
  for path in page.filter(part => part.get("class") == "valley") {
    expect numbers(path.get("stroke-dasharray")) == [1.4, 1.05]
  }
}

// Forty of these valleys are 1 mm long, and the sheet's edge cuts twenty more to half of that.
test "a short valley is longer than a dash, its round cap and the line that it meets" {
  design = Design {
    tiling: :square,
    shrink: 10.0,
    turn: 0.0,
    repeats: 5,
    shape: :square,
    width: 50,
  }

  page = elements(draw("", design.pattern(), design.width))
  path = page.first_where(part => part.get("class") == "valley") else panic("no valleys")
  inked = numbers(path.get("stroke-dasharray"))[0] + path.number("stroke-width")
  whole = path.lines().filter(line => line.span().length() > 0.75)
  expect whole.size == 90 and whole.all(line => line.span().length() >= inked + 0.1)
}

fn unclear_valleys(design: Design) -> List<Segment> {
  pattern = design.pattern()
  ink.unclear_valleys(elements(draw("", pattern, design.width)), pattern, design.width)
}

test "every valley that isn't cut shows both its own ink and bare paper" (seed: u64) {
  set_time_limit(120s)
  expect unclear_valleys(accepted_design(seed)).size == 0
  expect unclear_valleys(crowded_design(seed)).size == 0
}

test "valleys of 0.5 mm, the shortest there are, still look dashed" {
  (shrink, repeats) = each((50.0, 50), (5.0, 5), (99.0, 1))
  design = Design { tiling: :square, shrink, turn: 0.0, repeats, shape: each(Shape.all), width: 50 }
  expect unclear_valleys(design).size == 0
}

// The first has valleys of 11.7 mm, just 0.09 mm inside the top and bottom edges.
test "the sheet's outline hides no valley that runs beside it" {
  (tiling, shrink, turn, repeats, shape, width) = each(
    (Tiling.square, 67.5, 0.0, 5, Shape.hexagon, 180),
    (Tiling.snub_hexagonal, 66.01590899189554, -21.835678043127036, 10, Shape.square, 56),
    (Tiling.snub_square, 45.0, 15.0, 12, Shape.hexagon, 61),  // Here it would only hide a dash.
  )

  expect unclear_valleys(Design { tiling, shrink, turn, repeats, shape, width }).size == 0
}
