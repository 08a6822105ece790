import ./pattern { Crease }
import ./samples { sample }
import ./sheet { Shape }
import ./tiling { Tiling }

// A sheet with one vertex. `letters` has an M or a V for each heading.
fn star(headings: [Int], letters: Str) -> Pattern {
  creases = List.filled_by(headings.size, i => Crease {
    line: plane.Segment { from: plane.origin, to: plane.polar(200.0, F64(headings[i])) },
    direction: if letters[i] == 'M' { :mountain } else { :valley },
  })

  Pattern { ..samples.single_twist(), creases, facets: [] }
}

test "a vertex that folds flat passes" { expect passes(star([0, 30, 120, 270], "VMMM")) }

test "each test can fail a vertex by itself" {
  expect not passes(star([0, 30, 120, 270], "VMMV"))  // There are two of each.
  expect not passes(star([0, 90, 180, 270], "MMMM"))
  expect not passes(star([0, 30, 121, 270], "VMMM"))  // The sums are 179 and 181.
  expect not passes(star([0, 30, 120, 270], "MMVM"))  // The smallest angle is jammed.
  expect not passes(star([0], "M"))  // The crease stops in the middle of the sheet.
}

test "every tiling's pattern passes, turned either way" {
  pattern = sample(each(Tiling.all), each(Shape.all), turn: each(30.0, -30.0))
  expect interior_vertices(pattern).size > 20
  expect passes(pattern)
}

test "wide pleats pass where the search accepts them" {
  tiling = each(Tiling.square, Tiling.truncated_square, Tiling.truncated_trihexagonal)
  expect passes(sample(tiling, :square, turn: each(0.0, 5.0, -15.0, 25.0)))
}

test "a pattern fails if any one crease is reversed" {
  var pattern = samples.single_twist()
  edit crease = pattern.creases[each(0..12)]
  crease.direction = crease.direction.opposite()
  expect not passes(pattern)
}

test "sums that differ by a thousandth of a degree fail, whichever is larger" {
  var pattern = star([0, 30, 120, 270], "VMMM")
  pattern.creases[2].line.to = plane.polar(200.0, 120.0 + each(0.0005, -0.0005))
  expect not passes(pattern)
}

test "a vertex is measured however near the edge it is, unless it's on it" {
  (x, is_measured) = each((89.99999, true), (90.0, false))
  var pattern = star([0], "M")
  pattern.creases[0].line.from.x = x
  expect passes(pattern) == not is_measured
}
