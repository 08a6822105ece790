import ./model
import ./samples { first_directions, sample, sample_layout, single_twist }
import ./sheet { Shape }
import ./tiling { Tiling }

test "a single square twist has twelve creases and nine facets" {
  expect single_twist().creases.size == 12
  expect single_twist().facets.size == 9
}

test "the facets all face up, and add up to the sheet" {
  pattern =
    sample(each(Tiling.all), each(Shape.all), scale: each(15.0, 200.0), turn: each(30.0, -50.0))
  expect pattern.facets.all(facet => plane.area(facet) > 0.0)

  covered = pattern.facets.sum(facet => plane.area(plane.clip(facet, pattern.sheet)))
  expect (covered - plane.area(pattern.sheet)).abs() < 1e-6
}

fn perimeter(polygon: [Point]) -> F64 { plane.sides(polygon).sum(side => side.span().length()) }

test "every border between facets is a crease, once" {
  pattern = sample(each(Tiling.all), each(Shape.all))
  borders = pattern.facets.sum(facet => perimeter(plane.clip(facet, pattern.sheet)))
  creased = pattern.creases.sum(crease => crease.line.span().length())
  expect (borders - perimeter(pattern.sheet) - 2.0 * creased).abs() < 1e-6
}

test "no two creases cross, even just short of the limit" {
  lines =
    sample(each(Tiling.all), :square, turn: each(53.1, -53.1)).creases.map(crease => crease.line)
  expect not model.any_two_cross(lines)
}

test "a patch has a seam for each of the pattern's creases, between the facets beside it" {
  (scale, turn) = each((45.0, 30.0), (60.0, -45.0))
  layout = sample_layout(each(Tiling.all), scale, 40.0, turn)
  directions = first_directions(layout)
  sheet = Shape.square.outline()
  (pattern, patch) = (layout.pattern(directions, sheet), layout.patch(sheet))

  expect patch.seams.size == pattern.creases.size
  for seam in patch.seams {
    own = directions[seam.unknown / 2]
    direction = if seam.unknown % 2 == 0 { own.side } else { own.end }
    expect pattern.creases.any(crease => crease.line == seam.line and crease.direction == direction)
    expect patch.facets[seam.pleat].size == 4 and seam.pleat != seam.polygon
    for facet in [seam.pleat, seam.polygon] {
      expect plane.depth(patch.facets[facet], seam.line.middle()).abs() < 1e-9
    }
  }
}
