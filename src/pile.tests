import vectors { vec2 }
import ./samples { sample_layout }
import ./sheet { Shape }
import ./twist { Shrink }

fn line(from_x: F64, from_y: F64, to_x: F64, to_y: F64) -> Segment {
  Segment { from: vec2(from_x, from_y), to: vec2(to_x, to_y) }
}

fn box(left: F64, bottom: F64, right: F64, top: F64) -> Polygon {
  [vec2(left, bottom), vec2(right, bottom), vec2(right, top), vec2(left, top)]
}

fn loose(facets: [Polygon]) -> Pile {
  layers = facets.map(facet => Layer(facet, Shape.square.outline()))
  overlaps = find_overlaps(layers)
  Pile { layers, folds: [], overlaps }
}

test "layers overlap if they're 0.001 mm into each other, either way up, and not if they touch" {
  (left, overlap) = each((0.999, true), (1.0, false), (1.001, false))
  second = box(left, 0.0, 2.0, 1.0)
  pile =
    loose([box(0.0, 0.0, 1.0, 1.0), if each(true, false) { second } else { second.reversed() }])
  expect pile.overlaps[0].has(1) == overlap and pile.overlaps[1].has(0) == overlap
}

test "what hangs over the sheet's edge overlaps nothing" {
  pile = loose([box(80.0, 0.0, 99.0, 1.0), box(90.0, 0.0, 99.0, 1.0), box(89.0, 0.0, 99.0, 1.0)])
  expect pile.overlaps.map(others => others.list()) == [[2], [], [0]]
}

test "three layers can overlap in pairs without sharing a spot" {
  slanted: Polygon = [vec2(9.0, 0.0), vec2(10.0, 0.0), vec2(0.0, 10.0), vec2(0.0, 9.0)]
  pile =
    loose([box(0.0, 0.0, 10.0, 1.0), box(0.0, 0.0, 1.0, 10.0), slanted, box(0.0, 0.0, 2.0, 2.0)])
  expect pile.overlaps[2].list() == [0, 1] and pile.overlaps[0].has(1)
  expect not pile.share_a_spot(0, 1, 2) and pile.share_a_spot(0, 1, 3)
}

test "a layer spans a fold that enters it, and not one that runs along its edge or ends there" {
  (crease, spans) = each(
    (line(-1.0, 0.5, 2.0, 0.5), true),
    (line(0.001, 0.5, -1.0, 0.5), true),
    (line(0.0, 0.5, -1.0, 0.5), false),
    (line(0.0, -1.0, 0.0, 2.0), false),
    (line(-1.0, 0.5, 0.5, 2.0), false),
  )

  fold = Seam { line: crease, unknown: 0, pleat: 1, polygon: 2 }
  expect loose([box(0.0, 0.0, 1.0, 1.0)]).spans(0, fold) == spans
}

test "folds run together only where they share some of a line" {
  (other, together) = each(
    (line(5.0, 0.0, 0.5, 1e-12), true),
    (line(0.999, 0.0, 5.0, 0.0), true),
    (line(1.0, 0.0, 5.0, 0.0), false),
    (line(0.0, 0.001, 1.0, 0.001), false),
    (line(0.5, -1.0, 0.5, 1.0), false),
  )

  unit = line(0.0, 0.0, 1.0, 0.0)
  expect run_together(unit, other) == together and run_together(other, unit) == together
}

// One whole tile, with half of a pleat on each side and a quarter of a hub at each corner.
fn one_square(shrink: Shrink) -> Pile {
  Pile(sample_layout(:square, 180.0, shrink, 0.0).patch(Shape.square.outline()))
}

test "narrow flaps only meet at the corners, and wide ones all meet in the middle" {
  expect one_square(10.0).overlaps.map(others => others.count()).sorted()
    == [3, 3, 3, 3, 5, 5, 5, 5, 8]
  expect one_square(60.0).overlaps.map(others => others.count()) == List.filled(9, 8)
}
