import vectors { vec2 }
import ./folding
import ./pattern { Pattern }
import ./samples { accepted_design, sample, single_twist }

fn counts_of(layers: [Polygon]) -> List<Int> { counts(layers, Bounds.around(layers.join([]))) }

fn folded_counts(pattern: Pattern) -> List<Int> {
  counts_of(folding.fold(pattern).map(piece => piece.folded))
}

fn square_at(x: F64) -> Polygon {
  [vec2(x, 0.0), vec2(x + 2.0, 0.0), vec2(x + 2.0, 2.0), vec2(x, 2.0)]
}

test "layers add up where they overlap, face up or face down, and not where they touch" {
  expect counts_of([square_at(0.0), square_at(1.0).reversed()]) == [1, 2]
  expect counts_of([square_at(2.0), square_at(0.0)]) == [1]
  expect counts_of([square_at(0.0), square_at(0.0)]) == [2]
}

test "a pleat has three layers, and two that cross have nine" {
  expect folded_counts(sample(:square, :square, shrink: 20.0, turn: 0.0)) == [1, 3, 9]
}

test "a grid of equal squares folds into a single stack" {
  // There are 5 whole facets and 2 halves across, and the halves make up one more layer.
  expect folded_counts(sample(:square, :square, scale: 60.0, shrink: 50.0, turn: 0.0)) == [36]
}

test "the counts are those found by trying a grid of points" {
  layers = folding.fold(single_twist()).map(piece => piece.folded)
  var seen = Set<Int>()
  for row in -45..45 {
    for column in -45..45 {
      point = vec2(2.0 * F64(column) + 0.123, 2.0 * F64(row) + 0.456)
      seen.add(
        layers.count(
          layer => max(plane.depth(layer, point), plane.depth(layer.reversed(), point)) > 0.0
        )
      )
    }
  }

  expect [0] + counts_of(layers) == seen.keys().sorted()
}

// The lines are at most 0.13 mm apart, so they can't miss a spot that's this far from every edge.
const clearance = 0.15

test "no thickness that covers more than a speck is missed, in any design" (seed: u64) {
  layers = folding.fold(accepted_design(seed).pattern()).map(piece => piece.folded)
  found = counts_of(layers)
  solid = layers.filter(layer => plane.area(layer).abs() > 1e-9)
  for layer in solid.first_items(20) {
    point = plane.center(layer)
    depths =
      solid.map(other => max(plane.depth(other, point), plane.depth(other.reversed(), point)))
    if depths.all(depth => depth.abs() > clearance) {
      expect found.has(depths.count(depth => depth > 0.0))
    }
  }
}
