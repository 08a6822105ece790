import ./folding
import ./plane

const usual = Design { tiling: :hexagon, shrink: 40.0, turn: 30.0, repeats: 2, shape: :square }

test "each kind of refusal" {
  expect Design { ..usual, turn: 54.0 }.pattern() fails :creases_cross
  expect Design { ..usual, turn: 5.0 }.pattern() fails :no_directions
  expect Design { ..usual, turn: 53.13 }.pattern() fails :creases_merge
}

test "extreme numbers are refused before any work is done" {
  expect Design {
    ..usual,
    turn: 0.0,
    shrink: each(1e-300, 99.999999),
  }.pattern() fails :creases_merge

  expect Design { ..usual, repeats: Int.max_value() }.pattern() fails :creases_merge
}

test "a square sheet has as many twists across as were asked for" {
  repeats = each(1..=4)
  pattern = Design { ..usual, tiling: :square, shrink: 90.0, turn: 0.0, repeats }.pattern()
  expect pattern.facets.size == (2 * repeats + 1).pow(2)
}

// Round numbers often put vertices and creases exactly on the sheet's edge.
type Fives = Int where 1 <= it <= 19
type Fifteens = Int where -5 <= it <= 5
type FewRepeats = Int where 1 <= it <= 4

test "whatever isn't refused folds into one whole sheet" (
  tiling: Tiling,
  shape: Shape,
  fives: Fives,
  fifteens: Fifteens,
  repeats: FewRepeats,
) {
  design = Design { tiling, shape, shrink: F64(5 * fives), turn: F64(15 * fifteens), repeats }
  pattern = design.pattern() catch refusal {
    expect (refusal == :creases_cross)
      == (design.turn.abs() > twist.crossing_limit(design.shrink) - 1e-9)
    return
  }

  paper = folding.fold(pattern).sum(piece => plane.area(piece.folded).abs())
  expect (paper - plane.area(pattern.sheet)).abs() < 1e-6
}

test "the twists that are suggested are just those that work, either way" {
  design = Design { ..usual, tiling: each(Tiling.all), shrink: 10.0 }
  (least, most) = design.working_turns() else panic("nothing works")
  for degrees in -90..=90 {
    turned = Design { ..design, turn: F64(degrees) }
    expect turned.is_accepted() == (least <= degrees.abs() <= most)
  }
}
