import random
import ./folding
import ./model
import ./plane
import ./samples { accepted_design, any_design, first_directions, refusal_of }
import ./stack_model

const usual = Design { tiling: :hexagon, shrink: 40.0, turn: 30.0, repeats: 2, shape: :square }
const blank = Design { tiling: :triangle, shrink: 90.0, turn: 45.0, repeats: 1, shape: :hexagon }

// Refusals.

test "a design can be refused for each of the five reasons" {
  expect Design { ..usual, turn: 54.0 }.pattern() fails :creases_cross
  expect Design { ..usual, turn: 5.0 }.pattern() fails :no_directions
  expect Design { ..usual, turn: 53.13 }.pattern() fails :narrow_pleats
  expect Design { ..usual, tiling: :truncated_square, turn: 17.0 }.pattern() fails :layers_collide
  expect blank.pattern() fails :no_creases
}

test "a design is refused just when the plain model says, and for its reason" (seed: u64) {
  set_time_limit(120s)
  design = any_design(seed)
  expect refusal_of(design) == stack_model.refusal(design)
}

// With no twist, the square grid's pleats are as wide as what a tile of 180 mm loses or keeps.
test "a pleat can be as narrow as 0.5 mm" {
  grid = Design { ..usual, tiling: :square, turn: 0.0, repeats: 1 }
  expect refusal_of(Design { ..grid, shrink: each(0.2778, 99.7222) }) is none
  expect refusal_of(Design { ..grid, shrink: each(0.2777, 99.7223) }) == :narrow_pleats
}

// With nine repeats a tile is 20 mm wide, and 2.5% of that is 0.5 mm.
test "a pleat of exactly 0.5 mm is accepted however it rounds, and a hair less isn't" {
  nines = each(1..=20)
  grid = Design { ..usual, tiling: :square, turn: 0.0, repeats: 9 * nines }
  (shrink, hair) = each((2.5 * F64(nines), -1e-9), (100.0 - 2.5 * F64(nines), 1e-9))
  expect Design { ..grid, shrink }.is_accepted()
  expect Design { ..grid, shrink: shrink + hair }.plan() fails :narrow_pleats
}

// The first has tiles of 1 mm, and the others have one tile as wide as the sheet.
test "the narrowest pleat is 0.5 mm on the printed sheet, at every width" {
  for width in 50..=700 {
    share = 50.0 / F64(width)
    for (repeats, shrink, hair) in [
      (width, 50.0, 1e-9),
      (1, share, -1e-9),
      (1, 100.0 - share, 1e-9),
    ] {
      grid = Design { ..usual, tiling: :square, shrink, turn: 0.0, repeats, width }
      _ = grid.layout()
      expect Design { ..grid, shrink: shrink + hair }.plan() fails :narrow_pleats
    }
  }
}

test "the repeats that are accepted end just where the model's pleats get too narrow" (seed: u64) {
  var design = accepted_design(seed)
  while model.local_refusal(design) is none { design.repeats += 1 }
  expect design.plan() fails :narrow_pleats
  expect Design { ..design, repeats: design.repeats - 1 }.is_accepted()
}

test "extreme numbers are refused before any work is done" {
  expect Design {
    ..usual,
    turn: 0.0,
    shrink: each(1e-300, 99.999999),
  }.pattern() fails :narrow_pleats

  expect Design { ..usual, repeats: Int.max_value() }.pattern() fails :narrow_pleats
}

test "a blank sheet is the last reason to refuse a design" {
  (shrink, turn, reason) =
    each((90.0, 84.0, Refusal.narrow_pleats), (99.0, 20.0, Refusal.no_directions))
  design = Design { ..blank, shrink, turn }
  expect model.is_blank(design) and refusal_of(design) == reason
}

// The triangle tiling has the only facet that can hold a whole sheet, so random designs seldom do.
test "a large middle facet is refused just when the model's sheet is blank" (seed: u64) {
  var rng = random.new(seed)
  shrink = 75.0 + 25.0 * rng.float()
  design = Design { ..blank, shrink, turn: 180.0 * rng.float() - 90.0, shape: each(Shape.all) }
  expect (refusal_of(design) == :no_creases)
    == (model.is_blank(design) and stack_model.refusal(design) == :no_creases)
}

// Designs that are accepted.

test "a square sheet has as many twists across as were asked for" {
  repeats = each(1..=4)
  pattern = Design { ..usual, tiling: :square, shrink: 90.0, turn: 0.0, repeats }.pattern()
  expect pattern.facets.size == (2 * repeats + 1).pow(2)
}

// Round numbers often put vertices and creases exactly on the sheet's edge.
type Fives = Int where 1 <= it <= 19
type Fifteens = Int where -5 <= it <= 5
type FewRepeats = Int where 1 <= it <= 4

test "whatever isn't refused folds into one whole sheet" (
  tiling: Tiling,
  shape: Shape,
  fives: Fives,
  fifteens: Fifteens,
  repeats: FewRepeats,
) {
  design = Design { tiling, shape, shrink: F64(5 * fives), turn: F64(15 * fifteens), repeats }
  pattern = design.pattern() catch refusal {
    expect (refusal == :creases_cross)
      == (design.turn.abs() > twist.crossing_limit(design.shrink) - 1e-9)
    return
  }

  paper = folding.fold(pattern).sum(piece => plane.area(piece.folded).abs())
  expect (paper - plane.area(pattern.sheet)).abs() < 1e-6
}

test "a design that isn't plain square pleats starts from the directions that the search finds" {
  (tiling, shrink, turn) = each(
    (Tiling.square, 40.0, 1e-9),
    (Tiling.square, 40.0, -1.0),
    (Tiling.truncated_square, 10.0, 0.0),
    (Tiling.truncated_trihexagonal, 10.0, 0.0),
  )
  (layout, directions) = Design { ..usual, tiling, shrink, turn, repeats: 4 }.plan()
  expect directions == trial.choose(layout, first_directions(layout))
}

test "the directions are the same whatever the repeats and the sheet" (seed: u64) {
  design = accepted_design(seed)
  other = Design { ..design, repeats: design.repeats + Int(seed % 9), shape: each(Shape.all) }
  if model.is_blank(other) { return }
  (_, directions) = other.plan() catch :narrow_pleats { return }
  expect directions == Design { ..design, repeats: 1, shape: :square }.plan().1
}
