import ./crease_view
import ./design { Design }
import ./pattern { Crease, Pattern }
import ./pictures { elements, is_same_line }
import ./plane
import ./samples {
  accepted_design, first_directions, refusal_of, sample_layout, scale_for, tried_design,
}
import ./stack_model
import ./tiling { Tiling }

type Verdict = kept | changed | refused

// What becomes of the search's directions. The model has to agree.
fn verdict(asked: Design) -> Verdict {
  design = Design { ..asked, repeats: 4, shape: :square }
  piece = sample_layout(design.tiling, scale_for(design.tiling, 4.0), design.shrink, design.turn)
  usual = first_directions(piece)
  directions = choose(piece, usual) else {
    expect not stack_model.can_stack(design)
    return :refused
  }

  pattern = piece.pattern(directions, Shape.square.outline())
  expect stack_model.stacks(pattern) and stack_model.is_allowed(pattern, design)
  if directions == usual { return :kept }

  expect not stack_model.stacks(stack_model.piece(design, 4))
  :changed
}

test "directions are kept if they stack, and otherwise changed if any others do" {
  (tiling, shrink, turn, wanted) = each(
    (Tiling.square, 40.0, 30.0, Verdict.kept),
    (Tiling.triangle, 50.0, 25.0, Verdict.changed),
    (Tiling.square, 40.0, 15.0, Verdict.changed),
    (Tiling.square, 80.0, 30.0, Verdict.changed),
    (Tiling.square, 40.0, 0.001, Verdict.changed),
    (Tiling.square, 50.0, 1.0, Verdict.changed),
    (Tiling.trihexagonal, 70.0, -35.0, Verdict.changed),
    (Tiling.truncated_square, 40.0, 17.0, Verdict.refused),
    (Tiling.truncated_trihexagonal, 60.0, -20.0, Verdict.refused),
    (Tiling.truncated_trihexagonal, 50.0, 0.0, Verdict.refused),
  )

  expect verdict(Design { tiling, shrink, turn, repeats: 4, shape: :square }) == wanted
}

test "the model of stacking agrees about any design that gets as far as the trial" (seed: u64) {
  set_time_limit(120s)
  _ = verdict(tried_design(seed))
}

// Here folds are neither quite along the same line nor clear of each other.
test "a square twist is accepted however slight, even in a single stack" {
  turn = each(1e-9, 1e-7, -1e-6, 3e-6, 1e-5, -1e-4, 1e-3)
  shrink = each(40.0, 50.0, 50.00001)
  expect Design { tiling: :square, shrink, turn, repeats: 2, shape: :square }.is_accepted()
}

// One repeat has pleats over 0.5 mm across, where the trial piece's are under that.
test "the trial piece's pleats may be too narrow to fold" {
  design = Design { tiling: :square, shrink: 40.0, turn: 52.7, repeats: 1, shape: :square }
  expect design.is_accepted() and refusal_of(Design { ..design, repeats: 4 }) == :narrow_pleats
}

test "a small sheet stacks with the directions that are printed" (seed: u64) {
  set_time_limit(120s)
  design = accepted_design(seed)
  pattern = design.pattern()
  creases = pictures.creases(elements(crease_view.draw("", pattern)))
  expect stack_model.stacks(pattern) and stack_model.is_allowed(pattern, design)
  expect pattern.creases.all(crease => creases.any(drawn => {
    drawn.direction == crease.direction and is_same_line(drawn.line, crease.line)
  }))
}

test "the middle 4 repeats of a larger sheet stack" {
  (tiling, shrink, turn) = each(
    (Tiling.triangle, 50.0, 25.0),
    (Tiling.square, 40.0, 15.0),
    (Tiling.trihexagonal, 70.0, -35.0),
  )

  pattern = Design { tiling, shrink, turn, repeats: 7, shape: tiling.sheet }.pattern()
  sheet = Shape.square.outline().map(corner => corner * (4.0 / 7.0))
  creases =
    pattern.creases.filter_map(crease => Crease { ..crease, line: try crease.line.clip(sheet) })
  expect stack_model.stacks(Pattern {
    ..pattern,
    sheet,
    creases: creases.filter(crease => plane.depth(sheet, crease.line.middle()) > 1e-6),
  })
}
