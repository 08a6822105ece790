import ./design { Design }
import ./samples { first_directions, sample_layout, scale_for, tried_design }
import ./stack_model
import ./tiling { Tiling }

type Verdict = kept | changed | refused

// What becomes of the search's directions. The model has to agree.
fn verdict(asked: Design) -> Verdict {
  design = Design { ..asked, repeats: 4, shape: :square }
  piece = sample_layout(design.tiling, scale_for(design.tiling, 4.0), design.shrink, design.turn)
  usual = first_directions(piece)
  directions = choose(piece, usual) else {
    expect not stack_model.can_stack(design)
    return :refused
  }

  pattern = piece.pattern(directions, Shape.square.outline())
  expect stack_model.stacks(pattern) and stack_model.is_allowed(pattern, design)
  if directions == usual { return :kept }

  expect not stack_model.stacks(stack_model.piece(design, 4))
  :changed
}

test "directions are kept if they stack, and otherwise changed if any others do" {
  (tiling, shrink, turn, wanted) = each(
    (Tiling.square, 40.0, 30.0, Verdict.kept),
    (Tiling.triangle, 50.0, 25.0, Verdict.changed),
    (Tiling.square, 40.0, 15.0, Verdict.changed),
    (Tiling.square, 80.0, 30.0, Verdict.changed),
    (Tiling.square, 40.0, 0.001, Verdict.changed),
    (Tiling.square, 50.0, 1.0, Verdict.changed),
    (Tiling.trihexagonal, 70.0, -35.0, Verdict.changed),
    (Tiling.truncated_square, 40.0, 17.0, Verdict.refused),
    (Tiling.truncated_trihexagonal, 60.0, -20.0, Verdict.refused),
    (Tiling.truncated_trihexagonal, 50.0, 0.0, Verdict.refused),
  )

  expect verdict(Design { tiling, shrink, turn, repeats: 4, shape: :square }) == wanted
}

test "the model agrees about any design that passes the other tests" (seed: u64) {
  set_time_limit(120s)
  _ = verdict(tried_design(seed))
}
