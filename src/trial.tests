import ./block { Block }
import ./design { Design }
import ./samples { any_design }
import ./stack_model
import ./tiling { Tiling }
import ./twist { Twist }

type Verdict = kept | changed | refused

// What becomes of the search's directions. The model has to agree.
fn verdict(asked: Design) -> Verdict {
  design = Design { ..asked, repeats: 4, shape: :square }
  cell = design.tiling.cell()
  piece = Layout {
    block: Block(design.tiling),
    twist: Twist.of(design.shrink, design.turn) else panic("it crosses"),
    scale: 45.0 / max(cell.across.length(), cell.up.length()),
  }

  usual = pleats.choose(piece.block, piece.twist.pleat_angle) else panic("it doesn't fold")
  directions = choose(piece, usual) else {
    expect not stack_model.can_stack(design)
    return :refused
  }

  pattern = piece.pattern(directions, Shape.square.outline())
  expect stack_model.stacks(pattern) and stack_model.is_allowed(pattern, design)
  if directions == usual { return :kept }

  expect not stack_model.stacks(stack_model.piece(design, 4))
  :changed
}

test "directions are kept if they stack, and otherwise changed if any others do" {
  (tiling, shrink, turn, wanted) = each(
    (Tiling.square, 40.0, 30.0, Verdict.kept),
    (Tiling.triangle, 50.0, 25.0, Verdict.changed),
    (Tiling.square, 40.0, 15.0, Verdict.changed),
    (Tiling.square, 80.0, 30.0, Verdict.changed),
    (Tiling.square, 40.0, 0.001, Verdict.changed),
    (Tiling.square, 50.0, 1.0, Verdict.changed),
    (Tiling.trihexagonal, 70.0, -35.0, Verdict.changed),
    (Tiling.truncated_square, 40.0, 17.0, Verdict.refused),
    (Tiling.truncated_trihexagonal, 60.0, -20.0, Verdict.refused),
    (Tiling.truncated_trihexagonal, 50.0, 0.0, Verdict.refused),
  )

  expect verdict(Design { tiling, shrink, turn, repeats: 4, shape: :square }) == wanted
}

test "the model agrees about any design that passes the other tests" (seed: u64) {
  set_time_limit(120s)
  _ = verdict(samples.tried_design(seed))
}
