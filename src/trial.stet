// Tries a design's directions on one piece of paper, and looks for others if its layers collide.
import ./pattern { Layout }
import ./pile { Pile }
import ./pleats { Folds, as_answer, fold_flat, zigzag }
import ./sheet { Shape }
import ./stacking { Rules }

// The trial piece is a square sheet with this many repeats.
pub const repeats = 4

// Returns the usual folds if the piece stacks with them. Otherwise it returns others that it stacks
// with, which pass the local tests and fold every pleat back and forth, or none if there are none.
pub fn choose(piece: Layout, usual: [Folds]) -> List<Folds>? {
  claim if result is some(folds) {
    rules_for(piece) is some(rules) and rules.permit(as_answer(folds))
  }

  claim if rules_for(piece) is some(rules) and rules.permit(as_answer(usual)) {
    result is some(folds) and folds == usual
  }

  claim if result is some(folds) { folds == usual or are_allowed(piece, folds) }
  claim if rules_for(piece) is some(rules) {
    every folds: List<Folds> {
      if are_allowed(piece, folds) and rules.permit(as_answer(folds)) { result is not none }
    }
  }

  rules = try rules_for(piece)
  directions = pleats.as_directions(usual)
  if rules.allow(directions) { return usual }

  allowed = pleats.zigzag_puzzle(piece.block, piece.twist.pleat_angle)
  pleats.as_folds(try rules.solve(allowed, directions))
}

pub spec fn are_allowed(piece: Layout, folds: [Folds]) -> Bool {
  fold_flat(piece.block, piece.twist.pleat_angle, folds) and zigzag(piece.block, folds)
}

pub fn rules_for(piece: Layout) -> Rules? {
  Rules.of(Pile(piece.patch(Shape.square.outline())), 2 * piece.block.corners.size)
}
