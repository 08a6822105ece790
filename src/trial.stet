// Tries a design's directions on one piece of paper, and looks for others if its layers collide.
import ./corners { CornerDirections, as_answer, by_corner, flatten, unknown_count }
import ./pattern { Layout }
import ./pile { Pile }
import ./pleats { fold_flat, zigzag }
import ./sheet { Shape }
import ./stacking { Rules }

// The trial piece is a square sheet with this many repeats.
pub const repeats = 4

// Returns the usual directions if the piece stacks with them. Otherwise it returns others that it
// stacks with, which pass the local tests and fold every pleat back and forth, or none if there are
// none.
pub fn choose(piece: Layout, usual: [CornerDirections]) -> List<CornerDirections>? {
  claim if result is some(directions) {
    rules_for(piece) is some(rules) and rules.permit(as_answer(directions))
  }

  claim if rules_for(piece) is some(rules) and rules.permit(as_answer(usual)) {
    result is some(directions) and directions == usual
  }

  claim if result is some(directions) { directions == usual or are_allowed(piece, directions) }
  claim if rules_for(piece) is some(rules) {
    every directions: List<CornerDirections> {
      if are_allowed(piece, directions) and rules.permit(as_answer(directions)) {
        result is not none
      }
    }
  }

  rules = try rules_for(piece)
  answer = flatten(usual)
  if rules.allow(answer) { return usual }

  allowed = pleats.zigzag_puzzle(piece.block, piece.twist.pleat_angle)
  by_corner(try rules.solve(allowed, answer))
}

pub spec fn are_allowed(piece: Layout, directions: [CornerDirections]) -> Bool {
  fold_flat(piece.block, piece.twist.pleat_angle, directions) and zigzag(piece.block, directions)
}

pub fn rules_for(piece: Layout) -> Rules? {
  Rules.of(Pile(piece.patch(Shape.square.outline())), unknown_count(piece.block.corners.size))
}
