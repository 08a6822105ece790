// Tries a design's directions on one piece of paper, and looks for others if its layers collide.
import ./pattern { Layout }
import ./pile { Pile }
import ./pleats { Folds }
import ./sheet { Shape }
import ./stacking { Rules }

// The trial piece is a square sheet with this many repeats.
pub const repeats = 4

// Returns the usual folds if the piece stacks with them. Otherwise it returns others that it stacks
// with, which pass the local tests and fold every pleat back and forth, or none if there are none.
pub fn choose(piece: Layout, usual: [Folds]) -> List<Folds>? {
  rules = try rules_for(piece)
  directions = pleats.as_directions(usual)
  if rules.allow(directions) { return usual }

  allowed = pleats.zigzag_puzzle(piece.repeat, piece.twist.pleat_angle)
  pleats.as_folds(try rules.solve(allowed, directions))
}

fn rules_for(piece: Layout) -> Rules? {
  Rules.of(Pile(piece.patch(Shape.square.outline())), 2 * piece.repeat.corners.size)
}
