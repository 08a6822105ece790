import random
import ./corners { CornerDirections, by_corner }
import ./pattern { Layout }
import ./pleats
import ./samples { first_directions, sample_layout, scale_for }
import ./sheet { Shape }
import ./stack_model
import ./tiling { Tiling }
import ./vertex { all_directions, folds_flat }

// Whether the square sheet stacks. The model has to agree.
fn stacks(layout: Layout, directions: [CornerDirections]) -> Bool {
  sheet = Shape.square.outline()
  answer = directions.flat_map(own => [own.side, own.end][..])
  rules = Rules.of(Pile(layout.patch(sheet)), answer.size)
  does_stack = rules?.allow(answer) == true
  expect does_stack == stack_model.stacks(layout.pattern(directions, sheet))
  does_stack
}

test "the local tests pass some directions that stack, and some that collide" {
  (tiling, shrink, turn, does_stack) = each(
    (Tiling.square, 40.0, 30.0, true),
    (Tiling.hexagon, 40.0, 30.0, true),
    (Tiling.square, 40.0, 15.0, false),
    (Tiling.square, 40.0, 0.001, false),
    (Tiling.triangle, 50.0, 25.0, false),
    (Tiling.trihexagonal, 70.0, -35.0, false),
    (Tiling.truncated_square, 40.0, 17.0, false),
  )

  layout = sample_layout(tiling, scale_for(tiling, 4.0), shrink, turn)
  expect stacks(layout, first_directions(layout)) == does_stack
}

test "plain pleats stack, and the search's directions for the same lines don't" {
  layout = sample_layout(:square, scale_for(:square, 3.0), each(20.0, 50.0, 70.0), 0.0)
  expect stacks(layout, pleats.plain(layout.block, layout.twist.pleat_angle))
  expect not stacks(layout, first_directions(layout))
}

// Directions that pass the local tests, though their pleats needn't fold back and forth.
fn scrambled(layout: Layout, edit rng: random.Rng) -> List<CornerDirections> {
  corners = layout.block.corners
  var clauses = List<Clause>()
  for junction in pleats.puzzle(layout.block, layout.twist.pleat_angle).junctions {
    for way in all_directions.filter(way => not folds_flat(junction.angles, way)) {
      clauses.push(List.filled_by(4, i => Literal {
        variable: junction.unknowns[i],
        value: way[i] == :valley,
      }))
    }
  }

  values = solver.solve(clauses, List.filled_by(2 * corners.size, _ => rng.below(2) == 0))
    else panic("it doesn't fold")
  by_corner(values.map(value => if value { Direction.mountain } else { Direction.valley }))
}

// Small pieces, so that many of them stack. Those with no twist have folds along the same line.
fn scrambled_piece_stacks(seed: u64) -> Bool {
  var rng = random.new(seed)
  tiling = [Tiling.square, Tiling.square, Tiling.truncated_square][rng.below(3)]
  shrink = F64(10 * (3 + rng.below(6)))
  turn = if rng.below(2) == 0 { 0.0 } else { 80.0 * rng.float() - 40.0 }
  layout = sample_layout(tiling, scale_for(tiling, 1.0 + 1.5 * rng.float()), shrink, turn)
  stacks(layout, scrambled(layout, edit rng))
}

test "any directions stack just when the model says" (seed: u64) {
  _ = scrambled_piece_stacks(seed)
}

test "a piece can collide just because two of its folds would interlock" {
  expect not scrambled_piece_stacks(15744)
}
