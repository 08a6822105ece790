import random
import ./crease_view
import ./design { Design }
import ./model { widest_pleat }
import ./pictures { elements }
import ./sheet { Shape }
import ./tiling { Tiling }
import ./vertex { degree }

// The tests only compare angles, and every polygon's is a multiple of 15 degrees. So these give all
// the searches that the program can ever make.
fn telling_angles() -> List<Angle> {
  var angles = List<Angle>()
  for degrees in 15..180 by 15 {
    for angle in (degrees * degree - 1)..=(degrees * degree + 1) { angles.push(angle) }
  }

  angles
}

test "every tiling folds up to its widest pleat, ties included, and no further" {
  tiling = each(Tiling.all)
  block = Block(tiling)
  for angle in telling_angles() {
    is_sharp_enough = min(angle, half_turn - angle) <= widest_pleat(tiling) * degree
    expect (choose(block, angle) is not none) == is_sharp_enough
  }
}

test "in every pleat, each mountain has a valley opposite it" {
  block = Block(each(Tiling.all))
  for directions in telling_angles().filter_map(angle => choose(block, angle)) {
    for corner, near in directions {
      far = directions[block.twin(Spot { corner }).corner]
      expect near.side != far.side and near.end != far.end
    }
  }
}

test "square twists alternate like a chessboard, each with all its sides one way" {
  directions = choose(Block(:square), each(45, 135) * degree) else panic("refused")
  expect directions.map(own => own.side.name[..1].upper_ascii()).join("") == "MMMMVVVVVVVVMMMM"
}

// Plain square pleats.

const grid = Design { tiling: :square, shrink: 10.0, turn: 0.0, repeats: 2, shape: :square }

test "with no twist, the square grid's pleats fold back and forth" {
  pattern = grid.pattern()

  // A level line through the middle meets two pleats of 9 mm, between tiles of 81 mm.
  met = pattern.creases.filter(crease => crease.line.from.y * crease.line.to.y < 0.0)
  [a, b, c, d] = met.sorted_by(crease => crease.line.from.x) else panic("not two pleats")
  expect a.direction != b.direction and c.direction != d.direction
}

// The first pleats are made in a flat sheet, so each of their lines folds one way from end to end.
test "plain square pleats have four whole lines to fold first" {
  pattern = grid.pattern()
  whole = pattern.creases.filter(crease => pattern.creases.all(other => {
    other.direction == crease.direction or crease.line.offset(other.line.middle()).abs() > 1.0
  }))

  // The other four lines cut each into five creases.
  expect whole.size == 4 * 5

  // README.md says to begin with the upright lines.
  expect whole.all(crease => crease.line.span().x.abs() < 1e-9)
}

test "the square tiling with no twist is pleated one way and then the other" (seed: u64) {
  var rng = random.new(seed)
  design = Design {
    tiling: :square,
    shrink: if rng.below(2) == 0 { F64(5 + 5 * rng.below(19)) } else { 0.05 + 99.9 * rng.float() },
    turn: [0.0, -0.0][rng.below(2)],
    repeats: 1 + rng.below(12),
    shape: Shape.all[rng.below(Shape.all.size)],
  }

  pattern = design.pattern() catch refusal {
    expect refusal == model.local_refusal(design)
    return
  }

  expect model.is_pleated_both_ways(pictures.creases(elements(crease_view.draw("", pattern))))
}

test "the trial keeps plain square pleats, at any shrink" {
  (layout, directions) = Design { ..grid, shrink: F64(5 * each(1..20)) }.plan()
  expect directions == plain(layout.block, layout.twist.pleat_angle)
}
