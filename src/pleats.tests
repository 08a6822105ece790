import ./model { widest_pleat }
import ./tiling { Tiling }
import ./vertex { degree }

// The tests only compare angles, and every polygon's is a multiple of 15 degrees. So these give all
// the searches that the program can ever make.
fn telling_angles() -> List<Angle> {
  var angles = List<Angle>()
  for degrees in 15..180 by 15 {
    for angle in (degrees * degree - 1)..=(degrees * degree + 1) { angles.push(angle) }
  }

  angles
}

test "every tiling folds up to its widest pleat, ties included, and no further" {
  tiling = each(Tiling.all)
  block = Block(tiling)
  for angle in telling_angles() {
    is_sharp_enough = min(angle, half_turn - angle) <= widest_pleat(tiling) * degree
    expect (choose(block, angle) is not none) == is_sharp_enough
  }
}

test "in every pleat, each mountain has a valley opposite it" {
  block = Block(each(Tiling.all))
  for directions in telling_angles().filter_map(angle => choose(block, angle)) {
    for corner, near in directions {
      far = directions[block.twin(Spot { corner }).corner]
      expect near.side != far.side and near.end != far.end
    }
  }
}

test "square twists alternate like a chessboard, each with all its sides one way" {
  directions = choose(Block(:square), each(45, 135) * degree) else panic("refused")
  expect directions.map(own => own.side.name[..1].upper_ascii()).join("") == "MMMMVVVVVVVVMMMM"
}
