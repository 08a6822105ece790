import ./model { widest_pleat }
import ./tiling { Tiling }
import ./vertex { degree }

// The tests only compare angles, and every polygon's is a multiple of 15 degrees. So these are all
// the searches that the program can ever make.
test "every tiling folds up to its widest pleat, ties included, and no further" {
  tiling = each(Tiling.all)
  repeat = Repeat(tiling)
  for degrees in 15..180 by 15 {
    for angle in (degrees * degree - 1)..=(degrees * degree + 1) {
      is_sharp_enough = min(angle, half_turn - angle) <= widest_pleat(tiling) * degree
      expect (choose(repeat, angle) is not none) == is_sharp_enough
    }
  }
}

test "square twists alternate like a chessboard, each with all its sides one way" {
  folds = choose(Repeat(:square), each(45, 135) * degree) else panic("refused")
  expect folds.map(fold => fold.side.name[..1].upper_ascii()).join("") == "MMMMVVVVVVVVMMMM"
}
