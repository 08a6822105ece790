// Lists the ways to fold the vertex, as words such as MMMV.
fn ways(degrees: [Int; 4]) -> Text {
  angles: Angles = [
    degrees[0] * degree,
    degrees[1] * degree,
    degrees[2] * degree,
    degrees[3] * degree,
  ]
  var words = List<Text>()
  for directions in all_directions {
    if folds_flat(angles, directions) {
      words.push(directions.map(direction => direction.name[..1].upper_ascii()).join(""))
    }
  }

  words.join(" ")
}

test "a single smallest angle lies between a mountain and a valley" {
  expect ways([90, 150, 90, 30]) == "MMMV MVVV VMMM VVVM"
}

test "either of two equal angles can be the one that tucks away" {
  expect ways([60, 120, 120, 60]) == "MMMV MVMM MVVV VMMM VMVV VVVM"
}

test "any crease of a right-angled cross can be the odd one" {
  expect ways([90, 90, 90, 90]) == "MMMV MMVM MVMM MVVV VMMM VMVV VVMV VVVM"
}

test "nothing folds if the alternating sums differ" { expect ways([90, 140, 100, 30]) == "" }
