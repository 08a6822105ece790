import ./vertex { degree }

// One regular polygon with a pleat on each side. Its sides are the first unknowns, and then come
// the two that leave each corner.
fn lone_twist(sides: Size, pleat_degrees: Int) -> Puzzle {
  inside = 180 - 360 / sides
  angles: Angles = [
    inside * degree,
    (180 - pleat_degrees) * degree,
    (180 - inside) * degree,
    pleat_degrees * degree,
  ]
  junctions = List.filled_by(sides, i => Junction {
    angles,
    unknowns: [i, (i - 1).floor_mod(sides), sides + 2 * i, sides + 2 * i + 1],
  })

  around = List.filled_by(sides, i => Unknown { ends: [i, (i + 1) % sides], polygon: 0 })
  outward = List.filled_by(2 * sides, i => Unknown { ends: [i / 2, i / 2], polygon: 1 + i })
  Puzzle { junctions, unknowns: around + outward }
}

fn letters(answer: [Direction]) -> Text {
  answer.map(direction => direction.name[..1].upper_ascii()).join("")
}

test "a square twist gets the classic directions" {
  expect lone_twist(4, 45).solve().map(answer => letters(answer)) == "MMMMMVMVMVMV"
}

// Once its own corners are the smallest angles, a triangle's three sides would have to alternate.
test "a triangle twist folds only if its pleats are no wider than its corners" {
  degrees = each(1..=90)
  expect (lone_twist(3, degrees).solve() is not none) == (degrees <= 60)
}

test "a puzzle with no unknowns has an empty answer" {
  expect Puzzle { junctions: [], unknowns: [] }.solve()?.size == 0
}

// Few angles and few unknowns, so that ties and shared unknowns are common.
type Thirties = Int where 1 <= it <= 5
type UnknownIndex = Int where 0 <= it < 8
data Sketch { first: Thirties, second: Thirties, unknowns: [UnknownIndex; 4] }

fn Sketch.junction(self) -> Junction {
  step = 30 * degree
  Junction {
    angles: [@first * step, @second * step, (6 - @first) * step, (6 - @second) * step],
    unknowns: [@unknowns[0], @unknowns[1], @unknowns[2], @unknowns[3]],
  }
}

test "the search agrees with trying every choice" (sketches: [Sketch; 3]) {
  junctions = sketches.map(sketch => sketch.junction())
  unknowns = List.filled_by(8, unknown => {
    first = junctions.find_where(junction => junction.unknowns.has(unknown)) else 0
    last = junctions.find_last_where(junction => junction.unknowns.has(unknown)) else 0
    Unknown { ends: [first, last], polygon: unknown / 4 }
  })

  everything = all_directions.flat_map(low => all_directions.map(high => low[..] + high[..]))
  answers = everything.filter(answer => {
    junctions.all(junction => folds_flat(junction.angles, junction.directions(answer)))
  })

  puzzle = Puzzle { junctions, unknowns }
  match puzzle.solve() {
    some(answer) => expect answers.has(answer)
    none => expect answers.is_empty()
  }
}
