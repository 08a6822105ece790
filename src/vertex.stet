// The local folding tests, for a vertex where four creases meet.

pub type Direction = mountain | valley

// Angles are whole millionths of a degree, so that sums and ties are exact.
pub const degree = 1_000_000
pub const half_turn = 180 * degree
pub type Angle = Int where 0 < it < half_turn

// Both go counterclockwise around the vertex, and angle i lies between creases i and i + 1.
pub type Angles = [Angle; 4]
pub type Directions = [Direction; 4]

// Maekawa's test.
pub spec fn differ_by_two(directions: Directions) -> Bool {
  mountains = directions.count(direction => direction == :mountain)
  valleys = directions.count(direction => direction == :valley)
  mountains == valleys + 2 or valleys == mountains + 2
}

// Kawasaki's test.
pub spec fn alternate_equally(angles: Angles) -> Bool {
  angles[0] + angles[2] == angles[1] + angles[3]
}

// Whether two wider flaps would have to pass through paper. They would if one narrow angle between
// them, or two equal ones, had all of its creases folded the same way.
pub spec fn is_jammed(angles: Angles, directions: Directions) -> Bool {
  any i in 0..4 { is_jammed_from(angles, directions, i) }
}

spec fn is_jammed_from(angles: Angles, directions: Directions, first: Int) -> Bool {
  require 0 <= first < 4

  second = (first + 1) % 4
  third = (first + 2) % 4
  narrow = angles[first]
  if angles[(first + 3) % 4] <= narrow or directions[first] != directions[second] { return false }

  angles[second] > narrow
    or (angles[second] == narrow
      and angles[third] > narrow
      and directions[third] == directions[first])
}

// A vertex folds flat if one of its smallest angles tucks away between a mountain and a valley, and
// the other two creases then close the same way.
pub fn folds_flat(angles: Angles, directions: Directions) -> Bool {
  claim result
    == (differ_by_two(directions)
      and alternate_equally(angles)
      and not is_jammed(angles, directions))

  angles[0] - angles[1] == angles[3] - angles[2] and [0, 1, 2, 3].any(i => {
    angles.all(angle => angles[i] <= angle)
      and directions[i] != directions[(i + 1) % 4]
      and directions[(i + 2) % 4] == directions[(i + 3) % 4]
  })
}

pub table Direction.opposite(self) -> Direction {
  :mountain => :valley
  :valley   => :mountain
}

// The sixteen ways to choose directions for four creases.
pub const all_directions: List<Directions> = list_directions()

fn list_directions() -> List<Directions> {
  var ways = List<Directions>()
  for a in Direction.all {
    for b in Direction.all {
      for c in Direction.all {
        for d in Direction.all { ways.push([a, b, c, d]) }
      }
    }
  }

  ways
}
