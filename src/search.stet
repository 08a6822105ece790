// Searches for a direction for every crease, such that every vertex folds flat.
import ./vertex { Angles, Direction, Directions, all_directions, folds_flat }

// `creases` holds indexes, in the order that `folds_flat` takes their directions.
pub data Junction { angles: Angles, creases: [Size; 4] }

// `ends` holds the indexes of the crease's junctions. Creases with the same `polygon` are given the
// same direction where there's a choice, since a twist like that is the easiest to collapse.
// `opposite` is a crease that has to fold the other way from this one.
pub data Crease { ends: [Size; 2], polygon: Size, opposite: Size? = none }

pub data Puzzle { junctions: List<Junction>, creases: List<Crease> }

// A direction for each crease that has been decided so far.
type Choices = List<Direction?>

spec fn Junction.folds_with(self, answer: [Direction]) -> Bool {
  (every crease in @creases { crease < answer.size }) and folds_flat(@angles, [
    answer[@creases[0]],
    answer[@creases[1]],
    answer[@creases[2]],
    answer[@creases[3]],
  ])
}

pub spec fn Puzzle.is_solved_by(self, answer: [Direction]) -> Bool {
  answer.size == @creases.size
    and (every junction in @junctions { junction.folds_with(answer) })
    and every i, crease in @creases {
      if crease.opposite is some(other) { other < answer.size and answer[other] != answer[i] }
    }
}

spec fn leads_to(choices: [Direction?], answer: [Direction]) -> Bool {
  choices.size == answer.size
    and every i in 0..choices.size { choices[i] is none or choices[i] == answer[i] }
}

// Returns a direction for each crease, or none if no choice of directions passes the tests.
pub fn Puzzle.solve(self) -> List<Direction>? {
  claim if result is some(answer) { @is_solved_by(answer) }
  claim every answer: List<Direction> {
    if @is_solved_by(answer) { result is not none }
  }

  undecided: Choices = List.filled(@creases.size, none)
  var conflicts = List<Size>()
  @complete(undecided, edit conflicts)
}

// `conflicts` lists the creases where a choice has failed, and the latest is decided first.
// Otherwise the search would come back to a hopeless spot once for every unrelated choice before
// it.
fn Puzzle.complete(self, choices: [Direction?], edit conflicts: List<Size>) -> List<Direction>? {
  claim if result is some(answer) { @is_solved_by(answer) }
  claim every answer: List<Direction> {
    if @is_solved_by(answer) and leads_to(choices, answer) { result is not none }
  }

  crease = next_crease(choices, conflicts) else return @checked(choices)
  preferred = @preference(choices, crease)
  @complete_with(choices, crease, preferred, edit conflicts)
    else @complete_with(choices, crease, preferred.opposite(), edit conflicts)
}

fn Puzzle.complete_with(
  self,
  choices: [Direction?],
  crease: Size,
  direction: Direction,
  edit conflicts: List<Size>,
) -> List<Direction>? {
  require crease < choices.size
  claim if result is some(answer) { @is_solved_by(answer) }
  claim every answer: List<Direction> {
    if @is_solved_by(answer) and leads_to(choices, answer) and answer[crease] == direction {
      result is not none
    }
  }

  var next = copy choices
  if @decide(edit next, crease, direction) { return @complete(next, edit conflicts) }

  conflicts.retain(other => other != crease)
  conflicts.push(crease)
  none
}

fn next_crease(choices: [Direction?], conflicts: [Size]) -> Size? {
  conflicts.last_where(crease => choices[crease] is none) else choices.find(none)
}

fn Puzzle.checked(self, choices: [Direction?]) -> List<Direction>? {
  answer = choices.map(choice => choice else panic("every crease has been decided"))
  if @accepts(answer) { answer } else { none }
}

pub fn Puzzle.accepts(self, answer: [Direction]) -> Bool {
  claim result == @is_solved_by(answer)

  if answer.size != @creases.size { return false }
  for i, crease in @creases {
    if crease.opposite is some(other) and answer[other] == answer[i] { return false }
  }

  @junctions.all(junction => folds_flat(junction.angles, junction.directions(answer)))
}

fn Junction.directions(self, answer: [Direction]) -> Directions {
  [answer[@creases[0]], answer[@creases[1]], answer[@creases[2]], answer[@creases[3]]]
}

// The direction that most of the crease's polygon has so far. Mountain wins a tie.
fn Puzzle.preference(self, choices: [Direction?], crease: Size) -> Direction {
  var lead = 0
  for other, choice in choices {
    if @creases[other].polygon == @creases[crease].polygon and choice is some(direction) {
      lead += if direction is :mountain { 1 } else { -1 }
    }
  }

  if lead >= 0 { :mountain } else { :valley }
}

// Adds one choice and all that it forces. Returns false if that leaves a junction unable to fold.
fn Puzzle.decide(self, edit choices: Choices, crease: Size, direction: Direction) -> Bool {
  require crease < choices.size
  claim every answer: List<Direction> {
    if @is_solved_by(answer) and leads_to(old choices, answer) and answer[crease] == direction {
      result and leads_to(choices, answer)
    }
  }

  if choices[crease] is some(chosen) { return chosen == direction }
  choices[crease] = direction

  if @creases[crease].opposite is some(other)
      and not @decide(edit choices, other, direction.opposite()) {
    return false
  }

  [first, second] = @creases[crease].ends
  @settle(edit choices, first) and @settle(edit choices, second)
}

// Decides each of a junction's creases that has only one direction left.
fn Puzzle.settle(self, edit choices: Choices, index: Size) -> Bool {
  claim every answer: List<Direction> {
    if @is_solved_by(answer) and leads_to(old choices, answer) {
      result and leads_to(choices, answer)
    }
  }

  junction = @junctions[index]
  if not junction.allows(choices, 0, :mountain) and not junction.allows(choices, 0, :valley) {
    return false
  }

  for slot, crease in junction.creases {
    invariant every answer: List<Direction> {
      if @is_solved_by(answer) and leads_to(old choices, answer) { leads_to(choices, answer) }
    }

    if junction.forced(choices, slot) is some(needed)
        and not @decide(edit choices, crease, needed) {
      return false
    }
  }

  true
}

// If one direction is ruled out for the junction's crease in that slot, returns the other.
fn Junction.forced(self, choices: [Direction?], slot: Size) -> Direction? {
  if not @allows(choices, slot, :mountain) { return :valley }
  if not @allows(choices, slot, :valley) { return :mountain }
  none
}

fn Junction.allows(self, choices: [Direction?], slot: Size, direction: Direction) -> Bool {
  require slot < 4
  claim every answer: List<Direction> {
    if @folds_with(answer) and leads_to(choices, answer) and answer[@creases[slot]] == direction {
      result
    }
  }

  all_directions.any(way => way[slot] == direction and @fits(choices, way))
}

// Whether the junction folds flat that way, without going against any choice.
fn Junction.fits(self, choices: [Direction?], way: Directions) -> Bool {
  [0, 1, 2, 3].all(slot => choices[@creases[slot]] != way[slot].opposite())
    and folds_flat(@angles, way)
}
