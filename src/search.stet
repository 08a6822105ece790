// Searches for directions that make every junction fold flat. Each direction that has to be found
// is an unknown, and an answer has one for each unknown.
import ./vertex { Angles, Direction, Directions, all_directions, folds_flat }

// `unknowns` holds indexes, in the order that `folds_flat` takes their directions.
pub data Junction { angles: Angles, unknowns: [Size; 4] }

// The direction of one of the block's creases, and so of all its copies. `ends` holds the indexes
// of its junctions. Unknowns with the same `polygon` are given the same direction where there's a
// choice, since a twist like that is the easiest to collapse. `opposite` is an unknown that has to
// fold the other way from this one.
pub data Unknown { ends: [Size; 2], polygon: Size, opposite: Size? = none }

pub data Puzzle { junctions: List<Junction>, unknowns: List<Unknown> }

// A direction for each unknown that has been decided so far.
type Choices = List<Direction?>

spec fn Junction.folds_with(self, answer: [Direction]) -> Bool {
  (every unknown in @unknowns { unknown < answer.size }) and folds_flat(@angles, [
    answer[@unknowns[0]],
    answer[@unknowns[1]],
    answer[@unknowns[2]],
    answer[@unknowns[3]],
  ])
}

pub spec fn Puzzle.is_solved_by(self, answer: [Direction]) -> Bool {
  answer.size == @unknowns.size
    and (every junction in @junctions { junction.folds_with(answer) })
    and every i, unknown in @unknowns {
      if unknown.opposite is some(other) { other < answer.size and answer[other] != answer[i] }
    }
}

spec fn leads_to(choices: [Direction?], answer: [Direction]) -> Bool {
  choices.size == answer.size
    and every i in 0..choices.size { choices[i] is none or choices[i] == answer[i] }
}

// Returns a direction for each unknown, or none if no choice of directions passes the tests.
pub fn Puzzle.solve(self) -> List<Direction>? {
  claim if result is some(answer) { @is_solved_by(answer) }
  claim every answer: List<Direction> {
    if @is_solved_by(answer) { result is not none }
  }

  undecided: Choices = List.filled(@unknowns.size, none)
  var conflicts = List<Size>()
  @complete(undecided, edit conflicts)
}

// `conflicts` lists the unknowns where a choice has failed, and the latest is decided first.
// Otherwise the search would come back to a hopeless spot once for every unrelated choice before
// it.
fn Puzzle.complete(self, choices: [Direction?], edit conflicts: List<Size>) -> List<Direction>? {
  claim if result is some(answer) { @is_solved_by(answer) }
  claim every answer: List<Direction> {
    if @is_solved_by(answer) and leads_to(choices, answer) { result is not none }
  }

  unknown = next_unknown(choices, conflicts) else return @checked(choices)
  preferred = @preference(choices, unknown)
  @complete_with(choices, unknown, preferred, edit conflicts)
    else @complete_with(choices, unknown, preferred.opposite(), edit conflicts)
}

fn Puzzle.complete_with(
  self,
  choices: [Direction?],
  unknown: Size,
  direction: Direction,
  edit conflicts: List<Size>,
) -> List<Direction>? {
  require unknown < choices.size
  claim if result is some(answer) { @is_solved_by(answer) }
  claim every answer: List<Direction> {
    if @is_solved_by(answer) and leads_to(choices, answer) and answer[unknown] == direction {
      result is not none
    }
  }

  var next = copy choices
  if @decide(edit next, unknown, direction) { return @complete(next, edit conflicts) }

  conflicts.retain(other => other != unknown)
  conflicts.push(unknown)
  none
}

fn next_unknown(choices: [Direction?], conflicts: [Size]) -> Size? {
  conflicts.last_where(unknown => choices[unknown] is none) else choices.find(none)
}

fn Puzzle.checked(self, choices: [Direction?]) -> List<Direction>? {
  answer = choices.map(choice => choice else panic("every unknown has been decided"))
  if @accepts(answer) { answer } else { none }
}

pub fn Puzzle.accepts(self, answer: [Direction]) -> Bool {
  claim result == @is_solved_by(answer)

  if answer.size != @unknowns.size { return false }
  for i, unknown in @unknowns {
    if unknown.opposite is some(other) and answer[other] == answer[i] { return false }
  }

  @junctions.all(junction => folds_flat(junction.angles, junction.directions(answer)))
}

fn Junction.directions(self, answer: [Direction]) -> Directions {
  [answer[@unknowns[0]], answer[@unknowns[1]], answer[@unknowns[2]], answer[@unknowns[3]]]
}

// The direction that most of the unknown's polygon has so far. Mountain wins a tie.
fn Puzzle.preference(self, choices: [Direction?], unknown: Size) -> Direction {
  var lead = 0
  for other, choice in choices {
    if @unknowns[other].polygon == @unknowns[unknown].polygon and choice is some(direction) {
      lead += if direction is :mountain { 1 } else { -1 }
    }
  }

  if lead >= 0 { :mountain } else { :valley }
}

// Adds one choice and all that it forces. Returns false if that leaves a junction unable to fold.
fn Puzzle.decide(self, edit choices: Choices, unknown: Size, direction: Direction) -> Bool {
  require unknown < choices.size
  claim every answer: List<Direction> {
    if @is_solved_by(answer) and leads_to(old choices, answer) and answer[unknown] == direction {
      result and leads_to(choices, answer)
    }
  }

  if choices[unknown] is some(chosen) { return chosen == direction }
  choices[unknown] = direction

  if @unknowns[unknown].opposite is some(other)
      and not @decide(edit choices, other, direction.opposite()) {
    return false
  }

  [first, second] = @unknowns[unknown].ends
  @settle(edit choices, first) and @settle(edit choices, second)
}

// Decides each of a junction's unknowns that has only one direction left.
fn Puzzle.settle(self, edit choices: Choices, index: Size) -> Bool {
  claim every answer: List<Direction> {
    if @is_solved_by(answer) and leads_to(old choices, answer) {
      result and leads_to(choices, answer)
    }
  }

  junction = @junctions[index]
  if not junction.allows(choices, 0, :mountain) and not junction.allows(choices, 0, :valley) {
    return false
  }

  for slot, unknown in junction.unknowns {
    invariant every answer: List<Direction> {
      if @is_solved_by(answer) and leads_to(old choices, answer) { leads_to(choices, answer) }
    }

    if junction.forced(choices, slot) is some(needed)
        and not @decide(edit choices, unknown, needed) {
      return false
    }
  }

  true
}

// If one direction is ruled out for the junction's unknown in that slot, returns the other.
fn Junction.forced(self, choices: [Direction?], slot: Size) -> Direction? {
  if not @allows(choices, slot, :mountain) { return :valley }
  if not @allows(choices, slot, :valley) { return :mountain }
  none
}

fn Junction.allows(self, choices: [Direction?], slot: Size, direction: Direction) -> Bool {
  require slot < 4
  claim every answer: List<Direction> {
    if @folds_with(answer) and leads_to(choices, answer) and answer[@unknowns[slot]] == direction {
      result
    }
  }

  all_directions.any(way => way[slot] == direction and @fits(choices, way))
}

// Whether the junction folds flat that way, without going against any choice.
fn Junction.fits(self, choices: [Direction?], way: Directions) -> Bool {
  [0, 1, 2, 3].all(slot => choices[@unknowns[slot]] != way[slot].opposite())
    and folds_flat(@angles, way)
}
