// Turns the rules for stacking a pile into clauses, about its creases' directions and about which
// of each two overlapping layers is above the other.
import ./pattern { Seam }
import ./pile { Pile, run_together }
import ./search { Puzzle }
import ./solver { Clause, Literal, is_true, meets_all }
import ./vertex { Direction, all_directions, folds_flat }

// The pile stacks just when the clauses can be met. `mountains` has a literal for each of the
// puzzle's unknowns, which is true if it's a mountain.
pub data Rules { variables: Size, clauses: List<Clause>, mountains: List<Literal> }

// `unknowns` is how many the puzzle has. Returns none if some layer would have to pass through a
// fold, whatever the directions. That settles most thick piles before their triples are looked at.
pub fn Rules.of(pile: Pile, unknowns: Size) -> Rules? {
  var order = Order(pile, unknowns)
  if not order.tie_to_folds(pile) { return none }

  variables = order.renumber()
  clauses = order.no_interlocks(pile) + order.no_cycles(pile)
  Rules { variables, clauses, mountains: order.ties[..unknowns] }
}

// Whether the pile stacks with the directions in that answer.
pub spec fn Rules.permit(self, answer: [Direction]) -> Bool {
  any values: List<Bool> { meets_all(values, @clauses) and @agree(values, answer) }
}

spec fn Rules.agree(self, values: [Bool], answer: [Direction]) -> Bool {
  answer.size == @mountains.size
    and every i, mountain in @mountains { is_true(mountain, values) == (answer[i] == :mountain) }
}

pub fn Rules.allow(self, answer: [Direction]) -> Bool {
  require answer.size == @mountains.size
  claim result == @permit(answer)

  given: List<Clause> =
    List.filled_by(answer.size, unknown => [@literal_for(unknown, answer[unknown])])
  solver.solve(given + @clauses, List.filled(@variables, true)) is not none
}

// Returns directions that solve the puzzle and stack the pile, or none if there are none. Each
// unknown is tried first with the direction that it has in `preferred`.
pub fn Rules.solve(self, puzzle: Puzzle, preferred: [Direction]) -> List<Direction>? {
  claim if result is some(answer) { puzzle.is_solved_by(answer) and @permit(answer) }
  claim every answer: List<Direction> {
    if puzzle.is_solved_by(answer) and @permit(answer) { result is not none }
  }

  var guesses = List.filled(@variables, true)
  for unknown, direction in reverse preferred {
    guess = @literal_for(unknown, direction)
    guesses[guess.variable] = guess.value
  }

  values = try solver.solve(@clauses_of(puzzle) + @clauses, guesses)
  answer = @mountains.map(mountain => {
    if values[mountain.variable] == mountain.value { Direction.mountain } else { Direction.valley }
  })

  if not puzzle.accepts(answer) { panic("the clauses left out a rule of the puzzle") }
  answer
}

// Each clause rules out one way to break a rule of the puzzle.
fn Rules.clauses_of(self, puzzle: Puzzle) -> List<Clause> {
  claim every answer: List<Direction>, values: List<Bool> {
    if puzzle.is_solved_by(answer) and @agree(values, answer) { meets_all(values, result) }
  }

  var clauses = List<Clause>()
  for junction in puzzle.junctions {
    for way in all_directions {
      if not folds_flat(junction.angles, way) {
        clauses.push(List.filled_by(4, i => @literal_for(junction.unknowns[i], way[i].opposite())))
      }
    }
  }

  for index, unknown in puzzle.unknowns {
    other = unknown.opposite else continue
    for direction in Direction.all {
      clauses.push([@literal_for(index, direction), @literal_for(other, direction)])
    }
  }

  clauses
}

// Says that the unknown has that direction.
fn Rules.literal_for(self, unknown: Size, direction: Direction) -> Literal {
  if direction == :mountain { @mountains[unknown] } else { @mountains[unknown].negated() }
}

// There's a question for each unknown, and then one for each two layers that overlap. Most rules
// only say that two questions have the same answer, so those are tied together and share a
// variable. That turns many thousands of questions into a few hundred variables.
type Order {
  layers: Size,
  // For layers a and b, at a * layers + b, the question of whether the lower-numbered is above.
  pairs: List<u32?>,
  // Each question's answer is that of an earlier one, or its opposite, unless it's tied to itself.
  ties: List<Literal>,
}

fn Order.new(pile: Pile, unknowns: Size) -> Order {
  layers = pile.overlaps.size
  var pairs: List<u32?> = List.filled(layers * layers, none), questions = unknowns
  for a, others in pile.overlaps {
    for b in others.iter_from(a + 1) {
      pairs[a * layers + b] = u32(questions)
      pairs[b * layers + a] = u32(questions)
      questions += 1
    }
  }

  Order {
    layers,
    pairs,
    ties: List.filled_by(questions, variable => Literal { variable, value: true }),
  }
}

// The literal that a question's literal is tied to.
fn Order.tied(self, asked: Literal) -> Literal {
  tie = @ties[asked.variable]
  Literal { variable: tie.variable, value: tie.value == asked.value }
}

// Says that layer a is above layer b. It's none if they don't overlap.
fn Order.above(self, a: Size, b: Size) -> Literal? {
  @tied(Literal { variable: try @pairs[a * @layers + b], value: a < b })
}

// Follows the ties to their end, and shortens them for next time.
fn Order.root(edit self, start: Literal) -> Literal {
  var at = start
  while @ties[at.variable].variable != at.variable {
    @ties[at.variable] = @tied(@ties[at.variable])
    at = @tied(at)
  }

  at
}

// Has the two be true or false together. Returns false if they're already opposites.
fn Order.tie(edit self, first: Literal, second: Literal) -> Bool {
  (a, b) = (@root(first), @root(second))
  if a.variable == b.variable { return a == b }
  @ties[max(a.variable, b.variable)] = Literal {
    variable: min(a.variable, b.variable),
    value: a.value == b.value,
  }

  true
}

// Each crease folds its own way, and no layer passes through a fold. Returns false if that's
// already impossible.
fn Order.tie_to_folds(edit self, pile: Pile) -> Bool {
  for fold in pile.folds {
    // Tiles and hubs lie face up, so a mountain folds the pleat under one.
    if @above(fold.polygon, fold.pleat) is some(folds_under)
        and not @tie(folds_under, Literal { variable: fold.unknown, value: true }) {
      return false
    }

    for layer in pile.overlaps[fold.pleat].iter() {
      (some(over_pleat), some(over_polygon)) =
        (@above(layer, fold.pleat), @above(layer, fold.polygon)) else continue
      if pile.spans(layer, fold) and not @tie(over_pleat, over_polygon) { return false }
    }
  }

  true
}

// Ties each question straight to a variable, numbered from 0. Returns how many there are.
fn Order.renumber(edit self) -> Size {
  var variables = 0
  for question in 0..@ties.size {
    if @ties[question].variable == question {
      @ties[question] = Literal { variable: variables, value: true }
      variables += 1
    } else {
      @ties[question] = @tied(@ties[question])
    }
  }

  variables
}

// Folds that lie along the same line nest or stay apart.
fn Order.no_interlocks(self, pile: Pile) -> List<Clause> {
  var of_pleat = List.filled(@layers, List<Seam>())
  for fold in pile.folds { of_pleat[fold.pleat].push(fold) }

  var clauses = List<Clause>()
  for fold in pile.folds {
    for layer in pile.overlaps[fold.pleat].iter_from(fold.pleat + 1) {
      for other in of_pleat[layer] {
        if @crossings(fold, other) is some(four) and run_together(fold.line, other.line) {
          clauses.append(evenly_true(four))
        }
      }
    }
  }

  clauses
}

// Whether each layer of one fold is above each of the other's. An odd number are just when the
// folds interlock. It's none if they don't all overlap, as when the folds open opposite ways.
fn Order.crossings(self, a: Seam, b: Seam) -> [Literal; 4]? {
  [
    try @above(a.pleat, b.pleat),
    try @above(a.pleat, b.polygon),
    try @above(a.polygon, b.pleat),
    try @above(a.polygon, b.polygon),
  ]
}

// Rules out each way for one or three of them to be true.
fn evenly_true(four: [Literal; 4]) -> List<Clause> {
  var clauses = List<Clause>()
  for odd_one in 0..4 {
    clause = List.filled_by(4, i => if i == odd_one { four[i].negated() } else { four[i] })
    clauses.extend([clause, negations(clause)])
  }

  clauses
}

fn negations(literals: [Literal]) -> Clause { literals.map(literal => literal.negated()) }

// The layers over a spot have an order, unless some three are each above the next.
fn Order.no_cycles(self, pile: Pile) -> List<Clause> {
  var cycles = Set<(Literal, Literal, Literal)>()
  for a, others in pile.overlaps {
    later = others.iter_from(a + 1).filter_map(b => (b, try @above(a, b)))
    for i, (b, a_over_b) in later {
      for (c, a_over_c) in later[i + 1..] {
        if a_over_b == a_over_c { continue }
        b_over_c = @above(b, c) else continue
        if b_over_c == a_over_c or b_over_c == a_over_b.negated() { continue }

        // The ties make most cycles the same as an earlier one, and then there's no need to
        // measure.
        cycle = (a_over_b, b_over_c, a_over_c.negated())
        if not cycles.has(cycle) and pile.share_a_spot(a, b, c) { cycles.add(cycle) }
      }
    }
  }

  var clauses = List<Clause>()
  for (x, y, z) in cycles { clauses.extend([[x, y, z], negations([x, y, z])]) }
  clauses
}
