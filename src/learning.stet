// A search by conflict-driven clause learning. It guesses a value, and sets all that this forces.
// When a clause can't be met, it learns a lemma that keeps it from making that mistake again.
import ./solver { Clause, Lemma, Literal }

pub type Outcome = solved(List<Bool>) | refuted(List<Lemma>)

// `level` is how many guesses had been made when the variable was set. `reason` is the clause that
// forced it, or none for a guess. A variable that's unset keeps its last value, to try again.
data Variable { value: Bool, is_set: Bool = false, level: Size = 0, reason: Size? = none }

type Search {
  clauses: List<Clause> = [],
  lemmas: List<Lemma> = [],
  variables: List<Variable>,
  // For each literal, the clauses that watch it, which have it as one of their first two. A clause
  // can't force anything until one of those is false.
  watchers: List<List<Size>>,
  // The literals that are true, in the order that they were set. The first `followed` have had
  // their watchers told.
  trail: List<Literal> = [],
  followed: Size = 0,
  level: Size = 0,
  // Guesses are taken from the end, where the variables of the latest conflict are put. All those
  // from `unset_before` on are set.
  agenda: List<Size>,
  unset_before: Size,
}

// `guesses` has the value to try first for each variable, and the first variable is guessed first.
pub fn search(clauses: [Clause], guesses: [Bool]) -> Outcome {
  var state = Search {
    variables: guesses.map(value => Variable { value }),
    watchers: List.filled(2 * guesses.size, []),
    agenda: List.filled_by(guesses.size, i => guesses.size - 1 - i),
    unset_before: guesses.size,
  }

  state.run(clauses)
}

fn Search.run(edit self, given: [Clause]) -> Outcome {
  for clause in given { @add(without_repeats(clause)) }
  conflict = @set_units()
  loop {
    if (conflict else @propagate()) is some(broken) {
      lemma = @explain(broken)
      @lemmas.push(lemma)
      if lemma.clause.is_empty() { return :refuted(@lemmas) }
      @learn(lemma.clause)
    } else {
      guess = @next_guess() else return :solved(@variables.map(variable => variable.value))
      @level += 1
      @set(guess, none)
    }
  }
}

fn without_repeats(clause: [Literal]) -> Clause {
  var distinct = List<Literal>()
  for literal in clause { distinct.push_unique(literal) }
  distinct
}

fn slot(literal: Literal) -> Size { 2 * literal.variable + Int(literal.value) }

fn Search.is_true(self, literal: Literal) -> Bool {
  @variables[literal.variable].is_set and @variables[literal.variable].value == literal.value
}

fn Search.is_false(self, literal: Literal) -> Bool { @is_true(literal.negated()) }

fn Search.set(edit self, literal: Literal, reason: Size?) {
  @variables[literal.variable] = Variable {
    value: literal.value,
    is_set: true,
    level: @level,
    reason,
  }

  @trail.push(literal)
}

fn Search.add(edit self, take clause: Clause) {
  if clause.size >= 2 {
    for literal in clause[..2] { @watchers[slot(literal)].push(@clauses.size) }
  }

  @clauses.push(clause)
}

// Meets the clauses that are too short to watch. Returns one that can't be met, if there is one.
fn Search.set_units(edit self) -> Size? {
  for index in 0..@clauses.size {
    if @clauses[index].size >= 2 { continue }
    only = @clauses[index].first() else return index
    if @is_false(only) { return index }
    if not @is_true(only) { @set(only, index) }
  }

  none
}

fn Search.next_guess(edit self) -> Literal? {
  at = try @agenda[..@unset_before].find_last_where(variable => not @variables[variable].is_set)
  @unset_before = at
  Literal { variable: @agenda[at], value: @variables[@agenda[at]].value }
}

// Sets all that's forced. Returns a clause that can't be met, if it comes to one.
fn Search.propagate(edit self) -> Size? {
  while @followed < @trail.size {
    lost = @trail[@followed].negated()
    @followed += 1

    var at = 0
    while at < @watchers[slot(lost)].size {
      index = @watchers[slot(lost)][at]
      if @watch_another(index, lost) {
        _ = @watchers[slot(lost)].swap_remove(at)
        continue
      }

      last_hope = @clauses[index][0]
      if @is_false(last_hope) { return index }
      if not @is_true(last_hope) { @set(last_hope, index) }
      at += 1
    }
  }

  none
}

// Has the clause watch another literal in place of `lost`, if it needs to and can. Either way, the
// other one that it watches is left first.
fn Search.watch_another(edit self, index: Size, lost: Literal) -> Bool {
  if @clauses[index][0] == lost { @clauses[index].swap(0, 1) }
  if @is_true(@clauses[index][0]) { return false }

  spare = @clauses[index][2..].find_where(literal => not @is_false(literal)) else return false
  @clauses[index].swap(1, 2 + spare)
  @watchers[slot(@clauses[index][1])].push(index)
  true
}

// Traces a conflict back until it rests on just one literal since the latest guess, along with
// earlier ones. If nothing has been guessed, it rests on nothing, and the lemma is empty.
fn Search.explain(edit self, broken: Size) -> Lemma {
  var is_involved = List.filled(@variables.size, false), open = 0
  var clause = List<Literal>(), reasons = List<Size>(), reason = broken, at = @trail.size
  loop {
    reasons.push(reason)
    for literal in @clauses[reason] {
      if replace(edit is_involved[literal.variable], true) { continue }
      if @variables[literal.variable].level == @level { open += 1 } else { clause.push(literal) }
    }

    if open == 0 { break }
    at = @trail[..at].find_last_where(literal => is_involved[literal.variable])
      else panic("a false literal is on the trail")
    open -= 1
    if open == 0 and @level > 0 {
      clause.push(@trail[at].negated())
      break
    }

    reason = @variables[@trail[at].variable].reason else panic("a level has just one guess")
  }

  @agenda.sort_by_int(variable => Int(is_involved[variable]))
  clause.sort_by(literal => -@variables[literal.variable].level)
  Lemma { clause, reasons: reasons.reversed() }
}

// Takes back guesses until the clause forces its first literal. Its latest literals come first.
fn Search.learn(edit self, clause: Clause) {
  @level = if clause.get(1) is some(second) { @variables[second.variable].level } else { 0 }
  @followed = @trail.partition_point(literal => @variables[literal.variable].level <= @level)
  for literal in @trail.split_off(@followed) { @variables[literal.variable].is_set = false }
  @unset_before = @agenda.size

  @set(clause[0], @clauses.size)
  @add(clause)
}
