// Decides whether some yes-or-no choices can meet a list of clauses. The search in
// src/learning.stet only proposes an answer, or a reason why there's none. Both are checked here.
import ./learning

// Says that the variable with that index has that value.
pub data Literal { variable: Size, value: Bool }

pub fn Literal.negated(self) -> Literal { Literal { variable: @variable, value: not @value } }

// A clause is met if any of its literals is true.
pub type Clause = List<Literal>

// A clause that follows from the earlier ones whose indexes are in `reasons`. Supposing that it
// isn't met, each reason in turn has just one literal left that could be true, and the last has
// none. A lemma is numbered after the given clauses and the lemmas before it.
pub data Lemma { clause: Clause, reasons: List<Size> }

pub spec fn is_true(literal: Literal, values: [Bool]) -> Bool {
  (values.get(literal.variable) else false) == literal.value
}

pub spec fn meets(values: [Bool], clause: [Literal]) -> Bool {
  any literal in clause { is_true(literal, values) }
}

pub spec fn meets_all(values: [Bool], clauses: [Clause]) -> Bool {
  every clause in clauses { meets(values, clause) }
}

// Returns values that meet every clause, or none if there are none. It never gives up. `guesses`
// has the value to try first for each variable.
pub fn solve(clauses: [Clause], guesses: [Bool]) -> List<Bool>? {
  claim if result is some(values) { meets_all(values, clauses) }
  claim every values: List<Bool> {
    if meets_all(values, clauses) { result is not none }
  }

  match learning.search(clauses, guesses) {
    :solved(values) => {
      if not is_solution(values, clauses) { panic("the search's answer breaks a clause") }
      values
    }
    :refuted(lemmas) => {
      if not is_refutation(lemmas, clauses) { panic("the search's reasons don't follow") }
      none
    }
  }
}

fn is_solution(values: [Bool], clauses: [Clause]) -> Bool {
  claim if result { meets_all(values, clauses) }

  clauses.all(clause => clause.any(literal => values.get(literal.variable) == literal.value))
}

// Whether the lemmas lead from the clauses to an empty one, which nothing meets.
fn is_refutation(lemmas: [Lemma], clauses: [Clause]) -> Bool {
  claim every values: List<Bool> {
    if meets_all(values, clauses) { not result }
  }

  var known = copy clauses
  for lemma in lemmas {
    if not lemma.follows_from(known) { return false }
    if lemma.clause.is_empty() { return true }
    known.push(lemma.clause)
  }

  false
}

fn Lemma.follows_from(self, known: [Clause]) -> Bool {
  claim every values: List<Bool> {
    if result and meets_all(values, known) { meets(values, @clause) }
  }

  var ruled_out = Set.of(@clause)
  for reason in @reasons {
    invariant every values: List<Bool>, literal: Literal {
      if meets_all(values, known) and not meets(values, @clause) and ruled_out.has(literal) {
        not is_true(literal, values)
      }
    }

    left = known[reason].first_where(literal => not ruled_out.has(literal)) else return true
    if known[reason].any(literal => literal != left and not ruled_out.has(literal)) { return false }
    ruled_out.add(left.negated())
  }

  false
}
