import random

fn yes(variable: Size) -> Literal { Literal { variable, value: true } }
fn no(variable: Size) -> Literal { Literal { variable, value: false } }

fn has_solution(clauses: [Clause], count: Size) -> Bool {
  for bits in 0..(1 << count) {
    if clauses.all(clause => clause.any(it => ((bits >> it.variable) & 1) == Int(it.value))) {
      return true
    }
  }

  false
}

test "the guesses are kept where nothing rules them out" {
  expect solve([], [true, false]) == [true, false]
  expect solve([[no(0), yes(1)]], [true, false, true]) == [true, true, true]
}

type Few = Int where 0 <= it < 4

// These include empty clauses, and ones that name a variable twice.
test "odd clauses are solved just when some values meet them" (sketch: List<List<(Few, Bool)>>) {
  clauses = sketch.map(clause => clause.map(((variable, value)) => Literal { variable, value }))
  expect (solve(clauses, [false; 4]) is not none) == has_solution(clauses, 4)
}

// About half of these can be met, and it takes some learning to tell which.
test "hard clauses are solved just when some values meet them" (seed: u64) {
  var rng = random.new(seed)
  clauses = List.filled_by(50, _ => List.filled_by(3, _ => {
    Literal { variable: rng.below(10), value: rng.below(2) == 0 }
  }))

  expect (solve(clauses, [true; 10]) is not none) == has_solution(clauses, 10)
}

test "six pigeons can have a hole each only if there are six holes" {
  holes = each(5, 6)
  var clauses = List<Clause>()
  for pigeon in 0..6 {
    clauses.push(List.filled_by(holes, hole => yes(6 * hole + pigeon)))
    for other in 0..pigeon {
      for hole in 0..holes { clauses.push([no(6 * hole + pigeon), no(6 * hole + other)]) }
    }
  }

  expect (solve(clauses, [false; 36]) is not none) == (holes == 6)
}

test "the checks reject a wrong answer, and reasons that don't follow" {
  clauses: List<Clause> = [[yes(0), yes(1)], [no(0)], [no(1)]]
  expect not is_solution([true, false], clauses) and not is_solution([], clauses[1..])
  expect is_refutation([Lemma { clause: [], reasons: [1, 2, 0] }], clauses)
  expect not is_refutation([Lemma { clause: [], reasons: [0, 1] }], clauses)
  expect not is_refutation([Lemma { clause: [], reasons: [1, 0] }], clauses)
  expect not is_refutation([Lemma { clause: [yes(1)], reasons: [1, 0] }], clauses)
}
