import ./samples { any_design, refusal_of }

// Takes the first sentence if it begins with those words, and returns the numbers in it.
fn take_advice(edit sentences: List<Str>, start: Str) -> List<Int>? {
  if not (try sentences.first()).starts_with(start) { return none }
  sentences.remove(0).words().filter_map(word => word.trim_suffix("°").to_int())
}

fn folds_either_way(design: Design, turns: [Int]) -> Bool {
  turns.all(
    turn => [turn, -turn].all(signed => refusal_of(Design { ..design, turn: F64(signed) }) is none)
  )
}

fn check_advice(refusal: Refusal, design: Design) {
  message = explain(refusal, design)
  all = message.split_text(". ").list()[1..]
  var unread = copy all
  if take_advice(edit unread, "Try a twist of") is some(turns) {
    expect folds_either_way(design, turns)
  }

  if take_advice(edit unread, "At most") is some([repeats]) {
    expect refusal_of(Design { ..design, repeats }) is none
      and refusal_of(Design { ..design, repeats: repeats + 1 }) is not none
  }

  if take_advice(edit unread, "It would fit on paper") is some([width]) {
    expect refusal_of(Design { ..design, width }) is none
      and refusal_of(Design { ..design, width: width - 1 }) is not none
  } else {
    expect refusal_of(Design { ..design, width: 700 }) is not none
  }

  if unread.size == all.size {
    usual = Design { ..design, repeats: 5, width: 180 }
    if take_advice(edit unread, "With 5 repeats on 180 mm, try a twist of") is some(numbers) {
      expect folds_either_way(usual, numbers[2..])
    } else {
      expect unread.pop() == "Try a shrink nearer 50."
      expect advice.working_turns(usual) is none
    }
  }

  expect unread.is_empty()
}

test "all of a refusal's advice works, and it's only general if nothing else helps" (seed: u64) {
  set_time_limit(120s)
  var design = any_design(seed)
  design.repeats *= 1 + Int(seed % 6)
  _ = design.pattern() catch refusal { return check_advice(refusal, design) }
}
