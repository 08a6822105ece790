import ./model
import ./samples { any_design }
import ./stack_model

test "the twists that are suggested are just those that work, either way" {
  design = Design { tiling: each(Tiling.all), shrink: 10.0, turn: 30.0, repeats: 2, shape: :square }
  (least, most) = working_turns(design) else panic("nothing works")
  for degrees in -90..=90 {
    turned = Design { ..design, turn: F64(degrees) }
    expect turned.is_accepted() == (least <= degrees.abs() <= most)
  }
}

test "a suggested range never has a gap in it" {
  expect longest_run([true, false, true, true, false, true, true]) == (2, 3)
  expect longest_run([false, true]) == (1, 1) and longest_run([false, false]) is none
}

// The model of stacking is too slow to ask about every twist, so it's asked where a range begins.
test "the repeats and twists that are suggested are just those that the model accepts" (seed: u64) {
  set_time_limit(120s)
  var design = any_design(seed)
  design.repeats *= 1 + Int(seed % 40)

  var most: Repeats? = none
  for repeats in 1..design.repeats {
    fewer = Design { ..design, repeats }
    if model.local_refusal(fewer) is none and not model.is_blank(fewer) { most = repeats }
  }

  if most is not none and not stack_model.can_stack(design) { most = none }
  expect fewer_repeats(design) == most

  turns = working_turns(design)
  for degrees in -90..=90 {
    turned = Design { ..design, turn: F64(degrees) }
    is_suggested = turns is some((low, high)) and low <= degrees.abs() <= high

    // Laying out so many sheets would be too slow, so this only plans them.
    var refusal: Refusal? = none
    _ = turned.plan() catch reason { refusal = reason }
    expect is_suggested == (refusal is none)
    expect model.local_refusal(turned)
      == if refusal is some(:layers_collide | :no_creases) { none } else { refusal }
    if refusal is none | some(:no_creases) {
      expect model.is_blank(turned) == (refusal == :no_creases)
    }
  }

  if turns is some((low, _)) {
    expect stack_model.refusal(Design { ..design, turn: F64(low) }) is none
    expect low == 0 or stack_model.refusal(Design { ..design, turn: F64(low - 1) }) is not none
  }
}
