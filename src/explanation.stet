// Puts a refusal into words: why the design was refused, and then what to try.
import ./advice { TurnRange }
import ./design { Design, Refusal, least_pleat_width, usual_repeats }
import ./sheet
import ./twist

pub fn explain(refusal: Refusal, design: Design) -> Text {
  changes = single_changes(refusal, design)
  what_to_try = if changes.is_empty() { fresh_start(design) } else { changes.join(" ") }
  "{reason(refusal, design)}. {what_to_try}"
}

fn reason(refusal: Refusal, design: Design) -> Text {
  limit = twist.crossing_limit(design.shrink).to_fixed(2)
  match refusal {
    :creases_cross => "at this shrink, creases cross once the twist reaches {limit}°"
    :narrow_pleats => "some creases would be less than {least_pleat_width} mm apart"
    :no_directions => "no mountains and valleys pass the local folding tests at so small a twist"
    :layers_collide => "the layers would collide at this shrink and twist"
    :no_creases => "no crease would fall on the sheet"
  }
}

// A sentence for each change that would be enough by itself.
fn single_changes(refusal: Refusal, design: Design) -> List<Text> {
  var changes = List<Text>()
  if advice.working_turns(design) is some(turns) {
    changes.push("Try a twist of {turns_text(turns)}.")
  }

  if refusal == :narrow_pleats {
    if advice.fewer_repeats(design) is some(most) {
      changes.push("At most {most.with_noun("repeat", "repeats")} would fit.")
    }

    if advice.least_width(design) is some(width) {
      changes.push("It would fit on paper {width} mm wide.")
    }
  }

  changes
}

// Where to start again, when no single change would do.
fn fresh_start(design: Design) -> Text {
  turns = advice.listed_turns(design.tiling, design.shrink) else return "Try a shrink nearer 50."
  "With {usual_repeats} repeats on {sheet.usual_width} mm, try a twist of {turns_text(turns)}."
}

pub fn turns_text(turns: TurnRange) -> Text {
  (least, most) = turns
  if least == most { "{least}° either way" } else { "{least}° to {most}° either way" }
}
