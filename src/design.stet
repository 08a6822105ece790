// Turns the folder's choices into a crease pattern, or says why they can't be folded.
import ./block { Block }
import ./corners { CornerDirections, as_answer }
import ./inspection
import ./pattern { Layout, Pattern }
import ./pleats
import ./sheet { Shape, Width }
import ./tiling { Tiling }
import ./trial
import ./twist { Shrink, Turn, Twist }

// How many times the tiling repeats across the sheet.
pub type Repeats = Int where it >= 1, "has to be at least 1"

pub const usual_repeats = 5

pub data Design {
  tiling: Tiling,
  shrink: Shrink,
  turn: Turn,
  repeats: Repeats,
  shape: Shape,
  width: Width = sheet.usual_width,
}

pub type Refusal = creases_cross | narrow_pleats | no_directions | layers_collide | no_creases

// Nobody can fold a pleat that's narrower than this, in millimeters.
pub const least_pleat_width = 0.5

// A pleat of exactly that width can measure a little less, but not by this much.
const pleat_rounding = 1e-12

// What the claims mean by a design's layout and its trial piece. The code works out its own.
spec fn laid_out(design: Design, twist: Twist) -> Layout {
  Layout { block: Block(design.tiling), twist, scale: design.scale() }
}

spec fn trial_piece(design: Design, layout: Layout) -> Layout {
  Layout { ..layout, scale: Design { ..design, repeats: 4 }.scale() }
}

// The pattern is on the usual sheet. The design's width only decides whether it's too fine to fold.
pub fn Design.pattern(self) -> Pattern {
  // It's the plan on the sheet that was asked for, or is refused as the plan is. So the plan's
  // claims apply to it.
  claim if succeeds {
    @plan() returns (layout, directions)
      and identical(result, layout.pattern(directions, @shape.outline()))
  }

  claim if fails refusal { @plan() fails planned and planned == refusal }

  // There's always something to fold, and each vertex folds flat.
  claim if succeeds { result.creases.size > 0 }
  claim if succeeds {
    inspection.passes(result) and inspection.differ_by_two_everywhere(result)
  }

  (layout, directions) = @plan()
  pattern = layout.pattern(directions, @shape.outline())
  if not inspection.passes(pattern) { panic("a vertex of the drawn pattern doesn't fold flat") }
  pattern
}

// Any two widths that are accepted have the same creases, with the same mountains and valleys.
pub proof fn width_never_changes_the_pattern(design: Design, width: Width) {
  claim if design.pattern() returns first
      and (Design { ..design, width }).pattern() returns second {
    identical(first, second)
  }
}

// A design that folds at one width is only refused at another for its narrow pleats.
pub proof fn width_only_refuses_narrow_pleats(design: Design, width: Width) {
  claim if design.pattern() returns _ and (Design { ..design, width }).pattern() fails refusal {
    refusal == :narrow_pleats
  }
}

// Everything that can refuse a design is here, and none of it takes longer for more repeats. The
// claims follow the refusals, in the order that they're tested.
pub fn Design.plan(self) -> (Layout, List<CornerDirections>) {
  claim (fails Refusal.creases_cross) == (Twist.of(@shrink, @turn) is none)

  // Pleats are too narrow just when one would print under 0.5 mm across, by more than rounding.
  claim if Twist.of(@shrink, @turn) is some(twist) {
    printed = laid_out(self, twist).narrowest_pleat() * (F64(@width) / 180.0)
    (fails Refusal.narrow_pleats) == (printed < 0.5 - 1e-12)
  }

  // Nobody is told that no directions work when some do.
  claim if fails Refusal.no_directions and Twist.of(@shrink, @turn) is some(twist) {
    every directions: List<CornerDirections> {
      not pleats.fold_flat(Block(@tiling), twist.pleat_angle, directions)
    }
  }

  // Nobody is told that the layers would collide when some allowed directions stack the trial
  // piece.
  claim if fails Refusal.layers_collide and Twist.of(@shrink, @turn) is some(twist) {
    piece = trial_piece(self, laid_out(self, twist))
    if trial.rules_for(piece) is some(rules) {
      every directions: List<CornerDirections> {
        not (trial.are_allowed(piece, directions) and rules.permit(as_answer(directions)))
      }
    }
  }

  // The plan is the layout that was asked for and its directions, unless it has none or is blank.
  // The width has no say in any of that.
  claim if Twist.of(@shrink, @turn) is some(twist) and not (fails Refusal.narrow_pleats) {
    at_180 = Design { ..self, width: 180 }
    wanted = laid_out(at_180, twist)
    if succeeds {
      at_180.directions(wanted) returns chosen
        and wanted.has_crease_on(@shape.outline())
        and identical(result, (wanted, chosen))
    } else {
      at_180.directions(wanted) fails _ or not wanted.has_crease_on(@shape.outline())
    }
  }

  layout = @layout()
  directions = @directions(layout)
  if not layout.has_crease_on(@shape.outline()) { fail Refusal.no_creases }
  (layout, directions)
}

pub fn Design.layout(self) -> Layout {
  twist = Twist.of(@shrink, @turn) else fail Refusal.creases_cross
  layout = Layout { block: Block(@tiling), twist, scale: @scale() }
  narrowest = layout.narrowest_pleat() * sheet.enlargement(@width)
  if narrowest < least_pleat_width - pleat_rounding { fail Refusal.narrow_pleats }
  layout
}

// These are the same whatever the repeats, the sheet and its width.
fn Design.directions(self, layout: Layout) -> List<CornerDirections> {
  // They pass the local tests at every corner.
  claim if succeeds {
    pleats.fold_flat(layout.block, layout.twist.pleat_angle, result)
  }

  // They stack the trial piece.
  claim if succeeds {
    trial.rules_for(trial_piece(self, layout)) is some(rules) and rules.permit(as_answer(result))
  }

  // They're the ones that the trial chose, so its claims apply to them.
  claim if succeeds {
    any trial.choose(_, _) returned choice { choice is some(chosen) and chosen == result }
  }

  usual = if @tiling == :square and @turn == 0.0 {
    pleats.plain(layout.block, layout.twist.pleat_angle)
  } else {
    pleats.choose(layout.block, layout.twist.pleat_angle) else fail Refusal.no_directions
  }

  piece = Layout { ..layout, scale: Design { ..self, repeats: trial.repeats }.scale() }
  trial.choose(piece, usual) else fail Refusal.layers_collide
}

pub fn Design.is_accepted(self) -> Bool {
  _ = @plan() catch Refusal(_) { return false }
  true
}

fn Design.scale(self) -> F64 {
  cell = @tiling.cell()
  F64(sheet.usual_width) / F64(@repeats) / max(cell.across.length(), cell.up.length())
}

pub fn Design.title(self) -> Text {
  "{@tiling.title()} ({@tiling.polygons}), shrink {@shrink}%, twist {@turn}°"
}

// Everything that the program makes says this.
pub const caution = "Locally foldable only: each vertex folds flat, but layers might still collide."
