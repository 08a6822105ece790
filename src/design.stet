// Turns the folder's choices into a crease pattern, or says why they can't be folded.
import ./block { Block }
import ./corners { CornerDirections, as_answer }
import ./inspection
import ./pattern { Layout, Pattern }
import ./pleats
import ./sheet { Shape, Width }
import ./tiling { Tiling }
import ./trial
import ./twist { Shrink, Turn, Twist }

// How many times the tiling repeats across the sheet.
pub type Repeats = Int where it >= 1, "has to be at least 1"

pub const usual_repeats = 5

pub data Design {
  tiling: Tiling,
  shrink: Shrink,
  turn: Turn,
  repeats: Repeats,
  shape: Shape,
  width: Width = sheet.usual_width,
}

pub type Refusal = creases_cross | narrow_pleats | no_directions | layers_collide | no_creases

// Nobody can fold a pleat that's narrower than this, in millimeters.
pub const least_pleat_width = 0.5

// A pleat of exactly that width can measure a little less, but not by this much.
const pleat_rounding = 1e-12

// The pattern is on the usual sheet. The design's width only decides whether it's too fine to fold.
pub fn Design.pattern(self) -> Pattern {
  claim if succeeds {
    inspection.passes(result) and inspection.differ_by_two_everywhere(result)
  }

  // There's always something to fold.
  claim if succeeds { result.creases.size > 0 }

  claim (fails Refusal.creases_cross) == (Twist.of(@shrink, @turn) is none)

  // Nobody is told that no directions work when some do.
  claim if fails Refusal.no_directions and Twist.of(@shrink, @turn) is some(twist) {
    every directions: List<CornerDirections> {
      not pleats.fold_flat(Block(@tiling), twist.pleat_angle, directions)
    }
  }

  // Nobody is told that the layers would collide when some allowed directions stack the trial
  // piece.
  claim if fails Refusal.layers_collide and Twist.of(@shrink, @turn) is some(twist) {
    piece = Layout { block: Block(@tiling), twist, scale: Design { ..self, repeats: 4 }.scale() }
    if trial.rules_for(piece) is some(rules) {
      every directions: List<CornerDirections> {
        not (trial.are_allowed(piece, directions) and rules.permit(as_answer(directions)))
      }
    }
  }

  // Pleats are too narrow just when one would print under 0.5 mm across, by more than rounding.
  claim if Twist.of(@shrink, @turn) is some(twist) {
    laid_out = Layout { block: Block(@tiling), twist, scale: @scale() }.narrowest_pleat()
    (fails Refusal.narrow_pleats) == (laid_out * (F64(@width) / 180.0) < 0.5 - 1e-12)
  }

  // The directions that are laid out pass the local tests at every corner.
  claim before Layout.pattern(layout, directions, _) {
    pleats.fold_flat(layout.block, layout.twist.pleat_angle, directions)
  }

  // The directions that are laid out stack the trial piece.
  claim before Layout.pattern(layout, directions, _) {
    trial.rules_for(Layout { ..layout, scale: Design { ..self, repeats: 4 }.scale() })
        is some(rules)
      and rules.permit(as_answer(directions))
  }

  // They're the ones that the trial chose, so its claims apply to them.
  claim before Layout.pattern(_, directions, _) {
    any trial.choose(_, _) returned choice { choice is some(chosen) and chosen == directions }
  }

  // What's laid out is the tiling and the twist that were asked for, on the sheet that was.
  claim before Layout.pattern(layout, _, outline) {
    identical(layout.block, Block(@tiling))
      and Twist.of(@shrink, @turn) is some(twist)
      and identical(layout.twist, twist)
      and identical(outline, @shape.outline()[..])
  }

  // The width has no say in the layout, in its directions, or in whether it has any or is blank.
  claim if Twist.of(@shrink, @turn) is some(twist) and not (fails Refusal.narrow_pleats) {
    at_180 = Design { ..self, width: 180 }
    laid_out = Layout { block: Block(@tiling), twist, scale: at_180.scale() }
    if succeeds {
      at_180.directions(laid_out) returns chosen
        and laid_out.has_crease_on(@shape.outline())
        and identical(result, laid_out.pattern(chosen, @shape.outline()))
    } else {
      at_180.directions(laid_out) fails _ or not laid_out.has_crease_on(@shape.outline())
    }
  }

  (layout, directions) = @plan()
  pattern = layout.pattern(directions, @shape.outline())
  if not inspection.passes(pattern) { panic("a vertex of the drawn pattern doesn't fold flat") }
  pattern
}

// Any two widths that are accepted have the same creases, with the same mountains and valleys.
pub proof fn width_never_changes_the_pattern(design: Design, width: Width) {
  claim if design.pattern() returns first
      and (Design { ..design, width }).pattern() returns second {
    identical(first, second)
  }
}

// A design that folds at one width is only refused at another for its narrow pleats.
pub proof fn width_only_refuses_narrow_pleats(design: Design, width: Width) {
  claim if design.pattern() returns _ and (Design { ..design, width }).pattern() fails refusal {
    refusal == :narrow_pleats
  }
}

// Everything that can refuse a design is here, and none of it takes longer for more repeats.
pub fn Design.plan(self) -> (Layout, List<CornerDirections>) {
  layout = @layout()
  directions = @directions(layout)
  if not layout.has_crease_on(@shape.outline()) { fail Refusal.no_creases }
  (layout, directions)
}

pub fn Design.layout(self) -> Layout {
  twist = Twist.of(@shrink, @turn) else fail Refusal.creases_cross
  layout = Layout { block: Block(@tiling), twist, scale: @scale() }
  narrowest = layout.narrowest_pleat() * sheet.enlargement(@width)
  if narrowest < least_pleat_width - pleat_rounding { fail Refusal.narrow_pleats }
  layout
}

// These are the same whatever the repeats, the sheet and its width.
fn Design.directions(self, layout: Layout) -> List<CornerDirections> {
  usual = if @tiling == :square and @turn == 0.0 {
    pleats.plain(layout.block, layout.twist.pleat_angle)
  } else {
    pleats.choose(layout.block, layout.twist.pleat_angle) else fail Refusal.no_directions
  }

  piece = Layout { ..layout, scale: Design { ..self, repeats: trial.repeats }.scale() }
  trial.choose(piece, usual) else fail Refusal.layers_collide
}

pub fn Design.is_accepted(self) -> Bool {
  _ = @plan() catch Refusal(_) { return false }
  true
}

fn Design.scale(self) -> F64 {
  cell = @tiling.cell()
  F64(sheet.usual_width) / F64(@repeats) / max(cell.across.length(), cell.up.length())
}

pub fn Design.title(self) -> Text {
  "{@tiling.title()} ({@tiling.polygons}), shrink {@shrink}%, twist {@turn}°"
}

// Everything that the program makes says this.
pub const caution = "Locally foldable only: each vertex folds flat, but layers might still collide."
