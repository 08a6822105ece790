// Patterns and designs for other tests to look at.
import random
import ./block { Block }
import ./corners { CornerDirections }
import ./design { Design, Refusal }
import ./model
import ./pattern { Layout, Pattern }
import ./pleats
import ./sheet { Shape }
import ./tiling { Tiling }
import ./twist { Shrink, Turn, Twist }

// The scale at which the tiling repeats that many times across 180 mm. It's worked out here, and
// not taken from the program, so that tests can check the program's.
pub fn scale_for(tiling: Tiling, repeats: F64) -> F64 {
  cell = tiling.cell()
  180.0 / repeats / max(cell.across.length(), cell.up.length())
}

pub fn sample_layout(tiling: Tiling, scale: F64, shrink: Shrink, turn: Turn) -> Layout {
  Layout { block: Block(tiling), twist: Twist.of(shrink, turn) else panic("it crosses"), scale }
}

// The directions that the search finds, before any trial.
pub fn first_directions(layout: Layout) -> List<CornerDirections> {
  pleats.choose(layout.block, layout.twist.pleat_angle) else panic("it doesn't fold")
}

pub fn sample(
  tiling: Tiling,
  shape: Shape,
  scale: F64 = 30.0,
  shrink: Shrink = 40.0,
  turn: Turn = 30.0,
) -> Pattern {
  layout = sample_layout(tiling, scale, shrink, turn)
  layout.pattern(first_directions(layout), shape.outline())
}

// One square twist in the middle of the sheet, 36 mm on a side, with pleats of 45 degrees.
pub fn single_twist() -> Pattern {
  turn = 45.0 - (0.1 / 2.0.sqrt()).asin().to_degrees()
  sample(:square, :square, scale: 360.0, shrink: 90.0, turn: turn)
}

// Why the program refuses the design, when it's asked for the whole pattern as `fold` does.
pub fn refusal_of(design: Design) -> Refusal? {
  _ = design.pattern() catch refusal { return refusal }
  none
}

// Any design with a few repeats. About half are refused. It comes from a seed, since
// generated numbers would crowd at the ends of their ranges.
pub fn any_design(seed: u64) -> Design {
  var rng = random.new(seed)
  draw_design(edit rng)
}

// The first design that the seed gives, of those that get as far as the trial.
pub fn tried_design(seed: u64) -> Design {
  var rng = random.new(seed)
  draw_tried_design(edit rng)
}

// The first design that the seed gives, of those that aren't refused.
pub fn accepted_design(seed: u64) -> Design {
  var rng = random.new(seed)
  loop {
    design = draw_design(edit rng)
    if passes_model_and_trial(design) { return design }
  }
}

// An accepted design with any number of repeats, and often the most that fit. It's on small paper,
// so that it's crowded without being slow. Half of them have about a thousand facets or more.
pub fn crowded_design(seed: u64) -> Design {
  var rng = random.new(seed)
  is_dense = rng.below(2) == 0
  loop {
    var design = Design { ..draw_design(edit rng), width: 50 + rng.below(20) }
    facets_per_cell = design.tiling.cell().tiles.sum(tile => tile.sides)
    if is_dense { design.repeats = (1500 / facets_per_cell).isqrt() }
    if not passes_model_and_trial(design) { continue }

    var most = design.repeats
    while model.local_refusal(Design { ..design, repeats: most + 1 }) is none { most += 1 }
    spare = if rng.below(3) == 0 { 0 } else { rng.below(most - design.repeats + 1) }
    return Design { ..design, repeats: most - spare }
  }
}

// The model of stacking is too slow to ask for every test, so the program says which designs
// collide. src/trial.tests compares the two.
fn passes_model_and_trial(design: Design) -> Bool {
  if model.local_refusal(design) is not none or model.is_blank(design) { return false }
  refusal = refusal_of(design)
  expect refusal is none | some(:layers_collide)
  refusal is none
}

fn draw_tried_design(edit rng: random.Rng) -> Design {
  loop {
    design = draw_design(edit rng)
    if model.local_refusal(design) is none { return design }
  }
}

fn draw_design(edit rng: random.Rng) -> Design {
  tiling = Tiling.all[rng.below(Tiling.all.size)]
  shape = Shape.all[rng.below(Shape.all.size)]
  repeats = 1 + rng.below(3)
  width = [180, 180, 50, 700, 50 + rng.below(130), 181 + rng.below(520)][rng.below(6)]

  // Round numbers put vertices on the sheet's edge, and make angles tie.
  if rng.below(4) == 0 {
    shrink = F64(5 + 5 * rng.below(19))
    return Design { tiling, shape, repeats, width, shrink, turn: F64(15 * (rng.below(11) - 5)) }
  }

  // One twist in four is within a hair of crossing, on either side. Another is a little short of
  // that, where the pleats get too narrow.
  shrink = 0.05 + 99.9 * rng.float()
  limit = (1.0 - shrink / 100.0).acos().to_degrees()
  share = match rng.below(4) {
    0 => 0.995 + 0.006 * rng.float()
    1 => 0.9 + 0.095 * rng.float()
    else => 1.2 * rng.float()
  }

  Design { tiling, shape, repeats, width, shrink, turn: limit * share * F64(2 * rng.below(2) - 1) }
}
