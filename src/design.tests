import random
import ./crease_view
import ./folding
import ./model
import ./pattern { Crease }
import ./pictures { elements }
import ./plane { Segment }
import ./samples { accepted_design, any_design, first_directions, refusal_of }
import ./stack_model

const usual = Design { tiling: :hexagon, shrink: 40.0, turn: 30.0, repeats: 2, shape: :square }
const blank = Design { tiling: :triangle, shrink: 90.0, turn: 45.0, repeats: 1, shape: :hexagon }

test "each kind of refusal" {
  expect Design { ..usual, turn: 54.0 }.pattern() fails :creases_cross
  expect Design { ..usual, turn: 5.0 }.pattern() fails :no_directions
  expect Design { ..usual, turn: 53.13 }.pattern() fails :narrow_pleats
  expect Design { ..usual, tiling: :truncated_square, turn: 17.0 }.pattern() fails :layers_collide
  expect blank.pattern() fails :no_creases
}

test "a blank sheet is the last reason to refuse a design" {
  (shrink, turn, reason) =
    each((90.0, 84.0, Refusal.narrow_pleats), (99.0, 20.0, Refusal.no_directions))
  design = Design { ..blank, shrink, turn }
  expect model.is_blank(design) and refusal_of(design) == reason
}

// The triangle tiling has the only facet that can hold a whole sheet, so random designs seldom do.
test "a large middle facet is refused just when the model's sheet is blank" (seed: u64) {
  var rng = random.new(seed)
  shrink = 75.0 + 25.0 * rng.float()
  design = Design { ..blank, shrink, turn: 180.0 * rng.float() - 90.0, shape: each(Shape.all) }
  expect (refusal_of(design) == :no_creases)
    == (model.is_blank(design) and stack_model.refusal(design) == :no_creases)
}

test "extreme numbers are refused before any work is done" {
  expect Design {
    ..usual,
    turn: 0.0,
    shrink: each(1e-300, 99.999999),
  }.pattern() fails :narrow_pleats

  expect Design { ..usual, repeats: Int.max_value() }.pattern() fails :narrow_pleats
}

test "a square sheet has as many twists across as were asked for" {
  repeats = each(1..=4)
  pattern = Design { ..usual, tiling: :square, shrink: 90.0, turn: 0.0, repeats }.pattern()
  expect pattern.facets.size == (2 * repeats + 1).pow(2)
}

// Round numbers often put vertices and creases exactly on the sheet's edge.
type Fives = Int where 1 <= it <= 19
type Fifteens = Int where -5 <= it <= 5
type FewRepeats = Int where 1 <= it <= 4

test "whatever isn't refused folds into one whole sheet" (
  tiling: Tiling,
  shape: Shape,
  fives: Fives,
  fifteens: Fifteens,
  repeats: FewRepeats,
) {
  design = Design { tiling, shape, shrink: F64(5 * fives), turn: F64(15 * fifteens), repeats }
  pattern = design.pattern() catch refusal {
    expect (refusal == :creases_cross)
      == (design.turn.abs() > twist.crossing_limit(design.shrink) - 1e-9)
    return
  }

  paper = folding.fold(pattern).sum(piece => plane.area(piece.folded).abs())
  expect (paper - plane.area(pattern.sheet)).abs() < 1e-6
}

test "a design is refused just when the plain model says, and for its reason" (seed: u64) {
  set_time_limit(120s)
  design = any_design(seed)
  expect refusal_of(design) == stack_model.refusal(design)
}

test "the repeats that are accepted end just where the model's pleats get too narrow" (seed: u64) {
  var design = accepted_design(seed)
  while model.local_refusal(design) is none { design.repeats += 1 }
  expect design.plan() fails :narrow_pleats
  expect Design { ..design, repeats: design.repeats - 1 }.is_accepted()
}

// With no twist, the square grid's pleats are as wide as what a tile of 180 mm loses or keeps.
test "a pleat can be as narrow as 0.5 mm" {
  grid = Design { ..usual, tiling: :square, turn: 0.0, repeats: 1 }
  expect refusal_of(Design { ..grid, shrink: each(0.2778, 99.7222) }) is none
  expect refusal_of(Design { ..grid, shrink: each(0.2777, 99.7223) }) == :narrow_pleats
}

// With nine repeats a tile is 20 mm wide, and 2.5% of that is 0.5 mm.
test "exactly 0.5 mm is accepted however it rounds, and a hair less isn't" {
  nines = each(1..=20)
  grid = Design { ..usual, tiling: :square, turn: 0.0, repeats: 9 * nines }
  (shrink, hair) = each((2.5 * F64(nines), -1e-9), (100.0 - 2.5 * F64(nines), 1e-9))
  expect Design { ..grid, shrink }.is_accepted()
  expect Design { ..grid, shrink: shrink + hair }.plan() fails :narrow_pleats
}

// The first has tiles of 1 mm, and the others have one tile as wide as the sheet.
test "the limit is 0.5 mm on the printed sheet, at every width" {
  for width in 50..=700 {
    share = 50.0 / F64(width)
    for (repeats, shrink, hair) in [
      (width, 50.0, 1e-9),
      (1, share, -1e-9),
      (1, 100.0 - share, 1e-9),
    ] {
      grid = Design { ..usual, tiling: :square, shrink, turn: 0.0, repeats, width }
      _ = grid.layout()
      expect Design { ..grid, shrink: shrink + hair }.plan() fails :narrow_pleats
    }
  }
}

fn Design.drawn_lines(self) -> List<Segment> {
  pictures.creases(elements(crease_view.draw("", @pattern(), @width))).map(crease => crease.line)
}

fn is_same_line(a: Segment, b: Segment) -> Bool {
  (a.from + a.to - b.from - b.to).max_abs_component() < 1e-5
    and min((a.from - b.from).length(), (a.from - b.to).length()) < 1e-5
}

test "the drawn creases are those of the tiling, shrunk and turned as was asked" (seed: u64) {
  design = accepted_design(seed)
  drawn = design.drawn_lines()
  wanted = model.creases(design)
  expect drawn.all(line => wanted.any(other => is_same_line(line, other)))

  sheet = model.printed_sheet(design)
  for line in wanted.filter(line => plane.depth(sheet, line.middle()) > 1e-4) {
    expect drawn.count(other => is_same_line(line, other)) == 1
  }
}

// The middle tile is 36 mm wide. Turned clockwise, its top left corner rises toward the top middle.
test "a negative twist turns the tiles clockwise" {
  design = Design { ..usual, tiling: :square, shrink: 80.0, turn: -30.0, repeats: 1 }
  expect crease_view.draw("", design.pattern()).contains("M-6.588457,-24.588457L")
}

test "no two drawn creases cross, in any design that the program accepts" (seed: u64) {
  lines = any_design(seed).drawn_lines() catch Refusal(_) { return }
  expect not model.any_two_cross(lines)
}

// This measures the picture with no help from src/inspection.stet.
test "every drawn vertex passes both of the spec's tests" (seed: u64) {
  design = accepted_design(seed)
  creases = pictures.creases(elements(crease_view.draw("", design.pattern(), design.width)))
  ends = creases.flat_map(
    crease => [
      crease,
      Crease { ..crease, line: Segment { from: crease.line.to, to: crease.line.from } },
    ][..]
  )

  sheet = model.printed_sheet(design)
  inside = ends.filter(end => plane.depth(sheet, end.line.from) > 1e-4)
  for _, rays in inside.group_by(end => plane.key(end.line.from)) {
    expect rays.size == 4 and rays.count(ray => ray.direction == :mountain) is 1 | 3

    // Coordinates have six places, so a short crease's heading is less exact.
    rounding = rays.sum(ray => (1.5e-6 / ray.line.span().length()).to_degrees())
    headings = rays.map(ray => plane.heading(ray.line.span())).sorted_by(heading => heading)
    expect (headings[1] - headings[0] + headings[3] - headings[2] - 180.0).abs() < rounding
  }
}

test "with no twist, the square grid's pleats fold back and forth" {
  pattern = Design { ..usual, tiling: :square, shrink: 10.0, turn: 0.0, repeats: 2 }.pattern()

  // A level line through the middle meets two pleats of 9 mm, between tiles of 81 mm.
  met = pattern.creases.filter(crease => crease.line.from.y * crease.line.to.y < 0.0)
  [a, b, c, d] = met.sorted_by(crease => crease.line.from.x) else panic("not two pleats")
  expect a.direction != b.direction and c.direction != d.direction
}

// The first pleats are made in a flat sheet, so each of their lines folds one way from end to end.
test "plain square pleats have four whole lines to fold first" {
  pattern = Design { ..usual, tiling: :square, shrink: 10.0, turn: 0.0, repeats: 2 }.pattern()
  whole = pattern.creases.filter(crease => pattern.creases.all(other => {
    other.direction == crease.direction or crease.line.offset(other.line.middle()).abs() > 1.0
  }))

  // The other four lines cut each into five creases.
  expect whole.size == 4 * 5

  // README.md says to begin with the upright lines.
  expect whole.all(crease => crease.line.span().x.abs() < 1e-9)
}

test "the square tiling with no twist is pleated one way and then the other" (seed: u64) {
  var rng = random.new(seed)
  design = Design {
    tiling: :square,
    shrink: if rng.below(2) == 0 { F64(5 + 5 * rng.below(19)) } else { 0.05 + 99.9 * rng.float() },
    turn: [0.0, -0.0][rng.below(2)],
    repeats: 1 + rng.below(12),
    shape: Shape.all[rng.below(Shape.all.size)],
  }

  pattern = design.pattern() catch refusal {
    expect refusal == model.local_refusal(design)
    return
  }

  expect model.is_pleated_both_ways(pictures.creases(elements(crease_view.draw("", pattern))))
}

test "every other design starts from the directions that the search finds" {
  (tiling, shrink, turn) = each(
    (Tiling.square, 40.0, 1e-9),
    (Tiling.square, 40.0, -1.0),
    (Tiling.truncated_square, 10.0, 0.0),
    (Tiling.truncated_trihexagonal, 10.0, 0.0),
  )
  (layout, directions) = Design { ..usual, tiling, shrink, turn, repeats: 4 }.plan()
  expect directions == trial.choose(layout, first_directions(layout))
}

test "plain pleats are kept, at any shrink" {
  (layout, directions) =
    Design { ..usual, tiling: :square, shrink: F64(5 * each(1..20)), turn: 0.0 }.plan()
  expect directions == pleats.plain(layout.block, layout.twist.pleat_angle)
}

// Here folds are neither quite along the same line nor clear of each other.
test "a square twist is accepted however slight, even in a single stack" {
  turn = each(1e-9, 1e-7, -1e-6, 3e-6, 1e-5, -1e-4, 1e-3)
  expect Design { ..usual, tiling: :square, shrink: each(40.0, 50.0, 50.00001), turn }.is_accepted()
}

// One repeat has pleats over 0.5 mm across, where the trial piece's are under that.
test "the trial piece's pleats may be too narrow to fold" {
  design = Design { ..usual, tiling: :square, turn: 52.7, repeats: 1 }
  expect design.is_accepted() and refusal_of(Design { ..design, repeats: 4 }) == :narrow_pleats
}

test "the directions are the same whatever the repeats and the sheet" (seed: u64) {
  design = accepted_design(seed)
  other = Design { ..design, repeats: design.repeats + Int(seed % 9), shape: each(Shape.all) }
  if model.is_blank(other) { return }
  (_, directions) = other.plan() catch :narrow_pleats { return }
  expect directions == Design { ..design, repeats: 1, shape: :square }.plan().1
}

test "a small sheet stacks with the directions that are printed" (seed: u64) {
  set_time_limit(120s)
  design = accepted_design(seed)
  pattern = design.pattern()
  creases = pictures.creases(elements(crease_view.draw("", pattern)))
  expect stack_model.stacks(pattern) and stack_model.is_allowed(pattern, design)
  expect pattern.creases.all(crease => creases.any(drawn => {
    drawn.direction == crease.direction and is_same_line(drawn.line, crease.line)
  }))
}

test "so do the middle 4 repeats of a larger sheet" {
  (tiling, shrink, turn) = each(
    (Tiling.triangle, 50.0, 25.0),
    (Tiling.square, 40.0, 15.0),
    (Tiling.trihexagonal, 70.0, -35.0),
  )

  pattern = Design { tiling, shrink, turn, repeats: 7, shape: tiling.sheet }.pattern()
  sheet = Shape.square.outline().map(corner => corner * (4.0 / 7.0))
  creases =
    pattern.creases.filter_map(crease => Crease { ..crease, line: try crease.line.clip(sheet) })
  expect stack_model.stacks(Pattern {
    ..pattern,
    sheet,
    creases: creases.filter(crease => plane.depth(sheet, crease.line.middle()) > 1e-6),
  })
}
