import ./design { Design }
import ./samples { accepted_design, sample, scale_for }
import ./sheet { Shape }
import ./tiling { Tiling }

fn is_near(a: F64, b: F64) -> Bool { (a - b).abs() < 1e-6 }

fn expect_nothing_stretched_or_lost(pattern: Pattern) {
  pieces = fold(pattern)
  expect is_near(pieces.sum(piece => plane.area(piece.folded).abs()), plane.area(pattern.sheet))
  for piece in pieces {
    for i in 0..piece.flat.size {
      for j in 0..i {
        expect is_near(
          (piece.flat[i] - piece.flat[j]).length(),
          (piece.folded[i] - piece.folded[j]).length(),
        )
      }
    }
  }
}

test "nothing is stretched or lost" {
  expect_nothing_stretched_or_lost(sample(each(Tiling.all), each(Shape.all)))
}

// From where each corner of each piece is on the sheet, to where it's folded.
fn corner_moves(pattern: Pattern) -> List<Segment> {
  var moves = List<Segment>()
  for piece in fold(pattern) {
    for i, from in piece.flat { moves.push(Segment { from, to: piece.folded[i] }) }
  }

  moves
}

fn expect_nothing_torn(pattern: Pattern) {
  moves = corner_moves(pattern)
  expect moves.all(
    a => moves.all(b => (a.from - b.from).length() > 1e-9 or (a.to - b.to).length() < 1e-6)
  )
}

test "nothing is torn, even at the sheet's edge" {
  expect_nothing_torn(sample(each(Tiling.all), :hexagon, turn: each(30.0, -45.0)))
}

test "nothing is torn, stretched or lost in any design" (seed: u64) {
  pattern = accepted_design(seed).pattern()
  expect_nothing_torn(pattern)
  expect_nothing_stretched_or_lost(pattern)
}

test "the paper turns over at every crease" {
  pattern = sample(each(Tiling.all), :square, scale: 50.0)
  pieces = fold(pattern)
  for crease in pattern.creases {
    beside = pieces.filter(piece => plane.depth(piece.flat, crease.line.middle()) > -1e-9)
    expect beside.size == 2
    expect plane.area(beside[0].folded) * plane.area(beside[1].folded) < 0.0
  }
}

// Three tiles of 48 mm lie face up across the sheet, and three pleats of 12 mm lie face down.
test "an unturned square grid folds to a smaller upright square" {
  pieces = fold(sample(:square, :square, scale: 60.0, shrink: 20.0, turn: 0.0))
  top_right =
    pieces.max_by(piece => piece.flat.sum(corner => corner.x + corner.y)) else panic("empty")
  at = top_right.flat.find_max_by(corner => corner.x + corner.y) else panic("empty")
  expect (top_right.folded[at] - vec2(54.0, 54.0)).length() < 1e-6
}

test "rows of twists hang level" {
  pieces = fold(sample(each(Tiling.square, Tiling.hexagon), :hexagon))
  neighbor = pieces.first_where(piece => plane.depth(piece.flat, vec2(30.0, 0.0)) > 0.0)
    else panic("missing")
  expect is_near(plane.heading(plane.center(neighbor.folded)), 0.0)
}

test "a grid that folds into a single stack hangs level" {
  scale = each(180.0, 90.0, 60.0, 36.0)
  pieces = fold(sample(:square, :square, scale: scale, shrink: 50.0, turn: 0.0))
  extent = plane.Bounds.around(pieces.flat_map(piece => piece.folded)).extent()
  expect is_near(extent.x, scale / 2.0) and is_near(extent.y, scale / 2.0)
}

test "every tiling's rows hang level at the usual number of repeats" {
  tiling = each(Tiling.all)
  (shrink, turn) = each((30.0, 30.0), (30.0, -40.0), (40.0, 30.0), (40.0, -45.0))
  design = Design { tiling, shrink, turn, repeats: 5, shape: tiling.sheet }
  pieces = fold(design.pattern())

  // These two facets are copies of each other, one repeat apart.
  step = tiling.cell().across * scale_for(tiling, 5.0)
  centers = [origin, step].map(point => {
    piece = pieces.max_by(piece => plane.depth(piece.flat, point)) else panic("empty")
    plane.center(piece.folded)
  })

  row = centers[1] - centers[0]
  expect row.cross(step).atan2(row.dot(step)).to_degrees().abs() < 1e-6
}

// For each two corners that are one repeat apart, how far the second folds from the ray that leaves
// the first in the same direction as on the sheet.
fn row_errors(design: Design, pattern: Pattern) -> List<F64> {
  cell = design.tiling.cell()
  scale = scale_for(design.tiling, F64(design.repeats))
  moves = corner_moves(pattern)
  var errors = List<F64>()
  for step in [cell.across * scale, cell.up * scale] {
    for first in moves {
      second =
        moves.first_where(move => (move.from - first.from - step).length() < 1e-9) else continue
      row = second.to - first.to
      errors.push((row - step * (row.length() / step.length())).length())
    }
  }

  errors
}

test "a mixed tiling that folds up small hangs level" {
  design = Design { tiling: :snub_square, shrink: 50.0, turn: 16.0, repeats: 2, shape: :square }
  errors = row_errors(design, design.pattern())
  expect not errors.is_empty() and errors.all(error => error < 1e-6)
}

// This design's layers would collide, so it's laid out directly.
test "a mixed tiling that folds into a single stack hangs level" {
  design = Design { tiling: :truncated_square, shrink: 50.0, turn: 1.0, repeats: 2, shape: :square }
  scale = scale_for(design.tiling, 2.0)
  errors =
    row_errors(design, sample(design.tiling, design.shape, scale, design.shrink, design.turn))
  expect not errors.is_empty() and errors.all(error => error < 1e-6)
}

test "the rows of any design hang exactly as they lie on the sheet" (seed: u64) {
  design = accepted_design(seed)
  expect row_errors(design, design.pattern()).all(error => error < 1e-6)
}
