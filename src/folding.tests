import ./samples { sample }
import ./sheet { Shape }
import ./tiling { Tiling }

fn is_near(a: F64, b: F64) -> Bool { (a - b).abs() < 1e-6 }

test "nothing is stretched or lost" {
  pattern = sample(each(Tiling.all), each(Shape.all))
  pieces = fold(pattern)
  expect is_near(pieces.sum(piece => plane.area(piece.folded).abs()), plane.area(pattern.sheet))
  for piece in pieces {
    for i in 0..piece.flat.size {
      for j in 0..i {
        expect is_near(
          (piece.flat[i] - piece.flat[j]).length(),
          (piece.folded[i] - piece.folded[j]).length(),
        )
      }
    }
  }
}

test "nothing is torn, even at the sheet's edge" {
  var moves = List<Segment>()
  for piece in fold(sample(each(Tiling.all), :hexagon, turn: each(30.0, -45.0))) {
    for i, from in piece.flat { moves.push(Segment { from, to: piece.folded[i] }) }
  }

  expect moves.all(
    a => moves.all(b => (a.from - b.from).length() > 1e-9 or (a.to - b.to).length() < 1e-6)
  )
}

test "the paper turns over at every crease" {
  pattern = sample(each(Tiling.all), :square, scale: 50.0)
  pieces = fold(pattern)
  for crease in pattern.creases {
    beside = pieces.filter(piece => plane.depth(piece.flat, crease.line.middle()) > -1e-9)
    expect beside.size == 2
    expect plane.area(beside[0].folded) * plane.area(beside[1].folded) < 0.0
  }
}

// Three tiles of 48 mm lie face up across the sheet, and three pleats of 12 mm lie face down.
test "an unturned square grid folds to a smaller upright square" {
  pieces = fold(sample(:square, :square, scale: 60.0, shrink: 20.0, turn: 0.0))
  top_right =
    pieces.max_by(piece => piece.flat.sum(corner => corner.x + corner.y)) else panic("empty")
  at = top_right.flat.find_max_by(corner => corner.x + corner.y) else panic("empty")
  expect (top_right.folded[at] - vec2(54.0, 54.0)).length() < 1e-6
}

test "rows of twists hang level" {
  pieces = fold(sample(each(Tiling.square, Tiling.hexagon), :hexagon))
  neighbor = pieces.first_where(piece => plane.depth(piece.flat, vec2(30.0, 0.0)) > 0.0)
    else panic("missing")
  expect is_near(plane.heading(plane.center(neighbor.folded)), 0.0)
}

test "a grid that folds into a single stack hangs level too" {
  scale = each(180.0, 90.0, 60.0, 36.0)
  pieces = fold(sample(:square, :square, scale: scale, shrink: 50.0, turn: 0.0))
  extent = plane.Bounds.around(pieces.flat_map(piece => piece.folded)).extent()
  expect is_near(extent.x, scale / 2.0) and is_near(extent.y, scale / 2.0)
}
