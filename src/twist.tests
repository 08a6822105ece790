import vectors { vec2 }
import ./model
import ./plane { Segment }
import ./tiling { Tiling }

test "a tile shrinks and turns counterclockwise about its center" {
  twist = Twist.of(50.0, 30.0) else panic("refused")
  moved = twist.apply(vec2(1.0, 1.0), vec2(5.0, 1.0))
  expect (moved - vec2(1.0 + 3.0.sqrt(), 2.0)).length() < 1e-12
}

test "pleats are rectangles with no turn, and lean opposite ways for opposite turns" {
  expect Twist.of(40.0, 0.0)?.pleat_angle == 90 * degree
  expect Twist.of(40.0, 30.0)?.pleat_angle == 151_984_754
  expect Twist.of(40.0, -30.0)?.pleat_angle == 28_015_246
}

test "a twist that just shuts the pleats is refused" {
  expect (crossing_limit(50.0) - 60.0).abs() < 1e-9
  expect Twist.of(50.0, each(60.0, -60.0, 180.0, -180.0)) is none
  expect Twist.of(50.0, each(59.999, -59.999)) is not none
}

// Draws a patch with no help from Twist: each tile's sides, and a line between the two copies of
// each end of a shared side.
fn plain_creases(chosen: Tiling, shrink: F64, turn: F64) -> List<Segment> {
  factor = polar(1.0 - shrink / 100.0, turn)
  var before = List<Segment>(), after = List<Segment>()
  for tile in chosen.cell().repeated(2).tiles {
    before.append(plane.sides(tile.corners()))
    after.append(
      plane.sides(tile.corners().map(p => tile.center + (p - tile.center).rotate(factor)))
    )
  }

  var ends = List<Segment>()
  for i, side in before {
    for j, other in before {
      if i != j and (side.middle() - other.middle()).length() < 1e-9 {
        ends.push(Segment { from: after[i].from, to: after[j].to })
      }
    }
  }

  after + ends
}

test "a twist is refused just when some two creases cross" {
  chosen = each(Tiling.all)
  shrink = each(5.0, 40.0, 90.0)
  limit = crossing_limit(shrink)
  turn = each(0.0, limit / 2.0, limit - 0.1, limit + 0.1, 100.0, 170.0) * each(1.0, -1.0)

  has_crossing = model.any_two_cross(plain_creases(chosen, shrink, turn))
  expect (Twist.of(shrink, turn) is none) == has_crossing
  expect has_crossing == (turn.abs() > limit)
}
