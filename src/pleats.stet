// Chooses mountains and valleys for one repeat, so that they repeat along with the tiling.
//
// Each corner of a shrunken tile is a junction, and has two creases of its own: the tile's side,
// and the end of the pleat along that side. Its other two belong to its neighbors.
import ./repeat { Repeat, Spot, lowest_corner, ring }
import ./search { Crease, Junction, Puzzle }
import ./tiling { Sides }
import ./vertex { Angle, Angles, Direction, alternate_equally, half_turn }

// The directions of one corner's own creases.
pub data Folds { side: Direction, end: Direction }

// Returns the folds of each of the repeat's corners, or none if no choice passes the local tests.
pub fn choose(repeat: Repeat, pleat_angle: Angle) -> List<Folds>? {
  answer = try puzzle(repeat, pleat_angle).solve()
  List.filled_by(repeat.corners.size, corner => Folds {
    side: answer[side_crease(corner)],
    end: answer[end_crease(corner)],
  })
}

// The angles at a corner: the tile, a pleat, the hub and another pleat. A hub is the polygon that
// opens where the tiles used to meet.
fn angles_at(sides: Sides, pleat_angle: Angle) -> Angles {
  claim alternate_equally(result)
  claim result.sum() == 2 * half_turn

  outside = 2 * half_turn / sides
  [half_turn - outside, half_turn - pleat_angle, outside, pleat_angle]
}

fn side_crease(corner: Size) -> Size { 2 * corner }
fn end_crease(corner: Size) -> Size { 2 * corner + 1 }

fn puzzle(repeat: Repeat, pleat_angle: Angle) -> Puzzle {
  var junctions = List<Junction>(), creases = List<Crease>()
  for index, corner in repeat.corners {
    spot = Spot { corner: index }
    neighbor = repeat.around_vertex(spot).corner
    junctions.push(Junction {
      angles: angles_at(corner.tile.sides, pleat_angle),
      creases: [
        side_crease(index),
        side_crease(corner.previous),
        end_crease(neighbor),
        end_crease(index),
      ],
    })

    tile = lowest_corner(ring(spot, at => repeat.around_tile(at)))
    hub = lowest_corner(ring(spot, at => repeat.around_vertex(at)))
    creases.push(Crease { ends: [index, corner.next], polygon: side_crease(tile) })
    creases.push(Crease {
      ends: [index, repeat.across_side(spot).corner],
      polygon: end_crease(hub),
    })
  }

  Puzzle { junctions, creases }
}
