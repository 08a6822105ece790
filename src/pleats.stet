// Chooses mountains and valleys for one block, so that they repeat along with the tiling.
//
// Each corner of a shrunken tile is a junction, where its own two creases meet two of its
// neighbors'.
import ./block { Block, Spot, lowest_corner, ring }
import ./corners { CornerDirections, as_answer, by_corner, end_unknown, flatten, side_unknown }
import ./search { Junction, Puzzle, Unknown }
import ./tiling { Sides }
import ./vertex { Angle, Angles, Direction, alternate_equally, folds_flat, half_turn }

// Whether these directions, repeated without end, pass the local tests at every corner.
pub spec fn fold_flat(block: Block, pleat_angle: Angle, directions: [CornerDirections]) -> Bool {
  directions.size == block.corners.size and every corner in 0..directions.size {
    corner_folds_flat(block, pleat_angle, directions, corner)
  }
}

// Counterclockwise, a corner has its tile's two sides, and then two sides of its hub.
spec fn corner_folds_flat(
  block: Block,
  pleat_angle: Angle,
  directions: [CornerDirections],
  index: Int,
) -> Bool {
  corner = block.corners.get(index) else return false
  own = directions.get(index) else return false
  previous = directions.get(corner.previous) else return false
  neighbor = directions.get(block.corner_around_vertex(index)) else return false
  folds_flat(angles_at(corner.tile.sides, pleat_angle), [
    own.side,
    previous.side,
    neighbor.end,
    own.end,
  ])
}

// Whether every pleat has a valley opposite each of its mountains.
pub spec fn zigzag(block: Block, directions: [CornerDirections]) -> Bool {
  every corner, near in directions {
    directions.get(block.twin_corner(corner)) is some(far)
      and near.side != far.side
      and near.end != far.end
  }
}

// Returns the directions of each of the block's corners, or none if no choice passes the local
// tests.
pub fn choose(block: Block, pleat_angle: Angle) -> List<CornerDirections>? {
  claim if result is some(directions) { fold_flat(block, pleat_angle, directions) }
  claim every directions: List<CornerDirections> {
    if fold_flat(block, pleat_angle, directions) { result is not none }
  }

  problem = puzzle(block, pleat_angle)
  prove every directions: List<CornerDirections> {
    if fold_flat(block, pleat_angle, directions) { problem.is_solved_by(as_answer(directions)) }
  }

  // Only the local tests may refuse a design, so zigzags are used just where they're possible.
  by_corner(try (with_zigzags(problem, block).solve() else problem.solve()))
}

// The directions that a grid of unturned squares is left with, when it's pleated along its upright
// lines and then along its level ones. The local tests allow others, but their layers can collide.
pub fn plain(grid: Block, pleat_angle: Angle) -> List<CornerDirections> {
  claim fold_flat(grid, pleat_angle, result)

  // A square's first two corners have its right and top sides, and an end of each of their pleats.
  directions = List.filled_by(grid.corners.size, corner => {
    way = if corner % 4 < 2 { Direction.mountain } else { Direction.valley }
    CornerDirections { side: way, end: way }
  })

  if not puzzle(grid, pleat_angle).accepts(flatten(directions)) {
    panic("only a square grid has plain pleats")
  }

  directions
}

// The local tests, and the rule that every pleat folds back and forth.
pub fn zigzag_puzzle(block: Block, pleat_angle: Angle) -> Puzzle {
  claim result.unknowns.size == 2 * block.corners.size
  claim every directions: List<CornerDirections> {
    result.is_solved_by(as_answer(directions))
      == (fold_flat(block, pleat_angle, directions) and zigzag(block, directions))
  }

  with_zigzags(puzzle(block, pleat_angle), block)
}

// The angles at a corner: the tile, a pleat, the hub and another pleat. A hub is the polygon that
// opens where the tiles used to meet.
fn angles_at(sides: Sides, pleat_angle: Angle) -> Angles {
  claim alternate_equally(result)
  claim result.sum() == 2 * half_turn

  outside = 2 * half_turn / sides
  [half_turn - outside, half_turn - pleat_angle, outside, pleat_angle]
}

spec fn is_junction_at(block: Block, pleat_angle: Angle, index: Int, junction: Junction) -> Bool {
  corner = block.corners.get(index) else return false
  junction.angles == angles_at(corner.tile.sides, pleat_angle)
    and junction.unknowns[0] == 2 * index
    and junction.unknowns[1] == 2 * corner.previous
    and junction.unknowns[2] == 2 * block.corner_around_vertex(index) + 1
    and junction.unknowns[3] == 2 * index + 1
}

pub fn puzzle(block: Block, pleat_angle: Angle) -> Puzzle {
  claim result.unknowns.size == 2 * block.corners.size
  claim every unknown in result.unknowns { unknown.opposite is none }
  claim result.junctions.size == block.corners.size
  claim every i, junction in result.junctions { is_junction_at(block, pleat_angle, i, junction) }

  var junctions = List<Junction>(), unknowns = List<Unknown>()
  for index, corner in block.corners {
    spot = Spot { corner: index }
    neighbor = block.around_vertex(spot).corner
    junctions.push(Junction {
      angles: angles_at(corner.tile.sides, pleat_angle),
      unknowns: [
        side_unknown(index),
        side_unknown(corner.previous),
        end_unknown(neighbor),
        end_unknown(index),
      ],
    })

    tile = lowest_corner(ring(spot, at => block.around_tile(at)))
    hub = lowest_corner(ring(spot, at => block.around_vertex(at)))
    unknowns.push(Unknown { ends: [index, corner.next], polygon: side_unknown(tile) })
    unknowns.push(Unknown {
      ends: [index, block.across_side(spot).corner],
      polygon: end_unknown(hub),
    })
  }

  Puzzle { junctions, unknowns }
}

// The same puzzle, with a valley opposite each of a pleat's mountains. A narrow pleat with both
// sides folded the same way would roll one of its neighbors through the other.
fn with_zigzags(problem: Puzzle, block: Block) -> Puzzle {
  claim result.junctions == problem.junctions and result.unknowns.size == problem.unknowns.size
  claim every corner in 0..block.corners.size {
    result.unknowns[2 * corner].opposite is some(side)
      and side == 2 * block.twin_corner(corner)
      and result.unknowns[2 * corner + 1].opposite is some(end)
      and end == 2 * block.twin_corner(corner) + 1
  }

  var unknowns = problem.unknowns
  for corner in 0..block.corners.size {
    twin = block.twin(Spot { corner }).corner
    unknowns[side_unknown(corner)].opposite = side_unknown(twin)
    unknowns[end_unknown(corner)].opposite = end_unknown(twin)
  }

  Puzzle { ..problem, unknowns }
}
