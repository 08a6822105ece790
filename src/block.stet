// The block of a tiling that gets its own mountains and valleys, and is then copied across the
// sheet. This says how its tiles meet each other and their copies.
import ./plane { Point, Segment }
import ./tiling { Cell, Tile, Tiling }

// One corner of one tile. It also stands for the side that leaves it counterclockwise.
pub data Corner {
  tile: Tile,
  side: Segment,
  next: Int,  // The index of the tile's next corner, counterclockwise.
  previous: Int,
}

// A corner anywhere in the plane: its index, and which copy of the block it's in.
pub data Spot { corner: Int, column: Int = 0, row: Int = 0 }

pub type Block { pub readonly cell: Cell, pub readonly corners: List<Corner>, twins: List<Spot> }

// A block is two repeats by two, so that neighbors of the same shape can fold opposite ways.
const repeats_across = 2

pub fn Block.new(chosen: Tiling) -> Block {
  cell = chosen.cell().repeated(repeats_across)
  var corners = List<Corner>()
  for tile in cell.tiles {
    first = corners.size
    for i, side in plane.sides(tile.corners()) {
      next = first + (i + 1) % tile.sides
      previous = first + (i - 1).floor_mod(tile.sides)
      corners.push(Corner { tile, side, next, previous })
    }
  }

  twins = corners.map(corner => find_twin(cell, corners, corner.side))
  Block { cell, corners, twins }
}

// Finds the side that runs the other way between the same two points.
fn find_twin(cell: Cell, corners: [Corner], side: Segment) -> Spot {
  for row in -1..=1 {
    for column in -1..=1 {
      shift = cell.shift(column, row)
      for corner, other in corners {
        if is_near(other.side.from + shift, side.to) and is_near(other.side.to + shift, side.from) {
          return Spot { corner, column, row }
        }
      }
    }
  }

  panic("every side of a tiling is shared by two tiles")
}

fn is_near(a: Point, b: Point) -> Bool { (a - b).length_squared() < 1e-12 }

pub fn Block.point(self, spot: Spot) -> Point {
  @corners[spot.corner].side.from + @cell.shift(spot.column, spot.row)
}

pub fn Block.tile_center(self, spot: Spot) -> Point {
  @corners[spot.corner].tile.center + @cell.shift(spot.column, spot.row)
}

// The same tile's next corner, counterclockwise.
pub fn Block.around_tile(self, spot: Spot) -> Spot {
  Spot { ..spot, corner: @corners[spot.corner].next }
}

// The next tile's corner at the same vertex of the tiling, counterclockwise.
pub fn Block.around_vertex(self, spot: Spot) -> Spot {
  claim result.corner == @corner_around_vertex(spot.corner)

  @twin(Spot { ..spot, corner: @corners[spot.corner].previous })
}

// The index of that corner, or -1 if there's none.
pub spec fn Block.corner_around_vertex(self, corner: Int) -> Int {
  @twins.get(@corners.get(corner)?.previous else -1)?.corner else -1
}

// Like `around_vertex`, but clockwise, which is the tile on the other side of this corner's side.
pub fn Block.across_side(self, spot: Spot) -> Spot { @around_tile(@twin(spot)) }

// The corner of the neighboring tile whose side is this one's, run the other way.
pub fn Block.twin(self, spot: Spot) -> Spot {
  claim result.corner == @twin_corner(spot.corner)

  twin = @twins[spot.corner]
  Spot { ..twin, column: spot.column + twin.column, row: spot.row + twin.row }
}

// The index of that corner, or -1 if there's none.
pub spec fn Block.twin_corner(self, corner: Int) -> Int { @twins.get(corner)?.corner else -1 }

// Lists the spots that `step` visits before it comes back to `start`.
pub fn ring(start: Spot, step: fn(Spot) -> Spot) -> List<Spot> {
  var spots: List<Spot> = [start]
  var spot = step(start)
  while spot != start {
    spots.push(spot)
    spot = step(spot)
  }

  spots
}

// Identifies a ring, whichever spot it was started from.
pub fn lowest_corner(spots: [Spot]) -> Int {
  spots.map(spot => spot.corner).min() else panic("a ring is never empty")
}
