// The eleven tilings by regular polygons that look the same at every vertex. Each side is 1 long.
import ./plane { Point, Polygon, origin, polar }
import ./sheet { Shape }

// `polygons` lists the polygons around a vertex, by their numbers of sides. `sheet` is the shape of
// paper that suits the tiling's symmetry.
pub table Tiling         | polygons: Str | sheet: Shape {
  triangle               | "3.3.3.3.3.3" | :hexagon
  square                 | "4.4.4.4"     | :square
  hexagon                | "6.6.6"       | :hexagon
  trihexagonal           | "3.6.3.6"     | :hexagon
  truncated_square       | "4.8.8"       | :square
  truncated_hexagonal    | "3.12.12"     | :hexagon
  rhombitrihexagonal     | "3.4.6.4"     | :hexagon
  truncated_trihexagonal | "4.6.12"      | :hexagon
  snub_square            | "3.3.4.3.4"   | :square
  snub_hexagonal         | "3.3.3.3.6"   | :hexagon
  elongated_triangular   | "3.3.3.4.4"   | :square
}

// The name as it's typed on the command line.
pub fn Tiling.title(self) -> Text { @name.replace("_", "-") }

pub type Sides = Int where 3 <= it <= 12

// `facing` is the heading from the center to the middle of one side, in degrees.
pub data Tile { sides: Sides, center: Point = origin, facing: Int = 0 }

// Copies of the tiles fill the plane when they're moved by whole multiples of `across` and `up`.
pub data Cell { tiles: List<Tile>, across: Point, up: Point }

// The distances from a tile's center to its sides, and to its corners.
fn inradius(sides: Sides) -> F64 { 0.5 / (180.0 / F64(sides)).to_radians().tan() }
fn circumradius(sides: Sides) -> F64 { 0.5 / (180.0 / F64(sides)).to_radians().sin() }

pub fn Tile.corners(self) -> Polygon {
  step = 360.0 / F64(@sides)
  List.filled_by(
    @sides,
    i => @center + polar(circumradius(@sides), F64(@facing) + step * (F64(i) - 0.5)),
  )
}

// Returns a new tile, laid against the side of this one that faces `heading`.
fn Tile.attach(self, sides: Sides, heading: Int) -> Tile {
  center = @center + polar(inradius(@sides) + inradius(sides), F64(heading))
  Tile { sides, center, facing: heading + 180 }
}

// Returns a cell whose first tile comes again at `next`, and again `turn` degrees around from it.
fn repeating(take tiles: List<Tile>, next: Tile, turn: F64) -> Cell {
  across = next.center - tiles[0].center
  Cell { tiles, across, up: across.rotate(polar(1.0, turn)) }
}

// One repeat of the tiling. The largest tile comes first, and the origin is where the tiling has
// the most symmetry.
pub fn Tiling.cell(self) -> Cell {
  square = Tile { sides: 4 }
  hexagon = Tile { sides: 6 }
  octagon = Tile { sides: 8 }
  dodecagon = Tile { sides: 12 }

  match self {
    :triangle => {
      first = Tile { sides: 3, center: polar(circumradius(3), 0.0) }
      second = first.attach(3, 0)
      repeating([first, second], second.attach(3, 60), 60.0)
    }
    :square => repeating([square], square.attach(4, 0), 90.0)
    :hexagon => repeating([hexagon], hexagon.attach(6, 0), 60.0)
    :trihexagonal => {
      right = hexagon.attach(3, 0)
      repeating([hexagon, right, hexagon.attach(3, 60)], right.attach(6, 60), 60.0)
    }
    :truncated_square => repeating([octagon, octagon.attach(4, 45)], octagon.attach(8, 0), 90.0)
    :truncated_hexagonal => {
      triangles = [30, 90].map(heading => dodecagon.attach(3, heading))
      repeating([dodecagon] + triangles, dodecagon.attach(12, 0), 60.0)
    }
    :rhombitrihexagonal => {
      squares = [0, 60, 120].map(heading => hexagon.attach(4, heading))
      triangles = [90, 270].map(heading => squares[0].attach(3, heading))
      repeating([hexagon] + squares + triangles, squares[0].attach(6, 0), 60.0)
    }
    :truncated_trihexagonal => {
      hexagons = [30, 90].map(heading => dodecagon.attach(6, heading))
      squares = [0, 60, 120].map(heading => dodecagon.attach(4, heading))
      repeating([dodecagon] + hexagons + squares, squares[0].attach(12, 0), 60.0)
    }
    :snub_square => {
      ring = [0, 90, 180, 270].map(heading => square.attach(3, heading))
      repeating([square, ring[0].attach(4, 60)] + ring, ring[0].attach(3, 300).attach(4, 0), 90.0)
    }
    :snub_hexagonal => {
      ring = [0, 60, 120, 180, 240, 300].map(heading => hexagon.attach(3, heading))
      gaps = [ring[0].attach(3, 60), ring[1].attach(3, 120)]
      repeating([hexagon] + ring + gaps, ring[0].attach(3, 300).attach(6, 0), 60.0)
    }
    :elongated_triangular => {
      above = square.attach(3, 90)
      Cell {
        tiles: [square, above, square.attach(3, 270)],
        across: square.attach(4, 0).center,
        up: above.attach(3, 30).attach(4, 90).center,
      }
    }
  }
}

// How far the copy of the cell in that column and row is from the cell itself.
pub fn Cell.shift(self, column: Int, row: Int) -> Point { @across * F64(column) + @up * F64(row) }

// Returns a larger cell of the same tiling, made of `count` by `count` copies of this one.
pub fn Cell.repeated(self, count: Int) -> Cell {
  var tiles = List<Tile>()
  for tile in @tiles {
    for row in 0..count {
      for column in 0..count {
        tiles.push(Tile { ..tile, center: tile.center + @shift(column, row) })
      }
    }
  }

  Cell { tiles, across: @shift(count, 0), up: @shift(0, count) }
}
