// The paper, in millimeters, with its center at the origin.
import ./plane { Polygon, polar }

// With its margins, a sheet this wide prints on A4 or Letter.
pub const width = 180.0

pub type Shape = square | hexagon

pub fn Shape.outline(self) -> Polygon {
  match self {
    :square => List.filled_by(4, i => polar(width / 2.0.sqrt(), 45.0 + 90.0 * F64(i)))
    :hexagon => List.filled_by(6, i => polar(width / 2.0, 60.0 * F64(i)))
  }
}
