// The paper, in millimeters, with its center at the origin.
import ./plane { Polygon, polar }

pub const min_width = 50
pub const max_width = 700

pub type Width = Int where min_width <= it <= max_width, "has to be from 50 to 700 mm"

// With its margins, a sheet this wide prints on A4 or Letter. Every design is laid out and folded
// at this width, and only enlarged afterward, so that no rounding can make it differ at another.
pub const usual_width = 180

// How many millimeters of a sheet that wide stand for one of the usual sheet.
pub fn enlargement(width: Width) -> F64 { F64(width) / F64(usual_width) }

pub type Shape = square | hexagon

pub fn Shape.outline(self) -> Polygon {
  width = F64(usual_width)
  match self {
    :square => List.filled_by(4, i => polar(width / 2.0.sqrt(), 45.0 + 90.0 * F64(i)))
    :hexagon => List.filled_by(6, i => polar(width / 2.0, 60.0 * F64(i)))
  }
}
