// Shrinking and turning a tile about its center, and the pleat that this opens beside it.
import ./plane { Point, polar }
import ./vertex { Angle, degree }

pub type Shrink = F64 where 0.0 < it < 100.0, "has to be a percentage above 0 and below 100"
pub type Turn = F64 where -180.0 <= it <= 180.0, "has to be from -180 to 180 degrees"

pub type Twist {
  // How a tile's sides are scaled and turned, as a complex factor.
  pub readonly side: Point,
  // Every pleat is a parallelogram. This is its angle where the tile's side begins.
  pub readonly pleat_angle: Angle,
}

fn kept_fraction(shrink: Shrink) -> F64 { 1.0 - shrink / 100.0 }

// The turn, in degrees either way, at which the pleats close up and creases begin to cross.
pub fn crossing_limit(shrink: Shrink) -> F64 { kept_fraction(shrink).acos().to_degrees() }

// Returns none if the pleats would be shut or inside out, which makes creases cross.
pub fn Twist.of(shrink: Shrink, turn: Turn) -> Twist? {
  side = polar(kept_fraction(shrink), turn)

  // The end of a pleat is the step between its two tiles' centers, times this factor. In the
  // tiling, that step is at right angles to the side that they share.
  gap = polar(1.0, 0.0) - side
  degrees = 90.0 + gap.cross(side).atan2(gap.dot(side)).to_degrees()
  rounded = (degrees * F64(degree)).round().to_int() else panic("an angle is finite")
  Twist { side, pleat_angle: try Angle.of(rounded) }
}

// Where a point of the tile with that center ends up.
pub fn Twist.apply(self, center: Point, point: Point) -> Point {
  center + (point - center).rotate(@side)
}
