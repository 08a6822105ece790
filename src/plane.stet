// Points and convex polygons. The y axis points up, and angles run counterclockwise.
import vectors { Vec2, vec2 }

pub type Point = Vec2<F64>

// The corners of a convex polygon, counterclockwise unless it has been folded over.
pub type Polygon = List<Point>

pub data Segment { from: Point, to: Point }

pub const origin: Point = vec2(0.0, 0.0)

pub fn polar(length: F64, degrees: F64) -> Point {
  radians = degrees.to_radians()
  vec2(length * radians.cos(), length * radians.sin())
}

pub fn sides(polygon: [Point]) -> List<Segment> {
  List.filled_by(polygon.size, i => Segment {
    from: polygon[i],
    to: polygon[(i + 1) % polygon.size],
  })
}

// The area is negative if the corners run clockwise.
pub fn area(polygon: [Point]) -> F64 { sides(polygon).sum(side => side.from.cross(side.to)) / 2.0 }

pub fn Segment.span(self) -> Point { @to - @from }
pub fn Segment.middle(self) -> Point { @from.mix(@to, 0.5) }

// How far the point is to the left of the segment's line. It's negative on the right.
pub fn Segment.offset(self, point: Point) -> F64 { @span().cross(point - @from) / @span().length() }

// How far inside a counterclockwise polygon the point is. It's negative outside.
pub fn depth(polygon: [Point], point: Point) -> F64 {
  var least = F64.infinity()
  for side in sides(polygon) { least = min(least, side.offset(point)) }
  least
}
