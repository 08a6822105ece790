// Points and convex polygons. The y axis points up, and angles run counterclockwise.
import vectors { Vec2, vec2 }

pub type Point = Vec2<F64>

// The corners of a convex polygon, counterclockwise unless it has been folded over.
pub type Polygon = List<Point>

pub data Segment { from: Point, to: Point }

pub const origin: Point = vec2(0.0, 0.0)

pub fn polar(length: F64, degrees: F64) -> Point {
  radians = degrees.to_radians()
  vec2(length * radians.cos(), length * radians.sin())
}

pub fn heading(step: Point) -> F64 { step.y.atan2(step.x).to_degrees() }

// Identifies a point by its exact coordinates.
pub type PointKey = (u64, u64)

pub fn key(point: Point) -> PointKey { (point.x.bits(), point.y.bits()) }

pub fn sides(polygon: [Point]) -> List<Segment> {
  List.filled_by(polygon.size, i => Segment {
    from: polygon[i],
    to: polygon[(i + 1) % polygon.size],
  })
}

// The area is negative if the corners run clockwise.
pub fn area(polygon: [Point]) -> F64 { sides(polygon).sum(side => side.from.cross(side.to)) / 2.0 }

// The average of the corners.
pub fn center(polygon: [Point]) -> Point {
  var total = origin
  for corner in polygon { total += corner }
  total * (1.0 / F64(polygon.size))
}

pub fn Segment.span(self) -> Point { @to - @from }
pub fn Segment.middle(self) -> Point { @from.mix(@to, 0.5) }

// How far the point is to the left of the segment's line. It's negative on the right.
pub fn Segment.offset(self, point: Point) -> F64 { @span().cross(point - @from) / @span().length() }

// How far inside a counterclockwise polygon the point is. It's negative outside.
pub fn depth(polygon: [Point], point: Point) -> F64 {
  var least = F64.infinity()
  for side in sides(polygon) { least = min(least, side.offset(point)) }
  least
}

// Where the segment meets a line, given how far each of its ends is from that line.
pub fn Segment.crossing(self, from_offset: F64, to_offset: F64) -> Point {
  @from.mix(@to, from_offset / (from_offset - to_offset))
}

// The part of the segment that's on the line or to its left.
fn Segment.left_of(self, line: Segment) -> Segment? {
  from_offset = line.offset(@from)
  to_offset = line.offset(@to)
  match (from_offset >= 0.0, to_offset >= 0.0) {
    (true, true) => self
    (true, false) => Segment { ..self, to: @crossing(from_offset, to_offset) }
    (false, true) => Segment { ..self, from: @crossing(from_offset, to_offset) }
    (false, false) => none
  }
}

// The part of the segment that's inside the window. An end that's inside is kept exactly.
pub fn Segment.clip(self, window: [Point]) -> Segment? {
  var kept = self
  for line in sides(window) { kept = try kept.left_of(line) }
  kept
}

// The part of the polygon that's inside the window, which is empty if they don't meet.
pub fn clip(polygon: [Point], window: [Point]) -> Polygon {
  var kept = copy polygon
  for line in sides(window) {
    var corners = List<Point>()
    for side in sides(kept) {
      part = side.left_of(line) else continue
      corners.push(part.from)
      if line.offset(side.to) < 0.0 { corners.push(part.to) }
    }

    kept = corners
  }

  kept
}

// The smallest upright rectangle around some points.
pub data Bounds { low: Point, high: Point }

pub fn Bounds.around(points: [Point]) -> Bounds {
  require points.size > 0

  var low = points[0], high = points[0]
  for point in points {
    low = low.min(point)
    high = high.max(point)
  }

  Bounds { low, high }
}

pub fn Bounds.extent(self) -> Point { @high - @low }
pub fn Bounds.center(self) -> Point { @low.mix(@high, 0.5) }

pub fn Bounds.meets(self, other: Bounds) -> Bool {
  @low.x <= other.high.x
    and other.low.x <= @high.x
    and @low.y <= other.high.y
    and other.low.y <= @high.y
}
