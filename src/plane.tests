const triangle: Polygon = [vec2(0.0, 0.0), vec2(4.0, 0.0), vec2(0.0, 3.0)]

test "an area's sign tells which way the corners run" {
  expect area(triangle) == 6.0
  expect area(triangle.reversed()) == -6.0
}

test "depth is the distance to the nearest side" {
  expect depth(triangle, vec2(1.0, 0.5)) == 0.5
  expect depth(triangle, vec2(2.0, 0.0)) == 0.0
  expect depth(triangle, vec2(-2.0, 1.0)) == -2.0
}

const window: Polygon = [vec2(1.0, -1.0), vec2(2.0, -1.0), vec2(2.0, 9.0), vec2(1.0, 9.0)]

test "clipping keeps the part of a polygon that's in the window" {
  expect area(clip(triangle, window)) == 1.875
  expect clip(triangle, triangle) == triangle
  expect clip(triangle.map(corner => corner + vec2(3.0, 0.0)), window).is_empty()
}

test "clipping keeps the part of a segment that's in the window" {
  expect Segment { from: origin, to: vec2(4.0, 4.0) }.clip(window)
    == Segment { from: vec2(1.0, 1.0), to: vec2(2.0, 2.0) }
  expect Segment { from: origin, to: vec2(0.5, 4.0) }.clip(window) is none
}
