const triangle: Polygon = [vec2(0.0, 0.0), vec2(4.0, 0.0), vec2(0.0, 3.0)]

test "an area's sign tells which way the corners run" {
  expect area(triangle) == 6.0
  expect area(triangle.reversed()) == -6.0
}

test "depth is the distance to the nearest side" {
  expect depth(triangle, vec2(1.0, 0.5)) == 0.5
  expect depth(triangle, vec2(2.0, 0.0)) == 0.0
  expect depth(triangle, vec2(-2.0, 1.0)) == -2.0
}
