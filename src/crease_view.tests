import vectors { vec2 }
import ./design { caution }
import ./inspection
import ./pattern { Crease }
import ./plane { Point, Segment }
import ./samples { sample }
import ./tiling { Tiling }

fn read_point(text: Str) -> Point {
  [x, y] = text.split(',').filter_map(number => number.to_float()) else panic("not a point")
  vec2(x, -y)
}

// Reads the creases back from the picture, going by the color that each is drawn in.
fn read_creases(picture: Str) -> List<Crease> {
  var found = List<Crease>(), direction = Direction.mountain
  for line in picture.lines() {
    if line.contains("#c62828") { direction = :mountain }
    if line.contains("#1565c0") { direction = :valley }
    rest = line.strip_prefix("M") else continue
    [from, to] = rest.cut('"').0.split('L').map(read_point) else panic("not a line")
    found.push(Crease { line: Segment { from, to }, direction })
  }

  found
}

test "the picture has every crease, in its place and its color" {
  pattern = sample(:snub_hexagonal, :hexagon)
  drawn = read_creases(draw("", pattern))
  expect drawn.size == pattern.creases.size
  expect pattern.creases.all(crease => drawn.any(other => {
    other.direction == crease.direction
      and (other.line.from - crease.line.from).length() < 1e-6
      and (other.line.to - crease.line.to).length() < 1e-6
  }))
}

test "the creases still pass the local tests as they're written" {
  pattern = sample(each(Tiling.all), :square, turn: each(30.0, -40.0))
  expect inspection.passes(Pattern { ..pattern, creases: read_creases(draw("", pattern)) })
}

expect draw("", samples.single_twist()).contains(caution)
