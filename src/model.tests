// A slow, plain account of what a design should give, from README.md and NOTES.md. It shares only
// the tilings, the sheets' outlines and plane geometry with the program, and folds its patterns.
import vectors { vec2 }
import ./design { Design, Refusal }
import ./pattern { Crease, Pattern }
import ./plane { Point, Polygon, Segment, polar }
import ./tiling { Tiling }
import ./vertex { Direction }

// The widest pleat that can fold, worked out by hand. Past 60 degrees, the sides of an equilateral
// tile or hub would have to alternate, and three can't. In 3.12.12, the hubs' corners of 30 degrees
// force the same on each triangle. Neither depends on how large the block is.
pub table widest_pleat(tiling: Tiling) -> Int {
  :square or :truncated_square or :truncated_trihexagonal => 90
  :truncated_hexagonal => 30
  else                 => 60
}

// Shrinks and turns the tiles of a patch, and joins the two copies of each side that they shared.
// The patch has `reach` cells on each side of the middle one.
fn pleats(design: Design, reach: Int) -> List<Polygon> {
  cell = design.tiling.cell()
  scale = F64(design.width) / F64(design.repeats) / max(cell.across.length(), cell.up.length())
  factor = polar(1.0 - design.shrink / 100.0, design.turn)
  var unpaired = Map<(Int?, Int?), Segment>(), found = List<Polygon>()
  for tile in cell.repeated(2 * reach + 1).tiles {
    center = tile.center - cell.shift(reach, reach)
    for side in plane.sides(tile.corners()) {
      [from, to] = [side.from, side.to].map(corner => {
        (center + (corner - tile.center).rotate(factor)) * scale
      }) else panic("a side has two ends")

      middle = side.middle() * 10.0
      place = ((middle.x + 0.123).floor().to_int(), (middle.y + 0.123).floor().to_int())
      if unpaired.swap_remove(place) is some(other) {
        found.push([to, from, other.to, other.from])
      } else {
        unpaired[place] = Segment { from, to }
      }
    }
  }

  found
}

pub fn printed_sheet(design: Design) -> Polygon {
  design.shape.outline().map(corner => corner * (F64(design.width) / 180.0))
}

// Every side of a pleat is a crease, and there are no others. They're at their printed size.
pub fn creases(design: Design) -> List<Segment> {
  sheet = printed_sheet(design)
  pleats(design, design.repeats + 2)
    .flat_map(pleat => plane.sides(pleat))
    .filter_map(line => line.clip(sheet))
}

// A crease that only touches the sheet's edge doesn't count. Looking at a small patch first is
// quicker, since most sheets have a crease there.
pub fn is_blank(design: Design) -> Bool {
  sheet = printed_sheet(design)
  [1, design.repeats + 2].all(reach => pleats(design, reach).all(pleat => {
    lines = plane.sides(pleat).filter_map(line => line.clip(sheet))
    lines.all(line => plane.depth(sheet, line.middle()) < 1e-9)
  }))
}

// The first three reasons to refuse a design. src/stack_model.tests adds the others.
pub fn local_refusal(design: Design) -> Refusal? {
  var narrowest = F64.infinity(), widest_angle = 0.0
  for pleat in pleats(design, 1) {
    side = (pleat[1] - pleat[0]).length()
    end = (pleat[2] - pleat[1]).length()
    sine = plane.area(pleat) / (side * end)
    if sine < 1e-9 { return :creases_cross }  // The pleat is shut, or inside out.
    narrowest = min(narrowest, min(side, end) * sine)
    widest_angle = max(widest_angle, min(sine, 1.0).asin().to_degrees())
  }

  if narrowest < 0.5 - 1e-12 { return :narrow_pleats }
  if widest_angle > F64(widest_pleat(design.tiling)) + 1e-7 { :no_directions } else { none }
}

// Lines that only share an end, or that rounding puts a hair across each other, don't count.
pub fn any_two_cross(lines: [Segment]) -> Bool {
  lines.any(a => lines.any(b => straddles(a, b) and straddles(b, a)))
}

fn straddles(a: Segment, b: Segment) -> Bool { a.offset(b.from) * a.offset(b.to) < -1e-12 }

// A spot in the middle facet, which stays still. It's in line with no vertices.
const held = vec2(0.00113, 0.00071)

// Moves points as the paper at `spot` moves, by reflecting them in each crease on the straight way
// from there to the middle.
pub fn folded_with(all: [Crease], spot: Point, points: [Point]) -> Polygon {
  way = Segment { from: spot, to: held }
  crossed = all.map(crease => crease.line).filter(line => {
    way.offset(line.from) * way.offset(line.to) < 0.0
      and line.offset(spot) * line.offset(held) < 0.0
  })

  var moved = copy points
  for line in crossed.sorted_by(
    line => line.offset(spot) / (line.offset(spot) - line.offset(held))
  ) {
    left = line.span().perpendicular().normalize_or_zero()
    moved = moved.map(point => point - left * (2.0 * line.offset(point)))
  }

  moved
}

// Where each facet's part of the sheet folds to. It's none if the facet only touches the edge, or
// all but, and so has nothing to show.
pub fn layers(pattern: Pattern) -> List<Polygon?> {
  pattern.facets.map(facet => {
    piece = plane.clip(facet, pattern.sheet)
    if plane.area(piece) < 1e-5 { return none }
    folded_with(pattern.creases, plane.center(piece), piece)
  })
}

// Whether pleating along all the lines that run one way, and then along the others, leaves these
// creases. Either way may come first, and each may start with either direction.
pub fn is_pleated_both_ways(all: [Crease]) -> Bool {
  [vec2(1.0, 0.0), vec2(0.0, 1.0)].any(way => {
    Direction.all.any(first => Direction.all.any(second => is_pleated(all, way, first, second)))
  })
}

// The first pleats gather the sheet along `way`, and turn every other strip of it face down.
fn is_pleated(all: [Crease], way: Point, first: Direction, second: Direction) -> Bool {
  other_way = way.perpendicular()
  (first_lines, second_lines) = (lines_across(all, way), lines_across(all, other_way))
  all.all(crease => {
    middle = crease.line.middle()
    strip = first_lines.count(at => at < middle.dot(way) - 1e-7)
    if is_across(crease, way) { return crease.direction == reversed(first, strip) }

    earlier = second_lines.count(at => at < middle.dot(other_way) - 1e-7)
    is_across(crease, other_way) and crease.direction == reversed(reversed(second, earlier), strip)
  })
}

fn is_across(crease: Crease, way: Point) -> Bool { crease.line.span().dot(way).abs() < 1e-7 }

// How far along `way` each line across it is.
fn lines_across(all: [Crease], way: Point) -> List<F64> {
  var found = List<F64>()
  for crease in all.filter(crease => is_across(crease, way)) {
    at = crease.line.middle().dot(way)
    if found.all(other => (other - at).abs() > 1e-7) { found.push(at) }
  }

  found
}

fn reversed(direction: Direction, times: Int) -> Direction {
  if times % 2 == 0 { direction } else { direction.opposite() }
}
