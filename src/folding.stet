// Reflects each facet into its folded position. Which facet lies on top isn't worked out, since the
// light has to pass through them all.
import vectors { vec2 }
import ./pattern { Pattern }
import ./plane { Point, PointKey, Polygon, Segment, key, origin }

// A facet's part of the sheet, before and after folding. The two lists of corners correspond.
pub data Piece { flat: Polygon, folded: Polygon }

// A rigid motion, which may turn the paper over. It's given by where the origin and the axes go.
pub data Motion { origin: Point, x_axis: Point, y_axis: Point }

const unmoved = Motion { origin, x_axis: vec2(1.0, 0.0), y_axis: vec2(0.0, 1.0) }

fn Motion.turn(self, step: Point) -> Point { @x_axis * step.x + @y_axis * step.y }
pub fn Motion.apply(self, point: Point) -> Point { @origin + @turn(point) }

// The motion of the facet beyond a crease: it's reflected in the crease, and then moves as this
// does.
fn Motion.beyond(self, crease: Segment) -> Motion {
  along = crease.span()
  Motion {
    origin: @apply(crease.from - mirror(crease.from, along)),
    x_axis: @turn(mirror(unmoved.x_axis, along)),
    y_axis: @turn(mirror(unmoved.y_axis, along)),
  }
}

fn mirror(step: Point, axis: Point) -> Point {
  axis * (2.0 * step.dot(axis) / axis.length_squared()) - step
}

// Folds the sheet, and turns the result to hang as straight as the flat sheet did.
pub fn fold(pattern: Pattern) -> List<Piece> {
  motions = reflections(pattern.facets)
  upright = straightening(pattern.layout.middle_factor())
  List.filled_by(motions.size, facet => {
    flat = plane.clip(pattern.facets[facet], pattern.sheet)
    Piece { flat, folded: flat.map(corner => motions[facet].apply(corner).rotate(upright)) }
  })
}

// The middle facet stays still, and the rest are reached from it, a crease at a time.
pub fn reflections(facets: [Polygon]) -> List<Motion> {
  var left_of = Map<(PointKey, PointKey), Size>()
  for facet, corners in facets {
    for side in plane.sides(corners) { left_of[(key(side.from), key(side.to))] = facet }
  }

  middle = facets.find_max_by(facet => plane.depth(facet, origin)) else panic("a sheet has a facet")
  var found: List<Motion?> = List.filled(facets.size, none)
  var waiting = Deque<(Size, Motion)>()
  found[middle] = unmoved
  waiting.push_back((middle, unmoved))

  while waiting.pop_front() is some((facet, motion)) {
    for side in plane.sides(facets[facet]) {
      if left_of.get((key(side.to), key(side.from))) is some(neighbor) and found[neighbor] is none {
        reflected = motion.beyond(side)
        found[neighbor] = reflected
        waiting.push_back((neighbor, reflected))
      }
    }
  }

  found.map(motion => motion else panic("a sheet is all in one piece"))
}

// The rotation that brings the folded rows back in line with the flat ones. Of the step from a
// facet to its copy in another block, the `middle` part runs over facets that fold as the middle
// one does. The rest runs over pleats, which are mirrored in those facets' sides.
fn straightening(middle: Point) -> Point {
  folded_step = middle + mirror(unmoved.x_axis - middle, middle.perpendicular())
  plane.polar(1.0, -plane.heading(folded_step))
}
