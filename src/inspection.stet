// Measures a finished pattern as a folder would, from its lines alone. The search only saw one
// repeat and the angles that it was told of, so this shares none of its tests.
import ./pattern { Pattern }
import ./plane { PointKey }
import ./vertex { Direction }

// A crease as it leaves a vertex. The heading is in degrees.
data Ray { heading: F64, direction: Direction }

// A vertex closer than this to the edge, in millimeters, is drawn on the edge.
const margin = 1e-6

// Angles closer than this, in degrees, count as equal.
const tolerance = 1e-4

// Whether every vertex inside the sheet passes the local folding tests.
pub fn passes(pattern: Pattern) -> Bool {
  interior_vertices(pattern).all((_, rays) => vertex_passes(rays.sorted_by(ray => ray.heading)))
}

fn interior_vertices(pattern: Pattern) -> Map<PointKey, List<Ray>> {
  var vertices = Map<PointKey, List<Ray>>()
  for crease in pattern.creases {
    line = crease.line
    for (here, there) in [(line.from, line.to), (line.to, line.from)] {
      if plane.depth(pattern.sheet, here) <= margin { continue }
      ray = Ray { heading: plane.heading(there - here), direction: crease.direction }
      vertices.get_or_insert(plane.key(here), []).push(ray)
    }
  }

  vertices
}

fn vertex_passes(rays: [Ray]) -> Bool {
  count = rays.size
  mountains = rays.count(ray => ray.direction == :mountain)
  if (mountains - (count - mountains)).abs() != 2 { return false }

  angles = List.filled_by(
    count,
    i => (rays.get(i + 1)?.heading else (rays[0].heading + 360.0)) - rays[i].heading,
  )
  var alternating_sum = 0.0
  for i, angle in angles {
    alternating_sum += if i % 2 == 0 { angle } else { -angle }

    next = (i + 1) % count
    is_narrow = angle + tolerance < min(angles[next], angles[(i - 1).floor_mod(count)])
    if is_narrow and rays[i].direction == rays[next].direction { return false }
  }

  alternating_sum.abs() < tolerance
}
