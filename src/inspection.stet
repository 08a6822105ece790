// Measures a finished pattern as a folder would, from its lines alone. The search only saw one
// block and the angles that it was told of, so this shares none of its tests.
import ./pattern { Crease, Pattern }
import ./plane { Point, PointKey }
import ./vertex { Direction }

// A crease as it leaves a vertex. The heading is in degrees.
data Ray { heading: F64, direction: Direction }

type Vertices = Map<PointKey, List<Ray>>

// A vertex closer than this to the edge, in millimeters, is drawn on the edge.
const margin = 1e-6

// Angles closer than this, in degrees, count as equal.
const tolerance = 1e-4

fn is_on_edge(sheet: [Point], point: Point) -> Bool { plane.depth(sheet, point) <= margin }

spec fn is_at(sheet: [Point], end: Point, place: PointKey) -> Bool {
  not is_on_edge(sheet, end) and plane.key(end) == place
}

// How many of the crease's ends are at that place inside the sheet, if it has that direction.
spec fn ends_at(sheet: [Point], crease: Crease, place: PointKey, direction: Direction) -> Int {
  if crease.direction != direction { return 0 }
  (if is_at(sheet, crease.line.from, place) { 1 } else { 0 })
    + (if is_at(sheet, crease.line.to, place) { 1 } else { 0 })
}

spec fn meeting_at(
  sheet: [Point],
  creases: [Crease],
  place: PointKey,
  direction: Direction,
) -> Int {
  creases.sum(crease => ends_at(sheet, crease, place, direction))
}

// Wherever any creases end inside the sheet, the mountains and the valleys differ by two.
pub spec fn differ_by_two_everywhere(pattern: Pattern) -> Bool {
  every place: PointKey {
    mountains = meeting_at(pattern.sheet, pattern.creases, place, :mountain)
    valleys = meeting_at(pattern.sheet, pattern.creases, place, :valley)
    mountains + valleys == 0 or (mountains - valleys).abs() == 2
  }
}

spec fn rays_at(vertices: Vertices, place: PointKey, direction: Direction) -> Int {
  rays = vertices.get(place) else return 0
  rays_of(rays, direction)
}

spec fn rays_of(rays: [Ray], direction: Direction) -> Int {
  rays.count(ray => ray.direction == direction)
}

// Whether every vertex inside the sheet passes the local folding tests.
pub fn passes(pattern: Pattern) -> Bool {
  claim if result { differ_by_two_everywhere(pattern) }

  interior_vertices(pattern).all((_, rays) => vertex_passes(rays))
}

fn interior_vertices(pattern: Pattern) -> Vertices {
  claim every place: PointKey, direction: Direction {
    rays_at(result, place, direction)
      == meeting_at(pattern.sheet, pattern.creases, place, direction)
  }

  var vertices: Vertices = Map()
  for crease in pattern.creases {
    add_ray(edit vertices, pattern.sheet, crease.line.from, crease.line.to, crease.direction)
    add_ray(edit vertices, pattern.sheet, crease.line.to, crease.line.from, crease.direction)
  }

  vertices
}

fn add_ray(edit vertices: Vertices, sheet: [Point], here: Point, there: Point, way: Direction) {
  claim every place: PointKey, direction: Direction {
    added = if direction == way and is_at(sheet, here, place) { 1 } else { 0 }
    rays_at(vertices, place, direction) == rays_at(old vertices, place, direction) + added
  }

  if is_on_edge(sheet, here) { return }
  ray = Ray { heading: plane.heading(there - here), direction: way }
  vertices.get_or_insert(plane.key(here), []).push(ray)
}

fn vertex_passes(unsorted: [Ray]) -> Bool {
  claim if result {
    (rays_of(unsorted, :mountain) - rays_of(unsorted, :valley)).abs() == 2
  }

  rays = unsorted.sorted_by(ray => ray.heading)
  count = rays.size
  mountains = rays.count(ray => ray.direction == :mountain)
  if (mountains - (count - mountains)).abs() != 2 { return false }

  angles = List.filled_by(
    count,
    i => (rays.get(i + 1)?.heading else (rays[0].heading + 360.0)) - rays[i].heading,
  )
  var alternating_sum = 0.0
  for i, angle in angles {
    alternating_sum += if i % 2 == 0 { angle } else { -angle }

    next = (i + 1) % count
    is_narrow = angle + tolerance < min(angles[next], angles[(i - 1).floor_mod(count)])
    if is_narrow and rays[i].direction == rays[next].direction { return false }
  }

  alternating_sum.abs() < tolerance
}
