// A folded patch, and where its layers and folds lie over each other. Which are on top isn't known.
import bitset { BitSet }
import ./folding
import ./pattern { Patch, Seam }
import ./plane { Bounds, Point, Polygon, Segment }

// Paper this close to a layer's edge, in millimeters, only touches it. That's far more than
// rounding, and far less than the 0.001 mm that may count as touching.
const touching = 1e-6

// Folds that stay this close lie along the same line. It's well over `touching`, so that a fold
// that's too deep in a layer to be on its edge is sure to count as being inside it.
const same_line = 10.0 * touching

// Folds that share less of a line than this only meet at their ends.
const least_shared = 10.0 * same_line

// A line that a layer is on the inner side of. `inward` is 1 long.
data Wall { inward: Point, distance: F64 }

// `core` is the layer without the rim that only touches, and is what's inside all of its walls. The
// walls come from whole sides, since one that the sheet's edge cuts may be too short for a heading.
data Layer { core: Polygon, walls: List<Wall> }

// `folds` has the patch's seams, with their lines where they fold to. `overlaps` has, for each
// layer, the others that share a spot with it.
pub type Pile {
  layers: List<Layer>,
  pub readonly folds: List<Seam>,
  pub readonly overlaps: List<BitSet>,
}

pub fn Pile.new(patch: Patch) -> Pile {
  motions = folding.reflections(patch.facets)
  layers = List.filled_by(motions.size, i => {
    Layer(
      patch.facets[i].map(at => motions[i].apply(at)),
      patch.sheet.map(at => motions[i].apply(at)),
    )
  })

  folds = patch.seams.map(seam => {
    motion = motions[seam.pleat]
    Seam {
      ..seam,
      line: Segment { from: motion.apply(seam.line.from), to: motion.apply(seam.line.to) },
    }
  })

  overlaps = find_overlaps(layers)
  Pile { layers, folds, overlaps }
}

// The part of a folded facet that's inside the sheet's outline, which has been moved along with it.
fn Layer.new(facet: [Point], sheet: [Point]) -> Layer {
  edges = walls_of(sheet).filter(wall => facet.any(corner => wall.depth(corner) < 0.0))
  walls = walls_of(facet) + edges
  Layer { core: inside(facet, walls), walls }
}

fn walls_of(polygon: [Point]) -> List<Wall> {
  winding = if plane.area(polygon) > 0.0 { 1.0 } else { -1.0 }
  plane.sides(polygon).map(side => {
    inward = side.span().perpendicular() * (winding / side.span().length())
    Wall { inward, distance: inward.dot(side.from) + touching }
  })
}

fn Wall.depth(self, point: Point) -> F64 { @inward.dot(point) - @distance }

// The part of the polygon that's inside all of the walls, which may be empty.
fn inside(polygon: [Point], walls: [Wall]) -> Polygon {
  var kept = copy polygon, next = List<Point>()
  for wall in walls {
    var from = kept.last() else break
    next.clear()
    for to in kept {
      (before, after) = (wall.depth(from), wall.depth(to))
      if (before > 0.0) != (after > 0.0) { next.push(Segment { from, to }.crossing(before, after)) }
      if after > 0.0 { next.push(to) }
      from = to
    }

    swap(edit kept, edit next)
  }

  kept
}

fn find_overlaps(layers: [Layer]) -> List<BitSet> {
  var overlaps = List.filled(layers.size, BitSet()), earlier = List<(Size, Bounds)>()
  for a, layer in layers {
    if layer.core.is_empty() { continue }
    bounds = Bounds.around(layer.core)
    for (b, other) in earlier {
      if bounds.meets(other) and not layer.shuts_out(layers[b]) and not layers[b].shuts_out(layer) {
        overlaps[a].add(b)
        overlaps[b].add(a)
      }
    }

    earlier.push((a, bounds))
  }

  overlaps
}

// Two convex layers are apart just when one of them has the other wholly beyond a wall.
fn Layer.shuts_out(self, other: Layer) -> Bool {
  @walls.any(wall => other.core.all(corner => wall.depth(corner) <= 0.0))
}

// Whether some spot has all three layers over it.
pub fn Pile.share_a_spot(self, a: Size, b: Size, c: Size) -> Bool {
  not inside(inside(@layers[a].core, @layers[b].walls), @layers[c].walls).is_empty()
}

// Whether the layer lies on both sides of some part of the fold.
pub fn Pile.spans(self, layer: Size, fold: Seam) -> Bool {
  kept_inside(fold.line, @layers[layer].walls) is not none
}

fn kept_inside(line: Segment, walls: [Wall]) -> Segment? {
  var kept = line
  for wall in walls {
    (before, after) = (wall.depth(kept.from), wall.depth(kept.to))
    if before <= 0.0 and after <= 0.0 { return none }
    if before <= 0.0 { kept.from = kept.crossing(before, after) }
    if after <= 0.0 { kept.to = kept.crossing(before, after) }
  }

  kept
}

// Whether the two lie along the same line, and have some of it in common.
pub fn run_together(a: Segment, b: Segment) -> Bool {
  along = a.span().normalize_or_zero()
  beside = kept_inside(b, [
    Wall { inward: along, distance: along.dot(a.from) },
    Wall { inward: -along, distance: -along.dot(a.to) },
  ]) else return false

  [beside.from, beside.to].all(end => along.cross(end - a.from).abs() <= same_line)
    and beside.span().length() > least_shared
}
