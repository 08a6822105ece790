// Counts the layers of folded paper, along closely spaced level lines.
import ./plane { Bounds, Point, Polygon, Segment }

const line_count = 2000

// The lines start this fraction of a step up, which keeps them off the level edges of a fold.
const first_line = 0.6180339887

// Edges closer than this, in millimeters, are the same edge but for rounding.
const same_edge = 1e-6

// A place where a line enters or leaves a layer.
data Step { x: F64, change: Int }

// A layer's sides, and the heights that it lies between.
data Outline { sides: List<Segment>, bottom: F64, top: F64 }

fn Outline.new(layer: [Point]) -> Outline {
  bounds = Bounds.around(layer)
  Outline { sides: plane.sides(layer), bottom: bounds.low.y, top: bounds.high.y }
}

// Returns each number of layers that some spot has, in rising order, and without 0. It can miss a
// speck that lies between two lines.
pub fn counts(layers: [Polygon], bounds: Bounds) -> List<Int> {
  spacing = bounds.extent().y / F64(line_count)
  var above = layers.map(layer => Outline(layer))
  above.sort_by(outline => -outline.bottom)

  // Every layer of a stack can meet every line, so only one line's steps are held at a time.
  var met = List<Outline>(), found = Set<Int>()
  for line in 0..line_count {
    y = bounds.low.y + (F64(line) + first_line) * spacing
    met.append(above.split_off(above.partition_point(outline => outline.bottom > y)))
    met.retain(outline => outline.top > y)

    var count = 0, last_x = bounds.low.x
    for step in steps_along(met, y) {
      if count > 0 and step.x - last_x > same_edge { found.add(count) }
      count += step.change
      last_x = step.x
    }
  }

  found.keys().sorted()
}

// The steps along a level line that meets all of these layers, from left to right.
fn steps_along(layers: [Outline], y: F64) -> List<Step> {
  var steps = List<Step>()
  for layer in layers {
    (left, right) = layer.chord(y)
    steps.push(Step { x: left, change: 1 })
    steps.push(Step { x: right, change: -1 })
  }

  steps.sort_by(step => step.x)
  steps
}

// Where a level line enters and leaves the layer.
fn Outline.chord(self, y: F64) -> (F64, F64) {
  require @bottom <= y < @top

  var left = F64.infinity(), right = -F64.infinity()
  for side in @sides {
    if (side.from.y <= y) != (side.to.y <= y) {
      x = side.crossing(side.from.y - y, side.to.y - y).x
      left = min(left, x)
      right = max(right, x)
    }
  }

  (left, right)
}
