// Counts the layers of folded paper, along closely spaced level lines.
import ./plane { Bounds, Polygon, Segment }

const line_count = 2000

// The lines start this fraction of a step up, which keeps them off the level edges of a fold.
const first_line = 0.6180339887

// Edges closer than this, in millimeters, are the same edge but for rounding.
const same_edge = 1e-6

// A place where a line enters or leaves a layer.
data Step { x: F64, change: Int }

// Returns each number of layers that some spot has, in rising order, and without 0. It can miss a
// speck that lies between two lines.
pub fn counts(layers: [Polygon], bounds: Bounds) -> List<Int> {
  var found = Set<Int>()
  for steps in scan(layers, bounds) {
    var count = 0, last_x = bounds.low.x
    for step in steps.sorted_by(step => step.x) {
      if count > 0 and step.x - last_x > same_edge { found.add(count) }
      count += step.change
      last_x = step.x
    }
  }

  found.keys().sorted()
}

// Returns the steps along each line.
fn scan(layers: [Polygon], bounds: Bounds) -> List<List<Step>> {
  spacing = bounds.extent().y / F64(line_count)
  levels = List.filled_by(line_count, line => bounds.low.y + (F64(line) + first_line) * spacing)
  var lines = List.filled(line_count, List<Step>())
  for layer in layers {
    sides = plane.sides(layer)
    bottom = Bounds.around(layer).low.y
    for line in levels.partition_point(y => y < bottom)..line_count {
      (left, right) = chord(sides, levels[line]) else break
      lines[line].push(Step { x: left, change: 1 })
      lines[line].push(Step { x: right, change: -1 })
    }
  }

  lines
}

// Where a level line enters and leaves the convex polygon that has these sides.
fn chord(sides: [Segment], y: F64) -> (F64, F64)? {
  var crossings = List<F64>()
  for side in sides {
    if (side.from.y <= y) != (side.to.y <= y) {
      crossings.push(side.crossing(side.from.y - y, side.to.y - y).x)
    }
  }

  (try crossings.min(), try crossings.max())
}
