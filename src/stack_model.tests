// A slow, plain account of stacking, from NOTES.md. It takes a pattern's facets and creases, and
// shares plane geometry and the solver with the program, but no folding, measuring or rules.
import ./design { Design, Refusal }
import ./model
import ./pattern { Pattern }
import ./plane { Bounds, Point, Polygon, Segment }
import ./samples
import ./solver { Clause, Literal }

// Anything shallower than this is only touching.
const least_depth = 1e-6

// `outline` is counterclockwise.
data Layer { outline: Polygon, is_face_up: Bool }

// `up` and `down` are the layers that it joins, by which way they face. `line` is folded.
data Fold { up: Size, down: Size, line: Segment, crease: Size }

// The first variables say which of the pattern's creases are mountains. `pairs` has the rest.
data Stack {
  layers: List<Layer?>,
  folds: List<Fold>,
  pairs: Map<(Size, Size), Literal>,
  variables: Size,
}

// Whether the whole sheet stacks, with the directions that it has.
pub fn stacks(pattern: Pattern) -> Bool {
  Stack(pattern).is_possible(List.filled_by(pattern.creases.size, variable => {
    [Literal { variable, value: pattern.creases[variable].direction == :mountain }]
  }))
}

// The design's lines with that many repeats on a square sheet, and the search's directions.
pub fn piece(design: Design, repeats: Int) -> Pattern {
  samples.sample(design.tiling, :square, scale(design, repeats), design.shrink, design.turn)
}

fn scale(design: Design, repeats: Int) -> F64 {
  cell = design.tiling.cell()
  180.0 / F64(repeats) / max(cell.across.length(), cell.up.length())
}

pub fn refusal(design: Design) -> Refusal? {
  if model.local_refusal(design) is some(reason) { return reason }
  if not can_stack(design) { return :layers_collide }
  if model.is_blank(design) { :no_creases } else { none }
}

// Whether any allowed directions stack the trial piece. If its middle can't be stacked then nor can
// the whole, which is quicker to find out when it's thick.
pub fn can_stack(design: Design) -> Bool {
  [2, 4].all(repeats => {
    pattern = piece(design, repeats)
    Stack(pattern).is_possible(allowed(pattern, design, repeats))
  })
}

// Whether the pattern's own directions repeat, and fold every pleat back and forth.
pub fn is_allowed(pattern: Pattern, design: Design) -> Bool {
  allowed(pattern, design, design.repeats).all(clause => clause.any(literal => {
    literal.value == (pattern.creases[literal.variable].direction == :mountain)
  }))
}

// Creases that are two repeats apart fold the same way, and a pleat's opposite sides don't. There's
// no need for the local tests, since a vertex that failed them couldn't be stacked.
fn allowed(pattern: Pattern, design: Design, repeats: Int) -> List<Clause> {
  cell = design.tiling.cell()
  (across, up) = (cell.across, cell.up)
  area = across.cross(up) * 2.0 * scale(design, repeats)
  layers = model.layers(pattern)

  var clauses = List<Clause>(), firsts = List<(Point, Size)>(), of_pleat = Map<(Size, Size), Size>()
  for crease, (a, b) in facets_beside(pattern) {
    pleat = if plane.area(layers[a] else continue) < 0.0 { a } else { b }
    sides = plane.sides(pattern.facets[pleat])
    at = sides.find_min_by(side => side.offset(pattern.creases[crease].line.middle()).abs())
      else panic("a pleat has sides")
    of_pleat[(pleat, at)] = crease
    if of_pleat.get((pleat, (at + 2) % 4)) is some(other) {
      clauses.append(related(crease, other, false))
    }

    middle = sides[at].middle()
    match firsts.first_where(((first, _)) => {
      is_whole((middle - first).cross(up) / area)
        and is_whole((middle - first).cross(across) / area)
    }) {
      some((_, other)) => clauses.append(related(crease, other, true))
      none => firsts.push((middle, crease))
    }
  }

  clauses
}

fn is_whole(number: F64) -> Bool { (number - number.round()).abs() < 1e-9 }

fn related(a: Size, b: Size, are_same: Bool) -> List<Clause> {
  [true, false].map(value => [
    Literal { variable: a, value },
    Literal { variable: b, value: value != are_same },
  ])
}

fn Stack.new(pattern: Pattern) -> Stack {
  layers = model.layers(pattern).map(found => found.map(outline => {
    is_face_up = plane.area(outline) > 0.0
    Layer { outline: if is_face_up { outline } else { outline.reversed() }, is_face_up }
  }))

  var folds = List<Fold>(), pairs = Map<(Size, Size), Literal>()
  for crease, beside in facets_beside(pattern) {
    (a, b) = beside
    (some(first), some(_)) = (layers[a], layers[b]) else continue
    flat = pattern.creases[crease].line
    spot = plane.center(plane.clip(pattern.facets[a], pattern.sheet))
    ends = model.folded_with(pattern.creases, spot, [flat.from, flat.to])
    (up, down) = if first.is_face_up { (a, b) } else { (b, a) }
    folds.push(Fold { up, down, line: Segment { from: ends[0], to: ends[1] }, crease })
  }

  var earlier = List<(Size, Bounds)>()
  for a, layer in layers {
    bounds = Bounds.around((layer else continue).outline)
    for (b, other) in earlier {
      if bounds.meets(other) and is_solid(common(layers, [a, b])) {
        variable = pattern.creases.size + pairs.size / 2
        pairs[(a, b)] = Literal { variable, value: true }
        pairs[(b, a)] = Literal { variable, value: false }
      }
    }

    earlier.push((a, bounds))
  }

  Stack { layers, folds, pairs, variables: pattern.creases.size + pairs.size / 2 }
}

// The two facets that each crease is a side of.
fn facets_beside(pattern: Pattern) -> List<(Size, Size)> {
  boxes = pattern.facets.map(facet => Bounds.around(facet))
  pattern.creases.map(crease => {
    middle = crease.line.middle()
    near = Bounds { low: middle.map(x => x - 1e-9), high: middle.map(x => x + 1e-9) }
    var beside = List<Size>()
    for i, box in boxes {
      if box.meets(near) and plane.depth(pattern.facets[i], middle) > -1e-10 { beside.push(i) }
    }

    [a, b] = beside else panic("a crease is between two facets")
    (a, b)
  })
}

// A side that's no more than rounding has no direction to measure by.
fn tidy(polygon: [Point]) -> Polygon {
  plane.sides(polygon).filter(side => side.span().length() > 1e-7).map(side => side.from)
}

fn outline_of(layers: [Layer?], index: Size) -> Polygon {
  tidy((layers[index] else panic("it has no paper")).outline)
}

fn common(layers: [Layer?], chosen: [Size]) -> Polygon {
  var shared = outline_of(layers, chosen[0])
  for index in chosen[1..] { shared = tidy(plane.clip(shared, outline_of(layers, index))) }
  shared
}

fn is_solid(polygon: [Point]) -> Bool {
  polygon.size >= 3 and plane.depth(polygon, plane.center(polygon)) > least_depth
}

fn Stack.above(self, a: Size, b: Size) -> Literal? { @pairs.get((a, b)) }

// For each layer, those that it overlaps.
fn Stack.neighbors(self) -> List<List<Size>> {
  var lists = List.filled(@layers.size, List<Size>())
  for (a, b), _ in @pairs { lists[a].push(b) }
  lists
}

// Rules out that these layers are in this order from the top down, if they all overlap.
fn Stack.forbid(self, edit clauses: List<Clause>, order: [Size]) {
  var clause = List<Literal>()
  for i, lower in order {
    for upper in order[..i] { clause.push(@above(lower, upper) else return) }
  }

  clauses.push(clause)
}

fn Stack.fold_rules(self) -> List<Clause> {
  neighbors = @neighbors()
  by_face_up = @folds.group_by(fold => fold.up)
  var clauses = List<Clause>()
  for fold in @folds {
    // Seen from the printed side, a mountain takes the face-down layer behind.
    mountain = Literal { variable: fold.crease, value: true }
    behind = @above(fold.up, fold.down) else continue
    clauses.extend([[mountain.negated(), behind], [mountain, behind.negated()]])

    for layer in neighbors[fold.up] {
      (some(over_up), some(over_down)) =
        (@above(layer, fold.up), @above(layer, fold.down)) else continue
      outline = outline_of(@layers, layer)
      if fold.line.clip(outline) is some(part)
          and plane.depth(outline, part.middle()) > least_depth {
        clauses.extend([[over_up, over_down.negated()], [over_up.negated(), over_down]])
      }

      for other in by_face_up.get(layer) else continue {
        if not share_a_line(fold.line, other.line) { continue }
        for (a, b) in [(fold.up, fold.down), (fold.down, fold.up)] {
          for (c, d) in [(other.up, other.down), (other.down, other.up)] {
            @forbid(edit clauses, [a, c, b, d])
          }
        }
      }
    }
  }

  clauses
}

fn share_a_line(a: Segment, b: Segment) -> Bool {
  if max(a.offset(b.from).abs(), a.offset(b.to).abs()) > least_depth { return false }
  length = a.span().length()
  (from, to) = ((b.from - a.from).dot(a.span()) / length, (b.to - a.from).dot(a.span()) / length)
  min(max(from, to), length) - max(min(from, to), 0.0) > least_depth
}

// Orders the layers by the other rules, and tries again for as long as three go round over a spot.
fn Stack.is_possible(self, directions: [Clause]) -> Bool {
  var clauses = @fold_rules()
  clauses.extend(directions)
  var values = List.filled(@variables, true)
  loop {
    values = solver.solve(clauses, values) else return false
    cycles = @cycles(values)
    if cycles.is_empty() { return true }
    clauses.append(cycles)
  }
}

fn Stack.cycles(self, values: [Bool]) -> List<Clause> {
  size = @layers.size
  var below = List.filled(size, List<Size>()), is_above = List.filled(size * size, false)
  for (a, b), literal in @pairs {
    if values[literal.variable] == literal.value {
      below[a].push(b)
      is_above[a * size + b] = true
    }
  }

  var clauses = List<Clause>()
  for a in 0..size {
    for b in below[a].filter(b => b > a) {
      for c in below[b] {
        if c > a and is_above[c * size + a] and is_solid(common(@layers, [a, b, c])) {
          clauses.push([@pairs[(b, a)], @pairs[(c, b)], @pairs[(a, c)]])
        }
      }
    }
  }

  clauses
}
