// Follows each valley of a finished picture, as a folder would on a print in black and white.
import ./pattern { Pattern }
import ./pictures { Element, crease_paths, numbers }
import ./plane { Point, Segment }
import ./sheet { Width }

// A line with round caps. Its dashes, if it has any, start at its beginning.
data Stroke { line: Segment, width: F64, dashes: (F64, F64)? }

fn Stroke.inks(self, point: Point) -> Bool {
  aside = @line.offset(point).abs()
  if aside >= @width / 2.0 { return false }

  length = @line.span().length()
  along = (point - @line.from).dot(@line.span()) / length
  cap = (@width * @width / 4.0 - aside * aside).sqrt()
  (dash, gap) = @dashes else return -cap < along < length + cap

  start = ((along + cap) / (dash + gap)).floor() * (dash + gap)
  0.0 <= start <= length and along < min(start + dash, length) + cap
}

fn strokes(page: [Element]) -> List<Stroke> {
  crease_paths(page).flat_map(path => {
    expect path.get("stroke-linecap") == "round"
    var dashes: (F64, F64)? = none
    if path.direction() == :valley {
      lengths = numbers(path.get("stroke-dasharray"))
      dashes = (lengths[0], lengths[1])
    }

    width = path.number("stroke-width")
    path.lines().map(line => Stroke { line, width, dashes })
  })
}

// Files the strokes under the squares of a grid, so that a square has all that could touch a stroke
// whose middle is in it.
data Grid { side: F64, squares: Map<(Int, Int), List<Stroke>> }

fn Grid.new(all: [Stroke]) -> Grid {
  side =
    all.map(stroke => stroke.line.span().length() + stroke.width).max() else panic("it's blank")
  var grid = Grid { side, squares: Map() }
  for stroke in all {
    (x, y) = grid.square_of(stroke)
    for i in 0..9 {
      grid.squares.get_or_insert((x + i % 3 - 1, y + i / 3 - 1), []).push(stroke)
    }
  }

  grid
}

fn Grid.square_of(self, stroke: Stroke) -> (Int, Int) {
  at = stroke.line.middle() * (1.0 / @side)
  (at.x.floor().to_int() else panic("too far"), at.y.floor().to_int() else panic("too far"))
}

fn Grid.others_near(self, stroke: Stroke) -> List<Stroke> {
  near = @squares.get(@square_of(stroke)) else panic("every stroke is filed")
  near.filter(other => other.line != stroke.line)
}

// Whether the valley has a stretch of its own ink alone, and one of bare paper. Each has to take in
// nine points, 0.01 mm apart, which any stretch of 0.1 mm does despite the picture's rounding.
fn looks_dashed(valley: Stroke, has_other_ink: fn(Point) -> Bool) -> Bool {
  length = valley.line.span().length()
  var along = 0.0, inked = 0, bare = 0, has_dash = false, has_gap = false
  while along <= length and not (has_dash and has_gap) {
    point = valley.line.from.mix(valley.line.to, along / length)
    (is_inked, is_clear) = (valley.inks(point), not has_other_ink(point))
    inked = if is_clear and is_inked { inked + 1 } else { 0 }
    bare = if is_clear and not is_inked { bare + 1 } else { 0 }
    has_dash = has_dash or inked == 9
    has_gap = has_gap or bare == 9
    along += 0.01
  }

  has_dash and has_gap
}

// The valleys that could be taken for mountains, of those that the sheet's edge doesn't cut.
pub fn unclear_valleys(page: [Element], pattern: Pattern, width: Width) -> List<Segment> {
  outline = page.first_where(part => part.name == "polygon") else panic("no outline")
  edges = plane.sides(outline.corners())

  // A white fill that's painted after the outline covers its inner half, and any crease before it.
  var border = outline.number("stroke-width") / 2.0
  if outline.get("fill") != "none" {
    expect outline.get("fill") == "#fff" and outline.get("paint-order") == "stroke"
    expect page.first_where(part => part.name is "path" | "polygon")?.name == "polygon"
    border = 0.0
  }

  // A crease can end on the edge without being cut, if there's a vertex there.
  vertices = pattern.facets.join([]).map(corner => corner * (F64(width) / 180.0))
  on_edge = vertices.filter(at => edges.any(edge => edge.offset(at).abs() < 2e-6))

  all = strokes(page)
  grid = Grid(all)
  var unclear = List<Segment>()
  for valley in all.filter(stroke => stroke.dashes is not none) {
    is_whole = [valley.line.from, valley.line.to].all(end => {
      edges.all(edge => edge.offset(end) > 2e-6) or on_edge.any(at => (at - end).length() < 1e-6)
    })

    if not is_whole { continue }

    others = grid.others_near(valley)
    is_clear = looks_dashed(valley, point => {
      edges.any(edge => edge.offset(point) < border) or others.any(other => other.inks(point))
    })

    if not is_clear { unclear.push(valley.line) }
  }

  unclear
}
