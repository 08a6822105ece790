// Draws the crease pattern, to be printed and folded with the ink facing up.
import markup
import ./pattern { Pattern }
import ./pen { Pen, full_width }
import ./plane
import ./sheet { Width }
import ./svg { Page }
import ./vertex { Direction }

// Enough for another origami program to measure the angles between the shortest creases.
const places = 6

// Chromium draws a path solid if it has over a million dashes, by a rough count of its own.
const dashes_per_path = 800_000.0

// The page has its own margins. A browser would add more, and shrink the page to fit inside them.
const print_style: Html = "<style>@page \{ margin: 0 }</style>"

pub fn draw(title: Str, pattern: Pattern, sheet_width: Width = sheet.usual_width) -> Text {
  zoom = sheet.enlargement(sheet_width)
  pen = Pen.for_pattern(pattern, zoom)

  // The dashed lines go on top, so that both kinds show where they overlap.
  ink: Html = """
    {creases(pattern, zoom, pen, :mountain)}
    {creases(pattern, zoom, pen, :valley)}
    """
  picture: Html = "{print_style}\n{with_outline(ink, pattern, zoom, pen)}"
  legend: Html = """
    {lines(:mountain, Pen(full_width), "M0 -1h10")}<text x="12">mountain</text>
    {lines(:valley, Pen(full_width), "M34 -1h10")}<text x="46">valley</text>
    """
  Page {
    title,
    background: "#fff",
    ink: "#222",
    picture,
    picture_width: sheet_width,
    legend,
  }.text()
}

// The outline straddles the sheet's edge. If it would hide a valley, only its outer half is shown.
fn with_outline(ink: Html, pattern: Pattern, zoom: F64, pen: Pen) -> Html {
  corners = svg.points(pattern.sheet.map(corner => corner * zoom), places)
  share_inside = 1.0 - full_width / 2.0 / (plane.depth(pattern.sheet, plane.origin) * zoom)
  inside = pattern.sheet.map(corner => corner * share_inside)
  if pen.looks_dashed_within(inside, pattern, zoom) {
    """
      {ink}
      <polygon class="sheet" fill="none" stroke="#222" stroke-width="{full_width}" points="{corners}"/>
      """
  } else {
    """
      <polygon class="sheet" fill="#fff" paint-order="stroke" stroke="#222" stroke-width="{full_width}" points="{corners}"/>
      {ink}
      """
  }
}

fn creases(
  pattern: Pattern,
  zoom: F64,
  pen: Pen,
  direction: Direction,
  most_dashes: F64 = dashes_per_path,
) -> List<Html> {
  var paths = List<Html>(), path = "", dashes = 0.0
  for crease in pattern.creases {
    if crease.direction != direction { continue }
    if dashes >= most_dashes {
      paths.push(lines(direction, pen, path))
      path.clear()
      dashes = 0.0
    }

    (from, to) = (crease.line.from * zoom, crease.line.to * zoom)
    path.add("\nM{svg.point(from, places)}L{svg.point(to, places)}")
    if direction == :valley { dashes += (to - from).length() / (pen.dash + pen.gap()) }
  }

  paths.push(lines(direction, pen, path))
  paths
}

// Valleys are dashed, so that a print in black and white still works.
fn lines(direction: Direction, pen: Pen, path: Str) -> Html {
  (color, dashes) = match direction {
    :mountain => ("#c62828", "none")
    :valley => ("#1565c0", "{pen.dash.to_fixed(4)} {pen.gap().to_fixed(4)}")
  }

  """
    <path class="{direction.name}" fill="none" stroke="{color}" stroke-width="{pen.width.to_fixed(4)}"
      stroke-linecap="round" stroke-dasharray="{dashes}" d="{path}"/>
    """
}
