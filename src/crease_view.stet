// Draws the crease pattern, to be printed and folded with the ink facing up.
import markup
import ./pattern { Pattern }
import ./sheet { Width }
import ./svg { Page }
import ./vertex { Direction }

// Enough for another origami program to measure the angles between the shortest creases.
const places = 6

// The usual width of a line, in millimeters.
const full_width = 0.35

// Nothing finer than this can be trusted to print.
const finest = 0.1

// The page has its own margins. A browser would add more, and shrink the page to fit inside them.
const print_style: Html = "<style>@page \{ margin: 0 }</style>"

pub fn draw(title: Str, pattern: Pattern, sheet_width: Width = sheet.usual_width) -> Text {
  zoom = sheet.enlargement(sheet_width)
  outline = svg.points(pattern.sheet.map(corner => corner * zoom), places)

  // The dashed lines go on top, so that both kinds show where they overlap.
  picture: Html = """
    {print_style}
    {creases(pattern, zoom, :mountain)}
    {creases(pattern, zoom, :valley)}
    <polygon class="sheet" fill="none" stroke="#222" stroke-width="{full_width}" points="{outline}"/>
    """
  legend: Html = """
    {lines(:mountain, full_width, "M0 -1h10")}<text x="12">mountain</text>
    {lines(:valley, full_width, "M34 -1h10")}<text x="46">valley</text>
    """
  Page {
    title,
    background: "#fff",
    ink: "#222",
    picture,
    picture_width: sheet_width,
    legend,
  }.text()
}

fn creases(pattern: Pattern, zoom: F64, direction: Direction) -> Html {
  var path = ""
  for crease in pattern.creases {
    if crease.direction == direction {
      (from, to) = (crease.line.from * zoom, crease.line.to * zoom)
      path.add("\nM{svg.point(from, places)}L{svg.point(to, places)}")
    }
  }

  lines(direction, line_width(pattern, zoom), path)
}

// Lines are finer where the printed pattern is dense, and where they would otherwise fill a pleat.
fn line_width(pattern: Pattern, zoom: F64) -> F64 {
  for_density = 10.0 * zoom / F64(pattern.facets.size).sqrt()
  for_pleats = min(pattern.narrowest_pleat * zoom * 2.0 / 3.0, full_width)
  printable(min(for_density, for_pleats))
}

fn printable(width: F64) -> F64 {
  if width > finest { width } else { finest }
}

// Valleys are dashed, so that a print in black and white still works.
fn lines(direction: Direction, width: F64, path: Str) -> Html {
  proved require width >= 0.1

  (color, dashes) = match direction {
    :mountain => ("#c62828", "none")
    :valley => ("#1565c0", "{(4.0 * width).to_fixed(4)} {(3.0 * width).to_fixed(4)}")
  }

  """
    <path class="{direction.name}" fill="none" stroke="{color}" stroke-width="{width.to_fixed(4)}"
      stroke-linecap="round" stroke-dasharray="{dashes}" d="{path}"/>
    """
}
