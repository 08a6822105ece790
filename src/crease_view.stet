// Draws the crease pattern, to be printed and folded with the ink facing up.
import markup
import ./pattern { Pattern }
import ./pen { Pen, full_width }
import ./printout { Printout }
import ./sheet { Width }
import ./svg { Page }
import ./vertex { Direction }

// Enough for another origami program to measure the angles between the shortest creases.
const places = 6

// Chromium draws a path solid if it has over a million dashes, by a rough count of its own.
const dashes_per_path = 800_000.0

// The page has its own margins. A browser would add more, and shrink the page to fit inside them.
const print_style: Html = "<style>@page \{ margin: 0 }</style>"

pub fn draw(title: Str, pattern: Pattern, sheet_width: Width = sheet.usual_width) -> Text {
  printout = Printout(pattern, sheet_width)

  // The dashed lines go on top, so that both kinds show where they overlap.
  ink: Html = """
    {creases(printout, :mountain)}
    {creases(printout, :valley)}
    """
  picture: Html = "{print_style}\n{with_outline(ink, printout)}"
  legend: Html = """
    {lines(:mountain, Pen(full_width), "M0 -1h10")}<text x="12">mountain</text>
    {lines(:valley, Pen(full_width), "M34 -1h10")}<text x="46">valley</text>
    """
  Page {
    title,
    background: "#fff",
    ink: "#222",
    picture,
    picture_width: sheet_width,
    legend,
  }.text()
}

// The outline is centered on the sheet's edge, and goes over the creases. If it would hide a
// valley, it goes under them, and only its outer half is shown.
fn with_outline(ink: Html, printout: Printout) -> Html {
  if printout.has_room_for_border(full_width / 2.0) {
    "{ink}\n{outline(printout, fill: "none")}"
  } else {
    // SVG can't stroke just one side of an edge. So the stroke is painted first, and then the white
    // fill, which reaches exactly to the edge, covers its inner half.
    "{outline(printout, fill: "#fff", painted_first: "stroke")}\n{ink}"
  }
}

fn outline(printout: Printout, fill: Str, painted_first: Str? = none) -> Html {
  corners = svg.points(printout.pattern.sheet.map(corner => corner * printout.zoom), places)
  """
    <polygon class="sheet" fill="{fill}" paint-order="{painted_first}" stroke="#222" stroke-width="{full_width}" points="{corners}"/>
    """
}

fn creases(
  printout: Printout,
  direction: Direction,
  most_dashes: F64 = dashes_per_path,
) -> List<Html> {
  (pen, zoom) = (printout.pen, printout.zoom)
  var paths = List<Html>(), path = "", dashes = 0.0
  for crease in printout.pattern.creases {
    if crease.direction != direction { continue }
    if dashes >= most_dashes {
      paths.push(lines(direction, pen, path))
      path.clear()
      dashes = 0.0
    }

    (from, to) = (crease.line.from * zoom, crease.line.to * zoom)
    path.add("\nM{svg.point(from, places)}L{svg.point(to, places)}")
    if direction == :valley { dashes += (to - from).length() / pen.period() }
  }

  paths.push(lines(direction, pen, path))
  paths
}

// Valleys are dashed, so that a print in black and white still works.
fn lines(direction: Direction, pen: Pen, path: Str) -> Html {
  (color, dashes) = match direction {
    :mountain => ("#c62828", "none")
    :valley => ("#1565c0", "{pen.dash.to_fixed(4)} {pen.gap().to_fixed(4)}")
  }

  """
    <path class="{direction.name}" fill="none" stroke="{color}" stroke-width="{pen.width.to_fixed(4)}"
      stroke-linecap="round" stroke-dasharray="{dashes}" d="{path}"/>
    """
}
