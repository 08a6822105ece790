// Draws the folded paper against a window. Every layer is the same tinted film, so the shade at a
// spot depends only on how many lie there, and not on their order.
import markup
import ./folding
import ./layers
import ./pattern { Pattern }
import ./plane { Bounds, Polygon }
import ./sheet
import ./svg { Page }

pub data Backlit { layers: List<Polygon>, bounds: Bounds, counts: List<Int> }

pub fn Backlit.new(pattern: Pattern) -> Backlit {
  folded = folding.fold(pattern).map(piece => piece.folded)
  bounds = Bounds.around(folded.join([]))
  Backlit { layers: folded, bounds, counts: layers.counts(folded, bounds) }
}

// Paper passes more red light than blue, so a stack goes from cream through amber to brown.
const daylight = "#fffff8"
const tint = "#cd6a00"

// Thicker designs are shown in thinner paper, as a folder would choose, so that they don't all go
// dark.
fn Backlit.opacity(self) -> F64 {
  extent = @bounds.extent()
  usual_count = @layers.sum(layer => plane.area(layer).abs()) / (extent.x * extent.y)

  // A fainter layer than this would be lost when a viewer rounds its colors.
  (1.3 / usual_count).clamp(0.03, 0.4)
}

pub fn Backlit.draw(self, title: Str) -> Text {
  zoom = F64(sheet.usual_width) / @bounds.extent().max_abs_component()
  var shapes = List<Html>()
  for layer in @layers {
    corners = layer.map(corner => (corner - @bounds.center()) * zoom)
    shapes.push("\n<polygon points=\"{svg.points(corners, 3)}\"/>")
  }

  opacity = @opacity()
  Page {
    title,
    background: "#2b211c",
    ink: "#f3e7d3",
    picture: window(opacity, shapes),
    picture_width: sheet.usual_width,
    legend: legend(opacity, @counts),
  }.text()
}

// The shapes are drawn first in plain daylight, so that the sky's colors don't change their shades.
// A viewer that can't multiply colors still darkens each layer, by its opacity.
fn window(opacity: F64, shapes: [Html]) -> Html {
  folded: Html = "<g id=\"folded\">{shapes}</g>"
  """
    <style>.paper polygon, .paper rect \{ mix-blend-mode: multiply }</style>
    <linearGradient id="sky" x2="0" y2="1"><stop stop-color="#b5dcf7"/><stop offset="1" stop-color="#f2faff"/></linearGradient>
    <rect x="-94" y="-94" width="188" height="188" fill="url(#sky)"/>
    <use href="#folded" fill="{daylight}" style="isolation: isolate"/>
    {paper(opacity, [folded])}
    """
}

fn paper(opacity: F64, shapes: [Html]) -> Html {
  "<g class=\"paper\" fill=\"{tint}\" fill-opacity=\"{opacity.to_fixed(3)}\">{shapes}</g>"
}

const swatches_width = 168

// A swatch is a real stack of layers, so that it matches the picture in any viewer.
fn legend(opacity: F64, counts: [Int]) -> Html {
  // Each swatch takes 8 mm, and 2 mm for each digit. Twelve fit, unless the counts are very long.
  thickest = counts.last() else panic("folded paper has a layer")
  pitch = 8 + 2 * max(3, "{thickest}".size)

  var swatches = List<Html>()
  for i, count in spread(counts, swatches_width / pitch) {
    x = 12 + pitch * i
    layer: Html = "<rect x=\"{x}\" y=\"-3.6\" width=\"5\" height=\"5\"/>"
    stack = paper(opacity, List.filled(count, layer))
    swatches.push("\n<g fill=\"{daylight}\">{layer}</g>\n{stack}<text x=\"{x + 6}\">{count}</text>")
  }

  "<text>layers</text>{swatches}"
}

// Picks no more than `most` of the counts, from the first to the last.
fn spread(counts: [Int], most: Int) -> List<Int> {
  if counts.size <= most { return counts }
  List.filled_by(most, i => counts[i * (counts.size - 1) / (most - 1)])
}
