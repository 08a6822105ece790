// What the two pictures share: a page in millimeters, with the picture's center at its origin.
import markup
import ./design { caution }
import ./plane { Point }
import ./sheet { Width }

pub type Places = Int where 1 <= it <= 6

fn number(value: F64, places: Places) -> Text {
  text = value.to_fixed(places).without_trailing_zeros()
  if text == "-0" { "0" } else { text }
}

// SVG's y axis points down, so this flips it.
pub fn point(at: Point, places: Places) -> Text { "{number(at.x, places)},{number(-at.y, places)}" }

pub fn points(polygon: [Point], places: Places) -> Text {
  polygon.map(at => point(at, places)).join(" ")
}

// The picture fits in a square of `picture_width`. The legend's origin is at its bottom left.
pub data Page {
  title: Text,
  background: Text,
  ink: Text,
  picture: Html,
  picture_width: Width,
  legend: Html,
}

pub fn Page.text(self) -> Text {
  // A small picture keeps the usual page.
  room = max(@picture_width, sheet.usual_width)
  (width, height) = (room + 16, room + 40)
  corner = -F64(width) / 2.0
  edge = F64(room) / 2.0

  page: Html = """
    <svg xmlns="http://www.w3.org/2000/svg" width="{width}mm" height="{height}mm" viewBox="{corner} {corner} {width} {height}">
    <title>{@title}</title>
    <rect x="{corner}" y="{corner}" width="{width}" height="{height}" fill="{@background}"/>
    {@picture}
    <g font-family="sans-serif" font-size="3.2" fill="{@ink}">
    <text x="{-edge}" y="{edge + 12.0}" font-size="4.2">{@title}</text>
    <g transform="translate({-edge} {edge + 19.5})">{@legend}</g>
    <text x="{-edge}" y="{edge + 26.5}">{caution}</text>
    </g>
    </svg>

    """
  page.into_text()
}
