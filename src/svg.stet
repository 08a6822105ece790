// What the two pictures share: a page in millimeters, with the picture's center at its origin.
import markup
import ./design { caution }
import ./plane { Point }

pub type Places = Int where 1 <= it <= 6

fn number(value: F64, places: Places) -> Text {
  text = value.to_fixed(places).without_trailing_zeros()
  if text == "-0" { "0" } else { text }
}

// SVG's y axis points down, so this flips it.
pub fn point(at: Point, places: Places) -> Text { "{number(at.x, places)},{number(-at.y, places)}" }

pub fn points(polygon: [Point], places: Places) -> Text {
  polygon.map(at => point(at, places)).join(" ")
}

// The picture has 90 mm on each side of the origin. The legend's origin is at its bottom left.
pub data Page { title: Text, background: Text, ink: Text, picture: Html, legend: Html }

pub fn Page.text(self) -> Text {
  page: Html = """
    <svg xmlns="http://www.w3.org/2000/svg" width="196mm" height="220mm" viewBox="-98 -98 196 220">
    <title>{@title}</title>
    <rect x="-98" y="-98" width="196" height="220" fill="{@background}"/>
    {@picture}
    <g font-family="sans-serif" font-size="3.2" fill="{@ink}">
    <text x="-90" y="102" font-size="4.2">{@title}</text>
    <g transform="translate(-90 109.5)">{@legend}</g>
    <text x="-90" y="116.5">{caution}</text>
    </g>
    </svg>

    """
  page.into_text()
}
