// Reads a finished picture back as a viewer would, so that tests can judge what's really drawn. It
// panics at any markup that it doesn't understand, since that could change what's seen.
import vectors { vec2 }
import ./pattern { Crease }
import ./plane { Point, Polygon, Segment }
import ./vertex { Direction }

// `attributes` includes those of the elements around it, and `shift` adds up their translations.
pub data Element {
  name: Text,
  attributes: Map<Text, Text>,
  shift: Point,
  text: Text,
  is_legend: Bool,
}

const known_attributes: List<Text> = [
  "class", "d", "fill", "fill-opacity", "font-family", "font-size", "height", "href", "id",
  "offset", "paint-order", "points", "stop-color", "stroke", "stroke-dasharray", "stroke-linecap",
  "stroke-width", "style", "transform", "viewBox", "width", "x", "x2", "xmlns", "y", "y2",
]

// Lists the elements in the order that they're painted.
pub fn elements(picture: Str) -> List<Element> {
  var found = List<Element>(), open = List<Element>()
  for piece in picture.split('<').list()[1..] {
    (tag, some(text)) = piece.cut('>') else panic("a tag doesn't end")
    if tag.strip_prefix("/") is some(name) {
      if open.pop()?.name != name { panic("the wrong tag is closed") }
      continue
    }

    element = read_tag(tag, text, open.last())
    found.push(element)
    if not tag.ends_with("/") { open.push(element) }
  }

  if not open.is_empty() { panic("a tag isn't closed") }
  found
}

fn read_tag(tag: Str, text: Str, parent: Element?) -> Element {
  name = tag.cut(' ').0
  var attributes = copy parent?.attributes else Map<Text, Text>()
  var shift = parent?.shift else plane.origin
  var is_legend = parent?.is_legend else false
  for pair in tag[name.size..].split('"').list().chunks(2) {
    [label, value] = pair else continue
    key = label.trim().trim_suffix("=")
    if not known_attributes.has(key) { panic("an attribute is unknown") }
    attributes[key] = value
    if key == "transform" {
      [x, y] = numbers(value.trim_prefix("translate(").trim_suffix(")")) else panic("not a move")
      shift += vec2(x, -y)
      is_legend = true
    }
  }

  Element { name, attributes, shift, text, is_legend }
}

pub fn numbers(text: Str) -> List<F64> {
  text.replace(",", " ").words().map(word => word.to_float() else panic("not a number"))
}

pub fn Element.get(self, key: Str) -> Text { @attributes.get(key) else "" }
pub fn Element.number(self, key: Str) -> F64 { @get(key).to_float() else 0.0 }

// Points are on the page, with the y axis up.
fn Element.point(self, text: Str) -> Point {
  [x, y] = numbers(text) else panic("not a point")
  vec2(x, -y) + @shift
}

// Where a text begins, or a rectangle's top left corner.
pub fn Element.position(self) -> Point { vec2(@number("x"), -@number("y")) + @shift }

// A rectangle as SVG has it, with the y axis down.
pub data Frame { left: F64, top: F64, width: F64, height: F64 }

pub fn view_box(page: [Element]) -> Frame {
  [left, top, width, height] = numbers(page[0].get("viewBox")) else panic("no view box")
  Frame { left, top, width, height }
}

pub fn Element.frame(self) -> Frame {
  Frame {
    left: @number("x"),
    top: @number("y"),
    width: @number("width"),
    height: @number("height"),
  }
}

pub fn Element.corners(self) -> Polygon { @get("points").words().map(word => @point(word)) }

// A path's lines, each of which is written as "Mx,yLx,y" or "Mx yhlength".
pub fn Element.lines(self) -> List<Segment> {
  @get("d").split('M').list()[1..].map(line => {
    if line.cut('L') is (from, some(to)) { return Segment { from: @point(from), to: @point(to) } }
    (from, some(length)) = line.cut('h') else panic("not a line")
    Segment { from: @point(from), to: @point(from) + vec2(numbers(length)[0], 0.0) }
  })
}

// Each part runs from 0 to 1.
pub data Color { red: F64, green: F64, blue: F64 }

pub fn Element.color(self, key: Str) -> Color {
  digits = @get(key).trim_prefix("#")
  (width, most) = if digits.size == 3 { (1, 15.0) } else { (2, 255.0) }
  parts = List.filled_by(3, i => {
    F64(digits[i * width..(i + 1) * width].parse_digits(16) else panic("not a color")) / most
  })

  Color { red: parts[0], green: parts[1], blue: parts[2] }
}

pub fn Color.brightness(self) -> F64 { 0.2126 * @red + 0.7152 * @green + 0.0722 * @blue }

// README.md says that mountains are solid red, and valleys are dashed blue.
pub fn Element.direction(self) -> Direction {
  ink = @color("stroke")
  if @number("stroke-width") <= 0.0 { panic("a line can't be seen") }

  dashes = @get("stroke-dasharray")
  if dashes == "none" and ink.red > max(ink.green, ink.blue) + 0.3 { return :mountain }

  // Round caps take up a line's width of each gap.
  [_, gap] = numbers(dashes) else panic("a line is neither solid red nor dashed")
  if gap > @number("stroke-width") and ink.blue > max(ink.red, ink.green) + 0.3 { return :valley }
  panic("a line is neither solid red nor dashed blue")
}

// The paths that draw the pattern, and not those of the legend.
pub fn crease_paths(page: [Element]) -> List<Element> {
  page.filter(part => part.name == "path" and not part.is_legend)
}

pub fn creases(page: [Element]) -> List<Crease> {
  crease_paths(page).flat_map(path => {
    direction = path.direction()
    path.lines().map(line => Crease { line, direction })
  })
}

pub fn sheet_outline(page: [Element]) -> Element {
  [outline] = page.filter(part => part.name == "polygon") else panic("a sheet needs one outline")
  outline
}

// Whether they're the same but for a picture's rounding, whichever way each runs.
pub fn is_same_line(a: Segment, b: Segment) -> Bool {
  (a.from + a.to - b.from - b.to).max_abs_component() < 1e-5
    and min((a.from - b.from).length(), (a.from - b.to).length()) < 1e-5
}
