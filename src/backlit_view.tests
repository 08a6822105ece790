import tasks
import ./design { caution }
import ./model
import ./pictures { Color, Element, elements }
import ./plane { Point }
import ./samples { accepted_design, sample, single_twist }

test "each facet is one layer, with no shade of its own" {
  picture = Backlit(single_twist()).draw("")
  shapes = picture.lines().filter(line => line.starts_with("<polygon points="))
  expect shapes.size == 9
  expect shapes.all(shape => shape.count("=") == 1)
  expect picture.contains(caution)
}

// The sheet folds to 120 mm, and is enlarged to 180, so its middle tile of 48 mm is drawn at 72.
test "the folded paper fills the page, above a swatch for each count" {
  picture = Backlit(sample(:square, :square, scale: 60.0, shrink: 20.0, turn: 0.0)).draw("")
  expect picture.contains(`<polygon points="36,36 36,-36 -36,-36 -36,36"/>`)

  swatches = picture.lines().filter(line => line.starts_with("<g class") and line.contains("<rect"))

  // Along each axis, a spot has one layer, three in a pleat, or two where the edge folds under.
  expect swatches.map(swatch => swatch.count("<rect")) == [1, 2, 3, 4, 6, 9]
  expect swatches.all(swatch => swatch.contains(">{swatch.count("<rect")}</text>"))
}

test "a long legend keeps the thinnest and the thickest" {
  expect spread(List.filled_by(23, i => i + 1), 12) == [1, 3, 5, 7, 9, 11, 13, 15, 17, 19, 21, 23]
}

// A grid of equal squares folds into one stack, of 4 layers for a scale of 180 and 576 for 15.
fn stacked(scale: F64) -> List<Element> {
  elements(Backlit(sample(:square, :square, scale: scale, shrink: 50.0, turn: 0.0)).draw(""))
}

fn any_thickness() -> List<Element> {
  if each(true, false) { return stacked(each(180.0, 60.0, 15.0)) }
  elements(Backlit(single_twist()).draw(""))
}

fn first_named(page: [Element], name: Str) -> Element {
  page.first_where(part => part.name == name) else panic("missing")
}

// How bright a spot is under that many layers, in a viewer that multiplies colors or one that
// can't.
fn brightness(page: [Element], count: Int, multiplies: Bool) -> F64 {
  layer = first_named(page, "polygon")
  film = layer.color("fill")
  opacity = layer.number("fill-opacity")
  var light = first_named(page, "use").color("fill")
  for _ in 0..count {
    light = Color {
      red: covered(light.red, film.red, opacity, multiplies),
      green: covered(light.green, film.green, opacity, multiplies),
      blue: covered(light.blue, film.blue, opacity, multiplies),
    }
  }

  light.brightness()
}

fn covered(light: F64, film: F64, opacity: F64, multiplies: Bool) -> F64 {
  light * (1.0 - opacity) + opacity * if multiplies { light * film } else { film }
}

test "each layer darkens a spot, and the first few by enough for a screen to show" {
  page = any_thickness()
  multiplies = each(true, false)
  shades = List.filled_by(31, count => brightness(page, count, multiplies))
  expect shades[0] > 0.9
  for count in 1..=30 { expect shades[count] < shades[count - 1] }
  for count in 1..=5 { expect shades[count] < shades[count - 1] - 3.0 / 255.0 }
}

test "a thick design is shown in thinner paper, so that light still gets through" {
  expect 0.3 < brightness(stacked(180.0), 4, true) < 0.7
  expect 0.3 < brightness(stacked(60.0), 36, true) < 0.7
}

fn paint(part: Element) -> List<Text> {
  ["class", "fill", "fill-opacity"].map(key => part.get(key))
}

test "the layers and the swatches are all the same film, over the same daylight" {
  page = any_thickness()
  film = paint(first_named(page, "polygon"))
  backing = first_named(page, "use")
  for layer in page.filter(part => part.name == "polygon") {
    expect paint(layer) == film and "#{layer.get("id")}" == backing.get("href")
  }

  for _, swatch in page
      .filter(part => part.is_legend and part.name == "rect")
      .group_by(part => part.get("x")) {
    expect paint(swatch[0]) == paint(backing)
    expect swatch.size > 1 and swatch[1..].all(layer => paint(layer) == film)
  }
}

test "the picture is the sheet folded on every crease, and fills the window" (seed: u64) {
  pattern = accepted_design(seed).pattern()
  polygons = elements(Backlit(pattern).draw("")).filter(part => part.name == "polygon")
  expect polygons.size == pattern.facets.size

  var drawn = List<Point>(), wanted = List<Point>()
  for i, layer in model.layers(pattern) {
    corners = polygons[i].corners()
    match layer {
      some(folded) => {
        expect corners.size == folded.size
        drawn.extend(corners)
        wanted.extend(folded)
      }
      none => expect plane.area(corners).abs() < 0.01
    }
  }

  // The paper may be turned, enlarged and moved, but only as a whole, and not mirrored.
  far = drawn.find_max_by(point => (point - drawn[0]).length()) else panic("nothing is drawn")
  (shown, real) = (drawn[far] - drawn[0], wanted[far] - wanted[0])
  factor = plane.polar(shown.length() / real.length(), plane.heading(shown) - plane.heading(real))
  for i, point in drawn {
    expect (point - drawn[0] - (wanted[i] - wanted[0]).rotate(factor)).length() < 0.003
  }

  bounds = Bounds.around(drawn)
  expect bounds.center().length() < 0.003
  expect (bounds.extent().max_abs_component() - 180.0).abs() < 0.003
}

test "the window is behind all of the paper" {
  page = any_thickness()
  sky = page.first_where(part => part.get("fill") == "url(#sky)") else panic("no window")
  expect max(sky.number("x"), sky.number("y")) <= -90.0
  expect min(sky.number("x") + sky.number("width"), sky.number("y") + sky.number("height")) >= 90.0
}

test "a full legend stays below the window, with each count just after its swatch" {
  pattern = sample(:square, :square, shrink: 45.0, turn: -8.0)
  legend = elements(Backlit(pattern).draw("")).filter(part => part.is_legend)
  labels = legend.filter(part => part.name == "text")[1..]
  expect labels.size == 12
  for label in labels {
    at = label.position()
    expect at.x < 90.0 and at.y < -100.0

    // One rectangle is the daylight behind the layers.
    stack = legend.filter(part => part.name == "rect" and 5.0 < at.x - part.position().x < 8.0)
    expect label.text == "{stack.size - 1}"
  }
}

test "a stack of 1,600 layers is counted in a few megabytes" {
  pattern = sample(:square, :square, scale: 9.0, shrink: 50.0, turn: 0.0)
  limits = tasks.Limits { memory: 8 << 20 }
  expect tasks.isolated(limits: limits, () => Backlit(pattern).counts) == [1600]
}

test "the memory for a view depends on its facets, however they pile up" (seed: u64) {
  pattern = accepted_design(seed).pattern()
  limits = tasks.Limits { memory: (256 << 10) + 4096 * pattern.facets.size }
  expect tasks.isolated(limits: limits, () => Backlit(pattern).draw("")).contains(caution)
}

// A digit is up to 0.64 of the font's size in width.
fn expect_counts_in_the_clear(page: [Element]) {
  legend = page.filter(part => part.is_legend)
  for label in legend.filter(part => part.name == "text")[1..] {
    start = label.position().x
    end = start + 0.64 * label.number("font-size") * F64(label.text.size)
    expect end < 98.0
    expect not legend.any(part => part.name == "rect" and start <= part.position().x < end)
  }
}

test "a count of five digits isn't covered by the next swatch" {
  thick = Backlit { ..Backlit(single_twist()), counts: [10_388, 10_400] }
  expect_counts_in_the_clear(elements(thick.draw("")))
}

test "every count can be read, however long the counts are and however many" {
  thick = each(10, 100, 1000, 10_000)
  counts = List.filled_by(each(0, 5, 9), i => 1 + i) + List.filled_by(4, i => thick + i)
  expect_counts_in_the_clear(elements(Backlit { ..Backlit(single_twist()), counts }.draw("")))
}
