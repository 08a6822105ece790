import ./backlit_view { Backlit }
import ./crease_view
import ./pictures { Element, elements, numbers }
import ./samples { single_twist }

fn either_page() -> List<Element> {
  if each(true, false) { return elements(crease_view.draw("A title", single_twist())) }
  elements(Backlit(single_twist()).draw("A title"))
}

fn millimeters(length: Str) -> F64? { (try length.strip_suffix("mm")).to_float() }

test "a unit prints as a millimeter, on a page that fits both A4 and Letter" {
  page = either_page()[0]
  expect page.name == "svg" and page.get("xmlns") == "http://www.w3.org/2000/svg"

  [left, top, width, height] = numbers(page.get("viewBox")) else panic("no view box")
  expect millimeters(page.get("width")) == width and millimeters(page.get("height")) == height
  expect width <= 210.0 and height <= 279.0
  expect left < -90.0 and top < -90.0 and left + width > 90.0 and top + height > 90.0
}

test "the title and the warning can be read, below the picture" {
  page = either_page()
  words = each(
    "A title",
    "Locally foldable only: each vertex folds flat, but layers might still collide.",
  )
  [line] = page.filter(part => part.name == "text" and part.text == words) else panic("missing")
  expect line.number("font-size") >= 3.0

  background = page.first_where(part => part.name == "rect") else panic("no background")
  expect (line.color("fill").brightness() - background.color("fill").brightness()).abs() > 0.5

  // A letter is about half as wide as it's tall.
  [left, top, width, height] = numbers(line.get("viewBox")) else panic("no view box")
  start = line.position()
  expect left < start.x < left + width - 0.5 * line.number("font-size") * F64(words.size)
  expect 94.0 + line.number("font-size") < -start.y < top + height
}

test "the background is painted first, over the whole page" {
  background = either_page()[2]
  expect background.name == "rect"
  expect ["x", "y", "width", "height"].map(key => background.number(key))
    == numbers(background.get("viewBox"))
}
