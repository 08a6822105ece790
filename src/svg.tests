import ./backlit_view { Backlit }
import ./crease_view
import ./pictures { Element, elements, view_box }
import ./samples { single_twist }

fn either_page() -> List<Element> {
  if each(true, false) { return elements(crease_view.draw("A title", single_twist())) }
  elements(Backlit(single_twist()).draw("A title"))
}

fn millimeters(length: Str) -> F64? { (try length.strip_suffix("mm")).to_float() }

test "a unit prints as a millimeter, on a page that fits both A4 and Letter" {
  page = either_page()
  (root, view) = (page[0], view_box(page))
  expect root.name == "svg" and root.get("xmlns") == "http://www.w3.org/2000/svg"

  expect millimeters(root.get("width")) == view.width
  expect millimeters(root.get("height")) == view.height
  expect view.width <= 210.0 and view.height <= 279.0
  expect view.left < -90.0 and view.left + view.width > 90.0
  expect view.top < -90.0 and view.top + view.height > 90.0
}

test "the title and the warning can be read, below the picture" {
  page = either_page()
  words = each(
    "A title",
    "Locally foldable only: each vertex folds flat, but layers might still collide.",
  )
  [line] = page.filter(part => part.name == "text" and part.text == words) else panic("missing")
  expect line.number("font-size") >= 3.0

  background = page.first_where(part => part.name == "rect") else panic("no background")
  expect (line.color("fill").brightness() - background.color("fill").brightness()).abs() > 0.5

  // A letter is about half as wide as it's tall.
  view = view_box(page)
  start = line.position()
  expect view.left
    < start.x
    < view.left + view.width - 0.5 * line.number("font-size") * F64(words.size)
  expect 94.0 + line.number("font-size") < -start.y < view.top + view.height
}

test "the background is painted first, over the whole page" {
  page = either_page()
  background = page[2]
  expect background.name == "rect" and background.frame() == view_box(page)
}
