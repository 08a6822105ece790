import ./design { caution }
import ./samples { sample, single_twist }

test "each facet is one layer, with no shade of its own" {
  picture = Backlit(single_twist()).draw("")
  shapes = picture.lines().filter(line => line.starts_with("<polygon points="))
  expect shapes.size == 9
  expect shapes.all(shape => shape.count("=") == 1)
  expect picture.contains(caution)
}

// The sheet folds to 120 mm, and is enlarged to 180, so its middle tile of 48 mm is drawn at 72.
test "the folded paper fills the page, above a swatch for each count" {
  picture = Backlit(sample(:square, :square, scale: 60.0, shrink: 20.0, turn: 0.0)).draw("")
  expect picture.contains(`<polygon points="36,36 36,-36 -36,-36 -36,36"/>`)

  swatches = picture.lines().filter(line => line.starts_with("<g class") and line.contains("<rect"))

  // Along each axis, a spot has one layer, three in a pleat, or two where the edge folds under.
  expect swatches.map(swatch => swatch.count("<rect")) == [1, 2, 3, 4, 6, 9]
  expect swatches.all(swatch => swatch.contains(">{swatch.count("<rect")}</text>"))
}

test "a long legend keeps the thinnest and the thickest" {
  expect spread(List.filled_by(23, i => i + 1)) == [1, 3, 5, 7, 9, 11, 13, 15, 17, 19, 21, 23]
}
