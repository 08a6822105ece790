test "every side of every tile is 1 long" {
  for tile in each(Tiling.all).cell().tiles {
    expect plane.sides(tile.corners()).all(side => (side.span().length() - 1.0).abs() < 1e-12)
  }
}

test "a cell's tiles add up to its area" {
  cell = each(Tiling.all).cell().repeated(each(1, 2))
  covered = cell.tiles.sum(tile => plane.area(tile.corners()))
  expect (covered - cell.across.cross(cell.up)).abs() < 1e-9
}

test "tiles leave no gap and never overlap" (tiling: Tiling, x: u8, y: u8) {
  cell = tiling.cell()
  point = cell.shift(2, 2) + cell.shift(x, y) * (1.0 / 256.0)
  depths = cell.repeated(5).tiles.map(tile => plane.depth(tile.corners(), point))
  expect depths.any(depth => depth > -1e-9)
  expect depths.count(depth => depth > 1e-9) <= 1
}

test "a tiling that repeats every 60 degrees gets a hexagonal sheet, and the rest a square one" {
  tiling = each(Tiling.all)
  cell = tiling.cell()
  is_sixfold = (cell.across.rotate(polar(1.0, 60.0)) - cell.up).length() < 1e-9
  expect tiling.sheet == if is_sixfold { Shape.hexagon } else { Shape.square }
}
