test "each side is its twin's twin" {
  block = Block(each(Tiling.all))
  for corner in 0..block.corners.size {
    spot = Spot { corner, column: 3, row: -2 }
    expect block.twin(block.twin(spot)) == spot
    expect block.twin(spot).corner != corner
  }
}

test "every vertex has the polygons that the tiling is named for" {
  chosen = each(Tiling.all)
  block = Block(chosen)
  for corner in 0..block.corners.size {
    spots = ring(Spot { corner }, spot => block.around_vertex(spot))
    expect spots.all(spot => is_near(block.point(spot), block.point(spots[0])))

    // The name may start at any polygon, and go around either way.
    found = spots.map(spot => "{block.corners[spot.corner].tile.sides}")
    twice = found + found
    expect found.size == chosen.polygons.split('.').count()
    expect twice.join(".").contains(chosen.polygons)
      or twice.reversed().join(".").contains(chosen.polygons)
  }
}
