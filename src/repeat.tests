test "each side is its twin's twin" {
  repeat = Repeat(each(Tiling.all))
  for corner in 0..repeat.corners.size {
    spot = Spot { corner, column: 3, row: -2 }
    expect repeat.twin(repeat.twin(spot)) == spot
    expect repeat.twin(spot).corner != corner
  }
}

test "every vertex has the polygons that the tiling is named for" {
  chosen = each(Tiling.all)
  repeat = Repeat(chosen)
  for corner in 0..repeat.corners.size {
    spots = ring(Spot { corner }, spot => repeat.around_vertex(spot))
    expect spots.all(spot => is_near(repeat.point(spot), repeat.point(spots[0])))

    // The name may start at any polygon, and go around either way.
    found = spots.map(spot => "{repeat.corners[spot.corner].tile.sides}")
    twice = found + found
    expect found.size == chosen.polygons.split('.').count()
    expect twice.join(".").contains(chosen.polygons)
      or twice.reversed().join(".").contains(chosen.polygons)
  }
}
