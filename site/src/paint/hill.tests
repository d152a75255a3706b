// The page tests find each cell by `place_of`, so they can't tell if it's wrong.
test "every cell is inside the picture, with its neighbors on the sides where the rules have them" {
  whole = Ground.bare(hill_columns, hill_rows)
  clockwise = [(-0.5, -1), (0.5, -1), (1.0, 0), (0.5, 1), (-0.5, 1), (-1.0, 0)]
  for spot in whole.spots() {
    here = place_of(spot)
    expect 8.0 < here.x < width - 8.0 and 8.0 < here.y < height - 8.0
    for i, neighbor in spot.neighbors() {
      if not whole.has(neighbor) { continue }
      (there, (across, down)) = (place_of(neighbor), clockwise[i])
      expect (there.x - here.x - across * spacing).abs() < 0.01
      drop = there.y - here.y
      expect if down == 0 { drop.abs() < 5.0 } else { 4.0 < drop * F64(down) < spacing }
    }
  }
}
