const bed = Ground.bare(6, 7)

test "the cells that are drawn touching are the ones that the rules call neighbors" {
  for a in bed.spots() {
    for b in bed.spots() {
      are_touching = a != b and distance(plot.middle(a), plot.middle(b)) < plot.spacing * 1.01
      expect are_touching == a.neighbors().has(b)
    }
  }
}

test "a point finds its cell, and the margin finds none" {
  for spot in bed.spots() {
    middle = plot.middle(spot)
    expect plot.spot_under(Point { x: middle.x + 28.0, y: middle.y }, bed) == spot
    expect plot.spot_under(Point { x: middle.x, y: middle.y - 33.0 }, bed) == spot
  }

  expect plot.spot_under(Point { x: 2.0, y: 2.0 }, bed) is none
}
