import ./tests/support/samples { sample_town }

test "there's nowhere to walk beyond the edge of town" {
  (x, y) = each((-1, 0), (0, -1), (width, 0), (0, height))
  expect sample_town().at(Spot { x, y }) == :countryside
}

test "a building is beside the four streets along it, and not its corners" {
  beside = all_spots().filter(spot => sample_town().is_beside(spot, :bakery))
  expect beside.map(spot => (spot.x, spot.y)) == [(7, 0), (6, 1), (8, 1), (7, 2)]
}
