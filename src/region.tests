import ./sample_grids { region_with }

test "joining goes on while one join makes way for another" {
  // Each of these only fits once all of those before it are joined.
  spiral: List<Region> = [
    region_with([[0], [0]]),
    region_with([[0], [1]]),
    region_with([[1], [0, 1]]),
    region_with([[0, 1], [2]]),
    region_with([[2], [0, 1, 2]]),
  ]

  expect join_fully(spiral, 2) == [region_with([[0, 1, 2], [0, 1, 2]])]
}
