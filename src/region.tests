fn region_of(stores: [Size], weeks: [Size]) -> Region {
  Region { sides: [RunSet.of(stores), RunSet.of(weeks)] }
}

test "joining goes on while one join makes way for another" {
  // Each of these only fits once all of those before it are joined.
  spiral: List<Region> = [
    region_of([0], [0]),
    region_of([0], [1]),
    region_of([1], [0, 1]),
    region_of([0, 1], [2]),
    region_of([2], [0, 1, 2]),
  ]

  expect join_fully(spiral, 2) == [region_of([0, 1, 2], [0, 1, 2])]
}
