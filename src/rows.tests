import ./sample_grids { region_with }

// Store 0 lacks the weeks 0 to 2, and store 1 the weeks 1 to 3.
fn two_stores() -> Rows {
  Rows { axis: 1, regions: [region_with([[0], [0, 1, 2]]), region_with([[1], [1, 2, 3]])] }
}

test "a block's rows share the keys that all of them lack" {
  expect two_stores().shared_keys(region_with([[0], [1]]), 5).numbers() == [0, 1, 2]
  expect two_stores().shared_keys(region_with([[0, 1], [1]]), 5).numbers() == [1, 2]
}

test "rows that are left with the same gaps are joined" {
  rows = two_stores().without(region_with([[0], [0]])).without(region_with([[1], [3]]))
  expect rows.regions == [region_with([[0, 1], [1, 2]])]
}

type Key = Size where it < 3
type Keys = List<Key> where it.size > 0
type Blocks = List<(Keys, Keys, Keys)> where it.size <= 4

test "taking blocks away leaves the other gaps, with each row's in one region" (
  blocks: Blocks,
  axis: Key,
) {
  var rows = Rows { axis, regions: [region_with(List.filled(3, [0, 1, 2]))] }
  taken = blocks.map(((a, b, c)) => region_with([a, b, c].map(keys => keys.map(key => Size(key)))))
  for block in taken { rows = rows.without(block) }

  expect rows.regions.all(region => region.size() > 0)
  for number in 0..27 {
    cell: List<Size> = [number / 9, number / 3 % 3, number % 3]
    row = region_with(cell.map(key => [key])).with_side(axis, RunSet.of([0, 1, 2]))
    expect rows.regions.count(region => region.overlaps(row)) <= 1
    expect rows.regions.any(region => region.has(cell)) == not taken.any(block => block.has(cell))
  }
}
