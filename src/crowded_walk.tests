import random
import ./budget { Budget }
import ./sample_grids { crowded_grid }
import ./sequence { indexes }

test "a crowded grid gets the regions that going through it an axis at a time would give" {
  var rng = random.new(each(0..60))
  grid = crowded_grid(edit rng)
  var axes = indexes(grid.sizes.size), budget = Budget(:room(Int.max_value()))
  rng.shuffle(edit axes)
  expected = walk(grid, axes).regions
  found = crowded_walk(grid, axes, rows => budget.spend(rows))
  expect found.regions.size == expected.size and Set.of(found.regions) == Set.of(expected)
  expect budget.regions_needed() <= expected.size

  in_this_order = walk_bands(grid, axes, 0, _ => {})
  expect Set.of(in_this_order.regions) == Set.of(expected)
}
