import random
import ./region { Cell }

// Small grids are seldom scattered enough to be reordered, so this reorders one at every step.
test "reordering the keys changes no answer" (seed: u32) {
  var rng = random.new(seed)
  shapes: List<List<Size>> = [[9], [8, 7], [4, 5, 4]]
  sizes = shapes[rng.below(shapes.size)]
  cells = List.filled_by(rng.below(80), _ => sizes.map(size => Size(rng.below(size))))
  var plain = OpenGaps(Grid { sizes, exempt: [], filled: Set<Cell>.of(cells).keys() })
  var reordered = copy plain

  while plain.largest() is some(rows) {
    axis = rng.below(sizes.size)
    reordered.bring_together(axis, RunSet.of(indexes(sizes[axis]).filter(_ => rng.below(2) == 0)))
    expect reordered.keys_on(axis) == plain.keys_on(axis)
    expect reordered.largest() == rows
    expect reordered.take_block(rows) == plain.take_block(rows)
  }

  expect reordered.largest() is none
}

// Small grids are never costly enough for an axis to be left out, so this leaves out all but one.
test "the rows along one axis are enough to make a block whole, and to find the others" (
  seed: u32,
) {
  var rng = random.new(seed)
  shapes: List<List<Size>> = [[8, 7], [4, 5, 4], [3, 3, 2, 3]]
  sizes = shapes[rng.below(shapes.size)]
  cells = List.filled_by(rng.below(60), _ => sizes.map(size => Size(rng.below(size))))
  var plain = OpenGaps(Grid { sizes, exempt: [], filled: Set<Cell>.of(cells).keys() })
  var partial = copy plain

  while plain.largest() is some(rows) {
    partial.views.all = [partial.views.all[rng.below(partial.views.all.size)]]
    axis = rng.below(sizes.size)
    expect partial.keys_on(axis) == plain.keys_on(axis)

    seed_cell = Region { sides: rows.first_cell().map(key => RunSet.of([key])) }
    expect partial.take_block(seed_cell) == plain.take_block(seed_cell)

    longest_row = plain.views.all
      .flat_map(along => along.regions.map(region => region.sides[along.axis].size()))
      .max()
    expect (partial.largest()?.size() else 0) >= (longest_row else 0)
  }

  expect partial.largest() is none
}
