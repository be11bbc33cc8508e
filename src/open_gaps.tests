import random
import ./region { Cell }

// Small grids are seldom scattered enough to be reordered, so this reorders one at every step.
test "reordering the keys changes no answer" (seed: u32) {
  var rng = random.new(seed)
  shapes: List<List<Size>> = [[9], [8, 7], [4, 5, 4]]
  sizes = shapes[rng.below(shapes.size)]
  cells = List.filled_by(rng.below(80), _ => sizes.map(size => Size(rng.below(size))))
  var plain = OpenGaps(Grid { sizes, exempt: [], filled: Set<Cell>.of(cells).keys() })
  var reordered = copy plain

  while plain.largest() is some(rows) {
    axis = rng.below(sizes.size)
    reordered.bring_together(axis, RunSet.of(indexes(sizes[axis]).filter(_ => rng.below(2) == 0)))
    expect reordered.keys_on(axis) == plain.keys_on(axis)
    expect reordered.largest() == rows
    expect reordered.take_block(rows) == plain.take_block(rows)
  }

  expect reordered.largest() is none
}
