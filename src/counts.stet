// Counts a grid's filled, missing and exempt combinations.

import ./grid { Grid, Matches }

pub data Counts { filled: Int, missing: Int, exempt: Int }

pub fn Counts.total(self) -> Int { @filled + @missing + @exempt }

pub fn Counts.required(self) -> Int { @filled + @missing }

pub fn Counts.is_complete(self) -> Bool { @missing == 0 }

pub Counts is Shown {
  fn text(self) -> Text {
    (filled, missing) = (@filled.with_commas(), @missing.with_commas())
    "{filled} filled, {missing} missing, {@exempt.with_commas()} exempt"
  }
}

// The combinations that no region exempts: how many there are, and which of the cells are among
// them.
data Required { size: Int, cells: List<Size> }

// The grid's number of combinations has to fit in an Int.
pub fn count(grid: Grid) -> Counts {
  proved require grid.is_valid()

  if grid.sizes.has(0) { return Counts { filled: 0, missing: 0, exempt: 0 } }

  axes = grid.shortest_axes_first()
  found = required(grid, axes, grid.everything())
  counts_of(combinations(grid, axes), found.size, found.cells.size)
}

// Returns the counts for each key of an axis.
pub fn count_by(grid: Grid, axis: Size) -> List<Counts> {
  proved require grid.is_valid()

  var counts = List.filled(grid.sizes[axis], Counts { filled: 0, missing: 0, exempt: 0 })
  if grid.sizes.has(0) { return counts }

  others = grid.shortest_axes_first().filter(other => other != axis)
  total = combinations(grid, others)
  var filled = List.filled(grid.sizes[axis], 0)
  for group in grid.groups(axis, grid.everything()) {
    found = required(grid, others, group.matches)
    for cell in found.cells { filled[grid.filled[cell][axis]] += 1 }
    for key in group.keys.numbers() { counts[key] = counts_of(total, found.size, filled[key]) }
  }

  counts
}

fn counts_of(total: Int, required_size: Int, filled: Int) -> Counts {
  Counts { filled, missing: required_size - filled, exempt: total - required_size }
}

// Looks at the combinations of these axes alone, since `matches` already agrees with the others.
fn required(grid: Grid, axes: [Size], matches: Matches) -> Required {
  proved require grid.is_valid()
  decreases axes.size

  if matches.regions.is_empty() {
    return Required { size: combinations(grid, axes), cells: matches.cells }
  }

  [axis, ..] = axes else return Required { size: 0, cells: [] }
  if axes.size == 1 {
    keys = grid.keys_outside(axis, matches.regions)
    cells = matches.cells.filter(cell => keys.has(grid.filled[cell][axis]))
    return Required { size: keys.size(), cells }
  }

  var all = Required { size: 0, cells: [] }
  for group in grid.groups(axis, matches) {
    // allow(deep-input): It goes one level deeper for each list, however many keys there are.
    found = required(grid, axes[1..], group.matches)
    all.size += group.keys.size() * found.size
    all.cells.extend(found.cells)
  }

  all
}

fn combinations(grid: Grid, axes: [Size]) -> Int {
  var product = 1
  for axis in axes { product *= grid.sizes[axis] }
  product
}
