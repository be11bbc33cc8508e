// Counts a grid's filled, missing and exempt combinations.

part proofs/counts, proofs/listed_counts

import ./grid { Grid, Group, Matches, has_no_repeats, times_held }
import ./listing { cells_at, count_splits, listed_once }
import ./region { Cell, key_on }
import ./run_set { RunSet, length_of, size_is_count }

pub data Counts { filled: Int, missing: Int, exempt: Int }

pub fn Counts.total(self) -> Int { @filled + @missing + @exempt }

pub fn Counts.required(self) -> Int { @filled + @missing }

pub fn Counts.is_complete(self) -> Bool { @missing == 0 }

pub Counts is Shown {
  fn text(self) -> Text {
    (filled, missing) = (@filled.with_commas(), @missing.with_commas())
    "{filled} filled, {missing} missing, {@exempt.with_commas()} exempt"
  }
}

// The combinations that no region exempts: how many there are, and which of the cells are among
// them.
data Required { size: Int, cells: List<Size> }

// The grid's number of combinations has to fit in an Int.
pub fn count(grid: Grid) -> Counts {
  proved require grid.is_valid() and grid.has_no_cell_twice()
  spec order = grid.shortest_axes_first()
  spec regions = grid.everything().regions.value

  // The three counts add up to the whole.
  claim result.filled + result.missing + result.exempt == whole(grid, order)

  // They agree with going through the combinations one by one, however the regions overlap.
  claim result.filled + result.missing == unexempt(grid, order, regions)
  claim result.filled
    == grid.filled.count(cell => every region in grid.exempt { not region.holds(cell) })

  claim are_counts_of(result, grid, grid.cells())

  proof unexempt_is_at_most_whole(grid, order, regions)
  proof grid_is_listed(grid, order, regions)
  if grid.sizes.has(0) { return Counts { filled: 0, missing: 0, exempt: 0 } }

  axes = grid.shortest_axes_first()
  matches = grid.everything()
  found = required(grid, axes, matches)
  proof required_on_all_axes(grid, axes, matches)
  counts_of(combinations(grid, axes), found.size, found.cells.size)
}

// Returns the counts for each key of an axis.
pub fn count_by(grid: Grid, axis: Size) -> List<Counts> {
  proved require grid.is_valid()

  var counts = List.filled(grid.sizes[axis], Counts { filled: 0, missing: 0, exempt: 0 })
  if grid.sizes.has(0) { return counts }

  others = grid.shortest_axes_first().filter(other => other != axis)
  total = combinations(grid, others)
  var filled = List.filled(grid.sizes[axis], 0)
  for group in grid.groups(axis, grid.everything()) {
    found = required(grid, others, group.matches)
    for cell in found.cells { filled[grid.filled[cell][axis]] += 1 }
    for key in group.keys.numbers() { counts[key] = counts_of(total, found.size, filled[key]) }
  }

  counts
}

// Whether these are the counts that looking at each of the cells gives.
pub spec fn are_counts_of(counts: Counts, grid: Grid, cells: [Cell]) -> Bool {
  counts.filled == cells.count(cell => grid.is_filled(cell))
    and counts.missing == cells.count(cell => grid.is_missing(cell))
    and counts.exempt == cells.count(cell => grid.is_exempt(cell))
    and counts.filled + counts.missing + counts.exempt == cells.size
}

// How many combinations these axes have.
pub spec fn whole(grid: Grid, axes: [Size]) -> Int {
  claim result >= 0

  if axes.size == 0 { 1 } else { grid.size_of(axes[0]) * whole(grid, axes[1..]) }
}

// How many of them are in none of the regions, found by trying each key of each axis.
pub spec fn unexempt(grid: Grid, axes: [Size], regions: [Size]) -> Int {
  decreases axes.size

  if axes.size == 0 { return Int(regions.size == 0) }
  range_list(0, grid.size_of(axes[0])).sum(key => {
    unexempt(grid, axes[1..], grid.regions_with(regions, axes[0], key))
  })
}

fn counts_of(total: Int, required_size: Int, filled: Int) -> Counts {
  Counts { filled, missing: required_size - filled, exempt: total - required_size }
}

// Looks at the combinations of these axes alone, since `matches` already agrees with the others.
fn required(grid: Grid, axes: [Size], matches: Matches) -> Required {
  proved require grid.is_valid() and are_in(grid, axes, matches.cells)
  claim result.size == unexempt(grid, axes, matches.regions)
  claim result.cells.size
    == matches.cells.count(cell => is_required(grid, axes, matches.regions, cell))
  decreases axes.size

  if matches.regions.is_empty() {
    proof nothing_is_exempt(grid, axes, matches.regions)
    return Required { size: combinations(grid, axes), cells: matches.cells }
  }

  [axis, ..] = axes else return Required { size: 0, cells: [] }
  if axes.size == 1 { return required_on_last_axis(grid, axes, matches) }

  var all = Required { size: 0, cells: [] }
  groups = grid.groups(axis, matches)
  for at, group in groups {
    invariant all.size == unexempt_in(grid, axes, matches.regions, groups[..at])
    invariant all.cells.size == cells_in(grid, axes, matches, groups[..at])

    // allow(deep-input): It goes one level deeper for each list, however many keys there are.
    found = required(grid, axes[1..], group.matches)

    proof add_group(grid, axes, matches, groups[..at], group)
    all.size += group.keys.size() * found.size
    all.cells.extend(found.cells)
  }

  proof all_groups(grid, axes, matches, groups)
  all
}

fn required_on_last_axis(grid: Grid, axes: [Size], matches: Matches) -> Required {
  proved require axes.size == 1 and are_in(grid, axes, matches.cells)
  claim result.size == unexempt(grid, axes, matches.regions)
  claim result.cells.size
    == matches.cells.count(cell => is_required(grid, axes, matches.regions, cell))

  keys = grid.keys_outside(axes[0], matches.regions)
  proof unexempt_on_one_axis(grid, axes, matches.regions, keys)
  prove every cell in matches.cells {
    is_required(grid, axes, matches.regions, cell) == keys.holds(grid.key_of(cell, axes[0]))
  }

  cells = matches.cells.filter(cell => keys.has(grid.filled[cell][axes[0]]))
  Required { size: keys.size(), cells }
}

fn combinations(grid: Grid, axes: [Size]) -> Int {
  claim result == whole(grid, axes)

  var product = 1
  for axis in reverse axes { product *= grid.sizes[axis] }

  product
}
