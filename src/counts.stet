// Counts a grid's filled, missing and exempt combinations.

part proofs/counts, proofs/listed_counts, proofs/tally

import ./bands { Bands, is_subgrid }
import ./crowding { cheapest_first, is_crowded }
import ./grid { Grid, Group, Matches, times_held }
import ./listing { cells_at, count_splits, listed_once }
import ./region { Cell, is_within, key_on }
import ./run_set { RunSet, covers, length_of, size_is_count }
import ./sequence { has_no_repeats }

pub data Counts { filled: Int, missing: Int, exempt: Int }

pub fn Counts.total(self) -> Int { @filled + @missing + @exempt }

pub fn Counts.required(self) -> Int { @filled + @missing }

pub fn Counts.is_complete(self) -> Bool { @missing == 0 }

pub Counts is Shown {
  fn text(self) -> Text {
    (filled, missing) = (@filled.with_commas(), @missing.with_commas())
    "{filled} filled, {missing} missing, {@exempt.with_commas()} exempt"
  }
}

// The combinations that no region exempts: how many there are, and which of the cells are among
// them.
data Required { size: Int, cells: List<Size> }

// The grid's number of combinations has to fit in an Int.
pub fn count(grid: Grid) -> Counts {
  proved require grid.is_valid() and grid.has_no_cell_twice()
  claim are_counts_of(result, grid, grid.cells())

  proof grid_is_listed(grid, grid.shortest_axes_first(), grid.everything().regions.value)
  if grid.sizes.has(0) { return Counts { filled: 0, missing: 0, exempt: 0 } }

  axes = grid.shortest_axes_first()
  cheapest = cheapest_first(grid, axes)[0]
  if is_crowded(grid, axes, cheapest) { return add_up_along(grid, cheapest) }

  matches = grid.everything()
  found = required(grid, axes, matches)
  proof required_on_all_axes(grid, axes, matches)
  counts_of(combinations(grid, axes), found.size, found.cells.size)
}

// Returns the counts for each key of an axis.
pub fn count_by(grid: Grid, axis: Size) -> List<Counts> {
  proved require grid.is_valid() and grid.has_no_cell_twice() and axis < grid.sizes.size
  claim result.size == grid.sizes[axis]
  claim every key, found in result {
    are_counts_of(found, grid, cells_at(grid.cells(), axis, key))
  }

  keys = grid.sizes[axis]
  if grid.sizes.has(0) { return List.filled(keys, counts_of(0, 0, 0)) }

  axes = grid.shortest_axes_first()
  others = axes.filter(other => other != axis)
  prove grid.is_order([axis] + others)

  var tally = Tally { required: List.filled(keys, 0), filled: List.filled(keys, 0) }
  tally.add(grid, axis, others, cheapest_first(grid, axes.filter(each => grid.sizes[each] > 1)))

  total = combinations(grid, others)
  prove every key in 0..keys {
    add_up_to(
      total,
      tally.required[key],
      tally.filled[key],
      grid,
      cells_at(grid.cells(), axis, key),
    )
  } by {
    key_is_listed(grid, axis, others, key)
  }

  List.filled_by(keys, key => counts_of(total, tally.required[key], tally.filled[key]))
}

// Adds up the counts for each key of an axis.
fn add_up_along(grid: Grid, axis: Size) -> Counts {
  proved require grid.is_valid() and grid.has_no_cell_twice() and axis < grid.sizes.size
  claim are_counts_of(result, grid, grid.cells())

  by_key = count_by(grid, axis)
  proof keys_add_up(grid, axis, by_key, each => each.filled, cell => grid.is_filled(cell))
  proof keys_add_up(grid, axis, by_key, each => each.missing, cell => grid.is_missing(cell))
  proof keys_add_up(grid, axis, by_key, each => each.exempt, cell => grid.is_exempt(cell))
  proof statuses_add_up(grid, grid.cells())
  Counts {
    filled: by_key.sum(each => each.filled),
    missing: by_key.sum(each => each.missing),
    exempt: by_key.sum(each => each.exempt),
  }
}

// For each key of an axis, how many combinations are required, and how many of those are filled.
type Tally { required: List<Int>, filled: List<Int> }

// A crowded grid is cut into bands along the first of `to_cut`, and those along the next.
fn Tally.add(edit self, grid: Grid, axis: Size, others: [Size], to_cut: [Size]) {
  proved require grid.is_valid() and grid.has_no_cell_twice() and grid.is_order([axis] + others)
  proved require @has_keys(grid.size_of(axis)) and every each in to_cut { each < grid.sizes.size }
  claim @has_keys(grid.size_of(axis))
  claim every key in 0..grid.size_of(axis) { @has_added(old self, grid, axis, key) }
  decreases to_cut.size

  if to_cut.size <= 1 or not is_crowded(grid, [axis] + others, to_cut[0]) {
    return @add_groups(grid, axis, others)
  }

  var bands = Bands(grid, to_cut[0])
  prove every key: Int { are_all_to_come(bands, grid, axis, key) } by {
    all_are_to_come(bands, grid, axis, key)
  }

  loop {
    invariant @has_keys(grid.size_of(axis)) and bands.are_of(grid, to_cut[0])
    invariant every cell: Cell {
      if grid.requires(cell) { bands.times_in(cell) <= 1 }
    }

    invariant every key in 0..grid.size_of(axis) {
      @filled[key] + filled_to_come(bands, grid, axis, key)
          == (old self).filled[key] + filled_with(grid, axis, key)
        and @missing_at(key) + missing_to_come(bands, grid, axis, key)
          == (old self).missing_at(key) + missing_with(grid, axis, key)
    }

    spec before = bands
    band = bands.next(grid) else {
      prove every key: Int {
        filled_to_come(before, grid, axis, key) == 0
          and missing_to_come(before, grid, axis, key) == 0
      }

      return
    }

    prove every key: Int { is_next_band(before, bands, band, grid, axis, key) } by {
      band_comes_next(before, bands, band, grid, axis, key)
    }

    // allow(deep-input): It goes one level deeper for each list, however many keys there are.
    @add(band, axis, others, to_cut[1..])
  }
}

fn Tally.add_groups(edit self, grid: Grid, axis: Size, others: [Size]) {
  proved require grid.is_valid() and grid.has_no_cell_twice() and grid.is_order([axis] + others)
  proved require @has_keys(grid.size_of(axis))
  claim @has_keys(grid.size_of(axis))
  claim every key in 0..grid.size_of(axis) { @has_added(old self, grid, axis, key) }

  groups = grid.groups(axis, grid.everything())
  for at, group in groups {
    invariant every key in 0..grid.size_of(axis) {
      if times_held(groups[..at], key) > 0 {
        @has_added(old self, grid, axis, key)
      } else {
        @filled[key] == (old self).filled[key] and @required[key] == (old self).required[key]
      }
    }

    found = required(grid, others, group.matches)
    proof group_is_listed(grid, axis, others, group, found.cells)
    prove every key in 0..grid.size_of(axis) {
      if group.keys.holds(key) { times_held(groups[..at], key) == 0 }
    }

    add_cells(edit @filled, grid, axis, found.cells)
    add_to_each(edit @required, group.keys, found.size)
  }
}

// Adds each cell to the number for its key.
fn add_cells(edit by_key: [Int], grid: Grid, axis: Size, cells: [Size]) {
  claim every key, number in by_key {
    number == (old by_key)[key] + grid.cells_with(cells, axis, key).size
  }

  for cell in cells { by_key[grid.filled[cell][axis]] += 1 }
}

fn add_to_each(edit by_key: [Int], keys: RunSet, amount: Int) {
  claim every key, number in by_key {
    number == (old by_key)[key] + if keys.holds(key) { amount } else { 0 }
  }

  // Nearly all of an axis can be outside a band.
  if amount == 0 { return }

  for run in keys.runs {
    for key in run.start..run.end { by_key[key] += amount }
  }
}

fn counts_of(total: Int, required_size: Int, filled: Int) -> Counts {
  Counts { filled, missing: required_size - filled, exempt: total - required_size }
}

// Looks at the combinations of these axes alone, since `matches` already agrees with the others.
fn required(grid: Grid, axes: [Size], matches: Matches) -> Required {
  proved require grid.is_valid() and are_in(grid, axes, matches.cells)
  claim result.size == unexempt(grid, axes, matches.regions)
  claim result.cells.size
    == matches.cells.count(cell => is_required(grid, axes, matches.regions, cell))
  claim are_required(result.cells, grid, axes, matches)
  decreases axes.size

  if matches.regions.is_empty() {
    proof nothing_is_exempt(grid, axes, matches.regions)
    return Required { size: combinations(grid, axes), cells: matches.cells }
  }

  if grid.is_covered(axes, matches.regions) {
    proof all_is_exempt(grid, axes, matches.regions)
    return Required { size: 0, cells: [] }
  }

  axis = axes[0]
  if axes.size == 1 { return required_on_last_axis(grid, axes, matches) }

  var all = Required { size: 0, cells: [] }
  groups = grid.groups(axis, matches)
  for at, group in groups {
    invariant all.size == unexempt_in(grid, axes, matches.regions, groups[..at])
    invariant all.cells.size == cells_in(grid, axes, matches, groups[..at])
    invariant every cell: Size {
      all.cells.count_of(cell)
        == if times_held(groups[..at], grid.key_of(cell, axis)) > 0
            and is_required(grid, axes, matches.regions, cell) {
              matches.cells.count_of(cell)
            } else {
              0
            }
    }

    // allow(deep-input): It goes one level deeper for each list, however many keys there are.
    found = required(grid, axes[1..], group.matches)

    proof add_group(grid, axes, matches, groups[..at], group)
    prove every cell: Size {
      found.cells.count_of(cell)
        == if group.keys.holds(grid.key_of(cell, axis))
            and is_required(grid, axes, matches.regions, cell) {
              matches.cells.count_of(cell)
            } else {
              0
            }
    } by {
      required_in_group(grid, axes, matches.regions, cell)
    }

    all.size += group.keys.size() * found.size
    all.cells.extend(found.cells)
  }

  proof all_groups(grid, axes, matches, groups)
  all
}

fn required_on_last_axis(grid: Grid, axes: [Size], matches: Matches) -> Required {
  proved require axes.size == 1 and are_in(grid, axes, matches.cells)
  claim result.size == unexempt(grid, axes, matches.regions)
  claim result.cells.size
    == matches.cells.count(cell => is_required(grid, axes, matches.regions, cell))
  claim are_required(result.cells, grid, axes, matches)

  keys = grid.keys_outside(axes[0], matches.regions)
  proof unexempt_on_one_axis(grid, axes, matches.regions, keys)
  prove every cell in matches.cells {
    is_required(grid, axes, matches.regions, cell) == keys.holds(grid.key_of(cell, axes[0]))
  }

  cells = matches.cells.filter(cell => keys.has(grid.filled[cell][axes[0]]))
  Required { size: keys.size(), cells }
}

fn combinations(grid: Grid, axes: [Size]) -> Int {
  claim result == whole(grid, axes)

  var product = 1
  for axis in reverse axes { product *= grid.sizes[axis] }

  product
}

// Whether these are the counts that looking at each of the cells gives, and they add up to the
// whole.
pub spec fn are_counts_of(counts: Counts, grid: Grid, cells: [Cell]) -> Bool {
  counts.filled == cells.count(cell => grid.is_filled(cell))
    and counts.missing == cells.count(cell => grid.is_missing(cell))
    and counts.exempt == cells.count(cell => grid.is_exempt(cell))
    and counts.filled + counts.missing + counts.exempt == cells.size
}
