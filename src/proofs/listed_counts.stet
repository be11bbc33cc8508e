// Shows that counting an axis at a time gives what going through a list of the cells would.

part of counts

spec fn is_within_on(grid: Grid, axes: [Size], cell: [Size]) -> Bool {
  every axis in axes { 0 <= key_on(cell, axis) < grid.size_of(axis) }
}

spec fn agree_on(axes: [Size], a: [Size], b: [Size]) -> Bool {
  every axis in axes { key_on(a, axis) == key_on(b, axis) }
}

// Whether the cells have each combination of these axes once.
spec fn is_listing(grid: Grid, axes: [Size], cells: [Cell]) -> Bool {
  (every cell in cells { is_within_on(grid, axes, cell) }) and every wanted: Cell {
    if wanted.size == grid.sizes.size and is_within_on(grid, axes, wanted) {
      cells.count(cell => agree_on(axes, cell, wanted)) == 1
    }
  }
}

spec fn is_outside(grid: Grid, axes: [Size], regions: [Size], cell: [Size]) -> Bool {
  every region in regions {
    not every axis in axes { grid.exempts(region, axis, key_on(cell, axis)) }
  }
}

proof fn all_are_listed(grid: Grid, axes: [Size]) {
  require grid.is_order(axes)
  claim is_listing(grid, axes, grid.cells())

  prove every wanted: Cell {
    if wanted.size == grid.sizes.size and is_within_on(grid, axes, wanted) {
      grid.cells().count(cell => agree_on(axes, cell, wanted)) == 1
    }
  } by {
    listed_once(grid.sizes, wanted)
    prove every cell in grid.cells() { agree_on(axes, cell, wanted) == (cell == wanted) }
  }
}

// The cells that have one key of the first axis list the other axes.
proof fn rest_are_listed(grid: Grid, axes: [Size], cells: [Cell], key: Int) {
  require axes.size > 0 and has_no_repeats(axes) and is_listing(grid, axes, cells)
  require 0 <= key < grid.size_of(axes[0])
  claim is_listing(grid, axes[1..], cells_at(cells, axes[0], key))

  axis = axes[0]
  prove every wanted: Cell {
    if wanted.size == grid.sizes.size and is_within_on(grid, axes[1..], wanted) {
      cells_at(cells, axis, key).count(cell => agree_on(axes[1..], cell, wanted)) == 1
    }
  } by {
    full: Cell = wanted.with_item_at(axis, Size(key))
    prove is_within_on(grid, axes, full)
    prove every cell in cells {
      agree_on(axes, cell, full)
        == (key_on(cell, axis) == key and agree_on(axes[1..], cell, wanted))
    }
  }
}

proof fn count_by_key(cells: [Cell], axis: Int, end: Int, passes: fn(Cell) -> Bool) {
  require end >= 0
  claim range_list(0, end).sum(key => cells_at(cells, axis, key).count(passes))
    == cells.count(cell => 0 <= key_on(cell, axis) < end and passes(cell))

  if end > 0 { count_by_key(cells, axis, end - 1, passes) }
}

proof fn unexempt_is_count(grid: Grid, axes: [Size], regions: [Size], cells: [Cell]) {
  require has_no_repeats(axes) and is_listing(grid, axes, cells)
  claim unexempt(grid, axes, regions) == cells.count(cell => is_outside(grid, axes, regions, cell))
  decreases axes.size

  if axes.size == 0 { return }

  axis = axes[0]
  later = axes[1..]
  prove every key in 0..grid.size_of(axis) {
    unexempt_at(grid, axes, regions, key)
      == cells_at(cells, axis, key).count(cell => is_outside(grid, axes, regions, cell))
  } by {
    with_key = grid.regions_with(regions, axis, key)
    rest_are_listed(grid, axes, cells, key)
    unexempt_is_count(grid, later, with_key, cells_at(cells, axis, key))
    prove every cell in cells_at(cells, axis, key) {
      is_outside(grid, axes, regions, cell) == is_outside(grid, later, with_key, cell)
    }
  }

  count_by_key(cells, axis, grid.size_of(axis), cell => is_outside(grid, axes, regions, cell))
}

// Going through the filled cells finds the same ones as going through all the cells.
proof fn filled_are_listed(grid: Grid, end: Int, passes: fn(Cell) -> Bool) {
  require grid.is_valid() and grid.has_no_cell_twice() and 0 <= end <= grid.filled.size
  claim grid.filled[..end].count(passes)
    == grid.cells().count(cell => passes(cell) and grid.filled[..end].has(cell))

  if end > 0 {
    last = grid.filled[end - 1]
    filled_are_listed(grid, end - 1, passes)
    listed_once(grid.sizes, last)
    (now, before) = (grid.filled[..end], grid.filled[..end - 1])
    count_splits(
      grid.cells(),
      cell => passes(cell) and now.has(cell),
      cell => passes(cell) and before.has(cell),
      cell => passes(last) and cell == last,
    )
    prove grid.cells().count(cell => passes(last) and cell == last) == Int(passes(last))
  }
}

// Whether the cells have this total, this many that are required, and this many that are filled.
spec fn add_up_to(total: Int, required_size: Int, filled: Int, grid: Grid, cells: [Cell]) -> Bool {
  total == cells.size
    and filled == cells.count(cell => grid.is_filled(cell))
    and required_size - filled == cells.count(cell => grid.is_missing(cell))
    and total - required_size == cells.count(cell => grid.is_exempt(cell))
}

proof fn listing_adds_up(grid: Grid, axes: [Size], regions: [Size], cells: [Cell], filled: Int) {
  require has_no_repeats(axes) and is_listing(grid, axes, cells)
  require every cell in cells {
    is_within(cell, grid.sizes)
      and is_outside(grid, axes, regions, cell) == not grid.is_exempt(cell)
  }

  require filled == cells.count(cell => grid.is_filled(cell))
  claim add_up_to(whole(grid, axes), unexempt(grid, axes, regions), filled, grid, cells)

  // With no regions, the count is the whole.
  nothing_is_exempt(grid, axes, [])
  unexempt_is_count(grid, axes, [], cells)

  // With them, it's what is required.
  unexempt_is_count(grid, axes, regions, cells)

  count_splits(
    cells,
    cell => is_outside(grid, axes, regions, cell),
    cell => grid.is_filled(cell),
    cell => grid.is_missing(cell),
  )
  count_splits(
    cells,
    _ => true,
    cell => is_outside(grid, axes, regions, cell),
    cell => grid.is_exempt(cell),
  )
}

proof fn outside_on_all_axes(grid: Grid, axes: [Size], regions: [Size], cell: [Size]) {
  require grid.is_order(axes) and cell.size == grid.sizes.size
  require regions == range_list(0, grid.exempt.size)
  claim is_outside(grid, axes, regions, cell) == not grid.is_exempt(cell)
}

proof fn grid_is_listed(grid: Grid, axes: [Size], regions: [Size]) {
  require grid.is_valid() and grid.has_no_cell_twice() and grid.is_order(axes)
  require regions == range_list(0, grid.exempt.size)

  spec cells = grid.cells()
  spec filled = grid.filled.count(cell => every region in grid.exempt { not region.holds(cell) })
  claim add_up_to(whole(grid, axes), unexempt(grid, axes, regions), filled, grid, cells)

  all_are_listed(grid, axes)
  prove every cell in cells {
    is_outside(grid, axes, regions, cell) == not grid.is_exempt(cell)
  } by {
    outside_on_all_axes(grid, axes, regions, cell)
  }

  filled_are_listed(grid, grid.filled.size, cell => not grid.is_exempt(cell))
  count_same(
    cells,
    cell => grid.is_filled(cell),
    cell => not grid.is_exempt(cell) and grid.filled.has(cell),
  )
  listing_adds_up(grid, axes, regions, cells, filled)
}

proof fn key_is_listed(grid: Grid, axis: Size, others: [Size], key: Int) {
  require grid.is_valid() and grid.has_no_cell_twice() and grid.is_order([axis] + others)
  require 0 <= key < grid.size_of(axis)

  spec regions = grid.everything().regions.value
  spec with_key = grid.regions_with(regions, axis, key)
  spec cells = cells_at(grid.cells(), axis, key)
  spec filled = filled_with(grid, axis, key)
  claim add_up_to(whole(grid, others), unexempt(grid, others, with_key), filled, grid, cells)
  claim filled == grid.filled.count(cell => key_on(cell, axis) == key and not grid.is_exempt(cell))

  axes = [axis] + others
  prove axes[1..] == others and has_no_repeats(others)
  all_are_listed(grid, axes)
  rest_are_listed(grid, axes, grid.cells(), key)
  prove every cell in cells {
    is_outside(grid, others, with_key, cell) == not grid.is_exempt(cell)
  } by {
    outside_on_all_axes(grid, axes, regions, cell)
    prove is_outside(grid, axes, regions, cell) == is_outside(grid, others, with_key, cell)
  }

  filled_are_listed(
    grid,
    grid.filled.size,
    cell => key_on(cell, axis) == key and not grid.is_exempt(cell),
  )
  count_same(
    grid.cells(),
    cell => key_on(cell, axis) == key and grid.is_filled(cell),
    cell => key_on(cell, axis) == key and not grid.is_exempt(cell) and grid.filled.has(cell),
  )
  listing_adds_up(grid, others, with_key, cells, filled)
}

proof fn group_is_listed(grid: Grid, axis: Size, others: [Size], group: Group, found: [Size]) {
  spec all = grid.everything()

  require grid.is_valid() and grid.has_no_cell_twice() and grid.is_order([axis] + others)
  require group.matches.cells == all.cells.filter(cell => group.keys.holds(grid.key_of(cell, axis)))
  require every key: Int {
    if group.keys.holds(key) {
      group.matches.regions.value == grid.regions_with(all.regions, axis, key)
    }
  }

  require are_required(found, grid, others, group.matches)

  claim every key in 0..grid.size_of(axis) {
    if group.keys.holds(key) {
      add_up_to(
        whole(grid, others),
        unexempt(grid, others, group.matches.regions),
        grid.cells_with(found, axis, key).size,
        grid,
        cells_at(grid.cells(), axis, key),
      )
    } else {
      grid.cells_with(found, axis, key).size == 0
    }
  } by {
    kept =
      group.matches.cells.filter(cell => is_required(grid, others, group.matches.regions, cell))
    prove is_permutation(found, kept)
    prove grid.cells_with(found, axis, key).size
      == kept.count(cell => grid.key_of(cell, axis) == key)
    if group.keys.holds(key) {
      key_is_listed(grid, axis, others, key)
      prove every at, cell in grid.filled {
        if key_on(cell, axis) == key {
          is_required(grid, others, group.matches.regions, at) == not grid.is_exempt(cell)
        }
      } by {
        required_in_group(grid, [axis] + others, all.regions, at)
        outside_on_all_axes(grid, [axis] + others, all.regions, cell)
      }

      prove kept.count(cell => grid.key_of(cell, axis) == key) == all.cells.count(
        cell => grid.key_of(cell, axis) == key
          and is_required(grid, others, group.matches.regions, cell)
      )
      prove all.cells.count(
        cell => grid.key_of(cell, axis) == key
          and is_required(grid, others, group.matches.regions, cell)
      ) == filled_with(grid, axis, key)
    }
  }
}
