// Definitions and lemmas for the proof that a walk finds each gap once.

part of walk

// Whether a cell is missing, going by these axes and these regions and cells alone.
spec fn is_gap(grid: Grid, axes: [Size], matches: Matches, cell: [Size]) -> Bool {
  (every axis in axes { 0 <= key_on(cell, axis) < grid.size_of(axis) })
    and (every region in matches.regions { not is_exempted_by(grid, axes, region, cell) })
    and not fills(grid, axes, matches.cells, cell)
}

spec fn is_exempted_by(grid: Grid, axes: [Size], region: Int, cell: [Size]) -> Bool {
  every axis in axes { grid.exempts(region, axis, key_on(cell, axis)) }
}

spec fn is_filled_by(grid: Grid, axes: [Size], filled: Int, cell: [Size]) -> Bool {
  every axis in axes { grid.key_of(filled, axis) == key_on(cell, axis) }
}

spec fn fills(grid: Grid, axes: [Size], cells: [Size], cell: [Size]) -> Bool {
  any filled in cells { is_filled_by(grid, axes, filled, cell) }
}

// Whether two lists of filled cells are in the same places, going by these axes alone.
spec fn fill_alike(grid: Grid, axes: [Size], some_cells: [Size], others: [Size]) -> Bool {
  every cell: Cell {
    fills(grid, axes, some_cells, cell) == fills(grid, axes, others, cell)
  }
}

spec fn has_place(places: Places, axes: [Size], cell: [Size]) -> Bool {
  places.size > 0 and any at in 0..places[0].size {
    every column, axis in axes {
      column < places.size and at < places[column].size and places[column][at] == key_on(cell, axis)
    }
  }
}

spec fn are_places_of(places: Places, grid: Grid, axes: [Size], cells: [Size]) -> Bool {
  every cell: Cell {
    has_place(places, axes, cell) == fills(grid, axes, cells, cell)
  }
}

spec fn is_part(grid: Grid, axes: [Size], matches: Matches, part: Group) -> Bool {
  require axes.size > 0

  every key: Int {
    if part.keys.holds(key) {
      part.matches.regions.value == grid.regions_with(matches.regions, axes[0], key)
        and fill_alike(
          grid,
          axes[1..],
          part.matches.cells,
          grid.cells_with(matches.cells, axes[0], key),
        )
    }
  }
}

spec fn times_covered(regions: [Region], axes: [Size], cell: [Size]) -> Int {
  regions.count(region => region.holds_on(axes, cell))
}

spec fn times_listed(keys_by_rest: KeysByRest, axes: [Size], cell: [Size]) -> Int {
  require axes.size > 0

  keys_by_rest.entry_list().count(entry => {
    entry.key.holds_on(axes[1..], cell) and covers(entry.value, key_on(cell, axes[0]))
  })
}

// Whether a region has a cell, if it reaches the cell's row along the last of these axes.
spec fn keeps_on_last(region: Region, axes: [Size], cell: [Size]) -> Bool {
  if axes.size > 0
      and every at in 0..axes.size - 1 { region.has_key(axes[at], key_on(cell, axes[at])) } {
    region.has_key(axes[axes.size - 1], key_on(cell, axes[axes.size - 1]))
  }
}

spec fn all_keep_on_last(keys_by_rest: KeysByRest, axes: [Size], cell: [Size]) -> Bool {
  require axes.size > 0

  every rest, runs in keys_by_rest {
    if covers(runs, key_on(cell, axes[0])) { keeps_on_last(rest, axes[1..], cell) }
  }
}

// Whether a region has some keys on each of these axes, and none beyond the grid.
spec fn has_sides_on(grid: Grid, axes: [Size], region: Region) -> Bool {
  region.sides.size == grid.sizes.size
    and every axis in axes { region.fits_on(axis, grid.size_of(axis)) }
}

// Whether the runs have at least one key of an axis, and nothing else.
spec fn are_keys_of(grid: Grid, axis: Int, runs: [Run]) -> Bool {
  runs.size > 0 and covers(runs, runs[0].start) and every key: Int {
    if covers(runs, key) { key < grid.size_of(axis) }
  }
}

spec fn all_fit(grid: Grid, axes: [Size], keys_by_rest: KeysByRest) -> Bool {
  require axes.size > 0

  every rest, runs in keys_by_rest {
    has_sides_on(grid, axes[1..], rest) and are_keys_of(grid, axes[0], runs)
  }
}

// A cell that was added twice under one region would only be listed once, but none is.
spec fn adds_once(before: Int, added: Int, after: Int) -> Bool {
  if added == 0 or before + added <= 1 { after == before + added }
}

proof fn gap_in_part(grid: Grid, axes: [Size], whole: Matches, part: Matches, cell: Cell) {
  require axes.size > 0 and 0 <= key_on(cell, axes[0]) < grid.size_of(axes[0])
  require part.regions.value == grid.regions_with(whole.regions, axes[0], key_on(cell, axes[0]))
  require fill_alike(
    grid,
    axes[1..],
    part.cells,
    grid.cells_with(whole.cells, axes[0], key_on(cell, axes[0])),
  )
  claim is_gap(grid, axes, whole, cell) == is_gap(grid, axes[1..], part, cell)
}

proof fn gap_on_all_axes(grid: Grid, axes: [Size], matches: Matches, cell: [Size]) {
  require grid.is_valid() and grid.is_order(axes) and cell.size == grid.sizes.size
  require matches.regions.value == range_list(0, grid.exempt.size)
  require matches.cells == range_list(0, grid.filled.size)
  claim is_gap(grid, axes, matches, cell) == grid.is_missing(cell)
}

proof fn same_cells_in_group(grid: Grid, axis: Int, whole: [Size], group: Group, key: Int) {
  require group.matches.cells == whole.filter(cell => group.keys.holds(grid.key_of(cell, axis)))
  require group.keys.holds(key)
  claim grid.cells_with(group.matches.cells, axis, key) == grid.cells_with(whole, axis, key)

  filter_twice(grid, axis, whole, group.keys, key)
}

proof fn filter_twice(grid: Grid, axis: Int, whole: [Size], keys: RunSet, key: Int) {
  require keys.holds(key)
  claim grid.cells_with(whole.filter(cell => keys.holds(grid.key_of(cell, axis))), axis, key)
    == grid.cells_with(whole, axis, key)

  if whole.size > 0 { filter_twice(grid, axis, whole[..whole.size - 1], keys, key) }
}

proof fn held_as_listed(groups: [Group], lists: [List<Size>], key: Int) {
  require groups.size == lists.size
  require every at, group in groups {
    group.keys.holds(key) == any each in lists[at] { each == key }
  }

  claim times_held(groups, key)
    == if Size.of(key) is some(listed) { lists.count(keys => keys.has(listed)) } else { 0 }

  if lists.size > 0 {
    held_as_listed(groups[..lists.size - 1], lists[..lists.size - 1], key)
  }
}
