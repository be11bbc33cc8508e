// Definitions and lemmas that carry a grid's statuses and counts over to the table's own keys.

part of gaps

spec fn Table.is_grid_of(self, slice: TableSlice, grid: Grid) -> Bool {
  grid.sizes == slice.sizes() and every cell: Cell {
    every ids: Cell {
      if slice.stands_for(cell, ids) {
        grid.is_exempt(cell) == @exempted.hold(ids) and grid.filled.has(cell) == @values.has(ids)
      }
    }
  }
}

pub proof fn combinations_are_exact<V: Owned>(
  whole: Table<V>,
  selected: Selection,
  combination: [Text],
) {
  claim whole.combinations(selected).count(each => each == combination)
    == Int(whole.uses(combination) and whole.selects(selected, combination))

  sides = selected_keys(selected, whole.lists)
  prove every axis, keys in sides {
    has_no_repeats(keys) and keys.size <= 1 << 56 and every key: Text {
      keys.has(key)
        == (whole.lists[axis].uses(key) and is_allowed(selected.conditions, whole.lists, axis, key))
    }
  } by {
    selected_keys_are_exact(selected, whole.lists, axis)
  }

  combination_is_listed_once(sides, combination)
}

proof fn cell_has_same_status<V: Owned>(whole: Table<V>, ids: Cell, combination: [Text]) {
  require whole.is_cell_of(ids, combination)
  claim whole.has_value(combination) == whole.values.has(ids)
  claim whole.is_exempt(combination) == whole.exempted.hold(ids)

  prove every other: Cell {
    if whole.is_cell_of(other, combination) { other == ids }
  } by {
    prove every axis, list in whole.lists {
      list.id_of(combination[axis]) == other[axis] and list.id_of(combination[axis]) == ids[axis]
    }
  }
}

proof fn cell_in_keys<V: Owned>(
  whole: Table<V>,
  selected: Selection,
  slice: TableSlice,
  grid: Grid,
  cell: Cell,
) {
  spec sides = selected_keys(selected, whole.lists)

  require slice.numbers(whole.lists, sides) and whole.is_grid_of(slice, grid)
  require is_within(cell, grid.sizes)

  spec combination = keys_of(sides, cell)
  claim whole.is_filled(combination) == grid.is_filled(cell)
  claim whole.is_missing(combination) == grid.is_missing(cell)
  claim whole.is_exempt(combination) == grid.is_exempt(cell)

  ids: Cell = List.filled_by(cell.size, axis => slice.ids_on(axis).get(cell[axis]) else 0)
  prove slice.stands_for(cell, ids)
  prove every axis, keys in sides {
    combination[axis] == keys[cell[axis]] and whole.lists[axis].uses(keys[cell[axis]])
  }

  cell_has_same_status(whole, ids, combination)
}

proof fn counts_in_keys<V: Owned>(
  whole: Table<V>,
  selected: Selection,
  slice: TableSlice,
  grid: Grid,
  cells: [Cell],
  found: Counts,
) {
  spec sides = selected_keys(selected, whole.lists)

  require slice.numbers(whole.lists, sides) and whole.is_grid_of(slice, grid)
  require are_counts_of(found, grid, cells) and every cell in cells { is_within(cell, grid.sizes) }

  claim whole.has_counts(cells.map(cell => keys_of(sides, cell)), found)

  prove every cell in cells {
    whole.is_filled(keys_of(sides, cell)) == grid.is_filled(cell)
      and whole.is_missing(keys_of(sides, cell)) == grid.is_missing(cell)
      and whole.is_exempt(keys_of(sides, cell)) == grid.is_exempt(cell)
  } by {
    cell_in_keys(whole, selected, slice, grid, cell)
  }
}

proof fn key_counts_in_keys<V: Owned>(
  whole: Table<V>,
  selected: Selection,
  slice: TableSlice,
  grid: Grid,
  list: Str,
  axis: Size,
  at: Int,
  key: Str,
  found: Counts,
) {
  spec sides = selected_keys(selected, whole.lists)

  require slice.numbers(whole.lists, sides) and whole.is_grid_of(slice, grid)
  require whole.lists.find_where(each => each.name == list) == axis and 0 <= at < sides[axis].size

  require key == sides[axis][at]

  spec cells = cells_at(grid.cells(), axis, at)
  spec with_key = whole.combinations(selected).filter(each => whole.is_key_of(each, list, key))

  require are_counts_of(found, grid, cells)

  claim whole.has_counts(with_key, found)

  counts_in_keys(whole, selected, slice, grid, cells, found)
  selected_keys_are_exact(selected, whole.lists, axis)
  prove every cell in grid.cells() {
    whole.is_key_of(keys_of(sides, cell), list, key) == (key_on(cell, axis) == at)
  }

  filter_of_keys(
    sides,
    grid.cells(),
    cell => key_on(cell, axis) == at,
    each => whole.is_key_of(each, list, key),
  )
}
