// Definitions and lemmas that carry a grid's summary over to the table's own keys.

part of gaps

spec fn Table.is_grid_of(self, slice: TableSlice, grid: Grid) -> Bool {
  grid.sizes == slice.sizes() and every cell: Cell {
    every ids: Cell {
      if slice.stands_for(cell, ids) {
        grid.is_exempt(cell) == @exempted.hold(ids) and grid.filled.has(cell) == @values.has(ids)
      }
    }
  }
}

pub proof fn combinations_are_exact<V: Owned>(
  whole: Table<V>,
  selected: Selection,
  combination: [Text],
) {
  claim whole.combinations(selected).count(each => each == combination)
    == Int(whole.uses(combination) and whole.selects(selected, combination))

  sides = selected_keys(selected, whole.lists)
  prove every axis, keys in sides {
    are_different(keys) and keys.size <= 1 << 56 and every key: Text {
      keys.has(key)
        == (whole.lists[axis].uses(key) and is_allowed(selected.conditions, whole.lists, axis, key))
    }
  } by {
    selected_keys_are_exact(selected, whole.lists, axis)
  }

  combination_is_listed_once(sides, combination)
}

proof fn cell_has_same_status<V: Owned>(whole: Table<V>, ids: Cell, combination: [Text]) {
  require whole.is_cell_of(ids, combination)
  claim whole.has_value(combination) == whole.values.has(ids)
  claim whole.is_exempt(combination) == whole.exempted.hold(ids)

  prove every other: Cell {
    if whole.is_cell_of(other, combination) { other == ids }
  } by {
    prove every axis, list in whole.lists {
      list.id_of(combination[axis]) == other[axis] and list.id_of(combination[axis]) == ids[axis]
    }
  }
}

proof fn cell_in_keys<V: Owned>(
  whole: Table<V>,
  selected: Selection,
  slice: TableSlice,
  grid: Grid,
  cell: Cell,
) {
  spec sides = selected_keys(selected, whole.lists)

  require slice.numbers(whole.lists, sides) and whole.is_grid_of(slice, grid)
  require grid.has_room_for(cell)

  spec combination = keys_of(sides, cell)
  claim whole.is_filled(combination) == grid.is_filled(cell)
  claim whole.is_missing(combination) == grid.is_missing(cell)
  claim whole.is_exempt(combination) == grid.is_exempt(cell)

  ids: Cell = List.filled_by(cell.size, axis => slice.ids_on(axis).get(cell[axis]) else 0)
  prove slice.stands_for(cell, ids)
  prove every axis, keys in sides {
    combination[axis] == keys[cell[axis]] and whole.lists[axis].uses(keys[cell[axis]])
  }

  cell_has_same_status(whole, ids, combination)
}

proof fn counts_in_keys<V: Owned>(
  whole: Table<V>,
  selected: Selection,
  slice: TableSlice,
  grid: Grid,
  cells: [Cell],
  found: Counts,
) {
  spec sides = selected_keys(selected, whole.lists)

  require slice.numbers(whole.lists, sides) and whole.is_grid_of(slice, grid)
  require are_counts_of(found, grid, cells) and every cell in cells { grid.has_room_for(cell) }

  claim whole.has_counts(cells.map(cell => keys_of(sides, cell)), found)

  prove every cell in cells {
    whole.is_filled(keys_of(sides, cell)) == grid.is_filled(cell)
      and whole.is_missing(keys_of(sides, cell)) == grid.is_missing(cell)
      and whole.is_exempt(keys_of(sides, cell)) == grid.is_exempt(cell)
  } by {
    cell_in_keys(whole, selected, slice, grid, cell)
  }
}

proof fn key_counts_in_keys<V: Owned>(
  whole: Table<V>,
  selected: Selection,
  slice: TableSlice,
  grid: Grid,
  list: Str,
  axis: Size,
  at: Int,
  key: Str,
  found: Counts,
) {
  spec sides = selected_keys(selected, whole.lists)

  require slice.numbers(whole.lists, sides) and whole.is_grid_of(slice, grid)
  require whole.lists.find_where(each => each.name == list) == axis and 0 <= at < sides[axis].size

  require key == sides[axis][at]

  spec cells = cells_at(grid.cells(), axis, at)
  spec with_key = whole.combinations(selected).filter(each => whole.is_key_of(each, list, key))

  require are_counts_of(found, grid, cells)

  claim whole.has_counts(with_key, found)

  counts_in_keys(whole, selected, slice, grid, cells, found)
  selected_keys_are_exact(selected, whole.lists, axis)
  prove every cell in grid.cells() {
    whole.is_key_of(keys_of(sides, cell), list, key) == (key_on(cell, axis) == at)
  }

  filter_of_keys(
    sides,
    grid.cells(),
    cell => key_on(cell, axis) == at,
    each => whole.is_key_of(each, list, key),
  )
}

proof fn summary_in_keys<V: Owned>(
  whole: Table<V>,
  selected: Selection,
  slice: TableSlice,
  lists: [SliceKeys],
  grid: Grid,
  regions: [Region],
  combination: List<Text>,
) {
  require slice.is_slice_of(whole.lists, selected) and whole.is_grid_of(slice, grid)
  require lists.size == whole.lists.size and is_summary(grid, regions)
  require every axis, list in lists { whole.lists[axis].are_keys_of(list.keys, slice.ids_on(axis)) }
  claim regions.count(region => has_keys(region, lists, combination))
    == Int(whole.selects(selected, combination) and whole.is_missing(combination))

  if combination.size != lists.size { return }

  prove every axis, list in lists {
    list.keys.has(combination[axis])
      == (whole.lists[axis].uses(combination[axis])
        and is_allowed(selected.conditions, whole.lists, axis, combination[axis]))
  }

  if not every axis, list in lists { list.keys.has(combination[axis]) } { return }

  cell: Cell =
    List.filled_by(lists.size, axis => Size(lists[axis].keys.position(combination[axis]) else 0))
  ids: Cell = List.filled_by(lists.size, axis => slice.ids_on(axis).get(cell[axis]) else 0)
  prove slice.stands_for(cell, ids) and whole.is_cell_of(ids, combination)
  cell_has_same_status(whole, ids, combination)
  prove every region in regions { has_keys(region, lists, combination) == region.holds(cell) }
  count_same(regions, region => has_keys(region, lists, combination), region => region.holds(cell))
}

proof fn block_in_keys<V: Owned>(
  whole: Table<V>,
  selected: Selection,
  slice: TableSlice,
  lists: [SliceKeys],
  region: Region,
  found: Block,
) {
  spec sides = selected_keys(selected, whole.lists)

  require slice.numbers(whole.lists, sides) and lists.size == whole.lists.size
  require every axis, list in lists {
    list.list == whole.lists[axis].name
      and whole.lists[axis].are_keys_of(list.keys, slice.ids_on(axis))
  }

  require is_made_of(found, lists, region) and region.fits(slice.sizes())

  claim whole.has_keys_of(found)
  claim found.size == whole.combinations(selected).count(combination => found.holds(combination))

  sizes = slice.sizes()
  volume_is_count(region, sizes, sizes.size)
  prove every axis, list in lists {
    every at, key in sides[axis] { list.keys.position(key) == at }
  } by {
    prove list.keys.key_at(at) == key
  }

  prove every cell in all_cells(sizes) { found.holds(keys_of(sides, cell)) == region.holds(cell) }
}

proof fn sizes_add_up<V: Owned>(whole: Table<V>, selected: Selection, blocks: [Block]) {
  spec all = whole.combinations(selected)

  require every found in blocks {
    found.size == all.count(combination => found.holds(combination))
  }

  require every combination: List<Text> {
    blocks.count(found => found.holds(combination))
      == Int(whole.selects(selected, combination) and whole.is_missing(combination))
  }

  claim blocks.sum(found => found.size) == all.count(combination => whole.is_missing(combination))

  prove every combination in all {
    combination.size == whole.lists.size and whole.selects(selected, combination)
  } by {
    combinations_are_exact(whole, selected, combination)
  }

  sum_by_rows_or_columns(
    blocks,
    all,
    (found, combination) => Int(found.holds(combination)),
    found => found.size,
    combination => Int(whole.is_missing(combination)),
  )
}
