// Definitions and lemmas that carry a grid's overview over to the table's own keys.

part of gaps

// Whether the grid is the selected slice, and `lists` has the keys that its numbers stand for.
spec fn Table.is_numbered_by(
  self,
  selected: Selection,
  slice: TableSlice,
  lists: [SliceKeys],
  grid: Grid,
) -> Bool {
  slice.is_slice_of(@lists, selected)
    and slice.numbers(@lists, selected_keys(selected, @lists))
    and @is_grid_of(slice, grid)
    and lists.size == @lists.size
    and every axis, list in lists {
      list.list == @lists[axis].name and @lists[axis].are_keys_of(list.keys, slice.ids_on(axis))
    }
}

spec fn are_made_of(blocks: [Block], lists: [SliceKeys], regions: [Region]) -> Bool {
  blocks.size == regions.size
    and every at, found in blocks { is_made_of(found, lists, regions[at]) }
}

spec fn Table.has_only_gaps(self, selected: Selection, blocks: [Block]) -> Bool {
  (every combination: List<Text> {
    blocks.count(found => found.holds(combination))
      <= Int(@selects(selected, combination) and @is_missing(combination))
  })
    and every found in blocks {
      @has_keys_of(found)
        and found.size > 0
        and found.size == @combinations(selected).count(combination => found.holds(combination))
    }
}

// Whether a cell of the grid and a combination are the same one.
spec fn is_numbered(combination: [Text], lists: [SliceKeys], cell: [Size]) -> Bool {
  combination.size == lists.size
    and cell.size == lists.size
    and every axis, list in lists { list.keys.position(combination[axis]) == cell[axis] }
}

spec fn cell_in(lists: [SliceKeys], combination: [Text]) -> [Size] {
  claim result.size == lists.size
  claim if combination.size == lists.size
      and every axis, list in lists { list.keys.has(combination[axis]) } {
    is_numbered(combination, lists, result)
  }

  range_list(0, lists.size).map(
    axis => Size.of(lists.get(axis)?.keys.position(combination.get(axis) else "") else 0) else 0
  )
}

proof fn keys_are_numbered<V: Owned>(
  whole: Table<V>,
  selected: Selection,
  slice: TableSlice,
  lists: [SliceKeys],
  grid: Grid,
) {
  require whole.is_numbered_by(selected, slice, lists, grid)

  spec sides = selected_keys(selected, whole.lists)
  claim sides.size == lists.size and grid.sizes.size == lists.size
  claim every axis, list in lists {
    sides[axis].size == grid.sizes[axis]
      and list.keys.size == grid.sizes[axis]
      and every at, key in sides[axis] { list.keys.position(key) == at }
  }

  claim every axis, list in lists {
    every key: Text {
      list.keys.has(key)
        == (whole.lists[axis].uses(key) and is_allowed(selected.conditions, whole.lists, axis, key))
    }
  }

  prove every axis, list in lists {
    every at, key in sides[axis] { list.keys.position(key) == at }
  } by {
    prove list.keys.key_at(at) == key
  }
}

proof fn same_in_keys<V: Owned>(
  whole: Table<V>,
  selected: Selection,
  slice: TableSlice,
  lists: [SliceKeys],
  grid: Grid,
  picked: Picked,
  blocks: [Block],
  combination: List<Text>,
  cell: Cell,
) {
  require whole.is_numbered_by(selected, slice, lists, grid)
    and are_made_of(blocks, lists, picked.regions)
  require is_numbered(combination, lists, cell)
  claim whole.selects(selected, combination)
    and whole.is_missing(combination) == grid.is_missing(cell)
  claim blocks.count(found => found.holds(combination)) == times_in(picked.regions, cell)
  claim whole.is_left_out(selected, blocks, combination) == picked.leaves_out(grid, cell)

  ids: Cell = List.filled_by(lists.size, axis => slice.ids_on(axis).get(cell[axis]) else 0)
  prove slice.stands_for(cell, ids) and whole.is_cell_of(ids, combination)
  cell_has_same_status(whole, ids, combination)
  prove every at, found in blocks { found.holds(combination) == picked.regions[at].holds(cell) }
}

proof fn counts_match<A: Exact, B: Exact>(
  first: [A],
  second: [B],
  in_first: fn(A) -> Bool,
  in_second: fn(B) -> Bool,
) {
  require first.size == second.size
    and every at, item in first { in_first(item) == in_second(second[at]) }
  claim first.count(in_first) == second.count(in_second)

  if first.size > 0 {
    counts_match(first[..first.size - 1], second[..first.size - 1], in_first, in_second)
  }
}

proof fn picked_in_keys<V: Owned>(
  whole: Table<V>,
  selected: Selection,
  slice: TableSlice,
  lists: [SliceKeys],
  grid: Grid,
  picked: Picked,
  blocks: [Block],
) {
  require whole.is_numbered_by(selected, slice, lists, grid)
    and are_made_of(blocks, lists, picked.regions)
  require picked.has_only_gaps(grid)
  claim whole.has_only_gaps(selected, blocks)

  prove every combination: List<Text> {
    blocks.count(found => found.holds(combination))
      <= Int(whole.selects(selected, combination) and whole.is_missing(combination))
  } by {
    if any found in blocks { found.holds(combination) } {
      same_in_keys(
        whole,
        selected,
        slice,
        lists,
        grid,
        picked,
        blocks,
        combination,
        cell_in(lists, combination),
      )
    }
  }

  prove every at, found in blocks {
    whole.has_keys_of(found)
      and found.size > 0
      and found.size == whole.combinations(selected).count(combination => found.holds(combination))
  } by {
    block_in_keys(whole, selected, slice, lists, picked.regions[at], found)
  }
}

proof fn left_out_adds_up<V: Owned>(whole: Table<V>, selected: Selection, blocks: [Block]) {
  require whole.has_only_gaps(selected, blocks)

  spec all = whole.combinations(selected)
  claim blocks.sum(found => found.size)
      + all.count(each => whole.is_left_out(selected, blocks, each))
    == all.count(combination => whole.is_missing(combination))

  prove every combination in all {
    combination.size == whole.lists.size and whole.selects(selected, combination)
  } by {
    combinations_are_exact(whole, selected, combination)
  }

  sum_by_rows_or_columns(
    blocks,
    all,
    (found, combination) => Int(found.holds(combination)),
    found => found.size,
    combination => Int(blocks.any(found => found.holds(combination))),
  )
  count_splits(
    all,
    each => whole.is_missing(each),
    each => blocks.any(found => found.holds(each)),
    each => whole.is_left_out(selected, blocks, each),
  )
}

proof fn left_out_in_keys<V: Owned>(
  whole: Table<V>,
  selected: Selection,
  slice: TableSlice,
  lists: [SliceKeys],
  grid: Grid,
  picked: Picked,
  blocks: [Block],
) {
  require whole.is_numbered_by(selected, slice, lists, grid)
    and are_made_of(blocks, lists, picked.regions)
  require picked.has_keys_left_out(grid)
  claim every combination: List<Text> {
    if whole.is_left_out(selected, blocks, combination) {
      picked.leaves_out(grid, cell_in(lists, combination))
    }
  }

  claim every axis, keys in picked.keys_left_out {
    length_of(keys.runs) == whole.keys_left_out(selected, blocks, axis)
  }

  claim every most: Int {
    if most >= 0 and picked.leaves_no_row_over(grid, most) {
      whole.leaves_no_row_over(selected, blocks, most)
    }
  }

  keys_are_numbered(whole, selected, slice, lists, grid)
  prove every combination: List<Text> {
    if whole.is_left_out(selected, blocks, combination) {
      picked.leaves_out(grid, cell_in(lists, combination))
    }
  } by {
    same_in_keys(
      whole,
      selected,
      slice,
      lists,
      grid,
      picked,
      blocks,
      combination,
      cell_in(lists, combination),
    )
  }

  prove every axis, keys in picked.keys_left_out {
    length_of(keys.runs) == whole.keys_left_out(selected, blocks, axis)
  } by {
    key_count_in_keys(whole, selected, slice, lists, grid, picked, blocks, axis)
  }

  prove every most: Int {
    if most >= 0 and picked.leaves_no_row_over(grid, most) {
      whole.leaves_no_row_over(selected, blocks, most)
    }
  } by {
    prove every axis, keys in selected_keys(selected, whole.lists) {
      every row: List<Text> {
        if row.size == whole.lists.size {
          keys.count(key => whole.is_left_out(selected, blocks, in_row(row, axis, key))) <= most
        }
      }
    } by {
      row_in_keys(whole, selected, slice, lists, grid, picked, blocks, axis, row, most)
    }
  }
}

proof fn key_count_in_keys<V: Owned>(
  whole: Table<V>,
  selected: Selection,
  slice: TableSlice,
  lists: [SliceKeys],
  grid: Grid,
  picked: Picked,
  blocks: [Block],
  axis: Int,
) {
  require whole.is_numbered_by(selected, slice, lists, grid)
    and are_made_of(blocks, lists, picked.regions)
  require picked.has_keys_left_out(grid) and 0 <= axis < picked.keys_left_out.size

  spec left = picked.keys_left_out[axis]
  claim length_of(left.runs) == whole.keys_left_out(selected, blocks, axis)

  keys_are_numbered(whole, selected, slice, lists, grid)
  sides = selected_keys(selected, whole.lists)
  prove every cell: Cell {
    if picked.leaves_out(grid, cell) {
      whole.is_left_out(selected, blocks, keys_of(sides, cell))
        and keys_of(sides, cell).get(axis) == sides[axis][cell[axis]]
    }
  } by {
    same_in_keys(whole, selected, slice, lists, grid, picked, blocks, keys_of(sides, cell), cell)
  }

  prove every at, key in sides[axis] {
    every combination: List<Text> {
      if whole.is_left_out(selected, blocks, combination) and combination.get(axis) == key {
        left.holds(at)
      }
    }
  } by {
    cell: Cell = cell_in(lists, combination)
    same_in_keys(whole, selected, slice, lists, grid, picked, blocks, combination, cell)
  }

  runs = left.runs
  size_is_count(left, grid.sizes[axis])
  counts_match(
    sides[axis],
    range_list(0, grid.sizes[axis]),
    key => whole.leaves_out_key(selected, blocks, axis, key),
    at => covers(runs, at),
  )
}

proof fn row_in_keys<V: Owned>(
  whole: Table<V>,
  selected: Selection,
  slice: TableSlice,
  lists: [SliceKeys],
  grid: Grid,
  picked: Picked,
  blocks: [Block],
  axis: Int,
  row: List<Text>,
  most: Int,
) {
  require whole.is_numbered_by(selected, slice, lists, grid)
    and are_made_of(blocks, lists, picked.regions)
  require most >= 0
    and picked.leaves_no_row_over(grid, most)
    and 0 <= axis < row.size
    and row.size == whole.lists.size

  spec keys = selected_keys(selected, whole.lists)[axis]
  claim keys.count(key => whole.is_left_out(selected, blocks, in_row(row, axis, key))) <= most

  keys_are_numbered(whole, selected, slice, lists, grid)
  first =
    keys.first_where(key => whole.is_left_out(selected, blocks, in_row(row, axis, key))) else return
  cell: Cell = cell_in(lists, in_row(row, axis, first))
  prove is_numbered(in_row(row, axis, first), lists, cell)
  prove every at, key in keys {
    whole.is_left_out(selected, blocks, in_row(row, axis, key))
      == picked.leaves_out(grid, with_key(cell, axis, at))
  } by {
    same_in_keys(
      whole,
      selected,
      slice,
      lists,
      grid,
      picked,
      blocks,
      in_row(row, axis, key),
      with_key(cell, axis, at),
    )
  }

  counts_match(
    keys,
    range_list(0, grid.sizes[axis]),
    key => whole.is_left_out(selected, blocks, in_row(row, axis, key)),
    at => picked.leaves_out(grid, with_key(cell, axis, at)),
  )
}
