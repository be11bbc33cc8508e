// Definitions and lemmas that carry a grid's overview over to the table's own keys.

part of gaps

proof fn counts_match<A: Exact, B: Exact>(
  first: [A],
  second: [B],
  in_first: fn(A) -> Bool,
  in_second: fn(B) -> Bool,
) {
  require first.size == second.size
    and every at, item in first { in_first(item) == in_second(second[at]) }
  claim first.count(in_first) == second.count(in_second)

  if first.size > 0 {
    counts_match(first[..first.size - 1], second[..first.size - 1], in_first, in_second)
  }
}

proof fn left_out_in_keys<V: Owned>(
  whole: Table<V>,
  selected: Selection,
  query: Query,
  picked: Picked,
  blocks: [Block],
) {
  require whole.is_query_of(selected, query) and are_blocks_of(blocks, query.lists, picked.regions)
  require picked.has_keys_left_out(query.grid)
  claim every axis, keys in picked.keys_left_out {
    length_of(keys.runs) == whole.keys_left_out(selected, blocks, axis)
  }

  claim every most: Int {
    if most >= 0 and picked.leaves_no_row_over(query.grid, most) {
      whole.leaves_no_row_over(selected, blocks, most)
    }
  }

  prove every axis, keys in picked.keys_left_out {
    length_of(keys.runs) == whole.keys_left_out(selected, blocks, axis)
  } by {
    key_count_in_keys(whole, selected, query, picked, blocks, axis)
  }

  prove every most: Int {
    if most >= 0 and picked.leaves_no_row_over(query.grid, most) {
      whole.leaves_no_row_over(selected, blocks, most)
    }
  } by {
    prove every axis, keys in selected_keys(selected, whole.lists) {
      every row: List<Text> {
        if row.size == whole.lists.size {
          keys.count(key => whole.is_left_out(selected, blocks, in_row(row, axis, key))) <= most
        }
      }
    } by {
      row_in_keys(whole, selected, query, picked, blocks, axis, row, most)
    }
  }
}

proof fn key_count_in_keys<V: Owned>(
  whole: Table<V>,
  selected: Selection,
  query: Query,
  picked: Picked,
  blocks: [Block],
  axis: Int,
) {
  require whole.is_query_of(selected, query) and are_blocks_of(blocks, query.lists, picked.regions)
  require picked.has_keys_left_out(query.grid) and 0 <= axis < picked.keys_left_out.size

  spec left = picked.keys_left_out[axis]
  claim length_of(left.runs) == whole.keys_left_out(selected, blocks, axis)

  keys_are_numbered(whole, selected, query)
  sides = selected_keys(selected, whole.lists)
  prove every cell: Cell {
    if picked.leaves_out(query.grid, cell) {
      whole.is_left_out(selected, blocks, keys_of(sides, cell))
        and keys_of(sides, cell).get(axis) == sides[axis][cell[axis]]
    }
  } by {
    same_in_keys(whole, selected, query, picked.regions, blocks, keys_of(sides, cell), cell)
  }

  prove every at, key in sides[axis] {
    every combination: List<Text> {
      if whole.is_left_out(selected, blocks, combination) and combination.get(axis) == key {
        left.holds(at)
      }
    }
  } by {
    cell: Cell = cell_in(query.lists, combination)
    same_in_keys(whole, selected, query, picked.regions, blocks, combination, cell)
  }

  runs = left.runs
  size_is_count(left, query.grid.sizes[axis])
  counts_match(
    sides[axis],
    range_list(0, query.grid.sizes[axis]),
    key => whole.leaves_out_key(selected, blocks, axis, key),
    at => covers(runs, at),
  )
}

proof fn row_in_keys<V: Owned>(
  whole: Table<V>,
  selected: Selection,
  query: Query,
  picked: Picked,
  blocks: [Block],
  axis: Int,
  row: List<Text>,
  most: Int,
) {
  require whole.is_query_of(selected, query) and are_blocks_of(blocks, query.lists, picked.regions)
  require most >= 0
    and picked.leaves_no_row_over(query.grid, most)
    and 0 <= axis < row.size
    and row.size == whole.lists.size

  spec keys = selected_keys(selected, whole.lists)[axis]
  claim keys.count(key => whole.is_left_out(selected, blocks, in_row(row, axis, key))) <= most

  keys_are_numbered(whole, selected, query)
  first =
    keys.first_where(key => whole.is_left_out(selected, blocks, in_row(row, axis, key))) else return
  cell: Cell = cell_in(query.lists, in_row(row, axis, first))
  prove is_numbered(in_row(row, axis, first), query.lists, cell)
  prove every at, key in keys {
    whole.is_left_out(selected, blocks, in_row(row, axis, key))
      == picked.leaves_out(query.grid, with_key(cell, axis, at))
  } by {
    same_in_keys(
      whole,
      selected,
      query,
      picked.regions,
      blocks,
      in_row(row, axis, key),
      with_key(cell, axis, at),
    )
  }

  counts_match(
    keys,
    range_list(0, query.grid.sizes[axis]),
    key => whole.is_left_out(selected, blocks, in_row(row, axis, key)),
    at => picked.leaves_out(query.grid, with_key(cell, axis, at)),
  )
}
