// Definitions and lemmas that carry the regions of a summary or an overview over to the table's own
// keys.

part of gaps

// Whether the grid is the selected slice, and `lists` has the keys that its numbers stand for.
spec fn Table.is_query_of(self, selected: Selection, query: Query) -> Bool {
  query.slice.is_slice_of(@lists, selected)
    and query.slice.numbers(@lists, selected_keys(selected, @lists))
    and @is_grid_of(query.slice, query.grid)
    and query.lists.size == @lists.size
    and every axis, list in query.lists {
      list.list == @lists[axis].name
        and @lists[axis].are_keys_of(list.keys, query.slice.ids_on(axis))
    }
}

spec fn Table.has_only_gaps(self, selected: Selection, blocks: [Block]) -> Bool {
  (every combination: List<Text> {
    blocks.count(found => found.holds(combination))
      <= Int(@selects(selected, combination) and @is_missing(combination))
  })
    and every found in blocks {
      @has_keys_of(found)
        and found.size > 0
        and found.size == @combinations(selected).count(combination => found.holds(combination))
    }
}

// Whether a cell of the grid and a combination are the same one.
spec fn is_numbered(combination: [Text], lists: [SliceKeys], cell: [Size]) -> Bool {
  combination.size == lists.size
    and cell.size == lists.size
    and every axis, list in lists { list.keys.position(combination[axis]) == cell[axis] }
}

spec fn cell_in(lists: [SliceKeys], combination: [Text]) -> [Size] {
  claim result.size == lists.size
  claim if combination.size == lists.size
      and every axis, list in lists { list.keys.has(combination[axis]) } {
    is_numbered(combination, lists, result)
  }

  range_list(0, lists.size).map(
    axis => Size.of(lists.get(axis)?.keys.position(combination.get(axis) else "") else 0) else 0
  )
}

proof fn keys_are_numbered<V: Owned>(whole: Table<V>, selected: Selection, query: Query) {
  require whole.is_query_of(selected, query)

  spec sides = selected_keys(selected, whole.lists)
  claim sides.size == query.lists.size and query.grid.sizes.size == query.lists.size
  claim every axis, list in query.lists {
    sides[axis].size == query.grid.sizes[axis]
      and list.keys.size == query.grid.sizes[axis]
      and every at, key in sides[axis] { list.keys.position(key) == at }
  }

  claim every axis, list in query.lists {
    every key: Text {
      list.keys.has(key)
        == (whole.lists[axis].uses(key) and is_allowed(selected.conditions, whole.lists, axis, key))
    }
  }

  prove every axis, list in query.lists {
    every at, key in sides[axis] { list.keys.position(key) == at }
  } by {
    prove list.keys.key_at(at) == key
  }
}

// All that's known of a block's combinations comes from the grid's cells by this lemma.
proof fn same_in_keys<V: Owned>(
  whole: Table<V>,
  selected: Selection,
  query: Query,
  regions: [Region],
  blocks: [Block],
  combination: List<Text>,
  cell: Cell,
) {
  require whole.is_query_of(selected, query) and are_blocks_of(blocks, query.lists, regions)
  require is_numbered(combination, query.lists, cell)
  claim whole.selects(selected, combination)
    and whole.is_missing(combination) == query.grid.is_missing(cell)
  claim blocks.count(found => found.holds(combination)) == times_in(regions, cell)
  claim whole.is_left_out(selected, blocks, combination)
    == (query.grid.is_missing(cell) and not any_holds(regions, cell))

  ids: Cell = List.filled_by(cell.size, axis => query.slice.ids_on(axis).get(cell[axis]) else 0)
  prove query.slice.stands_for(cell, ids) and whole.is_cell_of(ids, combination)
  cell_has_same_status(whole, ids, combination)
  prove every region in regions {
    has_keys(region, query.lists, combination) == region.holds(cell)
  }
}

proof fn block_in_keys<V: Owned>(
  whole: Table<V>,
  selected: Selection,
  query: Query,
  region: Region,
  found: Block,
) {
  require whole.is_query_of(selected, query)
  require is_made_of(found, query.lists, region) and region.fits(query.grid.sizes)
  claim whole.has_keys_of(found) and found.size > 0
  claim found.size == whole.combinations(selected).count(combination => found.holds(combination))

  sides = selected_keys(selected, whole.lists)
  sizes = query.grid.sizes
  volume_is_count(region, sizes, sizes.size)
  keys_are_numbered(whole, selected, query)
  prove every cell in all_cells(sizes) { found.holds(keys_of(sides, cell)) == region.holds(cell) }
}

// Regions that have only gaps, and none twice, make blocks that do. A summary's also have every
// gap.
proof fn blocks_in_keys<V: Owned>(
  whole: Table<V>,
  selected: Selection,
  query: Query,
  regions: [Region],
  blocks: [Block],
) {
  require whole.is_query_of(selected, query) and are_blocks_of(blocks, query.lists, regions)
  require all_fit_in(regions, query.grid.sizes) and every cell: Cell {
    if cell.size == query.grid.sizes.size {
      times_in(regions, cell) <= Int(query.grid.is_missing(cell))
    }
  }

  spec have_every_gap = every cell: Cell {
    if query.grid.is_missing(cell) { any_holds(regions, cell) }
  }

  claim whole.has_only_gaps(selected, blocks)
  claim every combination: List<Text> {
    if have_every_gap { not whole.is_left_out(selected, blocks, combination) }
  }

  keys_are_numbered(whole, selected, query)
  prove every combination: List<Text> {
    blocks.count(found => found.holds(combination))
        <= Int(whole.selects(selected, combination) and whole.is_missing(combination))
      and if have_every_gap { not whole.is_left_out(selected, blocks, combination) }
  } by {
    if whole.is_left_out(selected, blocks, combination)
        or any found in blocks { found.holds(combination) } {
      cell: Cell = cell_in(query.lists, combination)
      same_in_keys(whole, selected, query, regions, blocks, combination, cell)
    }
  }

  prove every found in blocks {
    whole.has_keys_of(found)
      and found.size > 0
      and found.size == whole.combinations(selected).count(combination => found.holds(combination))
  } by {
    if regions.first_where(region => is_made_of(found, query.lists, region)) is some(region) {
      block_in_keys(whole, selected, query, region, found)
    }
  }
}

proof fn left_out_adds_up<V: Owned>(whole: Table<V>, selected: Selection, blocks: [Block]) {
  require whole.has_only_gaps(selected, blocks)

  spec all = whole.combinations(selected)
  claim blocks.sum(found => found.size)
      + all.count(each => whole.is_left_out(selected, blocks, each))
    == all.count(combination => whole.is_missing(combination))

  prove every combination in all {
    combination.size == whole.lists.size and whole.selects(selected, combination)
  } by {
    combinations_are_exact(whole, selected, combination)
  }

  sum_by_rows_or_columns(
    blocks,
    all,
    (found, combination) => Int(found.holds(combination)),
    found => found.size,
    combination => Int(blocks.any(found => found.holds(combination))),
  )
  count_splits(
    all,
    each => whole.is_missing(each),
    each => blocks.any(found => found.holds(each)),
    each => whole.is_left_out(selected, blocks, each),
  )
}

// A summary is an overview that leaves nothing out.
proof fn summary_is_exact<V: Owned>(whole: Table<V>, selected: Selection, blocks: [Block]) {
  require whole.has_only_gaps(selected, blocks)
  require every combination: List<Text> { not whole.is_left_out(selected, blocks, combination) }
  claim every combination: List<Text> {
    blocks.count(found => found.holds(combination))
      == Int(whole.selects(selected, combination) and whole.is_missing(combination))
  }

  claim blocks.sum(found => found.size)
    == whole.combinations(selected).count(combination => whole.is_missing(combination))

  left_out_adds_up(whole, selected, blocks)
}
