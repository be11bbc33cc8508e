// Defines the terms that the table's claims use. An importer's claims can use the public ones.

part of gaps

// Whether a combination has one key from each list, and they're all in use.
pub spec fn Table.uses(self, combination: [Text]) -> Bool {
  combination.size == @lists.size and every axis, list in @lists { list.uses(combination[axis]) }
}

pub spec fn Table.has_list(self, list: Str) -> Bool {
  any each in @lists { each.name == list }
}

pub spec fn Table.has_key(self, list: Str, key: Str) -> Bool {
  @uses_key(list, key) or @has_retired(list, key)
}

pub spec fn Table.has_retired(self, list: Str, key: Str) -> Bool {
  @lists.find_where(each => each.name == list) is some(axis) and @lists[axis].has_retired(key)
}

// Whether each key of each list, apart from the changed ones, is in use, retired or unknown as it
// was.
pub spec fn Table.keeps_other_keys_of(self, earlier: Table<V>, list: Str, changed: [Text]) -> Bool {
  every other_list: Text {
    every key: Text {
      if other_list != list or not changed.has(key) {
        @uses_key(other_list, key) == earlier.uses_key(other_list, key)
          and @has_retired(other_list, key) == earlier.has_retired(other_list, key)
      }
    }
  }
}

pub spec fn Table.uses_key(self, list: Str, key: Str) -> Bool {
  @lists.find_where(each => each.name == list) is some(axis) and @lists[axis].uses(key)
}

pub spec fn Table.is_key_of(self, combination: [Text], list: Str, key: Str) -> Bool {
  @lists.find_where(each => each.name == list) is some(axis) and combination.get(axis) == key
}

// Whether the table has this value for a combination, even if it's set aside.
pub spec fn Table.keeps(self, combination: [Text], value: V) -> Bool {
  any cell: Cell {
    @is_cell_of(cell, combination) and identical(@values.get(cell), some(value))
  }
}

// Whether the entries are the values whose keys are all in use, or else all the other values.
pub spec fn Table.has_entries(self, entries: [Entry<V>], in_use: Bool) -> Bool {
  (every entry in entries {
    @keeps(entry.combination, entry.value) and @uses(entry.combination) == in_use
  })
    and every combination: List<Text> {
      if @has_value(combination) and @uses(combination) == in_use {
        any entry in entries { entry.combination == combination }
      }
    }
}

pub spec fn Table.keeps_all_of(self, earlier: Table<V>) -> Bool {
  every combination: List<Text> {
    every value: V {
      if earlier.keeps(combination, value) { @keeps(combination, value) }
    }
  }
}

pub spec fn Table.has_same_values_as(self, earlier: Table<V>) -> Bool {
  every combination: List<Text> {
    every value: V {
      @keeps(combination, value) == earlier.keeps(combination, value)
    }
  }
}

pub spec fn Table.keeps_set_aside_of(self, earlier: Table<V>) -> Bool {
  every combination: List<Text> {
    every value: V {
      if earlier.keeps(combination, value) and not earlier.uses(combination) {
        @keeps(combination, value)
      }
    }
  }
}

pub spec fn Table.keeps_others_of(self, earlier: Table<V>, changed: [Text]) -> Bool {
  every other: List<Text> {
    every value: V {
      other == changed or @keeps(other, value) == earlier.keeps(other, value)
    }
  }
}

spec fn Table.is_cell_of(self, cell: [Size], combination: [Text]) -> Bool {
  cell.size == @lists.size
    and combination.size == @lists.size
    and every axis, list in @lists { list.is_id_of(cell[axis], combination[axis]) }
}

pub spec fn Table.selects(self, selected: Selection, combination: [Text]) -> Bool {
  every axis, key in combination { is_allowed(selected.conditions, @lists, axis, key) }
}

// Whether the table has each list and key that a selection names.
pub spec fn Table.knows(self, selected: Selection) -> Bool {
  are_known(selected.conditions, @lists)
}

// Lists the selected combinations whose keys are all in use. `combinations_are_exact` shows that it
// has each of them once, and nothing else.
pub spec fn Table.combinations(self, selected: Selection) -> [List<Text>] {
  combinations_of(selected_keys(selected, @lists))
}

// The keys of one list that are selected and in use, in order.
pub spec fn Table.keys_in(self, selected: Selection, list: Str) -> [Text] {
  axis = @lists.find_where(each => each.name == list) else return []
  selected_keys(selected, @lists)[axis]
}

// Whether a block has this table's lists, and only keys that those have.
pub spec fn Table.has_keys_of(self, found: Block) -> Bool {
  found.is_valid()
    and found.list_names() == @lists.map(list => list.name)
    and every axis, list in @lists {
      every key: Text {
        if found.has_key(axis, key) { list.has_key(key) }
      }
    }
}

// Whether a query about this selection has to be answered.
pub spec fn Table.can_answer(self, selected: Selection) -> Bool {
  @knows(selected) and @combinations(selected).size <= Int.max_value()
}

// What `exemptions` returns.
pub spec fn Table.exemption_list(self) -> [Exemption] { @exempted.all.map(each => each.exemption) }

// This goes by the selections that the caller gave, and not by the regions that are made of them.
pub spec fn Table.is_exempt(self, combination: [Text]) -> Bool {
  any each in @exempted.all { @selects(each.exemption.selection, combination) }
}

pub spec fn Table.has_value(self, combination: [Text]) -> Bool {
  any cell: Cell { @is_cell_of(cell, combination) and @values.has(cell) }
}

pub spec fn Table.is_filled(self, combination: [Text]) -> Bool {
  @uses(combination) and not @is_exempt(combination) and @has_value(combination)
}

pub spec fn Table.is_missing(self, combination: [Text]) -> Bool {
  @uses(combination) and not @is_exempt(combination) and not @has_value(combination)
}

// Whether these are the counts that asking for the `status` of each combination gives, and they add
// up to the whole.
pub spec fn Table.has_counts(self, combinations: [List<Text>], found: Counts) -> Bool {
  found.filled == combinations.count(combination => @is_filled(combination))
    and found.missing == combinations.count(combination => @is_missing(combination))
    and found.exempt == combinations.count(combination => @is_exempt(combination))
    and found.filled + found.missing + found.exempt == combinations.size
}

// Whether a combination is a gap of the slice that's in none of the blocks.
pub spec fn Table.is_left_out(
  self,
  selected: Selection,
  blocks: [Block],
  combination: [Text],
) -> Bool {
  @selects(selected, combination)
    and @is_missing(combination)
    and every found in blocks { not found.holds(combination) }
}

// How many keys of one list have a gap that's left out.
pub spec fn Table.keys_left_out(self, selected: Selection, blocks: [Block], axis: Int) -> Int {
  (selected_keys(selected, @lists).get(axis) else []).count(
    key => @leaves_out_key(selected, blocks, axis, key)
  )
}

pub spec fn Table.leaves_out_key(
  self,
  selected: Selection,
  blocks: [Block],
  axis: Int,
  key: Str,
) -> Bool {
  any combination: List<Text> {
    @is_left_out(selected, blocks, combination) and combination.get(axis) == key
  }
}

// A row is the combinations that differ in just one list.
pub spec fn Table.leaves_no_row_over(
  self,
  selected: Selection,
  blocks: [Block],
  most: Int,
) -> Bool {
  every axis, keys in selected_keys(selected, @lists) {
    every row: List<Text> {
      if row.size == @lists.size {
        keys.count(key => @is_left_out(selected, blocks, in_row(row, axis, key))) <= most
      }
    }
  }
}

pub spec fn in_row(row: [Text], axis: Int, key: Text) -> [Text] {
  if 0 <= axis < row.size { row.with_item_at(axis, key) } else { [] }
}
