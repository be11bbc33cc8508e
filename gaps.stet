// A map that expects a value for every required combination of several growing lists of keys, and
// that counts and describes the missing ones without listing them all.
//
// A combination has one key from each list, in the order that the lists were declared. A call that
// fails changes nothing.

pub module

part src/definitions, src/query, src/proofs/blocks, src/proofs/gaps, src/proofs/overview

import ./src/block { SliceKeys, are_blocks_of, blocks_in_order, blocks_of, has_keys, is_made_of }
import ./src/counts { are_counts_of, count, count_by }
import ./src/exemptions { Exemptions }
import ./src/grid { Grid }
import ./src/key_list { KeyList, are_extended, are_ids_in, axis_of, have_different_names }
import ./src/listing {
  all_cells, cells_at, combination_is_listed_once, combinations_of, count_splits, filter_of_keys,
  keys_of, volume_is_count,
}
import ./src/overview { overview_of }
import ./src/pick { Picked, pick_blocks }
import ./src/problem
import ./src/region { Cell, Region, all_fit_in, any_holds, is_within, key_on, times_in, with_key }
import ./src/run_set { covers, length_of, size_is_count }
import ./src/selection {
  are_known, is_allowed, is_region_of, region_of, region_outlasts_new_keys, selected_keys,
  selected_keys_are_exact,
}
import ./src/sequence { has_no_repeats }
import ./src/slice { TableSlice }
import ./src/summary { summarize }

pub type Block = block.Block
pub type Counts = counts.Counts
pub type Exemption = exemptions.Exemption
pub type Limit = pick.Limit
pub type Overview = overview.Overview
pub type Problem = problem.Problem
pub type ListKey = problem.ListKey
pub type KeyCount = problem.KeyCount
pub type Selection = selection.Selection
pub type Condition = selection.Condition
pub type ConditionKind = selection.ConditionKind

// Values and exemptions refer to keys by id, and stay where they are when a key is retired.
pub type Table<V: Owned> { lists: List<KeyList>, values: Map<Cell, V>, exempted: Exemptions }
  claim @lists.size > 0 and have_different_names(@lists)
  claim every cell, _ in @values { are_ids_in(@lists, cell) }
  // An exemption's region is just what its selection says, of today's keys and of later ones.
  claim every each in @exempted.all { is_region_of(each.region, each.exemption.selection, @lists) }
  // A call that's refused changes nothing.
  claim every pub method {
    if fails { identical(self, old self) }
  }
  // No call changes or loses a value that's set aside.
  claim every pub method { @keeps_set_aside_of(old self) }
  // No call drops or reorders a list or its keys.
  claim every pub method { are_extended(@lists, old @lists) }
  // Keys, values and exemptions are each changed only by their own calls.
  claim every pub method except [add_keys, retire, restore] { identical(@lists, old @lists) }
  claim every pub method except [put, remove] { @has_same_values_as(old self) }
  claim every pub method except [exempt, lift_exemptions] { identical(@exempted, old @exempted) }

// A combination that's exempt isn't `filled`, even if it has a value.
pub type Status = filled | missing | exempt

pub data Entry<V: Owned> { combination: List<Text>, value: V }

// Selects every combination.
pub fn everything() -> Selection { Selection {} }

// Selects the combinations that have one of these keys.
pub fn only(list: Str, keys: [Text]) -> Selection { everything().only(list, keys) }

// Selects the combinations that have none of these keys.
pub fn except(list: Str, keys: [Text]) -> Selection { everything().except(list, keys) }

// Makes a table whose lists have these names, and no keys yet.
pub fn Table.new(list_names: [Text]) -> Table<V> fails Problem {
  claim succeeds
    == (list_names.size > 0 and every j in 0..list_names.size {
      every i in 0..j { list_names[i] != list_names[j] }
    })

  claim if succeeds {
    result.list_names() == list_names
      and result.values.size == 0
      and result.exempted.all.size == 0
      and every list in result.lists { list.all_keys().size == 0 }
  }

  if list_names.is_empty() { fail :no_lists }

  var seen = Set<Text>()
  for name in list_names {
    if not seen.add(name) { fail :repeated_list(name) }
  }

  Table {
    lists: list_names.map(name => KeyList.new(name)),
    values: Map(),
    exempted: Exemptions(list_names.size),
  }
}

pub fn Table.list_names(self) -> List<Text> { @lists.map(list => list.name) }

// Adds keys to the end of a list. A key that's already in use is left as it is, and a retired one
// is refused.
pub fn Table.add_keys(edit self, list: Str, keys: [Text]) fails Problem {
  claim @keeps_all_of(old self)
  claim succeeds
    == (@has_list(list) and every key in keys { not (old self).has_retired(list, key) })
  claim if succeeds {
    every key in keys { @uses_key(list, key) }
  }

  claim @keeps_other_keys_of(old self, list, keys)

  // A new key is owed its values at once, apart from those that were already exempted.
  claim every combination: List<Text> {
    if @uses(combination) and not (old self).uses(combination) {
      @is_missing(combination) == not (old self).is_exempt(combination)
    }
  }

  axis = axis_of(@lists, list)
  @lists[axis].add(keys)
  prove every each in @exempted.all {
    is_region_of(each.region, each.exemption.selection, @lists)
  } by {
    region_outlasts_new_keys(each.region, each.exemption.selection, @lists, old @lists)
  }
}

// Takes a key out of use, and sets its values aside. They can't be read by `get` or changed until
// it's restored.
pub fn Table.retire(edit self, list: Str, key: Str) fails Problem {
  claim @keeps_all_of(old self)
  claim succeeds == (old self).has_key(list, key)
  claim succeeds == @has_retired(list, key)
  claim @keeps_other_keys_of(old self, list, [key])
  claim if succeeds {
    every combination: List<Text> {
      @uses(combination)
        == ((old self).uses(combination) and not @is_key_of(combination, list, key))
    }
  }

  axis = axis_of(@lists, list)
  @lists[axis].set_state(key, :retired)
}

// Puts a key back in use, in its old place and with its values.
pub fn Table.restore(edit self, list: Str, key: Str) fails Problem {
  claim @keeps_all_of(old self)
  claim succeeds == (old self).has_key(list, key)
  claim succeeds == @uses_key(list, key)
  claim @keeps_other_keys_of(old self, list, [key])

  axis = axis_of(@lists, list)
  @lists[axis].set_state(key, :in_use)
}

// Returns a list's keys that are in use, in the order that they were added.
pub fn Table.keys(self, list: Str) -> List<Text> fails Problem {
  claim succeeds == @has_list(list)
  claim if succeeds {
    every key: Text { result.has(key) == @uses_key(list, key) }
  }

  claim if succeeds { result == @keys_in(Selection {}, list) }

  @lists[axis_of(@lists, list)].keys_that_are(:in_use)
}

pub fn Table.retired_keys(self, list: Str) -> List<Text> fails Problem {
  claim succeeds == @has_list(list)
  claim if succeeds {
    every key: Text { result.has(key) == @has_retired(list, key) }
  }

  @lists[axis_of(@lists, list)].keys_that_are(:retired)
}

// Stores a value, and returns the one that it replaces.
pub fn Table.put(edit self, combination: [Text], take value: V) -> ignorable V? fails Problem {
  claim succeeds == (old self).uses(combination)
  claim if succeeds {
    @keeps(combination, old value) and identical(result, (old self).get(combination))
  }

  claim @keeps_others_of(old self, combination)

  @values.put(@cell_of(combination), value)
}

// Takes a value out, and returns it.
pub fn Table.remove(edit self, combination: [Text]) -> ignorable V? fails Problem {
  claim succeeds == (old self).uses(combination)
  claim if succeeds {
    not @has_value(combination) and every value: V { not @keeps(combination, value) }
  }

  claim if succeeds { identical(result, (old self).get(combination)) }

  claim @keeps_others_of(old self, combination)

  @values.swap_remove(@cell_of(combination))
}

// Returns none if the combination has no value, has a retired key, or isn't in the table.
pub fn Table.get(self, combination: [Text]) -> read V? {
  claim every value: V {
    identical(result, some(value)) == (@uses(combination) and @keeps(combination, value))
  }

  claim (result is not none) == (@uses(combination) and @has_value(combination))

  cell = @cell_of(combination) catch _ { return none }
  @values.get(cell)
}

// Returns a copy of each value whose keys are all in use, in no particular order.
pub fn Table.entries<V: Owned + Copy>(self) -> List<Entry<V>> {
  claim @has_entries(result, in_use: true)

  @entries_where(in_use: true)
}

// Returns a copy of each value that has a retired key, in no particular order.
pub fn Table.set_aside<V: Owned + Copy>(self) -> List<Entry<V>> {
  claim @has_entries(result, in_use: false)

  @entries_where(in_use: false)
}

// Stops expecting values for the selected combinations. Exemptions may overlap, and may share a
// reason.
pub fn Table.exempt(edit self, reason: Str, take selected: Selection) fails Problem {
  claim succeeds == @knows(old selected)
  claim if succeeds {
    @exemption_list()
      == (old self).exemption_list() + [Exemption { reason, selection: old selected }]
  }

  claim if succeeds {
    every combination: List<Text> {
      @is_exempt(combination)
        == ((old self).is_exempt(combination) or @selects(old selected, combination))
    }
  }

  region = region_of(selected, @lists)
  @exempted.add(Exemption { reason, selection: selected }, region)
}

// Removes the exemptions that have this reason, and returns how many there were.
pub fn Table.lift_exemptions(edit self, reason: Str) -> ignorable Int {
  spec before = (old self).exemption_list()
  claim result == before.count(each => each.reason == reason)
  claim @exemption_list() == before.filter(each => each.reason != reason)
  claim every combination: List<Text> {
    @is_exempt(combination) == any each in before {
      each.reason != reason and @selects(each.selection, combination)
    }
  }

  @exempted.lift(reason)
}

// Returns the exemptions, in the order that they were made.
pub fn Table.exemptions(self) -> List<Exemption> {
  claim result == @exemption_list()

  @exempted.all.map(each => each.exemption)
}

pub fn Table.status(self, combination: [Text]) -> Status fails Problem {
  claim succeeds == @uses(combination)
  claim if succeeds { (result == :missing) == @is_missing(combination) }
  claim if succeeds { (result == :filled) == @is_filled(combination) }
  claim if succeeds { (result == :exempt) == @is_exempt(combination) }

  cell = @cell_of(combination)
  proof cell_has_same_status(self, cell, combination)
  if @exempted.cover(cell) { return :exempt }
  if @values.has(cell) { :filled } else { :missing }
}

// Counts the selected combinations whose keys are all in use.
pub fn Table.counts(self, selected: Selection = Selection {}) -> Counts fails Problem {
  claim succeeds == @can_answer(selected)
  claim if succeeds { @has_counts(@combinations(selected), result) }

  slice = TableSlice(@lists, selected)
  grid = @grid_of(slice)
  found = count(grid)
  proof counts_in_keys(self, selected, slice, grid, grid.cells(), found)
  found
}

// Breaks the counts down by one list. It has each of that list's selected keys that's in use, in
// order, and is far faster than calling `counts` for each.
pub fn Table.counts_by(self, list: Str, selected: Selection = Selection {}) -> Map<Text, Counts>
    fails Problem {
  claim succeeds == (@has_list(list) and @can_answer(selected))
  claim if succeeds { result.keys() == @keys_in(selected, list) }
  claim if succeeds {
    every key, found in result {
      @has_counts(@combinations(selected).filter(each => @is_key_of(each, list, key)), found)
    }
  }

  axis = axis_of(@lists, list)
  slice = TableSlice(@lists, selected)
  grid = @grid_of(slice)
  counted = count_by(grid, axis)
  spec keys = selected_keys(selected, @lists)[axis]
  proof selected_keys_are_exact(selected, @lists, axis)

  var by_key = Map<Text, Counts>()
  for at, key_counts in counted {
    invariant by_key.size == at and every done in 0..at {
      by_key.key_at(done) == keys[done] and by_key.value_at(done) == counted[done]
    }

    prove not by_key.has(keys[at])
    by_key[@lists[axis].key_at(slice.ids(axis)[at])] = key_counts
  }

  prove every at, key in keys {
    @has_counts(@combinations(selected).filter(each => @is_key_of(each, list, key)), counted[at])
  } by {
    key_counts_in_keys(self, selected, slice, grid, list, axis, at, key, counted[at])
  }

  by_key
}

// Summarizes the selected combinations that are missing, largest block first. Each of them is in
// exactly one block, and the blocks have nothing else.
pub fn Table.gaps(self, selected: Selection = Selection {}) -> List<Block> fails Problem {
  claim succeeds == @can_answer(selected)
  claim if succeeds {
    every combination: List<Text> {
      result.count(found => found.holds(combination))
        == Int(@selects(selected, combination) and @is_missing(combination))
    }
  }

  // A block is never empty, and its size is the number of combinations that it has.
  claim if succeeds {
    every found in result {
      found.size > 0
        and found.size == @combinations(selected).count(combination => found.holds(combination))
    }
  }

  // The sizes add up to the number that `counts` calls missing.
  claim if succeeds {
    result.sum(found => found.size)
      == @combinations(selected).count(combination => @is_missing(combination))
  }

  claim if succeeds {
    every j in 0..result.size {
      every i in 0..j { result[i].size >= result[j].size }
    }
  }

  claim if succeeds {
    every found in result { @has_keys_of(found) }
  }

  query = @query(selected)
  spec asked = query
  Query { lists, grid, .. } = take query
  regions = summarize(grid)
  spec summary = regions
  blocks = blocks_of(lists, regions)

  proof blocks_in_keys(self, selected, asked, summary, blocks)
  proof summary_is_exact(self, selected, blocks)
  blocks
}

// Returns at most `limit` large blocks of the selected combinations that are missing, largest
// first, and counts the gaps that they leave out.
pub fn Table.overview(self, limit: Limit, selected: Selection = Selection {}) -> Overview
    fails Problem {
  claim succeeds == @can_answer(selected)

  // The blocks have only gaps, and none twice.
  claim if succeeds {
    every combination: List<Text> {
      result.blocks.count(found => found.holds(combination))
        <= Int(@selects(selected, combination) and @is_missing(combination))
    }
  }

  claim if succeeds {
    every found in result.blocks {
      @has_keys_of(found)
        and found.size > 0
        and found.size == @combinations(selected).count(combination => found.holds(combination))
    }
  }

  // No gap is lost.
  claim if succeeds {
    result.left_out
        == @combinations(selected).count(each => @is_left_out(selected, result.blocks, each))
      and result.blocks.sum(found => found.size) + result.left_out
        == @combinations(selected).count(combination => @is_missing(combination))
  }

  claim if succeeds {
    result.list_names() == @lists.map(list => list.name) and every axis in 0..@lists.size {
      result.key_count_on(axis) == @keys_left_out(selected, result.blocks, axis)
    }
  }

  claim if succeeds {
    result.blocks.size == limit or (result.blocks.size < limit and result.left_out == 0)
  }

  claim if succeeds {
    every j in 0..result.blocks.size {
      every i in 0..j { result.blocks[i].size >= result.blocks[j].size }
    }
  }

  // Nothing large is left out.
  claim if succeeds {
    every found in result.blocks { @leaves_no_row_over(selected, result.blocks, found.size) }
  }

  query = @query(selected)
  spec asked = query
  Query { lists, grid, .. } = take query
  picked = pick_blocks(grid, limit)
  blocks = blocks_in_order(lists, picked.regions)
  counted = count(grid)
  left_out = counted.missing - blocks.sum(found => found.size)
  key_counts = picked.keys_left_out.map(left => left.size())

  proof counts_in_keys(self, selected, asked.slice, grid, grid.cells(), counted)
  proof blocks_in_keys(self, selected, asked, picked.regions, blocks)
  proof left_out_adds_up(self, selected, blocks)
  proof left_out_in_keys(self, selected, asked, picked, blocks)
  overview_of(blocks, left_out, @list_names(), key_counts)
}

fn Table.entries_where<V: Owned + Copy>(self, in_use: Bool) -> List<Entry<V>> {
  claim @has_entries(result, in_use)

  var entries = List<Entry<V>>()
  for at in 0..@values.size {
    invariant every entry in entries {
      @keeps(entry.combination, entry.value) and @uses(entry.combination) == in_use
    }

    invariant every done in 0..at {
      every combination: List<Text> {
        if @is_cell_of(@values.key_at(done), combination) and @uses(combination) == in_use {
          any entry in entries { entry.combination == combination }
        }
      }
    }

    cell = @values.key_at(at)
    if @is_in_use(cell) == in_use {
      entries.push(Entry { combination: @combination_of(cell), value: @values.value_at(at) })
    }
  }

  entries
}

fn Table.is_in_use(self, cell: [Size]) -> Bool {
  claim every combination: List<Text> {
    if @is_cell_of(cell, combination) { result == @uses(combination) }
  }

  every axis, list in @lists { list.is_in_use(cell[axis]) }
}

fn Table.cell_of(self, combination: [Text]) -> Cell fails Problem {
  claim succeeds == @uses(combination)
  claim if succeeds {
    every other: Cell { @is_cell_of(other, combination) == (other == result) }
  }

  if combination.size != @lists.size {
    fail :wrong_key_count(KeyCount { expected: @lists.size, given: combination.size })
  }

  var cell = Cell()
  for axis, list in @lists {
    invariant cell.size == axis

    cell.push(list.id_in_use(combination[axis]))
  }

  cell
}

fn Table.combination_of(self, cell: [Size]) -> List<Text> {
  claim if are_ids_in(@lists, cell) { @is_cell_of(cell, result) }

  List.filled_by(cell.size, axis => copy @lists[axis].key_at(cell[axis]))
}
