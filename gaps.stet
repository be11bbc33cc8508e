// A map that expects a value for every required combination of several growing lists of keys, and
// that counts and describes the missing ones without listing them all.
//
// A combination has one key from each list, in the order that the lists were declared. A call that
// fails changes nothing.

pub module

import ./src/key_list { KeyList }
import ./src/problem

pub type Problem = problem.Problem
pub type ListKey = problem.ListKey
pub type KeyCount = problem.KeyCount

// A combination's key ids.
type Cell = List<Int>

pub type Table<V: Owned> { lists: List<KeyList>, values: Map<Cell, V> }

pub data Entry<V: Owned> { combination: List<Text>, value: V }

// Makes a table whose lists have these names, and no keys yet.
pub fn Table.new(list_names: [Text]) -> Table<V> fails Problem {
  if list_names.is_empty() { fail :no_lists }

  var seen = Set<Text>()
  for name in list_names {
    if not seen.add(name) { fail :repeated_list(name) }
  }

  Table { lists: list_names.map(name => KeyList.new(name)), values: Map() }
}

pub fn Table.list_names(self) -> List<Text> { @lists.map(list => list.name) }

// Adds keys to the end of a list. A key that the list already has is left as it is.
pub fn Table.add_keys(edit self, list: Str, keys: [Text]) fails Problem {
  axis = @axis_of(list)
  for key in keys { @lists[axis].add(key) }
}

// Returns a list's keys, in the order that they were added.
pub fn Table.keys(self, list: Str) -> List<Text> fails Problem { @lists[@axis_of(list)].names() }

// Stores a value, and returns the one that it replaces.
pub fn Table.put(edit self, combination: [Text], take value: V) -> ignorable V? fails Problem {
  @values.put(@cell_of(combination), value)
}

// Takes a value out, and returns it.
pub fn Table.remove(edit self, combination: [Text]) -> ignorable V? fails Problem {
  @values.swap_remove(@cell_of(combination))
}

// Returns none if the combination has no value, or isn't in the table.
pub fn Table.get(self, combination: [Text]) -> read V? {
  cell = @cell_of(combination) catch _ { return none }
  @values.get(cell)
}

// Returns a copy of each value with its combination, in no particular order.
pub fn Table.entries<V: Owned + Copy>(self) -> List<Entry<V>> {
  @values.map((cell, value) => Entry { combination: @combination_of(cell), value })
}

fn Table.axis_of(self, list: Str) -> Int fails Problem {
  @lists.find_where(each => each.name == list) else fail :unknown_list(list)
}

fn Table.cell_of(self, combination: [Text]) -> Cell fails Problem {
  if combination.size != @lists.size {
    fail :wrong_key_count(KeyCount { expected: @lists.size, given: combination.size })
  }

  var cell = Cell()
  for axis, list in @lists { cell.push(list.id_of(combination[axis])) }
  cell
}

fn Table.combination_of(self, cell: [Int]) -> List<Text> {
  List.filled_by(cell.size, axis => copy @lists[axis].key_at(cell[axis]))
}
