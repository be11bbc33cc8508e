// One of a table's lists of keys. A key's id is its position in the list. A retired key keeps its
// position, so an id never changes, and is never given to another key.

import ./problem { ListKey, Problem }
import ./sequence { has_no_repeats }

pub type KeyState = in_use | retired

pub type KeyList { pub readonly name: Text, keys: Map<Text, KeyState> }

pub fn KeyList.new(name: Str) -> KeyList { KeyList { name, keys: Map() } }

pub fn KeyList.add(edit self, keys: [Text]) fails Problem {
  claim @extends(old self)
  claim every key: Text {
    @uses(key) == ((old self).uses(key) or (succeeds and keys.has(key)))
  }

  claim every key: Text { @has_retired(key) == (old self).has_retired(key) }
  claim if fails { identical(self, old self) }

  // Whether a retired key's old values come back is for the caller to say, by restoring it.
  if keys.first_where(key => @keys.get(key) == :retired) is some(key) {
    fail :retired_key(ListKey { list: @name, key })
  }

  for key in keys {
    invariant @extends(old self)

    @keys[key] = :in_use
  }
}

pub fn KeyList.set_state(edit self, key: Str, state: KeyState) fails Problem {
  claim @extends(old self) and @keys.size == old @keys.size
  claim succeeds == (old @keys).has(key)
  claim if succeeds { @keys.get(key) == state } else { identical(self, old self) }
  claim every other: Text { other == key or @keys.get(other) == (old @keys).get(other) }

  @keys.value_at(@id_of(key)) = state
}

pub fn KeyList.id_of(self, key: Str) -> Size fails Problem {
  claim if succeeds {
    every id: Size { @is_id_of(id, key) == (id == result) }
  }

  @keys.position(key) else fail :unknown_key(ListKey { list: @name, key })
}

pub fn KeyList.id_in_use(self, key: Str) -> Size fails Problem {
  claim succeeds == @uses(key)
  claim if succeeds {
    every id: Size { @is_id_of(id, key) == (id == result) }
  }

  id = @id_of(key)
  if not @is_in_use(id) { fail :retired_key(ListKey { list: @name, key }) }
  id
}

pub fn KeyList.id_count(self) -> Size { @keys.size }

pub fn KeyList.in_use_count(self) -> Int { @keys.count((_, state) => state == :in_use) }

pub fn KeyList.is_in_use(self, id: Size) -> Bool { @keys.value_at(id) == :in_use }

pub fn KeyList.key_at(self, id: Size) -> Str { @keys.key_at(id) }

pub fn KeyList.keys_at(self, ids: [Size]) -> Set<Text> {
  proved require has_no_repeats(ids)

  claim @are_keys_of(result, ids)

  var keys = Set<Text>()
  for id in ids {
    key = @key_at(id)
    prove @keys.position(key) == id
    keys.add(key)
  }

  keys
}

pub fn KeyList.keys_that_are(self, wanted: KeyState) -> List<Text> {
  claim every key: Text { result.has(key) == (@keys.get(key) == wanted) }
  claim result == @all_keys().filter(key => @keys.get(key) == wanted)

  @keys.filter_map((key, state) => if state == wanted { copy key } else { none })
}

pub fn axis_of(lists: [KeyList], name: Str) -> Size fails Problem {
  lists.find_where(list => list.name == name) else fail :unknown_list(name)
}

// The definitions below are for claims.

pub spec fn KeyList.uses(self, key: Str) -> Bool { @keys.get(key) == :in_use }

pub spec fn KeyList.has_retired(self, key: Str) -> Bool { @keys.get(key) == :retired }

// The keys in the order that they were added, retired or not.
pub spec fn KeyList.all_keys(self) -> [Text] {
  claim result.size == @keys.size and every id, key in result { @keys.key_at(id) == key }

  @keys.entry_list().map(entry => entry.key)
}

pub spec fn KeyList.has_key(self, key: Str) -> Bool { @keys.has(key) }

pub spec fn KeyList.is_id_of(self, id: Size, key: Str) -> Bool {
  id < @keys.size and @keys.key_at(id) == key
}

// Whether this is a later version of a list, in which each key has kept its id.
pub spec fn KeyList.extends(self, earlier: KeyList) -> Bool {
  @name == earlier.name
    and @keys.size >= earlier.keys.size
    and every id in 0..earlier.keys.size { @keys.key_at(id) == earlier.keys.key_at(id) }
}

pub spec fn KeyList.are_keys_of(self, keys: Set<Text>, ids: [Size]) -> Bool {
  keys.size == ids.size and every at, id in ids { @is_id_of(id, keys.key_at(at)) }
}

pub spec fn have_different_names(lists: [KeyList]) -> Bool {
  every j in 0..lists.size {
    every i in 0..j { lists[i].name != lists[j].name }
  }
}

pub spec fn are_extended(lists: [KeyList], earlier: [KeyList]) -> Bool {
  lists.size == earlier.size and every axis, list in lists { list.extends(earlier[axis]) }
}

// Whether a cell has the id of a key of each list.
pub spec fn are_ids_in(lists: [KeyList], cell: [Size]) -> Bool {
  cell.size == lists.size and every axis, list in lists { cell[axis] < list.keys.size }
}
