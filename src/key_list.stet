// One of a table's lists of keys. A key's id is its position in the list. A retired key keeps its
// position, so an id never changes, and is never given to another key.

import ./problem { ListKey, Problem }

pub type KeyState = in_use | retired

pub type KeyList { pub readonly name: Text, keys: Map<Text, KeyState> }

pub fn KeyList.new(name: Str) -> KeyList { KeyList { name, keys: Map() } }

pub fn KeyList.add(edit self, keys: [Text]) fails Problem {
  // Whether a retired key's old values come back is for the caller to say, by restoring it.
  if keys.first_where(key => @keys.get(key) == :retired) is some(key) {
    fail :retired_key(ListKey { list: @name, key })
  }

  for key in keys { @keys[key] = :in_use }
}

pub fn KeyList.set_state(edit self, key: Str, state: KeyState) fails Problem {
  @keys.value_at(@id_of(key)) = state
}

pub fn KeyList.id_of(self, key: Str) -> Size fails Problem {
  @keys.position(key) else fail :unknown_key(ListKey { list: @name, key })
}

pub fn KeyList.id_in_use(self, key: Str) -> Size fails Problem {
  id = @id_of(key)
  if not @is_in_use(id) { fail :retired_key(ListKey { list: @name, key }) }
  id
}

pub fn KeyList.id_count(self) -> Size { @keys.size }

pub fn KeyList.in_use_count(self) -> Int { @keys.count((_, state) => state == :in_use) }

pub fn KeyList.is_in_use(self, id: Size) -> Bool { @keys.value_at(id) == :in_use }

pub fn KeyList.key_at(self, id: Size) -> Str { @keys.key_at(id) }

pub fn KeyList.keys_that_are(self, wanted: KeyState) -> List<Text> {
  @keys.filter_map((key, state) => if state == wanted { copy key } else { none })
}

pub fn axis_of(lists: [KeyList], name: Str) -> Size fails Problem {
  lists.find_where(list => list.name == name) else fail :unknown_list(name)
}
