// One of a table's lists of keys. A key's id is its position in the list, and never changes.

import ./problem { ListKey, Problem }

pub type KeyList { pub readonly name: Text, keys: Set<Text> }

pub fn KeyList.new(name: Str) -> KeyList { KeyList { name, keys: Set() } }

pub fn KeyList.add(edit self, key: Str) { @keys.add(key) }

pub fn KeyList.find(self, key: Str) -> Int? { @keys.position(key) }

pub fn KeyList.id_of(self, key: Str) -> Int fails Problem {
  @find(key) else fail :unknown_key(ListKey { list: @name, key })
}

pub fn KeyList.key_at(self, id: Int) -> Str { @keys.key_at(id) }

pub fn KeyList.names(self) -> List<Text> { @keys.keys() }
