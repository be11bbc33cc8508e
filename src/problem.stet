// The reasons why a table refuses a call.

import ./wording { quote }

pub data ListKey { list: Text, key: Text }

pub type Problem =
  | no_lists
  | repeated_list(Text)
  | unknown_list(Text)
  | unknown_key(ListKey)
  | retired_key(ListKey)
  | wrong_key_count(KeyCount)
  | too_many_combinations

pub data KeyCount { expected: Size, given: Size }

pub Problem is Shown {
  fn text(self) -> Text {
    match self {
      :no_lists => "a table needs at least one list"
      :repeated_list(list) => "two lists are named {quote(list)}"
      :unknown_list(list) => "there is no list named {quote(list)}"
      :unknown_key(named) => "the list {quote(named.list)} has no key {quote(named.key)}"
      :retired_key(named) => "the key {quote(named.key)} of the list {quote(named.list)} is retired"
      :wrong_key_count(count) =>
        "a combination needs {count.expected.with_noun("key", "keys")}, but got {count.given}"
      :too_many_combinations => "the slice has more than 2^63 - 1 combinations, so ask about less"
    }
  }
}
