// Laws about several calls. This file is only here for its proofs, and users can't import it.

import ./gaps {
  Block, Entry, Limit, Selection, Table, combinations_are_exact, everything, except, only,
}

pub type Change =
  | add_keys(Text, List<Text>)
  | retire(Text, Text)
  | restore(Text, Text)
  | put(List<Text>, Int)
  | remove(List<Text>)
  | exempt(Text, Selection)
  | lift_exemptions(Text)

// What each way of making a selection selects.
pub proof fn selections_mean_what_they_say(
  values: Table<Int>,
  wider: Selection,
  list: Str,
  keys: [Text],
  combination: [Text],
) {
  require values.has_list(list) and values.uses(combination)

  spec is_named = any key in keys { values.is_key_of(combination, list, key) }
  spec is_in_wider = values.selects(wider, combination)
  claim values.selects(everything(), combination)
  claim values.selects(only(list, keys), combination) == is_named
  claim values.selects(except(list, keys), combination) == not is_named
  claim values.selects(wider.only(list, keys), combination) == (is_in_wider and is_named)
  claim values.selects(wider.except(list, keys), combination) == (is_in_wider and not is_named)
}

// A block has just the combinations that take one of its `keys` from each list.
pub proof fn block_is_its_keys(values: Table<Int>, found: Block, combination: [Text]) {
  require values.has_keys_of(found) and values.uses(combination)
  require every list in values.list_names() { found.keys(list) returns _ }
  claim found.holds(combination)
    == every axis, list in values.list_names() { found.keys(list).has(combination[axis]) }
}

// A block's `selection` is accepted, and selects the block and nothing else. That holds in any
// table that has its keys, so it still holds once more are added.
pub proof fn block_is_its_selection(values: Table<Int>, found: Block, combination: [Text]) {
  require values.has_keys_of(found) and values.uses(combination)
  claim if found.selection() returns selected {
    values.knows(selected) and values.selects(selected, combination) == found.holds(combination)
  }
}

// The counts and the summary never disagree about how much is missing, or whether anything is.
pub proof fn counts_agree_with_gaps(values: Table<Int>, selected: Selection) {
  claim if values.counts(selected) returns counted and values.gaps(selected) returns blocks {
    counted.missing == blocks.sum(found => found.size)
      and counted.is_complete() == blocks.is_empty()
  }
}

// An overview accounts for every gap that `counts` finds.
pub proof fn counts_agree_with_overview(values: Table<Int>, limit: Limit, selected: Selection) {
  claim if values.counts(selected) returns counted
      and values.overview(limit, selected) returns found {
    counted.missing == found.blocks.sum(block => block.size) + found.left_out
  }
}

pub proof fn totals_are_exact(values: Table<Int>, selected: Selection) {
  spec all = values.combinations(selected)
  claim if values.counts(selected) returns counted {
    counted.total() == all.size
      and counted.required() == all.count(each => not values.is_exempt(each))
  }
}

// Nobody is told that a slice is complete while it lacks a value.
pub proof fn complete_means_no_gap(
  values: Table<Int>,
  selected: Selection,
  combination: List<Text>,
) {
  require values.uses(combination) and values.selects(selected, combination)
  claim if values.counts(selected) returns counted and counted.is_complete() {
    values.has_value(combination) or values.is_exempt(combination)
  }

  combinations_are_exact(values, selected, combination)
}

// Writing off a block closes its gaps, and no others.
pub fn write_off(edit values: Table<Int>, selected: Selection, at: Size) {
  claim succeeds == (old values).can_answer(selected)
  claim if succeeds and (old values).gaps(selected).get(at) is some(found) {
    every combination: List<Text> {
      values.is_missing(combination)
        == ((old values).is_missing(combination) and not found.holds(combination))
    }
  }

  blocks = values.gaps(selected)
  if blocks.get(at) is some(found) { values.exempt("written off", found.selection()) }
}

// Retiring a key and restoring it leaves every value readable as it was.
pub fn retire_and_restore(edit values: Table<Int>, list: Str, key: Str) {
  claim succeeds == (old values).has_key(list, key)
  claim every combination: List<Text> {
    if (old values).get(combination) is some(value) { values.get(combination) == value }
  }

  // No gap appears or goes away, and so no exemption is lost.
  claim if (old values).uses_key(list, key) {
    every combination: List<Text> {
      values.is_missing(combination) == (old values).is_missing(combination)
    }
  }

  values.retire(list, key)
  values.restore(list, key)
}

// A value that `entries` no longer has after a retirement is among those that are `set_aside`.
pub fn retire_and_look(edit values: Table<Int>, list: Str, key: Str) -> List<Entry<Int>> {
  claim if succeeds {
    every combination: List<Text> {
      if (old values).get(combination) is some(value) {
        any entry in result { entry.combination == combination and entry.value == value }
      }
    }
  }

  values.retire(list, key)
  values.entries() + values.set_aside()
}

// Whatever is done while a value is set aside, `get` returns it once its keys are all in use again.
pub fn change_until_restored(edit values: Table<Int>, combination: [Text], changes: [Change]) {
  claim every value: Int {
    if (old values).keeps(combination, value)
        and not (old values).uses(combination)
        and values.uses(combination) {
      values.get(combination) == value
    }
  }

  for change in changes {
    invariant every value: Int {
      if (old values).keeps(combination, value) { values.keeps(combination, value) }
    }

    if values.get(combination) is not none { return }
    apply(edit values, change) catch _ {}
  }
}

fn apply(edit values: Table<Int>, change: Change) {
  claim values.keeps_set_aside_of(old values)

  match change {
    :add_keys(list, keys) => values.add_keys(list, keys)
    :retire(list, key) => values.retire(list, key)
    :restore(list, key) => values.restore(list, key)
    :put(combination, value) => _ = values.put(combination, value)
    :remove(combination) => _ = values.remove(combination)
    :exempt(reason, selected) => values.exempt(reason, selected)
    :lift_exemptions(reason) => _ = values.lift_exemptions(reason)
  }
}
