// How a caller names a block of combinations, to exempt it or to ask about it.

import ./key_list { KeyList, are_extended, axis_of }
import ./problem { Problem }
import ./region { Region }
import ./run_set { Run, RunSet, covers }
import ./sequence { has_no_repeats }

// Selects the combinations that meet all of its conditions. A list that no condition names has all
// of its keys selected, including those that are added later.
pub data Selection { conditions: List<Condition> = [] }

pub data Condition { list: Text, kind: ConditionKind, keys: List<Text> }
pub type ConditionKind = only | except

// Narrows the selection to these keys of a list.
pub fn Selection.only(take self, list: Str, keys: [Text]) -> Selection {
  @conditions.push(Condition { list, kind: :only, keys })
  self
}

// Leaves out these keys of a list. The others stay selected, including those that are added later.
pub fn Selection.except(take self, list: Str, keys: [Text]) -> Selection {
  @conditions.push(Condition { list, kind: :except, keys })
  self
}

// No list can hold this many keys, so a run that ends here includes every key that's added later.
const beyond_every_id: Size = 1 << 56

// Returns the ids that a selection covers. They stay right as keys are added and retired.
pub fn region_of(selection: Selection, lists: [KeyList]) -> Region fails Problem {
  claim succeeds == are_known(selection.conditions, lists)
  claim if succeeds { is_region_of(result, selection, lists) }

  var left_out = List.filled(lists.size, List<Run>())
  for at, condition in selection.conditions {
    invariant are_left_out(left_out, selection.conditions[..at], lists)

    axis = axis_of(lists, condition.list)
    left_out[axis].extend(ruled_out(condition, lists[axis]).runs)
  }

  Region { sides: left_out.map(runs => RunSet(runs).complement(beyond_every_id)) }
}

fn ruled_out(condition: Condition, list: KeyList) -> RunSet fails Problem {
  claim succeeds == every key in condition.keys { list.has_key(key) }
  claim if succeeds {
    every id in list.id_count()..beyond_every_id { result.holds(id) == (condition.kind == :only) }
  }

  claim if succeeds {
    every id: Size {
      every key: Text {
        if list.is_id_of(id, key) { result.holds(id) == not condition.allows(key) }
      }
    }
  }

  named = RunSet.of(condition.keys.map(key => list.id_of(key)))
  match condition.kind {
    :only => named.complement(beyond_every_id)
    :except => named
  }
}

// The definitions below are for claims.

spec fn Condition.allows(self, key: Str) -> Bool { @keys.has(key) == (@kind == :only) }

// Whether a key of one list meets all the conditions on that list.
pub spec fn is_allowed(conditions: [Condition], lists: [KeyList], axis: Int, key: Str) -> Bool {
  every condition in conditions {
    if lists.find_where(list => list.name == condition.list) == axis { condition.allows(key) }
  }
}

// The keys of each list that are selected and in use, in order.
pub spec fn selected_keys(selection: Selection, lists: [KeyList]) -> [List<Text>] {
  range_list(0, lists.size).map(axis => {
    lists[axis].all_keys().filter(key => {
      lists[axis].uses(key) and is_allowed(selection.conditions, lists, axis, key)
    })
  })
}

pub proof fn selected_keys_are_exact(selection: Selection, lists: [KeyList], axis: Int) {
  require 0 <= axis < lists.size

  spec keys = selected_keys(selection, lists)[axis]
  claim has_no_repeats(keys) and keys.size <= lists[axis].id_count()
  claim every key: Text {
    keys.has(key) == (lists[axis].uses(key) and is_allowed(selection.conditions, lists, axis, key))
  }
}

pub spec fn are_allowed_ids(sides: [RunSet], conditions: [Condition], lists: [KeyList]) -> Bool {
  sides.size == lists.size and every axis, list in lists {
    every id: Size {
      every key: Text {
        if list.is_id_of(id, key) {
          sides[axis].holds(id) == is_allowed(conditions, lists, axis, key)
        }
      }
    }
  }
}

// Whether each condition names one of these lists, and only keys that it has.
pub spec fn are_known(conditions: [Condition], lists: [KeyList]) -> Bool {
  every condition in conditions {
    lists.find_where(list => list.name == condition.list) is some(axis)
      and every key in condition.keys { lists[axis].has_key(key) }
  }
}

// Whether the sides have the ids that no key has yet, on just the lists that have no `only`.
spec fn are_allowed_later(sides: [RunSet], conditions: [Condition], lists: [KeyList]) -> Bool {
  sides.size == lists.size and every axis, list in lists {
    every id in list.id_count()..beyond_every_id {
      sides[axis].holds(id) == allows_later_keys(conditions, lists, axis)
    }
  }
}

spec fn allows_later_keys(conditions: [Condition], lists: [KeyList], axis: Int) -> Bool {
  every condition in conditions {
    if lists.find_where(each => each.name == condition.list) == axis { condition.kind == :except }
  }
}

// Whether the runs have the ids that the conditions rule out, of today's keys and of later ones.
spec fn are_left_out(runs: [List<Run>], conditions: [Condition], lists: [KeyList]) -> Bool {
  runs.size == lists.size and every axis, list in lists {
    (every id: Size {
      every key: Text {
        if list.is_id_of(id, key) {
          covers(runs[axis], id) == not is_allowed(conditions, lists, axis, key)
        }
      }
    })
      and every id in list.id_count()..beyond_every_id {
        covers(runs[axis], id) == not allows_later_keys(conditions, lists, axis)
      }
  }
}

pub spec fn is_region_of(region: Region, selection: Selection, lists: [KeyList]) -> Bool {
  are_known(selection.conditions, lists)
    and are_allowed_ids(region.sides, selection.conditions, lists)
    and are_allowed_later(region.sides, selection.conditions, lists)
}

// A new key is one that no condition names, and its id was covered as a later one.
pub proof fn region_outlasts_new_keys(
  region: Region,
  selection: Selection,
  lists: [KeyList],
  earlier: [KeyList],
) {
  require is_region_of(region, selection, earlier) and are_extended(lists, earlier)
  claim is_region_of(region, selection, lists)

  conditions = selection.conditions
  prove every condition in conditions {
    lists.find_where(list => list.name == condition.list)
      == earlier.find_where(list => list.name == condition.list)
  }

  prove every axis, list in lists {
    every id: Size {
      every key: Text {
        if list.is_id_of(id, key) {
          region.sides[axis].holds(id) == is_allowed(conditions, lists, axis, key)
        }
      }
    }
  } by {
    if list.is_id_of(id, key) and id >= earlier[axis].id_count() {
      new_key_is_later(conditions, earlier, list, axis, id, key)
    }
  }
}

proof fn new_key_is_later(
  conditions: [Condition],
  earlier: [KeyList],
  list: KeyList,
  axis: Int,
  id: Size,
  key: Str,
) {
  require are_known(conditions, earlier)
    and 0 <= axis < earlier.size
    and list.extends(earlier[axis])
  require list.is_id_of(id, key) and id >= earlier[axis].id_count()
  claim is_allowed(conditions, earlier, axis, key) == allows_later_keys(conditions, earlier, axis)

  // A condition can only name a key that was already there.
  prove not earlier[axis].has_key(key)

  // So no condition on this list names the new one.
  prove every condition in conditions {
    if earlier.find_where(each => each.name == condition.list) == axis {
      not condition.keys.has(key)
    }
  }
}
