// How a caller names a block of combinations, to exempt it or to ask about it.

import ./key_list { KeyList, axis_of }
import ./problem { Problem }
import ./region { Region }
import ./run_set { RunSet }

// Selects the combinations that meet all of its conditions. A list that no condition names has all
// of its keys selected, including those that are added later.
pub data Selection { conditions: List<Condition> = [] }

pub data Condition { list: Text, kind: ConditionKind, keys: List<Text> }
pub type ConditionKind = only | except

// Narrows the selection to these keys of a list.
pub fn Selection.only(take self, list: Str, keys: [Text]) -> Selection {
  @conditions.push(Condition { list, kind: :only, keys })
  self
}

// Leaves out these keys of a list. The others stay selected, including those that are added later.
pub fn Selection.except(take self, list: Str, keys: [Text]) -> Selection {
  @conditions.push(Condition { list, kind: :except, keys })
  self
}

// No list can hold this many keys, so a run that ends here includes every key that's added later.
const beyond_every_id: Size = 1 << 56

// Returns the ids that a selection covers. They stay right as keys are added and retired.
pub fn region_of(selection: Selection, lists: [KeyList]) -> Region fails Problem {
  var sides = List.filled(lists.size, RunSet.below(beyond_every_id))
  for condition in selection.conditions {
    axis = axis_of(lists, condition.list)
    named = RunSet.of(condition.keys.map(key => lists[axis].id_of(key)))
    sides[axis] = sides[axis].without(match condition.kind {
      :only => named.complement(beyond_every_id)
      :except => named
    })
  }

  Region { sides }
}
