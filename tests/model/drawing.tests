// Draws models, selections and changes at random, and makes the tables that match them.

import gaps { Condition, Selection, Table }
import random
import ./model { Model, ModelKey, model_of }

// These two may pick retired keys.
fn some_combination(model: Model, edit rng: random.Rng) -> List<Text>? {
  if model.lists.any(keys => keys.is_empty()) { return none }
  model.lists.map(keys => keys[rng.below(keys.size)].name)
}

pub fn some_selection(model: Model, edit rng: random.Rng, conditions: Int) -> Selection {
  var selected = Selection {}
  for _ in 0..conditions {
    list = rng.below(model.lists.size)
    keys = model.lists[list].filter(_ => rng.below(2) == 0).map(key => key.name)
    kind: gaps.ConditionKind = if rng.below(2) == 0 { :only } else { :except }
    selected.conditions.push(Condition { list: "{list}", kind, keys })
  }

  selected
}

pub type Step = add_key | retire | restore | put | put_many | remove | exempt | lift

pub fn take_step(edit real: Table<Int>, edit model: Model, edit rng: random.Rng, step: Step) {
  list = rng.below(model.lists.size)
  reason = "reason {rng.below(3)}"
  match step {
    :add_key => {
      name = "key {model.lists[list].size}"
      real.add_keys("{list}", [name])
      model.lists[list].push(ModelKey { name, is_retired: false })
    }
    :retire | :restore => {
      if model.lists[list].is_empty() { return }
      at = rng.below(model.lists[list].size)
      edit key = model.lists[list][at]
      key.is_retired = step == :retire
      if key.is_retired {
        real.retire("{list}", key.name)
      } else {
        real.restore("{list}", key.name)
      }
    }
    :put | :remove => {
      combination = some_combination(model, edit rng) else return
      value = rng.below(1000)
      if not model.is_in_use(combination) {
        expect real.put(combination, value) fails :retired_key(_)
        expect real.remove(combination) fails :retired_key(_)
      } else if step == :put {
        expect real.put(combination, value) == model.values.put(combination, value)
      } else {
        expect real.remove(combination) == model.values.swap_remove(combination)
      }
    }
    :put_many => for combination in model.combinations(some_selection(model, edit rng, 2)) {
      value = rng.below(1000)
      expect real.put(combination, value) == model.values.put(combination, value)
    }
    :exempt => {
      selected = some_selection(model, edit rng, 1 + rng.below(4))
      real.exempt(reason, selected)
      model.exemptions.push((reason, selected))
    }
    :lift => {
      expect real.lift_exemptions(reason) == model.exemptions.count(each => each.0 == reason)
      model.exemptions.retain(each => each.0 != reason)
    }
  }
}

// A table with the same contents, whose values and exemptions arrived in another order.
pub fn shuffled(model: Model, edit rng: random.Rng) -> Table<Int> {
  var made = Table<Int>.new(List.filled_by(model.lists.size, list => "{list}"))
  for list, keys in model.lists { made.add_keys("{list}", keys.map(key => key.name)) }

  var values = model.values.entry_list(), exemptions = copy model.exemptions
  rng.shuffle(edit values)
  rng.shuffle(edit exemptions)
  for entry in values { made.put(entry.key, entry.value) }
  for (reason, selected) in exemptions { made.exempt(reason, selected) }
  for list in 0..model.lists.size {
    for key in model.retired_keys(list) { made.retire("{list}", key) }
  }

  made
}

// About a third of each list's keys are behind, and there are a few strays.
pub fn late_model(edit rng: random.Rng, sizes: [Int]) -> Model {
  var model = model_of(sizes)
  late = model.lists.map(keys => keys.map(key => key.name).filter(_ => rng.below(3) == 0))

  // Late keys may have the same gaps, except where they cross others, so their blocks can be
  // joined.
  var is_gap_at = Map<(Int, Int, List<Text>), Bool>()
  patterns = 2 + rng.below(3)
  for combination in model.combinations(Selection {}) {
    var is_gap = rng.below(50) == 0
    for list, key in combination {
      at = late[list].find(key) else continue
      place = (list, at % patterns, combination[..list] + combination[list + 1..])
      is_gap = is_gap != is_gap_at.get_or_insert(place, rng.below(2) == 0)
    }

    if not is_gap { model.values.put(combination, 1) }
  }

  model
}

// Each key of the shape's later lists has its own exemption, which leaves it a span or a scattering
// of the first's keys. That's too many to go through for each key, so a query takes another way.
pub fn crowded_model(edit rng: random.Rng, shape: [Int]) -> Model {
  var sizes = copy shape
  rng.shuffle(edit sizes)
  var model = model_of(sizes)
  other = sizes.find(shape[0]) else panic("they were only shuffled")
  (keys, is_span) = (model.keys(other), rng.below(2) == 0)
  for owner, size in sizes {
    if owner == other or size == 1 { continue }

    for key in model.keys(owner) {
      left = if is_span {
        copy keys[rng.below(keys.size)..].first_items(1 + rng.below(20))
      } else {
        keys.filter(_ => rng.below(keys.size) < 3)
      }

      model.exemptions.push(("own", Selection {}.only("{owner}", [key]).except("{other}", left)))
    }
  }

  for _ in 0..rng.below(3) {
    model.exemptions.push(("other", some_selection(model, edit rng, 3)))
  }

  for _ in 0..rng.below(300) {
    if some_combination(model, edit rng) is some(combination) { model.values.put(combination, 1) }
  }

  model
}
