// A model of a table that lists every combination. It uses the package's plain data types, but
// shares no code with it, so that one slip can't be in both.

import gaps { Block, Counts, Selection, Status }

pub data ModelKey { name: Text, is_retired: Bool }

// List n is named "n".
pub data Model {
  lists: List<List<ModelKey>>,
  values: Map<List<Text>, Int> = Map(),
  exemptions: List<(Text, Selection)> = [],
}

pub fn model_of(sizes: [Int]) -> Model {
  lists = sizes.map(size => {
    List.filled_by(size, key => ModelKey { name: "key {key}", is_retired: false })
  })

  Model { lists }
}

pub fn Model.keys(self, list: Int) -> List<Text> {
  @lists[list].filter(key => not key.is_retired).map(key => key.name)
}

pub fn Model.retired_keys(self, list: Int) -> List<Text> {
  @lists[list].filter(key => key.is_retired).map(key => key.name)
}

pub fn Model.selected_keys(self, list: Int, selected: Selection) -> List<Text> {
  conditions = selected.conditions.filter(condition => condition.list == "{list}")
  @keys(list).filter(key => selects(Selection { conditions }, List.filled(@lists.size, key)))
}

pub fn Model.is_in_use(self, combination: [Text]) -> Bool {
  every list, key in combination { @keys(list).has(key) }
}

pub fn Model.combinations(self, selected: Selection) -> List<List<Text>> {
  var all: List<List<Text>> = [[]]
  for list in 0..@lists.size {
    all = all.flat_map(start => @keys(list).map(key => start + [key]))
  }

  all.filter(combination => selects(selected, combination))
}

pub fn selects(selected: Selection, combination: [Text]) -> Bool {
  selected.conditions.all(condition => {
    key = combination[condition.list.to_int() else panic("lists are named by number")]
    condition.keys.has(key) == (condition.kind == :only)
  })
}

pub fn Model.status(self, combination: List<Text>) -> Status {
  if @exemptions.any(((_, selected)) => selects(selected, combination)) { return :exempt }
  if @values.has(combination) { :filled } else { :missing }
}

pub fn Model.counts(self, selected: Selection) -> Counts {
  statuses = @combinations(selected).map(combination => @status(combination))
  Counts {
    filled: statuses.count(status => status == :filled),
    missing: statuses.count(status => status == :missing),
    exempt: statuses.count(status => status == :exempt),
  }
}

// This goes through the combinations just once, as a larger table needs.
pub fn Model.counts_by(self, list: Int, statuses: Map<List<Text>, Status>) -> Map<Text, Counts> {
  var by_key = Map.of(@keys(list), key => (key, Counts { filled: 0, missing: 0, exempt: 0 }))
  for combination, status in statuses {
    edit counts = by_key[combination[list]]
    match status {
      :filled => counts.filled += 1
      :missing => counts.missing += 1
      :exempt => counts.exempt += 1
    }
  }

  by_key
}

// A block is its keys of each of these lists. Keys of the first that lack the same block of the
// others go together.
pub fn blocks_in_order(missing: [List<Text>], lists: [Int]) -> List<List<List<Text>>> {
  if missing.is_empty() { return [] }
  if lists.is_empty() { return [[]] }

  var keys_by_rest = Map<List<List<Text>>, List<Text>>()
  for key, with_key in missing.group_by(combination => copy combination[lists[0]]) {
    for rest in blocks_in_order(with_key, lists[1..]) {
      keys_by_rest.get_or_insert(rest, []).push(key)
    }
  }

  keys_by_rest.map((rest, keys) => [keys.sorted()] + rest)
}

// With two lists, keys that have the same gaps count together as one row.
pub fn largest_row(gaps: Set<List<Text>>, lists: Int) -> Int {
  var most = 0
  for list in 0..lists {
    var by_gaps = Map<List<Text>, Int>()
    for _, row in gaps.keys().group_by(each => each[..list] + each[list + 1..]) {
      most = max(most, row.size)
      by_gaps.get_or_insert(row.map(each => copy each[list]).sorted(), 0) += row.size
    }

    if lists == 2 {
      for _, size in by_gaps { most = max(most, size) }
    }
  }

  most
}

pub fn Model.description(self, selected: Selection, block: Block, room: Size) -> Text {
  sides = List.filled_by(@lists.size, list => {
    (all, keys) = (@keys(list), block.keys("{list}"))
    others = all.filter(key => not keys.has(key))
    can_say_all = @selected_keys(list, selected) == all and keys.size > 1
    if can_say_all and others.is_empty() { return "{list}: all {keys.size}" }
    if can_say_all and 2 * others.size < keys.size {
      return "{list}: all but {written(others, all, room)}"
    }

    "{list}: {written(keys, all, room)}"
  })

  "{sides.join("; ")} ({block.size.with_commas()} missing)"
}

// Writes some of the keys that a list has in use.
fn written(keys: [Text], all: [Text], room: Size) -> Text {
  if room == 0 {
    return if keys.size == 1 { "1 key" } else { "{keys.size} keys" }
  }

  if keys.size <= room { return keys.join(", ") }

  // Each has its words, and how many keys they stand for.
  var items = List<(Text, Int)>()
  for together in all.split_where(key => not keys.has(key)) {
    if together.size >= 3 {
      items.push(("{together[0]} to {together[together.size - 1]}", together.size))
    } else {
      for key in together { items.push((key, 1)) }
    }
  }

  shown = items.first_items(room).map(((words, _)) => copy words).join(", ")
  if items.size <= room { return shown }
  "{shown} and {items[room..].sum(((_, count)) => count)} more"
}
