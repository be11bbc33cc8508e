// Compares the table with a model that lists every combination, and shares no code with it.

import gaps { Block, Condition, Counts, Selection, Status, Table }
import random

data ModelKey { name: Text, is_retired: Bool }

// List n is named "n".
type Model {
  lists: List<List<ModelKey>>,
  values: Map<List<Text>, Int> = Map(),
  exemptions: List<(Text, Selection)> = [],
}

fn Model.keys(self, list: Int) -> List<Text> {
  @lists[list].filter(key => not key.is_retired).map(key => key.name)
}

fn Model.retired_keys(self, list: Int) -> List<Text> {
  @lists[list].filter(key => key.is_retired).map(key => key.name)
}

fn Model.selected_keys(self, list: Int, selected: Selection) -> List<Text> {
  conditions = selected.conditions.filter(condition => condition.list == "{list}")
  @keys(list).filter(key => selects(Selection { conditions }, List.filled(@lists.size, key)))
}

fn Model.is_in_use(self, combination: [Text]) -> Bool {
  every list, key in combination { @keys(list).has(key) }
}

fn Model.combinations(self, selected: Selection) -> List<List<Text>> {
  var all: List<List<Text>> = [[]]
  for list in 0..@lists.size {
    all = all.flat_map(start => @keys(list).map(key => start + [key]))
  }

  all.filter(combination => selects(selected, combination))
}

fn selects(selected: Selection, combination: [Text]) -> Bool {
  selected.conditions.all(condition => {
    key = combination[condition.list.to_int() else panic("lists are named by number")]
    condition.keys.has(key) == (condition.kind == :only)
  })
}

fn Model.status(self, combination: List<Text>) -> Status {
  if @exemptions.any(((_, selected)) => selects(selected, combination)) { return :exempt }
  if @values.has(combination) { :filled } else { :missing }
}

fn Model.counts(self, selected: Selection) -> Counts {
  statuses = @combinations(selected).map(combination => @status(combination))
  Counts {
    filled: statuses.count(status => status == :filled),
    missing: statuses.count(status => status == :missing),
    exempt: statuses.count(status => status == :exempt),
  }
}

// These two may pick retired keys.
fn Model.some_combination(self, edit rng: random.Rng) -> List<Text>? {
  if @lists.any(keys => keys.is_empty()) { return none }
  @lists.map(keys => keys[rng.below(keys.size)].name)
}

fn Model.some_selection(self, edit rng: random.Rng, conditions: Int) -> Selection {
  var selected = Selection {}
  for _ in 0..conditions {
    list = rng.below(@lists.size)
    keys = @lists[list].filter(_ => rng.below(2) == 0).map(key => key.name)
    kind: gaps.ConditionKind = if rng.below(2) == 0 { :only } else { :except }
    selected.conditions.push(Condition { list: "{list}", kind, keys })
  }

  selected
}

type Step = add_key | retire | restore | put | put_many | remove | exempt | lift

fn take_step(edit real: Table<Int>, edit model: Model, edit rng: random.Rng, step: Step) {
  list = rng.below(model.lists.size)
  reason = "reason {rng.below(3)}"
  match step {
    :add_key => {
      name = "key {model.lists[list].size}"
      real.add_keys("{list}", [name])
      model.lists[list].push(ModelKey { name, is_retired: false })
    }
    :retire | :restore => {
      if model.lists[list].is_empty() { return }
      at = rng.below(model.lists[list].size)
      edit key = model.lists[list][at]
      key.is_retired = step == :retire
      if key.is_retired {
        real.retire("{list}", key.name)
      } else {
        real.restore("{list}", key.name)
      }
    }
    :put | :remove => {
      combination = model.some_combination(edit rng) else return
      value = rng.below(1000)
      if not model.is_in_use(combination) {
        expect real.put(combination, value) fails :retired_key(_)
        expect real.remove(combination) fails :retired_key(_)
      } else if step == :put {
        expect real.put(combination, value) == model.values.put(combination, value)
      } else {
        expect real.remove(combination) == model.values.swap_remove(combination)
      }
    }
    :put_many => for combination in model.combinations(model.some_selection(edit rng, 2)) {
      value = rng.below(1000)
      expect real.put(combination, value) == model.values.put(combination, value)
    }
    :exempt => {
      selected = model.some_selection(edit rng, 1 + rng.below(4))
      real.exempt(reason, selected)
      model.exemptions.push((reason, selected))
    }
    :lift => {
      expect real.lift_exemptions(reason) == model.exemptions.count(each => each.0 == reason)
      model.exemptions.retain(each => each.0 != reason)
    }
  }
}

fn expect_same_contents(real: Table<Int>, model: Model) {
  for list in 0..model.lists.size {
    expect real.keys("{list}") == model.keys(list)
    expect real.retired_keys("{list}") == model.retired_keys(list)
  }

  expect real.exemptions().map(each => (each.reason, each.selection)) == model.exemptions
  for combination in model.combinations(Selection {}) {
    expect real.get(combination) == model.values.get(combination)
    expect real.status(combination) == model.status(combination)
  }

  expect real.entries().size + real.set_aside().size == model.values.size
  expect Map.of(real.entries(), entry => (entry.combination, entry.value))
    == model.values.filter((combination, _) => model.is_in_use(combination))

  expect Map.of(real.set_aside(), entry => (entry.combination, entry.value))
    == model.values.filter((combination, _) => not model.is_in_use(combination))
}

fn expect_same_answers(real: Table<Int>, model: Model, selected: Selection) {
  blocks = real.gaps(selected)
  expect_exact_summary(real, model, selected, blocks)
  expect_few_blocks(model, selected, blocks)
  for block in blocks { expect_true_description(model, selected, block) }

  counts = real.counts(selected)
  expect counts == model.counts(selected)

  statuses = model.combinations(selected).map(combination => model.status(combination))
  expect counts.total() == statuses.size
  expect counts.required() == statuses.count(status => status != :exempt)
  expect counts.is_complete() == not statuses.has(:missing)
  for list in 0..model.lists.size {
    keys = model.selected_keys(list, selected)
    expect real.counts_by("{list}", selected).into_list()
      == keys.map(key => (key, model.counts(selected.only("{list}", [key]))))
  }
}

fn expect_exact_summary(real: Table<Int>, model: Model, selected: Selection, blocks: [Block]) {
  all = model.combinations(Selection {})
  for combination in all {
    is_gap = selects(selected, combination) and model.status(combination) == :missing
    expect blocks.count(block => block.has(combination)) == Int(is_gap)
  }

  // The largest block comes first, and among equals, the one whose first combination is earliest.
  expect blocks
    .map(block => (-block.size, all.find_where(each => block.has(each)) else -1))
    .is_sorted()

  for at, block in blocks {
    inside = model.combinations(block.selection())
    expect block.size == inside.size and inside.all(combination => block.has(combination))
    expect block.size > 0 and blocks[..at].all(earlier => earlier.size >= block.size)
    for list in 0..model.lists.size {
      expect block.keys("{list}")
        == model.keys(list).filter(key => inside.any(combination => combination[list] == key))
    }

    // Two blocks that differed in only one list could have been one.
    expect blocks[..at].all(earlier => lists_that_differ(real, earlier, block) >= 2)
  }
}

// Gaps that differ in only one list's key can share a block, whichever list that is.
fn expect_few_blocks(model: Model, selected: Selection, blocks: [Block]) {
  missing = model.combinations(selected).filter(each => model.status(each) == :missing)
  for list in 0..model.lists.size {
    rows = missing.group_by(combination => combination[..list] + combination[list + 1..])
    expect blocks.size <= rows.size
  }

  // A summary is never longer than one that goes through the lists in turn, shortest first, with
  // any one of them moved to the end.
  lists = List
    .filled_by(model.lists.size, list => Int(list))
    .sorted_by(list => model.selected_keys(list, selected).size)
  for last in lists {
    expect blocks.size <= blocks_in_order(missing, lists.filter(list => list != last) + [last]).size
  }
}

// A block is its keys of each of these lists. Keys of the first that lack the same block of the
// others go together.
fn blocks_in_order(missing: [List<Text>], lists: [Int]) -> List<List<List<Text>>> {
  if missing.is_empty() { return [] }
  if lists.is_empty() { return [[]] }

  var keys_by_rest = Map<List<List<Text>>, List<Text>>()
  for key, with_key in missing.group_by(combination => copy combination[lists[0]]) {
    for rest in blocks_in_order(with_key, lists[1..]) {
      keys_by_rest.get_or_insert(rest, []).push(key)
    }
  }

  keys_by_rest.map((rest, keys) => [keys.sorted()] + rest)
}

// Reads a description back as a person would, and expects to get the block's own keys.
fn expect_true_description(model: Model, selected: Selection, block: Block) {
  (sides, size) = block.describe(1000).cut_text(" (")
  expect size == "{block.size.with_commas()} missing)"

  parts = sides.split_text("; ").list()
  expect parts.size == model.lists.size
  for list, part in parts {
    words = part.strip_prefix("{list}: ") else panic("a side begins with its list's name")
    keys = model.keys(list)
    if words.starts_with("all ") { expect model.selected_keys(list, selected) == keys }

    named: List<Text> = words.trim_prefix("all but ").split_text(", ").map(key => copy key)
    meant = if words == "all {keys.size}" {
      keys
    } else if words.starts_with("all but ") {
      keys.filter(key => not named.has(key))
    } else {
      named
    }

    expect meant == block.keys("{list}")
  }

  expect block.describe(2) == model.description(selected, block, 2)
}

fn Model.description(self, selected: Selection, block: Block, room: Size) -> Text {
  sides = List.filled_by(@lists.size, list => {
    (all, keys) = (@keys(list), block.keys("{list}"))
    others = all.filter(key => not keys.has(key))
    can_say_all = @selected_keys(list, selected) == all and keys.size > 1
    if can_say_all and others.is_empty() { return "{list}: all {keys.size}" }
    if can_say_all and 2 * others.size < keys.size {
      return "{list}: all but {written(others, all, room)}"
    }

    "{list}: {written(keys, all, room)}"
  })

  "{sides.join("; ")} ({block.size.with_commas()} missing)"
}

// Writes some of the keys that a list has in use.
fn written(keys: [Text], all: [Text], room: Size) -> Text {
  if room == 0 {
    return if keys.size == 1 { "1 key" } else { "{keys.size} keys" }
  }

  if keys.size <= room { return keys.join(", ") }

  // Each has its words, and how many keys they stand for.
  var items = List<(Text, Int)>()
  for together in all.split_where(key => not keys.has(key)) {
    if together.size >= 3 {
      items.push(("{together[0]} to {together[together.size - 1]}", together.size))
    } else {
      for key in together { items.push((key, 1)) }
    }
  }

  shown = items.first_items(room).map(((words, _)) => copy words).join(", ")
  if items.size <= room { return shown }
  "{shown} and {items[room..].sum(((_, count)) => count)} more"
}

fn lists_that_differ(real: Table<Int>, a: Block, b: Block) -> Int {
  real.list_names().count(list => a.keys(list) != b.keys(list))
}

// Goes through the blocks in turn, keeping a plain set of the gaps that are still open.
fn expect_true_overview(real: Table<Int>, model: Model, selected: Selection, limit: Int) {
  found = real.overview(limit, selected)
  all = model.combinations(selected)
  var open = Set.of(all.filter(combination => model.status(combination) == :missing))
  expect found.blocks.size == limit or (found.blocks.size < limit and found.left_out == 0)
  expect found.blocks.is_sorted_by(block => -block.size)

  for block in found.blocks {
    inside = all.filter(combination => block.has(combination))
    expect block.size == inside.size and block.size > 0
    expect inside.all(combination => open.has(combination))
    expect block.size >= largest_row(open, model.lists.size)
    expect_true_description(model, selected, block)
    for list in 0..model.lists.size {
      for key in model.keys(list) {
        can_be_in = inside.all(each => open.has(each[..list] + [key] + each[list + 1..]))
        expect block.keys("{list}").has(key) == can_be_in
      }
    }

    open.retain(combination => not block.has(combination))
  }

  expect found.left_out == open.size
  expect found.blocks.all(block => block.size >= largest_row(open, model.lists.size))

  var lines = found.blocks.map(block => "{block}"), counts = List<Text>()
  for list in 0..model.lists.size {
    keys = Set.of(open.keys().map(combination => copy combination[list])).size
    expect found.left_out_key_count("{list}") == keys
    counts.push(if keys == 1 { "{list}: 1 key" } else { "{list}: {keys.with_commas()} keys" })
  }

  if open.size > 0 {
    lines.push("{open.size.with_commas()} not shown ({counts.join("; ")})")
  }

  expect "{found}" == if lines.is_empty() { "nothing missing" } else { lines.join("\n") }
}

// With two lists, keys that have the same gaps count together as one row.
fn largest_row(gaps: Set<List<Text>>, lists: Int) -> Int {
  var most = 0
  for list in 0..lists {
    var by_gaps = Map<List<Text>, Int>()
    for _, row in gaps.keys().group_by(each => each[..list] + each[list + 1..]) {
      most = max(most, row.size)
      by_gaps.get_or_insert(row.map(each => copy each[list]).sorted(), 0) += row.size
    }

    if lists == 2 {
      for _, size in by_gaps { most = max(most, size) }
    }
  }

  most
}

// A table with the same contents, whose values and exemptions arrived in another order.
fn shuffled(model: Model, edit rng: random.Rng) -> Table<Int> {
  var made = Table<Int>.new(List.filled_by(model.lists.size, list => "{list}"))
  for list, keys in model.lists { made.add_keys("{list}", keys.map(key => key.name)) }

  var values = model.values.entry_list(), exemptions = copy model.exemptions
  rng.shuffle(edit values)
  rng.shuffle(edit exemptions)
  for entry in values { made.put(entry.key, entry.value) }
  for (reason, selected) in exemptions { made.exempt(reason, selected) }
  for list in 0..model.lists.size {
    for key in model.retired_keys(list) { made.retire("{list}", key) }
  }

  made
}

fn model_of(sizes: [Int]) -> Model {
  lists = sizes.map(size => {
    List.filled_by(size, key => ModelKey { name: "key {key}", is_retired: false })
  })

  Model { lists }
}

fn run(sizes: [Int], steps: [Step], edit rng: random.Rng) {
  var real = Table<Int>.new(List.filled_by(sizes.size, list => "{list}"))
  var model = model_of(sizes)
  for list in 0..sizes.size { real.add_keys("{list}", model.keys(list)) }

  for step in steps {
    take_step(edit real, edit model, edit rng, step)
    selected = model.some_selection(edit rng, rng.below(3))
    expect_same_answers(real, model, selected)
    expect_true_overview(real, model, selected, model.values.size % 4)
  }

  expect_same_table(real, model, edit rng)
}

fn expect_same_table(real: Table<Int>, model: Model, edit rng: random.Rng) {
  expect_same_contents(real, model)
  expect_same_answers(real, model, Selection {})
  other = shuffled(model, edit rng)
  expect other.gaps().map(block => block.selection()) == real.gaps().map(block => block.selection())

  for limit in [2, Int.max_value()] { expect_same_overview(real, other, model, limit) }
}

fn expect_same_overview(real: Table<Int>, other: Table<Int>, model: Model, limit: Int) {
  expect_true_overview(real, model, Selection {}, limit)
  expect other.overview(limit).blocks.map(block => block.selection())
    == real.overview(limit).blocks.map(block => block.selection())
}

type ListSize = Int where 0 <= it <= 4
type ListSizes = List<ListSize> where 1 <= it.size <= 3
type Steps = List<Step> where it.size <= 20

test "a table agrees with the model" (sizes: ListSizes, steps: Steps, seed: u32) {
  var rng = random.new(seed)
  run(sizes.map(size => Int(size)), steps, edit rng)
}

test "a table that grows past a thousand gaps agrees with the model" {
  var rng = random.new(0)
  run([3, 4, 4], List.filled(20, Step.add_key), edit rng)
}

// Generated tables are mostly small, and often empty.
test "a busy table agrees with the model" {
  set_time_limit(120s)
  shapes: List<List<Int>> = [[30], [12, 7], [3, 6, 4], [4, 2, 3, 3], [2, 2, 1, 2, 2, 2]]
  sizes = shapes[each(0..5)]
  var rng = random.new(each(0..30))
  steps = List.filled_by(30, _ => Step.all[rng.below(Step.all.size)])
  run(sizes, steps, edit rng)
}

// Random steps seldom leave keys of several lists behind, which is when a summary goes by more than
// one list.
test "a table with late keys on every list agrees with the model" (seed: u32) {
  set_time_limit(120s)
  var rng = random.new(seed)
  shapes: List<List<Int>> = [[14, 14], [20, 12], [12, 2, 12], [6, 7, 6], [8, 2, 8, 2]]
  var model = model_of(shapes[rng.below(shapes.size)])
  late = model.lists.map(keys => keys.map(key => key.name).filter(_ => rng.below(3) == 0))

  // Late keys may have the same gaps, except where they cross others, so their blocks can be
  // joined.
  var is_gap_at = Map<(Int, Int, List<Text>), Bool>()
  patterns = 2 + rng.below(3)
  for combination in model.combinations(Selection {}) {
    var is_gap = rng.below(50) == 0
    for list, key in combination {
      at = late[list].find(key) else continue
      place = (list, at % patterns, combination[..list] + combination[list + 1..])
      is_gap = is_gap != is_gap_at.get_or_insert(place, rng.below(2) == 0)
    }

    if not is_gap { model.values.put(combination, 1) }
  }

  var real = shuffled(model, edit rng)
  expect_same_table(real, model, edit rng)
  for _ in 0..3 {
    take_step(edit real, edit model, edit rng, Step.all[rng.below(Step.all.size)])
  }

  expect_same_answers(real, model, model.some_selection(edit rng, rng.below(2)))
}

// Each key of the shape's later lists has its own exemption, which leaves it a span or a scattering
// of the first's keys. That's too many to go through for each key, so a query takes another way.
fn crowded_model(edit rng: random.Rng, shape: [Int]) -> Model {
  var sizes = copy shape
  rng.shuffle(edit sizes)
  var model = model_of(sizes)
  other = sizes.find(shape[0]) else panic("they were only shuffled")
  (keys, is_span) = (model.keys(other), rng.below(2) == 0)
  for owner, size in sizes {
    if owner == other or size == 1 { continue }

    for key in model.keys(owner) {
      left = if is_span {
        copy keys[rng.below(keys.size)..].first_items(1 + rng.below(20))
      } else {
        keys.filter(_ => rng.below(keys.size) < 3)
      }

      model.exemptions.push(("own", Selection {}.only("{owner}", [key]).except("{other}", left)))
    }
  }

  for _ in 0..rng.below(3) {
    model.exemptions.push(("other", model.some_selection(edit rng, 3)))
  }

  for _ in 0..rng.below(300) {
    if model.some_combination(edit rng) is some(combination) { model.values.put(combination, 1) }
  }

  model
}

// This goes through the combinations just once, as a larger table needs.
fn Model.counts_by(self, list: Int, statuses: Map<List<Text>, Status>) -> Map<Text, Counts> {
  var by_key = Map.of(@keys(list), key => (key, Counts { filled: 0, missing: 0, exempt: 0 }))
  for combination, status in statuses {
    edit counts = by_key[combination[list]]
    match status {
      :filled => counts.filled += 1
      :missing => counts.missing += 1
      :exempt => counts.exempt += 1
    }
  }

  by_key
}

fn combinations_in(real: Table<Int>, block: Block) -> List<List<Text>> {
  var all: List<List<Text>> = [[]]
  for list in real.list_names() {
    keys = block.keys(list)
    all = all.flat_map(start => keys.map(key => start + [key]))
  }

  all
}

test "a table with an exemption for each key agrees with the model" {
  set_time_limit(120s)
  shapes: List<List<Int>> = [[260, 300], [260, 300, 1], [20, 80, 80]]
  var rng = random.new(each(0..3))
  model = crowded_model(edit rng, shapes[each(0..3)])
  real = shuffled(model, edit rng)
  statuses = Map.of(model.combinations(Selection {}), each => (each, model.status(each)))
  for combination, status in statuses { expect real.status(combination) == status }

  expect real.counts() == model.counts(Selection {})
  for list in 0..model.lists.size {
    expect real.counts_by("{list}") == model.counts_by(list, statuses)
  }

  blocks = real.gaps()
  inside = blocks.flat_map(block => combinations_in(real, block))
  expect inside.sorted() == statuses.filter((_, status) => status == :missing).keys().sorted()
  expect_few_blocks(model, Selection {}, blocks)
  expect_true_overview(real, model, Selection {}, 2)
}

// Scattered gaps are where a later block outgrows an earlier one, and where there are many ties.
test "an overview of scattered gaps agrees with the model" (seed: u32) {
  set_time_limit(120s)
  var rng = random.new(seed)
  shapes: List<List<Int>> = [[9], [6, 6], [12, 9], [4, 20], [7, 1, 7], [4, 5, 4], [3, 3, 2, 3]]
  var model = model_of(shapes[rng.below(shapes.size)])
  percent = rng.below(100)
  for combination in model.combinations(Selection {}) {
    if rng.below(100) < percent { model.values.put(combination, 1) }
  }

  (real, other) = (shuffled(model, edit rng), shuffled(model, edit rng))
  for limit in [1, 2 + rng.below(8), Int.max_value()] {
    expect_same_overview(real, other, model, limit)
  }
}

test "every overview of three keys by four agrees with the model" {
  set_time_limit(120s)
  var rng = random.new(0), model = model_of([3, 4])
  filled = each(0..1 << 12)
  for at, combination in model.combinations(Selection {}) {
    if ((filled >> at) & 1) == 1 { model.values.put(combination, 1) }
  }

  real = shuffled(model, edit rng)
  for limit in [1, 2, 12] { expect_true_overview(real, model, Selection {}, limit) }
}

type KeyRole = missing | filled | retired | unselected

fn expect_same_descriptions(roles: [KeyRole]) {
  var rng = random.new(0), model = model_of([roles.size]), selected = Selection {}
  for at, role in roles {
    match role {
      :missing => {}
      :filled => model.values[["key {at}"]] = 1
      :retired => model.lists[0][at].is_retired = true
      :unselected => selected = selected.except("0", ["key {at}"])
    }
  }

  real = shuffled(model, edit rng)
  for block in real.gaps(selected) + real.overview(1, selected).blocks {
    for room in 0..=roles.size {
      expect block.describe(room) == model.description(selected, block, room)
    }
  }
}

test "every description of a list of six keys agrees with the model" {
  set_time_limit(120s)
  expect_same_descriptions(List.filled_by(6, _ => each(KeyRole.all)))
}

// Keys come in stretches, so that there are long runs, and blocks that have all but a few.
test "a description of a long list agrees with the model" (seed: u32) {
  var rng = random.new(seed), roles = List<KeyRole>()
  kinds = 2 + rng.below(3)
  for _ in 0..rng.below(12) {
    roles.grow_by(rng.below(9), :missing)
    roles.grow_by(1 + rng.below(4), KeyRole.all[rng.below(kinds)])
  }

  expect_same_descriptions(roles)
}
