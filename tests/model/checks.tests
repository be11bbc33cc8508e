// Checks a table's answers against the model's.

import gaps { Block, Selection, Table }
import random
import ./drawing { shuffled }
import ./model { Model, blocks_in_order, largest_row, selects }

fn expect_same_contents(real: Table<Int>, model: Model) {
  for list in 0..model.lists.size {
    expect real.keys("{list}") == model.keys(list)
    expect real.retired_keys("{list}") == model.retired_keys(list)
  }

  expect real.exemptions().map(each => (each.reason, each.selection)) == model.exemptions
  for combination in model.combinations(Selection {}) {
    expect real.get(combination) == model.values.get(combination)
    expect real.status(combination) == model.status(combination)
  }

  expect real.entries().size + real.set_aside().size == model.values.size
  expect Map.of(real.entries(), entry => (entry.combination, entry.value))
    == model.values.filter((combination, _) => model.is_in_use(combination))

  expect Map.of(real.set_aside(), entry => (entry.combination, entry.value))
    == model.values.filter((combination, _) => not model.is_in_use(combination))
}

pub fn expect_same_answers(real: Table<Int>, model: Model, selected: Selection) {
  blocks = real.gaps(selected)
  expect_exact_summary(real, model, selected, blocks)
  expect_few_blocks(model, selected, blocks)
  for block in blocks { expect_true_description(model, selected, block) }

  counts = real.counts(selected)
  expect counts == model.counts(selected)

  statuses = model.combinations(selected).map(combination => model.status(combination))
  expect counts.total() == statuses.size
  expect counts.required() == statuses.count(status => status != :exempt)
  expect counts.is_complete() == not statuses.has(:missing)
  for list in 0..model.lists.size {
    keys = model.selected_keys(list, selected)
    expect real.counts_by("{list}", selected).into_list()
      == keys.map(key => (key, model.counts(selected.only("{list}", [key]))))
  }
}

fn expect_exact_summary(real: Table<Int>, model: Model, selected: Selection, blocks: [Block]) {
  all = model.combinations(Selection {})
  for combination in all {
    is_gap = selects(selected, combination) and model.status(combination) == :missing
    expect blocks.count(block => block.has(combination)) == Int(is_gap)
  }

  // The largest block comes first, and among equals, the one whose first combination is earliest.
  expect blocks
    .map(block => (-block.size, all.find_where(each => block.has(each)) else -1))
    .is_sorted()

  for at, block in blocks {
    inside = model.combinations(block.selection())
    expect block.size == inside.size and inside.all(combination => block.has(combination))
    expect block.size > 0 and blocks[..at].all(earlier => earlier.size >= block.size)
    for list in 0..model.lists.size {
      expect block.keys("{list}")
        == model.keys(list).filter(key => inside.any(combination => combination[list] == key))
    }

    // Two blocks that differed in only one list could have been one.
    expect blocks[..at].all(earlier => lists_that_differ(real, earlier, block) >= 2)
  }
}

// Gaps that differ in only one list's key can share a block, whichever list that is.
pub fn expect_few_blocks(model: Model, selected: Selection, blocks: [Block]) {
  missing = model.combinations(selected).filter(each => model.status(each) == :missing)
  for list in 0..model.lists.size {
    rows = missing.group_by(combination => combination[..list] + combination[list + 1..])
    expect blocks.size <= rows.size
  }

  // A summary is never longer than one that goes through the lists in turn, shortest first, with
  // any one of them moved to the end.
  lists = List
    .filled_by(model.lists.size, list => Int(list))
    .sorted_by(list => model.selected_keys(list, selected).size)
  for last in lists {
    expect blocks.size <= blocks_in_order(missing, lists.filter(list => list != last) + [last]).size
  }
}

// Reads a description back as a person would, and expects to get the block's own keys.
fn expect_true_description(model: Model, selected: Selection, block: Block) {
  (sides, size) = block.describe(1000).cut_text(" (")
  expect size == "{block.size.with_commas()} missing)"

  parts = sides.split_text("; ").list()
  expect parts.size == model.lists.size
  for list, part in parts {
    words = part.strip_prefix("{list}: ") else panic("a side begins with its list's name")
    keys = model.keys(list)
    if words.starts_with("all ") { expect model.selected_keys(list, selected) == keys }

    named: List<Text> = words.trim_prefix("all but ").split_text(", ").map(key => copy key)
    meant = if words == "all {keys.size}" {
      keys
    } else if words.starts_with("all but ") {
      keys.filter(key => not named.has(key))
    } else {
      named
    }

    expect meant == block.keys("{list}")
  }

  expect block.describe(2) == model.description(selected, block, 2)
}

fn lists_that_differ(real: Table<Int>, a: Block, b: Block) -> Int {
  real.list_names().count(list => a.keys(list) != b.keys(list))
}

// Goes through the blocks in turn, keeping a plain set of the gaps that are still open.
pub fn expect_true_overview(real: Table<Int>, model: Model, selected: Selection, limit: Int) {
  found = real.overview(limit, selected)
  all = model.combinations(selected)
  var open = Set.of(all.filter(combination => model.status(combination) == :missing))
  expect found.blocks.size == limit or (found.blocks.size < limit and found.left_out == 0)
  expect found.blocks.is_sorted_by(block => -block.size)

  for block in found.blocks {
    inside = all.filter(combination => block.has(combination))
    expect block.size == inside.size and block.size > 0
    expect inside.all(combination => open.has(combination))
    expect block.size >= largest_row(open, model.lists.size)
    expect_true_description(model, selected, block)
    for list in 0..model.lists.size {
      for key in model.keys(list) {
        can_be_in = inside.all(each => open.has(each[..list] + [key] + each[list + 1..]))
        expect block.keys("{list}").has(key) == can_be_in
      }
    }

    open.retain(combination => not block.has(combination))
  }

  expect found.left_out == open.size
  expect found.blocks.all(block => block.size >= largest_row(open, model.lists.size))

  var lines = found.blocks.map(block => "{block}"), counts = List<Text>()
  for list in 0..model.lists.size {
    keys = Set.of(open.keys().map(combination => copy combination[list])).size
    expect found.left_out_key_count("{list}") == keys
    counts.push(if keys == 1 { "{list}: 1 key" } else { "{list}: {keys.with_commas()} keys" })
  }

  if open.size > 0 {
    lines.push("{open.size.with_commas()} not shown ({counts.join("; ")})")
  }

  expect "{found}" == if lines.is_empty() { "nothing missing" } else { lines.join("\n") }
}

pub fn expect_same_table(real: Table<Int>, model: Model, edit rng: random.Rng) {
  expect_same_contents(real, model)
  expect_same_answers(real, model, Selection {})
  other = shuffled(model, edit rng)
  expect other.gaps().map(block => block.selection()) == real.gaps().map(block => block.selection())

  for limit in [2, Int.max_value()] { expect_same_overview(real, other, model, limit) }
}

pub fn expect_same_overview(real: Table<Int>, other: Table<Int>, model: Model, limit: Int) {
  expect_true_overview(real, model, Selection {}, limit)
  expect other.overview(limit).blocks.map(block => block.selection())
    == real.overview(limit).blocks.map(block => block.selection())
}
