// Compares the table with the model in model/, which lists every combination.

import gaps { Block, Selection, Table }
import random
import ./model/checks {
  expect_few_blocks, expect_same_answers, expect_same_overview, expect_same_table,
  expect_true_overview,
}
import ./model/drawing { Step, crowded_model, late_model, shuffled, some_selection, take_step }
import ./model/model { model_of }

fn run(sizes: [Int], steps: [Step], edit rng: random.Rng) {
  var real = Table<Int>.new(List.filled_by(sizes.size, list => "{list}"))
  var model = model_of(sizes)
  for list in 0..sizes.size { real.add_keys("{list}", model.keys(list)) }

  for step in steps {
    take_step(edit real, edit model, edit rng, step)
    selected = some_selection(model, edit rng, rng.below(3))
    expect_same_answers(real, model, selected)
    expect_true_overview(real, model, selected, model.values.size % 4)
  }

  expect_same_table(real, model, edit rng)
}

type ListSize = Int where 0 <= it <= 4
type ListSizes = List<ListSize> where 1 <= it.size <= 3
type Steps = List<Step> where it.size <= 20

test "a table agrees with the model" (sizes: ListSizes, steps: Steps, seed: u32) {
  var rng = random.new(seed)
  run(sizes.map(size => Int(size)), steps, edit rng)
}

test "a table that grows past a thousand gaps agrees with the model" {
  var rng = random.new(0)
  run([3, 4, 4], List.filled(20, Step.add_key), edit rng)
}

// Generated tables are mostly small, and often empty.
test "a busy table agrees with the model" {
  set_time_limit(120s)
  shapes: List<List<Int>> = [[30], [12, 7], [3, 6, 4], [4, 2, 3, 3], [2, 2, 1, 2, 2, 2]]
  sizes = shapes[each(0..5)]
  var rng = random.new(each(0..30))
  steps = List.filled_by(30, _ => Step.all[rng.below(Step.all.size)])
  run(sizes, steps, edit rng)
}

// Random steps seldom leave keys of several lists behind, which is when a summary goes by more than
// one list.
test "a table with late keys on every list agrees with the model" (seed: u32) {
  set_time_limit(120s)
  var rng = random.new(seed)
  shapes: List<List<Int>> = [[14, 14], [20, 12], [12, 2, 12], [6, 7, 6], [8, 2, 8, 2]]
  sizes = shapes[rng.below(shapes.size)]
  var model = late_model(edit rng, sizes)
  var real = shuffled(model, edit rng)
  expect_same_table(real, model, edit rng)
  for _ in 0..3 {
    take_step(edit real, edit model, edit rng, Step.all[rng.below(Step.all.size)])
  }

  expect_same_answers(real, model, some_selection(model, edit rng, rng.below(2)))
}

fn combinations_in(real: Table<Int>, block: Block) -> List<List<Text>> {
  var all: List<List<Text>> = [[]]
  for list in real.list_names() {
    keys = block.keys(list)
    all = all.flat_map(start => keys.map(key => start + [key]))
  }

  all
}

test "a table with an exemption for each key agrees with the model" {
  set_time_limit(120s)
  shapes: List<List<Int>> = [[260, 300], [260, 300, 1], [20, 80, 80]]
  var rng = random.new(each(0..3))
  model = crowded_model(edit rng, shapes[each(0..3)])
  real = shuffled(model, edit rng)
  statuses = Map.of(model.combinations(Selection {}), each => (each, model.status(each)))
  for combination, status in statuses { expect real.status(combination) == status }

  expect real.counts() == model.counts(Selection {})
  for list in 0..model.lists.size {
    expect real.counts_by("{list}") == model.counts_by(list, statuses)
  }

  blocks = real.gaps()
  inside = blocks.flat_map(block => combinations_in(real, block))
  expect inside.sorted() == statuses.filter((_, status) => status == :missing).keys().sorted()
  expect_few_blocks(model, Selection {}, blocks)
  expect_true_overview(real, model, Selection {}, 2)
}

// Scattered gaps are where a later block outgrows an earlier one, and where there are many ties.
test "an overview of scattered gaps agrees with the model" (seed: u32) {
  set_time_limit(120s)
  var rng = random.new(seed)
  shapes: List<List<Int>> = [[9], [6, 6], [12, 9], [4, 20], [7, 1, 7], [4, 5, 4], [3, 3, 2, 3]]
  var model = model_of(shapes[rng.below(shapes.size)])
  percent = rng.below(100)
  for combination in model.combinations(Selection {}) {
    if rng.below(100) < percent { model.values.put(combination, 1) }
  }

  (real, other) = (shuffled(model, edit rng), shuffled(model, edit rng))
  for limit in [1, 2 + rng.below(8), Int.max_value()] {
    expect_same_overview(real, other, model, limit)
  }
}

test "every overview of three keys by four agrees with the model" {
  set_time_limit(120s)
  var rng = random.new(0), model = model_of([3, 4])
  filled = each(0..1 << 12)
  for at, combination in model.combinations(Selection {}) {
    if ((filled >> at) & 1) == 1 { model.values.put(combination, 1) }
  }

  real = shuffled(model, edit rng)
  for limit in [1, 2, 12] { expect_true_overview(real, model, Selection {}, limit) }
}
