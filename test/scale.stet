// Runs large tables through the package, checks the answers and prints how long each call took.

import gaps { Counts, Limit, Overview, Table, except, only }
import random
import ../tests/answers { check }
import ../tests/tables { numbered, table_of }

fn measure(name: Str, large: Table<Int>, expected: Counts, max_blocks: Int) {
  start = Clock.monotonic()
  check(large.counts() == expected, "{name}: counts")
  counted = Clock.monotonic()
  by_key = large.counts_by(large.list_names()[0])
  check(by_key.values().sum(each => each.missing) == expected.missing, "{name}: counts_by")
  broken_down = Clock.monotonic()
  blocks = large.gaps()
  check(blocks.sum(block => block.size) == expected.missing, "{name}: gaps")
  check(blocks.size <= max_blocks, "{name}: {blocks.size} blocks")
  summarized = Clock.monotonic()
  Console.print("{name}: {expected}, in {blocks.size.with_noun("block", "blocks")}")
  Console.print("  counts {(counted - start).ms()} ms, counts_by {(broken_down - counted).ms()} ms")
  Console.print("  gaps {(summarized - broken_down).ms()} ms")
}

fn measure_overview(
  name: Str,
  large: Table<Int>,
  limit: Limit,
  allowed: Duration? = none,
) -> ignorable Overview {
  start = Clock.monotonic()
  found = large.overview(limit)
  taken = Clock.monotonic() - start
  Console.print(
    "{name}: an overview in {found.blocks.size.with_noun("block", "blocks")}, {taken.ms()} ms"
  )
  if allowed is some(most) { check(taken < most, "{name}: an overview took over {most}") }

  check(found.blocks.size == limit or found.left_out == 0, "{name}: too few blocks")
  check(found.blocks.is_sorted_by(block => -block.size), "{name}: blocks out of order")
  for block in found.blocks.first_items(2) {
    check(
      large.counts(block.selection()).missing == block.size,
      "{name}: a block of more than gaps",
    )
  }

  found
}

fn translations() {
  var texts = table_of([20_000, 50], ["message", "language"])
  var rng = random.new(1), filled = 0
  for message in numbered(20_000) {
    for language in numbered(50) {
      if rng.below(100) == 0 { continue }
      texts.put([message, language], 1)
      filled += 1
    }
  }

  measure("scattered gaps", texts, Counts { filled, missing: 1_000_000 - filled, exempt: 0 }, 50)
  measure_overview("scattered gaps", texts, 10)
}

// Each store opens in some week, and reports until week 400. Every tenth week is a holiday.
fn openings() {
  var owed = table_of([5000, 520], ["store", "week"])
  weeks = numbered(520)
  owed.exempt("holiday", only("week", List.filled_by(52, at => "{at * 10}")))

  var filled = 0, missing = 0
  for at, store in numbered(5000) {
    opening = at * 7 % 300
    owed.exempt("not open yet", only("store", [store]).only("week", weeks[..opening]))
    for week in opening..520 {
      if week < 400 { owed.put([store, weeks[week]], 1) }
      if week % 10 == 0 { continue }
      if week < 400 { filled += 1 } else { missing += 1 }
    }
  }

  exempt = 5000 * 520 - filled - missing
  measure("5,001 exemptions", owed, Counts { filled, missing, exempt }, 1)
  measure_overview("5,001 exemptions", owed, 10)
}

// No two keys have the same gaps, so this is as bad as a summary gets.
fn diagonal() {
  var pairs = table_of([100_000, 100_000], ["from", "to"])
  for key in numbered(100_000) { pairs.put([key, key], 1) }
  expected = Counts { filled: 100_000, missing: 100_000 * 99_999, exempt: 0 }
  measure("a diagonal", pairs, expected, 100_000)
  measure_overview("a diagonal", pairs, 10)
}

fn vast() {
  var sparse = table_of([30_000, 30_000, 30_000, 30_000], ["a", "b", "c", "d"])
  for list in sparse.list_names() { sparse.exempt("half", only(list, numbered(15_000))) }
  for key in 15_000..25_000 { sparse.put(List.filled(4, "{key}"), 1) }
  required = 15_000.pow(4)
  expected = Counts { filled: 10_000, missing: required - 10_000, exempt: 15 * required }
  measure("four long lists", sparse, expected, 30_001)
  measure_overview("four long lists", sparse, 10)
}

// Every other key of each list is exempt, so no run of keys is longer than one.
fn checkered() {
  var sparse = table_of([20_000, 20_000], ["from", "to"])
  odd = List.filled_by(10_000, at => "{2 * at + 1}")
  for list in sparse.list_names() { sparse.exempt("odd", only(list, odd)) }
  for at in 0..10_000 { sparse.put(["{2 * at}", "0"], 1) }
  expected = Counts { filled: 10_000, missing: 10_000 * 9_999, exempt: 300_000_000 }
  measure("checkered exemptions", sparse, expected, 1)
  measure_overview("checkered exemptions", sparse, 10)
}

// Half of each list's keys have an exemption of their own.
fn closures() {
  var sparse = table_of([100_000, 100_000, 100_000], ["store", "product", "day"])
  for list in sparse.list_names() {
    for at in 0..50_000 { sparse.exempt("closed", only(list, ["{2 * at}"])) }
  }

  required = 50_000.pow(3)
  measure(
    "150,000 exemptions",
    sparse,
    Counts { filled: 0, missing: required, exempt: 7 * required },
    1,
  )

  measure_overview("150,000 exemptions", sparse, 10)
}

// Six stores and six weeks are behind, and then 100,000 of each are added.
fn backlog() {
  var owed = table_of([100_070, 100_070], ["store", "week"])
  for store in 0..70 {
    for week in 0..70 {
      (early, late) = (min(store, week), max(store, week))
      is_gap = early < 64 <= late and ((early >> (late - 64)) & 1) == 1
      if not is_gap { owed.put(["{store}", "{week}"], 1) }
    }
  }

  start = Clock.monotonic()
  measure("a backlog", owed, Counts { filled: 4516, missing: 10_014_000_384, exempt: 0 }, 14)
  check(Clock.monotonic() - start < 1s, "a backlog: over a second")
}

// A late week, a silent store and a stray for each store, and then 100,000 of each are added.
fn new_keys() {
  var owed = table_of([100_400, 100_104], ["store", "week"])
  for store in 0..400 {
    for week in 0..103 {
      is_gap = (store == 7 and week >= 60) or week == store % 100
      if not is_gap { owed.put(["{store}", "{week}"], 1) }
    }
  }

  start = Clock.monotonic()
  check(
    "{owed.overview(3)}".lines()[1]
      == "store: all but 0 to 399; week: 0 to 102 (10,300,000 missing)",
    "new keys: text",
  )
  check(Clock.monotonic() - start < 1s, "new keys: the text took over a second")

  found = measure_overview("new keys", owed, 3, 1s)
  check(
    found.blocks.map(block => block.size) == [10_040_100_400, 10_300_000, 44],
    "new keys: sizes",
  )
  check(found.left_out == 399, "new keys: left out")
}

// Each of 100,000 blocks has nearly 100,000 keys, in a slice that leaves out one in a thousand.
fn long_runs() {
  var pairs = table_of([100_000, 100_000], ["from", "to"])
  for key in numbered(100_000) { pairs.put([key, key], 1) }
  skipped = List.filled_by(100, at => "{1000 * at + 999}")
  blocks = pairs.gaps(except("from", skipped).except("to", skipped))

  start = Clock.monotonic()
  lines = blocks.map(block => block.describe(2))
  taken = Clock.monotonic() - start
  Console.print("long runs: {lines.size.with_noun("description", "descriptions")}, {taken.ms()} ms")
  check(lines[0].contains("1 to 998, 1000 to 1998 and 97,902 more"), "long runs: {lines[0]}")
  check(taken < 5s, "long runs: over five seconds")
}

fn strays() {
  var owed = table_of([1000, 1000], ["store", "week"])
  var rng = random.new(1)
  keys = numbered(1000)
  for store in keys {
    for week in keys {
      if rng.below(100) > 0 { owed.put([store, week], 1) }
    }
  }

  check(measure_overview("strays", owed, 10, 3s).blocks.size == 10, "strays: blocks")
  check(measure_overview("strays", owed, Int.max_value()).left_out == 0, "strays: left out")
}

// The keys that have no values are scattered among those that do.
fn scattered_values() {
  var sparse = table_of([100_000, 100_000], ["store", "product"])
  var rng = random.new(1)
  for _ in 0..100_000 {
    sparse.put(["{rng.below(100_000)}", "{rng.below(100_000)}"], 1)
  }

  measure_overview("scattered values", sparse, 10)
}

fn main() {
  translations()
  openings()
  diagonal()
  vast()
  checkered()
  closures()
  backlog()
  new_keys()
  long_runs()
  strays()
  scattered_values()
}
