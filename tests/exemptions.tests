// Asks about tables in which each key has an exemption of its own. A call that goes through them
// all for each key or each value runs into the test's limit.

import gaps { Block, Counts, Table, only }
import ./tables { Layout, layouts_of }

test "the status of a grade doesn't go through every student's exemption" {
  grades = Layout { lists: ["student", "course"] }.grades(40_000, 4000)
  expect grades.entries().count(entry => grades.status(entry.combination) == :filled) == 199_999
}

test "a status follows new keys, new exemptions and lifted ones" {
  var grades = Layout { lists: ["student", "course"] }.grades(1000, 100)
  expect ["c7", "c8", "c0"].map(course => grades.status(["s7", course]))
    == [:missing, :filled, :exempt]

  grades.add_keys("course", ["c100"])
  grades.add_keys("student", ["s1000"])
  expect grades.status(["s7", "c100"]) == :exempt and grades.status(["s1000", "c0"]) == :missing

  grades.exempt("cancelled", only("course", ["c8"]))
  expect grades.status(["s7", "c8"]) == :exempt

  expect grades.lift_exemptions("not enrolled") == 1000
  expect grades.status(["s7", "c0"]) == :missing and grades.status(["s7", "c8"]) == :exempt
}

test "counting grades doesn't go through every course for every student" {
  lists: List<Text> = each(["student", "course"], ["course", "student"])
  grades = Layout { lists }.grades(100_000, 10_000)
  expect grades.counts() == Counts { filled: 499_999, missing: 1, exempt: 999_500_000 }
  expect grades.counts_by("course")["c7"] == Counts { filled: 49, missing: 1, exempt: 99_950 }
  expect grades.counts_by("student")["s7"] == Counts { filled: 4, missing: 1, exempt: 9995 }
}

test "counting spans of weeks doesn't go through every product for every store and week" {
  sales = Layout { lists: ["store", "product", "week"] }.spans(2000, 10_000)
  expect sales.counts() == Counts { filled: 0, missing: 657_950_436, exempt: 9_742_049_564 }

  by_week = sales.counts_by("week")
  expect by_week["w0"].missing == 80 and by_week["w260"].missing == 1_685_472
  expect sales.counts_by("store")["s0"].missing == 6704
}

// Asking about one key at a time leaves few exemptions, if they go by that list.
fn expect_counts_of_each_key(large: Table<Int>, list: Str) {
  counted = large.counts()
  for other in large.list_names() {
    by_key = large.counts_by(other)
    expect by_key.values().sum(found => found.missing) == counted.missing
    expect by_key.values().sum(found => found.filled) == counted.filled
    if other != list { continue }

    for key in by_key.keys().first_items(3) {
      expect by_key[key] == large.counts(only(list, [key]))
    }
  }
}

test "grades are quick to count, whichever list is longer or comes first" {
  layout = layouts_of(["student", "course"])[each(0..4)]
  expect_counts_of_each_key(layout.grades(30_000, each(10_000, 40_000)), "course")
}

test "ranges and spans are quick to count, whatever the order of the lists and the keys" {
  layout = layouts_of(["store", "product", "week"])[each(0..12)]
  expect_counts_of_each_key(layout.ranges(200, 1000), "store")
  expect_counts_of_each_key(layout.spans(each(100, 600), 2000), "week")
}

test "a summary of grades doesn't go through every course for every student" {
  (lists, text) = each(
    (["student", "course"], "student: s7; course: c7 (1 missing)"),
    (["course", "student"], "course: c7; student: s7 (1 missing)"),
  )

  grades = Layout { lists: lists.map(list => copy list) }.grades(100_000, 10_000)
  expect grades.gaps().map(block => "{block}") == [text]
}

test "a summary of ranges doesn't list the stores of every product in every week" {
  blocks = Layout { lists: ["store", "product", "week"] }.ranges(1000, 10_000).gaps()
  expect blocks.size <= 1000 and blocks.sum(block => block.size) == 204_000_000
}

test "a summary of spans doesn't list the weeks of every product in every store" {
  blocks = Layout { lists: ["store", "product", "week"] }.spans(2000, 10_000).gaps()
  expect blocks.size <= 520 and blocks.sum(block => block.size) == 657_950_436
}

fn expect_only_gaps(large: Table<Int>, blocks: [Block]) {
  for block in blocks.first_items(2) {
    expect large.counts(block.selection()).missing == block.size
  }
}

fn expect_short_summary(large: Table<Int>, most: Int) {
  blocks = large.gaps()
  expect blocks.size <= most and blocks.sum(block => block.size) == large.counts().missing
  expect_only_gaps(large, blocks)
}

test "grades are quick to summarize, whichever list is longer or comes first" {
  layout = layouts_of(["student", "course"])[each(0..4)]
  var grades = layout.grades(30_000, each(10_000, 40_000))
  for entry in grades.entries()[..1000] { grades.remove(entry.combination) }
  expect_short_summary(grades, 201)
}

test "ranges and spans are quick to summarize, whatever the order of the lists and the keys" {
  layout = layouts_of(["store", "product", "week"])[each(0..12)]
  (stores, products) = each((300, 1000), (1000, 300))
  expect_short_summary(layout.ranges(stores, products), stores)
  expect_short_summary(layout.spans(2 * stores, 2 * products), 520)
}

test "an overview of grades doesn't go through every course for every student" {
  grades = Layout { lists: ["student", "course"] }.grades(100_000, 10_000)
  expect "{grades.overview(1)}" == "student: s7; course: c7 (1 missing)"
}

test "an overview of ranges doesn't list the stores of every product in every week" {
  found = Layout { lists: ["store", "product", "week"] }.ranges(1000, 10_000).overview(10)
  expect found.blocks.map(block => block.size) == List.filled(10, 204_000)
  expect found.left_out == 201_960_000
}

test "an overview of spans doesn't list the weeks of every product in every store" {
  found = Layout { lists: ["store", "product", "week"] }.spans(2000, 10_000).overview(3)
  expect found.blocks.map(block => block.size) == [1_689_546, 1_688_964, 1_688_964]
  expect found.left_out == 652_882_962
}

fn expect_full_overview(large: Table<Int>, limit: Int) {
  found = large.overview(limit)
  expect found.blocks.size == limit or found.left_out == 0
  expect found.blocks.sum(block => block.size) + found.left_out == large.counts().missing
  expect_only_gaps(large, found.blocks)
}

test "ranges and spans have a quick overview, whatever the order of the lists and the keys" {
  layout = layouts_of(["store", "product", "week"])[each(0..12)]
  expect_full_overview(layout.ranges(300, 2000), 10)
  expect_full_overview(layout.spans(600, 2000), 3)
}

// The last blocks are smaller than a row could be, so those have to be looked at after all.
test "an overview can show all of a table of ranges that has some values" {
  var sales = Layout { lists: ["store", "product", "week"] }.ranges(300, 5000)
  for at in 0..20 { sales.put(["s{at}", "p{at}", "w100"], 1) }
  expect_full_overview(sales, Int.max_value())
}
