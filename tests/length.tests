// Checks how many blocks a summary takes when some stores and some weeks are behind.

import gaps { Counts, Table, only }
import random
import ./tables { Layout, numbered }

// Store 64 + i lacks each week below 64 that has the bit i, and the same goes for week 64 + i.
fn six_and_six(lists: [Text] = ["store", "week"]) -> Table<Int> {
  Layout { lists }.reports(70, 70, (store, week) => {
    (early, late) = (min(store, week), max(store, week))
    early < 64 <= late and ((early >> (late - 64)) & 1) == 1
  })
}

fn expect_summary(owed: Table<Int>, missing: Int, max_blocks: Int) {
  blocks = owed.gaps()
  expect owed.counts().missing == missing and blocks.sum(block => block.size) == missing
  expect blocks.size <= max_blocks
}

test "six late stores and six late weeks take twelve blocks" {
  owed = six_and_six()
  expect owed.counts() == Counts { filled: 4516, missing: 384, exempt: 0 }
  expect_summary(owed, 384, 12)
}

test "a gap where a late store crosses a late week is in just one of their blocks" {
  var owed = six_and_six()
  for store in 64..70 {
    for week in 64..70 { owed.remove(["s{store}", "w{week}"]) }
  }

  expect_summary(owed, 420, 12)
}

test "a stray gap takes one more block" {
  var owed = six_and_six()
  for key in 1..=5 { owed.remove(["s{key}", "w{key}"]) }
  expect_summary(owed, 389, 17)
}

test "a late store that's retired, or a late week that's exempt, takes no block" {
  var owed = six_and_six()
  owed.retire("store", "s64")
  owed.exempt("holiday", only("week", ["w64"]))
  expect owed.counts() == Counts { filled: 4441, missing: 320, exempt: 69 }
  expect_summary(owed, 320, 10)
}

test "a list that makes no difference takes no blocks, wherever it's declared" {
  var lists: List<Text> = each(["store", "week"], ["week", "store"])
  lists.insert(each(0..3), "kind")
  expect_summary(six_and_six(lists), 1152, 12)
}

test "any number of new stores and weeks take two more blocks" {
  var owed = six_and_six()
  owed.add_keys("store", numbered(100_000, "new "))
  owed.add_keys("week", numbered(100_000, "new "))
  expect_summary(owed, 10_014_000_384, 14)
}

test "a late store that owes nothing for the new weeks still takes one block" {
  var owed = six_and_six(each(["store", "week"], ["week", "store"]))
  owed.exempt("closed", only("store", ["s64"]).except("week", numbered(70, "w")))
  owed.add_keys("week", numbered(100, "new "))
  expect_summary(owed, 384 + 69 * 100, 13)
}

test "a stray that lacks just one kind of report takes one more block" {
  var owed = six_and_six(["store", "week", "kind"])
  owed.remove(["s1", "w1", "k0"])
  expect_summary(owed, 1153, 13)
}

test "late keys share a block if they only differ where they cross others" {
  var owed = six_and_six()
  owed.add_keys("store", ["s70"])
  owed.add_keys("week", ["w70"])

  // s70 and w70 are like s64 and w64, but they also lack each other.
  for key in 0..70 {
    if key < 64 and key % 2 == 1 { continue }
    owed.put(["s70", "w{key}"], 1)
    owed.put(["s{key}", "w70"], 1)
  }

  expect_summary(owed, 449, 13)
}

test "stores that lack the same weeks still share a block" {
  owed = Layout { lists: ["store", "week"] }.reports(70, 70, (store, week) => store % 2 == week % 2)
  expect_summary(owed, 2450, 2)
}

test "ten of a thousand stores and ten of 520 weeks take twenty blocks" {
  var rng = random.new(1)
  coins = List.filled_by(1000, _ => List.filled_by(520, _ => rng.below(2) == 0))
  owed = Layout { lists: ["store", "week"] }.reports(1000, 520, (store, week) => {
    (store % 100 == 7 or week % 52 == 7) and coins[store][week]
  })

  expect owed.gaps().size <= 20
}

// Each of the gaps is a store and a week.
data Backlog { stores: Size, weeks: Size, gaps: Set<(Int, Int)>, max_blocks: Int }

fn some_keys(edit rng: random.Rng, size: Size, count: Int) -> List<Int> {
  var keys = List.filled_by(size, key => Int(key))
  rng.shuffle(edit keys)
  copy keys[..count]
}

// A late key has just enough gaps, or lacks everything, or is anywhere between.
fn late_gaps(edit rng: random.Rng, size: Size, least: Int) -> List<Int> {
  count = [least, least, size, least + rng.below(size - least)][rng.below(4)]
  some_keys(edit rng, size, count)
}

fn some_backlog(edit rng: random.Rng) -> Backlog {
  (late_stores, late_weeks, strays) = (rng.below(7), rng.below(7), rng.below(5))
  max_blocks = late_stores + late_weeks + strays
  (stores, weeks) = (Size(max_blocks + 2 + rng.below(40)), Size(max_blocks + 2 + rng.below(40)))

  var found = Set<(Int, Int)>()
  for store in some_keys(edit rng, stores, late_stores) {
    for week in late_gaps(edit rng, weeks, max_blocks + 1) { found.add((store, week)) }
  }

  for week in some_keys(edit rng, weeks, late_weeks) {
    for store in late_gaps(edit rng, stores, max_blocks + 1) { found.add((store, week)) }
  }

  // The strays may all be in one store, which then looks late but isn't.
  stray_stores = [1, stores][rng.below(2)]
  for _ in 0..strays { found.add((rng.below(stray_stores), rng.below(weeks))) }

  Backlog { stores, weeks, gaps: found, max_blocks }
}

// The lists come in any order. A further list may be the longest, with most of its keys exempt.
fn table_with(backlog: Backlog, further: [Text], edit rng: random.Rng) -> Table<Int> {
  var lists: List<Text> = ["store", "week"] + further
  rng.shuffle(edit lists)
  var owed = Layout { lists }.reports(backlog.stores, backlog.weeks, (store, week) => {
    backlog.gaps.has((store, week))
  })

  for list in further {
    unused = numbered(Size(rng.below(100)), "unused ")
    owed.add_keys(list, unused)
    owed.exempt("not used", only(list, unused))
  }

  owed
}

test "late stores, late weeks and strays take at most a block each" (seed: u32) {
  set_time_limit(120s)
  var rng = random.new(seed)
  backlog = some_backlog(edit rng)
  var owed = table_with(backlog, numbered(Size(rng.below(3)), "kind "), edit rng)

  // It makes no difference whether the rest are filled or exempt.
  for store in some_keys(edit rng, backlog.stores, 2) {
    done = some_keys(edit rng, backlog.weeks, backlog.weeks / 2)
      .filter(week => not backlog.gaps.has((store, week)))
    owed.exempt("closed", only("store", ["s{store}"]).only("week", done.map(week => "w{week}")))
  }

  expect owed.gaps().size <= backlog.max_blocks

  added = [0, 1, 5, 1000]
  owed.add_keys("store", numbered(Size(added[rng.below(4)]), "new "))
  owed.add_keys("week", numbered(Size(added[rng.below(4)]), "new "))
  expect owed.gaps().size <= backlog.max_blocks + 2

  old_keys = only("store", numbered(backlog.stores, "s")).only("week", numbered(backlog.weeks, "w"))
  expect owed.gaps(old_keys).size <= backlog.max_blocks
}
