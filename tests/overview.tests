// The owner's examples of overviews, and their edges.

import gaps { ListKey, Overview, Table, except, only }
import ./tables { Layout, numbered }

// No store has reported w103, s7 has been silent since w60, and each store has one stray gap.
fn late_reports(lists: [Text] = ["store", "week"]) -> Table<Int> {
  Layout { lists }.reports(400, 104, (store, week) => {
    week == 103 or (store == 7 and week >= 60) or week == store % 100
  })
}

fn sizes(found: Overview) -> List<Int> { found.blocks.map(block => block.size) }

fn last_line(found: Overview) -> Text { copy "{found}".lines().last() else panic("no text") }

test "a late week and a silent store come first, and the strays are counted" {
  owed = late_reports()
  expect owed.counts().missing == 843 and owed.gaps().size == 101
  expect "{owed.overview(2)}" == """
    store: all 400; week: w103 (400 missing)
    store: s7; week: w7, w60 to w102 (44 missing)
    399 not shown (store: 399 keys; week: 100 keys)
    """

  three = owed.overview(3)
  expect three.blocks[2].keys("store") == ["s0", "s100", "s200", "s300"]
  expect three.blocks[2].keys("week") == ["w0"]
  expect last_line(three) == "395 not shown (store: 395 keys; week: 99 keys)"
  expect "{owed.overview(0)}" == "843 not shown (store: 400 keys; week: 104 keys)"
}

test "an overview is of the selected slice, with any limit" {
  owed = late_reports()
  s7 = only("store", ["s7"])
  all = owed.overview(each(1_000_000_000, Int.max_value()), s7)
  expect "{all}" == "store: s7; week: w7, w60 to w103 (45 missing)"
  expect owed.gaps(s7).map(block => "{block}") == ["{all}"]
  expect all.left_out == 0 and all.left_out_key_count("week") == 0
  expect "{owed.overview(0, s7)}" == "45 not shown (store: 1 key; week: 45 keys)"
  expect "{owed.overview(each(0, 5), only("store", ["s0"]).only("week", ["w1"]))}"
    == "nothing missing"

  expect owed.overview(0, only("store", ["s400"])) fails :unknown_key(ListKey {
    list: "store",
    key: "s400",
  })

  expect all.left_out_key_count("shop") fails :unknown_list("shop")
}

test "what's exempt or retired is in no block and no count, and an earlier overview stays as it was" {
  var owed = late_reports()
  earlier = owed.overview(2)
  text = "{earlier}"
  owed.exempt("too soon", earlier.blocks[0].selection())
  expect "{owed.overview(1)}" == text.lines()[1..].join("\n")

  owed.retire("store", "s7")
  expect sizes(owed.overview(1)) == [4]
  expect last_line(owed.overview(1)) == "395 not shown (store: 395 keys; week: 99 keys)"
  expect "{earlier}" == text and earlier.blocks[1].has(["s7", "w60"])
}

test "a list that makes no difference is taken whole, wherever it's declared" {
  var lists: List<Text> = each(["store", "week"], ["week", "store"])
  lists.insert(each(0..3), "kind")
  found = late_reports(lists).overview(2)
  expect sizes(found) == [1200, 132] and found.left_out == 1197

  counts = Map<Text, Int>.of_pairs([("store", 399), ("week", 100), ("kind", 3)])
  for list in lists { expect found.left_out_key_count(list) == counts[list] }
  expect last_line(found)
    == "1,197 not shown ({lists.map(list => "{list}: {counts[list]} keys").join("; ")})"
}

test "100,000 new stores and weeks take two blocks" {
  var owed = late_reports()
  owed.add_keys("store", numbered(100_000, "s", first: 400))
  owed.add_keys("week", numbered(100_000, "w", first: 104))
  expect owed.counts().missing == 10_050_400_843

  found = owed.overview(3)
  expect sizes(found) == [10_040_100_400, 10_300_000, 44] and found.left_out == 399
  expect found.blocks[0].keys("week") == numbered(100_001, "w", first: 103)
  expect found.blocks[1].keys("store") == numbered(100_000, "s", first: 400)
  expect "{found}" == """
    store: all 100,400; week: all but w0 to w102 (10,040,100,400 missing)
    store: all but s0 to s399; week: w0 to w102 (10,300,000 missing)
    store: s7; week: w7, w60 to w102 (44 missing)
    399 not shown (store: 399 keys; week: 100 keys)
    """

  expect "{owed.overview(0)}"
    == "10,050,400,843 not shown (store: 100,400 keys; week: 100,104 keys)"
}

test "a table with no values is one block" {
  var owed = late_reports()
  for entry in owed.entries() { owed.remove(entry.combination) }
  expect "{owed.overview(5)}" == "store: all 400; week: all 104 (41,600 missing)"
}

test "a release that twenty languages lack comes before the language that has nothing" {
  var texts = Table<Int>.new(["message", "language"])
  texts.add_keys("message", numbered(3000, "m"))
  texts.add_keys("language", numbered(30, "l"))
  for message in 0..3000 {
    for language in 0..29 {
      is_gap = message == language or (1 <= language <= 20 and message >= 2700)
      if not is_gap { texts.put(["m{message}", "l{language}"], 1) }
    }
  }

  expect texts.counts().missing == 9029 and texts.gaps().size == 30
  expect "{texts.overview(2)}" == """
    message: m2700 to m2999; language: all but l0, l21 to l28 (6,300 missing)
    message: all but m2700 to m2999; language: l29 (2,700 missing)
    29 not shown (message: 29 keys; language: 29 keys)
    """
}

test "a block that only shows once another is taken goes first if it's larger" {
  var owed = Table<Int>.new(["store", "week"])
  owed.add_keys("store", numbered(4, "s"))
  owed.add_keys("week", numbered(4, "w"))
  for key in 0..4 { owed.put(["s{key}", "w{key}"], 1) }

  // Every row has three gaps. Taking w1's and w2's leaves s1 and s2 with the same two.
  expect sizes(owed.overview(1)) == [3]
  expect "{owed.overview(2).blocks[0]}" == "store: s1, s2; week: w0, w3 (4 missing)"
}

test "the last line quotes a name that could be misread" {
  var odd = Table<Int>.new(["a; b", "all", "line\nbreak"])
  expect "{odd.overview(1)}" == "nothing missing"

  for list in odd.list_names() { odd.add_keys(list, ["x"]) }
  expect "{odd.overview(0)}" == `1 not shown ("a; b": 1 key; "all": 1 key; "line\nbreak": 1 key)`
}
