// The owner's examples of runs of keys in a description, and their edges.

import gaps { Table, except, only }
import ./tables { numbered }

// Has a value for each key but the missing ones.
fn one_list(list: Text, keys: [Text], missing: [Text]) -> Table<Int> {
  var made = Table<Int>.new([list])
  made.add_keys(list, keys)
  for key in keys {
    if not missing.has(key) { made.put([key], 1) }
  }

  made
}

// The list has w0 to w39.
fn weeks(missing: [Int]) -> Table<Int> {
  one_list("week", numbered(40, "w"), missing.map(week => "w{week}"))
}

test "keys are only written as a run if they don't all fit" {
  block = weeks([1, 2, 3, 4, 5]).gaps()[0]
  expect "{block}" == "week: w1, w2, w3, w4, w5 (5 missing)"
  expect block.describe(each(4, 1)) == "week: w1 to w5 (5 missing)"
  expect block.describe(0) == "week: 5 keys (5 missing)"
}

test "a run has three keys or more and takes the room of one, and the rest are counted as keys" {
  block = weeks([0, 1, 2, 4, 5, 7, 9, 10, 11, 12, 14, 15, 16, 20]).gaps()[0]
  expect "{block}" == "week: w0 to w2, w4, w5, w7, w9 to w12 and 4 more (14 missing)"
  expect block.describe(2) == "week: w0 to w2, w4 and 10 more (14 missing)"
  expect block.describe(each(7, 13))
    == "week: w0 to w2, w4, w5, w7, w9 to w12, w14 to w16, w20 (14 missing)"

  expect block.describe(each(14, 1 << 56))
    == "week: w0, w1, w2, w4, w5, w7, w9, w10, w11, w12, w14, w15, w16, w20 (14 missing)"
}

test "the keys after all but are written the same way" {
  block = weeks(List.filled_by(36, at => at + 3)).gaps()[0]
  expect "{block}" == "week: all but w0, w1, w2, w39 (36 missing)"
  expect block.describe(2) == "week: all but w0 to w2, w39 (36 missing)"
  expect block.describe(1) == "week: all but w0 to w2 and 1 more (36 missing)"
  expect block.describe(0) == "week: all but 4 keys (36 missing)"
}

test "a run goes by the order in which keys were added" {
  months: List<Text> = "nov dec jan feb mar apr may jun jul aug sep oct".words().map(m => copy m)
  expect "{one_list("month", months, months[1..7]).gaps()[0]}" == "month: dec to may (6 missing)"
}

test "the ends of a run are quoted if they could be misread" {
  keys: List<Text> = [
    "home", "back to top", "help", "save", "open", "close", "go to", "total", "quit", "undo",
  ]

  expect "{one_list("message", keys, keys[1..7]).gaps()[0]}"
    == `message: "back to top" to "go to" (6 missing)`

  expect "{one_list("message", keys, ["back to top", "total"]).gaps()[0]}"
    == `message: "back to top", total (2 missing)`
}

test "a run never passes over a key that the query left out, whether or not it's missing" {
  owed = weeks(each([1, 2, 3, 4, 5, 6, 7, 8, 9], [1, 2, 3, 4, 6, 7, 8, 9]))
  expect "{owed.gaps(except("week", ["w5"]))[0]}" == "week: w1 to w4, w6 to w9 (8 missing)"
  expect "{owed.overview(1, except("week", ["w3", "w5"]))}"
    == "week: w1, w2, w4, w6 to w9 (7 missing)"

  expect owed.gaps(only("week", ["w8", "w2", "w6", "w4"]))[0].describe(2)
    == "week: w2, w4 and 2 more (4 missing)"
}

test "a run passes over a retired key, and an earlier block stays as it was" {
  var owed = weeks([1, 2, 3, 4, 6, 7, 8, 9])
  owed.retire("week", "w5")
  block = owed.gaps(except("week", [each("w0", "w5")]))[0]
  expect "{block}" == "week: w1 to w9 (8 missing)"

  owed.restore("week", "w5")
  expect "{block}" == "week: w1 to w9 (8 missing)"
  expect "{owed.gaps()[0]}" == "week: w1 to w4, w6 to w9 (8 missing)"
}

test "a retired key isn't one of a run's three" {
  var owed = weeks([1, 2, 3])
  owed.retire("week", "w2")
  expect owed.gaps()[0].describe(1) == "week: w1 and 1 more (2 missing)"
}
