// How a block is described: its line, its runs of keys and the quoting of names, which refusals
// share.

import gaps { Problem, Selection, Table, except, only }
import random
import ./model/drawing { shuffled }
import ./model/model { model_of }
import ./reading { Name, Reading, spelled }
import ./tables { numbered, translations }

test "a block is described in one line" {
  var texts = translations()
  texts.add_keys("message", ["yes", "no", "old"])
  texts.retire("message", "old")
  expect "{texts.gaps()[0]}" == "message: all 5; language: all 2 (10 missing)"
  texts.exempt("a picture", only("message", ["logo"]))
  expect "{texts.gaps()[0]}" == "message: all but logo; language: all 2 (8 missing)"
  expect texts.gaps()[0].describe(0) == "message: all but 1 key; language: all 2 (8 missing)"
}

test "a description says all only of a whole list, and counts the keys that it doesn't name" {
  found = translations().gaps(except("message", ["bye"]).only("language", ["fr"]))[0]
  expect found.describe(2) == "message: hello, logo; language: fr (2 missing)"
  expect found.describe(1) == "message: hello and 1 more; language: fr (2 missing)"
}

test "a description names keys unless all but a few is shorter, and at most five of them" {
  var weeks = Table<Int>.new(["store", "week"])
  weeks.add_keys("store", ["York"])
  weeks.add_keys("week", ["W1", "W2", "W3"])
  weeks.put(["York", "W2"], 1)
  expect "{weeks.gaps()[0]}" == "store: York; week: W1, W3 (2 missing)"

  weeks.add_keys("week", List.filled_by(1200, at => "W{at + 4}"))
  expect "{weeks.gaps()[0]}" == "store: York; week: all but W2 (1,202 missing)"
  expect "{weeks.gaps(except("week", ["W1"]))[0]}"
    == "store: York; week: W3 to W1203 (1,201 missing)"

  weeks.exempt("closed", only("week", ["W4", "W6", "W8", "W10", "W12"]))
  expect "{weeks.gaps(except("week", ["W1"]))[0]}"
    == "store: York; week: W3, W5, W7, W9, W11 and 1,191 more (1,196 missing)"
}

// Has a value for each key but the missing ones.
fn one_list(list: Text, keys: [Text], missing: [Text]) -> Table<Int> {
  var made = Table<Int>.new([list])
  made.add_keys(list, keys)
  for key in keys {
    if not missing.has(key) { made.put([key], 1) }
  }

  made
}

// The list has w0 to w39.
fn weeks(missing: [Int]) -> Table<Int> {
  one_list("week", numbered(40, "w"), missing.map(week => "w{week}"))
}

test "keys are only written as a run if they don't all fit" {
  block = weeks([1, 2, 3, 4, 5]).gaps()[0]
  expect "{block}" == "week: w1, w2, w3, w4, w5 (5 missing)"
  expect block.describe(each(4, 1)) == "week: w1 to w5 (5 missing)"
  expect block.describe(0) == "week: 5 keys (5 missing)"
}

test "a run has three keys or more and takes the room of one, and the rest are counted as keys" {
  block = weeks([0, 1, 2, 4, 5, 7, 9, 10, 11, 12, 14, 15, 16, 20]).gaps()[0]
  expect "{block}" == "week: w0 to w2, w4, w5, w7, w9 to w12 and 4 more (14 missing)"
  expect block.describe(2) == "week: w0 to w2, w4 and 10 more (14 missing)"
  expect block.describe(each(7, 13))
    == "week: w0 to w2, w4, w5, w7, w9 to w12, w14 to w16, w20 (14 missing)"

  expect block.describe(each(14, 1 << 56))
    == "week: w0, w1, w2, w4, w5, w7, w9, w10, w11, w12, w14, w15, w16, w20 (14 missing)"
}

test "the keys after all but are written the same way" {
  block = weeks(List.filled_by(36, at => at + 3)).gaps()[0]
  expect "{block}" == "week: all but w0, w1, w2, w39 (36 missing)"
  expect block.describe(2) == "week: all but w0 to w2, w39 (36 missing)"
  expect block.describe(1) == "week: all but w0 to w2 and 1 more (36 missing)"
  expect block.describe(0) == "week: all but 4 keys (36 missing)"
}

test "a run goes by the order in which keys were added" {
  months: List<Text> = "nov dec jan feb mar apr may jun jul aug sep oct".words().map(m => copy m)
  expect "{one_list("month", months, months[1..7]).gaps()[0]}" == "month: dec to may (6 missing)"
}

test "the ends of a run are quoted if they could be misread" {
  keys: List<Text> = [
    "home", "back to top", "help", "save", "open", "close", "go to", "total", "quit", "undo",
  ]

  expect "{one_list("message", keys, keys[1..7]).gaps()[0]}"
    == `message: "back to top" to "go to" (6 missing)`

  expect "{one_list("message", keys, ["back to top", "total"]).gaps()[0]}"
    == `message: "back to top", total (2 missing)`
}

test "a run never passes over a key that the query left out, whether or not it's missing" {
  owed = weeks(each([1, 2, 3, 4, 5, 6, 7, 8, 9], [1, 2, 3, 4, 6, 7, 8, 9]))
  expect "{owed.gaps(except("week", ["w5"]))[0]}" == "week: w1 to w4, w6 to w9 (8 missing)"
  expect "{owed.overview(1, except("week", ["w3", "w5"]))}"
    == "week: w1, w2, w4, w6 to w9 (7 missing)"

  expect owed.gaps(only("week", ["w8", "w2", "w6", "w4"]))[0].describe(2)
    == "week: w2, w4 and 2 more (4 missing)"
}

test "a run passes over a retired key, and an earlier block stays as it was" {
  var owed = weeks([1, 2, 3, 4, 6, 7, 8, 9])
  owed.retire("week", "w5")
  block = owed.gaps(except("week", [each("w0", "w5")]))[0]
  expect "{block}" == "week: w1 to w9 (8 missing)"

  owed.restore("week", "w5")
  expect "{block}" == "week: w1 to w9 (8 missing)"
  expect "{owed.gaps()[0]}" == "week: w1 to w4, w6 to w9 (8 missing)"
}

test "a retired key isn't one of a run's three" {
  var owed = weeks([1, 2, 3])
  owed.retire("week", "w2")
  expect owed.gaps()[0].describe(1) == "week: w1 and 1 more (2 missing)"
}

type KeyRole = missing | filled | retired | unselected

fn expect_same_descriptions(roles: [KeyRole]) {
  var rng = random.new(0), model = model_of([roles.size]), selected = Selection {}
  for at, role in roles {
    match role {
      :missing => {}
      :filled => model.values[["key {at}"]] = 1
      :retired => model.lists[0][at].is_retired = true
      :unselected => selected = selected.except("0", ["key {at}"])
    }
  }

  real = shuffled(model, edit rng)
  for block in real.gaps(selected) + real.overview(1, selected).blocks {
    for room in 0..=roles.size {
      expect block.describe(room) == model.description(selected, block, room)
    }
  }
}

test "every description of a list of six keys agrees with the model" {
  set_time_limit(120s)
  expect_same_descriptions(List.filled_by(6, _ => each(KeyRole.all)))
}

// Keys come in stretches, so that there are long runs, and blocks that have all but a few.
test "a description of a long list agrees with the model" (seed: u32) {
  var rng = random.new(seed), roles = List<KeyRole>()
  kinds = 2 + rng.below(3)
  for _ in 0..rng.below(12) {
    roles.grow_by(rng.below(9), :missing)
    roles.grow_by(1 + rng.below(4), KeyRole.all[rng.below(kinds)])
  }

  expect_same_descriptions(roles)
}

test "a key that could be misread is quoted, so that a description is one true line" {
  keys: List<Text> = ["Yes, please", "Dear user,\nwelcome", "", "all 6", "10:30", `5" wide`]
  var texts = Table<Text>.new(["message"])
  texts.add_keys("message", keys)
  expect keys.map(key => "{texts.gaps(only("message", [key]))[0]}") == [
    `message: "Yes, please" (1 missing)`,
    `message: "Dear user,\nwelcome" (1 missing)`,
    `message: "" (1 missing)`,
    `message: "all 6" (1 missing)`,
    `message: 10:30 (1 missing)`,
    `message: "5\" wide" (1 missing)`,
  ]

  expect "{Problem.unknown_list("a\"\n\u{1b}[2J")}" == `there is no list named "a\"\n\u001b[2J"`
}

test "a key or a list's name is quoted if one of its words is to" {
  (name, is_quoted) = each(
    ("to", true),
    ("to do", true),
    ("go to", true),
    ("back  to top", true),
    ("total", false),
    ("go into it", false),
    ("To", false),
    ("up-to-date", false),
  )

  var texts = Table<Text>.new([name])
  texts.add_keys(name, [name])
  written = if is_quoted { "\"{name}\"" } else { "{name}" }
  expect "{texts.gaps()[0]}" == "{written}: {written} (1 missing)"
  expect "{texts.overview(0)}" == "1 not shown ({written}: 1 key)"
}

test "a key is quoted for its words, whatever kind of space is between them" {
  space = each("\u{a0}", "\u{202f}", "\u{2009}", "\u{3000}")
  (words, is_quoted) = each(
    ("a_to_b", true),
    ("all_but_a", true),
    ("a_and_3_more", true),
    ("a:_b", true),
    ("10_km", false),
  )

  key = words.replace("_", space)
  var owed = Table<Int>.new(["week"])
  owed.add_keys("week", ["a", "b", key])
  for filled in ["a", "b"] { owed.put([filled], 1) }

  written = if is_quoted { "\"{key}\"" } else { key }
  expect "{owed.gaps()[0]}" == "week: {written} (1 missing)"
}

type Keys = List<(Name, Bool)> where it.size <= 6
type MaxKeys = Int where 1 <= it <= 6

test "a description reads back as the block's own keys" (
  list: Name,
  keys: Keys,
  max_keys: MaxKeys,
) {
  list_name = spelled(list)
  var made = Table<Int>.new([list_name])
  for (key, is_filled) in keys {
    made.add_keys(list_name, [spelled(key)])
    if is_filled { made.put([spelled(key)], 1) }
  }

  all = made.keys(list_name)
  for block in made.gaps() {
    reading = Reading(block.describe(max_keys))
    side = reading.line.strip_suffix(" ({block.size} missing)") else panic("it ends with its size")
    (name, some(words)) = side.cut_text(": ") else panic("a side begins with its list's name")
    expect reading.name(name) == list_name and not side.contains("; ")

    if words.strip_prefix("all but ") is some(others) {
      reading.expect_keys(others, all.filter(key => not block.has([key])), all)
    } else if words == "all" or words.starts_with("all ") {
      expect words == "all {block.size}" and block.keys(list_name) == all
    } else {
      reading.expect_keys(words, block.keys(list_name), all)
    }
  }
}

// All that Unicode calls white space.
const spaces = "\t\n\u{b}\u{c}\r \u{85}\u{a0}\u{1680}\u{2000}\u{2001}\u{2002}\u{2003}\u{2004}"
  + "\u{2005}\u{2006}\u{2007}\u{2008}\u{2009}\u{200a}\u{2028}\u{2029}\u{202f}\u{205f}\u{3000}"

// Gives a list and its one key this name, and returns what a block and an overview then quote.
fn where_quoted(name: Str) -> List<List<Text>> {
  var made = Table<Int>.new([name])
  made.add_keys(name, [name])
  ["{made.gaps()[0]}", "{made.overview(0)}"].map(line => Reading(line).quoted)
}

// The test above shows that a name with plain spaces can't be misread.
test "a name is quoted just when it would be with plain spaces, or is unsafe to print" (
  name: Name,
  seed: u32,
) {
  var rng = random.new(seed), plain = "", spaced = ""
  for c in spelled(name).chars {
    is_space = spaces.char_list().has(c)
    plain.push_char(if is_space { ' ' } else { c })
    spaced.push_char(if is_space { spaces.char_list()[rng.below(25)] } else { c })
  }

  is_unclear =
    not where_quoted(plain)[0].is_empty() or spaced.chars.any(c => c.is_unsafe_to_print())
  expect where_quoted(spaced) == if is_unclear { [[spaced, spaced], [spaced]] } else { [[], []] }
}

test "a refusal reads back as the names that were given" (list: Name, key: Name) {
  named = gaps.ListKey { list: spelled(list), key: spelled(key) }
  expect Reading("{Problem.repeated_list(named.list)}").quoted == [named.list]
  expect Reading("{Problem.unknown_list(named.list)}").quoted == [named.list]
  expect Reading("{Problem.unknown_key(named)}").quoted == [named.list, named.key]
  expect Reading("{Problem.retired_key(named)}").quoted == [named.key, named.list]
}
