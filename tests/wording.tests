// Reads descriptions and refusals back as a person would, with names that are made to mislead.

import gaps { Problem, Table }
import json
import random

const pieces: List<Text> = [
  "a",
  "é",
  "2",
  " ",
  ",",
  ", ",
  "; ",
  ": ",
  "all",
  "all but ",
  " and 2 more",
  "to",
  " to ",
  " (1 missing)",
  "\"",
  "\\",
  "\n",
  "\u{1b}",
  "\u{85}",
  "\u{a0}",
  "\u{2028}",
  "\u{202e}",
]

type Piece = Int where 0 <= it < pieces.size
type Name = List<Piece> where it.size <= 3
type Keys = List<(Name, Bool)> where it.size <= 6
type MaxKeys = Int where 1 <= it <= 6

fn spelled(name: Name) -> Text { name.map(piece => pieces[piece]).join("") }

// A line in which each quoted name has been replaced by "#" and its position in `quoted`.
type Reading { line: Text = "", quoted: List<Text> = [] }

fn Reading.new(text: Str) -> Reading {
  expect not text.chars.any(c => c.is_unsafe_to_print())

  var reading = Reading {}, rest = text
  while rest.find('"') is some(start) {
    var end = start + 1
    while rest[end] != '"' {
      end += if rest[end] == '\\' { 2 } else { 1 }
    }

    reading.line.add("{rest[..start]}#{reading.quoted.size}")
    reading.quoted.push(json.unquote(rest[start..end + 1]) else panic("it's a JSON string"))
    rest = rest[end + 1..]
  }

  reading.line.add(rest)
  reading
}

fn Reading.name(self, word: Str) -> Text {
  if word.strip_prefix("#")?.to_int() is some(at) { return @quoted[at] }

  // Nobody can see a name that's empty, or the space around one.
  chars = word.char_list()
  expect chars.size > 0 and not chars[0].is_space() and not chars[chars.size - 1].is_space()
  word
}

// Expects words such as "a, c to f and 2 more" to stand for these keys, out of all the list's.
fn Reading.expect_keys(self, words: Str, keys: [Text], all: [Text]) {
  (names, more) = if words.ends_with(" more") {
    words.cut_last_text(" and ")
  } else {
    (words, none)
  }

  var named = List<Text>()
  for span in names.split_text(", ") {
    ends = span.split_text(" to ").map(word => all.find(@name(word)) else panic("it's a key"))
    expect ends.size == 1 or (ends.size == 2 and ends[1] - ends[0] >= 2)
    named.extend(all[ends[0]..ends[ends.size - 1] + 1])
  }

  expect named == keys.first_items(named.size)
  expect more == if named.size < keys.size { "{keys.size - named.size} more" } else { none }
}

test "a description reads back as the block's own keys" (
  list: Name,
  keys: Keys,
  max_keys: MaxKeys,
) {
  list_name = spelled(list)
  var made = Table<Int>.new([list_name])
  for (key, is_filled) in keys {
    made.add_keys(list_name, [spelled(key)])
    if is_filled { made.put([spelled(key)], 1) }
  }

  all = made.keys(list_name)
  for block in made.gaps() {
    reading = Reading(block.describe(max_keys))
    side = reading.line.strip_suffix(" ({block.size} missing)") else panic("it ends with its size")
    (name, some(words)) = side.cut_text(": ") else panic("a side begins with its list's name")
    expect reading.name(name) == list_name and not side.contains("; ")

    if words.strip_prefix("all but ") is some(others) {
      reading.expect_keys(others, all.filter(key => not block.has([key])), all)
    } else if words == "all" or words.starts_with("all ") {
      expect words == "all {block.size}" and block.keys(list_name) == all
    } else {
      reading.expect_keys(words, block.keys(list_name), all)
    }
  }
}

// All that Unicode calls white space.
const spaces = "\t\n\u{b}\u{c}\r \u{85}\u{a0}\u{1680}\u{2000}\u{2001}\u{2002}\u{2003}\u{2004}"
  + "\u{2005}\u{2006}\u{2007}\u{2008}\u{2009}\u{200a}\u{2028}\u{2029}\u{202f}\u{205f}\u{3000}"

// Gives a list and its one key this name, and returns what a block and an overview then quote.
fn where_quoted(name: Str) -> List<List<Text>> {
  var made = Table<Int>.new([name])
  made.add_keys(name, [name])
  ["{made.gaps()[0]}", "{made.overview(0)}"].map(line => Reading(line).quoted)
}

// The test above shows that a name with plain spaces can't be misread.
test "a name is quoted just when it would be with plain spaces, or is unsafe to print" (
  name: Name,
  seed: u32,
) {
  var rng = random.new(seed), plain = "", spaced = ""
  for c in spelled(name).chars {
    is_space = spaces.char_list().has(c)
    plain.push_char(if is_space { ' ' } else { c })
    spaced.push_char(if is_space { spaces.char_list()[rng.below(25)] } else { c })
  }

  is_unclear =
    not where_quoted(plain)[0].is_empty() or spaced.chars.any(c => c.is_unsafe_to_print())
  expect where_quoted(spaced) == if is_unclear { [[spaced, spaced], [spaced]] } else { [[], []] }
}

test "a refusal reads back as the names that were given" (list: Name, key: Name) {
  named = gaps.ListKey { list: spelled(list), key: spelled(key) }
  expect Reading("{Problem.repeated_list(named.list)}").quoted == [named.list]
  expect Reading("{Problem.unknown_list(named.list)}").quoted == [named.list]
  expect Reading("{Problem.unknown_key(named)}").quoted == [named.list, named.key]
  expect Reading("{Problem.retired_key(named)}").quoted == [named.key, named.list]
}
