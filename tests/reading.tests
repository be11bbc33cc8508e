// Makes names that are meant to mislead, and reads a line that has them as a person would.

import json

const pieces: List<Text> = [
  "a",
  "é",
  "2",
  " ",
  ",",
  ", ",
  "; ",
  ": ",
  "all",
  "all but ",
  " and 2 more",
  "to",
  " to ",
  " (1 missing)",
  "\"",
  "\\",
  "\n",
  "\u{1b}",
  "\u{85}",
  "\u{a0}",
  "\u{2028}",
  "\u{202e}",
]

pub type Piece = Int where 0 <= it < pieces.size
pub type Name = List<Piece> where it.size <= 3

pub fn spelled(name: Name) -> Text { name.map(piece => pieces[piece]).join("") }

// A line in which each quoted name has been replaced by "#" and its position in `quoted`.
pub type Reading { pub line: Text = "", pub quoted: List<Text> = [] }

pub fn Reading.new(text: Str) -> Reading {
  expect not text.chars.any(c => c.is_unsafe_to_print())

  var reading = Reading {}, rest = text
  while rest.find('"') is some(start) {
    var end = start + 1
    while rest[end] != '"' {
      end += if rest[end] == '\\' { 2 } else { 1 }
    }

    reading.line.add("{rest[..start]}#{reading.quoted.size}")
    reading.quoted.push(json.unquote(rest[start..end + 1]) else panic("it's a JSON string"))
    rest = rest[end + 1..]
  }

  reading.line.add(rest)
  reading
}

pub fn Reading.name(self, word: Str) -> Text {
  if word.strip_prefix("#")?.to_int() is some(at) { return @quoted[at] }

  // Nobody can see a name that's empty, or the space around one.
  chars = word.char_list()
  expect chars.size > 0 and not chars[0].is_space() and not chars[chars.size - 1].is_space()
  word
}

// Expects words such as "a, c to f and 2 more" to stand for these keys, out of all the list's.
pub fn Reading.expect_keys(self, words: Str, keys: [Text], all: [Text]) {
  (names, more) = if words.ends_with(" more") {
    words.cut_last_text(" and ")
  } else {
    (words, none)
  }

  var named = List<Text>()
  for span in names.split_text(", ") {
    ends = span.split_text(" to ").map(word => all.find(@name(word)) else panic("it's a key"))
    expect ends.size == 1 or (ends.size == 2 and ends[1] - ends[0] >= 2)
    named.extend(all[ends[0]..ends[ends.size - 1] + 1])
  }

  expect named == keys.first_items(named.size)
  expect more == if named.size < keys.size { "{keys.size - named.size} more" } else { none }
}
