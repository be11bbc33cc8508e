import ./tests/tables { translations }

test "a table needs lists with different names" {
  expect Table<Int>.new([]) fails :no_lists
  expect Table<Int>.new(["week", "store", "week"]) fails :repeated_list("week")
  expect translations().list_names() == ["message", "language"]
}

test "a list keeps its keys in order, and has none twice" {
  var texts = translations()
  texts.add_keys("language", ["de", "en", "de"])
  expect texts.keys("language") == ["en", "fr", "de"]
  expect texts.add_keys("tongue", ["es"]) fails :unknown_list("tongue")
}

test "a value can be stored, replaced and removed" {
  var texts = translations()
  expect texts.put(["hello", "fr"], "Salut") is none
  expect texts.put(["hello", "fr"], "Bonjour") == "Salut"
  expect texts.get(["hello", "fr"]) == "Bonjour" and texts.get(["hello", "en"]) is none
  expect texts.entries() == [Entry<Text> { combination: ["hello", "fr"], value: "Bonjour" }]
  expect texts.remove(["hello", "fr"]) == "Bonjour"
  expect texts.remove(["hello", "fr"]) is none and texts.get(["hello", "fr"]) is none
}

test "a combination needs one known key from each list, in order" {
  var texts = translations()
  expect texts.put(["hello"], "?") fails :wrong_key_count(KeyCount { expected: 2, given: 1 })
  expect texts.status(["hello", "en", "fr"]) fails :wrong_key_count(KeyCount {
    expected: 2,
    given: 3,
  })

  expect texts.put(["fr", "hello"], "?") fails :unknown_key(ListKey { list: "message", key: "fr" })
  expect texts.get(["hello"]) is none and texts.get(["hello", "xx"]) is none
  expect texts.entries().is_empty()
}

test "a refusal says what was wrong" {
  week = ListKey { list: "week", key: "54" }
  expect "{Problem.unknown_key(week)}" == `the list "week" has no key "54"`
  expect "{Problem.retired_key(week)}" == `the key "54" of the list "week" is retired`
  expect "{Problem.no_lists}" == "a table needs at least one list"
  expect "{Problem.repeated_list("week")}" == `two lists are named "week"`
  expect "{Problem.unknown_list("wek")}" == `there is no list named "wek"`
  expect "{Problem.wrong_key_count(KeyCount { expected: 2, given: 3 })}"
    == "a combination needs 2 keys, but got 3"

  expect "{Problem.too_many_combinations}"
    == "the slice has more than 2^63 - 1 combinations, so ask about less"
}

test "keys and names are compared byte for byte" {
  var texts = translations()
  texts.add_keys("language", ["EN", "en ", ""])
  texts.put(["hello", "en"], "Hello")
  expect texts.keys("language") == ["en", "fr", "EN", "en ", ""]
  expect texts.status(["hello", each("EN", "en ", "")]) == :missing
  expect texts.keys("Language") fails :unknown_list("Language")
}

test "a retired key's values are set aside until it's restored" {
  var texts = translations()
  texts.put(["hello", "en"], "Hello")
  texts.retire("language", "en")
  expect texts.keys("language") == ["fr"] and texts.retired_keys("language") == ["en"]
  expect texts.get(["hello", "en"]) is none and texts.entries().is_empty()
  expect texts.set_aside() == [Entry<Text> { combination: ["hello", "en"], value: "Hello" }]

  texts.restore("language", "en")
  expect texts.keys("language") == ["en", "fr"]
  expect texts.get(["hello", "en"]) == "Hello" and texts.set_aside().is_empty()
}

test "a value with two retired keys comes back when both are restored" {
  var texts = translations()
  texts.put(["hello", "en"], "Hello")
  texts.retire("language", "en")
  texts.retire("message", "hello")
  texts.restore("language", "en")
  expect texts.get(["hello", "en"]) is none
  texts.restore("message", "hello")
  expect texts.get(["hello", "en"]) == "Hello"
}

test "a retired key can't be written to or added again" {
  var texts = translations()
  texts.retire("language", "en")
  english = ListKey { list: "language", key: "en" }
  expect texts.put(["hello", "en"], "Hi") fails :retired_key(english)
  expect texts.remove(["hello", "en"]) fails :retired_key(english)
  expect texts.add_keys("language", ["de", "en"]) fails :retired_key(english)
  expect texts.keys("language") == ["fr"]
  expect texts.restore("language", "de") fails :unknown_key(_)
}

test "an exemption covers new keys, unless it names the ones that it covers" {
  var texts = translations()
  texts.exempt("a picture", only("message", ["logo"]))
  texts.exempt("a sample", only("message", ["bye"]).except("language", ["en"]))
  texts.exempt("too formal", only("message", ["hello"]).only("language", ["en", "fr"]))
  texts.add_keys("language", ["de"])
  expect texts.status(["logo", "de"]) == :exempt and texts.status(["bye", "de"]) == :exempt
  expect texts.status(["hello", "de"]) == :missing and texts.status(["bye", "en"]) == :missing
}

test "a combination is exempt until all of its exemptions are lifted, and keeps its value" {
  var texts = translations()
  texts.put(["logo", "fr"], "Acme")
  texts.exempt("a picture", only("message", ["logo"]))
  texts.exempt("postponed", only("language", ["fr"]))
  texts.exempt("postponed", only("message", ["bye"]))
  expect texts.lift_exemptions("postponed") == 2 and texts.lift_exemptions("postponed") == 0
  expect texts.exemptions().map(each => each.reason) == ["a picture"]
  expect texts.status(["logo", "fr"]) == :exempt and texts.get(["logo", "fr"]) == "Acme"
  expect texts.lift_exemptions("a picture") == 1
  expect texts.status(["logo", "fr"]) == :filled
}

test "exemptions are listed as they were given, in order" {
  var texts = translations()
  sample = only("message", ["bye", "hello"]).except("language", ["en"])
  texts.exempt("a sample", sample)
  texts.exempt("a picture", only("message", ["logo"]))
  expect texts.exemptions() == [
    Exemption { reason: "a sample", selection: sample },
    Exemption { reason: "a picture", selection: only("message", ["logo"]) },
  ]
}

test "a misspelled exemption is refused" {
  var texts = translations()
  expect texts.exempt("typo", only("mesage", ["logo"])) fails :unknown_list("mesage")
  expect texts.exempt("typo", except("message", ["lgoo"])) fails :unknown_key(_)
  expect texts.exemptions().is_empty()
}

test "a misspelled query is refused, and not answered as if nothing were missing" {
  texts = translations()
  expect texts.counts(only("tongue", ["en"])) fails :unknown_list("tongue")
  expect texts.counts_by("message", only("language", ["xx"])) fails :unknown_key(_)
  expect texts.gaps(only("language", []).except("language", ["xx"])) fails :unknown_key(_)
}

test "overlapping exemptions are counted once, even where there's a value" {
  var texts = translations()
  texts.put(["hello", "en"], "Hello")
  texts.put(["logo", "fr"], "Acme")
  texts.exempt("a picture", only("message", ["logo"]))
  texts.exempt("postponed", only("language", ["fr"]))
  expect texts.counts() == Counts { filled: 1, missing: 1, exempt: 4 }
  expect texts.counts(only("message", ["hello"])) == Counts { filled: 1, missing: 0, exempt: 1 }
  expect texts.counts(only("message", ["hello"])).is_complete()
  expect "{texts.counts()}" == "1 filled, 1 missing, 4 exempt"
}

test "a slice with one gap isn't complete" {
  var texts = translations()
  hello = only("message", ["hello"])
  texts.put(["hello", "en"], "Hello")
  expect not texts.counts(hello).is_complete()
  texts.put(["hello", "fr"], "Bonjour")
  expect texts.counts(hello).is_complete()
}

test "a new key is owed values at once, and a retired one isn't counted" {
  var texts = translations()
  texts.put(["hello", "en"], "Hello")
  texts.add_keys("language", ["de"])
  expect texts.counts() == Counts { filled: 1, missing: 8, exempt: 0 }
  texts.retire("language", "en")
  expect texts.counts() == Counts { filled: 0, missing: 6, exempt: 0 }
  expect texts.counts(only("language", ["en"])).total() == 0
}

test "counts can be broken down by a list" {
  var texts = translations()
  texts.put(["hello", "en"], "Hello")
  texts.exempt("postponed", only("language", ["fr"]).only("message", ["bye"]))
  by_language = texts.counts_by("language", except("message", ["logo"]))
  expect by_language.map((language, found) => "{language}: {found}")
    == ["en: 1 filled, 1 missing, 0 exempt", "fr: 0 filled, 1 missing, 1 exempt"]

  expect texts.counts_by("tongue") fails :unknown_list("tongue")
}

fn sides(found: Block) -> Text {
  "{found.keys("message").join(" ")} / {found.keys("language").join(" ")}"
}

test "a new message and a new language leave two blocks" {
  var texts = translations()
  for message in texts.keys("message") {
    for language in texts.keys("language") { texts.put([message, language], "done") }
  }

  expect texts.gaps().is_empty()
  texts.add_keys("language", ["de"])
  texts.add_keys("message", ["thanks"])
  expect texts.gaps().map(sides) == ["hello bye logo thanks / de", "thanks / en fr"]
  expect texts.gaps(only("language", ["fr"])).map(sides) == ["thanks / fr"]
}

test "a summary goes by whichever list takes fewer blocks" {
  var texts = translations()
  texts.add_keys("message", List.filled_by(10, at => "old {at}"))
  texts.add_keys("language", List.filled_by(6, at => "language {at}"))
  texts.exempt("old", except("message", ["hello", "bye", "logo"]))

  // Each of the eight languages lacks a different set of the three messages.
  for at, language in texts.keys("language") {
    for bit, message in ["hello", "bye", "logo"] {
      if ((at >> bit) & 1) == 1 { texts.put([message, language], "done") }
    }
  }

  expect texts.gaps().size == 3
}

test "a summary tries each of three lists, even to save one block" {
  var texts = Table<Text>.new(["message", "language", "edition"])
  texts.add_keys("message", ["hello", "bye", "logo", "icon"])
  texts.add_keys("language", ["en", "fr", "de"])
  texts.add_keys("edition", ["web"])
  texts.exempt("a picture", only("message", ["logo", "icon"]))
  texts.put(["hello", "en", "web"], "Hello")
  texts.put(["bye", "fr", "web"], "Au revoir")
  expect texts.gaps().map(sides) == ["hello / fr de", "bye / en de"]
}

test "blocks of one size are in the order of their first combinations" {
  var texts = translations()
  texts.add_keys("language", ["de"])
  done: List<List<Text>> = [["hello", "en"], ["bye", "fr"], ["logo", "de"]]
  for combination in each(done, done.reversed()) { texts.put(combination, "ok") }
  expect texts.gaps().map(sides) == ["hello / fr de", "bye / en de", "logo / en fr"]
}

test "exempting a block doesn't exempt the keys that come later" {
  var texts = translations()
  everything_missing = texts.gaps()[0]
  texts.add_keys("language", ["de"])
  texts.exempt("written off", everything_missing.selection())
  expect texts.gaps().map(sides) == ["hello bye logo / de"]
  expect not everything_missing.has(["hello", "de"]) and not everything_missing.has(["hello"])
  expect everything_missing.keys("tongue") fails :unknown_list("tongue")
}

// Seven lists of 512 keys have 2^63 combinations, which is one too many for an Int.
fn vast_table() -> Table<Int> {
  names = List.filled_by(7, axis => "list {axis}")
  var vast = Table<Int>.new(names)
  for name in names { vast.add_keys(name, List.filled_by(512, key => "{key}")) }
  vast
}

test "a slice is counted exactly, or refused if an Int can't hold its size" {
  var vast = vast_table()
  vast.put(["1", "1", "1", "1", "1", "1", "1"], 1)
  vast.exempt("closed", only("list 3", ["7"]))
  expect vast.counts() fails :too_many_combinations
  expect vast.counts(except("list 0", ["0"]))
    == Counts { filled: 1, missing: ((511 * 511) << 45) - 1, exempt: 511 << 45 }
}

test "a slice of exactly the largest Int is answered" {
  // These are the factors of 2^63 - 1.
  sizes: List<Size> = [49, 73, 127, 337, 92_737, 649_657]
  var vast = Table<Int>.new(sizes.map(size => "{size}"))
  for size in sizes {
    vast.add_keys("{size}", List.filled_by(size, key => "{key}"))
  }

  expect vast.counts() == Counts { filled: 0, missing: Int.max_value(), exempt: 0 }
  expect vast.gaps().map(found => found.size) == [Int.max_value()]
  expect vast.overview(1).blocks.map(found => found.size) == [Int.max_value()]
  expect vast.overview(0).left_out == Int.max_value()
}

test "a vast slice is broken down without being listed" {
  var vast = vast_table()
  vast.put(["1", "1", "1", "1", "1", "1", "1"], 1)
  vast.exempt("closed", only("list 3", ["7"]))
  expect vast.counts_by("list 3") fails :too_many_combinations
  by_key = vast.counts_by("list 3", except("list 0", ["0"]))
  expect by_key["1"] == Counts { filled: 1, missing: (511 << 45) - 1, exempt: 0 }
  expect by_key["7"] == Counts { filled: 0, missing: 0, exempt: 511 << 45 }
}

test "a vast slice is summarized without being listed" {
  var vast = vast_table()
  vast.put(["1", "1", "1", "1", "1", "1", "1"], 1)
  expect vast.gaps() fails :too_many_combinations
  blocks = vast.gaps(except("list 0", ["0"]))
  expect blocks.size == 7 and blocks.sum(each => each.size) == (511 << 54) - 1
}

test "a vast slice gets an overview without being listed" {
  var vast = vast_table()
  vast.put(["1", "1", "1", "1", "1", "1", "1"], 1)
  expect vast.overview(0) fails :too_many_combinations
  found = vast.overview(100, except("list 0", ["0"]))
  expect found.left_out == 0 and found.blocks.sum(each => each.size) == (511 << 54) - 1
}

test "an empty list leaves nothing to count, however large the others are" {
  var vast = Table<Int>.new(List.filled_by(71, axis => "{axis}"))
  for axis in 0..70 { vast.add_keys("{axis}", ["yes", "no"]) }
  expect vast.counts().total() == 0 and vast.gaps().is_empty()
  expect "{vast.overview(3)}" == "nothing missing"
  expect vast.counts_by("70").is_empty() and vast.counts_by("0")["yes"].total() == 0
}
