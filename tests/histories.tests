// The owner's examples of tables whose exemptions and keys change between questions.

import gaps { Counts, Table, everything, except, only }
import ./tables { Layout }

fn three_stores() -> Table<Int> {
  var owed = Table<Int>.new(["store", "week"])
  owed.add_keys("store", ["Bath", "Hull", "York"])
  owed.add_keys("week", ["w1", "w2", "w3"])
  owed.put(["Bath", "w1"], 950)
  owed
}

fn grades() -> Table<Int> { Layout { lists: ["student", "course"] }.grades(2000, 1000) }

test "an exemption of everything covers new keys, and keeps the values" {
  var owed = three_stores()
  owed.exempt("paused", everything())
  owed.add_keys("week", ["w4"])
  expect owed.counts() == Counts { filled: 0, missing: 0, exempt: 12 }
  expect owed.gaps().is_empty() and "{owed.overview(each(0, 1))}" == "nothing missing"
  expect owed.get(["Bath", "w1"]) == 950

  expect owed.lift_exemptions("paused") == 1
  expect owed.counts() == Counts { filled: 1, missing: 11, exempt: 0 }
}

test "an exemption of nothing is listed, and covers no new key" {
  var owed = three_stores()
  owed.exempt("nobody", only("store", []))
  owed.exempt("nobody", only("store", ["Hull"]).except("store", ["Hull"]))
  expect owed.exemptions().map(each => each.reason) == ["nobody", "nobody"]

  owed.add_keys("store", ["Leeds"])
  expect owed.counts() == Counts { filled: 1, missing: 11, exempt: 0 }
  expect owed.lift_exemptions("nobody") == 2
}

test "a new exemption isn't mistaken for one that was lifted" {
  var owed = three_stores()
  owed.exempt("a", only("store", ["Hull"]))
  owed.exempt("b", only("store", ["York"]))
  owed.lift_exemptions("b")
  owed.exempt("c", only("week", ["w3"]))
  expect owed.status(["York", "w1"]) == :missing and owed.status(["York", "w3"]) == :exempt

  owed.lift_exemptions("a")
  expect owed.status(["Hull", "w1"]) == :missing and owed.status(["Hull", "w3"]) == :exempt
  expect owed.exemptions().map(each => each.reason) == ["c"]
  expect owed.counts() == Counts { filled: 1, missing: 5, exempt: 3 }
}

test "an exemption of a retired key applies once it's restored" {
  var owed = three_stores()
  owed.retire("store", "Hull")
  owed.exempt("closed", only("store", ["Hull"]).except("week", ["w1"]))
  expect owed.counts() == Counts { filled: 1, missing: 5, exempt: 0 }

  owed.add_keys("week", ["w4"])
  owed.restore("store", "Hull")
  expect owed.counts_by("store").map((store, found) => "{store}: {found}") == [
    "Bath: 1 filled, 3 missing, 0 exempt",
    "Hull: 0 filled, 1 missing, 3 exempt",
    "York: 0 filled, 4 missing, 0 exempt",
  ]
}

test "a copy of a table has exemptions of its own" {
  var original = three_stores()
  original.exempt("closed", only("store", ["Hull"]))
  var changed = copy original
  changed.lift_exemptions("closed")
  changed.exempt("holiday", only("week", ["w1"]))

  expect changed.counts() == Counts { filled: 0, missing: 6, exempt: 3 }
  expect changed.status(["Hull", "w2"]) == :missing and changed.status(["York", "w1"]) == :exempt
  expect original.counts() == Counts { filled: 1, missing: 5, exempt: 3 }
  expect original.status(["Hull", "w2"]) == :exempt and original.status(["York", "w1"]) == :missing
}

test "a course is retired and restored, among students who each have an exemption" {
  var owed = grades()
  owed.retire("course", "c7")
  expect owed.counts() == Counts { filled: 9990, missing: 0, exempt: 1_988_010 }

  owed.add_keys("student", ["s2000"])
  expect owed.gaps().map(block => "{block}") == ["student: s2000; course: all 999 (999 missing)"]

  owed.restore("course", "c7")
  expect owed.counts() == Counts { filled: 9999, missing: 1001, exempt: 1_990_000 }
  expect "{owed.overview(1)}" == """
    student: s2000; course: all 1,000 (1,000 missing)
    1 not shown (student: 1 key; course: 1 key)
    """
}

test "a course is left out of a query, among students who each have an exemption" {
  var owed = grades()
  owed.add_keys("student", ["s2000"])
  selected = except("course", ["c5"])
  expect owed.counts(selected) == Counts { filled: 9989, missing: 1000, exempt: 1_988_010 }
  expect "{owed.overview(1, selected)}" == """
    student: s2000; course: c0 to c4, c6 to c999 (999 missing)
    1 not shown (student: 1 key; course: 1 key)
    """
}
