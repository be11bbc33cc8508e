// Asks about tables in which each key has an exemption of its own. A call that goes through them
// all for each key or each value runs into the test's limit.

import gaps { only }
import ./tables { Layout }

test "the status of a grade doesn't go through every student's exemption" {
  grades = Layout { lists: ["student", "course"] }.grades(40_000, 4000)
  expect grades.entries().count(entry => grades.status(entry.combination) == :filled) == 199_999
}

test "a status follows new keys, new exemptions and lifted ones" {
  var grades = Layout { lists: ["student", "course"] }.grades(1000, 100)
  expect ["c7", "c8", "c0"].map(course => grades.status(["s7", course]))
    == [:missing, :filled, :exempt]

  grades.add_keys("course", ["c100"])
  grades.add_keys("student", ["s1000"])
  expect grades.status(["s7", "c100"]) == :exempt and grades.status(["s1000", "c0"]) == :missing

  grades.exempt("cancelled", only("course", ["c8"]))
  expect grades.status(["s7", "c8"]) == :exempt

  expect grades.lift_exemptions("not enrolled") == 1000
  expect grades.status(["s7", "c0"]) == :missing and grades.status(["s7", "c8"]) == :exempt
}
