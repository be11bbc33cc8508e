// Runs the laws on a real table, to show that their conditions can be met.

fn reports() -> Table<Int> {
  var made = Table<Int>.new(["store", "week"])
  made.add_keys("store", ["Hull", "York"])
  made.add_keys("week", ["W1", "W2"])
  made.put(["Hull", "W1"], 950)
  made
}

test "a value outlasts its key's retirement, whatever is done meanwhile" {
  var values = reports()
  retire_and_restore(edit values, "store", "Hull")
  expect retire_and_look(edit values, "store", "Hull").map(entry => entry.value) == [950]

  changes: List<Change> = [
    :put(["Hull", "W1"], 1),
    :remove(["Hull", "W1"]),
    :add_keys("store", ["Hull"]),
    :exempt("closed", only("store", ["Hull"])),
    :lift_exemptions("closed"),
    :retire("week", "W1"),
    :restore("store", "Hull"),
    :restore("week", "W1"),
  ]

  change_until_restored(edit values, ["Hull", "W1"], changes)
  expect values.get(["Hull", "W1"]) == 950
}

test "writing off a block leaves the other gaps" {
  var values = reports()
  write_off(edit values, everything(), 0)
  expect "{values.counts()}" == "1 filled, 1 missing, 2 exempt"
}
