// Tracks the weekly reports that a chain's stores owe, as weeks pass and stores open and close.

import gaps { Table, except, only }

fn show(title: Str, reports: Table<Int>) {
  Console.print("{title}: {reports.counts()}")
  for block in reports.gaps() { Console.print("  {block}") }
}

fn main() {
  var reports = Table<Int>.new(["store", "week"])
  reports.add_keys("store", ["Bath", "Derby", "Hull", "Leeds", "York"])
  reports.add_keys("week", ["W1", "W2", "W3", "W4"])

  // These two overlap, at York's first week. The first also covers the stores that open later.
  reports.exempt("New Year", only("week", ["W1"]))
  reports.exempt("not open yet", only("store", ["York"]).only("week", ["W1", "W2"]))

  for store in ["Bath", "Derby", "Leeds"] {
    for week in ["W2", "W3", "W4"] { reports.put([store, week], 1200) }
  }

  reports.put(["Hull", "W2"], 950)
  show("After four weeks", reports)

  reports.add_keys("week", ["W5"])
  show("A new week", reports)

  reports.retire("store", "Hull")
  show("Hull closes", reports)
  for entry in reports.set_aside() {
    Console.print("  set aside: {entry.combination.join(" ")} = {entry.value}")
  }

  reports.restore("store", "Hull")
  Console.print("Hull reopens. Before the new week:")
  for store, counts in reports.counts_by("store", except("week", ["W5"])) {
    Console.print("  {store}: {counts.filled} of {counts.required()}")
  }
}
