// Asks about tables that are quick to build and have short answers. A query that does far more work
// than that runs into the test's limit.

import gaps { Counts, Table, only }

fn numbered(size: Size) -> List<Text> { List.filled_by(size, key => "{key}") }

// List n is named "n", and so is key n.
fn table_of(sizes: [Size]) -> Table<Int> {
  var made = Table<Int>.new(numbered(sizes.size))
  for list, size in sizes { made.add_keys("{list}", numbered(size)) }
  made
}

test "keys that are exempted one at a time aren't tried in every combination" {
  var sales = table_of([2000, 2000, 2000])
  for list in sales.list_names() {
    for key in 0..1000 { sales.exempt("closed", only(list, ["{2 * key}"])) }
  }

  expect sales.counts() == Counts { filled: 0, missing: 1000.pow(3), exempt: 7 * 1000.pow(3) }
  expect sales.gaps().map(block => block.size) == [1000.pow(3)]
}

test "forty lists with an exemption each aren't tried in every combination" {
  var builds = table_of(List.filled(40, 2))
  for list in builds.list_names() { builds.exempt("unsupported", only(list, ["0"])) }
  expect builds.counts() == Counts { filled: 0, missing: 1, exempt: (1 << 40) - 1 }
  expect builds.gaps().map(block => block.size) == [1]
}
