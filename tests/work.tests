// Asks about tables that are quick to build and have short answers. A query that does far more work
// than that runs into the test's limit.

import gaps { Counts, Selection, Table, everything, only }
import random
import ./tables { numbered, table_of }

test "keys that are exempted one at a time aren't tried in every combination" {
  var sales = table_of([2000, 2000, 2000])
  for list in sales.list_names() {
    for key in 0..1000 { sales.exempt("closed", only(list, ["{2 * key}"])) }
  }

  expect sales.counts() == Counts { filled: 0, missing: 1000.pow(3), exempt: 7 * 1000.pow(3) }
  expect sales.gaps().map(block => block.size) == [1000.pow(3)]
}

test "forty lists with an exemption each aren't tried in every combination" {
  var builds = table_of(List.filled(40, 2))
  for list in builds.list_names() { builds.exempt("unsupported", only(list, ["0"])) }
  expect builds.counts() == Counts { filled: 0, missing: 1, exempt: (1 << 40) - 1 }
  expect builds.gaps().map(block => block.size) == [1]
}

// Exempts about half of each list's keys, one at a time, and returns how many are left. With
// `within`, the exemptions only apply to the first key of that list.
fn exempt_keys(edit made: Table<Int>, edit rng: random.Rng, within: Size?) -> List<Int> {
  scope = if within is some(list) { only("{list}", ["0"]) } else { everything() }
  var left = List<Int>()
  for at, list in made.list_names() {
    keys = made.keys(list)
    closed = keys[1..].filter(_ => at != within and rng.below(2) == 0)
    for key in closed { made.exempt("{key} is closed", scope.only(list, [key])) }
    left.push(keys.size - closed.size)
  }

  left
}

fn product(numbers: [Int]) -> Int {
  var found = 1
  for number in numbers { found *= number }
  found
}

test "the work for exemptions on different lists adds up, and doesn't multiply" {
  shapes: List<(Size, Size)> = [(3, 3000), (4, 500), (6, 100), (20, 8), (39, 3)]
  (lists, keys) = shapes[each(0..5)]
  var rng = random.new(each(0..3))
  var made = table_of(List.filled(lists, keys))
  within = if lists <= 6 and each(false, true) { Size(rng.below(lists)) } else { none }
  left = exempt_keys(edit made, edit rng, within)
  made.put(List.filled(lists, "0"), 1)

  total = keys.pow(lists)
  required = if within is none {
    product(left)
  } else {
    product(left) / keys + total - total / keys
  }

  expect made.counts() == Counts { filled: 1, missing: required - 1, exempt: total - required }
  expect made.counts_by("{rng.below(lists)}").values().sum(found => found.missing) == required - 1
  expect made.gaps().sum(block => block.size) == required - 1
}

test "a scattered exemption isn't gone through again for each key that has a value" {
  var sales = table_of([60_000, 60_000])
  sales.exempt("dropped", only("1", List.filled_by(30_000, at => "{2 * at + 1}")))
  for store in sales.keys("0") { sales.put([store, "0"], 1) }
  expect sales.gaps().map(block => block.size) == [60_000 * 29_999]
}

test "the work for keys whose values are in the same places is done once" {
  var rng = random.new(each(0..3))
  lists = each(2, 3)
  var made = table_of(List.filled(lists, 30_000))
  for list in 1..lists {
    made.exempt("dropped", only("{list}", numbered(30_000).filter(_ => rng.below(2) == 0)))
  }

  // Each key of the first list has values in one of three sets of places, put in any order.
  var places = List.filled_by(3, _ => {
    List.filled_by(3, _ => List.filled_by(lists - 1, _ => "{rng.below(30_000)}"))
  })

  for key in made.keys("0") {
    edit rests = places[rng.below(3)]
    rng.shuffle(edit rests)
    for rest in rests { made.put([key] + rest, 1) }
  }

  expect made.gaps().sum(block => block.size) == made.counts().missing
}

test "a selection can leave out many keys one at a time" {
  stores = table_of([120_000])
  var open = everything()
  for at in 0..60_000 { open = open.except("0", ["{2 * at}"]) }
  expect stores.counts(open).missing == 60_000
}

test "the work for a selection's conditions adds up, whatever they are and wherever it's used" {
  var rng = random.new(each(0..2))
  sizes = List.filled(each(1, 2), Size(200_000))
  var made = table_of(sizes)
  var selected = everything(), left = sizes.map(size => Set.of(numbered(size)))
  for at in 0..100_000 {
    list = rng.below(sizes.size)
    key = "{rng.below(200_000)}"
    _ = left[list].swap_remove(key)
    selected = if at % 40_000 == 0 {
      selected.only("{list}", left[list].keys())
    } else {
      selected.except("{list}", [key])
    }
  }

  size = product(left.map(keys => keys.size))
  expect made.counts(selected).missing == size
  made.exempt("left out", selected)
  expect made.counts().exempt == size
}

// The keys that have no values make a scattered block, which crosses every other key's row.
test "an overview doesn't go through a scattered block again for each row that it crosses" {
  var rng = random.new(0)
  lists = each(2, 3)
  var made = table_of(List.filled(lists, 30_000))
  for _ in 0..10_000 {
    made.put(List.filled_by(lists, _ => "{rng.below(30_000)}"), 1)
  }

  found = made.overview(2)
  expect found.blocks.size == 2
  for block in found.blocks { expect made.counts(block.selection()).missing == block.size }
}

// How the exemption of one key goes on to name the keys of another list.
type Naming = nothing | only_the_first | only_its_own | except_its_own

fn Naming.narrow(self, take selected: Selection, list: Str, own: [Text]) -> Selection {
  match self {
    :nothing => selected
    :only_the_first => selected.only(list, ["0"])
    :only_its_own => selected.only(list, own)
    :except_its_own => selected.except(list, own)
  }
}

fn Naming.covers(self, key: Str, own: [Text]) -> Bool {
  match self {
    :nothing => true
    :only_the_first => key == "0"
    :only_its_own => own.has(key)
    :except_its_own => not own.has(key)
  }
}

test "a status doesn't go through the exemptions of other keys, whatever else they name" {
  var rng = random.new(0)
  (owner, other) = each((0, 1), (1, 0))
  naming = each(Naming.all)
  keys = numbered(50_000)
  var made = table_of([keys.size, keys.size])
  own = keys.map(_ => List.filled_by(1 + rng.below(3), _ => "{rng.below(5)}"))
  for at, key in keys {
    selected = naming.narrow(everything(), "{other}", own[at]).only("{owner}", [key])
    made.exempt("{at % 2}", selected)
  }

  made.lift_exemptions("0")
  for at, key in keys {
    for other_key in keys[..4] {
      status = made.status(if owner == 0 { [key, other_key] } else { [other_key, key] })
      expect (status == :exempt) == (at % 2 == 1 and naming.covers(other_key, own[at]))
    }
  }
}
