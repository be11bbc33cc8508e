import random

fn run_count(regions: [Region]) -> Int {
  regions.sum(region => region.sides.sum(side => side.runs.size))
}

// Every other store has no values, and the rest have two each, apart from eight weeks that only
// three more stores are behind in. So 500 weeks that are far behind cross 1,000 stores that are
// too.
test "many late weeks aren't each cut up by many scattered late stores" {
  var filled = List<Cell>()
  for at in 0..1000 {
    weeks: List<Int> = [0, 1, 2, 3, 4, 5, 6, 7, 8 + at / 2, 8 + (at / 2 + 1 + at % 2) % 500]
    for week in weeks { filled.push([2 * at, week]) }
  }

  for bit in 0..3 {
    for week in 0..8 {
      if ((week >> bit) & 1) == 1 { filled.push([2000 + bit, week]) }
    }
  }

  var sizes: List<Size> = [2003, each(508, 3000)]
  if each(false, true) {
    sizes.reverse()
    for edit cell in filled { cell.reverse() }
  }

  regions = summarize(Grid { sizes, exempt: [], filled })
  expect regions.size <= 500 + 3 + 2
  expect run_count(regions) <= filled.size
}

// Each region leaves one key of an axis a span or a scattering of another axis's keys. There are
// few patterns, so that many rows have the same gaps.
fn crowded_grid(edit rng: random.Rng) -> Grid {
  shapes: List<List<Size>> = [
    [200, 150],
    [150, 1, 90],
    [120, 40, 70],
    [8, 150, 100],
    [90, 3, 4, 60],
  ]
  var sizes = copy shapes[rng.below(shapes.size)], exempt = List<Region>()
  rng.shuffle(edit sizes)
  whole = Region.whole(sizes)
  for owner, keys in sizes {
    other = (owner + 1 + rng.below(sizes.size - 1)) % sizes.size
    patterns = List.filled_by(1 + rng.below(100), _ => {
      starts = List.filled_by(1 + rng.below(6), _ => rng.below(sizes[other]))
      RunSet(starts.map(start => Run { start, end: start + 1 + rng.below(20) }))
        .complement(sizes[other])
    })

    for key in 0..keys {
      side = patterns[rng.below(patterns.size)]
      exempt.push(whole.with_side(owner, RunSet.of([key])).with_side(other, side))
    }
  }

  // No region tells the keys of this axis apart, but the cells may.
  if rng.below(2) == 0 {
    sizes.push(3)
    for edit region in exempt { region.sides.push(RunSet.below(3)) }
  }

  cells = List.filled_by(rng.below(3) * 100, _ => sizes.map(size => Size(rng.below(size))))
  Grid { sizes, exempt, filled: Set<Cell>.of(cells).keys() }
}

test "a crowded grid gets the regions that going through it an axis at a time would give" {
  var rng = random.new(each(0..60))
  grid = crowded_grid(edit rng)
  var axes = indexes(grid.sizes.size), budget = Budget.unlimited()
  rng.shuffle(edit axes)
  expected = all_missing(grid, axes).regions
  found = rows_in_order(grid, axes, edit budget) else panic("it's unlimited")
  expect found.regions.size == expected.size and Set.of(found.regions) == Set.of(expected)
  expect budget.regions_needed() <= expected.size

  in_this_order = missing_by_bands(grid, axes, 0, edit budget) else panic("it's unlimited")
  expect Set.of(in_this_order.regions) == Set.of(expected)
}

test "the shortest summary is never given up, however little room there is" {
  var rng = random.new(each(0..30))
  grid = crowded_grid(edit rng)
  var summaries = Summaries(grid), sizes = List<Int>()
  for at in 0..summaries.waiting.size { summaries.waiting[at].room = 1 }
  while summaries.next(grid) is some(found) { sizes.push(found.regions.size) }

  all = indexes(grid.sizes.size).map(last => {
    all_missing(grid, with_last(grid, grid.shortest_axes_first(), last))
  })

  expect sizes.min() == all.map(rows => rows.regions.size).min()
  if grid.sizes.count(size => size > 1) == 2 { expect sizes.size == all.size }
}

test "no summary is given up if just two axes make a difference, since a mix may need it" {
  // Each store lacks every kind of report for its own span of days.
  sizes: List<Size> = [500, 3000, 3]
  exempt = List.filled_by(500, store => {
    first = store * 37 % 2900
    owed = RunSet([Run { start: first, end: first + 1 + store % 97 }])
    Region { sides: [RunSet.of([store]), owed.complement(3000), RunSet.below(3)] }
  })

  grid = Grid { sizes, exempt, filled: [] }
  var summaries = Summaries(grid), last_axes = List<Size>()
  for at in 0..summaries.waiting.size { summaries.waiting[at].room = 1 }
  while summaries.next(grid) is some(found) { last_axes.push(found.axis) }
  expect last_axes.sorted() == [0, 1, 2]
}
