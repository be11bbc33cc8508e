import ./region { Cell }

fn run_count(regions: [Region]) -> Int {
  regions.sum(region => region.sides.sum(side => side.runs.size))
}

// Every other store has no values, and the rest have two each, apart from eight weeks that only
// three more stores are behind in. So 500 weeks that are far behind cross 1,000 stores that are
// too.
test "many late weeks aren't each cut up by many scattered late stores" {
  var filled = List<Cell>()
  for at in 0..1000 {
    weeks: List<Int> = [0, 1, 2, 3, 4, 5, 6, 7, 8 + at / 2, 8 + (at / 2 + 1 + at % 2) % 500]
    for week in weeks { filled.push([2 * at, week]) }
  }

  for bit in 0..3 {
    for week in 0..8 {
      if ((week >> bit) & 1) == 1 { filled.push([2000 + bit, week]) }
    }
  }

  var sizes: List<Size> = [2003, each(508, 3000)]
  if each(false, true) {
    sizes.reverse()
    for edit cell in filled { cell.reverse() }
  }

  regions = summarize(Grid { sizes, exempt: [], filled })
  expect regions.size <= 500 + 3 + 2
  expect run_count(regions) <= filled.size
}
