import random
import ./run_set { Run, RunSet }
import ./sample_grids { crowded_grid }

fn search_with_no_room(grid: Grid) -> RowSearch {
  var search = RowSearch(grid)
  for at in 0..search.waiting.size {
    search.waiting[at].is_easy = false
    search.waiting[at].room = 1
  }

  search
}

test "the shortest summary is never given up, however little room there is" {
  var rng = random.new(each(0..30))
  grid = crowded_grid(edit rng)
  var search = search_with_no_room(grid), sizes = List<Int>()
  while search.next(grid) is some(found) { sizes.push(found.regions.size) }

  all = indexes(grid.sizes.size).map(last => walk(grid, order_ending_with(grid, last)))

  expect sizes.min() == all.map(rows => rows.regions.size).min()
  if grid.sizes.count(size => size > 1) == 2 { expect sizes.size == all.size }
}

test "no summary is given up if just two axes make a difference, since a mix may need it" {
  // Each store lacks every kind of report for its own span of days.
  sizes: List<Size> = [500, 3000, 3]
  exempt = List.filled_by(500, store => {
    first = store * 37 % 2900
    owed = RunSet([Run { start: first, end: first + 1 + store % 97 }])
    Region { sides: [RunSet.of([store]), owed.complement(3000), RunSet.below(3)] }
  })

  grid = Grid { sizes, exempt, filled: [] }
  var search = search_with_no_room(grid), last_axes = List<Size>()
  while search.next(grid) is some(found) { last_axes.push(found.axis) }
  expect last_axes.sorted() == [0, 1, 2]
}
