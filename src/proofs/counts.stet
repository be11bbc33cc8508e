// Definitions and lemmas for the proof that the counts are exact.

part of counts

// How many combinations these axes have.
spec fn whole(grid: Grid, axes: [Size]) -> Int {
  claim result >= 0

  if axes.size == 0 { 1 } else { grid.size_of(axes[0]) * whole(grid, axes[1..]) }
}

// How many of them are in none of the regions, found by trying each key of each axis.
spec fn unexempt(grid: Grid, axes: [Size], regions: [Size]) -> Int {
  decreases axes.size

  if axes.size == 0 { return Int(regions.size == 0) }
  range_list(0, grid.size_of(axes[0])).sum(key => {
    unexempt(grid, axes[1..], grid.regions_with(regions, axes[0], key))
  })
}

// Whether each cell has a key on each of these axes.
spec fn are_in(grid: Grid, axes: [Size], cells: [Size]) -> Bool {
  every cell in cells {
    every axis in axes { 0 <= grid.key_of(cell, axis) < grid.size_of(axis) }
  }
}

spec fn is_required(grid: Grid, axes: [Size], regions: [Size], cell: Int) -> Bool {
  every region in regions {
    not every axis in axes { grid.exempts(region, axis, grid.key_of(cell, axis)) }
  }
}

// Whether these are the matching cells that no matching region exempts, in any order.
spec fn are_required(cells: [Size], grid: Grid, axes: [Size], matches: Matches) -> Bool {
  every cell: Size {
    cells.count_of(cell)
      == if is_required(grid, axes, matches.regions, cell) {
        matches.cells.count_of(cell)
      } else {
        0
      }
  }
}

spec fn unexempt_at(grid: Grid, axes: [Size], regions: [Size], key: Int) -> Int {
  if axes.size == 0 { return 0 }
  unexempt(grid, axes[1..], grid.regions_with(regions, axes[0], key))
}

// The share of the answer that belongs to the keys of these groups.
spec fn unexempt_in(grid: Grid, axes: [Size], regions: [Size], groups: [Group]) -> Int {
  require axes.size > 0

  range_list(0, grid.size_of(axes[0])).sum(key => {
    if times_held(groups, key) > 0 { unexempt_at(grid, axes, regions, key) } else { 0 }
  })
}

spec fn cells_in(grid: Grid, axes: [Size], matches: Matches, groups: [Group]) -> Int {
  require axes.size > 0

  matches.cells.count(cell => {
    times_held(groups, grid.key_of(cell, axes[0])) > 0
      and is_required(grid, axes, matches.regions, cell)
  })
}

proof fn add_group(grid: Grid, axes: [Size], matches: Matches, done: [Group], group: Group) {
  require axes.size > 0
  require group.matches.cells
    == matches.cells.filter(cell => group.keys.holds(grid.key_of(cell, axes[0])))
  require every key: Int {
    if group.keys.holds(key) {
      times_held(done, key) == 0
        and 0 <= key < grid.size_of(axes[0])
        and group.matches.regions.value == grid.regions_with(matches.regions, axes[0], key)
    }
  }

  spec each_key = unexempt(grid, axes[1..], group.matches.regions)
  claim unexempt_in(grid, axes, matches.regions, done + [group])
    == unexempt_in(grid, axes, matches.regions, done) + length_of(group.keys.runs) * each_key
  claim cells_in(grid, axes, matches, done + [group])
    == cells_in(grid, axes, matches, done)
      + group.matches.cells.count(cell => is_required(grid, axes[1..], group.matches.regions, cell))

  axis = axes[0]
  later = axes[1..]
  size_is_count(group.keys, grid.size_of(axis))
  sum_grows(
    range_list(0, grid.size_of(axis)),
    key => if times_held(done, key) > 0 {
      unexempt_at(grid, axes, matches.regions, key)
    } else {
      0
    },
    key => if times_held(done + [group], key) > 0 {
      unexempt_at(grid, axes, matches.regions, key)
    } else {
      0
    },
    key => group.keys.holds(key),
    each_key,
  )
  prove every cell in matches.cells {
    if group.keys.holds(grid.key_of(cell, axis)) {
      is_required(grid, axes, matches.regions, cell)
        == is_required(grid, later, group.matches.regions, cell)
    }
  } by {
    required_in_group(grid, axes, matches.regions, cell)
  }

  count_grows(
    matches.cells,
    cell => times_held(done, grid.key_of(cell, axis)) > 0
      and is_required(grid, axes, matches.regions, cell),
    cell => times_held(done + [group], grid.key_of(cell, axis)) > 0
      and is_required(grid, axes, matches.regions, cell),
    cell => group.keys.holds(grid.key_of(cell, axis)),
    cell => is_required(grid, later, group.matches.regions, cell),
  )
}

proof fn required_in_group(grid: Grid, axes: [Size], regions: [Size], cell: Int) {
  require axes.size > 0
  claim is_required(grid, axes, regions, cell) == is_required(
    grid,
    axes[1..],
    grid.regions_with(regions, axes[0], grid.key_of(cell, axes[0])),
    cell,
  )
}

proof fn sum_grows(
  keys: [Int],
  before: fn(Int) -> Int,
  after: fn(Int) -> Int,
  is_new: fn(Int) -> Bool,
  amount: Int,
) {
  require every key in keys {
    after(key) == before(key) + if is_new(key) { amount } else { 0 }
  }

  claim keys.sum(after) == keys.sum(before) + keys.count(is_new) * amount

  if keys.size > 0 {
    sum_grows(keys[..keys.size - 1], before, after, is_new, amount)
  }
}

proof fn count_grows(
  cells: [Size],
  before: fn(Size) -> Bool,
  after: fn(Size) -> Bool,
  is_new: fn(Size) -> Bool,
  counts: fn(Size) -> Bool,
) {
  require every cell in cells {
    Int(after(cell)) == Int(before(cell)) + Int(is_new(cell) and counts(cell))
  }

  claim cells.count(after) == cells.count(before) + cells.filter(is_new).count(counts)

  if cells.size > 0 {
    count_grows(cells[..cells.size - 1], before, after, is_new, counts)
  }
}

proof fn all_groups(grid: Grid, axes: [Size], matches: Matches, groups: [Group]) {
  require axes.size > 0 and are_in(grid, axes, matches.cells)
  require every key in 0..grid.size_of(axes[0]) { times_held(groups, key) == 1 }
  claim unexempt_in(grid, axes, matches.regions, groups) == unexempt(grid, axes, matches.regions)
  claim cells_in(grid, axes, matches, groups)
    == matches.cells.count(cell => is_required(grid, axes, matches.regions, cell))
}

proof fn unexempt_on_one_axis(grid: Grid, axes: [Size], regions: [Size], keys: RunSet) {
  require axes.size == 1
  require every key: Int {
    keys.holds(key)
      == (0 <= key < grid.size_of(axes[0])
        and every region in regions { not grid.exempts(region, axes[0], key) })
  }

  claim unexempt(grid, axes, regions) == length_of(keys.runs)

  size_is_count(keys, grid.size_of(axes[0]))
  sum_grows(
    range_list(0, grid.size_of(axes[0])),
    _ => 0,
    key => unexempt_at(grid, axes, regions, key),
    key => keys.holds(key),
    1,
  )
}

proof fn nothing_is_exempt(grid: Grid, axes: [Size], regions: [Size]) {
  require regions.size == 0
  claim unexempt(grid, axes, regions) == whole(grid, axes)

  if axes.size > 0 { nothing_is_exempt(grid, axes[1..], regions) }
}

proof fn all_is_exempt(grid: Grid, axes: [Size], regions: [Size]) {
  require grid.has_cover(axes, regions)
  claim unexempt(grid, axes, regions) == 0
  decreases axes.size

  if axes.size == 0 { return }

  prove every key in 0..grid.size_of(axes[0]) { unexempt_at(grid, axes, regions, key) == 0 } by {
    all_is_exempt(grid, axes[1..], grid.regions_with(regions, axes[0], key))
  }
}

proof fn required_on_all_axes(grid: Grid, axes: [Size], matches: Matches) {
  require grid.is_valid() and grid.is_order(axes)
  require matches.regions.value == range_list(0, grid.exempt.size)
  require matches.cells == range_list(0, grid.filled.size)
  claim matches.cells.count(cell => is_required(grid, axes, matches.regions, cell))
    == grid.filled.count(cell => every region in grid.exempt { not region.holds(cell) })

  prove every at, cell in grid.filled {
    is_required(grid, axes, matches.regions, at)
      == every region in grid.exempt { not region.holds(cell) }
  }
}
