// Finds a summary for each order of the axes, even if the grid is too crowded for `missing` alone.

part of summary

// No summary is given up before it costs this much.
const least_room = 1 << 20

// Gives a summary with each axis last, apart from those that are both costly and longer than
// another.
//
// One can take a thousand times the memory of the next, and there's no telling which. So each gets
// only so much room at first. One that outgrows it waits until the others have had their turn.
type Summaries { waiting: Deque<Attempt>, shortest: Int?, needs_all: Bool }

// `at_least` is how many regions the earlier attempts have shown that it takes. An order that isn't
// much work has no `room`, and is quickest without bands.
data Attempt { last_axis: Size, room: Int?, at_least: Int = 0 }

fn Summaries.new(grid: Grid) -> Summaries {
  axes = grid.shortest_axes_first()
  room = least_room + 2 * (cost_of(grid.exempt) + grid.filled.size)
  var waiting = Deque<Attempt>()
  for last_axis in axes.last_items(1) + axes[..axes.size - 1] {
    is_easy = axes.size > 2 and not is_much_work(grid, with_last(grid, axes, last_axis))
    waiting.push_back(Attempt { last_axis, room: if is_easy { none } else { room } })
  }

  Summaries { waiting, shortest: none, needs_all: axes.size <= 2 }
}

fn Summaries.next(edit self, grid: Grid) -> Rows? {
  proved require grid.is_valid()
  claim if result is some(found) { are_rows_of(found, grid) }

  while @waiting.pop_front() is some(attempt) {
    axes = with_last(grid, grid.shortest_axes_first(), attempt.last_axis)
    room = attempt.room else return @note(all_missing(grid, axes))
    var budget = @budget_for(room, attempt.at_least) else continue
    if rows_in_order(grid, axes, edit budget) is some(rows) { return @note(rows) }

    @waiting.push_back(Attempt { ..attempt, room: 4 * room, at_least: budget.regions_needed() })
  }

  none
}

fn Summaries.note(edit self, take rows: Rows) -> Rows {
  @shortest = min(rows.regions.size, @shortest else rows.regions.size)
  @needs_all = @needs_all or differ_on_two_axes_at_most(rows.regions)
  rows
}

// Returns none if the summary can be left out.
fn Summaries.budget_for(self, room: Int, at_least: Int) -> Budget? {
  if @needs_all { return Budget.unlimited() }
  if at_least == 0 { return Budget(room, 0) }

  shortest = @shortest else return Budget(room, 0)
  if at_least > shortest { none } else { Budget(0, shortest) }
}

// What's promised of two lists takes both of their summaries, however long they are. That holds
// with further lists too, if they make no difference.
fn differ_on_two_axes_at_most(regions: [Region]) -> Bool {
  first = regions.first() else return true
  indexes(first.sides.size)
      .count(axis => regions.any(each => each.sides[axis] != first.sides[axis]))
    <= 2
}

// Returns none if it uses up the budget.
fn rows_in_order(grid: Grid, axes: [Size], edit budget: Budget) -> Rows? {
  proved require grid.is_valid() and grid.is_order(axes)
  claim if result is some(rows) { rows.axis == axes.last() and are_rows_of(rows, grid) }

  // The rows are the same whatever the order of the earlier axes, and may be far quicker to find.
  quick = cheapest_first(grid, axes[..axes.size - 1]) + [axes[axes.size - 1]]
  if quick == axes or not is_crowded(grid, axes, quick[0]) {
    return missing_by_bands(grid, axes, 0, edit budget)
  }

  regrouped(try missing_by_bands(grid, quick, 0, edit budget), grid, axes)
}

// The keys of each axis before `axes[at]` all have the same gaps, or none.
fn missing_by_bands(grid: Grid, axes: [Size], at: Size, edit budget: Budget) -> Rows? {
  proved require grid.is_valid() and grid.is_order(axes)
  claim if result is some(rows) { rows.axis == axes.last() and are_rows_of(rows, grid) }
  decreases axes.size - at

  more = axes[at..axes.size - 1].find_where(axis => grid.sizes[axis] > 1)
    else return all_missing(grid, axes)
  axis = axes[at + more]
  if not is_crowded(grid, axes, axis) { return all_missing(grid, axes) }

  last = axes[axes.size - 1]
  var bands = Bands(grid, axis), found = List<Region>(), joined_cost = 0, added_cost = 0
  while bands.next(grid) is some(band) {
    invariant bands.are_of(grid, axis) and all_fit_in(found, grid.sizes)
    invariant every cell: Cell {
      if grid.is_missing(cell) {
        times_in(found, cell) + bands.times_in(cell) == 1 and keep_in_row(found, last, cell)
      } else if cell.size == grid.sizes.size {
        times_in(found, cell) == 0
      }
    }

    // allow(deep-input): It goes one level deeper for each list, however many keys there are.
    added = try missing_by_bands(band, axes, at + more + 1, edit budget)
    proof band_has_whole_rows(added, band, grid, axis)
    budget.spend(added)
    if budget.is_used_up() { return none }

    added_cost += cost_of(added.regions)
    found.append(take added.regions)

    // Joining takes as long as all that's been found, so it waits for that to double.
    if added_cost > joined_cost {
      found = join_on(found, axis)
      joined_cost = cost_of(found)
      added_cost = 0
    }
  }

  Rows { axis: last, regions: join_on(found, axis) }
}

// Returns the regions that going through the axes in this order would give. Only rows that have the
// same gaps can share a region.
fn regrouped(take found: Rows, grid: Grid, axes: [Size]) -> Rows {
  proved require grid.is_order(axes) and found.axis == axes.last() and are_rows_of(found, grid)
  claim result.axis == axes.last() and are_rows_of(result, grid)

  last = found.axis
  groups = by_side(take found.regions, last).into_list()
  spec by_gaps = groups
  var regions = List<Region>()
  for at, (gaps, alike) in take groups {
    invariant all_fit_in(regions, grid.sizes) and every cell: Cell {
      if cell.size == grid.sizes.size {
        times_in(regions, cell) == Int(any done in by_gaps[..at] { any_holds(done.1, cell) })
          and if grid.is_missing(cell) { keep_in_row(regions, last, cell) }
      }
    }

    prove every cell: Cell {
      every done in by_gaps[..at] {
        if cell.size == grid.sizes.size and any_holds(alike, cell) { not any_holds(done.1, cell) }
      }
    } by {
      are_apart((old found).regions, done.1, alike, cell)
    }

    regions.append(in_order(alike, gaps, grid, axes))
  }

  prove every cell: Cell {
    (any group in by_gaps { any_holds(group.1, cell) }) == any_holds((old found).regions, cell)
  }

  Rows { axis: last, regions }
}

fn by_side(take regions: List<Region>, axis: Size) -> Map<RunSet, List<Region>> {
  claim are_by_side(result, old regions, axis)

  var found = Map<RunSet, List<Region>>()
  for at, region in take regions {
    invariant are_by_side(found, (old regions)[..at], axis)

    found.get_or_insert(region.sides[axis], []).push(region)
  }

  found
}

// Covers the same cells as some regions that all have these gaps on the last axis.
fn in_order(alike: [Region], gaps: RunSet, grid: Grid, axes: [Size]) -> List<Region> {
  proved require grid.is_order(axes) and axes.size > 0
  proved require are_alike(alike, axes[axes.size - 1], gaps, grid.sizes)
  claim can_replace(result, alike, axes[axes.size - 1], grid.sizes)

  if alike.size == 1 { return copy alike }

  // The gaps can take thousands of runs, so one run stands in for them.
  last = axes[axes.size - 1]
  rows = with_sides(alike, last, RunSet.below(grid.sizes[last]))
  ordered = outside_in_order(outside_in_order(rows, grid, axes), grid, axes)
  regions = with_sides(ordered, last, gaps)
  proof rows_are_replaced(alike, rows, ordered, regions, last, gaps, grid.sizes)
  regions
}

fn with_sides(regions: [Region], axis: Size, side: RunSet) -> List<Region> {
  claim result.size == regions.size
    and every at, region in result { region.is_made_with(axis, regions[at], side.runs) }

  regions.map(region => region.with_side(axis, side))
}

fn outside_in_order(regions: [Region], grid: Grid, axes: [Size]) -> List<Region> {
  proved require grid.is_order(axes) and all_within(regions, grid.sizes)
  claim axes.size > 0 and are_outside(result, regions, grid.sizes)
  claim every cell: Cell {
    if is_within(cell, grid.sizes) and not any_holds(regions, cell) {
      keep_in_row(result, axes[axes.size - 1], cell)
    }
  }

  var budget = Budget.unlimited()
  rows = missing_by_bands(Grid.exempting(regions, grid.sizes), axes, 0, edit budget)
    else panic("an unlimited budget isn't used up")
  rows.regions
}
