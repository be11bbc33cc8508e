// Finds a summary for each order of the axes, even if the grid is too crowded for `missing` alone.

part of summary

// No summary is given up before it costs this much.
const least_room = 1 << 20

// Gives a summary with each axis last, apart from those that are both costly and longer than
// another.
//
// One can take a thousand times the memory of the next, and there's no telling which. So each gets
// only so much room at first. One that outgrows it waits until the others have had their turn.
type Summaries { waiting: Deque<Attempt>, shortest: Int?, needs_all: Bool }

// `at_least` is how many regions the earlier attempts have shown that it takes.
data Attempt { last_axis: Size, room: Int, at_least: Int = 0 }

fn Summaries.new(grid: Grid) -> Summaries {
  axes = grid.shortest_axes_first()
  room = least_room + 2 * (cost_of(grid.exempt) + grid.filled.size)
  var waiting = Deque<Attempt>()
  for last_axis in axes.last_items(1) + axes[..axes.size - 1] {
    waiting.push_back(Attempt { last_axis, room })
  }

  Summaries { waiting, shortest: none, needs_all: axes.size <= 2 }
}

fn Summaries.next(edit self, grid: Grid) -> Summary? {
  while @waiting.pop_front() is some(attempt) {
    var budget = @budget_for(attempt) else continue
    axes = with_last(grid, grid.shortest_axes_first(), attempt.last_axis)
    if regions_in_order(grid, axes, edit budget) is some(regions) {
      @shortest = min(regions.size, @shortest else regions.size)
      @needs_all = @needs_all or differ_on_two_axes_at_most(regions)
      return Summary { regions, last_axis: attempt.last_axis }
    }

    @waiting.push_back(Attempt {
      ..attempt,
      room: 4 * attempt.room,
      at_least: budget.regions_needed(),
    })
  }

  none
}

// Returns none if the summary can be left out.
fn Summaries.budget_for(self, attempt: Attempt) -> Budget? {
  if @needs_all { return Budget.unlimited() }
  if attempt.at_least == 0 { return Budget(attempt.room, 0) }

  shortest = @shortest else return Budget(attempt.room, 0)
  if attempt.at_least > shortest { none } else { Budget(0, shortest) }
}

// What's promised of two lists takes both of their summaries, however long they are. That holds
// with further lists too, if they make no difference.
fn differ_on_two_axes_at_most(regions: [Region]) -> Bool {
  first = regions.first() else return true
  indexes(first.sides.size)
      .count(axis => regions.any(each => each.sides[axis] != first.sides[axis]))
    <= 2
}

// Returns none if it uses up the budget.
fn regions_in_order(grid: Grid, axes: [Size], edit budget: Budget) -> List<Region>? {
  // The rows are the same whatever the order of the earlier axes, and may be far quicker to find.
  quick = cheapest_first(grid, axes[..axes.size - 1]) + [axes[axes.size - 1]]
  if quick == axes or not is_crowded(grid, axes, quick[0]) {
    return missing_by_bands(grid, axes, 0, edit budget)
  }

  regrouped(try missing_by_bands(grid, quick, 0, edit budget), grid.sizes, axes)
}

// The keys of each axis before `axes[at]` all have the same gaps, or none.
fn missing_by_bands(grid: Grid, axes: [Size], at: Size, edit budget: Budget) -> List<Region>? {
  decreases axes.size - at

  more = axes[at..axes.size - 1].find_where(axis => grid.sizes[axis] > 1)
    else return all_missing(grid, axes)
  axis = axes[at + more]
  if not is_crowded(grid, axes, axis) { return all_missing(grid, axes) }

  var bands = Bands(grid, axis), found = List<Region>(), joined_cost = 0, added_cost = 0
  while bands.next(grid) is some(band) {
    // allow(deep-input): It goes one level deeper for each list, however many keys there are.
    added = try missing_by_bands(band, axes, at + more + 1, edit budget)
    budget.spend(added, axes[axes.size - 1])
    if budget.is_used_up() { return none }

    added_cost += cost_of(added)
    found.append(added)

    // Joining takes as long as all that's been found, so it waits for that to double.
    if added_cost > joined_cost {
      found = join_on(found, axis)
      joined_cost = cost_of(found)
      added_cost = 0
    }
  }

  join_on(found, axis)
}

// Takes regions that split no row along the last axis, and returns those that going through the
// axes in this order would give. Only rows that have the same gaps can share a region.
fn regrouped(take found: List<Region>, sizes: [Size], axes: [Size]) -> List<Region> {
  last = axes[axes.size - 1]
  var rows_by_gaps = Map<RunSet, List<Region>>()
  for region in take found {
    var rows = region
    gaps = replace(edit rows.sides[last], RunSet.below(sizes[last]))
    rows_by_gaps.get_or_insert(gaps, []).push(rows)
  }

  var regions = List<Region>()
  for (gaps, rows) in take rows_by_gaps.into_list() {
    in_order = if rows.size == 1 {
      rows
    } else {
      outside_in_order(outside_in_order(rows, sizes, axes), sizes, axes)
    }

    for each in take in_order { regions.push(each.with_side(last, gaps)) }
  }

  regions
}

fn outside_in_order(take regions: List<Region>, sizes: [Size], axes: [Size]) -> List<Region> {
  var budget = Budget.unlimited()
  missing_by_bands(Grid { sizes, exempt: regions, filled: [] }, axes, 0, edit budget)
    else panic("an unlimited budget isn't used up")
}
