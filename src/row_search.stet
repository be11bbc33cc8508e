// Finds a grid's gaps as rows along each axis in turn, and decides how much work each is worth.

import ./budget { Budget, cost_of }
import ./crowded_walk { crowded_walk }
import ./crowding { is_much_work }
import ./grid { Grid, indexes }
import ./region { Region, all_within, are_outside }
import ./rows { Rows, are_rows_of }
import ./walk { walk }

// No summary is given up before it costs this much.
const least_room = 1 << 20

// Gives a summary with each axis last, apart from those that are both costly and longer than
// another.
//
// One can take a thousand times the memory of the next, and there's no telling which. So each gets
// only so much room at first. One that outgrows it waits until the others have had their turn.
pub type RowSearch { waiting: Deque<Attempt>, shortest: Int?, needs_all: Bool }

// `at_least` is how many regions the earlier attempts have shown that it takes. An order that isn't
// much work has no `room`, and is quickest without bands.
data Attempt { last_axis: Size, room: Int?, at_least: Int = 0 }

pub fn RowSearch.new(grid: Grid) -> RowSearch {
  axes = grid.shortest_axes_first()
  room = least_room + 2 * (cost_of(grid.exempt) + grid.filled.size)
  var waiting = Deque<Attempt>()
  for last_axis in axes.last_items(1) + axes[..axes.size - 1] {
    is_easy = axes.size > 2 and not is_much_work(grid, with_last(grid, axes, last_axis))
    waiting.push_back(Attempt { last_axis, room: if is_easy { none } else { room } })
  }

  RowSearch { waiting, shortest: none, needs_all: axes.size <= 2 }
}

pub fn RowSearch.next(edit self, grid: Grid) -> Rows? {
  proved require grid.is_valid()
  claim if result is some(found) { are_rows_of(found, grid) }

  while @waiting.pop_front() is some(attempt) {
    axes = with_last(grid, grid.shortest_axes_first(), attempt.last_axis)
    room = attempt.room else return @note(walk(grid, axes))
    var budget = @budget_for(room, attempt.at_least) else continue
    if crowded_walk(grid, axes, edit budget) is some(rows) { return @note(rows) }

    @waiting.push_back(Attempt { ..attempt, room: 4 * room, at_least: budget.regions_needed() })
  }

  none
}

fn RowSearch.note(edit self, take rows: Rows) -> Rows {
  @shortest = min(rows.regions.size, @shortest else rows.regions.size)
  @needs_all = @needs_all or differ_on_two_axes_at_most(rows.regions)
  rows
}

// Returns none if the summary can be left out.
fn RowSearch.budget_for(self, room: Int, at_least: Int) -> Budget? {
  if @needs_all { return Budget.unlimited() }
  if at_least == 0 { return Budget(room, 0) }

  shortest = @shortest else return Budget(room, 0)
  if at_least > shortest { none } else { Budget(0, shortest) }
}

// What's promised of two lists takes both of their summaries, however long they are. That holds
// with further lists too, if they make no difference.
fn differ_on_two_axes_at_most(regions: [Region]) -> Bool {
  first = regions.first() else return true
  indexes(first.sides.size)
      .count(axis => regions.any(each => each.sides[axis] != first.sides[axis]))
    <= 2
}

// Returns the gaps as rows along one axis, whatever that costs.
pub fn rows_along(grid: Grid, axis: Size) -> Rows {
  proved require grid.is_valid()
  claim result.axis == axis and are_rows_of(result, grid)

  var budget = Budget.unlimited()
  crowded_walk(grid, with_last(grid, grid.shortest_axes_first(), axis), edit budget)
    else panic("an unlimited budget isn't used up")
}

// Covers the cells within these sizes that none of the regions has.
pub fn cells_outside(take regions: List<Region>, sizes: [Size]) -> List<Region> {
  proved require all_within(regions, sizes)
  claim are_outside(result, old regions, sizes)

  grid = Grid.exempting(regions, sizes)
  var search = RowSearch(grid)
  (search.next(grid) else panic("the shortest summary is never left out")).regions
}

fn with_last(grid: Grid, axes: [Size], last: Size) -> List<Size> {
  claim if grid.is_order(axes) { grid.is_order(result) and result[result.size - 1] == last }

  var reordered = copy axes
  reordered.push(reordered.remove(axes.find(last) else panic("an order has every axis")))
  reordered
}
