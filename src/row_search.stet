// Finds a grid's gaps as rows along each axis in turn, and decides how much work each is worth.

import ./budget { Allowance, Budget, cost_of }
import ./crowded_walk { crowded_walk }
import ./crowding { is_much_work }
import ./grid { Grid }
import ./region { Region, all_within, are_outside }
import ./rows { Rows, are_rows_of }
import ./sequence { indexes }
import ./walk { walk }

// No summary is given up before it costs this much.
const least_room = 1 << 20

// Gives a summary with each axis last, apart from those that are both costly and longer than
// another.
//
// One can take a thousand times the memory of the next, and there's no telling which. So each gets
// only so much room at first. One that outgrows it waits until the others have had their turn.
//
// `shortest` is the fewest regions of any summary so far, and `needs_all` says that none may be
// left out.
pub type RowSearch { waiting: Deque<Attempt>, shortest: Int?, needs_all: Bool }

// Once an attempt has been given up, `at_least` is how many regions it was shown to need.
data Attempt { last_axis: Size, is_easy: Bool, room: Int, at_least: Int? = none }

type Plan = plain_walk | unlimited | limited(Allowance) | leave_out

pub fn RowSearch.new(grid: Grid) -> RowSearch {
  axes = grid.shortest_axes_first()
  room = least_room + 2 * (cost_of(grid.exempt) + grid.filled.size)
  var waiting = Deque<Attempt>()
  for last_axis in axes.last_items(1) + axes[..axes.size - 1] {
    is_easy = axes.size > 2 and not is_much_work(grid, order_ending_with(grid, last_axis))
    waiting.push_back(Attempt { last_axis, is_easy, room })
  }

  RowSearch { waiting, shortest: none, needs_all: axes.size <= 2 }
}

// Does what `next` does, for a new search.
pub fn RowSearch.first(edit self, grid: Grid) -> Rows {
  proved require grid.is_valid()
  claim are_rows_of(result, grid)

  @next(grid) else panic("a summary is only left out once a shorter one is found")
}

pub fn RowSearch.next(edit self, grid: Grid) -> Rows? {
  proved require grid.is_valid()
  claim if result is some(found) { are_rows_of(found, grid) }

  while @waiting.pop_front() is some(attempt) {
    axes = order_ending_with(grid, attempt.last_axis)
    match @plan_for(attempt) {
      :plain_walk => return @note(walk(grid, axes))
      :unlimited => return @note(crowded_walk(grid, axes, _ => {}))
      :limited(allowance) => {
        var budget = Budget(allowance)
        rows = crowded_walk(grid, axes, found => budget.spend(found)) catch _ {
          at_least = budget.regions_needed()
          @waiting.push_back(Attempt { ..attempt, room: 4 * attempt.room, at_least })
          continue
        }

        return @note(rows)
      }
      :leave_out => {}
    }
  }

  none
}

// Decides how much work an attempt is worth.
fn RowSearch.plan_for(self, attempt: Attempt) -> Plan {
  // An order that isn't much work is quickest without bands.
  if attempt.is_easy { return :plain_walk }
  if @needs_all { return :unlimited }

  // One that's known to be costly only goes on while it could be as short as the shortest.
  if attempt.at_least is some(at_least) and @shortest is some(shortest) {
    return if at_least > shortest { :leave_out } else { :limited(:regions(shortest)) }
  }

  :limited(:room(attempt.room))
}

fn RowSearch.note(edit self, take rows: Rows) -> Rows {
  @shortest = min(rows.regions.size, @shortest else rows.regions.size)
  @needs_all = @needs_all or differ_on_two_axes_at_most(rows.regions)
  rows
}

// What's promised of two lists takes both of their summaries, however long they are. That holds
// with further lists too, if they make no difference.
fn differ_on_two_axes_at_most(regions: [Region]) -> Bool {
  first = regions.first() else return true
  indexes(first.sides.size)
      .count(axis => regions.any(each => each.sides[axis] != first.sides[axis]))
    <= 2
}

// Returns the gaps as rows along one axis, whatever that costs.
pub fn rows_along(grid: Grid, axis: Size) -> Rows {
  proved require grid.is_valid()
  claim result.axis == axis and are_rows_of(result, grid)

  crowded_walk(grid, order_ending_with(grid, axis), _ => {})
}

// Covers the cells within these sizes that none of the regions has.
pub fn cells_outside(take regions: List<Region>, sizes: [Size]) -> List<Region> {
  proved require all_within(regions, sizes)
  claim are_outside(result, old regions, sizes)

  grid = Grid.exempting(regions, sizes)
  var search = RowSearch(grid)
  search.first(grid).regions
}

// The other axes come shortest first.
fn order_ending_with(grid: Grid, last: Size) -> List<Size> {
  claim grid.is_order(result) and result.last() == last

  var axes = grid.shortest_axes_first()
  axes.push(axes.remove(axes.find(last) else panic("an order has every axis")))
  axes
}
