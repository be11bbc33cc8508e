// Finds the same regions as `walk`, in a grid that has too many exempt regions to go through for
// each key. It cuts such a grid into bands, and walks those.

part proofs/crowded_walk

import ./bands { Bands, is_band_of }
import ./budget { cost_of }
import ./crowding { cheapest_first, is_crowded }
import ./grid { Grid }
import ./region {
  Cell, Region, adds_no_overlap, all_fit_in, all_within, any_holds, are_joined, are_outside,
  is_within, join_on, keep_in_row, times_in,
}
import ./rows { Rows, are_rows_of }
import ./run_set { RunSet }
import ./walk { walk }

// Returns the gaps as rows along the last of these axes. It shows each band's rows to `watch`,
// which can stop the walk by failing.
pub fn crowded_walk<E>(grid: Grid, axes: [Size], watch: fn(Rows) fails E) -> Rows {
  proved require grid.is_valid() and grid.is_order(axes)
  claim if succeeds { result.axis == axes.last() and are_rows_of(result, grid) }

  // The rows are the same whatever the order of the earlier axes, and may be far quicker to find.
  quick = cheapest_first(grid, axes[..axes.size - 1]) + [axes[axes.size - 1]]
  if quick == axes or not is_crowded(grid, axes, quick[0]) {
    return walk_bands(grid, axes, 0, watch)
  }

  regrouped(walk_bands(grid, quick, 0, watch), grid, axes)
}

// The keys of each axis before `axes[at]` all have the same gaps, or none.
fn walk_bands<E>(grid: Grid, axes: [Size], at: Size, watch: fn(Rows) fails E) -> Rows {
  proved require grid.is_valid() and grid.is_order(axes)
  claim if succeeds { result.axis == axes.last() and are_rows_of(result, grid) }
  decreases axes.size - at

  more =
    axes[at..axes.size - 1].find_where(axis => grid.sizes[axis] > 1) else return walk(grid, axes)
  axis = axes[at + more]
  if not is_crowded(grid, axes, axis) { return walk(grid, axes) }

  last = axes[axes.size - 1]
  var bands = Bands(grid, axis), found = List<Region>(), joined_cost = 0, added_cost = 0
  while bands.next(grid) is some(band) {
    invariant bands.are_of(grid, axis) and all_fit_in(found, grid.sizes)
    invariant every cell: Cell {
      if grid.is_missing(cell) {
        times_in(found, cell) + bands.times_in(cell) == 1 and keep_in_row(found, last, cell)
      } else if cell.size == grid.sizes.size {
        times_in(found, cell) == 0
      }
    }

    // allow(deep-input): It goes one level deeper for each list, however many keys there are.
    added = walk_bands(band, axes, at + more + 1, watch)
    proof band_has_whole_rows(added, band, grid, axis)
    watch(added)

    added_cost += cost_of(added.regions)
    found.append(take added.regions)

    // Joining takes as long as all that's been found, so it waits for that to double.
    if added_cost > joined_cost {
      spec unjoined = found
      found = join_on(found, axis)
      proof joining_keeps_times(found, unjoined, axis + 1)
      joined_cost = cost_of(found)
      added_cost = 0
    }
  }

  Rows { axis: last, regions: join_on(found, axis) }
}

// Returns the regions that going through the axes in this order would give. Only rows that have the
// same gaps can share a region.
fn regrouped(take found: Rows, grid: Grid, axes: [Size]) -> Rows {
  proved require grid.is_order(axes) and found.axis == axes.last() and are_rows_of(found, grid)
  claim result.axis == axes.last() and are_rows_of(result, grid)

  last = found.axis
  groups = by_side(take found.regions, last).into_list()
  spec by_gaps = groups
  var regions = List<Region>()
  for at, (gaps, alike) in take groups {
    invariant all_fit_in(regions, grid.sizes) and every cell: Cell {
      if cell.size == grid.sizes.size {
        times_in(regions, cell) == Int(any done in by_gaps[..at] { any_holds(done.1, cell) })
          and if grid.is_missing(cell) { keep_in_row(regions, last, cell) }
      }
    }

    prove every cell: Cell {
      every done in by_gaps[..at] {
        if cell.size == grid.sizes.size and any_holds(alike, cell) { not any_holds(done.1, cell) }
      }
    } by {
      are_apart((old found).regions, done.1, alike, cell)
    }

    regions.append(in_order(alike, gaps, grid, axes))
  }

  prove every cell: Cell {
    (any group in by_gaps { any_holds(group.1, cell) }) == any_holds((old found).regions, cell)
  }

  Rows { axis: last, regions }
}

fn by_side(take regions: List<Region>, axis: Size) -> Map<RunSet, List<Region>> {
  claim are_by_side(result, old regions, axis)

  var found = Map<RunSet, List<Region>>()
  for at, region in take regions {
    invariant are_by_side(found, (old regions)[..at], axis)

    found.get_or_insert(region.sides[axis], []).push(region)
  }

  found
}

// Covers the same cells as some regions that all have these gaps on the last axis.
fn in_order(alike: [Region], gaps: RunSet, grid: Grid, axes: [Size]) -> List<Region> {
  proved require grid.is_order(axes) and axes.size > 0
  proved require are_alike(alike, axes[axes.size - 1], gaps, grid.sizes)
  claim can_replace(result, alike, axes[axes.size - 1], grid.sizes)

  if alike.size == 1 { return copy alike }

  // The gaps can take thousands of runs, so one run stands in for them.
  last = axes[axes.size - 1]
  rows = with_sides(alike, last, RunSet.below(grid.sizes[last]))

  // A walk gives the regions for this order, but only of the cells that aren't covered. So the
  // first finds what's outside the rows, and the second what's outside that, which is the rows
  // again.
  others = outside_in_order(rows, grid, axes)
  ordered = outside_in_order(others, grid, axes)
  regions = with_sides(ordered, last, gaps)
  proof rows_are_replaced(alike, rows, ordered, regions, last, gaps, grid.sizes)
  regions
}

fn with_sides(regions: [Region], axis: Size, side: RunSet) -> List<Region> {
  claim result.size == regions.size
    and every at, region in result { region.is_made_with(axis, regions[at], side.runs) }

  regions.map(region => region.with_side(axis, side))
}

// Covers the cells that none of the regions has, as a walk in this order does.
fn outside_in_order(regions: [Region], grid: Grid, axes: [Size]) -> List<Region> {
  proved require grid.is_order(axes) and all_within(regions, grid.sizes)
  claim axes.size > 0 and are_outside(result, regions, grid.sizes)
  claim every cell: Cell {
    if is_within(cell, grid.sizes) and not any_holds(regions, cell) {
      keep_in_row(result, axes[axes.size - 1], cell)
    }
  }

  walk_bands(Grid.exempting(regions, grid.sizes), axes, 0, _ => {}).regions
}
