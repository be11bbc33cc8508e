// Makes a shorter summary out of two, where keys of more than one axis are far behind.
//
// A summary whose rows run along the stores goes by week. It takes one region for a late week, but
// a late store can give it one for every week. So the late stores' gaps are taken from another
// summary, which goes by store, and only the other stores' gaps from that one.

import ./extremes { ExtremesTree }
import ./grid { Grid }
import ./region { Cell, Region, all_fit_in, times_in }
import ./rows { Rows }
import ./run_set { RunSet }
import ./sequence { indexes }

// The keys of an axis that count as late, how many regions a mix then takes, and the most runs that
// cutting those keys out of the other keys' regions can add.
data Split { late: RunSet, size: Int, added_runs: Int }

// Returns none unless it finds fewer regions than the limit. They haven't been joined yet.
pub fn mix(grid: Grid, first: Rows, second: Rows, limit: Int) -> List<Region>? {
  claim if result is some(regions) { is_mix(regions, grid, first, second) }

  of_first = best_split(grid, second, first)
  of_second = best_split(grid, first, second)
  if min(of_first.size, of_second.size) >= limit { return none }

  runs = first.run_count() + second.run_count()
  if of_first.cost(limit, runs) < of_second.cost(limit, runs) {
    cut(grid, second, first, of_first.late)
  } else {
    cut(grid, first, second, of_second.late)
  }
}

// Where late stores cross late weeks, either the stores' regions or the weeks' can be cut, and both
// keep to the bound on a summary's length. The shorter is better, unless it could take more memory
// than the runs that are already there.
fn Split.cost(self, limit: Int, runs: Int) -> (Bool, Int, Int) {
  (@size >= limit, max(@added_runs, runs), @size)
}

fn cut(grid: Grid, for_late: Rows, for_others: Rows, late: RunSet) -> List<Region> {
  claim is_mix(result, grid, for_late, for_others)

  axis = for_others.axis
  others = late.complement(grid.sizes[axis])
  parts_with(for_late.regions, axis, late) + parts_with(for_others.regions, axis, others)
}

// A key is late if it has more gaps than a cutoff, and this tries each cutoff that matters. Stores
// are only compared with stores, so new weeks, which they all lack, don't change which are late.
fn best_split(grid: Grid, for_late: Rows, for_others: Rows) -> Split {
  axis = for_others.axis
  gaps = gaps_by_key(for_late.regions, axis, grid.sizes[axis])
  tree = ExtremesTree(gaps)

  // A region for the late keys is needed if its key with the most gaps is late, and one for the
  // others is needed if its key with the fewest isn't.
  most = for_late.regions.map(region => tree.among(region.sides[axis]).greatest).sorted()
  fewest = for_others.regions.map(region => tree.among(region.sides[axis]).least).sorted()
  cutoff = most.min_by(each => count_up_to(fewest, each) - count_up_to(most, each))
    else panic("a grid with no gaps isn't mixed")

  late = RunSet.of(indexes(gaps.size).filter(key => gaps[key] > cutoff))
  (late_regions, other_regions) =
    (most.size - count_up_to(most, cutoff), count_up_to(fewest, cutoff))
  Split { late, size: late_regions + other_regions, added_runs: other_regions * late.runs.size }
}

fn count_up_to(sorted: [Int], limit: Int) -> Int { sorted.partition_point(each => each <= limit) }

fn gaps_by_key(regions: [Region], axis: Size, keys: Size) -> List<Int> {
  // At first, each number is how many more gaps that key has than the one before it.
  var gaps = List.filled(keys, 0)
  for region in regions {
    per_key = region.size() / region.sides[axis].size()
    for run in region.sides[axis].runs {
      gaps[run.start] += per_key
      if run.end < keys { gaps[run.end] -= per_key }
    }
  }

  for key in 1..keys { gaps[key] += gaps[key - 1] }

  gaps
}

// Cuts the regions down to these keys, and leaves out those that have none of them.
fn parts_with(regions: [Region], axis: Size, keys: RunSet) -> List<Region> {
  claim every cell: Cell {
    if axis < cell.size {
      times_in(result, cell) == if keys.holds(cell[axis]) { times_in(regions, cell) } else { 0 }
    }
  }

  claim every sizes: List<Size> {
    if all_fit_in(regions, sizes) { all_fit_in(result, sizes) }
  }

  var parts = List<Region>()
  for at, region in regions {
    invariant every cell: Cell {
      if axis < cell.size {
        times_in(parts, cell)
          == if keys.holds(cell[axis]) { times_in(regions[..at], cell) } else { 0 }
      }
    }

    invariant every sizes: List<Size> {
      if all_fit_in(regions, sizes) { all_fit_in(parts, sizes) }
    }

    side = region.sides[axis].intersection(keys)
    if not side.is_empty() { parts.push(region.with_side(axis, side)) }
  }

  parts
}

// Whether the regions have each cell as often as both summaries do, where those agree.
pub spec fn is_mix(regions: [Region], grid: Grid, first: Rows, second: Rows) -> Bool {
  if all_fit_in(first.regions, grid.sizes) and all_fit_in(second.regions, grid.sizes) {
    all_fit_in(regions, grid.sizes) and every cell: Cell {
      if cell.size == grid.sizes.size
          and times_in(first.regions, cell) == times_in(second.regions, cell) {
        times_in(regions, cell) == times_in(first.regions, cell)
      }
    }
  }
}
