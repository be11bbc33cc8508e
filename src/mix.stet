// Makes a shorter summary out of two, where keys of more than one axis are far behind.
//
// A summary that has the stores last goes by week. It takes one region for a late week, but a late
// store can give it one for every week. So the late stores' gaps are taken from another summary,
// which goes by store, and only the other stores' gaps from that one.

import ./extremes { ExtremesTree }
import ./grid { Grid }
import ./region { Region }
import ./run_set { RunSet }

// Regions that cover a grid's gaps, and the axis that came last when they were found.
pub data Summary { regions: List<Region>, last_axis: Size }

// The keys of an axis that count as late, and how many regions a mix then takes.
data Split { axis: Size, late: RunSet, size: Int }

// Returns none unless it finds fewer regions than the limit. Some of them may be fit to be joined.
pub fn mix(grid: Grid, first: Summary, second: Summary, limit: Int) -> List<Region>? {
  split = best_split(grid, second.last_axis, first.regions, second.regions)
  if split.size >= limit { return none }

  others = split.late.complement(grid.sizes[split.axis])
  parts_with(first.regions, split.axis, split.late) + parts_with(second.regions, split.axis, others)
}

// A key is late if it has more gaps than a cutoff, and this tries each cutoff that matters. Keys
// that are added to another axis give all of these keys the same number of gaps more, so they don't
// change which are late.
fn best_split(grid: Grid, axis: Size, for_late: [Region], for_others: [Region]) -> Split {
  gaps = gaps_by_key(for_late, axis, grid.sizes[axis])
  tree = ExtremesTree(gaps)
  most = for_late.map(region => tree.among(region.sides[axis]).greatest).sorted()
  fewest = for_others.map(region => tree.among(region.sides[axis]).least).sorted()

  cutoff = most.min_by(each => regions_needed(most, fewest, each)) else panic("there are gaps")
  late = List.filled_by(gaps.size, key => Size(key)).filter(key => gaps[key] > cutoff)
  Split { axis, late: RunSet.of(late), size: regions_needed(most, fewest, cutoff) }
}

// A region for the late keys is needed if its key with the most gaps is late, and one for the
// others is needed if its key with the fewest isn't.
fn regions_needed(most: [Int], fewest: [Int], cutoff: Int) -> Int {
  most.size
    - most.partition_point(gaps => gaps <= cutoff)
    + fewest.partition_point(gaps => gaps <= cutoff)
}

fn gaps_by_key(regions: [Region], axis: Size, keys: Size) -> List<Int> {
  // At first, each number is how many more gaps that key has than the one before it.
  var gaps = List.filled(keys, 0)
  for region in regions {
    per_key = region.size() / region.sides[axis].size()
    for run in region.sides[axis].runs {
      gaps[run.start] += per_key
      if run.end < keys { gaps[run.end] -= per_key }
    }
  }

  for key in 1..keys { gaps[key] += gaps[key - 1] }

  gaps
}

// Cuts the regions down to these keys, and leaves out those that have none of them.
fn parts_with(regions: [Region], axis: Size, keys: RunSet) -> List<Region> {
  var parts = List<Region>()
  for region in regions {
    side = region.sides[axis].intersection(keys)
    if not side.is_empty() { parts.push(region.with_side(axis, side)) }
  }

  parts
}
