// Estimates the work of going through a grid an axis at a time. The estimates only choose between
// ways that give the same answer.

import random
import ./grid { Grid }
import ./region { Region }
import ./run_set { RunSet }

// With no more regions than this, or less work, it isn't worth looking for a better way. A band
// that wasn't halved mustn't be cut along a later axis, so this is above its 16 regions and one for
// each axis with several keys, of which a slice has 62 at most.
const few_regions = 80
const little_work = 50_000.0

// Finding bands costs about as much as going through the grid this many times.
const passes_for_bands = 32.0

// Without bands, the work takes memory too. Beyond this much, only a few passes are allowed.
const much_work = 4_000_000.0
const passes_in_memory = 4.0

// Whether going through these axes in turn would come back to the same regions so often that it's
// better to cut the grid into bands along one of them. A student's exemption for all but five
// courses is looked at again for nearly every course, if the courses come first.
pub fn is_crowded(grid: Grid, axes: [Size], cut_along: Size) -> Bool {
  if grid.exempt.size <= few_regions { return false }

  groups = group_counts(grid)
  input = F64(grid.exempt.sum(region => region.run_count()) + grid.filled.size)
  allowed = max(little_work, min(passes_for_bands * input, much_work + passes_in_memory * input))

  // Keys that are in the same regions are handled together, but only within a band.
  work_in_order(grid, groups, axes) > groups[cut_along].segments_per_group() * allowed
}

// Whether the exempt regions alone could give these axes a summary too large to keep.
pub fn is_much_work(grid: Grid, axes: [Size]) -> Bool {
  grid.exempt.size > few_regions and work_in_order(grid, group_counts(grid), axes) > much_work
}

// About how many runs it takes to go through these axes in turn.
fn work_in_order(grid: Grid, groups: [GroupCounts], axes: [Size]) -> F64 {
  (earlier, last) = (axes[..axes.size - 1], axes[axes.size - 1])
  var work = 0.0
  for region in grid.exempt {
    // Each step leaves fewer regions and groups, so the product for all axes would be far too high.
    visits = earlier.map(axis => F64(groups[axis].within(region.sides[axis])))
    work += product_of_largest_two(visits) * F64(region.sides[last].runs.size)
  }

  work
}

fn product_of_largest_two(take numbers: List<F64>) -> F64 {
  numbers.sort_by(number => -number)
  (numbers.get(0) else 1.0) * (numbers.get(1) else 1.0)
}

// Starts with the axis whose keys would go through the fewest runs, if they were taken one by one.
pub fn cheapest_first(grid: Grid, axes: [Size]) -> List<Size> {
  claim is_permutation(result, axes)

  var costs = List.filled(grid.sizes.size, 0.0)
  for region in grid.exempt {
    runs = region.run_count()
    for axis, side in region.sides { costs[axis] += F64(side.size()) * F64(runs - side.runs.size) }
  }

  axes.sorted_by(axis => costs[axis])
}

// Counts the groups that `Grid.groups` would make of an axis, without listing their regions.
// before[key] is how many groups start before that key.
type GroupCounts { before: List<Int>, segments: Int }

fn group_counts(grid: Grid) -> List<GroupCounts> {
  List.filled_by(grid.sizes.size, axis => GroupCounts(grid, axis))
}

fn GroupCounts.new(grid: Grid, axis: Size) -> GroupCounts {
  // A set of regions is known by the exclusive or of a random mark for each.
  var changes = List.filled(grid.sizes[axis] + 1, 0), rng = random.new(0)
  for region in grid.exempt {
    mark = rng.below(Int.max_value())
    for run in region.sides[axis].runs {
      changes[run.start] ^= mark
      changes[run.end] ^= mark
    }
  }

  var seen = Set<Int>(), marks = 0, before: List<Int> = [0], segments = 0
  for key in 0..grid.sizes[axis] {
    if key == 0 or changes[key] != 0 {
      marks ^= changes[key]
      seen.add(marks)
      segments += 1
    }

    before.push(seen.size)
  }

  GroupCounts { before, segments }
}

fn GroupCounts.within(self, keys: RunSet) -> Int {
  keys.runs.sum(run => @before[run.end] - @before[run.start])
}

fn GroupCounts.segments_per_group(self) -> F64 { F64(@segments) / F64(@before[@before.size - 1]) }
