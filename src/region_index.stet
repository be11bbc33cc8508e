// Narrows many regions down to the few that could have a cell. It knows each region by a number.

import ./region { Cell, Region }
import ./run_set { Run, RunSet, covers }

// A region is filed under each of its keys on one axis. If every side is too large for that, it's
// `unfiled`, and is tried for every cell.
pub type RegionIndex { by_axis: List<Files>, unfiled: List<Size> }

// The regions that are filed under each key of an axis. It ends after the last key that's had one.
type Files { by_key: List<List<Size>> }

// Filing takes time and memory for each key. So the fewer regions are unfiled, the fewer keys a
// side may have: this many, and as many again for each of those.
const keys_worth_filing = 32

pub fn RegionIndex.new(axes: Size) -> RegionIndex {
  RegionIndex { by_axis: List.filled(axes, Files { by_key: [] }), unfiled: [] }
}

pub fn RegionIndex.add(edit self, number: Size, region: Region) {
  claim @finds(number, region)
  claim every other: Size {
    every cell: Cell {
      if (old self).has_at(other, cell) { @has_at(other, cell) }
    }
  }

  axis = @least_crowded_axis(region) else return @unfiled.push(number)
  @by_axis[axis].add(number, region.sides[axis])
}

// If each student has an exemption for the same term, they belong under the students.
fn RegionIndex.least_crowded_axis(self, region: Region) -> Size? {
  var best: Size? = none, least = Int.max_value()
  for axis, side in region.sides {
    if side.size() > min(least, keys_worth_filing * (@unfiled.size + 1)) { continue }

    crowd = side.size() + @by_axis[axis].count_under(side)
    if crowd < least {
      best = axis
      least = crowd
    }
  }

  best
}

// Forgets these regions, which are given by their numbers.
pub fn RegionIndex.remove(edit self, regions: Map<Size, Region>) {
  claim every other: Size {
    every cell: Cell {
      if (old self).has_at(other, cell) and not regions.has(other) { @has_at(other, cell) }
    }
  }

  @unfiled.retain(number => not regions.has(number))
  for axis in 0..@by_axis.size { @by_axis[axis].remove(axis, regions) }
}

// Whether one of the regions that could have this cell passes a test.
pub inline fn RegionIndex.any_at(self, cell: [Size], passes: fn(Size) -> Bool) -> Bool {
  @unfiled.any(passes) or any axis, key in cell { @by_axis[axis].under(key).any(passes) }
}

fn Files.under(self, key: Size) -> [Size] {
  claim every number: Size { result.has(number) == @has(number, key) }

  if key < @by_key.size { @by_key[key] } else { [] }
}

fn Files.count_under(self, keys: RunSet) -> Int {
  var count = 0
  for run in keys.runs {
    for key in run.start..run.end { count += @under(key).size }
  }

  count
}

fn Files.add(edit self, number: Size, keys: RunSet) {
  claim every other: Size {
    every key: Size {
      if (old self).has(other, key) or (other == number and keys.holds(key)) { @has(other, key) }
    }
  }

  all = keys.numbers()
  for at, next in all {
    invariant every other: Size {
      every key: Size {
        if (old self).has(other, key) or (other == number and all[..at].has(key)) {
          @has(other, key)
        }
      }
    }

    if next >= @by_key.size { @by_key.grow_to(next + 1, []) }
    @by_key[next].push(number)
  }
}

fn Files.remove(edit self, axis: Size, regions: Map<Size, Region>) {
  claim @keeps_all_of(old self, regions)

  var named = List<Run>()
  for _, region in regions {
    // A side that goes on past the last key isn't one that was filed.
    runs = region.sides[axis].runs
    if runs.last() is some(last) and last.end <= @by_key.size { named.extend(runs) }
  }

  for key in RunSet(named).numbers() { @by_key[key].retain(number => not regions.has(number)) }
}

// The definitions below are for claims.

// Whether the index gives this number for each of a region's cells.
pub spec fn RegionIndex.finds(self, number: Size, region: Region) -> Bool {
  every cell: Cell {
    if cell.size == region.sides.size and region.holds(cell) { @has_at(number, cell) }
  }
}

pub spec fn RegionIndex.has_at(self, number: Size, cell: [Size]) -> Bool {
  @unfiled.has(number)
    or any axis, key in cell { axis < @by_axis.size and @by_axis[axis].has(number, key) }
}

spec fn Files.has(self, number: Size, key: Size) -> Bool {
  key < @by_key.size and @by_key[key].has(number)
}

spec fn Files.keeps_all_of(self, earlier: Files, removed: Map<Size, Region>) -> Bool {
  every number: Size {
    every key: Size {
      if earlier.has(number, key) and not removed.has(number) { @has(number, key) }
    }
  }
}
