// Narrows many regions down to the few that could have a cell. It knows each region by a number.

import ./region { Cell, Region }
import ./run_set { RunSet }

// An axis, and one of its keys.
type AxisKey = (Size, Size)

// A region is filed under each of its keys on one axis. If every side is too large for that, it's
// `unfiled`, and is tried for every cell.
pub type RegionIndex { by_key: Map<AxisKey, List<Size>>, unfiled: List<Size> }

// Filing takes time and memory for each key. So the fewer regions are unfiled, the fewer keys a
// side may have: this many, and as many again for each of those.
const keys_worth_filing = 32

pub fn RegionIndex.new() -> RegionIndex { RegionIndex { by_key: Map(), unfiled: [] } }

pub fn RegionIndex.add(edit self, number: Size, region: Region) {
  claim @finds(number, region)
  claim every other: Size {
    every cell: Cell {
      if (old self).has_at(other, cell) { @has_at(other, cell) }
    }
  }

  axis = @least_crowded_axis(region) else return @unfiled.push(number)
  keys = region.sides[axis].numbers()
  for at, key in keys {
    invariant @unfiled == old @unfiled
      and every done in keys[..at] { @is_filed(number, (axis, done)) }
    invariant every other: Size {
      every under: AxisKey {
        if (old self).is_filed(other, under) { @is_filed(other, under) }
      }
    }

    @by_key.get_or_insert((axis, key), []).push(number)
  }
}

// If each student has an exemption for the same term, they belong under the students.
fn RegionIndex.least_crowded_axis(self, region: Region) -> Size? {
  var best: Size? = none, least = Int.max_value()
  for axis, side in region.sides {
    if side.size() > min(least, keys_worth_filing * (@unfiled.size + 1)) { continue }

    crowd = side.numbers().sum(key => 1 + (@by_key.get((axis, key))?.size else 0))
    if crowd < least {
      best = axis
      least = crowd
    }
  }

  best
}

// Forgets these regions, which are given by their numbers.
pub fn RegionIndex.remove(edit self, regions: Map<Size, Region>) {
  claim every other: Size {
    every cell: Cell {
      if (old self).has_at(other, cell) and not regions.has(other) { @has_at(other, cell) }
    }
  }

  var filed_under = Set<AxisKey>()
  for _, region in regions {
    for axis, side in region.sides {
      // A side with more keys than the whole index isn't the one that was filed.
      if side.size() > @by_key.size { continue }
      for key in side.numbers() { filed_under.add((axis, key)) }
    }
  }

  @unfiled.retain(number => not regions.has(number))
  for key in filed_under {
    invariant every other: Size {
      every under: AxisKey {
        if (old self).is_filed(other, under) and not regions.has(other) { @is_filed(other, under) }
      }
    }

    if edit @by_key.get(key) is some(numbers) { numbers.retain(number => not regions.has(number)) }
  }
}

// Whether one of the regions that could have this cell passes a test.
pub inline fn RegionIndex.any_at(self, cell: [Size], passes: fn(Size) -> Bool) -> Bool {
  @unfiled.any(passes) or any axis, key in cell {
    @by_key.get((axis, key)) is some(numbers) and numbers.any(passes)
  }
}

// The definitions below are for claims.

// Whether the index gives this number for each of a region's cells.
pub spec fn RegionIndex.finds(self, number: Size, region: Region) -> Bool {
  every cell: Cell {
    if cell.size == region.sides.size and region.holds(cell) { @has_at(number, cell) }
  }
}

pub spec fn RegionIndex.has_at(self, number: Size, cell: [Size]) -> Bool {
  @unfiled.has(number)
    or any axis, key in cell { Size.of(axis) is some(at) and @is_filed(number, (at, key)) }
}

spec fn RegionIndex.is_filed(self, number: Size, under: AxisKey) -> Bool {
  @by_key.get(under) is some(numbers) and numbers.has(number)
}
