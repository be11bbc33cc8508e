// Blocks of combinations, as numbers. Each of a table's lists is an axis.

import ./run_set { Run, RunSet, covers, length_of }

// A combination, as one number for each axis.
pub type Cell = List<Size>

// All the cells that take one number from each side.
pub data Region { sides: List<RunSet> }

pub fn Region.has(self, cell: [Size]) -> Bool {
  claim if cell.size == @sides.size { result == @holds(cell) }

  every axis, side in @sides { side.has(cell[axis]) }
}

pub fn Region.overlaps(self, other: Region) -> Bool {
  claim result == @meets(other)

  every axis, side in @sides { side.overlaps(other.sides[axis]) }
}

pub fn Region.empty(axes: Size) -> Region { Region { sides: List.filled(axes, RunSet([])) } }

pub fn Region.whole(sizes: [Size]) -> Region {
  claim result.sides.size == sizes.size and every axis, size in sizes {
    every key: Int { result.has_key(axis, key) == (0 <= key < size) }
  }

  Region { sides: sizes.map(size => RunSet.below(size)) }
}

pub fn Region.with_side(take self, axis: Size, take side: RunSet) -> Region {
  @sides[axis] = side
  self
}

pub fn Region.size(self) -> Int {
  claim result == volume_of(@sides)

  var product = 1
  for side in @sides { product *= side.size() }
  product
}

pub fn Region.is_empty(self) -> Bool { @sides.any(side => side.is_empty()) }

pub fn Region.run_count(self) -> Int { @sides.sum(side => side.runs.size) }

// Covers the cells within these sizes that the region doesn't have, with regions that may overlap.
pub fn Region.outside(self, sizes: [Size]) -> List<Region> {
  claim all_within(result, sizes)
  claim every cell: Cell {
    if is_within(cell, sizes) { any_holds(result, cell) == not @holds(cell) }
  }

  whole = Region.whole(sizes)
  beside =
    List.filled_by(sizes.size, axis => whole.with_side(axis, @sides[axis].complement(sizes[axis])))
  prove every cell: Cell {
    every axis, key in cell {
      if is_within(cell, sizes) { beside[axis].holds(cell) == not @has_key(axis, key) }
    }
  }

  beside.filter(region => not region.is_empty())
}

// The region can't be empty.
pub fn Region.first_cell(self) -> Cell { @sides.map(side => side.runs[0].start) }

// Covers the same cells, often with far fewer regions, by joining those that differ on just one
// axis.
pub fn join_alike(take regions: List<Region>, axes: Size) -> List<Region> {
  claim are_joined(result, old regions, axes)

  for axis in 0..axes { regions = join_on(regions, axis) }

  regions
}

// Goes on until no two regions differ on just one axis, since one join can make way for another.
pub fn join_fully(take regions: List<Region>, axes: Size) -> List<Region> {
  claim are_joined(result, old regions, axes) and adds_no_overlap(result, old regions, axes)
  claim every sizes: List<Size> {
    if all_fit_in(old regions, sizes) { all_fit_in(result, sizes) }
  }

  // `settled` is how many axes in a row have nothing left to join.
  var settled = 0, axis: Size = 0
  while settled < axes {
    invariant axes == 0 or axis < axes

    size_before = regions.size
    regions = join_on(regions, axis)
    settled = if regions.size < size_before { 1 } else { settled + 1 }
    axis = (axis + 1) % axes
  }

  regions
}

pub fn join_on(take regions: List<Region>, axis: Size) -> List<Region> {
  claim are_joined(result, old regions, axis + 1) and adds_no_overlap(result, old regions, axis + 1)
  claim every sizes: List<Size> {
    if all_fit_in(old regions, sizes) { all_fit_in(result, sizes) }
  }

  claim every along: Int {
    every cell: Cell {
      if along != axis and cell.size > axis and keep_in_row(old regions, along, cell) {
        keep_in_row(result, along, cell)
      }
    }
  }

  var runs_by_rest = Map<Region, List<Run>>()
  for at, region in take regions {
    invariant every rest, runs in runs_by_rest {
      every key: Int {
        if covers(runs, key) {
          any done in (old regions)[..at] { done.has_key(axis, key) and done.is_like(rest, axis) }
        }
      }
    }

    invariant every cell: Cell {
      if cell.size > axis {
        (any rest, runs in runs_by_rest { rest.holds_off(axis, cell) and covers(runs, cell[axis]) })
          == any done in (old regions)[..at] { done.holds(cell) }
      }
    }

    invariant every rest, runs in runs_by_rest {
      every other: Int {
        every key: Int {
          if rest.has_key(other, key) or (other == axis and covers(runs, key)) {
            any done in (old regions)[..at] { done.has_key(other, key) }
          }
        }
      }
    }

    invariant every cell: Cell {
      if cell.size > axis {
        runs_by_rest.entry_list()
            .count(entry => entry.key.holds_off(axis, cell) and covers(entry.value, cell[axis]))
          <= times_in((old regions)[..at], cell)
      }
    }

    invariant every rest, runs in runs_by_rest {
      every sizes: List<Size> {
        if all_fit_in(old regions, sizes) { rest.fits_with(axis, runs, sizes) }
      }
    }

    var rest = region
    side = replace(edit rest.sides[axis], RunSet([]))
    runs_by_rest.get_or_insert(rest, []).extend(side.runs)
  }

  entries = runs_by_rest.into_list()
  spec before = entries
  var joined = List<Region>()
  for at, (rest, runs) in take entries {
    invariant joined.size == at
      and every done, region in joined { region.is_made_with(axis, before[done].0, before[done].1) }

    joined.push(rest.with_side(axis, RunSet(runs)))
  }

  joined
}

// The definitions below are for claims. They have a value for every axis, even one that isn't
// there.

pub spec fn key_on(cell: [Size], axis: Int) -> Int {
  if 0 <= axis < cell.size { cell[axis] } else { -1 }
}

pub spec fn is_within(cell: [Size], sizes: [Size]) -> Bool {
  cell.size == sizes.size and every axis, size in sizes { cell[axis] < size }
}

pub spec fn with_key(cell: [Size], axis: Int, key: Int) -> [Size] {
  if 0 <= axis < cell.size and Size.of(key) is some(valid) {
    cell.with_item_at(axis, valid)
  } else {
    []
  }
}

pub spec fn Region.runs_on(self, axis: Int) -> [Run] {
  if 0 <= axis < @sides.size { @sides[axis].runs } else { [] }
}

pub spec fn Region.has_key(self, axis: Int, key: Int) -> Bool { covers(@runs_on(axis), key) }

pub spec fn Region.holds_on(self, axes: [Size], cell: [Size]) -> Bool {
  every axis in axes { @has_key(axis, key_on(cell, axis)) }
}

// What `has` means.
pub spec fn Region.holds(self, cell: [Size]) -> Bool {
  every axis, key in cell { @has_key(axis, key) }
}

// What `overlaps` means.
pub spec fn Region.meets(self, other: Region) -> Bool {
  every axis in 0..@sides.size {
    any key: Int { @has_key(axis, key) and other.has_key(axis, key) }
  }
}

pub spec fn any_holds(regions: [Region], cell: [Size]) -> Bool {
  any region in regions { region.holds(cell) }
}

// Whether each region that reaches a cell's row along this axis has that cell.
pub spec fn keep_in_row(regions: [Region], axis: Int, cell: [Size]) -> Bool {
  every region in regions { region.keeps_in_row(axis, cell) }
}

pub spec fn Region.keeps_in_row(self, axis: Int, cell: [Size]) -> Bool {
  if @holds_off(axis, cell) { @has_key(axis, key_on(cell, axis)) }
}

pub spec fn Region.holds_off(self, left_out: Int, cell: [Size]) -> Bool {
  every axis, key in cell { axis == left_out or @has_key(axis, key) }
}

// Whether two lists of regions have the same cells, and the first has no key that the second lacks.
pub spec fn are_joined(joined: [Region], given: [Region], axes: Int) -> Bool {
  (every cell: Cell {
    if cell.size >= axes {
      (any region in joined { region.holds(cell) }) == any region in given { region.holds(cell) }
    }
  })
    and every region in joined {
      every axis: Int {
        every key: Int {
          if region.has_key(axis, key) {
            any each in given { each.has_key(axis, key) }
          }
        }
      }
    }
}

pub spec fn times_in(regions: [Region], cell: [Size]) -> Int {
  regions.count(region => region.holds(cell))
}

// Whether the regions have each cell within these sizes once, apart from those of the others.
pub spec fn are_outside(regions: [Region], others: [Region], sizes: [Size]) -> Bool {
  all_fit_in(regions, sizes) and every cell: Cell {
    if cell.size == sizes.size {
      times_in(regions, cell) == Int(is_within(cell, sizes) and not any_holds(others, cell))
    }
  }
}

pub spec fn adds_no_overlap(joined: [Region], given: [Region], axes: Int) -> Bool {
  every cell: Cell {
    if cell.size >= axes { times_in(joined, cell) <= times_in(given, cell) }
  }
}

spec fn Region.is_like(self, rest: Region, left_out: Int) -> Bool {
  every axis: Int { axis == left_out or @runs_on(axis) == rest.runs_on(axis) }
}

// Whether the region is `rest`, with these runs as its side on one axis.
pub spec fn Region.is_made_with(self, axis: Int, rest: Region, runs: [Run]) -> Bool {
  @sides.size == rest.sides.size
    and (every other: Int { other == axis or @runs_on(other) == rest.runs_on(other) })
    and every key: Int { @has_key(axis, key) == covers(runs, key) }
}

pub spec fn volume_of(sides: [RunSet]) -> Int {
  claim if every side in sides { side.runs.size > 0 } { result > 0 }

  last = sides.last() else return 1
  volume_of(sides[..sides.size - 1]) * length_of(last.runs)
}

// Whether the side on this axis has some numbers, and all of them are below end.
pub spec fn Region.fits_on(self, axis: Int, end: Int) -> Bool {
  @runs_on(axis).size > 0 and every key: Int {
    if @has_key(axis, key) { key < end }
  }
}

// Whether the region has a cell, and all of its cells are within these sizes.
pub spec fn Region.fits(self, sizes: [Size]) -> Bool {
  @sides.size == sizes.size and every axis, size in sizes { @fits_on(axis, size) }
}

pub spec fn all_fit_in(regions: [Region], sizes: [Size]) -> Bool {
  every region in regions { region.fits(sizes) }
}

// Whether the region would fit if these runs were its side on one axis.
spec fn Region.fits_with(self, axis: Int, runs: [Run], sizes: [Size]) -> Bool {
  @sides.size == sizes.size
    and runs.size > 0
    and covers(runs, runs[0].start)
    and every other, size in sizes {
      if other == axis {
        every key: Int {
          if covers(runs, key) { key < size }
        }
      } else {
        @fits_on(other, size)
      }
    }
}

// Whether the region has no key beyond these sizes. It may be empty.
pub spec fn Region.is_within(self, sizes: [Size]) -> Bool {
  every axis, size in sizes {
    every key: Int {
      if @has_key(axis, key) { key < size }
    }
  }
}

pub spec fn all_within(regions: [Region], sizes: [Size]) -> Bool {
  every region in regions { region.is_within(sizes) }
}

pub spec fn Region.is_inside(self, other: Region) -> Bool {
  every axis: Int {
    every key: Int {
      if @has_key(axis, key) { other.has_key(axis, key) }
    }
  }
}
