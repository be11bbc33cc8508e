// A grid's gaps as an overview needs them. A *view* has all of the gaps, as rows along one axis.
//
// An overview looks for large rows along every axis, so it usually has a view for each. But one
// view can be far more costly than another. An axis may do without its view for as long as some
// region is as large as a whole row along that axis, since no such row could then be larger.

part proofs/views

import ./grid { Grid }
import ./key_order { Move }
import ./region { Cell, Region, all_fit_in, any_holds, is_within, volume_of }
import ./row_search { RowSearch, cells_outside, rows_along }
import ./rows { Rows, are_rows_of, growing_is_safe }
import ./run_set { RunSet }
import ./sequence { indexes }

// There's always at least one view.
pub data Views { sizes: List<Size>, all: List<Rows> }

pub fn Views.new(grid: Grid) -> Views {
  proved require grid.is_valid() and grid.sizes.size > 0
  claim result.agree() and result.miss_no_large_row() and result.sizes == grid.sizes
  claim every cell: Cell { result.holds(cell) == grid.is_missing(cell) }

  var views = Views { sizes: grid.sizes, all: affordable_views(grid) }
  views.complete_if_needed()
  views
}

// Returns a view for each axis, apart from those that are both costly and longer than another.
fn affordable_views(grid: Grid) -> List<Rows> {
  proved require grid.is_valid() and grid.sizes.size > 0
  claim result.size > 0 and every rows in result { are_rows_of(rows, grid) }

  if grid.sizes.has(0) { return along_every_axis([], grid.sizes.size) }

  var search = RowSearch(grid)
  var found: List<Rows> = [search.first(grid)]
  loop {
    invariant found.size > 0 and every each in found { are_rows_of(each, grid) }

    latest = found[found.size - 1].regions
    if latest.size <= 1 { return along_every_axis(latest, grid.sizes.size) }
    found.push(search.next(grid) else break)
  }

  found.sort_by_int(rows => rows.axis)
  found
}

// A lone region splits no row, whichever way the rows run.
fn along_every_axis(regions: [Region], axes: Size) -> List<Rows> {
  List.filled_by(axes, axis => Rows { axis, regions })
}

// For work that any view can do, as they all have the same gaps.
pub fn Views.any_one(self) -> read Rows { @all[0] }

fn Views.along(self, axis: Size) -> read Rows? { @all.first_where(rows => rows.axis == axis) }

// Works out a view for every axis, if a row along one that has none could be larger than every
// region. The large regions are gone by then, so the gaps are usually quick to go through again.
fn Views.complete_if_needed(edit self) {
  proved require @agree()
  claim @agree() and @miss_no_large_row() and @sizes == old @sizes
  claim every cell: Cell { @holds(cell) == (old self).holds(cell) }

  axes_without_view = indexes(@sizes.size).filter(axis => @along(axis) is none)
  longest_row = axes_without_view.map(axis => @sizes[axis]).max() else return
  if @all.any(rows => rows.regions.any(region => region.size() >= longest_row)) { return }

  grid = Grid.exempting(cells_outside(@any_one().regions, @sizes), @sizes)
  prove every cell: Cell { grid.is_missing(cell) == @holds(cell) }
  @all = List.filled_by(@sizes.size, axis => rows_along(grid, axis))
  prove every rows in @all {
    every cell: Cell {
      if cell.size == @sizes.size { rows.holds(cell) == grid.is_missing(cell) }
    }
  }
}

// Takes a block's gaps out.
pub fn Views.remove(edit self, block: Region) {
  proved require @agree() and block.fits(@sizes)
  claim @agree() and @miss_no_large_row() and @sizes == old @sizes
  claim every cell: Cell {
    @holds(cell) == ((old self).holds(cell) and not block.holds(cell))
  }

  var remaining = List<Rows>()
  for rows in take replace(edit @all, []) { remaining.push(rows.without(block)) }

  @all = remaining
  @complete_if_needed()
}

// Keeps the same gaps, as the keys of an axis are moved.
pub fn Views.reorder(edit self, axis: Size, move: Move) {
  claim @sizes == old @sizes
  claim if (old self).agree() and axis < @sizes.size and @sizes[axis] == move.sources().size {
    @agree() and every cell: Cell {
      if is_within(cell, @sizes) { @holds(cell) == (old self).holds(move.source_of(cell, axis)) }
    }
  }

  @all = @all.map(rows => rows.after(axis, move))
}

// Gives a block of gaps all the keys that it can have, an axis at a time. One round is enough,
// since a key that can't be added to a block can't be added to a larger one.
pub fn Views.grow(self, take block: Region) -> Region {
  proved require @agree() and @has_all(block)
  claim @has_all(result)

  for axis, size in @sizes {
    invariant @has_all(block)

    // Both ways give the same keys. The axis's own view has them as its regions' sides, which is
    // quick. Without that view, it takes a walk to get them out of another.
    spec before = block
    if @along(axis) is some(rows) {
      block.sides[axis] = rows.shared_keys(block, size)
      proof growing_is_safe(rows, @sizes, before, block.sides[axis], block)
    } else {
      block.sides[axis] = keys_across(@any_one(), block, axis, @sizes)
    }
  }

  block
}

// Returns the keys that a block could have and still be all gaps, on an axis that isn't the rows'.
fn keys_across(rows: Rows, block: Region, other: Size, sizes: [Size]) -> RunSet {
  proved require all_fit_in(rows.regions, sizes)
    and rows.axis < sizes.size
    and other < sizes.size
    and other != rows.axis
  proved require block.fits(sizes)
  claim result.runs.size > 0 and every key: Int {
    if result.holds(key) { key < sizes[other] }
  }

  claim every cell: Cell {
    if cell.size == sizes.size and block.holds_off(other, cell) and result.holds(cell[other]) {
      rows.holds(cell)
    }
  }

  // These are the rows that would do, and the ones that the block wouldn't reach.
  whole = Region.whole(sizes)
  reach = block.with_side(other, whole.sides[other]).with_side(rows.axis, whole.sides[rows.axis])
  wide_enough = rows_with(rows, block.sides[rows.axis], reach, whole.sides[rows.axis])
  spec would_do = wide_enough
  in_the_way = cells_outside(wide_enough + reach.outside(sizes), sizes)
  blocked = RunSet(in_the_way.flat_map(region => region.sides[other].runs))
  prove every key: Int {
    blocked.holds(key) == any region in in_the_way { region.has_key(other, key) }
  }

  keys = blocked.complement(sizes[other])
  if keys.is_empty() { panic("nothing is in the way of a block's own keys") }
  prove every cell: Cell {
    if cell.size == sizes.size and block.holds_off(other, cell) and keys.holds(cell[other]) {
      rows.holds(cell)
    }
  } by {
    if cell.size == sizes.size and block.holds_off(other, cell) and keys.holds(cell[other]) {
      prove is_within(cell, sizes) and reach.holds(cell)
      prove not any_holds(in_the_way, cell)
      prove any_holds(would_do, cell)
      prove block.sides[rows.axis].holds(cell[rows.axis])
    }
  }

  keys
}

// Returns the rows within reach that lack all of these keys, with another side in place of their
// gaps.
fn rows_with(rows: Rows, keys: RunSet, reach: Region, side: RunSet) -> List<Region> {
  claim every found in result {
    any region in rows.regions {
      found.is_made_with(rows.axis, region, side.runs) and every key: Int {
        if keys.holds(key) { region.has_key(rows.axis, key) }
      }
    }
  }

  rows.regions
    .filter(region => region.overlaps(reach) and region.sides[rows.axis].includes(keys))
    .map(region => region.with_side(rows.axis, side))
}
