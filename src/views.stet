// A grid's gaps as rows along several axes, which is how an overview needs them.

import ./grid { Grid }
import ./listing { is_within }
import ./region { Cell, Region, all_fit_in, any_holds }
import ./row_search { RowSearch, cells_outside }
import ./rows { Rows, are_rows_of }
import ./run_set { RunSet }

// Returns the gaps once for each axis, as rows along that axis, but leaves out an axis whose rows
// are costly and take more regions than another's.
pub fn rows_by_axis(grid: Grid) -> List<Rows> {
  proved require grid.is_valid() and grid.sizes.size > 0
  claim result.size > 0 and every rows in result { are_rows_of(rows, grid) }

  if grid.sizes.has(0) { return along_every_axis([], grid.sizes.size) }

  var search = RowSearch(grid)
  var found: List<Rows> = [search.first(grid)]
  loop {
    invariant found.size > 0 and every each in found { are_rows_of(each, grid) }

    latest = found[found.size - 1].regions
    if latest.size <= 1 { return along_every_axis(latest, grid.sizes.size) }
    found.push(search.next(grid) else break)
  }

  found.sort_by_int(rows => rows.axis)
  found
}

// A lone region splits no row, whichever way the rows run.
fn along_every_axis(regions: [Region], axes: Size) -> List<Rows> {
  List.filled_by(axes, axis => Rows { axis, regions })
}

// Returns the keys of another axis that a block could have, and still be all gaps.
pub fn keys_across(rows: Rows, block: Region, other: Size, sizes: [Size]) -> RunSet {
  proved require all_fit_in(rows.regions, sizes)
    and rows.axis < sizes.size
    and other < sizes.size
    and other != rows.axis
  proved require block.fits(sizes)
  claim result.runs.size > 0 and every key: Int {
    if result.holds(key) { key < sizes[other] }
  }

  claim every cell: Cell {
    if cell.size == sizes.size and block.holds_off(other, cell) and result.holds(cell[other]) {
      rows.holds(cell)
    }
  }

  // These are the rows that would do, and the ones that the block wouldn't reach.
  whole = Region.whole(sizes)
  reach = block.with_side(other, whole.sides[other]).with_side(rows.axis, whole.sides[rows.axis])
  wide_enough = rows_with(rows, block.sides[rows.axis], reach, whole.sides[rows.axis])
  spec would_do = wide_enough
  in_the_way = cells_outside(wide_enough + reach.outside(sizes), sizes)
  blocked = RunSet(in_the_way.flat_map(region => region.sides[other].runs))
  prove every key: Int {
    blocked.holds(key) == any region in in_the_way { region.has_key(other, key) }
  }

  keys = blocked.complement(sizes[other])
  if keys.is_empty() { panic("nothing is in the way of a block's own keys") }
  prove every cell: Cell {
    if cell.size == sizes.size and block.holds_off(other, cell) and keys.holds(cell[other]) {
      rows.holds(cell)
    }
  } by {
    if cell.size == sizes.size and block.holds_off(other, cell) and keys.holds(cell[other]) {
      prove is_within(cell, sizes) and reach.holds(cell)
      prove not any_holds(in_the_way, cell)
      prove any_holds(would_do, cell)
      prove block.sides[rows.axis].holds(cell[rows.axis])
    }
  }

  keys
}

// Returns the rows within reach that lack all of these keys, with another side in place of their
// gaps.
fn rows_with(rows: Rows, keys: RunSet, reach: Region, side: RunSet) -> List<Region> {
  claim every found in result {
    any region in rows.regions {
      found.is_made_with(rows.axis, region, side.runs) and every key: Int {
        if keys.holds(key) { region.has_key(rows.axis, key) }
      }
    }
  }

  rows.regions
    .filter(region => region.overlaps(reach) and region.sides[rows.axis].includes(keys))
    .map(region => region.with_side(rows.axis, side))
}
