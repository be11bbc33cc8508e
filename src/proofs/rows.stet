// Definitions and lemmas for the proof that no row is split, and that no gap is lost or invented.

part of rows

pub spec fn Rows.holds(self, cell: [Size]) -> Bool { any_holds(@regions, cell) }

// Whether the regions are within these sizes, and each has all the gaps of its rows.
pub spec fn Rows.is_valid(self, sizes: [Size]) -> Bool {
  @axis < sizes.size and all_fit_in(@regions, sizes) and every cell: Cell {
    if cell.size == sizes.size and @holds(cell) { keep_in_row(@regions, @axis, cell) }
  }
}

// Each missing combination is in exactly one region, and no other combination is in any.
pub spec fn is_summary(grid: Grid, regions: [Region]) -> Bool {
  every cell: Cell {
    if cell.size == grid.sizes.size {
      regions.count(region => region.holds(cell)) == Int(grid.is_missing(cell))
    }
  }
}

// Whether the rows are a summary of the grid, and none is split between regions.
pub spec fn are_rows_of(rows: Rows, grid: Grid) -> Bool {
  rows.axis < grid.sizes.size
    and is_summary(grid, rows.regions)
    and all_fit_in(rows.regions, grid.sizes)
    and every cell: Cell {
      if grid.is_missing(cell) { keep_in_row(rows.regions, rows.axis, cell) }
    }
}

pub spec fn Rows.are_shared_keys(self, keys: RunSet, block: Region, end: Int) -> Bool {
  every key: Int {
    keys.holds(key)
      == (0 <= key < end and every region in @regions {
        if region.meets(block) { region.has_key(@axis, key) }
      })
  }
}

// Whether the pieces have just the cells of the given regions that are outside a block, and split
// no row that those didn't.
spec fn is_cut(pieces: [Region], given: [Region], block: Region, axis: Int) -> Bool {
  every sizes: List<Size> {
    if all_fit_in(given, sizes) and block.fits(sizes) and 0 <= axis < sizes.size {
      all_fit_in(pieces, sizes) and every cell: Cell {
        if cell.size == sizes.size {
          any_holds(pieces, cell) == (any_holds(given, cell) and not block.holds(cell))
            and if keep_in_row(given, axis, cell) and not block.holds(cell) {
              keep_in_row(pieces, axis, cell)
            }
        }
      }
    }
  }
}

spec fn are_same_rows(joined: [Region], given: [Region], axis: Int, axes: Int) -> Bool {
  (every sizes: List<Size> {
    if all_fit_in(given, sizes) { all_fit_in(joined, sizes) }
  })
    and every cell: Cell {
      if cell.size == axes {
        any_holds(joined, cell) == any_holds(given, cell)
          and if keep_in_row(given, axis, cell) { keep_in_row(joined, axis, cell) }
      }
    }
}

pub spec fn Rows.holds_all(self, block: Region, axes: Int) -> Bool {
  every cell: Cell {
    if cell.size == axes and block.holds(cell) { @holds(cell) }
  }
}

// A block of gaps is still one when it has the keys that its rows share, and loses none.
pub proof fn growing_is_safe(
  rows: Rows,
  sizes: [Size],
  block: Region,
  keys: RunSet,
  grown: Region,
) {
  require rows.is_valid(sizes) and block.fits(sizes) and rows.holds_all(block, sizes.size)
  require rows.are_shared_keys(keys, block, sizes[rows.axis])
  require grown.sides == block.sides.with_item_at(rows.axis, keys)
  claim grown.fits(sizes) and rows.holds_all(grown, sizes.size)

  axis = rows.axis
  prove every key: Int {
    if block.has_key(axis, key) { keys.holds(key) }
  } by {
    prove every region in rows.regions {
      if region.meets(block) { region.has_key(axis, key) }
    } by {
      cell = common_cell(region, block, sizes).with_item_at(axis, Size(key))
      prove block.holds(cell) and region.holds_off(axis, cell)
    }
  }

  first = block.sides[axis].runs[0].start
  prove block.has_key(axis, first)
  prove every cell: Cell {
    if cell.size == sizes.size and grown.holds(cell) { rows.holds(cell) }
  } by {
    inside = cell.with_item_at(axis, first)
    prove block.holds(inside)
  }
}

spec fn common_cell(region: Region, other: Region, sizes: [Size]) -> Cell {
  claim result.size == sizes.size
  claim if region.fits(sizes) and region.meets(other) {
    region.holds(result) and other.holds(result)
  }

  range_list(0, sizes.size).map(axis => {
    key = range_list(0, sizes.get(axis) else 0)
      .find_where(key => region.has_key(axis, key) and other.has_key(axis, key))
    Size.of(key else 0) else 0
  })
}

spec fn is_moved(after: Region, before: Region, sizes: [Size], moved: Int, move: Move) -> Bool {
  after.fits(sizes) and every cell: Cell {
    if is_within(cell, sizes) {
      after.holds(cell) == before.holds(move.source_of(cell, moved)) and every axis: Int {
        after.keeps_in_row(axis, cell) == before.keeps_in_row(axis, move.source_of(cell, moved))
      }
    }
  }
}

proof fn region_moves(after: Region, before: Region, sizes: [Size], moved: Size, move: Move) {
  require before.fits(sizes) and moved < sizes.size and sizes[moved] == move.sources().size
  require after.sides.size == sizes.size
    and after.sides == before.sides.with_item_at(moved, after.sides[moved])
  require is_seen_through(after.sides[moved], before.sides[moved], move.sources())
  claim is_moved(after, before, sizes, moved, move)

  first = before.sides[moved].runs[0].start
  prove before.has_key(moved, first)
  pigeonhole_in_range(move.sources(), place => place, 0, sizes[moved])
  if move.sources().find(first) is some(place) { prove after.has_key(moved, place) }
}
