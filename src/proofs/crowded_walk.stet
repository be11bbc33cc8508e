// Definitions and lemmas for the proof that a walk of a crowded grid finds each gap once.

part of crowded_walk

// A region that reaches a cell's row has some cell of that row.
proof fn cell_in_row(region: Region, sizes: [Size], last: Size, cell: [Size]) {
  require region.fits(sizes) and last < sizes.size and cell.size == sizes.size
  require region.holds_off(last, cell)
  claim region.holds(cell.with_item_at(last, region.sides[last].runs[0].start))
}

// A band's regions are the grid's too, as no row is split between bands.
proof fn band_has_whole_rows(rows: Rows, band: Grid, grid: Grid, axis: Size) {
  require is_band_of(band, grid, axis) and are_rows_of(rows, band) and axis != rows.axis

  spec regions = rows.regions
  spec last = rows.axis
  claim every cell: Cell {
    if cell.size == grid.sizes.size {
      times_in(regions, cell) == Int(grid.is_missing(cell) and band.requires(cell))
    }
  }

  claim every cell: Cell {
    if grid.is_missing(cell) { keep_in_row(regions, last, cell) }
  } by {
    prove every region in regions { region.keeps_in_row(last, cell) } by {
      if region.holds_off(last, cell) { cell_in_row(region, grid.sizes, last, cell) }
    }
  }
}

// Joining regions doesn't change how many have a cell, unless it was in several.
proof fn joining_keeps_times(joined: [Region], given: [Region], axes: Int) {
  require are_joined(joined, given, axes) and adds_no_overlap(joined, given, axes)
  claim every cell: Cell {
    if cell.size >= axes and times_in(given, cell) <= 1 {
      times_in(joined, cell) == times_in(given, cell)
    }
  }
}

// Different regions of a summary have no cell in common.
proof fn are_apart(all: [Region], some_regions: [Region], others: [Region], cell: [Size]) {
  require every region in some_regions { all.has(region) and not others.has(region) }
  require every region in others { all.has(region) }
  claim if any_holds(some_regions, cell) and any_holds(others, cell) { times_in(all, cell) > 1 }
}

spec fn are_by_side(groups: Map<RunSet, List<Region>>, regions: [Region], axis: Int) -> Bool {
  (every region in regions {
    any _, alike in groups { alike.has(region) }
  })
    and every side, alike in groups {
      alike.size > 0
        and every region in alike { regions.has(region) and region.runs_on(axis) == side.runs }
    }
}

spec fn are_alike(regions: [Region], last: Int, gaps: RunSet, sizes: [Size]) -> Bool {
  regions.size > 0
    and all_fit_in(regions, sizes)
    and every region in regions { region.runs_on(last) == gaps.runs }
}

// Whether the new regions have each cell of the old ones once, and split no row that those didn't.
spec fn can_replace(regions: [Region], given: [Region], last: Int, sizes: [Size]) -> Bool {
  all_fit_in(regions, sizes) and every cell: Cell {
    if cell.size == sizes.size {
      times_in(regions, cell) == Int(any_holds(given, cell))
        and if keep_in_row(given, last, cell) { keep_in_row(regions, last, cell) }
    }
  }
}

proof fn rows_are_replaced(
  alike: [Region],
  rows: [Region],
  ordered: [Region],
  regions: [Region],
  last: Size,
  gaps: RunSet,
  sizes: [Size],
) {
  require last < sizes.size and are_alike(alike, last, gaps, sizes)
  require every cell: Cell {
    if cell.size == sizes.size {
      any_holds(rows, cell)
        == (cell[last] < sizes[last] and any region in alike { region.holds_off(last, cell) })
    }
  }

  require can_replace_rows(ordered, rows, last, sizes)
  require regions.size == ordered.size
    and every at, region in regions { region.is_made_with(last, ordered[at], gaps.runs) }
  claim can_replace(regions, alike, last, sizes)

  prove alike[0].fits_on(last, sizes[last]) and alike[0].has_key(last, gaps.runs[0].start)
  prove every region in regions { region.fits(sizes) } by {
    prove region.has_key(last, gaps.runs[0].start)
  }

  prove every cell: Cell {
    every region in ordered {
      if cell.size == sizes.size and region.holds_off(last, cell) {
        (any each in alike { each.holds_off(last, cell) })
          and (cell[last] >= sizes[last] or region.holds(cell))
      }
    }
  } by {
    if cell.size == sizes.size and region.holds_off(last, cell) {
      cell_in_row(region, sizes, last, cell)
      prove any_holds(rows, cell.with_item_at(last, region.sides[last].runs[0].start))
    }
  }

  prove every cell: Cell {
    if cell.size == sizes.size {
      times_in(regions, cell) == if gaps.holds(cell[last]) { times_in(ordered, cell) } else { 0 }
    }
  } by {
    prove every at, region in regions {
      region.holds(cell) == (gaps.holds(cell[last]) and ordered[at].holds(cell))
    }
  }
}

spec fn can_replace_rows(regions: [Region], given: [Region], last: Int, sizes: [Size]) -> Bool {
  all_fit_in(regions, sizes) and every cell: Cell {
    if cell.size == sizes.size {
      times_in(regions, cell) == Int(any_holds(given, cell))
        and if any_holds(given, cell) { keep_in_row(regions, last, cell) }
    }
  }
}
