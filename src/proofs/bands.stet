// Definitions for the proof that bands have each required combination once, as the grid has it.

part of bands

// Whether a grid requires some of what another does, and has the same values there.
pub spec fn is_subgrid(part: Grid, grid: Grid) -> Bool {
  part.sizes == grid.sizes
    and part.is_valid()
    and (not grid.has_no_cell_twice() or part.has_no_cell_twice())
    and every cell: Cell {
      if part.requires(cell) {
        grid.requires(cell) and part.filled.has(cell) == grid.filled.has(cell)
      }
    }
}

// Whether it's a part that has all that's required of each of its keys on this axis.
pub spec fn is_band_of(band: Grid, grid: Grid, axis: Int) -> Bool {
  is_subgrid(band, grid) and every cell: Cell {
    every other: Cell {
      if band.requires(cell)
          and grid.requires(other)
          and key_on(cell, axis) == key_on(other, axis) {
        band.requires(other)
      }
    }
  }
}

pub spec fn Bands.are_of(self, grid: Grid, axis: Int) -> Bool {
  grid.is_valid()
    and @axis == axis
    and axis < grid.sizes.size
    and every band in @pending { band.is_of(grid) and band.goes_by(grid, axis) }
}

// How many of the bands that are still to come have a cell.
pub spec fn Bands.times_in(self, cell: [Size]) -> Int {
  @pending.count(band => band.keys.holds(cell))
}

// Whether the band lists all that matters to its combinations.
spec fn Band.is_of(self, grid: Grid) -> Bool {
  grid.sizes.size > 0
    and @keys.sides.size == grid.sizes.size
    and @keys.is_within(grid.sizes)
    and is_rising(@cells)
    and (every at, cell in grid.filled {
      if @keys.holds(cell) { @cells.has(at) }
    })
    and every cell: Cell {
      if cell.size == grid.sizes.size and @keys.holds(cell) {
        grid.is_exempt(cell) == any_exempts(grid, @regions, cell)
      }
    }
}

spec fn Band.goes_by(self, grid: Grid, axis: Int) -> Bool {
  every cell: Cell {
    if grid.requires(cell) and @keys.has_key(axis, key_on(cell, axis)) { @keys.holds(cell) }
  }
}

spec fn any_exempts(grid: Grid, regions: [Size], cell: [Size]) -> Bool {
  any region in regions {
    region < grid.exempt.size and grid.exempt[region].holds(cell)
  }
}

spec fn rule_out(runs: [List<Run>], cell: [Size]) -> Bool {
  any axis, each in runs { covers(each, key_on(cell, axis)) }
}

spec fn is_in_spans(cell: [Size], spans: [Run]) -> Bool {
  cell.size == spans.size and every axis, span in spans { span.start <= cell[axis] < span.end }
}
