// Definitions for the claims about views.

part of views

// Whether a cell is a gap. This goes by the first view, and `agree` says that any would do.
pub spec fn Views.holds(self, cell: [Size]) -> Bool {
  cell.size == @sizes.size and @all.size > 0 and @all[0].holds(cell)
}

pub spec fn Views.has_all(self, region: Region) -> Bool {
  region.fits(@sizes) and every cell: Cell {
    if cell.size == @sizes.size and region.holds(cell) { @holds(cell) }
  }
}

// Whether there's a view, and they all have the same gaps.
pub spec fn Views.agree(self) -> Bool {
  @sizes.size > 0 and @all.size > 0 and every rows in @all {
    rows.is_valid(@sizes) and every cell: Cell {
      if cell.size == @sizes.size { rows.holds(cell) == @holds(cell) }
    }
  }
}

// Whether no row along an axis that has no view could be larger than every region.
pub spec fn Views.miss_no_large_row(self) -> Bool {
  every axis, size in @sizes {
    (any rows in @all { rows.axis == axis }) or not @has_no_region_over(size - 1)
  }
}

pub spec fn Views.has_no_region_over(self, most: Int) -> Bool {
  every rows in @all {
    every region in rows.regions { volume_of(region.sides) <= most }
  }
}
