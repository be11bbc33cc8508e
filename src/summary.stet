// Covers a grid's missing combinations with a few regions that don't overlap.
//
// walk.stet finds the gaps for one order of the axes, and crowded_walk.stet finds the same ones
// sooner where there are many exemptions. row_search.stet decides which orders are worth the work.
// This module makes the shortest summary that it can of those, with the help of mix.stet.

import ./grid { Grid }
import ./mix { mix }
import ./region { Region, all_fit_in, join_fully }
import ./row_search { RowSearch }
import ./rows { is_summary }

// The order of the axes decides how many regions it takes. Three messages that each lack various
// languages take three by message, and up to seven by language. So this tries each axis last,
// and mixes each of those summaries with the shortest one before it.
pub fn summarize(grid: Grid) -> List<Region> {
  proved require grid.is_valid()
  claim is_summary(grid, result)
  claim every region in result { region.fits(grid.sizes) }

  if grid.sizes.has(0) { return [] }

  var search = RowSearch(grid)
  var best = search.first(grid)
  var mixed: List<Region>? = none
  while best.regions.size > 1 and search.next(grid) is some(other) {
    invariant is_summary(grid, best.regions) and all_fit_in(best.regions, grid.sizes)
    invariant if mixed is some(regions) {
      is_summary(grid, regions) and all_fit_in(regions, grid.sizes)
    }

    limit = min((mixed else best.regions).size, min(best.regions.size, other.regions.size))
    if mix(grid, best, other, limit) is some(shorter) { mixed = shorter }
    if other.regions.size < best.regions.size { best = other }
  }

  if mixed is some(regions) and regions.size < best.regions.size {
    return join_fully(regions, grid.sizes.size)
  }

  best.regions
}
