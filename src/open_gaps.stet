// The gaps of a grid that no block of an overview has taken yet.

import ./grid { Grid }
import ./region { Region }
import ./rows { Rows }
import ./run_set { RunSet }
import ./summary { rows_by_axis }

// `by_axis` has the same gaps once for each axis.
pub type OpenGaps { sizes: List<Size>, by_axis: List<Rows> }

pub fn OpenGaps.new(grid: Grid) -> OpenGaps {
  proved require grid.is_valid()

  OpenGaps { sizes: grid.sizes, by_axis: rows_by_axis(grid) }
}

// Returns the largest group of rows that have the same gaps, or the earliest of several. No row has
// more gaps than that.
pub fn OpenGaps.largest(self) -> Region? {
  var best: Region? = none, most = 0
  for rows in @by_axis {
    for region in rows.regions {
      size = region.size()
      if size < most { continue }
      if size == most and best is some(other) and other.first_cell() <= region.first_cell() {
        continue
      }

      best = region
      most = size
    }
  }

  best
}

// Grows a region of open gaps until it's whole, and takes that block out. One round of the axes is
// enough, since a key that can't be added to a block can't be added to a larger one.
pub fn OpenGaps.take_block(edit self, seed: Region) -> Region {
  var block = seed
  for axis, rows in @by_axis { block.sides[axis] = rows.shared_keys(block, @sizes[axis]) }

  var left = List<Rows>()
  for rows in take replace(edit @by_axis, []) { left.push(rows.without(block)) }
  @by_axis = left
  block
}

// Returns the keys of an axis that have an open gap.
pub fn OpenGaps.keys_on(self, axis: Size) -> RunSet {
  RunSet(@by_axis[axis].regions.flat_map(region => region.sides[axis].runs))
}
