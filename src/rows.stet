// Gaps, as rows along one axis. A row is the cells that differ on just that axis.

import ./key_order { Move }
import ./region { Region, join_on }
import ./run_set { Run, RunSet }

// All the gaps of a row are in one region, so a region is some rows that have the same gaps. With
// two axes, it's all the rows that have them.
pub data Rows { axis: Size, regions: List<Region> }

// Returns the keys below `end` that are gaps in each of a block's rows. The block must be all gaps.
pub fn Rows.shared_keys(self, block: Region, end: Size) -> RunSet {
  var unshared = List<Run>()
  for region in @regions {
    if region.overlaps(block) { unshared.append(region.sides[@axis].complement(end).runs) }
  }

  RunSet(unshared).complement(end)
}

// Returns the same gaps, once an axis has been reordered.
pub fn Rows.after(self, moved: Size, move: Move) -> Rows {
  regions = @regions.map(region => region.with_side(moved, move.apply(region.sides[moved])))
  Rows { axis: @axis, regions }
}

// Returns the gaps that are outside a block.
pub fn Rows.without(take self, block: Region) -> Rows {
  axis = @axis
  var pieces = List<Region>(), untouched = List<Region>()
  for region in take @regions {
    if region.overlaps(block) {
      pieces.append(cut(region, block, axis))
    } else {
      untouched.push(region)
    }
  }

  // Joining is the costly part, so it skips the regions whose rows are unlike any piece's.
  sides = Set.of(pieces.map(piece => piece.sides[axis]))
  var regions = List<Region>()
  for region in take untouched {
    if sides.has(region.sides[axis]) { pieces.push(region) } else { regions.push(region) }
  }

  for other in 0..block.sides.size {
    if other != axis { pieces = join_on(pieces, other) }
  }

  regions.append(pieces)
  Rows { axis, regions }
}

// Covers the part of a region that's outside a block that it overlaps. The rows' own axis is cut
// last, so that no row is split between two pieces.
fn cut(take region: Region, block: Region, last: Size) -> List<Region> {
  var pieces = List<Region>()
  for axis, side in block.sides {
    if axis == last { continue }
    if part_outside(region, axis, side) is some(piece) { pieces.push(piece) }
    region.sides[axis] = region.sides[axis].intersection(side)
  }

  if part_outside(region, last, block.sides[last]) is some(piece) { pieces.push(piece) }
  pieces
}

fn part_outside(region: Region, axis: Size, keys: RunSet) -> Region? {
  side = region.sides[axis].without(keys)
  if side.is_empty() { none } else { region.with_side(axis, side) }
}
