// Gaps, as rows along one axis. A row is the cells that differ on just that axis.

part proofs/rows

import ./grid { Grid }
import ./key_order { Move, is_seen_through }
import ./region { Cell, Region, all_fit_in, any_holds, is_within, join_on, keep_in_row }
import ./run_set { Run, RunSet, covers }

// All the gaps of a row are in one region, so a region is some rows that have the same gaps. With
// two axes, it's all the rows that have them.
pub data Rows { axis: Size, regions: List<Region> }

pub fn Rows.run_count(self) -> Int { @regions.sum(region => region.run_count()) }

// Returns the keys below `end` that are gaps in each of a block's rows. The block must be all gaps.
pub fn Rows.shared_keys(self, block: Region, end: Size) -> RunSet {
  claim @are_shared_keys(result, block, end)

  var unshared = List<Run>()
  for at, region in @regions {
    invariant every key: Int {
      covers(unshared, key)
        == (0 <= key < end
          and any done in @regions[..at] { done.meets(block) and not done.has_key(@axis, key) })
    }

    if region.overlaps(block) { unshared.append(region.sides[@axis].complement(end).runs) }
  }

  RunSet(unshared).complement(end)
}

// Returns the same gaps, once an axis has been reordered.
pub fn Rows.after(self, moved: Size, move: Move) -> Rows {
  claim result.axis == @axis
  claim every sizes: List<Size> {
    if @is_valid(sizes) and moved < sizes.size and sizes[moved] == move.sources().size {
      result.is_valid(sizes) and every cell: Cell {
        if is_within(cell, sizes) { result.holds(cell) == @holds(move.source_of(cell, moved)) }
      }
    }
  }

  regions = @regions.map(region => region.with_side(moved, move.apply(region.sides[moved])))
  prove every sizes: List<Size> {
    if all_fit_in(@regions, sizes) and moved < sizes.size and sizes[moved] == move.sources().size {
      every at, region in regions { is_moved(region, @regions[at], sizes, moved, move) }
    }
  } by {
    prove every at, region in regions { is_moved(region, @regions[at], sizes, moved, move) } by {
      region_moves(region, @regions[at], sizes, moved, move)
    }
  }

  Rows { axis: @axis, regions }
}

// Returns the gaps that are outside a block.
pub fn Rows.without(take self, block: Region) -> Rows {
  claim result.axis == (old self).axis
  claim every sizes: List<Size> {
    if (old self).is_valid(sizes) and block.fits(sizes) {
      result.is_valid(sizes) and every cell: Cell {
        if cell.size == sizes.size {
          result.holds(cell) == ((old self).holds(cell) and not block.holds(cell))
        }
      }
    }
  }

  axis = @axis
  (pieces, untouched) = cut_all(take @regions, block, axis)
  Rows { axis, regions: join_pieces(pieces, untouched, axis, block.sides.size) }
}

// Returns what's left of the regions that overlap a block, and the other regions.
fn cut_all(take regions: List<Region>, block: Region, axis: Size) -> (List<Region>, List<Region>) {
  claim is_cut(result.0 + result.1, old regions, block, axis)

  var pieces = List<Region>(), untouched = List<Region>()
  for at, region in take regions {
    invariant is_cut(pieces + untouched, (old regions)[..at], block, axis)

    if region.overlaps(block) {
      pieces.append(cut(region, block, axis))
    } else {
      untouched.push(region)
    }
  }

  (pieces, untouched)
}

// Joining is the costly part, so this skips the regions whose rows are unlike any piece's.
fn join_pieces(
  take pieces: List<Region>,
  take untouched: List<Region>,
  axis: Size,
  axes: Size,
) -> List<Region> {
  claim are_same_rows(result, old pieces + old untouched, axis, axes)

  sides = Set.of(pieces.map(piece => piece.sides[axis]))
  var regions = List<Region>()
  for at, region in take untouched {
    invariant every each: Region {
      (pieces.has(each) or regions.has(each))
        == ((old pieces).has(each) or (old untouched)[..at].has(each))
    }

    if sides.has(region.sides[axis]) { pieces.push(region) } else { regions.push(region) }
  }

  spec given = pieces
  for other in 0..axes {
    invariant are_same_rows(pieces, given, axis, axes)

    if other != axis { pieces = join_on(pieces, other) }
  }

  regions.append(pieces)
  regions
}

// Covers the part of a region that's outside a block that it overlaps. The rows' own axis is cut
// last, so that no row is split between two pieces.
fn cut(take region: Region, block: Region, last: Size) -> List<Region> {
  claim if (old region).meets(block) { is_cut(result, [old region], block, last) }

  var pieces = List<Region>()
  for axis, side in block.sides {
    invariant region.sides.size == (old region).sides.size and every other: Int {
      every key: Int {
        region.has_key(other, key)
          == ((old region).has_key(other, key)
            and (other >= axis or other == last or block.has_key(other, key)))
      }
    }

    invariant every sizes: List<Size> {
      if (old region).meets(block) and (old region).fits(sizes) {
        region.fits(sizes) and all_fit_in(pieces, sizes)
      }
    }

    invariant every cell: Cell {
      if cell.size == block.sides.size {
        any_holds(pieces, cell) == ((old region).holds(cell) and not region.holds(cell))
          and if (old region).keeps_in_row(last, cell) { keep_in_row(pieces, last, cell) }
      }
    }

    if axis == last { continue }
    if part_outside(region, axis, side) is some(piece) { pieces.push(piece) }
    region.sides[axis] = region.sides[axis].intersection(side)
  }

  if part_outside(region, last, block.sides[last]) is some(piece) { pieces.push(piece) }
  pieces
}

fn part_outside(region: Region, axis: Size, keys: RunSet) -> Region? {
  side = region.sides[axis].without(keys)
  if side.is_empty() { none } else { region.with_side(axis, side) }
}
