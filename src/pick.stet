// Picks an overview's blocks, each from the gaps that the earlier ones leave open.

import ./grid { Grid }
import ./open_gaps { OpenGaps }
import ./region { Region }
import ./run_set { RunSet }

// The most blocks that an overview may have.
pub type Limit = Int where it >= 0

// `keys_left_out` has, for each axis, the keys with a gap that's in none of the regions.
pub data Picked { regions: List<Region>, keys_left_out: List<RunSet> }

// A block can turn out larger than one before it, since it grows, and since taking a block can
// leave rows with the same gaps. Sorting wouldn't do, because a block that's moved up may no longer
// be whole. So the blocks are picked again, with those of the last round on offer.
//
// That comes to an end. A round repeats the last one up to the first block that a later one
// outgrew, and picks a larger block there.
pub fn pick_blocks(grid: Grid, limit: Limit) -> Picked {
  proved require grid.is_valid()

  all_gaps = OpenGaps(grid)
  var on_offer = List<Region>()
  loop {
    var open = copy all_gaps
    regions = take_blocks(edit open, on_offer, limit)

    // What would come next counts too, so that nothing large is left out.
    on_offer = regions
    if open.largest() is some(next) { on_offer.push(next) }
    if on_offer.is_sorted_by(region => -region.size()) {
      keys_left_out = List.filled_by(grid.sizes.size, axis => open.keys_on(axis))
      return Picked { regions, keys_left_out }
    }

    on_offer.sort_by_int(region => -region.size())
  }
}

// The regions on offer are open gaps, largest first. One is used unless some rows are larger.
fn take_blocks(edit open: OpenGaps, take on_offer: List<Region>, limit: Limit) -> List<Region> {
  var blocks = List<Region>()
  while blocks.size < limit and open.largest() is some(rows) {
    seed = if on_offer.first() is some(offer) and offer.size() >= rows.size() {
      offer
    } else {
      rows
    }

    block = open.take_block(seed)
    on_offer.retain(offer => not offer.overlaps(block))
    blocks.push(block)
  }

  blocks
}
