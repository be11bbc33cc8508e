// Picks an overview's blocks, each from the gaps that the earlier ones leave open.

import ./grid { Grid }
import ./open_gaps { OpenGaps }
import ./region { Cell, Region, all_fit_in, any_holds, key_on, times_in, volume_of, with_key }
import ./run_set { RunSet }

// The most blocks that an overview may have.
pub type Limit = Int where it >= 0

// `keys_left_out` has, for each axis, the keys with a gap that's in none of the regions.
pub data Picked { regions: List<Region>, keys_left_out: List<RunSet> }

// A block can turn out larger than one before it, since it grows, and since taking a block can
// leave rows with the same gaps. Sorting wouldn't do, because a block that's moved up may no longer
// be whole. So the blocks are picked again, with those of the last round on offer.
//
// That comes to an end. A round repeats the last one up to the first block that a later one
// outgrew, and picks a larger block there.
pub fn pick_blocks(grid: Grid, limit: Limit) -> Picked {
  proved require grid.is_valid() and grid.sizes.size > 0
  claim result.is_overview(grid, limit)

  all_gaps = OpenGaps(grid)
  var on_offer = List<Region>()
  loop {
    // Each round starts from all the gaps, so the last round's blocks are open again.
    invariant every offer in on_offer { all_gaps.has_all(offer) }

    var open = copy all_gaps
    regions = take_blocks(edit open, on_offer, limit)

    // What would come next counts too, so that nothing large is left out.
    on_offer = regions
    if open.largest() is some(next) { on_offer.push(next) }
    prove open.has_no_row_over(
      if on_offer.size > regions.size { volume_of(on_offer[regions.size].sides) } else { 0 }
    )
    if is_largest_first(on_offer) {
      keys_left_out = List.filled_by(grid.sizes.size, axis => open.keys_on(axis))
      picked = Picked { regions, keys_left_out }
      prove every cell: Cell { open.has(cell) == picked.leaves_out(grid, cell) }
      prove every at, region in picked.regions {
        picked.leaves_no_row_over(grid, volume_of(region.sides))
      } by {
        prove open.sizes() == grid.sizes and on_offer[at] == region
        prove open.has_no_row_over(volume_of(region.sides))
      }

      return picked
    }

    on_offer.sort_by_int(region => -region.size())
  }
}

fn is_largest_first(regions: [Region]) -> Bool {
  claim result == are_largest_first(regions)

  regions.map(region => -region.size()).is_sorted()
}

// The regions on offer are open gaps, largest first. One is used unless some rows are larger.
fn take_blocks(edit open: OpenGaps, take on_offer: List<Region>, limit: Limit) -> List<Region> {
  proved require can_take(open, on_offer)
  claim are_taken(result, old open, open)
  claim result.size <= limit
  claim if result.size < limit {
    every cell: Cell { not open.has(cell) }
  }

  var blocks = List<Region>()
  while blocks.size < limit and open.largest() is some(rows) {
    invariant can_take(open, on_offer) and are_taken(blocks, old open, open)

    seed = if on_offer.first() is some(offer) and offer.size() >= rows.size() {
      offer
    } else {
      rows
    }

    block = open.take_block(seed)
    on_offer.retain(offer => not offer.overlaps(block))
    blocks.push(block)
  }

  blocks
}

// The definitions below are for claims.

pub spec fn Picked.leaves_out(self, grid: Grid, cell: [Size]) -> Bool {
  grid.is_missing(cell) and not any_holds(@regions, cell)
}

pub spec fn Picked.is_overview(self, grid: Grid, limit: Int) -> Bool {
  @has_only_gaps(grid)
    and @regions.size <= limit
    and (@regions.size == limit or every cell: Cell { not @leaves_out(grid, cell) })
    and are_largest_first(@regions)
    and @has_keys_left_out(grid)
    and every region in @regions { @leaves_no_row_over(grid, volume_of(region.sides)) }
}

pub spec fn are_largest_first(regions: [Region]) -> Bool {
  every j in 0..regions.size {
    every i in 0..j { volume_of(regions[i].sides) >= volume_of(regions[j].sides) }
  }
}

pub spec fn Picked.has_only_gaps(self, grid: Grid) -> Bool {
  all_fit_in(@regions, grid.sizes) and every cell: Cell {
    if cell.size == grid.sizes.size { times_in(@regions, cell) <= Int(grid.is_missing(cell)) }
  }
}

pub spec fn Picked.has_keys_left_out(self, grid: Grid) -> Bool {
  @keys_left_out.size == grid.sizes.size and every axis, keys in @keys_left_out {
    every key: Int {
      keys.holds(key) == any cell: Cell { @leaves_out(grid, cell) and key_on(cell, axis) == key }
    }
  }
}

pub spec fn Picked.leaves_no_row_over(self, grid: Grid, most: Int) -> Bool {
  every axis, size in grid.sizes {
    every cell: Cell {
      if cell.size == grid.sizes.size {
        range_list(0, size).count(key => @leaves_out(grid, with_key(cell, axis, key))) <= most
      }
    }
  }
}

spec fn can_take(open: OpenGaps, on_offer: [Region]) -> Bool {
  open.is_valid() and every offer in on_offer { open.has_all(offer) }
}

// Whether each gap that was open is either still open or in one block, and no other cell is.
spec fn are_taken(blocks: [Region], before: OpenGaps, after: OpenGaps) -> Bool {
  after.is_valid()
    and after.sizes() == before.sizes()
    and all_fit_in(blocks, before.sizes())
    and every cell: Cell {
      if cell.size == before.sizes().size {
        times_in(blocks, cell) + Int(after.has(cell)) == Int(before.has(cell))
      }
    }
}
