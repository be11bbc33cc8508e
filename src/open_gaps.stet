// The gaps of a grid that no block of an overview has taken yet.

import ./grid { Grid, indexes }
import ./key_order { KeyOrder, Move }
import ./region { Region }
import ./rows { Rows }
import ./run_set { RunSet }
import ./summary { rows_by_axis }

// `by_axis` has the same gaps once for each axis. Its numbers are places in `orders`, which only
// matter for speed: the public methods take and return keys.
pub type OpenGaps { orders: List<KeyOrder>, by_axis: List<Rows> }

pub fn OpenGaps.new(grid: Grid) -> OpenGaps {
  proved require grid.is_valid()

  OpenGaps { orders: grid.sizes.map(size => KeyOrder(size)), by_axis: rows_by_axis(grid) }
}

// Returns the largest group of rows that have the same gaps, or the earliest of several. No row has
// more gaps than that.
pub fn OpenGaps.largest(self) -> Region? {
  var best: Region? = none, most = 0
  for rows in @by_axis {
    for region in rows.regions {
      size = region.size()
      if size > most or (size == most and best is some(other) and @is_earlier(region, other)) {
        best = region
        most = size
      }
    }
  }

  @in_keys(try best)
}

// Compares the regions' first combinations.
fn OpenGaps.is_earlier(self, region: Region, other: Region) -> Bool {
  for axis, order in @orders {
    (key, other_key) =
      (order.first_key_at(region.sides[axis]), order.first_key_at(other.sides[axis]))
    if key != other_key { return key < other_key }
  }

  false
}

// Grows a region of open gaps until it's whole, and takes that block out.
pub fn OpenGaps.take_block(edit self, seed: Region) -> Region {
  block = @in_keys(@grow(@in_places(seed)))
  for axis in @scattered_axes(@in_places(block)) { @bring_together(axis, block.sides[axis]) }

  @remove(@in_places(block))
  block
}

// One round of the axes is enough, since a key that can't be added to a block can't be added to a
// larger one.
fn OpenGaps.grow(self, take block: Region) -> Region {
  for axis, rows in @by_axis {
    block.sides[axis] = rows.shared_keys(block, @orders[axis].size())
  }

  block
}

// Taking a block out can add each of its runs to each region that it overlaps. If 10,000 scattered
// stores cross 10,000 weeks with different gaps, that's a run for every combination. So this
// returns the axes where it could add more runs than there are.
fn OpenGaps.scattered_axes(self, block: Region) -> List<Size> {
  overlapped = @by_axis.sum(rows => rows.regions.count(region => region.overlaps(block)))
  runs = @by_axis.sum(rows => rows.regions.sum(region => region.sides.sum(side => side.runs.size)))
  indexes(@orders.size).filter(axis => overlapped * block.sides[axis].runs.size > runs)
}

// Reorders an axis so that these keys take one run.
fn OpenGaps.bring_together(edit self, axis: Size, keys: RunSet) {
  move = Move(@orders[axis].places_of(keys), @orders[axis].size())
  @orders[axis] = @orders[axis].after(move)
  @by_axis = @by_axis.map(rows => rows.after(axis, move))
}

fn OpenGaps.remove(edit self, block: Region) {
  var left = List<Rows>()
  for rows in take replace(edit @by_axis, []) { left.push(rows.without(block)) }
  @by_axis = left
}

// Returns the keys of an axis that have an open gap.
pub fn OpenGaps.keys_on(self, axis: Size) -> RunSet {
  @orders[axis].keys_at(RunSet(@by_axis[axis].regions.flat_map(region => region.sides[axis].runs)))
}

fn OpenGaps.in_keys(self, places: Region) -> Region {
  Region { sides: List.filled_by(@orders.size, axis => @orders[axis].keys_at(places.sides[axis])) }
}

fn OpenGaps.in_places(self, keys: Region) -> Region {
  Region { sides: List.filled_by(@orders.size, axis => @orders[axis].places_of(keys.sides[axis])) }
}
