// The gaps of a grid that no block of an overview has taken yet.

part proofs/open_gaps

import ./grid { Grid }
import ./key_order { KeyOrder, Move, order_keeps_count }
import ./region { Cell, Region, is_within, keep_in_row, key_on, volume_of, with_key }
import ./run_set { RunSet, length_of, size_is_count }
import ./sequence { indexes }
import ./views { Views }

// The numbers in `views` are places in `orders`, which only matter for speed: the public methods
// take and return keys.
pub type OpenGaps { orders: List<KeyOrder>, views: Views }

pub fn OpenGaps.new(grid: Grid) -> OpenGaps {
  proved require grid.is_valid() and grid.sizes.size > 0
  claim result.is_valid() and result.sizes() == grid.sizes
  claim every cell: Cell { result.has(cell) == grid.is_missing(cell) }

  OpenGaps { orders: grid.sizes.map(size => KeyOrder(size)), views: Views(grid) }
}

// Returns the largest group of rows that have the same gaps, or the earliest of several. No row has
// more gaps than that.
pub fn OpenGaps.largest(self) -> Region? {
  claim if @is_valid() {
    if result is some(region) {
      @has_all(region) and @has_no_row_over(volume_of(region.sides))
    } else {
      every cell: Cell { not @has(cell) }
    }
  }

  best = try @largest_in_places()
  found = @in_keys(best)
  prove if @is_valid() { @has_no_row_over(volume_of(found.sides)) } by {
    no_row_is_larger(self, volume_of(best.sides))
  }

  found
}

fn OpenGaps.largest_in_places(self) -> Region? {
  claim if result is some(region) {
    (any rows in @views.all { rows.regions.has(region) })
      and @views.has_no_region_over(volume_of(region.sides))
  } else {
    @views.has_no_region_over(0)
  }

  var best: Region? = none, most = 0
  for at, rows in @views.all {
    invariant every done in @views.all[..at] {
      every region in done.regions { volume_of(region.sides) <= most }
    }

    for region in rows.regions {
      invariant @is_of_size(best, most)

      size = region.size()
      if size > most or (size == most and best is some(other) and @is_earlier(region, other)) {
        best = region
        most = size
      }
    }
  }

  best
}

// Compares the regions' first combinations.
fn OpenGaps.is_earlier(self, region: Region, other: Region) -> Bool {
  for axis, order in @orders {
    (key, other_key) =
      (order.first_key_at(region.sides[axis]), order.first_key_at(other.sides[axis]))
    if key != other_key { return key < other_key }
  }

  false
}

// Grows a region of open gaps until it's whole, and takes that block out.
pub fn OpenGaps.take_block(edit self, seed: Region) -> Region {
  proved require @is_valid() and @has_all(seed)
  claim @is_valid() and @sizes() == (old self).sizes() and (old self).has_all(result)
  claim every cell: Cell {
    @has(cell) == ((old self).has(cell) and not result.holds(cell))
  }

  block = @in_keys(@views.grow(@in_places(seed)))
  for axis in @scattered_axes(@in_places(block)) { @bring_together(axis, block.sides[axis]) }

  @views.remove(@in_places(block))
  block
}

// Taking a block out can add each of its runs to each region that it overlaps. If 10,000 scattered
// stores cross 10,000 weeks with different gaps, that's a run for every combination. So this
// returns the axes where it could add more runs than there are.
fn OpenGaps.scattered_axes(self, block: Region) -> List<Size> {
  overlapped = @views.all.sum(rows => rows.regions.count(region => region.overlaps(block)))
  runs = @views.all.sum(rows => rows.run_count())
  indexes(@orders.size).filter(axis => overlapped * block.sides[axis].runs.size > runs)
}

// Reorders an axis so that these keys take one run.
fn OpenGaps.bring_together(edit self, axis: Size, keys: RunSet) {
  claim @has_same_gaps_as(old self)

  move = Move(@orders[axis].places_of(keys), @orders[axis].size())
  @orders[axis] = @orders[axis].after(move)
  @views.reorder(axis, move)
  prove every cell: Cell {
    if is_within(cell, @sizes()) {
      (old self).places_of(cell) == move.source_of(@places_of(cell), axis)
    }
  }
}

// Returns the keys of an axis that have an open gap.
pub fn OpenGaps.keys_on(self, axis: Size) -> RunSet {
  claim if @is_valid() {
    every key: Int {
      result.holds(key) == any cell: Cell { @has(cell) and key_on(cell, axis) == key }
    }
  }

  regions = @views.any_one().regions
  places = RunSet(regions.flat_map(region => region.sides[axis].runs))
  prove every place: Int {
    places.holds(place) == any region in regions { region.has_key(axis, place) }
  }

  keys = @orders[axis].keys_at(places)
  prove every key: Int {
    if @is_valid() and keys.holds(key) {
      any cell: Cell { @has(cell) and key_on(cell, axis) == key }
    }
  } by {
    place = @orders[axis].places[key]
    if regions.first_where(each => each.has_key(axis, place)) is some(region) {
      gap_at(self, region, axis, place)
    }
  }

  keys
}

fn OpenGaps.in_keys(self, places: Region) -> Region {
  claim if @views.sizes == @sizes() and @views.has_all(places) {
    @has_all(result) and volume_of(result.sides) == volume_of(places.sides)
  }

  sides = List.filled_by(@orders.size, axis => @orders[axis].keys_at(places.sides[axis]))
  prove if places.fits(@sizes()) {
    (every side in sides { side.runs.size > 0 }) and volume_of(sides) == volume_of(places.sides)
  } by {
    prove every axis, side in sides {
      length_of(side.runs) == length_of(places.sides[axis].runs)
    } by {
      prove every place: Int {
        places.sides[axis].holds(place) == places.has_key(axis, place)
      }

      order_keeps_count(@orders[axis], places.sides[axis])
      size_is_count(side, @orders[axis].keys.size)
    }

    same_volume(sides, places.sides)
  }

  Region { sides }
}

fn OpenGaps.in_places(self, keys: Region) -> Region {
  claim if keys.fits(@sizes()) {
    result.fits(@sizes()) and every cell: Cell {
      if is_within(cell, @sizes()) { result.holds(@places_of(cell)) == keys.holds(cell) }
    }
  }

  claim if @views.sizes == @sizes() and @has_all(keys) { @views.has_all(result) }

  places = Region {
    sides: List.filled_by(@orders.size, axis => @orders[axis].places_of(keys.sides[axis])),
  }

  prove if keys.fits(@sizes()) { places.fits(@sizes()) } by {
    prove every axis, side in places.sides { side.runs.size > 0 } by {
      first = keys.sides[axis].runs[0].start
      prove keys.has_key(axis, first)
      prove side.holds(@orders[axis].places[first])
    }
  }

  prove every cell: Cell {
    if @has_all(keys) and cell.size == @orders.size and places.holds(cell) { @views.holds(cell) }
  } by {
    prove is_within(cell, @sizes())
    prove keys.holds(@keys_at(cell))
  }

  places
}
