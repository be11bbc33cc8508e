// Definitions and lemmas for the proofs about open gaps, in keys and in places.

part of open_gaps

pub spec fn OpenGaps.sizes(self) -> [Size] { @orders.map(order => order.keys.size) }

pub spec fn OpenGaps.is_valid(self) -> Bool { @is_consistent() and @views.miss_no_large_row() }

spec fn OpenGaps.is_consistent(self) -> Bool { @views.agree() and @views.sizes == @sizes() }

// Whether a cell of keys is an open gap.
pub spec fn OpenGaps.has(self, cell: [Size]) -> Bool {
  is_within(cell, @sizes()) and @views.holds(@places_of(cell))
}

pub spec fn OpenGaps.has_all(self, region: Region) -> Bool {
  region.fits(@sizes()) and every cell: Cell {
    if cell.size == @sizes().size and region.holds(cell) { @has(cell) }
  }
}

pub spec fn OpenGaps.has_no_row_over(self, most: Int) -> Bool {
  every axis, size in @sizes() {
    every cell: Cell {
      if cell.size == @sizes().size { @gaps_in_row(axis, size, cell) <= most }
    }
  }
}

pub spec fn OpenGaps.gaps_in_row(self, axis: Int, size: Int, cell: [Size]) -> Int {
  range_list(0, size).count(key => @has(with_key(cell, axis, key)))
}

spec fn OpenGaps.places_of(self, cell: [Size]) -> [Size] {
  claim result.size == @orders.size
  claim if is_within(cell, @sizes()) {
    is_within(result, @sizes())
      and every axis, order in @orders { result[axis] == order.places[cell[axis]] }
  }

  range_list(0, @orders.size).map(axis => @orders.get(axis)?.places.get(key_on(cell, axis)) else 0)
}

spec fn OpenGaps.keys_at(self, cell: [Size]) -> [Size] {
  claim result.size == @orders.size
  claim if is_within(cell, @sizes()) {
    is_within(result, @sizes())
      and @places_of(result) == cell
      and every axis, order in @orders { result[axis] == order.keys[cell[axis]] }
  }

  range_list(0, @orders.size).map(axis => @orders.get(axis)?.keys.get(key_on(cell, axis)) else 0)
}

spec fn OpenGaps.has_same_gaps_as(self, earlier: OpenGaps) -> Bool {
  if earlier.is_consistent() {
    @is_consistent()
      and @sizes() == earlier.sizes()
      and every cell: Cell { @has(cell) == earlier.has(cell) }
  }
}

spec fn OpenGaps.is_of_size(self, found: Region?, size: Int) -> Bool {
  if found is some(region) {
    volume_of(region.sides) == size and any rows in @views.all { rows.regions.has(region) }
  } else {
    size == 0
  }
}

// A row's gaps are all in one region, which is at least as large as its side along the row.
proof fn no_row_is_larger(open: OpenGaps, most: Int) {
  require open.is_valid() and open.views.has_no_region_over(most) and most >= 0
  claim open.has_no_row_over(most)

  prove every axis, size in open.sizes() {
    every cell: Cell {
      if cell.size == open.sizes().size { open.gaps_in_row(axis, size, cell) <= most }
    }
  } by {
    row_is_no_larger(open, most, axis, cell)
  }
}

proof fn row_is_no_larger(open: OpenGaps, most: Int, axis: Int, cell: Cell) {
  require open.is_valid() and open.views.has_no_region_over(most) and most >= 0
  require 0 <= axis < cell.size and cell.size == open.orders.size

  spec order = open.orders[axis]
  claim open.gaps_in_row(axis, order.keys.size, cell) <= most

  all = range_list(0, order.keys.size)
  rows = open.views.all.first_where(each => each.axis == axis) else return
  first = all.first_where(key => open.has(with_key(cell, axis, key))) else return
  placed = open.places_of(with_key(cell, axis, first))
  prove rows.holds(placed)
  region = rows.regions.first_where(each => each.holds(placed)) else return
  side = region.sides[axis]
  prove every key in all {
    if open.has(with_key(cell, axis, key)) { side.holds(order.places[key]) }
  } by {
    if open.has(with_key(cell, axis, key)) {
      other: Cell = open.places_of(with_key(cell, axis, key))
      prove rows.holds(other) and other[axis] == order.places[key]
      prove every at, place in other { at == axis or place == placed[at] }
      prove region.holds_off(axis, other)
      prove keep_in_row(rows.regions, axis, other)
      prove region.keeps_in_row(axis, other)
    }
  }

  order_keeps_count(order, side)
  side_is_no_larger(region.sides, axis)
}

proof fn side_is_no_larger(sides: [RunSet], axis: Int) {
  require 0 <= axis < sides.size and every side in sides { side.runs.size > 0 }
  claim length_of(sides[axis].runs) <= volume_of(sides)

  if axis < sides.size - 1 { side_is_no_larger(sides[..sides.size - 1], axis) }
}

proof fn same_volume(sides: [RunSet], others: [RunSet]) {
  require sides.size == others.size
  require every axis, side in sides { length_of(side.runs) == length_of(others[axis].runs) }
  claim volume_of(sides) == volume_of(others)

  if sides.size > 0 {
    same_volume(sides[..sides.size - 1], others[..sides.size - 1])
  }
}

// Each place that a region has is that of some gap's key.
proof fn gap_at(open: OpenGaps, region: Region, axis: Size, place: Size) {
  require open.is_valid() and axis < open.orders.size and open.views.any_one().regions.has(region)
  require region.has_key(axis, place)
  claim any cell: Cell {
    open.has(cell) and open.orders[axis].keys.get(place) == key_on(cell, axis)
  }

  placed: Cell = region.sides.map(side => side.runs.first()?.start else 0).with_item_at(axis, place)
  prove region.holds(placed)
  prove is_within(placed, open.sizes()) and open.views.any_one().holds(placed)
  cell: Cell = open.keys_at(placed)
  prove open.has(cell)
}
