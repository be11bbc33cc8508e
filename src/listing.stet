// Lists combinations one by one, as the package itself never does. Claims use this to say what a
// count is, and none of it is ever built.

import ./region { Cell, Region, is_within, key_on, volume_of }
import ./run_set { length_of, size_is_count }
import ./sequence { has_no_repeats }

// Every way to take one key from each side.
pub spec fn combinations_of(sides: [List<Text>]) -> [List<Text>] {
  all_cells(sizes_of(sides)).map(cell => keys_of(sides, cell))
}

pub spec fn sizes_of(sides: [List<Text>]) -> [Size] { sides.map(keys => Size.of(keys.size) else 0) }

// The combination that has the keys at these positions.
pub spec fn keys_of(sides: [List<Text>], cell: [Size]) -> List<Text> {
  range_list(0, sides.size).map(axis => sides[axis].get(key_on(cell, axis)) else "")
}

// Every cell whose numbers are below these sizes.
pub spec fn all_cells(sizes: [Size]) -> [Cell] {
  claim result.size == product_of(sizes)
  claim every cell in result { is_within(cell, sizes) }

  last = sizes.last() else return [[]]
  with_each_below(all_cells(sizes[..sizes.size - 1]), last)
}

spec fn with_each_below(starts: [Cell], end: Size) -> [Cell] {
  claim result.size == starts.size * end
  claim every cell in result {
    cell.size > 0 and cell[cell.size - 1] < end and starts.has(cell[..cell.size - 1])
  }

  if end == 0 { return [] }
  key: Size = end - 1
  with_each_below(starts, key) + starts.map(start => start + [key])
}

pub spec fn cells_at(cells: [Cell], axis: Int, key: Int) -> [Cell] {
  cells.filter(cell => key_on(cell, axis) == key)
}

pub spec fn product_of(sizes: [Size]) -> Int {
  claim result >= 0 and (result == 0) == sizes.has(0)

  last = sizes.last() else return 1
  product_of(sizes[..sizes.size - 1]) * last
}

pub proof fn product_grows(sizes: [Size], end: Int) {
  require 0 <= end <= sizes.size and not sizes.has(0)
  claim product_of(sizes[..end]) <= product_of(sizes)

  if end < sizes.size { product_grows(sizes[..sizes.size - 1], end) }
}

pub spec fn takes_from(sides: [List<Text>], combination: [Text]) -> Bool {
  combination.size == sides.size and every axis, keys in sides { keys.has(combination[axis]) }
}

pub proof fn combination_is_listed_once(sides: [List<Text>], combination: [Text]) {
  require every keys in sides { has_no_repeats(keys) and keys.size <= 1 << 56 }
  claim combinations_of(sides).count(each => each == combination)
    == Int(takes_from(sides, combination))

  cells = all_cells(sizes_of(sides))
  if takes_from(sides, combination) {
    cell: Cell =
      range_list(0, sides.size).map(axis => Size(sides[axis].find(combination[axis]) else 0))
    prove every each in cells { (keys_of(sides, each) == combination) == (each == cell) }
    listed_once(sizes_of(sides), cell)
  }
}

pub proof fn listed_once(sizes: [Size], cell: [Size]) {
  claim all_cells(sizes).count(each => each == cell) == Int(is_within(cell, sizes))

  if sizes.size > 0 and cell.size > 0 {
    listed_once(sizes[..sizes.size - 1], cell[..cell.size - 1])
    listed_with_last(all_cells(sizes[..sizes.size - 1]), sizes[sizes.size - 1], cell)
  }
}

proof fn listed_with_last(starts: [Cell], end: Size, cell: [Size]) {
  require cell.size > 0
  claim with_each_below(starts, end).count(each => each == cell)
    == if cell[cell.size - 1] < end {
      starts.count(start => start == cell[..cell.size - 1])
    } else {
      0
    }

  if end > 0 {
    key: Size = end - 1
    listed_with_last(starts, key, cell)
  }
}

pub proof fn count_splits<T: Exact>(
  items: [T],
  both: fn(T) -> Bool,
  one: fn(T) -> Bool,
  other: fn(T) -> Bool,
) {
  require every item in items { Int(both(item)) == Int(one(item)) + Int(other(item)) }
  claim items.count(both) == items.count(one) + items.count(other)

  if items.size > 0 { count_splits(items[..items.size - 1], both, one, other) }
}

pub proof fn filter_of_keys(
  sides: [List<Text>],
  cells: [Cell],
  keeps_cell: fn(Cell) -> Bool,
  keeps_keys: fn(List<Text>) -> Bool,
) {
  require every cell in cells { keeps_cell(cell) == keeps_keys(keys_of(sides, cell)) }
  claim cells.map(cell => keys_of(sides, cell)).filter(keeps_keys)
    == cells.filter(keeps_cell).map(cell => keys_of(sides, cell))

  if cells.size > 0 {
    filter_of_keys(sides, cells[..cells.size - 1], keeps_cell, keeps_keys)
  }
}

// A region's volume is how many cells it has.
pub proof fn volume_is_count(region: Region, sizes: [Size], axes: Int) {
  require region.fits(sizes) and 0 <= axes <= sizes.size
  claim all_cells(sizes[..axes]).count(cell => region.holds(cell))
    == volume_of(region.sides[..axes])

  if axes > 0 {
    last = axes - 1
    volume_is_count(region, sizes, last)
    held_with_last(region, all_cells(sizes[..last]), last, sizes[last])
    size_is_count(region.sides[last], sizes[last])
    prove range_list(0, sizes[last]).count(key => region.has_key(last, key))
      == length_of(region.sides[last].runs)
  }
}

proof fn held_with_last(region: Region, starts: [Cell], axis: Int, end: Size) {
  require every start in starts { start.size == axis }
  claim with_each_below(starts, end).count(cell => region.holds(cell))
    == starts.count(cell => region.holds(cell))
      * range_list(0, end).count(key => region.has_key(axis, key))

  if end > 0 {
    last: Size = end - 1
    held_with_last(region, starts, axis, last)

    prove starts.map(start => start + [last]).count(cell => region.holds(cell))
      == if region.has_key(axis, last) { starts.count(cell => region.holds(cell)) } else { 0 }
  }
}
