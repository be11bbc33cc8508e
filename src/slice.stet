// The keys of a table that a query is about: those that are selected and in use. They're numbered
// from 0 with no holes, so that a retired key doesn't break up a run.

import ./key_list { KeyList }
import ./listing { product_grows, product_of, sizes_of }
import ./problem { Problem }
import ./region { Cell, Region }
import ./run_set { Run, RunSet }
import ./selection { Selection, are_known, is_allowed, region_of, selected_keys }
import ./sequence { has_no_repeats }

pub type TableSlice { axes: List<Axis> }

// ranks[id] is how many of the slice's keys have a smaller id. It has one more item than the list.
type Axis { ids: List<Size>, ranks: List<Size> }
  claim are_ranks(@ranks, @ids)

// Fails if the slice has more combinations than an Int can count.
pub fn TableSlice.new(lists: [KeyList], selected: Selection) -> TableSlice fails Problem {
  spec keys = selected_keys(selected, lists)
  claim succeeds
    == (are_known(selected.conditions, lists) and product_of(sizes_of(keys)) <= Int.max_value())
  claim if succeeds {
    result.is_slice_of(lists, selected) and result.numbers(lists, keys)
  }

  sides = region_of(selected, lists).sides
  slice = TableSlice { axes: List.filled_by(lists.size, axis => Axis(lists[axis], sides[axis])) }
  prove every axis, list in lists { are_ids_of(slice.ids_on(axis), list, keys[axis]) } by {
    side = sides[axis]
    filters_agree(
      list,
      list.id_count(),
      id => is_kept(list, side, id),
      key => list.uses(key) and is_allowed(selected.conditions, lists, axis, key),
    )
  }

  prove slice.sizes() == sizes_of(keys)
  if not product_fits(slice.sizes()) { fail :too_many_combinations }
  slice
}

fn Axis.new(list: KeyList, selected: RunSet) -> Axis {
  claim every id: Size {
    result.ids.has(id) == (id < list.id_count() and list.is_in_use(id) and selected.holds(id))
  }

  claim result.ids == range_list(0, list.id_count()).filter(id => is_kept(list, selected, id))

  var ids = List<Size>(), ranks: List<Size> = [0]
  for next in 0..list.id_count() {
    invariant ranks.size == next + 1 and are_ranks(ranks, ids)

    if list.is_in_use(next) and selected.has(next) { ids.push(next) }
    ranks.push(ids.size)
  }

  Axis { ids, ranks }
}

fn product_fits(sizes: [Size]) -> Bool {
  claim result == (product_of(sizes) <= Int.max_value())

  if sizes.has(0) { return true }

  var product = 1
  for at, size in sizes {
    invariant product == product_of(sizes[..at])

    proof product_grows(sizes, at + 1)
    product = product.checked_mul(size) else return false
  }

  true
}

pub fn TableSlice.axis_count(self) -> Size { @axes.size }

pub fn TableSlice.sizes(self) -> List<Size> { @axes.map(axis => axis.ids.size) }

// Returns the ids of an axis's keys, in order.
pub fn TableSlice.ids(self, axis: Size) -> [Size] {
  claim result == @ids_on(axis)
  claim has_no_repeats(result)

  @axes[axis].ids
}

// Renumbers a cell of ids, or returns none if it's outside the slice.
pub fn TableSlice.cell(self, ids: [Size]) -> Cell? {
  proved require ids.size == @axes.size
  claim if result is some(found) { @stands_for(found, ids) }
  claim every cell: Cell {
    if @stands_for(cell, ids) { result == cell }
  }

  if any at, axis in @axes { not axis.has(ids[at]) } { return none }
  List.filled_by(@axes.size, at => @axes[at].ranks[ids[at]])
}

// Renumbers the part of a region of ids that's inside the slice, or returns none if no part is.
pub fn TableSlice.region(self, original: Region) -> Region? {
  claim if result is some(found) { @has_room_for(found) }

  claim every cell: Cell {
    every ids: Cell {
      if @stands_for(cell, ids) {
        original.holds(ids) == (result is some(found) and found.holds(cell))
      }
    }
  }

  var sides = List<RunSet>()
  for at, axis in @axes {
    invariant sides.size == at and at <= original.sides.size

    side = axis.renumber(original.sides[at])
    if side.is_empty() { return none }
    sides.push(side)
  }

  Region { sides }
}

fn Axis.has(self, id: Size) -> Bool { @ranks[id] < @ranks[id + 1] }

fn Axis.renumber(self, ids: RunSet) -> RunSet {
  claim @is_renumbered(result, ids)

  runs = ids.runs.map(run => Run { start: @rank(run.start), end: @rank(run.end) })

  side = RunSet(runs)
  prove every run in side.runs { run.end <= @ids.size } by { prove side.holds(run.end - 1) }
  side
}

// A run may reach past the last id, to cover the keys that haven't been added yet.
fn Axis.rank(self, id: Size) -> Size {
  claim result <= @ids.size and every at, other in @ids { (other < id) == (at < result) }

  if id < @ranks.size { @ranks[id] } else { @ids.size }
}

// The definitions below are for claims.

pub spec fn TableSlice.ids_on(self, axis: Int) -> [Size] {
  if 0 <= axis < @axes.size { @axes[axis].ids } else { [] }
}

pub spec fn TableSlice.has_room_for(self, region: Region) -> Bool {
  every at, axis in @axes {
    every run in region.runs_on(at) { run.end <= axis.ids.size }
  }
}

// Whether a cell of the slice is the same combination as a cell of ids.
pub spec fn TableSlice.stands_for(self, cell: [Size], ids: [Size]) -> Bool {
  cell.size == @axes.size
    and ids.size == @axes.size
    and every at, axis in @axes { cell[at] < axis.ids.size and axis.ids[cell[at]] == ids[at] }
}

// Whether the slice has just the keys that are selected and in use.
pub spec fn TableSlice.is_slice_of(self, lists: [KeyList], selected: Selection) -> Bool {
  @axes.size == lists.size and every axis, list in lists {
    every id: Size {
      every key: Text {
        if list.is_id_of(id, key) {
          @axes[axis].ids.has(id)
            == (list.uses(key) and is_allowed(selected.conditions, lists, axis, key))
        }
      }
    }
  }
}

// Whether the slice numbers just these keys, in this order.
pub spec fn TableSlice.numbers(self, lists: [KeyList], keys: [List<Text>]) -> Bool {
  @axes.size == lists.size
    and keys.size == lists.size
    and @sizes() == sizes_of(keys)
    and every axis, list in lists { are_ids_of(@ids_on(axis), list, keys[axis]) }
}

pub spec fn are_ids_of(ids: [Size], list: KeyList, keys: [Text]) -> Bool {
  ids.size == keys.size and every at, id in ids { list.is_id_of(id, keys[at]) }
}

spec fn is_kept(list: KeyList, selected: RunSet, id: Int) -> Bool {
  0 <= id < list.id_count() and list.uses(list.all_keys()[id]) and selected.holds(id)
}

// Filtering a list's ids keeps the same keys as filtering its keys does.
proof fn filters_agree(
  list: KeyList,
  end: Int,
  keeps_id: fn(Int) -> Bool,
  keeps_key: fn(Text) -> Bool,
) {
  require 0 <= end <= list.id_count()
  require every id, key in list.all_keys() { keeps_id(id) == keeps_key(key) }

  spec ids = range_list(0, end).filter(keeps_id)
  spec keys = list.all_keys()[..end].filter(keeps_key)
  claim ids.size == keys.size
    and every at, id in ids { 0 <= id < end and list.all_keys()[id] == keys[at] }

  if end > 0 { filters_agree(list, end - 1, keeps_id, keeps_key) }
}

spec fn are_ranks(ranks: [Size], ids: [Size]) -> Bool {
  ranks.size > 0
    and ranks[ranks.size - 1] == ids.size
    and (every j in 0..ranks.size {
      every i in 0..j { ranks[i] <= ranks[j] }
    })
    and (every at, id in ids {
      id + 1 < ranks.size and ranks[id] == at and ranks[id + 1] == at + 1
    })
    and every id in 0..ranks.size - 1 {
      if ranks[id] < ranks[id + 1] { ranks[id] < ids.size and ids[ranks[id]] == id }
    }
}

spec fn Axis.is_renumbered(self, side: RunSet, original: RunSet) -> Bool {
  (every run in side.runs { run.end <= @ids.size })
    and every at, id in @ids { side.holds(at) == original.holds(id) }
}
