// The keys of a table that a query is about: those that are selected and in use. They're numbered
// from 0 with no holes, so that a retired key doesn't break up a run.

import ./key_list { KeyList }
import ./problem { Problem }
import ./region { Cell, Region }
import ./run_set { Run, RunSet }
import ./selection { Selection, region_of }

pub type TableSlice { axes: List<Axis> }

// ranks[id] is how many of the slice's keys have a smaller id. It has one more item than the list.
type Axis { ids: List<Size>, ranks: List<Size> }
  claim every rank in @ranks { rank <= @ids.size }

// Fails if the slice has more combinations than an Int can count.
pub fn TableSlice.new(lists: [KeyList], selected: Selection) -> TableSlice fails Problem {
  sides = region_of(selected, lists).sides
  slice = TableSlice { axes: List.filled_by(lists.size, axis => Axis(lists[axis], sides[axis])) }
  if not product_fits(slice.sizes()) { fail :too_many_combinations }
  slice
}

fn Axis.new(list: KeyList, selected: RunSet) -> Axis {
  var axis = Axis { ids: [], ranks: [0] }
  for id in 0..list.id_count() {
    if list.is_in_use(id) and selected.has(id) { axis.ids.push(id) }
    axis.ranks.push(axis.ids.size)
  }

  axis
}

fn product_fits(sizes: [Size]) -> Bool {
  if sizes.has(0) { return true }

  var product = 1
  for size in sizes { product = product.checked_mul(size) else return false }
  true
}

pub fn TableSlice.sizes(self) -> List<Size> { @axes.map(axis => axis.ids.size) }

// Returns the ids of an axis's keys, in order.
pub fn TableSlice.ids(self, axis: Size) -> [Size] { @axes[axis].ids }

// Renumbers a cell of ids, or returns none if it's outside the slice.
pub fn TableSlice.cell(self, ids: [Size]) -> Cell? {
  claim if result is some(found) {
    found.size == @axes.size and every at, axis in @axes { found[at] < axis.ids.size }
  }

  if any at, axis in @axes { not axis.has(ids[at]) } { return none }
  List.filled_by(@axes.size, at => @axes[at].ranks[ids[at]])
}

// Renumbers the part of a region of ids that's inside the slice, or returns none if no part is.
pub fn TableSlice.region(self, ids: Region) -> Region? {
  claim if result is some(found) {
    every at, axis in @axes {
      every run in found.runs_on(at) { run.end <= axis.ids.size }
    }
  }

  var sides = List<RunSet>()
  for at, axis in @axes {
    invariant sides.size == at
    invariant every done, found in sides {
      every run in found.runs { run.end <= @axes[done].ids.size }
    }

    side = RunSet(ids.sides[at].runs.map(run => axis.run(run)))
    if side.is_empty() { return none }
    prove every run in side.runs { run.end <= axis.ids.size } by { prove side.holds(run.end - 1) }
    sides.push(side)
  }

  Region { sides }
}

fn Axis.has(self, id: Size) -> Bool { @ranks[id] < @ranks[id + 1] }

fn Axis.run(self, ids: Run) -> Run { Run { start: @rank(ids.start), end: @rank(ids.end) } }

// A run may reach past the last id, to cover the keys that haven't been added yet.
fn Axis.rank(self, id: Size) -> Size {
  if id < @ranks.size { @ranks[id] } else { @ids.size }
}
