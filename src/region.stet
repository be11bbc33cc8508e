// Blocks of combinations, as numbers. Each of a table's lists is an axis.

import ./run_set { RunSet }

// A combination, as one number for each axis.
pub type Cell = List<Size>

// All the cells that take one number from each side.
pub data Region { sides: List<RunSet> }

pub fn Region.has(self, cell: [Size]) -> Bool {
  every axis, side in @sides { side.has(cell[axis]) }
}

pub fn Region.empty(axes: Size) -> Region { Region { sides: List.filled(axes, RunSet([])) } }

pub fn Region.with_side(take self, axis: Size, take side: RunSet) -> Region {
  @sides[axis] = side
  self
}

pub fn Region.size(self) -> Int {
  var product = 1
  for side in @sides { product *= side.size() }
  product
}

// The region can't be empty.
pub fn Region.first_cell(self) -> Cell { @sides.map(side => side.runs[0].start) }
