// Blocks of combinations, as numbers. Each of a table's lists is an axis.

import ./run_set { RunSet }

// A combination, as one number for each axis.
pub type Cell = List<Size>

// All the cells that take one number from each side.
pub data Region { sides: List<RunSet> }

pub fn Region.has(self, cell: [Size]) -> Bool {
  every axis, side in @sides { side.has(cell[axis]) }
}
