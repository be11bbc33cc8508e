// Finds the least and the greatest of a list's numbers at a set of positions, without going through
// the positions one by one.

import ./run_set { RunSet }

pub data Extremes { least: Int, greatest: Int }

fn Extremes.merge(self, other: Extremes) -> Extremes {
  Extremes { least: min(@least, other.least), greatest: max(@greatest, other.greatest) }
}

// A segment tree. The second half of the nodes are the numbers, and node n of the first half merges
// the nodes 2n and 2n + 1.
pub type ExtremesTree { nodes: List<Extremes> }

pub fn ExtremesTree.new(numbers: [Int]) -> ExtremesTree {
  leaves = numbers.map(number => Extremes { least: number, greatest: number })
  var nodes = leaves + leaves
  for at in reverse 1..leaves.size { nodes[at] = nodes[2 * at].merge(nodes[2 * at + 1]) }

  ExtremesTree { nodes }
}

// The set can't be empty.
pub fn ExtremesTree.among(self, positions: RunSet) -> Extremes {
  first_leaf = @nodes.size / 2
  var found = @nodes[first_leaf + positions.runs[0].start]
  for run in positions.runs {
    var start = first_leaf + run.start, end = first_leaf + run.end
    while start < end {
      found = found.merge(@nodes[start]).merge(@nodes[end - 1])
      start = (start + 1) / 2
      end /= 2
    }
  }

  found
}
