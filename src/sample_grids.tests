// Makes the regions and grids that the tests of several modules need.

import random
import ./grid { Grid }
import ./region { Cell, Region }
import ./run_set { Run, RunSet }

pub fn region_with(sides: [List<Size>]) -> Region {
  Region { sides: sides.map(keys => RunSet.of(keys)) }
}

// Each region leaves one key of an axis a span or a scattering of another axis's keys. There are
// few patterns, so that many rows have the same gaps.
pub fn crowded_grid(edit rng: random.Rng) -> Grid {
  shapes: List<List<Size>> = [
    [200, 150],
    [150, 1, 90],
    [120, 40, 70],
    [8, 150, 100],
    [90, 3, 4, 60],
  ]
  var sizes = copy shapes[rng.below(shapes.size)], exempt = List<Region>()
  rng.shuffle(edit sizes)
  whole = Region.whole(sizes)
  for owner, keys in sizes {
    other = (owner + 1 + rng.below(sizes.size - 1)) % sizes.size
    patterns = List.filled_by(1 + rng.below(100), _ => {
      starts = List.filled_by(1 + rng.below(6), _ => rng.below(sizes[other]))
      RunSet(starts.map(start => Run { start, end: start + 1 + rng.below(20) }))
        .complement(sizes[other])
    })

    for key in 0..keys {
      side = patterns[rng.below(patterns.size)]
      exempt.push(whole.with_side(owner, RunSet.of([key])).with_side(other, side))
    }
  }

  // No region tells the keys of this axis apart, but the cells may.
  if rng.below(2) == 0 {
    sizes.push(3)
    for edit region in exempt { region.sides.push(RunSet.below(3)) }
  }

  cells = List.filled_by(rng.below(3) * 100, _ => sizes.map(size => Size(rng.below(size))))
  Grid { sizes, exempt, filled: Set<Cell>.of(cells).keys() }
}
