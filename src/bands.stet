// Cuts a grid along one axis into bands that each have few regions, however many the grid has.
//
// It halves the axis again and again. In a few courses, nearly every student's exemption covers
// them all, and so just rules that student out. Such a region is dealt with once for the whole
// half, and only the regions that start or stop within it are left for its own halves.

import ./grid { Grid, indexes }
import ./region { Cell, Region }
import ./run_set { Run, RunSet }

// A band isn't halved again once it has no more regions than this.
const regions_in_a_band = 16

// The bands that are still to come, last first.
pub type Bands { axis: Size, pending: List<Band> }

// The combinations of `keys`, and the indexes of the regions and filled cells that may be among
// them.
type Band { keys: Region, regions: List<Size>, cells: List<Size> }

pub fn Bands.new(grid: Grid, axis: Size) -> Bands {
  whole =
    band_of(grid, Region.whole(grid.sizes), indexes(grid.exempt.size), indexes(grid.filled.size))
  Bands { axis, pending: if whole is some(band) { [band] } else { [] } }
}

// Returns the next band, as a grid of the same size in which all that's outside the band is exempt.
// A band only keeps many regions if all of its keys on the axis have the same gaps.
pub fn Bands.next(edit self, grid: Grid) -> Grid? {
  while @pending.pop() is some(band) {
    if band.regions.size <= regions_in_a_band or band.is_uniform(grid, @axis) {
      return band.as_grid(grid)
    }

    span = band.keys.sides[@axis].span()
    middle = (span.start + span.end) / 2
    for half in [Run { start: middle, end: span.end }, Run { start: span.start, end: middle }] {
      if band.within(grid, @axis, half) is some(found) { @pending.push(found) }
    }
  }

  none
}

fn Band.is_uniform(self, grid: Grid, axis: Size) -> Bool {
  span = @keys.sides[axis].span()
  span.end - span.start == 1
    or (@cells.is_empty() and @regions.all(at => grid.exempt[at].sides[axis].has_all_of(span)))
}

fn Band.within(self, grid: Grid, axis: Size, half: Run) -> Band? {
  keys = @keys.with_side(axis, RunSet([half]).intersection(@keys.sides[axis]))
  cells = @cells.filter(cell => half.start <= grid.filled[cell][axis] < half.end)
  band_of(grid, keys, @regions, cells)
}

// Returns none if nothing is left that's required.
fn band_of(grid: Grid, take keys: Region, regions: [Size], take cells: List<Size>) -> Band? {
  if keys.is_empty() { return none }

  spans = keys.sides.map(side => side.span())
  var left = List<Size>(), ruled_out = List.filled(spans.size, List<Run>())
  for region in regions {
    match reach_of(grid.exempt[region], spans) {
      :nothing => {}
      :keys_of(axis) => ruled_out[axis].extend(grid.exempt[region].sides[axis].runs)
      :more => left.push(region)
    }
  }

  for axis, runs in take ruled_out {
    if not runs.is_empty() { keys.sides[axis] = keys.sides[axis].without(RunSet(runs)) }
  }

  if keys.is_empty() { none } else { Band { keys, regions: left, cells } }
}

// What a region covers of a band. With `keys_of`, it covers all of every other axis.
type Reach = nothing | keys_of(Size) | more

fn reach_of(region: Region, spans: [Run]) -> Reach {
  var partly = 0, last: Size = 0
  for axis, span in spans {
    if region.sides[axis].has_all_of(span) { continue }
    if not region.sides[axis].has_any_of(span) { return :nothing }
    partly += 1
    last = axis
  }

  if partly <= 1 { :keys_of(last) } else { :more }
}

fn Band.as_grid(self, grid: Grid) -> Grid {
  spans = @keys.sides.map(side => RunSet([side.span()]))
  inside = @regions.map(at => {
    Region {
      sides: List.filled_by(
        spans.size,
        axis => spans[axis].intersection(grid.exempt[at].sides[axis]),
      ),
    }
  })

  Grid {
    sizes: grid.sizes,
    exempt: @keys.outside(grid.sizes) + inside,
    filled: @cells.map(cell => grid.filled[cell]),
  }
}
