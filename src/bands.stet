// Cuts a grid along one axis into bands that each have few regions, however many the grid has.
//
// It halves the axis again and again. In a few courses, nearly every student's exemption covers
// them all, and so just rules that student out. Such a region is dealt with once for the whole
// half, and only the regions that start or stop within it are left for its own halves.

part proofs/bands

import ./grid { Grid }
import ./region { Cell, Region, any_holds, key_on }
import ./run_set { Run, RunSet, covers, is_rising }
import ./sequence { indexes }

// A band isn't halved again once it has no more regions than this.
const regions_in_a_band = 16

// The bands that are still to come, last first.
pub type Bands { axis: Size, pending: List<Band> }

// The combinations of `keys`, and the indexes of the regions and filled cells that may be among
// them.
type Band { keys: Region, regions: List<Size>, cells: List<Size> }

pub fn Bands.new(grid: Grid, axis: Size) -> Bands {
  claim if grid.is_valid() and axis < grid.sizes.size {
    result.are_of(grid, axis) and every cell: Cell {
      if grid.requires(cell) { result.times_in(cell) == 1 }
    }
  }

  whole = Band {
    keys: Region.whole(grid.sizes),
    regions: indexes(grid.exempt.size),
    cells: indexes(grid.filled.size),
  }

  Bands { axis, pending: if whole.simplified(grid) is some(band) { [band] } else { [] } }
}

// Returns the next band, as a grid of the same size in which all that's outside the band is exempt.
// A band only keeps many regions if all of its keys on the axis have the same gaps.
pub fn Bands.next(edit self, grid: Grid) -> Grid? {
  claim every axis: Int {
    if (old self).are_of(grid, axis) {
      @are_of(grid, axis) and if result is some(band) { is_band_of(band, grid, axis) }
    }
  }

  // No required combination is skipped, or is in two bands.
  claim if (old self).are_of(grid, old @axis) {
    every cell: Cell {
      if grid.requires(cell) {
        if result is some(band) {
          (old self).times_in(cell) == @times_in(cell) + Int(band.requires(cell))
        } else {
          (old self).times_in(cell) == 0
        }
      }
    }
  }

  while @pending.pop() is some(band) {
    invariant @axis == old @axis
      and if (old self).are_of(grid, @axis) {
        @are_of(grid, @axis) and every cell: Cell {
          if grid.requires(cell) { @times_in(cell) == (old self).times_in(cell) }
        }
      }

    if band.regions.size <= regions_in_a_band or band.is_uniform(grid, @axis) {
      return band.as_grid(grid)
    }

    span = band.keys.sides[@axis].span()
    middle = (span.start + span.end) / 2
    if band.within(grid, @axis, Run { start: middle, end: span.end }) is some(half) {
      @pending.push(half)
    }

    if band.within(grid, @axis, Run { start: span.start, end: middle }) is some(half) {
      @pending.push(half)
    }
  }

  none
}

fn Band.is_uniform(self, grid: Grid, axis: Size) -> Bool {
  span = @keys.sides[axis].span()
  span.end - span.start == 1
    or (@cells.is_empty() and @regions.all(at => grid.exempt[at].sides[axis].has_all_of(span)))
}

fn Band.within(self, grid: Grid, axis: Size, half: Run) -> Band? {
  claim if grid.is_valid() and axis < grid.sizes.size and @is_of(grid) and @goes_by(grid, axis) {
    (if result is some(band) { band.is_of(grid) and band.goes_by(grid, axis) })
      and every cell: Cell {
        if grid.requires(cell) {
          (result is some(band) and band.keys.holds(cell))
            == (@keys.holds(cell) and half.start <= cell[axis] < half.end)
        }
      }
  }

  part = Band {
    keys: @keys.with_side(axis, RunSet([half]).intersection(@keys.sides[axis])),
    regions: @regions,
    cells: @cells.filter(cell => half.start <= grid.filled[cell][axis] < half.end),
  }

  prove every cell: Cell {
    if axis < cell.size {
      part.keys.holds(cell) == (@keys.holds(cell) and half.start <= cell[axis] < half.end)
    }
  }

  prove if grid.is_valid() and axis < grid.sizes.size and @is_of(grid) { part.is_of(grid) }
  part.simplified(grid)
}

// Drops the regions that miss the band, and those that just rule out some keys of one axis, along
// with those keys. Returns none if no key is left.
fn Band.simplified(take self, grid: Grid) -> Band? {
  claim if (old self).is_of(grid) and result is some(band) {
    band.is_of(grid) and band.keys.is_inside((old self).keys)
  }

  claim if (old self).is_of(grid) {
    every cell: Cell {
      if grid.requires(cell) and (old self).keys.holds(cell) {
        result is some(band) and band.keys.holds(cell)
      }
    }
  }

  if @keys.is_empty() { return none }

  (left, ruled_out) = sort_out(grid, @regions, @keys)
  keys = without_keys(take @keys, ruled_out)
  if keys.is_empty() { none } else { Band { keys, regions: left, cells: take @cells } }
}

// Returns the regions that are still needed, and for each axis, the keys that the others rule out.
fn sort_out(grid: Grid, regions: [Size], keys: Region) -> (List<Size>, List<List<Run>>) {
  claim result.1.size == keys.sides.size
  claim every cell: Cell {
    if cell.size == keys.sides.size and cell.size > 0 and keys.holds(cell) {
      any_exempts(grid, regions, cell)
        == (any_exempts(grid, result.0, cell) or rule_out(result.1, cell))
    }
  }

  spans = keys.sides.map(side => side.span())
  var left = List<Size>(), ruled_out = List.filled(spans.size, List<Run>())
  for at, region in regions {
    invariant every cell: Cell {
      if cell.size > 0 and is_in_spans(cell, spans) {
        any_exempts(grid, regions[..at], cell)
          == (any_exempts(grid, left, cell) or rule_out(ruled_out, cell))
      }
    }

    match reach_of(grid.exempt[region], spans) {
      :nothing => {}
      :keys_of(axis) => ruled_out[axis].extend(grid.exempt[region].sides[axis].runs)
      :more => left.push(region)
    }
  }

  (left, ruled_out)
}

// What a region covers of a band. With `keys_of`, it covers all of every other axis.
type Reach = nothing | keys_of(Size) | more

fn reach_of(region: Region, spans: [Run]) -> Reach {
  claim every cell: Cell {
    if cell.size > 0 and is_in_spans(cell, spans) {
      match result {
        :nothing => not region.holds(cell)
        :keys_of(axis) =>
          axis < cell.size and region.holds(cell) == region.has_key(axis, cell[axis])
        :more => true
      }
    }
  }

  var partly = 0, last: Size = 0
  for axis, span in spans {
    invariant partly >= 0 and (last == 0 or last < axis)
    invariant if partly <= 1 {
      every done in 0..axis {
        every key: Int {
          if spans[done].start <= key < spans[done].end and (partly == 0 or done != last) {
            region.has_key(done, key)
          }
        }
      }
    }

    if region.sides[axis].has_all_of(span) { continue }
    if not region.sides[axis].has_any_of(span) { return :nothing }
    partly += 1
    last = axis
  }

  if partly <= 1 { :keys_of(last) } else { :more }
}

fn without_keys(take keys: Region, take ruled_out: List<List<Run>>) -> Region {
  claim result.sides.size == (old keys).sides.size and every axis: Int {
    every key: Int {
      result.has_key(axis, key)
        == ((old keys).has_key(axis, key)
          and not (0 <= axis < (old ruled_out).size and covers((old ruled_out)[axis], key)))
    }
  }

  for axis, runs in take ruled_out {
    if not runs.is_empty() { keys.sides[axis] = keys.sides[axis].without(RunSet(runs)) }
  }

  keys
}

fn Band.as_grid(self, grid: Grid) -> Grid {
  claim if grid.is_valid() and @is_of(grid) {
    is_subgrid(result, grid) and every cell: Cell {
      result.requires(cell) == (grid.requires(cell) and @keys.holds(cell))
    }
  }

  spans = @keys.sides.map(side => side.span())
  inside = @regions.map(at => clipped(grid.exempt[at], spans))
  prove every cell: Cell {
    if cell.size == spans.size and @keys.holds(cell) {
      any_holds(inside, cell) == any_exempts(grid, @regions, cell)
    }
  }

  Grid.exempting(
    @keys.outside(grid.sizes) + inside,
    grid.sizes,
    @cells.map(cell => grid.filled[cell]),
  )
}

fn clipped(region: Region, spans: [Run]) -> Region {
  claim every axis, span in spans {
    every key: Int {
      result.has_key(axis, key) == (region.has_key(axis, key) and span.start <= key < span.end)
    }
  }

  Region {
    sides: List.filled_by(
      spans.size,
      axis => RunSet([spans[axis]]).intersection(region.sides[axis]),
    ),
  }
}
