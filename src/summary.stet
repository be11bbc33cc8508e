// Covers a grid's missing combinations with a few regions that don't overlap.

import ./grid { Grid, Group, Matches }
import ./region { Region }
import ./run_set { Run, RunSet }

// The order of the axes decides how many regions it takes. Three messages that each lack various
// languages take three by message, and up to seven by language. So this tries each axis last.
pub fn summarize(grid: Grid) -> List<Region> {
  if grid.sizes.has(0) { return [] }

  axes = grid.shortest_axes_first()
  everything = grid.everything()
  var best = missing(grid, axes, everything)
  for last in axes[..axes.size - 1] {
    if best.size <= 1 { break }

    other = missing(grid, axes.filter(axis => axis != last) + [last], everything)
    if other.size < best.size { best = other }
  }

  best
}

// Covers the combinations of these axes that nothing in `matches` has. The sides for the other
// axes are left empty, for the callers to fill in.
fn missing(grid: Grid, axes: [Size], matches: Matches) -> List<Region> {
  decreases axes.size

  axis = axes[0]
  if axes.size == 1 { return missing_on_last_axis(grid, axis, matches) }

  // Keys that are missing the same region of the later axes share one region.
  var keys_by_rest = Map<Region, List<Run>>()
  for group in grid.groups(axis, matches) {
    for part in parts(grid, axis, group) {
      narrowed = Matches { regions: group.matches.regions, cells: part.cells }

      // allow(deep-input): It goes one level deeper for each list, however many keys there are.
      for rest in missing(grid, axes[1..], narrowed) {
        keys_by_rest.get_or_insert(rest, []).extend(part.keys.runs)
      }
    }
  }

  keys_by_rest.map((rest, keys) => rest.with_side(axis, RunSet(keys)))
}

fn missing_on_last_axis(grid: Grid, axis: Size, matches: Matches) -> List<Region> {
  filled = RunSet.of(matches.cells.map(cell => grid.filled[cell][axis]))
  keys = grid.keys_outside(axis, matches.regions).without(filled)
  if keys.is_empty() { [] } else { [Region.empty(grid.sizes.size).with_side(axis, keys)] }
}

// Keys of a group that all have just these filled cells.
data Part { keys: RunSet, cells: List<Size> }

// Each key that has a filled cell is a part of its own, and the other keys stay together.
fn parts(grid: Grid, axis: Size, group: Group) -> List<Part> {
  cells_by_key = group.matches.cells.group_by(cell => grid.filled[cell][axis])
  var found = cells_by_key.map((key, cells) => Part { keys: RunSet.of([key]), cells })
  others = group.keys.without(RunSet.of(cells_by_key.keys()))
  if not others.is_empty() { found.push(Part { keys: others, cells: [] }) }
  found
}
