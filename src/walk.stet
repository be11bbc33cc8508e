// Finds a grid's gaps by going through its axes in a given order.

part proofs/walk

import ./grid { Grid, Group, Matches, times_held }
import ./region { Cell, Region, key_on }
import ./rows { Rows, are_rows_of }
import ./run_set { Run, RunSet, covers }
import ./sequence { has_no_repeats }

// Returns the gaps as rows along the last of these axes.
pub fn walk(grid: Grid, axes: [Size]) -> Rows {
  proved require grid.is_valid() and grid.is_order(axes) and axes.size > 0
  claim result.axis == axes.last() and are_rows_of(result, grid)

  matches = grid.everything()
  found = missing(grid, axes, matches)
  prove every cell: Cell {
    if cell.size == grid.sizes.size {
      found.count(region => region.holds(cell)) == Int(grid.is_missing(cell))
    }
  } by {
    prove every region in found { region.holds(cell) == region.holds_on(axes, cell) }
    gap_on_all_axes(grid, axes, matches, cell)
  }

  Rows { axis: axes[axes.size - 1], regions: found }
}

// Covers the combinations of these axes that nothing in `matches` has. The sides for the other
// axes are left empty, for the callers to fill in.
fn missing(grid: Grid, axes: [Size], matches: Matches) -> List<Region> {
  proved require grid.is_valid() and has_no_repeats(axes)
  claim every cell: Cell {
    times_covered(result, axes, cell) == Int(is_gap(grid, axes, matches, cell))
  }

  claim every region in result { has_sides_on(grid, axes, region) }

  // No row along the last axis is split between regions.
  claim every cell: Cell {
    if is_gap(grid, axes, matches, cell) {
      every region in result { keeps_on_last(region, axes, cell) }
    }
  }

  decreases axes.size

  if grid.is_covered(axes, matches.regions) { return [] }

  axis = axes[0]
  if axes.size == 1 { return missing_on_last_axis(grid, axes, matches) }

  // Keys that are missing the same region of the later axes share one region.
  var keys_by_rest = KeysByRest()
  found = parts(grid, axes, matches)
  for at, part in found {
    invariant every cell: Cell {
      times_listed(keys_by_rest, axes, cell)
        == if is_gap(grid, axes, matches, cell) {
          times_held(found[..at], key_on(cell, axis))
        } else {
          0
        }
    }

    invariant all_fit(grid, axes, keys_by_rest)
    invariant every cell: Cell {
      if is_gap(grid, axes, matches, cell) { all_keep_on_last(keys_by_rest, axes, cell) }
    }

    // allow(deep-input): It goes one level deeper for each list, however many keys there are.
    rests = missing(grid, axes[1..], part.matches)
    prove every cell: Cell {
      if part.keys.holds(key_on(cell, axis)) {
        times_covered(rests, axes[1..], cell) == Int(is_gap(grid, axes, matches, cell))
          and times_held(found[..at], key_on(cell, axis)) == 0
          and is_gap(grid, axes, matches, cell) == is_gap(grid, axes[1..], part.matches, cell)
      }
    } by {
      gap_in_part(grid, axes, matches, part.matches, cell)
    }

    prove are_keys_of(grid, axis, part.keys.runs)
    add_keys(edit keys_by_rest, axes, rests, part.keys)
  }

  join(keys_by_rest, axes)
}

// For each region of the later axes, the keys of the first axis that are missing all of it.
type KeysByRest = Map<Region, List<Run>>

fn add_keys(edit keys_by_rest: KeysByRest, axes: [Size], rests: [Region], keys: RunSet) {
  proved require axes.size > 0
  claim every cell: Cell {
    adds_once(
      times_listed(old keys_by_rest, axes, cell),
      if keys.holds(key_on(cell, axes[0])) { times_covered(rests, axes[1..], cell) } else { 0 },
      times_listed(keys_by_rest, axes, cell),
    )
  }

  claim every grid: Grid {
    if all_fit(grid, axes, old keys_by_rest)
        and are_keys_of(grid, axes[0], keys.runs)
        and (every rest in rests { has_sides_on(grid, axes[1..], rest) }) {
      all_fit(grid, axes, keys_by_rest)
    }
  }

  claim every cell: Cell {
    if all_keep_on_last(old keys_by_rest, axes, cell)
        and (not keys.holds(key_on(cell, axes[0]))
          or every each in rests { keeps_on_last(each, axes[1..], cell) }) {
      all_keep_on_last(keys_by_rest, axes, cell)
    }
  }

  for at, rest in rests {
    invariant every cell: Cell {
      if all_keep_on_last(old keys_by_rest, axes, cell)
          and (not keys.holds(key_on(cell, axes[0]))
            or every each in rests { keeps_on_last(each, axes[1..], cell) }) {
        all_keep_on_last(keys_by_rest, axes, cell)
      }
    }

    invariant every grid: Grid {
      if all_fit(grid, axes, old keys_by_rest)
          and are_keys_of(grid, axes[0], keys.runs)
          and (every each in rests { has_sides_on(grid, axes[1..], each) }) {
        all_fit(grid, axes, keys_by_rest)
      }
    }

    invariant every cell: Cell {
      adds_once(
        times_listed(old keys_by_rest, axes, cell),
        if keys.holds(key_on(cell, axes[0])) {
          times_covered(rests[..at], axes[1..], cell)
        } else {
          0
        },
        times_listed(keys_by_rest, axes, cell),
      )
    }

    keys_by_rest.get_or_insert(rest, []).extend(keys.runs)
  }
}

fn join(keys_by_rest: KeysByRest, axes: [Size]) -> List<Region> {
  proved require axes.size > 0 and has_no_repeats(axes)
  claim every cell: Cell {
    times_covered(result, axes, cell) == times_listed(keys_by_rest, axes, cell)
  }

  claim every grid: Grid {
    if all_fit(grid, axes, keys_by_rest) {
      every region in result { has_sides_on(grid, axes, region) }
    }
  }

  claim every cell: Cell {
    if axes.size > 1 and all_keep_on_last(keys_by_rest, axes, cell) {
      every region in result { keeps_on_last(region, axes, cell) }
    }
  }

  keys_by_rest.map((rest, keys) => rest.with_side(axes[0], RunSet(keys)))
}

fn missing_on_last_axis(grid: Grid, axes: [Size], matches: Matches) -> List<Region> {
  proved require axes.size == 1
  claim every cell: Cell {
    times_covered(result, axes, cell) == Int(is_gap(grid, axes, matches, cell))
  }

  claim result.size <= 1 and every region in result { has_sides_on(grid, axes, region) }

  axis = axes[0]
  filled = RunSet.of(matches.cells.map(cell => grid.filled[cell][axis]))
  keys = grid.keys_outside(axis, matches.regions).without(filled)
  prove every cell: Cell {
    keys.holds(key_on(cell, axis)) == is_gap(grid, axes, matches, cell)
  }

  if keys.is_empty() { [] } else { [Region.empty(grid.sizes.size).with_side(axis, keys)] }
}

// Puts each key of the first axis in one group, whose keys all have the same gaps on the later
// axes.
fn parts(grid: Grid, axes: [Size], matches: Matches) -> List<Group> {
  proved require grid.is_valid() and axes.size > 1
  claim every key: Int {
    times_held(result, key) == Int(0 <= key < grid.size_of(axes[0]))
  }

  claim every part in result {
    is_part(grid, axes, matches, part) and part.keys.runs.size > 0
  }

  axis = axes[0]
  var found = List<Group>()
  groups = grid.groups(axis, matches)
  for at, group in groups {
    invariant every key: Int { times_held(found, key) == times_held(groups[..at], key) }

    pieces = split_by_cells(grid, axis, axes[1..], group)
    prove every key: Int {
      if group.keys.holds(key) {
        grid.cells_with(group.matches.cells, axis, key) == grid.cells_with(matches.cells, axis, key)
      }
    } by {
      same_cells_in_group(grid, axis, matches.cells, group, key)
    }

    found.append(pieces)
  }

  found
}

// Keys stay together if their filled cells are in the same places on the later axes. The cells of
// one such key stand for those of the others.
fn split_by_cells(grid: Grid, axis: Size, later: [Size], group: Group) -> List<Group> {
  proved require later.size > 0
  proved require every cell in group.matches.cells { group.keys.holds(grid.key_of(cell, axis)) }
  claim every key: Int { times_held(result, key) == Int(group.keys.holds(key)) }
  claim every part in result {
    every key: Int {
      if part.keys.holds(key) {
        group.keys.holds(key)
          and part.matches.regions.value == group.matches.regions.value
          and fill_alike(
            grid,
            later,
            part.matches.cells,
            grid.cells_with(group.matches.cells, axis, key),
          )
      }
    }
  }

  claim every part in result { part.keys.runs.size > 0 }

  regions = group.matches.regions
  cells_by_key = group_cells(grid, axis, group.matches.cells)
  alike = keys_filled_alike(grid, later, cells_by_key)
  var found = alike.map(keys => {
    Group { keys: RunSet.of(keys), matches: Matches { regions, cells: cells_by_key[keys[0]] } }
  })

  with_cells = RunSet.of(cells_by_key.keys())
  prove every key: Int { times_held(found, key) == Int(with_cells.holds(key)) } by {
    held_as_listed(found, alike, key)
  }

  prove every key: Int {
    with_cells.holds(key) == any cell in group.matches.cells { grid.key_of(cell, axis) == key }
  }

  others = group.keys.without(with_cells)
  prove every key: Int {
    if others.holds(key) { grid.cells_with(group.matches.cells, axis, key).size == 0 }
  }

  if not others.is_empty() {
    found.push(Group { keys: others, matches: Matches { regions, cells: [] } })
  }

  found
}

fn keys_filled_alike(
  grid: Grid,
  axes: [Size],
  cells_by_key: Map<Size, List<Size>>,
) -> List<List<Size>> {
  proved require axes.size > 0
  claim every key: Size {
    result.count(keys => keys.has(key)) == Int(cells_by_key.has(key))
  }

  claim every keys in result {
    keys.size > 0 and every key in keys {
      cells_by_key.has(key) and fill_alike(grid, axes, cells_by_key[keys[0]], cells_by_key[key])
    }
  }

  var by_places = Map<Places, List<Size>>()
  for at in 0..cells_by_key.size {
    invariant every key: Size {
      by_places.entry_list().count(entry => entry.value.has(key))
        == Int(cells_by_key.position(key) is some(done) and done < at)
    }

    invariant every places, keys in by_places {
      keys.size > 0 and every key in keys {
        cells_by_key.has(key) and are_places_of(places, grid, axes, cells_by_key[key])
      }
    }

    places = places_of(grid, axes, cells_by_key.value_at(at))
    by_places.get_or_insert(places, []).push(cells_by_key.key_at(at))
  }

  by_places.values()
}

// Where some cells are. It has a list for each axis, with each cell's key on that axis.
type Places = List<List<Size>>

fn places_of(grid: Grid, axes: [Size], cells: [Size]) -> Places {
  proved require axes.size > 0
  claim are_places_of(result, grid, axes, cells)

  // The order in which the values were put mustn't matter.
  sorted = cells.sorted_by(cell => grid.filled[cell][..])
  axes.map(axis => sorted.map(cell => grid.filled[cell][axis]))
}

fn group_cells(grid: Grid, axis: Size, cells: [Size]) -> Map<Size, List<Size>> {
  claim every key, found in result {
    found == grid.cells_with(cells, axis, key) and found.size > 0
  }

  claim every cell in cells {
    grid.key_of(cell, axis) >= 0 and result.has(grid.key_of(cell, axis))
  }

  var by_key = Map<Size, List<Size>>()
  for at, cell in cells {
    invariant every key: Size {
      if by_key.get(key) is some(found) {
        found == grid.cells_with(cells[..at], axis, key) and found.size > 0
      } else {
        grid.cells_with(cells[..at], axis, key).size == 0
      }
    }

    invariant every done in cells[..at] {
      grid.key_of(done, axis) >= 0 and by_key.has(grid.key_of(done, axis))
    }

    by_key.get_or_insert(grid.filled[cell][axis], []).push(cell)
  }

  by_key
}
