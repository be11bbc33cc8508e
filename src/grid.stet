// A slice of a table, as numbers alone. Each axis has the keys 0 up to its size.
//
// Work on a grid goes an axis at a time. Keys that the same regions cover are handled together, so
// its cost follows the regions and the filled cells, and not the number of combinations.

part proofs/grid

import ./listing { all_cells }
import ./region { Cell, Region, all_within, is_within, key_on }
import ./run_set { Run, RunSet, covers, is_rising }
import ./sequence { has_no_repeats, indexes }

// The regions may overlap each other and the cells. No cell is listed twice.
pub data Grid { sizes: List<Size>, exempt: List<Region>, filled: List<Cell> }

// The exempt regions and filled cells that match the keys chosen so far, by their indexes. Many
// keys have the same regions, and share one list of them.
pub data Matches { regions: Frozen<List<Size>>, cells: List<Size> }

// Keys of one axis that are in just the same regions, and the cells that have one of those keys.
pub data Group { keys: RunSet, matches: Matches }

pub fn Grid.exempting(
  take regions: List<Region>,
  sizes: [Size],
  take filled: List<Cell> = [],
) -> Grid {
  claim result.sizes == sizes and result.exempt == old regions and result.filled == old filled
  claim if all_within(old regions, sizes)
      and (every cell in old filled { is_within(cell, sizes) }) {
    result.is_valid()
  }

  prove every region in regions {
    every axis in 0..sizes.size {
      every run in region.runs_on(axis) { region.has_key(axis, run.end - 1) }
    }
  }

  Grid { sizes, exempt: regions, filled }
}

pub fn Grid.everything(self) -> Matches {
  claim result.regions.value == range_list(0, @exempt.size)
    and result.cells == range_list(0, @filled.size)

  Matches { regions: Frozen.of(indexes(@exempt.size)), cells: indexes(@filled.size) }
}

// A short axis has few groups, so starting there repeats the least work.
pub fn Grid.shortest_axes_first(self) -> List<Size> {
  claim @is_order(result)

  indexes(@sizes.size).sorted_by(axis => @sizes[axis])
}

// Whether one of the regions has every combination of these axes, so that none is left to look at.
pub fn Grid.is_covered(self, axes: [Size], regions: [Size]) -> Bool {
  claim if result { @has_cover(axes, regions) }

  regions.any(region => {
    axes.all(
      axis => @exempt[region].sides[axis].runs.first() == Run { start: 0, end: @sizes[axis] }
    )
  })
}

// Returns the keys of an axis that none of these regions has.
pub fn Grid.keys_outside(self, axis: Size, regions: [Size]) -> RunSet {
  claim every key: Int {
    result.holds(key)
      == (0 <= key < @size_of(axis) and every region in regions { not @exempts(region, axis, key) })
  }

  var covered = List<Run>()
  for at, region in regions {
    invariant every key: Int {
      covers(covered, key) == any done in regions[..at] { @exempts(done, axis, key) }
    }

    covered.extend(@exempt[region].sides[axis].runs)
  }

  RunSet(covered).complement(@sizes[axis])
}

// Puts each key of an axis in exactly one group.
pub fn Grid.groups(self, axis: Size, matches: Matches) -> List<Group> {
  proved require @is_valid()
  claim every key: Int {
    result.count(group => group.keys.holds(key)) == Int(0 <= key < @size_of(axis))
  }

  claim every group in result {
    every key: Int {
      if group.keys.holds(key) {
        group.matches.regions.value == @regions_with(matches.regions, axis, key)
      }
    }
  }

  claim every group in result {
    group.matches.cells == matches.cells.filter(cell => group.keys.holds(@key_of(cell, axis)))
  }

  cuts = @cuts(axis, matches.regions)
  covering = @regions_by_segment(axis, matches.regions, cuts)
  (distinct, group_of_segment) = number_distinct(covering)
  keys = keys_by_group(cuts, group_of_segment, distinct.size)

  var cells = List.filled(distinct.size, List<Size>())
  for at, cell in matches.cells {
    invariant cells.size == keys.size
    invariant every group, found in cells {
      found == matches.cells[..at].filter(done => keys[group].holds(@key_of(done, axis)))
    }

    cells[group_of_segment[segment_of(cuts, @filled[cell][axis])]].push(cell)
  }

  found = List.filled_by(distinct.size, group => {
    Group {
      keys: keys[group],
      matches: Matches { regions: Frozen.of(distinct[group]), cells: cells[group] },
    }
  })

  prove every key: Int {
    found.count(group => group.keys.holds(key)) == Int(0 <= key < @size_of(axis))
      and every group in found {
        if group.keys.holds(key) {
          group.matches.regions.value == @regions_with(matches.regions, axis, key)
        }
      }
  } by {
    if 0 <= key < @size_of(axis) {
      segment = segment_holding(cuts, key)
      owner = group_of_segment[segment]
      prove every at, group in found { group.keys.holds(key) == (at == owner) }
      count_differs_at(found, owner, group => group.keys.holds(key), _ => false)
      alike_in_segment(self, axis, matches.regions, cuts, segment, key)
    } else {
      prove every group in found { not group.keys.holds(key) }
    }
  }

  found
}

// Returns each different list once, and where each of the given lists is among those.
fn number_distinct(lists: [List<Size>]) -> (List<List<Size>>, List<Size>) {
  claim result.1.size == lists.size
  claim every at, number in result.1 { number < result.0.size and result.0[number] == lists[at] }

  var seen = Map<List<Size>, ()>(), numbers = List<Size>()
  for list in lists { numbers.push(seen.position_or_insert(list, ())) }

  (seen.keys(), numbers)
}

fn keys_by_group(cuts: [Size], group_of_segment: [Size], groups: Size) -> List<RunSet> {
  proved require group_of_segment.size == cuts.size - 1
  claim result.size == groups
  claim every group, keys in result {
    every key: Int {
      keys.holds(key) == any segment, owner in group_of_segment {
        owner == group and cuts[segment] <= key < cuts[segment + 1]
      }
    }
  }

  var runs = List.filled(groups, List<Run>())
  for next, group in group_of_segment {
    invariant every other, found in runs {
      every key: Int {
        covers(found, key) == any segment in 0..next {
          group_of_segment[segment] == other and cuts[segment] <= key < cuts[segment + 1]
        }
      }
    }

    runs[group].push(Run { start: cuts[next], end: cuts[next + 1] })
  }

  runs.map(found => RunSet(found))
}

// Returns, in order, the ends of an axis and each key where a region starts or stops. The keys from
// one cut up to the next are a segment.
fn Grid.cuts(self, axis: Size, regions: [Size]) -> List<Size> {
  proved require @is_valid()
  claim @are_cuts(axis, regions, result)

  var cuts: List<Size> = [0, @sizes[axis]]
  for at, region in regions {
    invariant cuts.has(0) and cuts.has(@sizes[axis]) and every cut in cuts { cut <= @sizes[axis] }
    invariant every done in regions[..at] { has_ends(cuts, @runs_of(done, axis)) }

    runs = @exempt[region].sides[axis].runs
    for run in runs { cuts.extend([run.start, run.end]) }
  }

  cuts.sort()
  cuts.dedup()
  cuts
}

fn Grid.regions_by_segment(self, axis: Size, regions: [Size], cuts: [Size]) -> List<List<Size>> {
  proved require @are_cuts(axis, regions, cuts)
  claim result.size == cuts.size - 1
  claim every segment, found in result { found == @regions_with(regions, axis, cuts[segment]) }

  var covering = List.filled(cuts.size - 1, List<Size>())
  for at, region in regions {
    invariant every segment, found in covering {
      found == @regions_with(regions[..at], axis, cuts[segment])
    }

    add_to_segments(edit covering, cuts, region, @exempt[region].sides[axis])
  }

  covering
}

fn add_to_segments(edit covering: [List<Size>], cuts: [Size], region: Size, side: RunSet) {
  proved require covering.size == cuts.size - 1 and is_rising(cuts) and has_ends(cuts, side.runs)
  claim every segment, found in covering {
    found
      == if side.holds(cuts[segment]) {
        (old covering)[segment] + [region]
      } else {
        (old covering)[segment]
      }
  }

  for at, run in side.runs {
    invariant every segment, found in covering {
      found
        == if covers(side.runs[..at], cuts[segment]) {
          (old covering)[segment] + [region]
        } else {
          (old covering)[segment]
        }
    }

    for next in segment_of(cuts, run.start)..segment_of(cuts, run.end) {
      covering[next].push(region)
    }
  }
}

fn segment_of(cuts: [Size], key: Size) -> Int {
  proved require is_rising(cuts)
  claim -1 <= result < cuts.size and every at, cut in cuts { (cut <= key) == (at <= result) }

  cuts.partition_point(cut => cut <= key) - 1
}

// The definitions below are for claims.

// Each cell has a key for each axis, and no region reaches past the end of one.
pub spec fn Grid.is_valid(self) -> Bool {
  (every cell in @filled { is_within(cell, @sizes) }) and every region in @exempt {
    every axis, size in @sizes {
      every run in region.runs_on(axis) { run.end <= size }
    }
  }
}

pub spec fn Grid.has_no_cell_twice(self) -> Bool { has_no_repeats(@filled) }

// Lists the grid's combinations.
pub spec fn Grid.cells(self) -> [Cell] { all_cells(@sizes) }

pub spec fn Grid.is_exempt(self, cell: [Size]) -> Bool {
  any region in @exempt { region.holds(cell) }
}

pub spec fn Grid.requires(self, cell: [Size]) -> Bool {
  is_within(cell, @sizes) and not @is_exempt(cell)
}

pub spec fn Grid.is_filled(self, cell: [Size]) -> Bool {
  not @is_exempt(cell) and any filled in @filled { filled == cell }
}

// What it means for a combination to be missing.
pub spec fn Grid.is_missing(self, cell: [Size]) -> Bool {
  is_within(cell, @sizes)
    and (every region in @exempt { not region.holds(cell) })
    and every filled in @filled { filled != cell }
}

// Whether a list has each axis once.
pub spec fn Grid.is_order(self, axes: [Size]) -> Bool {
  has_no_repeats(axes)
    and (every axis in axes { axis < @sizes.size })
    and every axis in 0..@sizes.size {
      any listed in axes { listed == axis }
    }
}

pub spec fn times_held(groups: [Group], key: Int) -> Int {
  groups.count(group => group.keys.holds(key))
}

pub spec fn Grid.cells_with(self, cells: [Size], axis: Int, key: Int) -> [Size] {
  cells.filter(cell => @key_of(cell, axis) == key)
}

pub spec fn Grid.size_of(self, axis: Int) -> Int {
  if 0 <= axis < @sizes.size { @sizes[axis] } else { 0 }
}

spec fn Grid.runs_of(self, region: Int, axis: Int) -> [Run] {
  if 0 <= region < @exempt.size { @exempt[region].runs_on(axis) } else { [] }
}

pub spec fn Grid.exempts(self, region: Int, axis: Int, key: Int) -> Bool {
  covers(@runs_of(region, axis), key)
}

pub spec fn Grid.has_cover(self, axes: [Size], regions: [Size]) -> Bool {
  any region in regions {
    every axis in axes {
      every key in 0..@size_of(axis) { @exempts(region, axis, key) }
    }
  }
}

pub spec fn Grid.regions_with(self, regions: [Size], axis: Int, key: Int) -> [Size] {
  regions.filter(region => @exempts(region, axis, key))
}

pub spec fn Grid.key_of(self, cell: Int, axis: Int) -> Int {
  if 0 <= cell < @filled.size { key_on(@filled[cell], axis) } else { -1 }
}
