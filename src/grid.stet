// A slice of a table, as numbers alone. Each axis has the keys 0 up to its size.
//
// Work on a grid goes an axis at a time. Keys that the same regions cover are handled together, so
// its cost follows the regions and the filled cells, and not the number of combinations.

import ./region { Cell, Region }
import ./run_set { Run, RunSet }

// The regions may overlap each other and the cells. No cell is listed twice.
pub data Grid { sizes: List<Size>, exempt: List<Region>, filled: List<Cell> }

// The exempt regions and filled cells that match the keys chosen so far, by their indexes.
pub data Matches { regions: List<Size>, cells: List<Size> }

// Keys of one axis that are in just the same regions, and the cells that have one of those keys.
pub data Group { keys: RunSet, matches: Matches }

pub fn Grid.everything(self) -> Matches {
  Matches { regions: indexes(@exempt.size), cells: indexes(@filled.size) }
}

// A short axis has few groups, so starting there repeats the least work.
pub fn Grid.shortest_axes_first(self) -> List<Size> {
  indexes(@sizes.size).sorted_by(axis => @sizes[axis])
}

// Returns the keys of an axis that none of these regions has.
pub fn Grid.keys_outside(self, axis: Size, regions: [Size]) -> RunSet {
  var covered = List<Run>()
  for region in regions { covered.extend(@exempt[region].sides[axis].runs) }
  RunSet(covered).complement(@sizes[axis])
}

// Puts each key of an axis in exactly one group.
pub fn Grid.groups(self, axis: Size, matches: Matches) -> List<Group> {
  cuts = @cuts(axis, matches.regions)
  var keys_by_regions = Map<List<Size>, List<Run>>(), group_of_segment = List<Size>()
  for segment, regions in @regions_by_segment(axis, matches.regions, cuts) {
    group = keys_by_regions.position_or_insert(regions, [])
    keys_by_regions.value_at(group).push(Run { start: cuts[segment], end: cuts[segment + 1] })
    group_of_segment.push(group)
  }

  var groups = keys_by_regions.map((regions, keys) => {
    Group { keys: RunSet(keys), matches: Matches { regions, cells: [] } }
  })

  for cell in matches.cells {
    segment = segment_of(cuts, @filled[cell][axis])
    groups[group_of_segment[segment]].matches.cells.push(cell)
  }

  groups
}

// Returns, in order, the ends of an axis and each key where a region starts or stops. The keys from
// one cut up to the next are a segment.
fn Grid.cuts(self, axis: Size, regions: [Size]) -> List<Size> {
  var cuts: List<Size> = [0, @sizes[axis]]
  for region in regions {
    for run in @exempt[region].sides[axis].runs { cuts.extend([run.start, run.end]) }
  }

  cuts.sort()
  cuts.dedup()
  cuts
}

fn Grid.regions_by_segment(self, axis: Size, regions: [Size], cuts: [Size]) -> List<List<Size>> {
  var covering = List.filled(cuts.size - 1, List<Size>())
  for region in regions {
    for run in @exempt[region].sides[axis].runs {
      for segment in segment_of(cuts, run.start)..segment_of(cuts, run.end) {
        covering[segment].push(region)
      }
    }
  }

  covering
}

fn segment_of(cuts: [Size], key: Size) -> Int { cuts.partition_point(cut => cut <= key) - 1 }

fn indexes(size: Size) -> List<Size> { List.filled_by(size, index => Size(index)) }
