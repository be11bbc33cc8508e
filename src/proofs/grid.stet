// Definitions and lemmas for the proof that `groups` puts each key in the right group.

part of grid

spec fn Grid.are_cuts(self, axis: Int, regions: [Size], cuts: [Size]) -> Bool {
  cuts.size > 0
    and cuts[0] == 0
    and cuts[cuts.size - 1] == @size_of(axis)
    and is_rising(cuts)
    and every region in regions { has_ends(cuts, @runs_of(region, axis)) }
}

spec fn has_ends(cuts: [Size], runs: [Run]) -> Bool {
  every run in runs { cuts.has(run.start) and cuts.has(run.end) }
}

spec fn segment_holding(cuts: [Size], key: Int) -> Int {
  require cuts.size > 0 and cuts[0] <= key < cuts[cuts.size - 1]
  claim 0 <= result < cuts.size - 1 and cuts[result] <= key < cuts[result + 1]

  if cuts[cuts.size - 2] <= key {
    cuts.size - 2
  } else {
    segment_holding(cuts[..cuts.size - 1], key)
  }
}

proof fn alike_in_segment(
  grid: Grid,
  axis: Int,
  regions: [Size],
  cuts: [Size],
  segment: Int,
  key: Int,
) {
  require grid.are_cuts(axis, regions, cuts)
  require 0 <= segment < cuts.size - 1 and cuts[segment] <= key < cuts[segment + 1]
  claim grid.regions_with(regions, axis, key) == grid.regions_with(regions, axis, cuts[segment])

  prove every region in regions {
    grid.exempts(region, axis, key) == grid.exempts(region, axis, cuts[segment])
  }
}
