// Says when to give up on a summary that's turning out far too long.

import ./region { Region }
import ./rows { Rows }
import ./run_set { RunSet }

// It's used up once the regions that were found cost more than `room`, and show that the summary
// needs more than `regions`. `rows` has a fingerprint of each different set of gaps in a row.
pub type Budget { room: Int, regions: Int, rows: Set<Int> }

pub fn Budget.new(room: Int, regions: Int) -> Budget { Budget { room, regions, rows: Set() } }

pub fn Budget.unlimited() -> Budget { Budget(Int.max_value(), 0) }

pub fn Budget.spend(edit self, found: Rows) {
  @room -= cost_of(found.regions)
  for region in found.regions { @rows.add(fingerprint(region.sides[found.axis])) }
}

pub fn Budget.is_used_up(self) -> Bool { @room < 0 and @regions_needed() > @regions }

// Rows with different gaps can't share a region, whatever the order of the other axes. Two rows
// with one fingerprint can only make this too low.
pub fn Budget.regions_needed(self) -> Int { @rows.size }

// About the memory that regions take, in runs.
pub fn cost_of(regions: [Region]) -> Int {
  regions.sum(region => region.run_count() + 4 * region.sides.size)
}

fn fingerprint(keys: RunSet) -> Int {
  var hash = 0
  for run in keys.runs {
    hash = (hash *% 1_000_003 +% Int(run.start)) *% 1_000_003 +% Int(run.end)
  }

  hash
}
