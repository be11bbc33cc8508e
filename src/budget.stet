// Says when to give up on a summary that's turning out far too long.

import ./region { Region }
import ./rows { Rows }
import ./run_set { RunSet }

// With `room`, a walk stops once the regions that it has found cost more than that. With `regions`,
// it stops once they show that the whole summary needs more regions than that.
pub type Allowance = room(Int) | regions(Int)

// `rows` has a fingerprint of each different set of gaps in a row.
pub type Budget { allowance: Allowance, cost: Int, rows: Set<Int> }

pub data UsedUp {}

pub fn Budget.new(allowance: Allowance) -> Budget { Budget { allowance, cost: 0, rows: Set() } }

pub fn Budget.spend(edit self, found: Rows) fails UsedUp {
  @cost += cost_of(found.regions)
  for region in found.regions { @rows.add(fingerprint(region.sides[found.axis])) }

  is_used_up = match @allowance {
    :room(most) => @cost > most
    :regions(most) => @regions_needed() > most
  }

  if is_used_up { fail UsedUp {} }
}

// Rows with different gaps can't share a region, whatever the order of the other axes. Two rows
// with one fingerprint can only make this too low.
pub fn Budget.regions_needed(self) -> Int { @rows.size }

// About the memory that regions take, in runs.
pub fn cost_of(regions: [Region]) -> Int {
  regions.sum(region => region.run_count() + 4 * region.sides.size)
}

fn fingerprint(keys: RunSet) -> Int {
  var hash = 0
  for run in keys.runs {
    hash = (hash *% 1_000_003 +% Int(run.start)) *% 1_000_003 +% Int(run.end)
  }

  hash
}
