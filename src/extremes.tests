import random

test "the extremes are those of the numbers at the positions" (seed: u32) {
  var rng = random.new(seed)
  numbers = List.filled_by(1 + rng.below(40), _ => rng.below(1000) - 500)
  runs = List.filled_by(1 + rng.below(3), _ => {
    start = rng.below(numbers.size)
    run_set.Run { start, end: start + 1 + rng.below(numbers.size - start) }
  })

  chosen = runs.flat_map(run => copy numbers[run.start..run.end])
  found = ExtremesTree(numbers).among(RunSet(runs))
  expect found.least == chosen.min() and found.greatest == chosen.max()
}
