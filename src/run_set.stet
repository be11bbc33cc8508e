// A set of numbers, kept as runs of consecutive ones, so that "every key but one" takes two runs
// however many keys there are.

// The numbers from start up to, but not including, end.
pub data Run { start: Size, end: Size }

// The runs are in order, and none is empty or touches another. So a set has only one form, and two
// sets with the same numbers are `==`.
pub type RunSet { pub readonly runs: List<Run> }

// Takes runs in any order, which may be empty or overlap.
pub fn RunSet.new(take runs: List<Run>) -> RunSet {
  runs.sort_by_int(run => run.start)

  var joined = List<Run>()
  for run in runs {
    if run.end <= run.start { continue }

    if edit joined.last() is some(last) and run.start <= last.end {
      last.end = max(last.end, run.end)
    } else {
      joined.push(run)
    }
  }

  RunSet { runs: joined }
}

pub fn Run.of(number: Size) -> Run { Run { start: number, end: number + 1 } }

pub fn RunSet.of(numbers: [Size]) -> RunSet { RunSet(numbers.map(number => Run.of(number))) }

pub fn RunSet.below(end: Size) -> RunSet { RunSet([Run { start: 0, end }]) }

pub fn RunSet.is_empty(self) -> Bool { @runs.is_empty() }

pub fn RunSet.size(self) -> Int { @runs.sum(run => run.end - run.start) }

pub fn RunSet.has(self, number: Int) -> Bool {
  at = @runs.partition_point(run => run.end <= number)
  at < @runs.size and @runs[at].start <= number
}

// Returns the numbers below end that aren't in this set.
pub fn RunSet.complement(self, end: Size) -> RunSet {
  var between = List<Run>(), start: Size = 0
  for run in @runs {
    between.push(Run { start, end: min(run.start, end) })
    start = run.end
  }

  between.push(Run { start, end })
  RunSet(between)
}

pub fn RunSet.without(self, other: RunSet) -> RunSet {
  last = @runs.last() else return self
  RunSet(@complement(last.end).runs + other.runs).complement(last.end)
}

pub fn RunSet.numbers(self) -> List<Size> { @first_numbers(@size()) }

pub fn RunSet.first_numbers(self, limit: Int) -> List<Size> {
  var numbers = List<Size>()
  for run in @runs {
    for number in run.start..run.end {
      if numbers.size >= limit { return numbers }
      numbers.push(number)
    }
  }

  numbers
}
