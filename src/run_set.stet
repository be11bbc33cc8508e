// A set of numbers, kept as runs of consecutive ones, so that "every key but one" takes two runs
// however many keys there are.

// The numbers from start up to, but not including, end.
pub data Run { start: Size, end: Size }

// The runs are in order, and none is empty or touches another. So a set has only one form, and two
// sets with the same numbers are `==`.
pub type RunSet { pub readonly runs: List<Run> }
  claim is_tidy(@runs)

spec fn is_tidy(runs: [Run]) -> Bool {
  (every run in runs { run.start < run.end }) and every j in 0..runs.size {
    every i in 0..j { runs[i].end < runs[j].start }
  }
}

pub spec fn covers(runs: [Run], number: Int) -> Bool {
  any run in runs { run.start <= number < run.end }
}

// What `has` means, for claims.
pub spec fn RunSet.holds(self, number: Int) -> Bool { covers(@runs, number) }

// Takes runs in any order, which may be empty or overlap.
pub fn RunSet.new(take runs: List<Run>) -> RunSet {
  claim every number: Int { result.holds(number) == covers(old runs, number) }

  runs.sort_by_int(run => run.start)

  var joined = List<Run>()
  for at, run in runs {
    invariant every earlier in joined {
      every i in at..runs.size { earlier.start <= runs[i].start }
    }

    invariant every number: Int { covers(joined, number) == covers(runs[..at], number) }

    if run.end <= run.start { continue }

    if edit joined.last() is some(last) and run.start <= last.end {
      last.end = max(last.end, run.end)
    } else {
      joined.push(run)
    }
  }

  RunSet { runs: joined }
}

pub fn Run.of(number: Size) -> Run { Run { start: number, end: number + 1 } }

pub fn RunSet.of(numbers: [Size]) -> RunSet {
  claim every number: Int {
    result.holds(number) == any each in numbers { each == number }
  }

  RunSet(numbers.map(number => Run.of(number)))
}

pub fn RunSet.below(end: Size) -> RunSet {
  claim every number: Int { result.holds(number) == (0 <= number < end) }

  RunSet([Run { start: 0, end }])
}

pub fn RunSet.is_empty(self) -> Bool {
  claim result == every number: Int { not @holds(number) }

  prove if @runs.first() is some(run) { @holds(run.start) }
  @runs.is_empty()
}

pub fn RunSet.size(self) -> Int {
  claim result == length_of(@runs)

  @runs.sum(run => run.end - run.start)
}

pub fn RunSet.has(self, number: Int) -> Bool {
  claim result == @holds(number)

  at = @runs.partition_point(run => run.end <= number)
  at < @runs.size and @runs[at].start <= number
}

// Returns the set's smallest number that's above this one.
pub fn RunSet.first_after(self, number: Size) -> Size? {
  claim if result is some(next) { next > number and @holds(next) }
  claim every other: Int {
    if other > number and @holds(other) { result is some(next) and next <= other }
  }

  run = try @runs.get(@runs.partition_point(each => each.end <= number + 1))
  max(run.start, number + 1)
}

// Returns the shortest run that has all the numbers. The set can't be empty.
pub fn RunSet.span(self) -> Run {
  claim @holds(result.start) and @holds(result.end - 1)
  claim every number: Int {
    if @holds(number) { result.start <= number < result.end }
  }

  Run { start: @runs[0].start, end: @runs[@runs.size - 1].end }
}

pub fn RunSet.has_all_of(self, wanted: Run) -> Bool {
  claim if result {
    every number: Int {
      if wanted.start <= number < wanted.end { @holds(number) }
    }
  }

  at = @runs.partition_point(run => run.end <= wanted.start)
  at < @runs.size and @runs[at].start <= wanted.start and wanted.end <= @runs[at].end
}

pub fn RunSet.includes(self, other: RunSet) -> Bool {
  claim if result {
    every number: Int {
      if other.holds(number) { @holds(number) }
    }
  }

  other.runs.all(run => @has_all_of(run))
}

// Returns the numbers below end that aren't in this set.
pub fn RunSet.complement(self, end: Size) -> RunSet {
  claim every number: Int {
    result.holds(number) == (0 <= number < end and not @holds(number))
  }

  var between = List<Run>(), start: Size = 0
  for at, run in @runs {
    invariant start == if at == 0 { 0 } else { @runs[at - 1].end }
    invariant every number: Int {
      covers(between, number) == (0 <= number < min(start, end) and not @holds(number))
    }

    between.push(Run { start, end: min(run.start, end) })
    start = run.end
  }

  between.push(Run { start, end })
  RunSet(between)
}

pub fn RunSet.without(self, other: RunSet) -> RunSet {
  claim every number: Int {
    result.holds(number) == (@holds(number) and not other.holds(number))
  }

  last = @runs.last() else return self
  RunSet(@complement(last.end).runs + other.runs).complement(last.end)
}

// Skips the other set's runs that are far from any of this one's, so the other can be far larger.
pub fn RunSet.intersection(self, other: RunSet) -> RunSet {
  claim every number: Int {
    result.holds(number) == (@holds(number) and other.holds(number))
  }

  var both = List<Run>(), next = 0
  for at, run in @runs {
    invariant every number: Int {
      covers(both, number) == (covers(@runs[..at], number) and other.holds(number))
    }

    invariant every passed in other.runs[..next] {
      every later in @runs[at..] { passed.end <= later.start }
    }

    // A search only pays if it skips several runs.
    if other.runs.get(next + 4) is some(later) and later.end <= run.start {
      next = other.runs.partition_point(each => each.end <= run.start)
    }

    while other.runs.get(next) is some(each) and each.start < run.end {
      invariant every number: Int {
        covers(both, number)
          == ((covers(@runs[..at], number) and other.holds(number))
            or (run.start <= number < run.end and covers(other.runs[..next], number)))
      }

      both.push(Run { start: max(run.start, each.start), end: min(run.end, each.end) })
      if each.end > run.end { break }
      next += 1
    }
  }

  RunSet(both)
}

// The work follows the set with fewer runs.
pub fn RunSet.overlaps(self, other: RunSet) -> Bool {
  claim result == any number: Int { @holds(number) and other.holds(number) }

  if @runs.size <= other.runs.size {
    @runs.any(run => other.has_any_of(run))
  } else {
    other.runs.any(run => @has_any_of(run))
  }
}

pub fn RunSet.has_any_of(self, wanted: Run) -> Bool {
  claim if wanted.start < wanted.end {
    result == any number in wanted.start..wanted.end { @holds(number) }
  }

  at = @runs.partition_point(run => run.end <= wanted.start)
  prove if at < @runs.size { @holds(max(@runs[at].start, wanted.start)) }
  at < @runs.size and @runs[at].start < wanted.end
}

pub fn RunSet.numbers(self) -> List<Size> {
  claim result.size == length_of(@runs)
  claim every number: Size { result.has(number) == @holds(number) }
  claim is_rising(result)

  var numbers = List<Size>()
  for at, run in @runs {
    for number in run.start..run.end {
      invariant every other: Size {
        numbers.has(other) == (covers(@runs[..at], other) or run.start <= other < number)
      }

      numbers.push(number)
    }
  }

  numbers
}

pub spec fn is_rising(numbers: [Size]) -> Bool {
  every j in 0..numbers.size {
    every i in 0..j { numbers[i] < numbers[j] }
  }
}

pub spec fn length_of(runs: [Run]) -> Int { runs.sum(run => run.end - run.start) }

// A set's size is how many numbers it has.
pub proof fn size_is_count(set: RunSet, end: Int) {
  require end >= 0 and every number: Int {
    if set.holds(number) { number < end }
  }

  claim length_of(set.runs) == range_list(0, end).count(number => set.holds(number))

  prove every run in set.runs { run.end <= end } by { prove set.holds(run.end - 1) }

  length_is_count(set.runs, end)
}

proof fn length_is_count(runs: [Run], end: Int) {
  require end >= 0 and is_tidy(runs) and every run in runs { run.end <= end }
  claim length_of(runs) == range_list(0, end).count(number => covers(runs, number))

  if runs.last() is some(last) {
    earlier = runs[..runs.size - 1]
    length_is_count(earlier, last.start)
    prove range_list(0, end)
      == range_list(0, last.start) + range_list(last.start, last.end) + range_list(last.end, end)
    count_same(
      range_list(0, last.start),
      number => covers(runs, number),
      number => covers(earlier, number),
    )
    prove range_list(last.start, last.end).count(number => covers(runs, number))
      == last.end - last.start
  }
}
