type Small = Int where 0 <= it <= 12

fn set_of(pairs: [(Small, Small)]) -> RunSet {
  RunSet(pairs.map(((start, end)) => Run { start, end }))
}

fn numbers_where(is_member: fn(Int) -> Bool) -> List<Size> {
  List.filled_by(14, number => Size(number)).filter(number => is_member(number))
}

test "runs that touch or overlap are joined" {
  expect set_of([(5, 7), (0, 2), (9, 9), (2, 3), (4, 8)]).runs
    == [Run { start: 0, end: 3 }, Run { start: 4, end: 8 }]
}

test "a set has the numbers of its runs, in one form" (pairs: List<(Small, Small)>) {
  set = set_of(pairs)
  expected = numbers_where(number => pairs.any(((start, end)) => start <= number < end))
  expect set.numbers() == expected and set.size() == expected.size
  expect numbers_where(number => set.has(number)) == expected
  expect set == RunSet.of(expected)
}

test "a set finds its next number" (pairs: List<(Small, Small)>, after: Small) {
  set = set_of(pairs)
  expect set.first_after(after) == numbers_where(n => n > after and set.has(n)).first()
}

test "a complement has the other numbers" (pairs: List<(Small, Small)>, end: Small) {
  set = set_of(pairs)
  expect set.complement(end).numbers() == numbers_where(n => n < end and not set.has(n))
}

test "one set can be taken from another" (kept: List<(Small, Small)>, taken: List<(Small, Small)>) {
  (a, b) = (set_of(kept), set_of(taken))
  expect a.without(b).numbers() == numbers_where(n => a.has(n) and not b.has(n))
}

test "an intersection has the numbers of both sets" (
  first: List<(Small, Small)>,
  second: List<(Small, Small)>,
) {
  (a, b) = (set_of(first), set_of(second))
  expect a.intersection(b).numbers() == numbers_where(n => a.has(n) and b.has(n))
}

test "two sets overlap if they share a number" (
  first: List<(Small, Small)>,
  second: List<(Small, Small)>,
) {
  (a, b) = (set_of(first), set_of(second))
  expect a.overlaps(b) == a.numbers().any(n => b.has(n))
}

test "an intersection skips no run that it needs, however many it passes" {
  evens = RunSet.of(List.filled_by(20, at => Size(2 * at)))
  some_numbers: List<Size> = [each(0..12), each(12..40), 39]
  expect RunSet.of(some_numbers).intersection(evens)
    == RunSet.of(some_numbers.filter(n => n % 2 == 0))
}

test "a set says how much of a run it has" (
  pairs: List<(Small, Small)>,
  start: Small,
  more: Small,
) {
  (set, wanted) = (set_of(pairs), Run { start, end: start + more + 1 })
  expect set.has_all_of(wanted) == RunSet([wanted]).numbers().all(n => set.has(n))
  expect set.has_any_of(wanted) == RunSet([wanted]).numbers().any(n => set.has(n))
  if not set.is_empty() {
    expect set.span().start == set.numbers().first() and set.span().end - 1 == set.numbers().last()
  }
}
