// Asks about large tables in which each key has an exemption of its own, checks the answers, and
// prints how long each query took.

import gaps { Counts, only }
import ../tests/answers { check }
import ../tests/tables { Layout, numbered }

fn timed<T>(what: Str, query: fn() -> T fails gaps.Problem) -> T {
  start = Clock.monotonic()
  found = query()
  taken = Clock.monotonic() - start
  Console.print("  {what}: {taken.ms()} ms")
  check(taken < 10s, "{what} took {taken}")
  found
}

fn grades(layout: Layout) {
  Console.print("grades, {layout}")
  var owed = layout.grades(100_000, 10_000)
  counted = timed("counts", () => owed.counts())
  check(counted == Counts { filled: 499_999, missing: 1, exempt: 999_500_000 }, "counts")
  course = timed("by course", () => owed.counts_by("course"))["c7"]
  check(course == Counts { filled: 49, missing: 1, exempt: 99_950 }, "by course")
  student = timed("by student", () => owed.counts_by("student"))["s7"]
  check(student == Counts { filled: 4, missing: 1, exempt: 9995 }, "by student")

  line = layout.lists.map(list => "{list}: {list[..1]}7").join("; ") + " (1 missing)"
  check(timed("gaps", () => owed.gaps()).map(block => "{block}") == [line], "gaps")
  overview = timed("overview", () => owed.overview(1))
  check("{overview}" == line, "overview")

  filled =
    timed("statuses", () => owed.entries().count(each => owed.status(each.combination) == :filled))
  check(filled == 499_999, "statuses")

  owed.exempt("cancelled", only("course", ["c8"]))
  check(owed.lift_exemptions("not enrolled") == 100_000, "lifting")
  check(owed.counts().exempt == 100_000, "counts after lifting")
}

fn ranges(layout: Layout) {
  Console.print("ranges, {layout}")
  sales = layout.ranges(1000, 10_000)
  counted = timed("counts", () => sales.counts())
  check(counted == Counts { filled: 0, missing: 204_000_000, exempt: 836_000_000 }, "counts")

  blocks = timed("gaps", () => sales.gaps())
  check(blocks.size <= 1000 and blocks.sum(block => block.size) == counted.missing, "gaps")
  overview = timed("overview", () => sales.overview(10))
  check(overview.blocks.map(block => block.size) == List.filled(10, 204_000), "overview")
  check(overview.left_out == 201_960_000, "left out")
}

fn spans(layout: Layout) {
  Console.print("spans, {layout}")
  sales = layout.spans(2000, 10_000)
  counted = timed("counts", () => sales.counts())
  check(counted == Counts { filled: 0, missing: 657_950_436, exempt: 9_742_049_564 }, "counts")
  by_week = timed("by week", () => sales.counts_by("week"))
  check(by_week["w0"].missing == 80 and by_week["w260"].missing == 1_685_472, "by week")
  check(timed("by store", () => sales.counts_by("store"))["s0"].missing == 6704, "by store")

  blocks = timed("gaps", () => sales.gaps())
  check(blocks.size <= 520 and blocks.sum(block => block.size) == counted.missing, "gaps")
  overview = timed("overview", () => sales.overview(3))
  check(overview.blocks.map(block => block.size) == [1_689_546, 1_688_964, 1_688_964], "overview")
  check(overview.left_out == 652_882_962, "left out")
}

fn openings() {
  Console.print("openings")
  reports = Layout { lists: ["store", "week"] }.openings(5000, 520)
  weeks = numbered(520, "w")
  exempt = timed("statuses", () => {
    reports.keys("store")
      .sum(store => weeks.count(week => reports.status([store, week]) == :exempt))
  })

  check(exempt == 1_265_500 and reports.counts().missing == 1_334_500, "statuses")
}

fn main() {
  grades(Layout { lists: ["student", "course"] })
  grades(Layout { lists: ["course", "student"], is_shuffled: true })
  ranges(Layout { lists: ["store", "product", "week"] })
  ranges(Layout { lists: ["week", "product", "store"], is_shuffled: true })
  spans(Layout { lists: ["store", "product", "week"] })
  spans(Layout { lists: ["product", "week", "store"], is_shuffled: true })
  openings()
}
