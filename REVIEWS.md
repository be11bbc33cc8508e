# Reviews

## 2027-01-09, at 6fc3575
I found no wrong answer, lost value or panic. There's one bug, which is about speed. Times are from `stet build`, on four cores with up to three runs at once.

### What I tried
All of it went through programs that import the package, checked by a model that I wrote separately.
- 20,000 drawn tables of one to four lists, with overlapping exemptions, retired keys, slices and odd names (`to`, `to `, `all x`, `3 more`, the empty key, tabs). I compared each summary and overview with the model: its combinations, its order, the overview's rules and the exact text, with room for 0 to 9 keys. Putting the values in reverse order changed nothing.
- 3,000 tables built from known late stores, late weeks and strays, with new keys and up to two further lists in any order. All kept to the bound on a summary's length.
- A slice of exactly 2^63 - 1 combinations with values and an exemption, then one key more, and then that key retired.
- The times for about 30 shapes of table, from nearly empty to nearly full, with limits from 3 to a billion.

### Bug: minutes for a table whose stores and products each trade for a span of weeks
**Input.** 2,000 stores, 10,000 products and 520 weeks, with no values. Each store and each product has one exemption, for the weeks before it opened and after it closed.
```
fn keys(n: Size) -> List<Text> { List.filled_by(n, i => "{i}") }

weeks = keys(520)
var t = Table<Int>.new(["store", "product", "week"])
t.add_keys("store", keys(2000))
t.add_keys("product", keys(10_000))
t.add_keys("week", weeks)
for list in ["store", "product"] {
  for i, key in t.keys(list) {
    first = i * 37 % 520
    end = min(520, first + 26 + i % 251)
    t.exempt("not trading", only(list, [key]).except("week", weeks[first..end]))
  }
}
```
**The right answer** is 657,950,436 missing, in 520 blocks, within seconds. Asking the package itself about one week at a time, with `only("week", [w])`, gives that count in 1.6 s and 520 blocks in 1.9 s, for all the weeks together.

**What it did.** The answers agree, but take far longer.

| Call | 2,000 × 10,000 | 1,000 × 5,000 |
|-|-|-|
| `counts()` | 39 s | 9 s |
| `counts_by("week")` | 39 s | 9 s |
| `counts_by("store")` | 60 s | 16 s |
| `gaps()` | 123 s | 31 s |
| `overview(3)` | 161 s | 41 s |

With opening weeks alone (`.only("week", weeks[..first])`), 2,000 stores and 20,000 products take 2 s for `counts` and 25 s for `gaps`.

NOTES.md says that README.md's "Speed" has to say truly which tables are slow, and it doesn't warn of this one. Its nearest case says that with 10,000 keys on each list, `gaps` takes 1 to 5 s and `counts` up to 0.2 s. It also says to "prefer one `counts_by` to many calls of `counts`", and here that's 24 times slower.

### For the owner to decide
README.md names these as slow, and a slow query is never refused. They could still hurt a user.
- **Scattered exemptions can take far more memory and time than README.md's "up to 3 GB" and "1 to 5 s".** Take 1,000 stores, 10,000 products and 520 weeks, and 30,000 exemptions that each name one key of each of two lists, drawn at random. `gaps` took 20 s for 510,107 blocks, and `overview(10)` took 148 s and 9 GB. That could end the caller's program on a smaller machine. Should an overview with a small limit be cheaper than this?
- **An overview with a high limit is slow on a nearly empty table,** which every table is at first. With 10,000 values in 1,000 × 1,000, showing everything took 107 s, where `gaps` took 3 ms. With no values, 5,000 stores and 3,650 days, and each store exempt for one span of up to 300 days, a limit of 50 took 9 s and 100 took 22 s, where `gaps` took 53 ms.

## 2027-01-09, second review, at c91aac6
I found no wrong answer, lost value or panic. There are two more bugs, one about memory and one about speed. The code hasn't changed since the review above, so its bug is still open. Times are from `stet build`, on four cores, and memory is the most that the process had resident.

### What I tried
I looked where that review didn't, through programs that import the package.
- 1,500 drawn histories of puts, removals, new keys, retiring, restoring, exempting and lifting, on tables from two lists of 70 keys to six lists of 4. At 9,011 points along the way, I checked the counts, the summary and an overview against a model of my own, with limits up to 2^63 - 1. A fresh table with the same gaps, made of values alone, always gave the same blocks.
- 10,000 tables at the edge of the bound on a summary's length, whose late keys have barely enough gaps. They had retired and unselected keys and up to four further lists, and then new keys. All kept to the bound.
- Values that are `none`, NaN, `()`, lists, of a unique type, or tables themselves. Also a changed copy of a table, a block kept past a change, four tasks reading one table, and keys with control and invisible characters.
- README.md's example, which prints what it says, and releases, in a project of its own.
- Time and memory for about 25 shapes of table, among them exemptions made with `except`, exempting every block of a summary, and many calls of `status` and `lift_exemptions`.

### Bug: gigabytes to count a table where each student takes five courses
**Input.** Two lists. Each student has one exemption, for the courses that they don't take, and every grade but one is in.
```
fn keys(n: Size) -> List<Text> { List.filled_by(n, i => "{i}") }

students: Size = 40_000
courses: Size = 4000
var t = Table<Int>.new(["student", "course"])
t.add_keys("student", keys(students))
t.add_keys("course", keys(courses))
for i, student in keys(students) {
  taken = List.filled_by(5, j => "{(i + j * (1 + i / courses)) % courses}")
  t.exempt("not enrolled", only("student", [student]).except("course", taken))
  for course in taken { t.put([student, course], 1) }
}

t.remove(["7", "7"])
```
**The right answer** is 199,999 filled, 1 missing and 159,800,000 exempt, with the one block `student: 7; course: 7 (1 missing)`, in about the memory that the table takes. The package can do that: adding up `counts_by("student")` gives those counts, and `gaps` for 1,000 students at a time gives that block.

**What it did.** The answers that came were right, but took 25 to 30 bytes for every combination in the table, as if it had listed them all. That can end the caller's program.

| Call | 40,000 × 4,000 | 60,000 × 5,000 | 100,000 × 10,000 |
|-|-|-|-|
| `counts()`, `counts_by("course")`, `gaps()` or `overview(1)` | 4.7 GB, 2 to 4 s | 7.5 GB, 4 to 9 s | I stopped each at 16 GB, with no answer |
| `counts_by("student")` | 0.09 GB, 49 ms | 0.14 GB, 72 ms | 0.23 GB, 154 ms |
| `gaps` for 1,000 students at a time, in all | 0.05 GB, 0.1 s | 0.08 GB, 0.3 s | 0.13 GB, 0.7 s |

With 10,000 of each, `counts()` takes 8 ms and 0.02 GB. If the lists are declared as `["course", "student"]`, it takes 1.5 to 3 s and 2.9 GB.

NOTES.md says that README.md's "Speed" has to say truly which tables are slow, and it doesn't warn of this one. Its nearest case needs "thousands of keys that each have different gaps", and gives `counts` "up to 0.2 s". This table has one gap.

### Bug: minutes to get the `status` of each value, where there are many exemptions
**Input.** That table with 100,000 students and 10,000 courses. Call `t.status(entry.combination)` for each of its 499,999 `entries()`, as an export that skips exempt values would.

**The right answer** is `:filled` for each, within seconds. With the exemptions lifted, as many calls take 81 ms. With them in place, `counts_by("student")` tells filled from exempt for all those values in 154 ms.

**What it did.** The answers were right, but took 217 s, or 22 s at 40,000 × 4,000. Likewise, with 5,000 stores that are each exempt before they opened, the status of each store in each of 520 weeks took 25 s. "Speed" says that each query reads all the exemptions, but it doesn't mention `status`, and README.md otherwise uses "query" for a call about a slice.

### For the owner to decide
These are of kinds that README.md names as slow, but they cost far more than its figures.
- **Stores that each stock their own range of products.** Take 1,000 stores, 10,000 products and 104 weeks, with no values. Each store is exempt from all but 2,000 products, and for two weeks, both drawn at random. `gaps` took 38 s and 6 GB for 1,000 blocks, and `overview(10)` took 103 s and 11 GB. Asking `gaps` about one store at a time gave 1,000 blocks in under a second in all. README.md says "1 to 5 s and up to 3 GB". Should so ordinary a table be this costly?
- **An overview can be slow with a limit of only 20.** Take 20,000 stores and 3,650 days, with one exemption for the weekends and 100,000 values drawn at random. `gaps` took 0.4 s, `overview(10)` 5 s and `overview(20)` 19 s.
