# Reviews

## 2027-01-09, at 6fc3575
I found no wrong answer, lost value or panic. There's one bug, which is about speed. Times are from `stet build`, on four cores with up to three runs at once.

### What I tried
All of it went through programs that import the package, checked by a model that I wrote separately.
- 20,000 drawn tables of one to four lists, with overlapping exemptions, retired keys, slices and odd names (`to`, `to `, `all x`, `3 more`, the empty key, tabs). I compared each summary and overview with the model: its combinations, its order, the overview's rules and the exact text, with room for 0 to 9 keys. Putting the values in reverse order changed nothing.
- 3,000 tables built from known late stores, late weeks and strays, with new keys and up to two further lists in any order. All kept to the bound on a summary's length.
- A slice of exactly 2^63 - 1 combinations with values and an exemption, then one key more, and then that key retired.
- The times for about 30 shapes of table, from nearly empty to nearly full, with limits from 3 to a billion.

### Bug: minutes for a table whose stores and products each trade for a span of weeks
**Input.** 2,000 stores, 10,000 products and 520 weeks, with no values. Each store and each product has one exemption, for the weeks before it opened and after it closed.
```
fn keys(n: Size) -> List<Text> { List.filled_by(n, i => "{i}") }

weeks = keys(520)
var t = Table<Int>.new(["store", "product", "week"])
t.add_keys("store", keys(2000))
t.add_keys("product", keys(10_000))
t.add_keys("week", weeks)
for list in ["store", "product"] {
  for i, key in t.keys(list) {
    first = i * 37 % 520
    end = min(520, first + 26 + i % 251)
    t.exempt("not trading", only(list, [key]).except("week", weeks[first..end]))
  }
}
```
**The right answer** is 657,950,436 missing, in 520 blocks, within seconds. Asking the package itself about one week at a time, with `only("week", [w])`, gives that count in 1.6 s and 520 blocks in 1.9 s, for all the weeks together.

**What it did.** The answers agree, but take far longer.

| Call | 2,000 × 10,000 | 1,000 × 5,000 |
|-|-|-|
| `counts()` | 39 s | 9 s |
| `counts_by("week")` | 39 s | 9 s |
| `counts_by("store")` | 60 s | 16 s |
| `gaps()` | 123 s | 31 s |
| `overview(3)` | 161 s | 41 s |

With opening weeks alone (`.only("week", weeks[..first])`), 2,000 stores and 20,000 products take 2 s for `counts` and 25 s for `gaps`.

NOTES.md says that README.md's "Speed" has to say truly which tables are slow, and it doesn't warn of this one. Its nearest case says that with 10,000 keys on each list, `gaps` takes 1 to 5 s and `counts` up to 0.2 s. It also says to "prefer one `counts_by` to many calls of `counts`", and here that's 24 times slower.

### For the owner to decide
README.md names these as slow, and a slow query is never refused. They could still hurt a user.
- **Scattered exemptions can take far more memory and time than README.md's "up to 3 GB" and "1 to 5 s".** Take 1,000 stores, 10,000 products and 520 weeks, and 30,000 exemptions that each name one key of each of two lists, drawn at random. `gaps` took 20 s for 510,107 blocks, and `overview(10)` took 148 s and 9 GB. That could end the caller's program on a smaller machine. Should an overview with a small limit be cheaper than this?
- **An overview with a high limit is slow on a nearly empty table,** which every table is at first. With 10,000 values in 1,000 × 1,000, showing everything took 107 s, where `gaps` took 3 ms. With no values, 5,000 stores and 3,650 days, and each store exempt for one span of up to 300 days, a limit of 50 took 9 s and 100 took 22 s, where `gaps` took 53 ms.
