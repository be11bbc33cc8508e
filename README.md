# gaps
A table that knows its gaps. It expects a value for every required combination of several growing lists of keys, as when every message needs a translation in every language. It counts the missing combinations and describes them as a few blocks, without listing them.

Add it to a Stet project with `stet add PATH-TO-THIS-FOLDER local/gaps`.

```
import local/gaps { Table, only }

fn main() {
  var texts = Table<Text>.new(["message", "language"])
  texts.add_keys("message", ["hello", "bye", "thanks", "logo"])
  texts.add_keys("language", ["en", "fr"])
  texts.exempt("a picture", only("message", ["logo"]))
  texts.put(["hello", "en"], "Hello")
  texts.put(["bye", "en"], "Goodbye")
  texts.put(["hello", "fr"], "Bonjour")
  texts.put(["bye", "fr"], "Au revoir")

  texts.add_keys("language", ["de"])
  Console.print("{texts.counts()}")
  for block in texts.gaps() { Console.print("{block}") }

  texts.retire("language", "fr")
  texts.restore("language", "fr")
  Console.print(texts.get(["hello", "fr"]) else "lost")
}
```
```
4 filled, 5 missing, 3 exempt
message: all but logo; language: de (3 missing)
message: thanks; language: en, fr (2 missing)
Bonjour
```
demo/main.stet is a longer example, about stores and their weekly reports.

## The calls
A *combination* has one key from each list, in the order that the lists were declared. Keys are text, and values can be of any type.

A *selection* names a block of combinations. Start from `everything()`, `only(list, keys)` or `except(list, keys)`, and narrow it with `.only(…)` and `.except(…)`. Keys that are added later are selected too, unless their list has an `only`.

| Call | What it does |
|-|-|
| `Table<V>.new(list_names)` | Makes a table whose lists are empty. `list_names()` reads them back. |
| `add_keys(list, keys)`, `keys(list)` | Adds keys, and returns those in use. |
| `put(combination, value)`, `remove(combination)` | Changes a value, and returns the old one. |
| `get(combination)`, `entries()` | Returns a value or none, or all the values whose keys are in use. |
| `exempt(reason, selection)`, `exemptions()` | Stops expecting values for a block, and lists the exemptions. They may overlap. |
| `lift_exemptions(reason)` | Removes every exemption with that reason. |
| `status(combination)` | Returns `:filled`, `:missing` or `:exempt`. |
| `counts(selection)` | Returns `filled`, `missing` and `exempt`, with `total()`, `required()` and `is_complete()`. |
| `counts_by(list, selection)` | Returns those counts for each key of a list. |
| `gaps(selection)` | Returns the missing combinations as blocks, largest first. |
| `overview(limit, selection)` | Returns at most `limit` large blocks of missing combinations, and counts the gaps that they leave out. |
| `retire(list, key)`, `restore(list, key)` | Takes a key out of all counts and gaps and sets its values aside, or brings it back. |
| `retired_keys(list)`, `set_aside()` | Returns the retired keys, and the values that have one. |

The selection can be left out of `counts`, `counts_by`, `gaps` and `overview`, to ask about the whole table. A block has `size`, `keys(list)`, `has(combination)`, `describe(max_keys)` and `selection()`, which you can pass to `exempt` or to a query. A block is a snapshot, so its `selection()` doesn't cover keys that are added later.

An exempt combination counts as exempt even if it has a value. The value is kept and can be read, and it counts as filled once no exemption covers it.

A call fails with a `Problem`, and changes nothing, if it names a list or a key that doesn't exist, or if it tries to add, write to or get the status of a retired key. `get` returns none instead. A query fails if its slice has more than 2^63 - 1 combinations.

## How a block is described
A block of a summary or an overview prints as one line. It has room for five keys of each list, or for `max_keys` with `describe(max_keys)`. If the keys all fit, it names each one. If they don't, it uses *runs*. A run is three or more keys that come one after another, in the order that they were added and whatever their spelling. It's as long as it can be, and takes the room of one key. Keys that still don't fit are counted.

| Room | A block of 14 weeks |
|-|-|
| 14 | `week: w0, w1, w2, w4, w5, w7, w9, w10, w11, w12, w14, w15, w16, w20 (14 missing)` |
| 7 | `week: w0 to w2, w4, w5, w7, w9 to w12, w14 to w16, w20 (14 missing)` |
| 5 | `week: w0 to w2, w4, w5, w7, w9 to w12 and 4 more (14 missing)` |
| 0 | `week: 14 keys (14 missing)` |

- **It says "all" or "all but" only if your query selected that whole list.** The keys after "all but" are written like any others, as in `language: all but l0, l21 to l28`.
- **A run stands for every key in use from its first to its last.** So if your selection leaves out w5, you get `w1 to w4, w6 to w9`. If w5 is retired, you get `w1 to w9`.
- **A key or a list's name is quoted if it could be misread,** as when one of its words is `to`: `message: "back to top" to "go to"`. Any of Unicode's white space counts as a space there, such as a no-break space.

## How long a summary is
One summary can have some blocks that go by store and others that go by week. The keys of one list that have more gaps than some cutoff go by that list, and the rest of the gaps go by another. That's only done if it takes fewer blocks than going by any one list, so a summary is never longer than that.

Take any slice of a table with two lists, such as stores and weeks. Suppose that its gaps all lie in S stores and W weeks, apart from X strays, and that each of those stores and weeks has more than S + W + X gaps.
- **Its summary has at most S + W + X blocks.** A gap where such a store crosses such a week is in the block of just one of them.
- **Further lists cost no more blocks if they make no difference,** as when a late store lacks every kind of report for that week. They can be declared in any order.
- **New stores and weeks raise the bound by two,** however many there are, so long as they have no values and nothing of theirs is exempt.

The promise ends there. A summary needn't be the smallest, and may be far from it if the late keys are only a little behind, or if keys of three or more lists are behind. It's never cut short, so scattered gaps take as many blocks as they need.

## An overview
Use `gaps` when you need every gap in few blocks. Prefer an overview when a person has to see whom to chase, since stray gaps can spread a silent store over dozens of a summary's blocks.

Take 400 stores and 104 weeks. No store has reported w103, s7 has been silent since w60, and each store has one stray gap. That summary has 101 blocks, but `Console.print("{reports.overview(2)}")` prints:
```
store: all 400; week: w103 (400 missing)
store: s7; week: w7, w60 to w102 (44 missing)
399 not shown (store: 399 keys; week: 100 keys)
```
The last line is only there if something is left out, and a slice with no gaps gives `nothing missing`. An `Overview` is a snapshot. It has `blocks`, which are like a summary's, the number of gaps `left_out`, and `left_out_key_count(list)`, which is how many of a list's keys have such a gap. The limit is any Int from 0 up. A negative one is ruled out by its type, and isn't a `Problem`.

A gap is *open* for a block if it's in the slice and no earlier block has it. A *row* is the combinations that differ in just one list, such as one store's weeks.
- **A block has only open gaps,** and is never empty.
- **Each block is whole.** No key could be added to it without taking in something that isn't an open gap.
- **Nothing large is passed over.** Each block is at least as large as the open gaps of any one row, and as the gaps that any row has left out. In a table of two lists, keys with exactly the same such gaps count together as one row.
- **No block is larger than the one before it,** and there are fewer than the limit only if nothing is left out.

A block needn't be the largest possible. It may be far from it if three or more lists have tens of thousands of scattered exemptions, as an overview then doesn't look along every list. Showing everything may take more blocks than a summary does. The same table and question always give the same overview, but a higher limit may begin with other, larger blocks.

## Speed
Each query reads all the keys, values and exemptions once, so prefer one `counts_by` to many calls of `counts`. With a million values, `counts` takes 40 to 200 ms and `gaps` about 200 ms. With 10,000 values among 8 × 10^17 combinations, they take 2 ms and 0.3 s. With 150,000 exemptions of one key each, on three lists, each takes 0.1 to 0.2 s. With six late stores, six late weeks and 100,000 new keys of each, `gaps` takes 20 ms. test/scale.stet has these cases.

`status` only tries the exemptions that are filed under its own keys, and those that have no `only` or name a great many keys with it. Half a million calls take 0.1 to 0.2 s among 100,000 exemptions.

It's fine for each student, store or product to have an exemption of its own. The lists can be declared in any order, and the higher times here are for keys that were added out of order. No table here takes over 350 MB, and test/exemptions.stet has them.

| Table | `counts` or `counts_by` | `gaps` | `overview(10)` |
|-|-|-|-|
| 100,000 students, who each take 5 of 10,000 courses | 0.1 to 0.4 s | 0.2 to 1 s | 0.3 to 1.1 s |
| 1,000 stores, which each stock 2,000 of 10,000 products and close for 2 of 104 weeks | 0.05 to 0.4 s | 0.6 s | 0.6 to 0.9 s |
| 2,000 stores and 10,000 products, which each trade for a span of 520 weeks | 0.03 to 0.5 s | 0.8 to 3 s | 0.8 to 3.5 s |

An overview first does about the work of `gaps`, and then goes through a summary along each list once for every block. With a million values and 1% missing at random, it takes 80 ms for 10 blocks, and 0.2 s for all 1,095. With 100,000 new stores and as many new weeks, 3 blocks take 10 ms. test/scale.stet has these too.

Some tables cost far more, and a slow query is never refused. So take care if strangers can declare lists or exemptions.
- **Thousands of keys that each have different gaps, where another long list has scattered exemptions.** The work grows with the product of the two. With 10,000 keys on each list, `gaps` takes 1 to 5 s and up to 3 GB, and `counts` up to 0.2 s. `overview(10)` took 55 s and 1.1 GB on one such table. Values can make the tables above like this. With 200,000 scattered values, the stores' ranges take 6 s and 1.8 GB for `gaps` and 9 s and 3.5 GB for `overview(10)`, and the spans of weeks take 6 s and 0.5 GB for either.
- **Tens of thousands of scattered exemptions on three lists.** Take 1,000 stores, 10,000 products and 520 weeks, and 30,000 exemptions that each name one key of each of two lists. `counts` takes 1 s and `counts_by` up to 2 s. `gaps` takes 8 s and 0.7 GB for 510,000 blocks, and `overview(10)` 11 s and 1.2 GB. Fewer can be worse for an overview, which takes 33 s and 1.5 GB with 3,000 of them.
- **An exemption for each key, and a further list whose keys have different values.** A summary does the work again for each of those keys. If the 100,000 students above have each grade in one of eight terms, `gaps` takes 19 s and `overview(10)` 24 s, in 0.8 GB.
- **A dozen lists or more, with exemptions that each name several.** Each such exemption can double the time. Take lists of 5 keys, and 60 exemptions that each name one key of each of two lists, drawn at random. With 12 lists, `gaps` took 22 to 37 s and `counts` up to 1 s. With 14 lists `gaps` took 1 to 5 minutes, and with 16 it hadn't finished after 6. With 48 lists that are exempted in pairs, `counts` takes 10 to 20 s.
- **Hundreds of lists.** The time for `gaps` grows with the cube of their number, and with the number of blocks. For 300 lists, it's 1 s with 2 blocks and 30 s with 30.

An overview is slow on all of those too. With a limit of 10 it took 1.3 to 6 times as long as `gaps` on tables of 8 to 300 lists. It's also slow on these, where `gaps` isn't.
- **Thousands of keys that each have different gaps, in a table that's nearly empty.** Each block crosses most of the rows. A limit of 10 takes 1 s with 100,000 values scattered over two lists of 100,000, and 5 s if they're on the diagonal. With 10,000 values in four lists of 30,000 it takes 4 to 15 s. These took up to 300 MB. With 20,000 stores, 3,650 days, exempt weekends and 100,000 scattered values, a limit of 10 takes 5 s, and 20 takes 21 s and 0.8 GB.
- **A high limit on a nearly empty table.** Later blocks often turn out larger than earlier ones there, and then the blocks are chosen again, perhaps hundreds of times. With 30,000 values scattered over two lists of 10,000, a limit of 10 takes 0.1 s, 50 takes 7 s and 100 takes 22 s. With 10,000 values in 1,000 × 1,000, a limit of 100 takes 0.2 s, but showing everything takes 2 to 3 minutes. With no values, 5,000 stores and 3,650 days, and each store exempt for a span of up to 300 days, a limit of 50 takes 3 s and 100 takes 8 s.
- **Thousands of blocks.** The time grows with the square of their number. With three lists of 100 keys and 1% missing at random, all 5,000 blocks take 4 s.

## What's proved and what's tested
These are proved for calls that return. The proofs are checked for tables of Int, and the laws about several calls are in proved.stet. To rely on a claim for your own type, put one on your own function, as test/importer.sh does.
- **The counts are exact, however exemptions overlap.** `counts` gives what asking for the `status` of each selected combination would, and filled, missing and exempt add up to the whole. `counts_by` does the same for each selected key that's in use. A slice `is_complete()` just when it has no gaps.
- **A gap summary is exact.** Each selected combination whose `status` is `:missing` is in exactly one block, and no other combination is in any. No block is empty, and the largest comes first.
- **A block says what it has.** Its `keys`, `selection()` and `has` all name the same combinations, and its `size` is their number. A summary's sizes add up to the missing count, and exempting one of its blocks closes its gaps and no others.
- **An overview loses no gap and invents none.** Its blocks have only selected combinations that are `:missing`, and none twice. `left_out` is the number of the other gaps, so it and the sizes add up to the missing count. `left_out_key_count` is the number of a list's keys that have one of those.
- **An overview leaves out no large row.** No single row has more gaps left out than its smallest block has. No block is empty or larger than the one before it. There are no more than the limit, and fewer only if nothing is left out.
- **A description keeps to its room, and a run takes in no other key.** That's proved only of the step that picks the runs and single keys. It picks them in order, and leaves keys over only once the room is used up. It makes runs only if the keys don't all fit, and each has three keys or more. The rest of `describe` is only tested: giving that step the right room and keys, telling it which keys your selection left out, and writing the line.
- **An exemption covers just what it selects,** including keys that are added later, until it's lifted. `exemptions()` returns them as they were given. A combination that isn't exempt is `:filled` just when `get` has a value for it.
- **A new key is owed its values at once,** apart from those that are exempt.
- **Retiring loses nothing.** It hides just the combinations that have that key, and `set_aside` has their values. No call changes or loses a value that's set aside, and `get` returns it once its keys are all in use again.
- **A call changes only what it names.** `add_keys`, `retire` and `restore` leave every other key as it was, `put` and `remove` every other value, and `exempt` and `lift_exemptions` every other exemption. None of them touches what the other calls change, and keys keep their order.
- **A call is refused only for cause,** and then it changes nothing. The causes are those under "The calls", a combination with the wrong number of keys, and a new table with no lists or two of one name.

The rest is only tested, mostly against a model that lists every combination (tests/model/):
- the text of a block's description, when it says "all" or "all but", and that it makes every run that it can, each as long as it can be
- how counts and problems are worded and names are quoted, and which `Problem` a refusal gives
- the order in which one `add_keys` adds its keys
- the order of blocks of one size, of a block's `keys` and of `retired_keys`, and that a summary doesn't depend on the order in which values were put
- that no two blocks of a summary could be joined into one, and that it has no more blocks than there are rows with a gap, whichever list the rows run along
- all that "How long a summary is" promises. tests/length.tests draws tables with late stores and weeks, and the model works out the summaries that go by one list. src/row_search.tests checks that the shortest of those is never given up to save time.
- that an overview's blocks are whole, that each is as large as any row's open gaps at its turn, and all that's said of keys that count together as one row. The model checks these on drawn tables, and on every table of 3 × 4.
- an overview's text, which blocks it chooses, and that it doesn't depend on the order in which values were put
- that `entries` and `set_aside` list no value twice
- that no query goes through the missing combinations one by one. The tests ask about slices of up to 2^63 - 1, and tests/work.tests limits the work for many exemptions, values and conditions.
- that an exemption for each key doesn't make a query take memory for every combination, or a status go through them all. tests/exemptions.tests limits the work, in every order of the lists. Memory was measured by hand.
- that a call returns, and doesn't panic. Indexes and arithmetic are checked at run time where they aren't proved.
