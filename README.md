# gaps
This package is a table that knows its gaps. Use it when you expect a value for every combination of several growing lists of keys, as when every message needs a translation in every language, or every store owes a report for every week. It counts the missing combinations and describes them as a few blocks, without listing them.

Add it to a Stet project with `stet add PATH-TO-THIS-FOLDER local/gaps`. Then declare your lists, add their keys, exempt what you don't expect, and put values in as they come. Ask for `counts` or `gaps` at any time.

```
import local/gaps { Table, only }

fn main() {
  var texts = Table<Text>.new(["message", "language"])
  texts.add_keys("message", ["hello", "bye", "thanks", "logo"])
  texts.add_keys("language", ["en", "fr"])
  texts.exempt("a picture", only("message", ["logo"]))
  texts.put(["hello", "en"], "Hello")
  texts.put(["bye", "en"], "Goodbye")
  texts.put(["hello", "fr"], "Bonjour")
  texts.put(["bye", "fr"], "Au revoir")

  texts.add_keys("language", ["de"])
  Console.print("{texts.counts()}")
  for block in texts.gaps() { Console.print("{block}") }

  texts.retire("language", "fr")
  texts.restore("language", "fr")
  Console.print(texts.get(["hello", "fr"]) else "lost")
}
```
That prints:
```
4 filled, 5 missing, 3 exempt
message: all but logo; language: de (3 missing)
message: thanks; language: en, fr (2 missing)
Bonjour
```
demo/main.stet is a longer example, about stores and their weekly reports.

## The calls
A *combination* has one key from each list, in the order that the lists were declared. Keys are text, and values can be of any type.

A *selection* names a block of combinations. Start from `everything()`, `only(list, keys)` or `except(list, keys)`, and narrow it with `.only(…)` and `.except(…)`. Keys that are added later are selected too, unless their list has an `only`.

| Call | What it does |
|-|-|
| `Table<V>.new(list_names)` | Makes a table whose lists are empty. `list_names()` reads them back. |
| `add_keys(list, keys)`, `keys(list)` | Adds keys, and returns those in use. |
| `put(combination, value)`, `remove(combination)` | Changes a value, and returns the old one. |
| `get(combination)`, `entries()` | Returns a value or none, or all the values whose keys are in use. |
| `exempt(reason, selection)`, `exemptions()` | Stops expecting values for a block, and lists the exemptions. They may overlap. |
| `lift_exemptions(reason)` | Removes every exemption with that reason. |
| `status(combination)` | Returns `:filled`, `:missing` or `:exempt`. |
| `counts(selection)` | Returns `filled`, `missing` and `exempt`, with `total()`, `required()` and `is_complete()`. |
| `counts_by(list, selection)` | Returns those counts for each key of a list. |
| `gaps(selection)` | Returns the missing combinations as blocks, largest first. |
| `overview(limit, selection)` | Returns at most `limit` large blocks of missing combinations, and counts the gaps that they leave out. |
| `retire(list, key)`, `restore(list, key)` | Takes a key out of all counts and gaps and sets its values aside, or brings it back. |
| `retired_keys(list)`, `set_aside()` | Returns the retired keys, and the values that have one. |

The selection can be left out of `counts`, `counts_by`, `gaps` and `overview`, to ask about the whole table. Those four calls are the *queries*, and the selected combinations whose keys are in use are a query's *slice*. What `gaps` returns is a *summary*. A block has `size`, `keys(list)`, `has(combination)`, `describe(max_keys)` and `selection()`, which you can pass to `exempt` or to a query. A block is a snapshot, so its `selection()` doesn't cover keys that are added later.

An exempt combination counts as exempt even if it has a value. The value is kept and can be read, and it counts as filled once no exemption covers it.

A call fails with a `Problem`, and changes nothing, if it names a list or a key that doesn't exist, or if it tries to add, write to or get the status of a retired key. `get` returns none instead. A query fails if its slice has more than 2^63 - 1 combinations.

## How a block is described
A block of a summary or an overview prints as one line. It has room for five keys of each list, or for `max_keys` with `describe(max_keys)`. If the keys all fit, it names each one. If they don't, it uses *runs*. A run is three or more keys that come one after another, in the order that they were added and whatever their spelling. It's as long as it can be, and takes the room of one key. Keys that still don't fit are counted.

| Room | A block of 14 weeks |
|-|-|
| 14 | `week: w0, w1, w2, w4, w5, w7, w9, w10, w11, w12, w14, w15, w16, w20 (14 missing)` |
| 7 | `week: w0 to w2, w4, w5, w7, w9 to w12, w14 to w16, w20 (14 missing)` |
| 5 | `week: w0 to w2, w4, w5, w7, w9 to w12 and 4 more (14 missing)` |
| 0 | `week: 14 keys (14 missing)` |

- **It says "all" or "all but" only if your query selected that whole list.** The keys after "all but" are written like any others, as in `language: all but l0, l21 to l28`.
- **A run stands for every key in use from its first to its last.** So if your selection leaves out w5, you get `w1 to w4, w6 to w9`. If w5 is retired, you get `w1 to w9`.
- **A key or a list's name is quoted if it could be misread,** as when one of its words is `to`: `message: "back to top" to "go to"`. Any of Unicode's white space counts as a space there, such as a no-break space.

## How long a summary is
One summary can have some blocks that go by store and others that go by week. The keys of one list that have more gaps than some cutoff go by that list, and the rest of the gaps go by another. That's only done if it takes fewer blocks than going by any one list, so a summary is never longer than that.

Take any slice of a table with two lists, such as stores and weeks. Suppose that its gaps all lie in S stores and W weeks, apart from X strays, and that each of those stores and weeks has more than S + W + X gaps.
- **Its summary has at most S + W + X blocks.** A gap where such a store crosses such a week is in the block of just one of them.
- **Further lists cost no more blocks if they make no difference,** as when a late store lacks every kind of report for that week. They can be declared in any order.
- **New stores and weeks raise the bound by two,** however many there are, so long as they have no values and nothing of theirs is exempt.

The promise ends there. A summary needn't be the smallest, and may be far from it if the late keys are only a little behind, or if keys of three or more lists are behind. It's never cut short, so scattered gaps take as many blocks as they need.

## An overview
Use `gaps` when you need every gap in few blocks. Prefer an overview when a person has to see whom to chase, since stray gaps can spread a silent store over dozens of a summary's blocks.

Take 400 stores and 104 weeks. No store has reported w103, s7 has been silent since w60, and each store has one stray gap. That summary has 101 blocks, but `Console.print("{reports.overview(2)}")` prints:
```
store: all 400; week: w103 (400 missing)
store: s7; week: w7, w60 to w102 (44 missing)
399 not shown (store: 399 keys; week: 100 keys)
```
The last line is only there if something is left out, and a slice with no gaps gives `nothing missing`. An `Overview` is a snapshot. It has `blocks`, which are like a summary's, the number of gaps `left_out`, and `left_out_key_count(list)`, which is how many of a list's keys have such a gap. The limit is any Int from 0 up. A negative one is ruled out by its type, and isn't a `Problem`.

A gap is *open* for a block if it's in the slice and no earlier block has it. A *row* is the combinations that differ in just one list, such as one store's weeks.
- **A block has only open gaps,** and is never empty.
- **Each block is whole.** No key could be added to it without taking in something that isn't an open gap.
- **Nothing large is passed over.** Each block is at least as large as the open gaps of any one row, and as the gaps that any row has left out. In a table of two lists, keys with exactly the same such gaps count together as one row.
- **No block is larger than the one before it,** and there are fewer than the limit only if nothing is left out.

A block needn't be the largest possible. "Speed" says when it may be far from it. Showing everything may take more blocks than a summary does. The same table and question always give the same overview, but a higher limit may begin with other, larger blocks.

## Speed
**A query about an ordinary table takes a fraction of a second.** Such a table has a few lists and most of its values, and its exemptions cover whole keys or large blocks. With a million values, `counts`, `gaps` and an overview of ten blocks each take 0.2 s or less. New keys cost little, even if they make billions of gaps: 100,000 new stores and as many new weeks add about 20 ms. Each query reads the whole table once, so prefer one `counts_by` to many calls of `counts`.

It's also fine for each student, store or product to have an exemption of its own, with the lists in any order. A query about 100,000 students who each take 5 of 10,000 courses takes about a second at most. If 2,000 stores and 10,000 products each trade for their own span of weeks, it takes up to about 4 s. Neither needs more than 350 MB.

`status` takes under a microsecond, even among 100,000 exemptions. It only tries the exemptions that name its own keys with `only`, and those that have no `only` or name a great many keys with it.

**A table can be slow if its exemptions are scattered or it has many lists, and an overview can be slow if the table is nearly empty.** A slow query is never refused, so take care if strangers can declare lists or exemptions. The figures below are examples, and not limits.

### Tables that are slow
An overview first does about the work of `gaps`, so it's slow on all of these too, and can take several times as long.

| If your table has | What to expect |
|-|-|
| Thousands of keys that each have different gaps, and scattered exemptions on another long list | The work grows with the product of the two. With 10,000 keys on each list, `gaps` takes up to 5 s and 3 GB, and `overview(10)` has taken 55 s. |
| An exemption for each key of a table with three lists, and many scattered values | With 200,000 such values, `gaps` takes 6 s and up to 1.8 GB, and `overview(10)` up to 9 s and 3.5 GB. |
| An exemption for each key, and a further list whose keys have different values | The work is done again for each of those keys. If the students above have each grade in one of eight terms, `gaps` takes 19 s and 0.8 GB. |
| Thousands of scattered exemptions on three lists | With 30,000 that each name a key of two lists, `counts` takes 1 s, `gaps` 8 s, and `overview(10)` 11 s and 1.2 GB. Fewer can be worse for an overview, which takes 33 s and 1.5 GB with 3,000. |
| A dozen lists or more, and exemptions that each name several | Each such exemption can double the time. With lists of 5 keys and 60 such exemptions, `gaps` takes half a minute for 12 lists and minutes for 14, and hadn't finished after six minutes for 16. Even `counts` takes 10 to 20 s for 48 lists that are exempted in pairs. |
| Hundreds of lists | The time for `gaps` grows with the cube of their number, and with the number of blocks. With 300 lists, it takes 30 s for 30 blocks. |

With tens of thousands of scattered exemptions on three lists or more, **an overview's blocks may also be small,** far smaller than the largest possible. It doesn't look along every list there, to save time and memory.

### Overviews that are slow
An overview goes through the remaining gaps once for every block. So it's slow in these cases, even though `gaps` isn't.

| If you ask for | What to expect |
|-|-|
| An overview of a nearly empty table, in which thousands of keys each have different gaps | Each block crosses most of the rows. With 10,000 to 100,000 scattered values, a limit of 10 takes 1 to 15 s. A limit of 20 has taken 21 s and 0.8 GB. |
| A high limit, on a nearly empty table | Later blocks often turn out larger than earlier ones, and then all are chosen again, perhaps hundreds of times. A limit of 100 can take 20 s, and showing everything can take minutes. A table with no values can be slow too, if thousands of keys are each exempt for their own span of days. |
| Thousands of blocks | The time grows with the square of their number, and 5,000 blocks take 4 s. |

To time ordinary tables and some of the slow ones on your own machine, build and run test/scale.stet and test/exemptions.stet.

## What's proved and what's tested
These are proved for calls that return. The proofs are checked for tables of Int, and the laws about several calls are in proved.stet. To rely on a claim for your own type, put one on your own function, as test/importer.sh does.
- **The counts are exact, however exemptions overlap.** `counts` gives what asking for the `status` of each selected combination would, and filled, missing and exempt add up to the whole. `counts_by` does the same for each selected key that's in use. A slice `is_complete()` just when it has no gaps.
- **A gap summary is exact.** Each selected combination whose `status` is `:missing` is in exactly one block, and no other combination is in any. No block is empty, and the largest comes first.
- **A block says what it has.** Its `keys`, `selection()` and `has` all name the same combinations, and its `size` is their number. A summary's sizes add up to the missing count, and exempting one of its blocks closes its gaps and no others.
- **An overview loses no gap and invents none.** Its blocks have only selected combinations that are `:missing`, and none twice. `left_out` is the number of the other gaps, so it and the sizes add up to the missing count. `left_out_key_count` is the number of a list's keys that have one of those.
- **An overview leaves out no large row.** No single row has more gaps left out than its smallest block has. No block is empty or larger than the one before it. There are no more than the limit, and fewer only if nothing is left out.
- **A description keeps to its room, and a run takes in no other key.** That's proved only of the step that picks the runs and single keys. It picks them in order, and leaves keys over only once the room is used up. It makes runs only if the keys don't all fit, and each has three keys or more. The rest of `describe` is only tested: giving that step the right room and keys, telling it which keys your selection left out, and writing the line.
- **An exemption covers just what it selects,** including keys that are added later, until it's lifted. `exemptions()` returns them as they were given. A combination that isn't exempt is `:filled` just when `get` has a value for it.
- **A new key is owed its values at once,** apart from those that are exempt.
- **Retiring loses nothing.** It hides just the combinations that have that key, and `set_aside` has their values. No call changes or loses a value that's set aside, and `get` returns it once its keys are all in use again.
- **A call changes only what it names.** `add_keys`, `retire` and `restore` leave every other key as it was, `put` and `remove` every other value, and `exempt` and `lift_exemptions` every other exemption. None of them touches what the other calls change, and keys keep their order.
- **A call is refused only for cause,** and then it changes nothing. The causes are those under "The calls", a combination with the wrong number of keys, and a new table with no lists or two of one name.

The rest is only tested, mostly against the model in tests/model/, which lists every combination and shares no code with the package.
- **The wording is only tested.** That covers the text of descriptions, overviews, counts and problems, the quoting of names, and which `Problem` a refusal gives. It includes when a description says "all" or "all but", and that it makes every run that it can, each as long as it can be.
- **Some orders are only tested.** They are the order in which one `add_keys` adds its keys, and the order of blocks of one size, of a block's `keys` and of `retired_keys`. Tests also check that summaries and overviews don't depend on the order in which values were put, and that `entries` and `set_aside` list no value twice.
- **A summary's length is only tested.** That covers all that "How long a summary is" promises. Tests also check that no two blocks could be joined into one, and that there are no more blocks than rows with a gap, whichever list the rows run along.
- **An overview's choice of blocks is only tested.** That includes that they're whole, that each is as large as any row's open gaps at its turn, and all that's said of keys that count together as one row.
- **Speed is only tested, and memory was measured by hand.** To show that no query goes through the missing combinations one by one, the tests ask about slices of up to 2^63 - 1. They also limit the work of queries and of `status` for many exemptions, values and conditions, in every order of the lists.
- **That a call returns, and doesn't panic, is only tested.** Indexes and arithmetic are checked at run time where they aren't proved.
