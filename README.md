# gaps
A table that knows its gaps. It expects a value for every required combination of several growing lists of keys, as when every message needs a translation in every language. It counts the missing combinations and describes them as a few blocks, without listing them.

Add it to a Stet project with `stet add PATH-TO-THIS-FOLDER local/gaps`.

```
import local/gaps { Table, only }

fn main() {
  var texts = Table<Text>.new(["message", "language"])
  texts.add_keys("message", ["hello", "bye", "thanks", "logo"])
  texts.add_keys("language", ["en", "fr"])
  texts.exempt("a picture", only("message", ["logo"]))
  texts.put(["hello", "en"], "Hello")
  texts.put(["bye", "en"], "Goodbye")
  texts.put(["hello", "fr"], "Bonjour")
  texts.put(["bye", "fr"], "Au revoir")

  texts.add_keys("language", ["de"])
  Console.print("{texts.counts()}")
  for block in texts.gaps() { Console.print("{block}") }

  texts.retire("language", "fr")
  texts.restore("language", "fr")
  Console.print(texts.get(["hello", "fr"]) else "lost")
}
```
```
4 filled, 5 missing, 3 exempt
message: all but logo; language: de (3 missing)
message: thanks; language: en, fr (2 missing)
Bonjour
```
demo/main.stet is a longer example, about stores and their weekly reports.

## The calls
A *combination* has one key from each list, in the order that the lists were declared. Keys are text, and values can be of any type.

A *selection* names a block of combinations. Start from `everything()`, `only(list, keys)` or `except(list, keys)`, and narrow it with `.only(…)` and `.except(…)`. Keys that are added later are selected too, unless their list has an `only`.

| Call | What it does |
|-|-|
| `Table<V>.new(list_names)` | Makes a table whose lists are empty. `list_names()` reads them back. |
| `add_keys(list, keys)`, `keys(list)` | Adds keys, and returns those in use. |
| `put(combination, value)`, `remove(combination)` | Changes a value, and returns the old one. |
| `get(combination)`, `entries()` | Returns a value or none, or all the values whose keys are in use. |
| `exempt(reason, selection)`, `exemptions()` | Stops expecting values for a block, and lists the exemptions. They may overlap. |
| `lift_exemptions(reason)` | Removes every exemption with that reason. |
| `status(combination)` | Returns `:filled`, `:missing` or `:exempt`. Exempt comes first, even if there's a value. |
| `counts(selection)` | Returns `filled`, `missing` and `exempt`, with `total()`, `required()` and `is_complete()`. |
| `counts_by(list, selection)` | Returns those counts for each key of a list. |
| `gaps(selection)` | Returns the missing combinations as blocks, largest first. |
| `retire(list, key)`, `restore(list, key)` | Takes a key out of all counts and gaps and sets its values aside, or brings it back. |
| `retired_keys(list)`, `set_aside()` | Returns the retired keys, and the values that have one. |

The selection can be left out of `counts`, `counts_by` and `gaps`, to ask about the whole table. A block has `size`, `keys(list)`, `has(combination)`, `describe(max_keys)` and `selection()`, which you can pass to `exempt` or to a query.

A call fails with a `Problem`, and changes nothing, if it names a list or a key that doesn't exist, or if it tries to add, write to or get the status of a retired key. `get` returns none instead. A query fails if its slice has more than 2^63 - 1 combinations.

## Speed
Each query reads all the keys, values and exemptions once, so prefer one `counts_by` to many calls of `counts`. With a million values, `counts` takes 40 to 200 ms and `gaps` about 200 ms. With 10,000 values among 8 × 10^17 combinations, they take 2 ms and 0.4 s. test/scale.stet has these cases.

`gaps` is slower where many keys have values and an exemption names many scattered keys of another list: 10,000 of each take 3 s. With dozens of lists, exemptions that overlap can take time exponential in the number of lists.

## What's proved and what's tested
These are proved for calls that return. The proofs are checked for tables of Int.
- **A gap summary is exact.** Each selected combination whose `status` is `:missing` is in exactly one block, and no other combination is in any.
- **The counts add up, however exemptions overlap.** Filled, missing and exempt add up to the slice's size. The exempt count is what going through the combinations one by one gives, and the filled count is the number of values that no exemption covers. This is proved of the counting, once a slice's keys are numbered. That `counts` hands it each value just once is only tested.
- **Retiring loses nothing.** It hides just the combinations that have that key. No call changes or loses a value that's set aside, and `get` returns it once its keys are all in use again (proved.stet).
- **`put` and `remove` change only their own combination,** and a call that's refused changes nothing.

The rest is only tested, mostly against a model that lists every combination (tests/model.tests):
- that an exemption covers just what it selects, including keys that are added later, until it's lifted
- `counts_by`, `entries`, `set_aside`, and a block's `size`, `keys`, `selection` and description
- that blocks come largest first, that none is empty, and that no two could be joined into one
- that a query answers, without panicking, unless it should be refused. Indexes and arithmetic are checked at run time where they aren't proved.
