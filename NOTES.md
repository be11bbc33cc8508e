# Notes

## Open questions about the spec
- **Is a combination that has a value and is exempt counted as filled, or as exempt?** As exempt, so that values nobody asked for can't make a table look complete. The value is kept and can be read, and it counts as filled once no exemption covers it.
- **Does an exemption cover keys that are added later?** Yes, unless it names the list's keys with `only`. "The logo needs no translation" still holds for the next language.
- **How few is "a few blocks"?** Finding the fewest is NP-hard, so a summary goes by whichever one list takes the fewest. That can be far from the smallest. If 10 of 1,000 stores and 10 of 520 weeks each lack half their reports, it has about 400 blocks where 20 would do. Mixing blocks by store with blocks by week would find those, at the cost of a slower search. A summary is never cut short: scattered gaps take as many blocks as they need.
- **Should a query that would take very long be refused?** It isn't, and README.md's "Speed" says which tables are slow. Counting exemptions that overlap across many lists has no fast method in general. The alternative is a limit on the work, with a new `Problem`, which would matter if strangers can declare lists and exemptions.

## Rules that must always hold
1. Filled, missing and exempt add up to the whole of any slice. Each combination is counted once, however many exemptions cover it.
2. A gap summary shows me every missing combination, and nothing else.
3. No combination is in two blocks of a summary.
4. Retiring a key loses nothing, and restoring it brings back its values.
5. A key that I add is owed its values at once, apart from those that I've exempted.
6. A call that's refused changes nothing.
7. Counting and summarizing never go through the missing combinations one by one.

## Other rules
- Adding a key that's in use, retiring one that's retired or restoring one that's in use does nothing, and isn't refused.
- Keys and names are compared byte for byte, so "en" and "EN" are different keys.
- A selection may name a retired key. An exemption then applies once the key is restored, and a query counts nothing for it.
- Exemptions outlast the retirement of their keys.
- Several conditions on one list all have to hold. `only` with no keys selects nothing.
- Blocks of one size are in the order of their first combinations, so a summary doesn't depend on the order in which values were put.
- A block is a snapshot. Its `selection()` names its keys, and so doesn't cover later ones.
- A description says "all" or "all but" only if the query selected that whole list.
- A description writes a name or a key as a JSON string if it could be misread: if it's empty, has a space at either end, has `,`, `;`, `"`, `: ` or a character that's unsafe to print, or if its first word is "all" or it ends in " more". A refusal always writes them that way.
