# Notes

## Open questions about the spec
None.

## Rules that must always hold
1. Filled, missing and exempt add up to the whole of any slice. Each combination is counted once, however many exemptions cover it.
2. A gap summary shows me every missing combination, and nothing else.
3. No combination is in two blocks of a summary.
4. Retiring a key loses nothing, and restoring it brings back its values.
5. A key that I add is owed its values at once, apart from those that I've exempted.
6. A call that's refused changes nothing.
7. Counts, summaries and overviews never go through the missing combinations one by one.
8. A few stores and a few weeks that are far behind take no more blocks than there are such stores and weeks, plus one for each stray. README.md says how far behind that is.
9. An overview loses no gap and invents none. Its blocks have only missing combinations, none twice, and their sizes plus the number left out equal the slice's missing count.
10. If an overview has blocks, no row has more gaps left out than the smallest of them has. In a table of two lists, keys with exactly the same gaps left out count together as one row.
11. A description never has more runs and single keys for a list than I gave it room for.
12. A run stands for every key in use from its first to its last, and so never passes over one that isn't meant.
13. No key can pass for a description's own words, whatever kind of space it has.
14. An exemption for each student, store or product doesn't make each status go through them all, nor a query take memory for every combination.

## Other rules
- An exempt combination counts as exempt, even if it has a value. The value is kept and can be read, and it counts as filled once no exemption covers it.
- An exemption covers keys that are added later, unless it names that list's keys with `only`.
- A summary needn't be the smallest, beyond what README.md promises, and `gaps` never cuts it short.
- A slow query isn't refused. README.md's "Speed" has to say truly which tables are slow.
- Adding a key that's in use, retiring one that's retired or restoring one that's in use does nothing, and isn't refused.
- Keys and names are compared byte for byte, so "en" and "EN" are different keys.
- A selection may name a retired key. An exemption then applies once the key is restored, and a query counts nothing for it.
- Exemptions outlast the retirement of their keys.
- Several conditions on one list all have to hold. `only` with no keys selects nothing.
- Blocks of one size are in the order of their first combinations, so a summary doesn't depend on the order in which values were put.
- A summary only mixes blocks that go by different lists if that makes it shorter. Where three or more lists make a difference, it doesn't mix in those of a list that would take both more blocks than another and tens of megabytes. Which block gets a gap where a late store crosses a late week isn't promised, but the same table always gives the same summary.
- A block is a snapshot. Its `selection()` names its keys, and so doesn't cover later ones.
- A description says "all" or "all but" only if the query selected that whole list.
- Where a list's keys don't all fit in a description, three or more that come one after another are written as a run, which takes the room of one key. "and N more" counts keys.
- A key in use that the selection left out ends a run, and a retired key doesn't.
- A description writes a name or a key as a JSON string if it could be misread: if it's empty, has a space at either end, has `,`, `;`, `"`, `: ` or a character that's unsafe to print, if its first word is "all" or any word is "to", or if it ends in " more". Every character that Unicode calls white space counts as a space there. A refusal always writes them that way.
- Where an overview has a choice, a block starts from the largest group of rows that have the same open gaps, or of several, the one whose first combination is earliest. With three lists or more, it passes over the groups along a list that would take both more blocks than another and tens of megabytes, for as long as no single row of theirs could be larger. It then takes all the keys that it can from each list in the declared order. If a later block turns out larger, the overview is chosen again with that block ahead of the smaller ones.
- An overview's limit can't be negative. That's the caller's mistake, which its type rules out, and not a `Problem`.
- An overview's last line names every list, and quotes the names as a description does.
