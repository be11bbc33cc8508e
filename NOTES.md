# Notes

## Open questions about the spec
None.

## Rules that must always hold
1. Filled, missing and exempt add up to the whole of any slice. Each combination is counted once, however many exemptions cover it.
2. A gap summary shows me every missing combination, in exactly one block, and nothing else.
3. Retiring a key loses nothing, and restoring it brings back its values.
4. A key that I add is owed its values at once, apart from those that I've exempted.
5. A call that's refused changes nothing.
6. Counts, summaries and overviews never go through the missing combinations one by one. An exemption for each student, store or product doesn't make them take memory for every combination, or make each status go through all the exemptions.
7. A few stores and a few weeks that are far behind take no more blocks than there are such stores and weeks, plus one for each stray. README.md says how far behind that is.
8. An overview loses no gap and invents none. Its blocks have only missing combinations, none twice, and their sizes plus the number left out equal the slice's missing count.
9. If an overview has blocks, no row has more gaps left out than the smallest of them has. In a table of two lists, keys with exactly the same gaps left out count together as one row.
10. A description never has more runs and single keys for a list than I gave it room for.
11. A description can't mislead me. A run stands for every key in use from its first to its last, and no key can pass for the description's own words, whatever kind of space it has.
12. README.md's "Speed" says truly which tables are slow.

## Other rules
- Keys and names are compared byte for byte, so "en" and "EN" are different keys.
- It isn't an error to add a key that's in use, retire one that's retired or restore one that's in use.
- Several conditions on one list all have to hold. `only` with no keys selects nothing.
- A selection may name a retired key, and a query counts nothing for it. An exemption applies to a restored key, whether it was made before the key was retired or after.
- Blocks of one size in a summary are in the order of their first combinations.
- The same table always gives the same summary, whatever the order in which its values were put. Which block gets a gap where a late store crosses a late week isn't promised.
- Where three or more lists make a difference, a summary doesn't mix in the blocks of a list that would take both more blocks than another and tens of megabytes.
- Where an overview has a choice, a block starts from the largest group of rows that have the same open gaps, or of several, the one whose first combination is earliest. With three lists or more, it passes over the groups along a list that would take both more blocks than another and tens of megabytes, for as long as no single row of theirs could be larger. It then takes all the keys that it can from each list in the declared order. If a later block turns out larger, the overview is chosen again with that block ahead of the smaller ones.
- A name or a key could be misread if it's empty, has a space at either end, has `,`, `;`, `"`, `: ` or a character that's unsafe to print, if its first word is "all" or any word is "to", or if it ends in " more". A description then writes it as a JSON string, and a refusal always does.
- An overview's last line names every list, and quotes the names as a description does.
