# Notes

## Open questions about the spec
- Does rule 12 cover a caller that claims `never allocates`? It's taken not to. A single insertion allocates nothing, but a list needs memory for undoing it, to keep rule 3.

## Rules that must always hold
1. An item that I stored is never denied, as long as I remove only what I inserted, and no more often than I inserted it.
2. Each insertion stores one more copy of its item, or of each entry of its list, and each removal takes away just one.
3. An insertion that fails leaves my filter exactly as it was, whether it's of one item or of a list.
4. A lookup or a removal examines just two buckets, however full the filter is.
5. With a good hash, the filter is very likely to hold as many distinct items as I asked for, and within that capacity its false positives average no more than the rate I asked for.
6. No setting, item or order of calls crashes my program or hangs it, given the memory for the table.
7. A filter that I save, and load with the same hash function, is the filter I saved, so it never denies an item that I stored.
8. Saved bytes that were cut, added to, or changed in any one byte are always refused.
9. No bytes, however they were made, crash or hang my program, either in loading or in using what was loaded. Whatever sizes they state, loading takes little more memory than their own length.
10. Every later release loads what this one saves, and gives the same answers from it.
11. A list that goes in gives the very filter that inserting its items one at a time would have given.
12. If my program can be released with single insertions, it can be released with lists in their place.
13. A refused list takes time for the items that were tried, and not for those after them, however large the table is.

## Other rules
- An insertion within capacity is very likely to succeed, and isn't promised. The margin shrinks as filters grow: refusals begin about 1.8% past a capacity of a million, and 0.9% past a billion. At that pace there's little or none left near the largest capacity, 2^44.
- The capacity counts distinct items, and repeats may crowd a filter sooner.
- The rate is promised only within capacity.
- Making a table that doesn't fit in memory may stop the program. Loading makes one, and saving makes a copy of one. Inserting a list needs memory for undoing it, which is never more than such a copy.
- A rate above about 3% gets the same 8-bit fingerprints as 3% does, since a large table can't fill with shorter ones.
- Every table has 64 spare slots, so even a capacity of 0 makes a filter that takes some items.
- The capacity isn't a limit: insertions go on past it for as long as they find room. The rate then grows with the size, to at most `rate * size / capacity`, and never averages over 3.2%. A large filter begins to refuse items 1 to 2% past its capacity, and never takes much over 5% more, but the spare slots let a capacity of 10 take up to 80, at 8 times its rate.
- A capacity of 0 gets 8-bit fingerprints whatever rate was asked for, since any item is past that capacity.
- Items with the same fingerprint and buckets share one allowance of 8 copies.
- Trying a failed insertion again fails the same way, until the filter changes.
- A list may have any length, and may take a filter past its capacity. An empty one always succeeds.
- A list is refused at the first item that can't be stored, and none after it is tried. The error and its message give that item's position, counted from 0, and the reason.
- A list that goes in takes about as long as its items would one at a time.
- The same settings, seed and calls always give the same filter.
- Saving leaves a filter unchanged, and gives at most 128 bytes more than the memory that it reports. They're the same on every machine, given the same settings, seed, hash, calls and sample.
- A load is refused with the first of these that applies: not a saved filter, an unknown version, damaged, a different hash.
- Bytes with a right checksum are damaged if their parts disagree. That includes a capacity of 0 with fingerprints of more than 8 bits, which no filter has.
- Bytes that load save to those very bytes again.
