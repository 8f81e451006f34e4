# Notes

## Rules that must always hold
1. An item that I stored is never denied, as long as I remove only what I inserted, and no more often than I inserted it.
2. Each insertion stores one more copy of its item, and each removal takes away just one. A list that goes in gives the very filter that inserting its items one at a time would have given.
3. An insertion that fails leaves my filter exactly as it was, whether it's of one item or of a list.
4. A lookup or a removal examines just two buckets, however full the filter is.
5. A refused list takes time for the items that were tried, and not for those after them, however large the table is.
6. With a good hash, the filter is very likely to hold as many distinct items as I asked for, and within that capacity its false positives average no more than the rate I asked for.
7. No setting, item, order of calls or loaded bytes, however they were made, crash or hang my program, given the memory for the table. Whatever sizes the bytes state, loading takes little more memory than their own length.
8. A filter that I save, and load with the same hash function, is the filter I saved, in this release and every later one. So it gives the same answers, and never denies an item that it held when I saved it.
9. Saved bytes that were cut, added to, or changed in any one byte are always refused.
10. If my program can be released with single insertions, it can be released with lists in their place. That doesn't cover a caller that claims never to allocate, since a list needs memory to keep rule 3.

## Other rules
- The capacity isn't a limit: single insertions and lists go on past it for as long as they find room. Refusals begin about 1.8% past a capacity of a million, and 0.9% past a billion, so little or no margin is left near the largest capacity, 2^44. A large filter never takes much over 5% more than its capacity. The spare slots let a capacity of 10 take up to 80 items, and even a capacity of 0 take some.
- Past the capacity, the rate is at most `rate * size / capacity`, and never averages over 3.2%.
- A rate above about 3% gets the same 8-bit fingerprints as 3% does, since a large table can't fill with shorter ones. So does a capacity of 0, whatever rate was asked for, since any item is past that capacity.
- The same settings, seed, hash and calls always give the same filter, and with the same sample it saves to the same bytes on every machine.
