# Notes

## Open questions about the spec
- **Is an insertion within capacity sure to succeed?** The spec lets one fail "when the table is crowded", and doesn't say when that is. We size the table so that distinct items almost always fit, and promise no more. The margin shrinks as filters grow: refusals begin about 1.8% past a capacity of a million, and 0.9% past a billion. At that pace there's little or none left near the largest capacity, 2^44.
- **Should repeated items fit within the capacity?** The spec lets an insertion fail when "one item is repeated many times", and we count on items being distinct. If each is inserted twice, refusals begin at about 90% of the capacity. At seven times, a filter for a million can say `:crowded` after 180 insertions. To fit repeats, we'd have to store a count with each fingerprint, or use larger buckets, and either costs memory.
- **Should a filter be saved and loaded?** A storage engine might want that, but the spec doesn't ask for it, so a filter lives only in memory.
- **Should the rate still hold past the capacity?** The spec only promises it within capacity, so we size fingerprints for that, and a small filter can go far over its rate (see below). Sizing them for a full table would cost small filters a few more bits a slot.

## Rules that must always hold
1. An item that I stored is never denied, as long as I remove only what I inserted, and no more often than I inserted it.
2. Each insertion stores one more copy, and each removal takes away just one.
3. An insertion that fails leaves my filter exactly as it was.
4. A lookup or a removal examines just two buckets, however full the filter is.
5. With a good hash, the filter holds as many distinct items as I asked for, and its false positives then average no more than the rate I asked for.
6. No setting, item or order of calls crashes my program or hangs it, given the memory for the table.

## Other rules
- A rate above about 3% gets the same 8-bit fingerprints as 3% does, since a large table can't fill with shorter ones.
- Every table has 64 spare slots, so even a capacity of 0 makes a filter that takes some items.
- The capacity isn't a limit: insertions go on past it for as long as they find room. The rate then grows with the size, to at most `rate * size / capacity`, and never averages over 3.2%. A large filter begins to refuse items 1 to 2% past its capacity, and never takes much over 5% more, but the spare slots let a capacity of 10 take up to 80, at 8 times its rate.
- A capacity of 0 gets 8-bit fingerprints whatever rate was asked for, since any item is past that capacity.
- Items with the same fingerprint and buckets share one allowance of 8 copies.
- Trying a failed insertion again fails the same way, until the filter changes.
- The same settings, seed and calls always give the same filter.
