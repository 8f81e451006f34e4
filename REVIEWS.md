# Reviews

## 2027-01-06, at 096f42a
I found no wrong answer, lost item or panic. I found two bugs, and each stops a program that calls `insert_all` from being released.

### What I tried
All of it was from separate programs that add the package with `stet add`.
- 450,000 lists against single insertions, with rates from 3% to 3e-15, repeats, removals and reloads. Their lengths were on both sides of the change from trails to a copy of the table. 196,000 were refused, and the bytes and positions always agreed.
- 200,000 forged filters with right checksums. Those that loaded could be used, and saved to the same bytes.
- A 4.9 GB table, saved to a file, loaded and given a list that was refused. Its checksum agrees with zlib's.
- README's three examples, integer keys at 136 strides, and an overfilled filter in JavaScript and Wasm.
- `stet release` with ten types of item, several hashes and the `must` lines on panics and termination.

### Bugs
To see either, run `stet new DIR tool`, empty its src/ and test/, add the package as `local/cuckoo`, and save this as src/main.stet.

```stet
import local/cuckoo { Filter }

fn h(n: Int) -> u64 { u64(n) }

fn main() {
  var f = Filter<Int>.new(h, capacity: 1000, false_positive_rate: 0.01, seed: 7)
  f.insert_all([1, 2])
  Console.print("{f.size()}")
}
```

**1. With some ordinary hash functions, a program that calls `insert_all` can't be released.**
- Input: `stet release` of the program above, whose integers are their own hashes, as in the ticket's cases. A `data Key { shard: u64, row: u64 }` that's hashed as `k.shard * 1_000_003 + k.row` fails in the same way.
- Right answer: a release that prints 2. SPEC.md lets the user bring the hash, and the ticket says that lists work "on any filter, new or loaded, and for any type of item". Both programs are released if they call `insert` instead.
- What it did: after about a minute, `release: FAILED: the claim at deps/local.cuckoo/fingerprints.stet:181 isn't proved`, with "its proof doesn't get past `Filter.with_item`, and Stet can't say why". Nothing points to the user's hash. Running it again, `--no-tests` and `stet prove deps` don't help. `stet build` works, so the user only finds out when shipping. The release passes with `u64.wrap(n)`, xxh or siphash.

**2. A program that says `must not panic` can't be released once it calls `insert_all`.**
- Input: `stet release` of the program above, with `must not panic` as its first line and `u64.wrap(n)` as its hash. Strings hashed by `xxh.xxh64` fail too.
- Right answer: a release. The package says `must not panic` itself, and README.md calls it proved that no call panics. Such a program is released if it calls `new`, `insert`, `may_contain`, `remove`, `save` and `load`, as it was before lists were added.
- What it did: "`insert_all` may panic … It reaches an unproved guard at deps/local.cuckoo/fingerprints.stet:118, and 4 other places that may panic", and the release failed. Adding that one call also gets the program's calls of `insert`, `remove` and `may_contain` rejected. I saw no panic at run time.

### For the owner to decide
These are within what README.md or NOTES.md allows, but could hurt a user.
- **Skipping the refused items of a long list can take minutes.** In a filter for ten million, I inserted 0 to 9,999,999 with every hundredth item replaced by 0. After each refusal I inserted the items before it, as README.md suggests, and then the rest after it. That took 190 s, where single insertions gave the same filter in 1.6 s. A refusal at position 0 took 0.002 ms for a list of 400,000, and 1.5 ms for one of 420,000. Should a refusal's time go by its position, and not by the list's length?
- **A refused list stores none of its items.** That's the open question in NOTES.md, and it follows SPEC.md. But a caller who replaces a loop of single insertions, and takes `position` as the count that went in, will have those items denied. Removing them later can take other items' fingerprints.
- **Repeats bring refusals far below the capacity.** With a capacity of a million and xxh, the first came after 263,000 insertions when each item was inserted four times, 25,000 for five times, and 509 for seven.
- **An integer that's its own hash can miss the rate by more than README.md's example suggests.** It gives 3.8% where 3% was asked for, for multiples of 2^30 + 1. Those also got 6.4% for 3% at a capacity of a million, and 2.8% for 0.75% at 500,000. The other strides met their rates, and so did this one with xxh.
- **A capacity of 0 ignores the rate, and still takes items.** With a rate of 1e-9 and 50 items, 2.4% of other items were reported. A filter that's sized from an empty table's row count would get that with no error.
- **A capacity that doesn't fit in memory stops the program.** 30 billion, on a machine with 24 GB, ended it with "stopped: Memory" and no `SettingsError`. A table's memory is only taken as it's written, so a `new` that succeeds doesn't show that there will be enough.

## 2027-01-06, a second review, at 83d4967
I found no new bug. The code hasn't changed since the review above, so its two bugs are still open. I didn't run them again.

### What I tried
I looked where that review didn't, again from separate programs that add the package.
- Every capacity from 0 to 30,000, at two rates and two seeds, filled until its first refusal. Each took at least 57 items past its capacity. With 8-bit fingerprints, capacities of 100 and 300 million took over 1.3% more.
- The lowest rate that each of six widths from 8 to 17 bits is chosen for, at capacities from 1 to a million, with 100 million lookups each. All met their rates, within chance. Extreme settings, such as NaN, -0.0, 5e-324 and the least and greatest Int, got the right errors.
- A reader in Python that follows README's layout, on overfilled filters of all 50 widths. It agreed on every lookup, and a JavaScript release gave the same bytes and answers as a native one.
- Four cores sharing a crowded filter through a locked port, with 200,000 lists, removals and reloads. 74,000 lists were refused, no item was lost, and the size ended at 0.
- The peak memory of lists of 2 to 8 million items that are refused at their last, in a 132 MB table. It kept to 32 bytes an item, and to one copy of the table.
- Hashes that carry a key or a salt, and filters that are kept in a Map and outlive their salt's variable. A load with a changed key is refused.
- `stet run`, a user's tests, and development and debug builds, with tables for up to ten million. Lists stay quick in all of them.
- `stet release` of the package, and of programs that save and load, with and without `insert_all`. They used FNV, SHA-256, a salted hash, a recursive hash of a tree, floats and a `unique` type. All were released. So were README's way to keep the start of a refused list, and a program with its own claims that what it inserted is present.

### For the owner to decide
README.md names this gap, but its own example falls into it.
- **The sample "probe" misses a likely change of hash.** I saved "Heron0" to "Heron999" with README's `hash_name` and sample, and loaded them with a hash that first lowers the case, as a later version of a program might. The load succeeded, and 993 of the 1,000 names were denied. README.md says to choose a sample that's like your items, but callers copy the example. Should its sample be longer, with capitals, spaces at its ends and letters outside ASCII?
