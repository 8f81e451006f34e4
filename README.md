# cuckoo
This package for Stet is a cuckoo filter, which is a compact set that says whether an item is *possibly present* or *certainly absent*. Use it to skip slow work for items that aren't there, as a storage engine skips disk reads. Items can be removed too, so it can also track things that come and go, such as network connections.

It works for any type that you can hash, and keeps just a short *fingerprint* of each item, in one of two buckets of its table. So it may report an item that isn't there, which is called a *false positive*, and you choose how often. It takes about 10.5 bits an item for 1% false positives, or 13.7 for 0.1%.

It's proved never to deny an item that it holds, as long as you remove only what you inserted, and no more often than you inserted it. Its rate of false positives, and that it has room for as many items as you asked for, are only tested. [What's proved](#whats-proved) and [What's only tested](#whats-only-tested) have the full lists.

## Getting started
Create a program, and add this package to it.

```sh
stet new birds tool empty
cd birds
stet add PATH/TO/THIS/FOLDER local/cuckoo
```

Save this as src/main.stet, and run it with `stet run`. The comment after each `Console.print` shows what it prints. The later examples run in the same way.

```stet
import local/cuckoo { Filter }
import xxh

fn hash_name(name: Str) -> u64 { xxh.xxh64(name) }

fn main() {
  var seen = Filter<Str>.new(hash_name, capacity: 1000, false_positive_rate: 0.01, seed: 7)
  seen.insert("heron")  // This can fail, and then "heron" isn't stored.
  Console.print("{seen.may_contain("heron")} {seen.may_contain("otter")}")  // true false

  _ = seen.remove("heron")  // Remove only what you inserted.
  Console.print("{seen.may_contain("heron")}")  // false
}
```

These are all of the calls.

| Call | What it does |
|-|-|
| `Filter<T>.new(hash, capacity, false_positive_rate, seed)` | It makes an empty filter, which never grows. It accepts a capacity from 0 to 2^44, with any rate that's under 1 and at least `5.3e-17 + capacity * 1.1e-19`. Other settings fail with a `SettingsError`, though a positive rate under that limit is accepted if the table can meet it. |
| `insert(item)` | It stores another copy. It fails with an `InsertError`, `:crowded` or `:too_many_copies`, and then changes nothing. |
| `insert_all(items)` | It stores a copy of each item in a list, in order. It fails with an `InsertAllError`, which has a `position` and a `reason`, and then stores none of them. |
| `may_contain(item)` | It returns false if the item is certainly absent. |
| `remove(item)` | It removes one copy, or returns false if the item is certainly absent. |
| `save(sample)` | It returns the filter as bytes, 52 more than `size_in_bytes()`, and leaves it unchanged. |
| `Filter<T>.load(bytes, hash, sample)` | It makes a separate filter that can't be told from the saved one, or fails with a `LoadError`. |
| `size()`, `capacity`, `size_in_bytes()` | They give the number of copies that are stored, the capacity that you asked for, and the table's memory. |

demo/main.stet is a longer example, which tracks network connections as they open and close. Run it from this package's folder with `stet run demo/main.stet`.

## Using it well
- **Remove only what you inserted, and no more often than you inserted it.** Otherwise you may take another item's fingerprint, and that item is then denied. A true from `may_contain` isn't enough, and an insertion that failed doesn't count.
- **The rate is an average,** for a good 64-bit hash and a load within capacity. Past the capacity it grows in step with `size()`, and a small filter can take many times its capacity, so don't wait for a refusal to tell you. Items with equal hashes always look alike, so a 32-bit hash adds `size / 2^32` to it. If an attacker chooses the items, use a keyed hash such as `siphash`. The seed only chooses evictions.
- **Use a good hash for integers too,** such as `xxh.xxh64(u64.wrap(n).le_bytes())`. As their own hashes, 500,000 multiples of 2^30 + 1 got 3.0% false positives where 0.75% was asked for. That's four times the rate, and it's no upper limit: other keys or settings may do worse. With good hashes, the same keys got 0.74% to 0.77%.
- **The capacity is for distinct items.** An item fits at most 8 times, and its copies all compete for two buckets. So repeats crowd a filter sooner. With a capacity of a million, the first refusal came after 1,019,000 insertions of distinct items, 907,000 when every item was inserted twice, 635,000 for three times, and 30,000 for five. At seven times it can come after a few hundred. Such a refusal is usually `:crowded`, even though the filter is nearly empty.

## Inserting a list
`insert_all` gives the very filter that inserting the items one at a time would, with the same evictions. The list may have any length, and an empty one always succeeds.

```stet
import local/cuckoo { Filter }
import xxh

fn hash_name(name: Str) -> u64 { xxh.xxh64(name) }

fn main() {
  var seen = Filter<Str>.new(hash_name, capacity: 1000, false_positive_rate: 0.01, seed: 7)
  seen.insert_all(["heron", "otter", "heron"])
  for _ in 0..6 { seen.insert("heron") }

  // A ninth "heron" doesn't fit, so "vole" isn't stored either.
  seen.insert_all(["vole", "heron"]) catch refusal {
    Console.print("{refusal.position} {refusal.reason == :too_many_copies}")  // 1 true
  }

  Console.print("{seen.size()} {seen.may_contain("vole")}")  // 9 false
}
```

- **A list goes in whole or not at all.** It fails at the first item that can't be stored, and tries none after it. The error's `position` is that item's, counted from 0, and its `reason` is `:crowded` or `:too_many_copies`. Its message gives both. The filter is then exactly as it was, so don't remove the items before that position. To keep them, insert `items[..refusal.position]`, which will succeed if the filter hasn't changed since.
- **Its time goes by the items that it tries,** and not by the table's size. So a refusal takes time in step with its position, however much of the list follows.
- **The memory for undoing it** is at most 32 bytes for each item in the list, and never more than `size_in_bytes()`.

## Saving and loading
The package touches no files. `save` gives you bytes, and `load` takes them back.

The example below keeps them in the file seen.filter, so it doesn't build until your program may read and edit that file. Add this line under `limits src/main.stet` in your package.stet, or have `stet needs --fix` add it. It allows reading too.

```text
  may edit seen.filter
```

```stet
import io
import local/cuckoo { Filter }
import xxh

fn hash_name(name: Str) -> u64 { xxh.xxh64(name) }

// Its capitals, small letters, outer spaces and accents help to show if `hash_name` has changed.
const sample = " Émile the Héron "

fn main() {
  var seen = Filter<Str>.new(hash_name, capacity: 1000, false_positive_rate: 0.01, seed: 7)
  seen.insert("heron")
  io.save("seen.filter", seen.save(sample))

  // At the next start. If this fails, build the filter again from your items.
  loaded = Filter<Str>.load(io.read("seen.filter"), hash_name, sample)
  Console.print("{loaded.may_contain("heron")} {loaded.may_contain("otter")}")  // true false
}
```

A load is refused with the first of these that applies.

| `LoadError` | When |
|-|-|
| `:not_a_saved_filter` | The bytes don't begin with the whole mark, `CUCKOOFP`. |
| `:unknown_version(n)` | The version is there in full, and isn't 1. |
| `:damaged` | The bytes are cut short, go on past the end or fail the checksum, or their parts disagree with [the layout](#the-saved-bytes). |
| `:different_hash` | The sample's hash isn't the saved one. |

- **Saved bytes hold the filter as it was when it was saved.** Later insertions and removals don't reach them. So after a crash, a loaded filter may deny whatever was inserted after the save, until you insert that again. Don't remove such an item before then, since the loaded filter doesn't hold it.
- **Load with the hash function that you saved with,** since another would deny stored items. So keep a keyed hash's key from one start to the next. The function can't be saved, so its hash of a sample item stands for it. Give the same sample both times. It needn't be in the filter, and isn't inserted.
- **Two functions that agree on the sample can't be told apart.** Choose a sample that's like your real items, and not 0 or an empty text, on which different functions often agree. For text, give it capitals and small letters, a space at each end and a letter outside ASCII, as the example does. A later hash that changes the case, trims spaces or treats accents differently could agree with the old one on a plain word. The load would then succeed, and your items would be denied.
- **A checksum can't detect forgery.** Any bytes are safe to load, and whatever sizes they state, loading takes little more memory than their own length. But whoever can write them can make a filter that denies your items, or reports all others. If that matters, authenticate the bytes, as with an HMAC.

## What's proved
The rules below hold for every hash, seed and table size, down to the table's packed bytes. They're proved for `Filter<Int>`. Other types of item run the same code, but are only tested. Two items *look alike* if they have the same fingerprint and the same two buckets.

**Making a filter**
- `new` accepts every capacity and rate in the ranges given above. It refuses a capacity that's out of range, or a rate that isn't between 0 and 1.
- A filter starts empty, with the hash function, capacity and seed that you gave, and no call changes those.
- The table has enough slots to be 95% full at capacity, and just 64 to 72 more.
- Its fingerprints are the narrowest, from 8 bits up, for which the formula in sizing.stet meets your rate, to a part in a million. That formula assumes that hashes, once mixed, are shared evenly among the buckets and fingerprints, and they are. That your items really get that rate is only tested.

**Inserting, looking up and removing**
- Start with a new filter, insert items or lists, and remove only what's stored. Then no stored item is ever denied, and `size()` is exact (proved.stet).
- Inserting an item adds one copy, and a removal takes one away. Nothing changes for any other item, unless the two look alike.
- Inserting an item succeeds if either of its buckets has room, as they do in a new filter. It fails with `:too_many_copies` exactly when 8 copies are stored of it and of items that look like it. That evictions find room when both buckets are full is only tested.
- A list that goes in gives the very filter that single insertions of its items give, with one more copy for each entry. An empty list always goes in.
- A list is refused only at the first item that single insertions would refuse, and the error has that position and reason.
- An insertion that fails, whether of an item or a list, or a removal that finds nothing, leaves every byte of the filter as it was.
- A lookup or a removal finds an item exactly when its fingerprint is in one of its two buckets.
- It examines no other bucket, and makes at most 8 reads. A removal makes at most one write (proved.stet). The proof counts calls of the functions in buckets.stet that read and write the table, and takes on trust that nothing else there touches it.

**Saving and loading**
- A filter that's saved, and loaded with the same hash function and sample, loads and is identical to the saved one (proved.stet). If the sample's hash differs, the load fails with `:different_hash`.
- The saved bytes have the header, length and checksum that are given under [The saved bytes](#the-saved-bytes).
- Saved bytes that are cut short, have more added at the end, or have any one byte changed are refused, with the first reason that applies (proved.stet). So are any bytes whose length or checksum is wrong. Damage to several bytes can still pass the checksum, about once in 4 billion times if it's random.
- Bytes that load give a working filter, with an exact size and the right number of buckets for its capacity. It saves to those very bytes again (proved.stet), and each insertion, lookup and removal keeps the rules above. If the bytes were forged, it needn't hold your items or meet your rate.

**Crashes and hangs**
- No call panics or runs forever, whatever bytes were loaded, unless your hash function does or memory runs out.
- Running out of memory is a panic, and not an error that you can catch, so limit a capacity or a file's size that comes from outside. `new`, `save`, `load` and `insert_all` ask for memory. The system may only supply a new table's memory as it fills, so a `new` that succeeds doesn't show that there will be enough.

To write claims of your own about a filter, use `may_contain`, `size` and the terms in definitions.stet, which says which of them to choose.

## What's only tested
Tests check the rest, and no proof covers it.

- Distinct items fit up to the capacity, which depends on evictions finding room. That's very likely and not certain: none was refused in two million trial filters of 10 to 10,000 items, or in filters of 50 million to 3 billion. Larger filters have less room to spare, so test/margin.stet checks that a million has over 1%.
- They go on fitting, and the rate holds, while a filter is kept at capacity and its items are replaced (test/churn.stet). In a longer run by hand, none of 3.6 billion replacements was refused, at capacities from 300 to a million. Still, be ready for `:crowded`.
- False positives keep to the rate within capacity, and grow no faster than the size past it. A filter takes the memory that's given above, and a rate that's too low to meet is refused.
- Every bit of the seed affects evictions, and the same seed repeats them. The seed doesn't change which items are false positives.
- A refused insertion is refused the same way if you try it again before the filter changes.
- A program that can be released with single insertions can be released with a list, unless it claims that the call never allocates. slow/releases.sh tries hashes that can overflow, `must not panic`, `must terminate` and a user's own claims.
- A list keeps to the time (test/lists.stet and test/refused_lists.stet) and the memory that are given above. Its error's message gives the position and the reason, and no item after the refused one is hashed.
- The saved table gives the filter's answers when it's read as described below, and filters that version 1 saved still load and answer alike (tests/version_1.tests). Running those tests as JavaScript and Wasm, by hand, gave the same bytes.
- Bytes with a right checksum whose parts disagree are refused as `:damaged`, and not for another reason.
- Saving and loading each take little more memory than the saved bytes, and a second run of a program loads ten million items from a file (test/restart.stet).
- This page's examples run, and print what they say (test/readme_examples.sh).

To check all this yourself, run `stet prove --thorough` and then `stet test --thorough --scripts` in this package's folder. slow/releases.sh takes minutes, so it's run by hand, as `sh slow/releases.sh`.

## Design and speed
A bucket has four fingerprints of 8 to 57 bits, packed with no gaps. The table is at most 95% full at capacity, and isn't rounded up to a power of two. An insertion tries up to 250 evictions. Only `new`, `save`, `load` and `insert_all` allocate. To undo a refused list, `insert_all` keeps a short trail for each item, from which its evictions can be followed backwards. If a copy of the table would be smaller than a list's trails, it first tries one item for each 512 bytes of the table. If those go in, it takes them back, copies the table into the same memory, and starts again.

These times are all from one run of the benchmark at the two capacities, on one core at a rate of 1%, with integers as their own hashes. Insertions are averaged over filling a filter to its capacity, and saving and loading leave out the disk. The smaller filter's times are rough, since they vary by a third or more from run to run.

| Call | 100,000 items | 50,000,000 items |
|-|-|-|
| Insert an item | 54 ns | 172 ns |
| Insert lists of ten, for each item | 50 ns | 194 ns |
| Insert one list of them all, for each item | 39 ns | 181 ns |
| Look up a stored item | 17 ns | 61 ns |
| Look up an absent item | 17 ns | 66 ns |
| Remove an item | 23 ns | 94 ns |
| Save the whole filter (132 KB and 66 MB) | 0.03 ms | 24 ms |
| Load it | 0.3 ms | 104 ms |

A list takes about as long as its items would one at a time. Saving and loading take time in step with the table's size, and loading is much quicker than inserting the items again. To measure your own machine, run this in the package's folder.

```sh
stet build bench/main.stet -o tmp/bench
tmp/bench 100000 && tmp/bench 50000000
```

## The saved bytes
Every later release will load these, and give the same answers from them. Every number is unsigned and little-endian. The table takes `n = buckets * width / 2` bytes.

| Offset | Bytes | What it holds |
|-|-|-|
| 0 | 8 | The mark, `CUCKOOFP` in ASCII |
| 8 | 4 | The format version, 1 |
| 12 | 4 | `width`, the bits in a fingerprint: from 8 to 57, and 8 if the capacity is 0 |
| 16 | 8 | The capacity, at most 2^44 |
| 24 | 8 | `buckets`, which is `2 * ceil((ceil(capacity * 100 / 95) + 64) / 8)` |
| 32 | 8 | The size, which is the number of slots that aren't 0 |
| 40 | 8 | The seed |
| 48 | 8 | The sample's hash |
| 56 | `n` | The table |
| 56 + `n` | 4 | The CRC-32 of all the bytes before it, as in gzip and PNG |

Bucket `b` has slots `4b` to `4b + 3`. Slot `s` is the `width` bits from bit `s * width` of the table, lowest first, where bit `i` is bit `i % 8` of byte `i / 8`, and bit 0 is a byte's lowest. It holds a fingerprint, or 0 if it's empty.

An item is possibly present if its fingerprint is in either of its buckets. Here products are exact, division rounds down, and `mix` is SplitMix64's: `x ^= x >> 30; x *= 0xbf58476d1ce4e5b9; x ^= x >> 27; x *= 0x94d049bb133111eb; x ^= x >> 31`, modulo 2^64.

```text
product     = mix(hash) * buckets
first       = product / 2^64
fingerprint = (product mod 2^64) * (2^width - 1) / 2^64 + 1
second      = (2 * (mix(fingerprint) * (buckets / 2) / 2^64) + 1 - first) mod buckets
```
