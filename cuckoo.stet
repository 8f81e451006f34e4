// A compact set that says whether an item is possibly present or certainly absent, and from which
// items can be removed.
//
//     var seen = Filter<Str>.new(hash_name, capacity: 1000, false_positive_rate: 0.01, seed: 7)
//     seen.insert("heron")
//     expect seen.may_contain("heron")
//     _ = seen.remove("heron")

pub module

import ./fingerprints { Table }
import ./sizing

pub type SettingsError = sizing.SettingsError
pub type InsertError = fingerprints.InsertError

// A filter keeps a short fingerprint of each item, and never the item itself.
pub type Filter<T> { hash: fn(T) -> u64, pub readonly capacity: Size, stored: Table }

// Makes an empty filter with room for `capacity` distinct items. While it holds no more than that,
// expect it to report at most `false_positive_rate` of all other items as present, if `hash` is a
// good 64-bit hash. The seed only chooses which fingerprints are evicted, so that a run can be
// repeated exactly.
pub fn Filter.new(
  take hash: fn(T) -> u64,
  capacity: Int,
  false_positive_rate: F64,
  seed: u64,
) -> Filter<T> fails SettingsError {
  shape = sizing.shape_for(capacity, false_positive_rate)
  Filter { hash, capacity, stored: Table.new(shape.bucket_count, shape.width, seed) }
}

// Returns false if the item is certainly absent, and true if it's possibly present.
pub fn Filter.may_contain(self, item: T) -> Bool { @stored.may_contain(@hash(item)) }

// Stores another copy of the item, even if it has one already. If that fails, the item isn't
// stored, and the filter is exactly as it was.
pub fn Filter.insert(edit self, item: T) fails InsertError { @stored.insert(@hash(item)) }

// Removes one copy of the item, or returns false if it's certainly absent.
//
// Careful: remove only an item that you inserted, and no more often than you inserted it. A true
// from `may_contain` isn't enough, since it may be about another item, which would then be lost.
pub fn Filter.remove(edit self, item: T) -> Bool { @stored.remove(@hash(item)) }

// How many copies are stored, of all items together.
pub fn Filter.size(self) -> Size { @stored.size }

// The memory that the fingerprints take, which is fixed when the filter is made.
pub fn Filter.size_in_bytes(self) -> Int { @stored.size_in_bytes() }
