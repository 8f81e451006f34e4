// A compact set that says whether an item is possibly present or certainly absent, and from which
// items can be removed.
//
//     var seen = Filter<Str>.new(hash_name, capacity: 1000, false_positive_rate: 0.01, seed: 7)
//     seen.insert("heron")
//     expect seen.may_contain("heron")
//     _ = seen.remove("heron")
//
// The terms that the claims below use, and that your own claims can use too, are in
// definitions.stet.

pub module

must not panic

part definitions, undoing/filter, proofs/cuckoo

import ./fingerprints { Table, Trail, trail_bytes }
import ./saved
import ./sizing

pub type SettingsError = sizing.SettingsError
pub type InsertError = fingerprints.InsertError
pub type LoadError = saved.LoadError

// Why a list was refused: its item at `position`, counted from 0, couldn't be stored.
pub data InsertAllError { position: Size, reason: InsertError }

InsertAllError is Shown {
  fn text(self) -> Text {
    "the list was refused at position {@position}, counted from 0, because {@reason}"
  }
}

// A filter keeps a short fingerprint of each item, and never the item itself.
pub type Filter<T> { hash: fn(T) -> u64, pub readonly capacity: Size, stored: Table }
  claim @stored.shape().is_for(@capacity)

// Makes an empty filter with room for `capacity` distinct items. While it holds no more than that,
// expect it to report at most `false_positive_rate` of all other items as present, if `hash` is a
// good 64-bit hash. The seed only chooses which fingerprints are evicted, so that a run can be
// repeated exactly.
pub fn Filter.new(
  take hash: fn(T) -> u64,
  capacity: Int,
  false_positive_rate: F64,
  seed: u64,
) -> Filter<T> fails SettingsError {
  claim if sizing.is_within_reach(capacity, false_positive_rate) { succeeds }
  claim if not (0 <= capacity <= sizing.max_capacity and 0.0 < false_positive_rate < 1.0) { fails }
  claim if succeeds {
    sizing.suits(result.stored.shape(), capacity, false_positive_rate)
  }

  claim if succeeds { identical(result.hash, hash) }
  claim if succeeds { result.capacity == capacity and result.stored.seed == seed }
  claim if succeeds {
    result.size() == 0
      and every item: T { result.copies(item) == 0 and result.has_vacancy_for(item) }
  }

  claim terminates

  shape = sizing.shape_for(capacity, false_positive_rate)
  Filter { hash, capacity, stored: Table.new(shape.bucket_count, shape.width, seed) }
}

// Returns false if the item is certainly absent, and true if it's possibly present.
pub fn Filter.may_contain(self, item: T) -> Bool {
  claim result == (@copies(item) > 0)
  claim terminates

  @stored.may_contain(@hash(item))
}

// Stores another copy of the item, even if it has one already. If that fails, the item isn't
// stored, and the filter is exactly as it was.
pub fn Filter.insert(edit self, item: T) fails InsertError {
  claim if fails { identical(self, old self) } else { @has_changed_by(1, item, old self) }
  claim (fails :too_many_copies) == ((old self).copies(item) == 8)
  claim if (old self).has_vacancy_for(item) { succeeds }
  claim terminates

  _ = @stored.insert(@hash(item))
}

// Stores a copy of each item, in order, just as inserting them one at a time does. It fails at the
// first that can't be stored. Then none of the list is stored, not even the items before that one,
// and the filter is exactly as it was.
//
// Its time is in step with the number of items that it tries. The memory for undoing it is in step
// with the list's length, and is never more than `size_in_bytes()`.
pub fn Filter.insert_all(edit self, items: [T]) fails InsertAllError {
  claim if fails { identical(self, old self) } else { @has_gained(items, old self) }
  claim if succeeds { identical(self, (old self).one_at_a_time(items)) }
  claim if fails refusal { (old self).refuses(items, refusal) }
  claim if succeeds {
    every item in items { @can_hash(item) and @copies(item) > 0 }
  } by {
    @gained_items_are_present(items, old self)
  }

  claim if items.is_empty() { succeeds }
  claim terminates

  @insert_or_undo(items)
}

// Removes one copy of the item, or returns false if it's certainly absent.
//
// Careful: remove only an item that you inserted, and no more often than you inserted it. A true
// from `may_contain` isn't enough, since it may be about another item, which would then be lost.
pub fn Filter.remove(edit self, item: T) -> Bool {
  claim result == (old self).may_contain(item)
  claim if result { @has_changed_by(-1, item, old self) } else { identical(self, old self) }
  claim terminates

  @stored.remove(@hash(item))
}

// How many copies are stored, of all items together.
pub fn Filter.size(self) -> Size { @stored.size }

// The memory that the fingerprints take, which is fixed when the filter is made.
pub fn Filter.size_in_bytes(self) -> Int { @stored.size_in_bytes() }

// Returns the filter as bytes, which are the same on every machine. The hash function can't be
// saved, so the hash of `sample` stands for it. The sample can be any item, and isn't inserted.
pub fn Filter.save(self, sample: T) -> List<u8> {
  claim @is_saved_as(result, sample)
  claim result.size == @size_in_bytes() + 52
  claim terminates

  saved.encode(@capacity, @stored, @hash(sample))
}

// Makes a filter that can't be told from the one that was saved. Give it the hash function that
// that one had, and the sample that it was saved with. Only the sample shows a wrong function.
//
// Careful: any bytes are safe to load, but forged ones can make a filter that denies your items.
pub fn Filter.load(bytes: [u8], take hash: fn(T) -> u64, sample: T) -> Filter<T> fails LoadError {
  claim if succeeds {
    identical(result.hash, hash) and result.is_saved_as(bytes, sample)
  }

  claim every original: Filter<T>, saved_sample: T {
    if original.is_saved_as(bytes, saved_sample) {
      if original.hash(saved_sample) == hash(sample) {
        succeeds
          and result.capacity == original.capacity
          and identical(result.stored, original.stored)
      } else {
        fails :different_hash
      }
    }
  }

  claim if not saved.is_intact(bytes) { fails saved.refusal_of_broken(bytes) }
  claim terminates

  saved.Contents { capacity, table } = take saved.decode(bytes, hash(sample))
  Filter { hash, capacity, stored: table }
}
