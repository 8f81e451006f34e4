// A compact set that says whether an item is possibly present or certainly absent, and from which
// items can be removed.
//
//     var seen = Filter<Str>.new(hash_name, capacity: 1000, false_positive_rate: 0.01, seed: 7)
//     seen.insert("heron")
//     expect seen.may_contain("heron")
//     _ = seen.remove("heron")

pub module

must not panic

part undoing/filter, proofs/cuckoo

import ./fingerprints { Table, Trail, trail_bytes }
import ./saved
import ./sizing

pub type SettingsError = sizing.SettingsError
pub type InsertError = fingerprints.InsertError
pub type LoadError = saved.LoadError

// Why a list was refused: its item at `position`, counted from 0, couldn't be stored.
pub data InsertAllError { position: Size, reason: InsertError }

InsertAllError is Shown {
  fn text(self) -> Text {
    "the list was refused at position {@position}, counted from 0, because {@reason}"
  }
}

// A filter keeps a short fingerprint of each item, and never the item itself.
pub type Filter<T> { hash: fn(T) -> u64, pub readonly capacity: Size, stored: Table }
  claim @stored.shape().is_for(@capacity)

// Makes an empty filter with room for `capacity` distinct items. While it holds no more than that,
// expect it to report at most `false_positive_rate` of all other items as present, if `hash` is a
// good 64-bit hash. The seed only chooses which fingerprints are evicted, so that a run can be
// repeated exactly.
pub fn Filter.new(
  take hash: fn(T) -> u64,
  capacity: Int,
  false_positive_rate: F64,
  seed: u64,
) -> Filter<T> fails SettingsError {
  claim if sizing.is_within_reach(capacity, false_positive_rate) { succeeds }
  claim if not (0 <= capacity <= sizing.max_capacity and 0.0 < false_positive_rate < 1.0) { fails }
  claim if succeeds {
    sizing.suits(result.stored.shape(), capacity, false_positive_rate)
  }

  claim if succeeds { identical(result.hash, hash) }
  claim if succeeds { result.capacity == capacity and result.stored.seed == seed }
  claim if succeeds {
    result.size() == 0
      and every item: T { result.copies(item) == 0 and result.has_vacancy_for(item) }
  }

  claim terminates

  shape = sizing.shape_for(capacity, false_positive_rate)
  Filter { hash, capacity, stored: Table.new(shape.bucket_count, shape.width, seed) }
}

// Returns false if the item is certainly absent, and true if it's possibly present.
pub fn Filter.may_contain(self, item: T) -> Bool {
  claim result == (@copies(item) > 0)
  claim terminates

  @stored.may_contain(@hash(item))
}

// Stores another copy of the item, even if it has one already. If that fails, the item isn't
// stored, and the filter is exactly as it was.
pub fn Filter.insert(edit self, item: T) fails InsertError {
  claim if fails { identical(self, old self) } else { @has_changed_by(1, item, old self) }
  claim (fails :too_many_copies) == ((old self).copies(item) == 8)
  claim if (old self).has_vacancy_for(item) { succeeds }
  claim terminates

  _ = @stored.insert(@hash(item))
}

// Stores a copy of each item, in order, just as inserting them one at a time does. It fails at the
// first that can't be stored. Then none of the list is stored, not even the items before that one,
// and the filter is exactly as it was.
//
// Its time is in step with the number of items that it tries. The memory for undoing it is in step
// with the list's length, and is never more than `size_in_bytes()`.
pub fn Filter.insert_all(edit self, items: [T]) fails InsertAllError {
  claim if fails { identical(self, old self) } else { @has_gained(items, old self) }
  claim if succeeds { identical(self, (old self).one_at_a_time(items)) }
  claim if fails refusal { (old self).refuses(items, refusal) }
  claim if succeeds {
    every item in items { @can_hash(item) and @copies(item) > 0 }
  } by {
    @gained_items_are_present(items, old self)
  }

  claim if items.is_empty() { succeeds }
  claim terminates

  @insert_or_undo(items)
}

// Removes one copy of the item, or returns false if it's certainly absent.
//
// Careful: remove only an item that you inserted, and no more often than you inserted it. A true
// from `may_contain` isn't enough, since it may be about another item, which would then be lost.
pub fn Filter.remove(edit self, item: T) -> Bool {
  claim result == (old self).may_contain(item)
  claim if result { @has_changed_by(-1, item, old self) } else { identical(self, old self) }
  claim terminates

  @stored.remove(@hash(item))
}

// How many copies are stored, of all items together.
pub fn Filter.size(self) -> Size { @stored.size }

// The memory that the fingerprints take, which is fixed when the filter is made.
pub fn Filter.size_in_bytes(self) -> Int { @stored.size_in_bytes() }

// Returns the filter as bytes, which are the same on every machine. The hash function can't be
// saved, so the hash of `sample` stands for it. The sample can be any item, and isn't inserted.
pub fn Filter.save(self, sample: T) -> List<u8> {
  claim @is_saved_as(result, sample)
  claim result.size == @size_in_bytes() + 52
  claim terminates

  saved.encode(@capacity, @stored, @hash(sample))
}

// Makes a filter that can't be told from the one that was saved. Give it the hash function that
// that one had, and the sample that it was saved with. Only the sample shows a wrong function.
//
// Careful: any bytes are safe to load, but forged ones can make a filter that denies your items.
pub fn Filter.load(bytes: [u8], take hash: fn(T) -> u64, sample: T) -> Filter<T> fails LoadError {
  claim if succeeds {
    identical(result.hash, hash) and result.is_saved_as(bytes, sample)
  }

  claim every original: Filter<T>, saved_sample: T {
    if original.is_saved_as(bytes, saved_sample) {
      if original.hash(saved_sample) == hash(sample) {
        succeeds
          and result.capacity == original.capacity
          and identical(result.stored, original.stored)
      } else {
        fails :different_hash
      }
    }
  }

  claim if not saved.is_intact(bytes) { fails saved.refusal_of_broken(bytes) }
  claim terminates

  saved.Contents { capacity, table } = take saved.decode(bytes, hash(sample))
  Filter { hash, capacity, stored: table }
}

// The claims above are written in terms of these definitions.

// How many copies are stored of the item, and of those that the filter confuses with it.
pub spec fn Filter.copies(self, item: T) -> Int { @stored.copies(@hash(item)) }

// Whether two items have the same fingerprint and the same two buckets.
pub spec fn Filter.confuses(self, a: T, b: T) -> Bool {
  claim if identical(a, b) { result }

  @stored.confuses(@hash(a), @hash(b))
}

// The same, of a hash and an item.
pub spec fn Filter.confuses_hash(self, hash: u64, item: T) -> Bool {
  @stored.confuses(hash, @hash_of(item))
}

// Whether one of the item's two buckets has an empty slot.
pub spec fn Filter.has_vacancy_for(self, item: T) -> Bool { @stored.has_vacancy_for(@hash(item)) }

// Whether a slot of the table is in one of the item's two buckets.
pub spec fn Filter.is_slot_for(self, item: T, slot: Int) -> Bool {
  @stored.is_slot_for(@hash(item), slot)
}

// Whether the filter differs from `before` by `change` copies of one item, and by nothing else that
// a lookup can see.
pub spec fn Filter.has_changed_by(self, change: Int, item: T, before: Filter<T>) -> Bool {
  @size() == before.size() + change and @has_settings_of(before) and every other: T {
    @copies(other) == before.copies(other) + if before.confuses(other, item) { change } else { 0 }
  }
}

// Whether the filter has one more copy than `before` for each of the items, and differs in nothing
// else that a lookup can see.
pub spec fn Filter.has_gained(self, items: [T], before: Filter<T>) -> Bool {
  opaque
  @size() == before.size() + items.size
    and @has_settings_of(before)
    and items.all(item => before.can_hash(item))
    and every hash: u64 {
      @stored.copies(hash)
        == before.stored.copies(hash) + items.count(item => before.confuses_hash(hash, item))
    }
}

// Whether the filter is `before` with the item inserted, in the terms that a list's proof needs.
spec fn Filter.has_taken(self, item: T, before: Filter<T>) -> Bool {
  before.can_hash(item)
    and @has_settings_of(before)
    and @stored.has_changed_by(1, before.hash_of(item), before.stored)
}

// The filter that single insertions of the items give, if they all succeed.
pub spec fn Filter.one_at_a_time(self, items: [T]) -> Filter<T> fails InsertError {
  if items.is_empty() { return self }
  last = items.size - 1
  @one_at_a_time(items[..last]).with_item(items[last])
}

// Whether single insertions of the items succeed up to the refusal's position, and there fail for
// its reason.
pub spec fn Filter.refuses(self, items: [T], refusal: InsertAllError) -> Bool {
  refusal.position < items.size
    and @one_at_a_time(items[..refusal.position]) returns filter
    and filter.with_item(items[refusal.position]) fails refusal.reason
}

// The filter that a single insertion gives, as proved.stet shows.
pub spec fn Filter.with_item(self, item: T) -> Filter<T> fails InsertError {
  @with_hash(@hash_of(item))
}

fn Filter.with_hash(self, hash: u64) -> Filter<T> fails InsertError {
  var filter = self
  _ = filter.stored.insert(hash)
  filter
}

// The item's hash, or 0 if the user's function would panic on it, as one that overflows does. A
// definition that goes over a list needs this, or it can't be used with such a function at all.
pub spec fn Filter.hash_of(self, item: T) -> u64 {
  if @can_hash(item) { Hasher { hash: @hash }.call(item) } else { 0 }
}

pub spec fn Filter.can_hash(self, item: T) -> Bool { Hasher { hash: @hash }.call(item) returns _ }

// A proof can only ask whether a named function returns, and not a stored one.
data Hasher<T> { hash: fn(T) -> u64 }

fn Hasher.call(self, item: T) -> u64 { @hash(item) }

pub spec fn Filter.has_settings_of(self, other: Filter<T>) -> Bool {
  identical(@hash, other.hash)
    and @capacity == other.capacity
    and @stored.has_settings_of(other.stored)
}

pub spec fn Filter.hash_function(self) -> fn(T) -> u64 { @hash }

// Whether the bytes hold the filter and its hash of the sample, laid out as README.md says.
pub spec fn Filter.is_saved_as(self, bytes: [u8], sample: T) -> Bool {
  saved.is_saved_form(bytes, @capacity, @stored, @hash(sample))
}
