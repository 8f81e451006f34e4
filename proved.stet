// Laws about whole runs of calls, and about the memory that a call touches. This file is only here
// for its proofs, and users can't import it.

part proofs/proved

import ./buckets { Buckets }
import ./cuckoo { Filter }
import ./saved
import ./sizing { is_within_reach }

// A careful caller removes only what it has stored, so it names an item by its place in its list.
pub type Call = insert(Int) | insert_all(List<Int>) | remove_stored(Size)

// Makes any calls on an empty filter, which may have any hash function, size and seed. It returns
// the items that were inserted and haven't been removed, with one entry for each copy.
pub fn no_stored_item_is_denied(edit filter: Filter<Int>, calls: [Call]) -> List<Int> {
  proved require filter.size() == 0, every item: Int { filter.copies(item) == 0 }
  claim every item in result { filter.may_contain(item) }
  claim filter.size() == result.size

  // The filter only reports an item that it confuses with one that's still stored.
  claim every item: Int {
    if filter.may_contain(item) {
      any stored in result { filter.confuses(item, stored) }
    }
  }

  var stored = List<Int>()
  for call in calls {
    invariant filter.has_settings_of(old filter) and filter.size() == stored.size
    invariant every item: Int {
      filter.copies(item) == stored.count(each_one => (old filter).confuses(item, each_one))
    }

    match call {
      :insert(item) => {
        filter.insert(item) catch _ { continue }
        stored.push(item)
      }
      :insert_all(items) => {
        spec before = filter
        filter.insert_all(items) catch _ { continue }
        proof list_adds_its_copies(old filter, before, filter, stored, items)
        stored.extend(items)
      }
      :remove_stored(at) => if at < stored.size {
        _ = filter.remove(stored[at])
        _ = stored.remove(at)
      }
    }
  }

  stored
}

// The law above would also hold of a filter that refused everything, and it starts from a filter
// that's assumed to be empty. This one starts from `new`.
pub fn a_new_filter_takes_any_item(
  take hash: fn(Int) -> u64,
  capacity: Int,
  rate: F64,
  seed: u64,
  item: Int,
) -> Bool {
  proved require is_within_reach(capacity, rate)
  claim succeeds and result

  var filter = Filter<Int>.new(hash, capacity, rate, seed)
  was_absent = not filter.may_contain(item)
  filter.insert(item)
  was_absent and filter.may_contain(item) and filter.remove(item) and not filter.may_contain(item)
}

// `insert_all` claims to do what `with_item` does for each item, and that's what `insert` does.
pub fn with_item_is_an_insertion(edit filter: Filter<Int>, item: Int) {
  claim if succeeds { identical(filter, (old filter).with_item(item)) }
  claim if fails reason { (old filter).with_item(item) fails reason }

  filter.insert(item)
}

// Any filter at all comes back the same in every byte, so all later calls have the same results.
pub fn loading_undoes_saving(
  filter: Filter<Int>,
  take hash: fn(Int) -> u64,
  sample: Int,
) -> Filter<Int> {
  proved require identical(hash, filter.hash_function())
  claim succeeds and identical(result, filter)

  Filter<Int>.load(filter.save(sample), hash, sample)
}

pub fn what_loads_saves_the_same(bytes: [u8], take hash: fn(Int) -> u64, sample: Int) -> List<u8> {
  claim if succeeds { result == bytes }

  filter = Filter<Int>.load(bytes, hash, sample)
  again = filter.save(sample)
  proof filter.saves_one_way(again, bytes, sample)
  again
}

// It makes no difference which hash function and sample they're loaded with.
pub fn altered_bytes_are_refused(
  filter: Filter<Int>,
  sample: Int,
  altered: [u8],
  take hash: fn(Int) -> u64,
  other_sample: Int,
) {
  spec bytes = filter.save(sample)
  proved require is_cut_from(altered, bytes)
    or is_cut_from(bytes, altered)
    or differs_in_one_byte(altered, bytes)
  claim fails and not (fails :different_hash)

  proof alteration_is_not_intact(filter.save(sample), altered)
  _ = Filter<Int>.load(altered, hash, other_sample)
}

// Every read of the table goes through `Buckets.bits_from`, and every write through `Buckets.set`,
// apart from `Buckets.packed`, which lends all of it for saving. Two buckets have eight slots, so
// the count of reads rules out a search that repeats itself.

pub fn lookup_examines_two_buckets(filter: Filter<Int>, item: Int) {
  claim before Buckets.bits_from(_, slot) { filter.is_slot_for(item, slot) }
  claim 1 <= Buckets.bits_from.calls.size <= 8
  claim Buckets.packed never called

  _ = filter.may_contain(item)
}

pub fn removal_examines_two_buckets(edit filter: Filter<Int>, item: Int) {
  claim before Buckets.bits_from(_, slot) { (old filter).is_slot_for(item, slot) }
  claim before Buckets.set(_, slot, _) { (old filter).is_slot_for(item, slot) }
  claim 1 <= Buckets.bits_from.calls.size <= 8 and Buckets.set.calls.size <= 1
  claim Buckets.packed never called

  _ = filter.remove(item)
}

// The laws above are written in terms of these definitions.

spec fn is_cut_from(short: [u8], long: [u8]) -> Bool {
  short.size < long.size and long[..short.size] == short
}

spec fn differs_in_one_byte(a: [u8], b: [u8]) -> Bool {
  a.size == b.size and any at in 0..b.size { a[at] != b[at] and a == b.with_item_at(at, a[at]) }
}
