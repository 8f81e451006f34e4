// Lemmas about lists and saved bytes.

part of cuckoo

proof fn Filter.gains_add_up(self, earlier: Filter<T>, start: Filter<T>, items: [T], at: Int) {
  require 0 <= at < items.size
  require earlier.has_gained(items[..at], start), @has_gained([items[at]], earlier)
  claim @has_gained(items[..at + 1], start)

  // The earlier items' copies and this one's add up to those of the longer list.
  unfold earlier.has_gained(items[..at], start)
  unfold @has_gained([items[at]], earlier)
  unfold @has_gained(items[..at + 1], start)

  // They're counted alike, since no insertion changes the hash function or the table's shape.
  prove earlier.hash_of(items[at]) == start.hash_of(items[at])
  prove every a: u64, b: u64 { earlier.stored.confuses(a, b) == start.stored.confuses(a, b) }
}

proof fn Filter.gained_items_are_present(self, items: [T], before: Filter<T>) {
  require @has_gained(items, before)
  claim every item in items { @can_hash(item) and @copies(item) > 0 }

  unfold @has_gained(items, before)
  prove every item in items { @can_hash(item) and @copies(item) > 0 } by {
    // The item has a hash, and is itself among those that are counted for that hash.
    prove before.can_hash(item)
    prove before.confuses_hash(before.hash_of(item), item)
    prove items.count(other => before.confuses_hash(before.hash_of(item), other)) > 0
    prove @stored.copies(before.hash_of(item)) > 0
  }
}

internal proof fn Filter.saves_one_way(self, a: [u8], b: [u8], sample: T) {
  require @is_saved_as(a, sample), @is_saved_as(b, sample)
  claim a == b

  saved.saved_form_is_unique(a, b, @capacity, @stored, @hash(sample))
}
