// The terms that a filter's claims are written in. None of this is built into a program.
//
// Write your own claims with `may_contain` and `size`, and then with the terms about items and
// lists. The terms about hashes, at the end, are there for the package's proofs about lists.

part of cuckoo

// Terms about items. If your hash function can panic, a release may not be able to prove a claim of
// yours that uses `confuses` or `has_changed_by`.

// How many copies are stored of the item, and of those that the filter confuses with it.
pub spec fn Filter.copies(self, item: T) -> Int { @stored.copies(@hash(item)) }

// Whether two items have the same fingerprint and the same two buckets.
pub spec fn Filter.confuses(self, a: T, b: T) -> Bool {
  claim if identical(a, b) { result }

  @stored.confuses(@hash(a), @hash(b))
}

// Whether one of the item's two buckets has an empty slot.
pub spec fn Filter.has_vacancy_for(self, item: T) -> Bool { @stored.has_vacancy_for(@hash(item)) }

// Whether a slot of the table is in one of the item's two buckets.
pub spec fn Filter.is_slot_for(self, item: T, slot: Int) -> Bool {
  @stored.is_slot_for(@hash(item), slot)
}

// Whether the filter differs from `before` by `change` copies of one item, and by nothing else that
// a lookup can see.
pub spec fn Filter.has_changed_by(self, change: Int, item: T, before: Filter<T>) -> Bool {
  @size() == before.size() + change and @has_settings_of(before) and every other: T {
    @copies(other) == before.copies(other) + if before.confuses(other, item) { change } else { 0 }
  }
}

pub spec fn Filter.has_settings_of(self, other: Filter<T>) -> Bool {
  identical(@hash, other.hash)
    and @capacity == other.capacity
    and @stored.has_settings_of(other.stored)
}

pub spec fn Filter.hash_function(self) -> fn(T) -> u64 { @hash }

// Whether the bytes hold the filter and its hash of the sample, laid out as README.md says.
pub spec fn Filter.is_saved_as(self, bytes: [u8], sample: T) -> Bool {
  saved.is_saved_form(bytes, @capacity, @stored, @hash(sample))
}

// Terms about lists.

// Whether the filter has one more copy than `before` for each of the items, and differs in nothing
// else that a lookup can see.
pub spec fn Filter.has_gained(self, items: [T], before: Filter<T>) -> Bool {
  opaque
  @size() == before.size() + items.size
    and @has_settings_of(before)
    and items.all(item => before.can_hash(item))
    and every hash: u64 {
      @stored.copies(hash)
        == before.stored.copies(hash) + items.count(item => before.confuses_hash(hash, item))
    }
}

// The filter that a single insertion gives, as proved.stet shows.
pub spec fn Filter.with_item(self, item: T) -> Filter<T> fails InsertError {
  var filter = self
  _ = filter.stored.insert(@hash_of(item))
  filter
}

// The filter that single insertions of the items give, if they all succeed.
pub spec fn Filter.one_at_a_time(self, items: [T]) -> Filter<T> fails InsertError {
  if items.is_empty() { return self }
  last = items.size - 1
  @one_at_a_time(items[..last]).with_item(items[last])
}

// Whether single insertions of the items succeed up to the refusal's position, and there fail for
// its reason.
pub spec fn Filter.refuses(self, items: [T], refusal: InsertAllError) -> Bool {
  refusal.position < items.size
    and @one_at_a_time(items[..refusal.position]) returns filter
    and filter.with_item(items[refusal.position]) fails refusal.reason
}

// Terms about hashes.
//
// These are a second way to speak of an item's hash, and users' releases need both. A user's hash
// function may panic, as one that overflows does. A proof supposes that a plain call of it returns,
// so the terms about items just call it. It never supposes that inside a recursion or a `count`, so
// the terms about lists use these, which have a value for every item. Run slow/releases.sh after
// changing either kind.

// The item's hash, or 0 if the user's function would panic on it.
pub spec fn Filter.hash_of(self, item: T) -> u64 {
  if @can_hash(item) { Hasher { hash: @hash }.call(item) } else { 0 }
}

pub spec fn Filter.can_hash(self, item: T) -> Bool { Hasher { hash: @hash }.call(item) returns _ }

// What `confuses` says, of a hash and an item.
pub spec fn Filter.confuses_hash(self, hash: u64, item: T) -> Bool {
  @stored.confuses(hash, @hash_of(item))
}

// A proof can only ask whether a named function returns, and not a stored one.
data Hasher<T> { hash: fn(T) -> u64 }

fn Hasher.call(self, item: T) -> u64 { @hash(item) }
