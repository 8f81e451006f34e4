// The cuckoo table itself. It sees only the items' 64-bit hashes. Taking insertions back is in
// undoing/table.stet.
//
// Careful: saved filters depend on where a hash goes and on which fingerprints are evicted, so a
// change to either has to keep the old way for them. tests/version_1.tests checks that.

part undoing/table, proofs/fingerprints

import splitmix
import ./buckets {
  BucketCount, Buckets, Width, packed_size, same_packed_is_same_buckets, same_slots_is_same_buckets,
  slots_per_bucket, undoing_restores,
}
import ./sizing { Shape }

// What an empty slot holds. No fingerprint is 0.
const vacant: u64 = 0

// An insertion gives up after this many evictions.
const max_evictions = 250

type EvictionCount = Int where 0 <= it <= max_evictions

// Why an insertion failed. `crowded` means that no room was found for the item. Either the filter
// is nearly full, or repeated items are competing for a few buckets, which can happen even in a
// nearly empty one. `too_many_copies` means that both of the item's buckets hold nothing but its
// fingerprint.
pub type InsertError = crowded | too_many_copies

InsertError is Shown {
  fn text(self) -> Text {
    match self {
      :crowded => "the filter is too crowded to take the item"
      :too_many_copies =>
        "the filter already holds 8 copies of the item, or of items that look like it"
    }
  }
}

// A fingerprint, and one of the two buckets that may hold it.
data Entry { bucket: Int, fingerprint: u64 }

// The number of buckets is even, which `other_bucket` relies on.
pub type Table { buckets: Buckets, pub readonly seed: u64, pub readonly size: Size }
  where buckets.count % 2 == 0
  claim @size == occupied_slots(@buckets)

pub fn Table.new(bucket_count: BucketCount, width: Width, seed: u64) -> Table {
  require bucket_count % 2 == 0
  claim result.shape() == Shape { bucket_count, width } and result.seed == seed
  claim result.size == 0 and every hash: u64 { result.copies(hash) == 0 }
  claim every hash: u64 { result.has_vacancy_for(hash) }

  Table { buckets: Buckets.new(bucket_count, width), seed, size: 0 }
}

// Makes the table whose `packed()` is these bytes. Any fingerprint may be in any bucket, so every
// such table is a sound one, once its size has been counted.
pub fn Table.unpack(shape: Shape, seed: u64, packed: [u8]) -> Table {
  require packed.size == packed_size(shape.bucket_count, shape.width)
  claim result.shape() == shape and result.seed == seed and result.packed() == packed

  buckets = Buckets.unpack(shape.bucket_count, shape.width, packed)
  var size = 0
  for slot in 0..buckets.slot_count() { size += Int(buckets.get(slot) != vacant) }
  Table { buckets, seed, size }
}

pub fn Table.size_in_bytes(self) -> Int { @buckets.size_in_bytes() }

pub fn Table.shape(self) -> Shape {
  Shape { bucket_count: @buckets.count, width: @buckets.width }
}

pub fn Table.packed(self) -> [u8] {
  claim result.size == packed_size(@shape().bucket_count, @shape().width)

  @buckets.packed()
}

pub fn Table.may_contain(self, hash: u64) -> Bool {
  claim result == (@copies(hash) > 0)
  claim terminates
  claim never allocates

  Entry { bucket, fingerprint } = entry_for(@buckets, hash)
  other = other_bucket(@buckets.count, bucket, fingerprint)

  // `|` reads both buckets at once, so that their cache misses overlap.
  @buckets.has(bucket, fingerprint) | @buckets.has(other, fingerprint)
}

// Stores another copy of the hash's fingerprint, and returns what `take_back` needs to undo that.
pub fn Table.insert(edit self, hash: u64) -> Trail fails InsertError {
  claim if fails { identical(self, old self) } else { @has_changed_by(1, hash, old self) }
  claim (fails :too_many_copies) == ((old self).copies(hash) == 2 * slots_per_bucket)
  claim if (old self).has_vacancy_for(hash) { succeeds }
  claim if succeeds { @came_from(old self, result) }
  claim terminates
  claim never allocates

  Entry { bucket, fingerprint } = entry_for(@buckets, hash)
  other = other_bucket(@buckets.count, bucket, fingerprint)
  trail = if @buckets.find_in_either(bucket, other, vacant) is some(slot) {
    put(edit @buckets, slot, fingerprint)
    proof either_bucket_is_alike(@buckets.count, bucket, slot / slots_per_bucket, fingerprint)
    Trail { room: slot }
  } else if holds_only(@buckets, bucket, fingerprint) and holds_only(@buckets, other, fingerprint) {
    fail :too_many_copies
  } else {
    // The choices come from the seed and the hash, so there's no generator for a failure to rewind.
    var choices = @seed ^ hash
    start = if splitmix.next(edit choices) % 2 == 0 { bucket } else { other }
    force_into(edit @buckets, start, fingerprint, choices, max_evictions) else fail :crowded
  }

  @size += 1
  proof entries_give_hashes(old self, self, 1, hash)
  trail
}

// Removes one copy of the hash's fingerprint, and returns whether there was one.
pub fn Table.remove(edit self, hash: u64) -> Bool {
  claim result == ((old self).copies(hash) > 0)
  claim if result { @has_changed_by(-1, hash, old self) } else { identical(self, old self) }
  claim terminates
  claim never allocates

  Entry { bucket, fingerprint } = entry_for(@buckets, hash)
  other = other_bucket(@buckets.count, bucket, fingerprint)
  slot = @buckets.find_in_either(bucket, other, fingerprint) else return false
  put(edit @buckets, slot, vacant)
  @size -= 1
  proof either_bucket_is_alike(@buckets.count, bucket, slot / slots_per_bucket, fingerprint)
  proof entries_give_hashes(old self, self, -1, hash)
  true
}

// Puts a fingerprint in a full bucket, by evicting one that's there to its other bucket, which may
// evict another in turn. If that finds no room, each call undoes its own eviction and returns
// none.
fn force_into(
  edit buckets: Buckets,
  bucket: Int,
  fingerprint: u64,
  choices: u64,
  evictions_left: EvictionCount,
) -> Trail? {
  require buckets.count % 2 == 0, 0 <= bucket < buckets.count, fingerprint <= buckets.max_value
  proved require fingerprint != vacant, buckets.count_in(bucket, vacant) == 0
  decreases evictions_left
  claim buckets.count == old buckets.count and buckets.width == old buckets.width
  claim if result is none { identical(buckets, old buckets) }
  claim if result is some(trail) { 1 <= trail.evictions <= evictions_left }
  claim if result is some(trail) {
    trail.room < buckets.slot_count() and trail.choices == choices
  }

  claim if result is some(trail) {
    rewound(buckets.count, buckets.slots(), trail)
      == Rewound { slots: (old buckets).slots(), entry: Entry { bucket, fingerprint } }
  }

  claim if result is not none { occupied_slots(buckets) == occupied_slots(old buckets) + 1 }
  claim if result is not none {
    every entry: Entry {
      copies_of(buckets, entry)
        == copies_of(old buckets, entry)
          + Int(are_alike(buckets.count, entry, Entry { bucket, fingerprint }))
    }
  }

  if evictions_left == 0 { return none }

  // Trying all four before choosing at random makes the chain several times shorter, and their
  // cache misses overlap.
  first = bucket * slots_per_bucket
  for slot in first..first + slots_per_bucket {
    // Each resident's other bucket is full, so whichever is evicted below has to evict in turn.
    invariant every tried in first..slot {
      buckets.count_in(other_bucket(buckets.count, bucket, buckets.slots()[tried]), vacant) == 0
    }

    resident = buckets.get(slot)
    if buckets.find(other_bucket(buckets.count, bucket, resident), vacant) is some(room) {
      put(edit buckets, room, resident)
      put(edit buckets, slot, fingerprint)
      return Trail { room, evictions: 1, choices, last_offset: slot - first }
    }
  }

  var later_choices = choices
  slot = first + Int(splitmix.next(edit later_choices) % slots_per_bucket)
  evicted = buckets.get(slot)
  put(edit buckets, slot, fingerprint)
  spec changed = buckets
  next = other_bucket(buckets.count, bucket, evicted)
  if force_into(edit buckets, next, evicted, later_choices, evictions_left - 1) is some(rest) {
    return Trail { ..rest, evictions: rest.evictions + 1, choices }
  }

  put(edit buckets, slot, evicted)
  proof undoing_restores(old buckets, changed, buckets, slot)
  none
}

// Writes a slot. Its claims say what that does to the fingerprints that can be found.
inline fn put(edit buckets: Buckets, slot: Int, value: u64) {
  require 0 <= slot < buckets.slot_count(), value <= buckets.max_value
  proved require buckets.count % 2 == 0
  spec replaced = (old buckets).slots()[slot]
  spec bucket = slot / slots_per_bucket
  claim buckets.count == old buckets.count and buckets.width == old buckets.width
  claim buckets.max_value == old buckets.max_value
  claim buckets.slots() == (old buckets).slots().with_item_at(slot, value)
  claim buckets.differs_only_at(slot, old buckets)
  claim occupied_slots(buckets)
    == occupied_slots(old buckets) + Int(value != vacant) - Int(replaced != vacant)
  claim every entry: Entry {
    copies_of(buckets, entry)
      == copies_of(old buckets, entry)
        + Int(are_alike(buckets.count, entry, Entry { bucket, fingerprint: value }))
        - Int(are_alike(buckets.count, entry, Entry { bucket, fingerprint: replaced }))
  } by {
    write_changes_copies(old buckets, buckets, slot, value, entry)
  }

  buckets.set(slot, value)
}

// Reads the hash as a fraction, whose leading part picks the bucket and whose remainder picks the
// fingerprint, so that the two are independent. It's mixed first, since many hashes leave their top
// bits at 0.
fn entry_for(buckets: Buckets, hash: u64) -> Entry {
  claim 0 <= result.bucket < buckets.count and 1 <= result.fingerprint <= buckets.max_value

  // The mixed hashes are shared out evenly, among every pair of a bucket and a fingerprint.
  spec fingerprint_count = (1 << buckets.width) - 1
  claim result.bucket * fingerprint_count + Int(result.fingerprint) - 1
    == splitmix.mix(hash) * (buckets.count * fingerprint_count) / (1 << 64)

  mixed = splitmix.mix(hash)
  count = u64(buckets.count)
  remainder = mixed *% count
  Entry {
    bucket: Int(mixed.mul_high(count)),
    fingerprint: remainder.mul_high(buckets.max_value) + 1,
  }
}

// A fingerprint's two buckets add up to an odd number that it picks, modulo the even `count`. So
// each leads to the other, and they're never the same. The usual XOR would need `count` to be a
// power of two, which can double the table.
fn other_bucket(count: BucketCount, bucket: Int, fingerprint: u64) -> Int {
  require 0 <= bucket < count, count % 2 == 0
  claim 0 <= result < count and result != bucket

  sum = 2 * Int(splitmix.mix(fingerprint).mul_high(u64(count / 2))) + 1
  if bucket <= sum { sum - bucket } else { sum - bucket + count }
}

fn holds_only(buckets: Buckets, bucket: Int, fingerprint: u64) -> Bool {
  require 0 <= bucket < buckets.count
  claim result == (buckets.count_in(bucket, fingerprint) == slots_per_bucket)

  for offset in 0..slots_per_bucket {
    if buckets.get(bucket * slots_per_bucket + offset) != fingerprint { return false }
  }

  true
}

// The claims above are written in terms of these definitions.

// How many copies of the hash's fingerprint are in its two buckets.
pub spec fn Table.copies(self, hash: u64) -> Int {
  claim 0 <= result <= 2 * slots_per_bucket

  copies_of(@buckets, entry_for(@buckets, hash))
}

// Whether two hashes have the same fingerprint and buckets, so that the table can't tell them
// apart.
pub spec fn Table.confuses(self, a: u64, b: u64) -> Bool {
  are_alike(@buckets.count, entry_for(@buckets, a), entry_for(@buckets, b))
}

// Whether the table differs from `before` by `change` copies of one hash, and by nothing else that
// a lookup can see.
pub spec fn Table.has_changed_by(self, change: Int, hash: u64, before: Table) -> Bool {
  @size == before.size + change and @has_settings_of(before) and every other: u64 {
    @copies(other) == before.copies(other) + if before.confuses(other, hash) { change } else { 0 }
  }
}

pub spec fn Table.has_settings_of(self, other: Table) -> Bool {
  @shape() == other.shape() and @seed == other.seed
}

pub spec fn Table.has_vacancy_for(self, hash: u64) -> Bool {
  Entry { bucket, fingerprint } = entry_for(@buckets, hash)
  other = other_bucket(@buckets.count, bucket, fingerprint)
  @buckets.count_in(bucket, vacant) + @buckets.count_in(other, vacant) > 0
}

pub spec fn Table.is_slot_for(self, hash: u64, slot: Int) -> Bool {
  Entry { bucket, fingerprint } = entry_for(@buckets, hash)
  [bucket, other_bucket(@buckets.count, bucket, fingerprint)].has(slot / slots_per_bucket)
}

spec fn occupied_slots(buckets: Buckets) -> Int { buckets.slots().count(value => value != vacant) }

spec fn is_possible(count: BucketCount, entry: Entry) -> Bool {
  count % 2 == 0 and 0 <= entry.bucket < count and entry.fingerprint != vacant
}

spec fn copies_of(buckets: Buckets, entry: Entry) -> Int {
  if not is_possible(buckets.count, entry) { return 0 }
  other = other_bucket(buckets.count, entry.bucket, entry.fingerprint)
  buckets.count_in(entry.bucket, entry.fingerprint) + buckets.count_in(other, entry.fingerprint)
}

spec fn are_alike(count: BucketCount, a: Entry, b: Entry) -> Bool {
  is_possible(count, a)
    and a.fingerprint == b.fingerprint
    and (a.bucket == b.bucket or other_bucket(count, a.bucket, a.fingerprint) == b.bucket)
}
