// The cuckoo table itself. It sees only the items' 64-bit hashes.

import splitmix
import ./buckets { BucketCount, Buckets, Width, slots_per_bucket }

// What an empty slot holds. No fingerprint is 0.
const vacant: u64 = 0

// An insertion gives up after this many evictions.
const max_evictions = 250

// Why an insertion failed. `crowded` means that no room was found, and a larger filter would help.
// `too_many_copies` means that both of the item's buckets hold nothing but its fingerprint.
pub type InsertError = crowded | too_many_copies

InsertError is Shown {
  fn text(self) -> Text {
    match self {
      :crowded => "the filter is too crowded to take the item"
      :too_many_copies =>
        "the filter already holds 8 copies of the item, or of items that look like it"
    }
  }
}

// A fingerprint, and one of the two buckets that may hold it.
data Entry { bucket: Int, fingerprint: u64 }

// The number of buckets is even, which `other_bucket` relies on.
pub type Table { buckets: Buckets, seed: u64, pub readonly size: Size } where buckets.count % 2 == 0

pub fn Table.new(bucket_count: BucketCount, width: Width, seed: u64) -> Table {
  require bucket_count % 2 == 0

  Table { buckets: Buckets.new(bucket_count, width), seed, size: 0 }
}

pub fn Table.size_in_bytes(self) -> Int { @buckets.size_in_bytes() }

pub fn Table.may_contain(self, hash: u64) -> Bool {
  Entry { bucket, fingerprint } = entry_for(@buckets, hash)
  other = other_bucket(@buckets.count, bucket, fingerprint)

  // `|` reads both buckets at once, so that their cache misses overlap.
  @buckets.has(bucket, fingerprint) | @buckets.has(other, fingerprint)
}

pub fn Table.insert(edit self, hash: u64) fails InsertError {
  Entry { bucket, fingerprint } = entry_for(@buckets, hash)
  other = other_bucket(@buckets.count, bucket, fingerprint)
  if @buckets.find_in_either(bucket, other, vacant) is some(slot) {
    @buckets.set(slot, fingerprint)
  } else if holds_only(@buckets, bucket, fingerprint) and holds_only(@buckets, other, fingerprint) {
    fail :too_many_copies
  } else {
    // The choices come from the seed and the hash, so there's no generator for a failure to rewind.
    var choices = @seed ^ hash
    start = if splitmix.next(edit choices) % 2 == 0 { bucket } else { other }
    if not force_into(edit @buckets, start, fingerprint, choices, max_evictions) { fail :crowded }
  }

  @size += 1
}

// Removes one copy of the hash's fingerprint, and returns whether there was one.
pub fn Table.remove(edit self, hash: u64) -> Bool {
  Entry { bucket, fingerprint } = entry_for(@buckets, hash)
  other = other_bucket(@buckets.count, bucket, fingerprint)
  slot = @buckets.find_in_either(bucket, other, fingerprint) else return false
  @buckets.set(slot, vacant)
  @size -= 1
  true
}

// Puts a fingerprint in a full bucket, by evicting one that's there to its other bucket, which may
// evict another in turn. If that finds no room, each call undoes its own eviction and returns
// false.
fn force_into(
  edit buckets: Buckets,
  bucket: Int,
  fingerprint: u64,
  choices: u64,
  evictions_left: Size,
) -> Bool {
  if evictions_left == 0 { return false }

  // Trying all four before choosing at random makes the chain several times shorter, and their
  // cache misses overlap.
  first = bucket * slots_per_bucket
  for slot in first..first + slots_per_bucket {
    resident = buckets.get(slot)
    if buckets.find(other_bucket(buckets.count, bucket, resident), vacant) is some(room) {
      buckets.set(room, resident)
      buckets.set(slot, fingerprint)
      return true
    }
  }

  var later_choices = choices
  slot = first + Int(splitmix.next(edit later_choices) % slots_per_bucket)
  evicted = buckets.get(slot)
  buckets.set(slot, fingerprint)
  next = other_bucket(buckets.count, bucket, evicted)
  if force_into(edit buckets, next, evicted, later_choices, evictions_left - 1) { return true }
  buckets.set(slot, evicted)
  false
}

// Reads the hash as a fraction, whose leading part picks the bucket and whose remainder picks the
// fingerprint, so that the two are independent. It's mixed first, since many hashes leave their top
// bits at 0.
fn entry_for(buckets: Buckets, hash: u64) -> Entry {
  mixed = splitmix.mix(hash)
  count = u64(buckets.count)
  remainder = mixed *% count
  Entry {
    bucket: Int(mixed.mul_high(count)),
    fingerprint: remainder.mul_high(buckets.max_value) + 1,
  }
}

// A fingerprint's two buckets add up to an odd number that it picks, modulo the even `count`. So
// each leads to the other, and they're never the same. The usual XOR would need `count` to be a
// power of two, which can double the table.
fn other_bucket(count: BucketCount, bucket: Int, fingerprint: u64) -> Int {
  sum = 2 * Int(splitmix.mix(fingerprint).mul_high(u64(count / 2))) + 1
  if bucket <= sum { sum - bucket } else { sum - bucket + count }
}

fn holds_only(buckets: Buckets, bucket: Int, fingerprint: u64) -> Bool {
  for offset in 0..slots_per_bucket {
    if buckets.get(bucket * slots_per_bucket + offset) != fingerprint { return false }
  }

  true
}
