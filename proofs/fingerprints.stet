// Lemmas about how many copies of a fingerprint can be found.

part of fingerprints

proof fn write_changes_copies(
  before: Buckets,
  after: Buckets,
  slot: Int,
  value: u64,
  entry: Entry,
) {
  require 0 <= slot < before.slots().size, after.count == before.count
  require after.slots() == before.slots().with_item_at(slot, value)

  spec bucket = slot / slots_per_bucket
  claim copies_of(after, entry)
    == copies_of(before, entry)
      + Int(are_alike(before.count, entry, Entry { bucket, fingerprint: value }))
      - Int(are_alike(before.count, entry, Entry { bucket, fingerprint: before.slots()[slot] }))

  if is_possible(before.count, entry) {
    write_changes_count(before, after, slot, value, entry.bucket, entry.fingerprint)
    other = other_bucket(before.count, entry.bucket, entry.fingerprint)
    write_changes_count(before, after, slot, value, other, entry.fingerprint)
  }
}

proof fn write_changes_count(
  before: Buckets,
  after: Buckets,
  slot: Int,
  value: u64,
  bucket: Int,
  counted: u64,
) {
  require 0 <= slot < before.slots().size, after.count == before.count
  require after.slots() == before.slots().with_item_at(slot, value)
  claim after.count_in(bucket, counted)
    == before.count_in(bucket, counted)
      + if slot / slots_per_bucket == bucket {
        Int(value == counted) - Int(before.slots()[slot] == counted)
      } else {
        0
      }
}

// It makes no difference which of its two buckets a fingerprint is in.
proof fn either_bucket_is_alike(count: BucketCount, bucket: Int, chosen: Int, fingerprint: u64) {
  require 0 <= bucket < count, count % 2 == 0
  require chosen == bucket or chosen == other_bucket(count, bucket, fingerprint)
  claim every entry: Entry {
    are_alike(count, entry, Entry { bucket: chosen, fingerprint })
      == are_alike(count, entry, Entry { bucket, fingerprint })
  }
}

proof fn same_shape_gives_same_entry(a: Buckets, b: Buckets, hash: u64) {
  require a.count == b.count, a.width == b.width
  claim entry_for(a, hash) == entry_for(b, hash)
}

proof fn entries_give_hashes(before: Table, after: Table, change: Int, hash: u64) {
  require after.has_settings_of(before), after.size == before.size + change
  require every entry: Entry {
    copies_of(after.buckets, entry)
      == copies_of(before.buckets, entry)
        + if are_alike(before.buckets.count, entry, entry_for(before.buckets, hash)) {
          change
        } else {
          0
        }
  }

  claim after.has_changed_by(change, hash, before)

  prove every other: u64 {
    after.copies(other)
      == before.copies(other) + if before.confuses(other, hash) { change } else { 0 }
  } by {
    same_shape_gives_same_entry(after.buckets, before.buckets, other)
  }
}

pub proof fn only_table_with_its_bytes(table: Table) {
  claim every other: Table {
    if other.has_settings_of(table) and other.packed() == table.packed() { identical(other, table) }
  } by {
    if other.has_settings_of(table) and other.packed() == table.packed() {
      same_packed_is_same_buckets(other.buckets, table.buckets)
    }
  }
}
