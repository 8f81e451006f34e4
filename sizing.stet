// Works out the table that a capacity and a false-positive rate call for.

part proofs/sizing

import ./buckets { BucketCount, Width, max_width, min_width, slots_per_bucket }

// Twice this would need more than `max_buckets`, which is as many as a list can hold.
pub const max_capacity = 1 << 44

// Insertions begin to fail when a large table is about 96.3% full.
const load_percent = 95

// A small table's luck varies more, by up to some 30 items in a million trials.
const spare_slots = 64

const possible_hashes = 18_446_744_073_709_551_616.0  // 2^64

// Why a filter couldn't be made. `rate_too_low` means that the widest fingerprints can't be relied
// on for that rate. They give up to 5.3e-17, and items that share a whole hash add
// `capacity / 2^63`.
pub type SettingsError = capacity_out_of_range | rate_out_of_range | rate_too_low

SettingsError is Shown {
  fn text(self) -> Text {
    match self {
      :capacity_out_of_range => "the capacity has to be from 0 to {max_capacity}"
      :rate_out_of_range => "the false-positive rate has to be more than 0 and less than 1"
      :rate_too_low => "a 64-bit hash and {max_width}-bit fingerprints can't ensure that false-positive rate at that capacity"
    }
  }
}

pub data Shape { bucket_count: BucketCount, width: Width } where bucket_count % 2 == 0

// Chooses the narrowest fingerprints that meet the rate when the filter is at capacity.
pub fn shape_for(capacity: Int, false_positive_rate: F64) -> Shape fails SettingsError {
  claim (fails :capacity_out_of_range) == not (0 <= capacity <= max_capacity)
  claim (fails :rate_out_of_range)
    == (0 <= capacity <= max_capacity and not (0.0 < false_positive_rate < 1.0))
  claim if is_within_reach(capacity, false_positive_rate) { succeeds }
  claim if succeeds { suits(result, capacity, false_positive_rate) }
  claim if succeeds { result.is_for(capacity) }
  claim terminates

  if not (0 <= capacity <= max_capacity) { fail :capacity_out_of_range }
  if not (0.0 < false_positive_rate < 1.0) { fail :rate_out_of_range }  // This refuses NaN too.

  bucket_count = bucket_count_for(capacity)
  for width in min_width..max_width + 1 {
    // The width before this one didn't meet the rate.
    invariant is_too_narrow(bucket_count, width - 1, capacity, false_positive_rate)

    shape = Shape { bucket_count, width }
    if shape.rate_when_holding(capacity) <= false_positive_rate {
      proof first_fit_is_narrowest(shape, capacity, false_positive_rate)
      return shape
    }
  }

  proof widest_rate_is_low(Shape { bucket_count, width: max_width }, capacity)
  fail :rate_too_low
}

// Whether `shape_for` gives the shape for that capacity, at some rate.
pub fn Shape.is_for(self, capacity: Int) -> Bool {
  claim result
    == (0 <= capacity <= 1 << 44 and has_room_for(self, capacity) and (capacity > 0 or @width == 8))

  0 <= capacity <= max_capacity
    and @bucket_count == bucket_count_for(capacity)
    and (capacity > 0 or @width == min_width)
}

// Saved filters are checked against this, so a change to it needs a new version of their format.
fn bucket_count_for(capacity: Int) -> BucketCount {
  require 0 <= capacity <= max_capacity

  slot_count = (capacity * 100).ceil_div(load_percent) + spare_slots
  2 * slot_count.ceil_div(2 * slots_per_bucket)
}

// An upper bound on the expected false-positive rate. A hash picks a bucket and a fingerprint, and
// two such picks match each stored item. The hashes can't be shared out quite evenly, so one pick
// may get one more than its share, which matters when the fingerprints are very wide.
fn Shape.rate_when_holding(self, items: Int) -> F64 {
  picks = F64(@bucket_count) * F64((1 << @width) - 1)
  2.0 * F64(items) * (1.0 / picks + 1.0 / possible_hashes)
}

// The claims above are written in terms of these definitions.

// The settings that README.md says are always accepted. 1.1e-19 is a little over 1 / 2^63.
pub spec fn is_within_reach(capacity: Int, rate: F64) -> Bool {
  0 <= capacity <= 1 << 44 and 5.3e-17 + F64(capacity) * 1.1e-19 <= rate < 1.0
}

// Whether a table has the room and the fingerprints for those settings, and no more than it needs.
pub spec fn suits(shape: Shape, capacity: Int, rate: F64) -> Bool {
  has_room_for(shape, capacity) and is_narrowest_for(shape, capacity, rate)
}

// It's at most 95% full without its 64 spare slots, and is rounded up to a pair of buckets.
spec fn has_room_for(shape: Shape, capacity: Int) -> Bool {
  slots = 4 * shape.bucket_count - 64
  95 * (slots - 8) < 100 * capacity <= 95 * slots
}

// The factors near 1 allow for rounding.
spec fn is_narrowest_for(shape: Shape, capacity: Int, rate: F64) -> Bool {
  Shape { bucket_count, width } = shape
  expected_rate(capacity, bucket_count, width) <= 1.000_001 * rate
    and (width == 8 or expected_rate(capacity, bucket_count, width - 1) > 0.999_999 * rate)
}

// Each item sits in one of its two buckets, so it's mistaken for 2 of the pairs of a bucket and a
// nonzero fingerprint. Each pair may also get one more than its share of the 2^64 hashes.
spec fn expected_rate(items: Int, bucket_count: BucketCount, width: Width) -> F64 {
  2.0 * F64(items) / F64(bucket_count) / F64((1 << width) - 1)
    + F64(items) / 9_223_372_036_854_775_808.0
}
