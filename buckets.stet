// The filter's memory: buckets of four slots, whose values are packed end to end with no spare
// bits. Slot `n` of bucket `b` is slot `4 * b + n` of the whole.

pub const slots_per_bucket = 4

// A slot is read by one 64-bit load, and may begin 7 bits into that load's first byte.
pub const max_width = 57

// With fewer bits, items have too few second buckets to choose from, and a large table can't fill.
pub const min_width = 8

// This many buckets of the widest slots still fit in a list, which holds at most 2^48 bytes.
pub const max_buckets = 1 << 43

pub type Width = Int where min_width <= it <= max_width
pub type BucketCount = Int where 1 <= it <= max_buckets

// The last slot's load runs past the slot, by less than this many bytes.
const padding = 8

pub type Buckets {
  pub readonly count: BucketCount,
  pub readonly width: Width,
  pub readonly max_value: u64,
  bytes: List<u8>,
}

// Every slot starts at 0.
pub fn Buckets.new(count: BucketCount, width: Width) -> Buckets {
  bytes = List.filled(count * slots_per_bucket * width / 8 + padding, u8(0))
  Buckets { count, width, max_value: (u64(1) << width) - 1, bytes }
}

pub fn Buckets.slot_count(self) -> Int { @count * slots_per_bucket }

pub fn Buckets.size_in_bytes(self) -> Int { @bytes.size }

pub fn Buckets.get(self, slot: Int) -> u64 {
  require 0 <= slot < @slot_count()

  bit = slot * @width
  (@bytes.load_le64(bit >> 3) >> (bit & 7)) & @max_value
}

pub fn Buckets.set(edit self, slot: Int, value: u64) {
  require 0 <= slot < @slot_count(), value <= @max_value

  bit = slot * @width
  others = @bytes.load_le64(bit >> 3) & ~(@max_value <<% (bit & 7))
  @bytes.store_le64(bit >> 3, others | (value <<% (bit & 7)))
}

// Returns the bucket's first slot that holds the value.
pub fn Buckets.find(self, bucket: Int, value: u64) -> Int? {
  require 0 <= bucket < @count, value <= @max_value

  first = bucket * slots_per_bucket
  for slot in first..first + slots_per_bucket {
    if @get(slot) == value { return slot }
  }

  none
}

pub fn Buckets.has(self, bucket: Int, value: u64) -> Bool {
  require 0 <= bucket < @count, value <= @max_value

  @find(bucket, value) is not none
}
