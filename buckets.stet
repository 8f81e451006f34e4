// The filter's memory: buckets of four slots, whose values are packed end to end with no spare
// bits. Slot `n` of bucket `b` is slot `4 * b + n` of the whole.

part proofs/buckets

import cursor/low_bits { bit_at }

pub const slots_per_bucket = 4

// A slot is read by one 64-bit load, and may begin 7 bits into that load's first byte.
pub const max_width = 57

// With fewer bits, items have too few second buckets to choose from, and a large table can't fill.
pub const min_width = 8

// This many buckets of the widest slots still fit in a list, which holds at most 2^48 bytes.
pub const max_buckets = 1 << 43

pub type Width = Int where min_width <= it <= max_width
pub type BucketCount = Int where 1 <= it <= max_buckets

// Up to this width, one 64-bit load reads a whole bucket, and its slots are compared all at once.
const max_narrow_width = 16

// The last slot's load runs past the slot, by less than this many bytes.
const padding = 8

pub type Buckets {
  pub readonly count: BucketCount,
  pub readonly width: Width,
  pub readonly max_value: u64,
  // The lowest and the highest bit of each slot in a narrow bucket.
  low_bits: u64,
  high_bits: u64,
  // Only `bits_from`, `set` and `packed` may touch these, since proved.stet counts their calls.
  bytes: List<u8>,
} where bytes.size == count * slots_per_bucket * width / 8 + padding
  claim @max_value == (u64(1) << @width) - 1
  claim @low_bits == low_bits_of(@width) and @high_bits == @low_bits <<% (@width - 1)
  // The padding stays 0, so it needn't be saved.
  claim is_clear_from(@bytes, @count * slots_per_bucket * @width)

// Every slot starts at 0.
pub fn Buckets.new(count: BucketCount, width: Width) -> Buckets {
  claim result.count == count and result.width == width
  claim every value in result.slots() { value == 0 }

  Buckets.of_bytes(count, width, List.filled(packed_size(count, width) + padding, u8(0)))
}

// Makes the buckets whose `packed()` is these bytes. Any bytes of the right size will do. They're
// copied over whatever is in `bytes`, so nothing is allocated if that has room.
pub fn Buckets.unpack(
  count: BucketCount,
  width: Width,
  packed: [u8],
  take bytes: List<u8> = [],
) -> Buckets {
  require count % 2 == 0, packed.size == packed_size(count, width)
  claim result.count == count and result.width == width and result.packed() == packed

  bytes.clear()
  bytes.reserve_exact(packed.size + padding)
  bytes.extend(packed)
  bytes.grow_by(padding, 0)
  Buckets.of_bytes(count, width, bytes)
}

fn Buckets.of_bytes(count: BucketCount, width: Width, take bytes: List<u8>) -> Buckets {
  require bytes.size == packed_size(count, width) + padding
  proved require is_clear_from(bytes, count * slots_per_bucket * width)

  low_bits = low_bits_of(width)
  high_bits = low_bits << (width - 1)
  Buckets { count, width, max_value: (u64(1) << width) - 1, low_bits, high_bits, bytes }
}

pub fn packed_size(count: BucketCount, width: Width) -> Int { count * slots_per_bucket * width / 8 }

fn low_bits_of(width: Width) -> u64 {
  if width > max_narrow_width { return 0 }
  one = u64(1)
  one | (one << width) | (one << (2 * width)) | (one << (3 * width))
}

pub fn Buckets.slot_count(self) -> Int { @count * slots_per_bucket }

pub fn Buckets.size_in_bytes(self) -> Int { @bytes.size }

// All the slots as they lie in memory, without the padding. An odd count could end inside a byte.
pub fn Buckets.packed(self) -> [u8] {
  require @count % 2 == 0
  claim result.size == packed_size(@count, @width)

  @bytes[..@bytes.size - padding]
}

pub fn Buckets.get(self, slot: Int) -> u64 {
  require 0 <= slot < @slot_count()
  claim result == @slots()[slot] and result <= @max_value

  @bits_from(slot) & @max_value
}

// Returns the slot's bits, with those of the slots after it above them.
inline fn Buckets.bits_from(self, slot: Int) -> u64 {
  require 0 <= slot < @slot_count()

  bit = slot * @width
  @bytes.load_le64(bit >> 3) >> (bit & 7)
}

pub fn Buckets.set(edit self, slot: Int, value: u64) {
  require 0 <= slot < @slot_count(), value <= @max_value
  claim @count == old @count and @width == old @width and @max_value == old @max_value
  claim @slots() == (old self).slots().with_item_at(slot, value)
  claim @differs_only_at(slot, old self)

  bit = slot * @width
  others = @bytes.load_le64(bit >> 3) & ~(@max_value <<% (bit & 7))
  word = others | (value <<% (bit & 7))
  @bytes.store_le64(bit >> 3, word)
  proof store_replaces_bits(old @bytes, @bytes, bit, @width, value, word)
  proof replaced_bits_are_one_slot(old self, self, slot, value)
}

// Which slot holds a value is unpredictable, so the searches below avoid branching on it.

pub inline fn Buckets.has(self, bucket: Int, value: u64) -> Bool {
  require 0 <= bucket < @count, value <= @max_value
  claim result == (@count_in(bucket, value) > 0)

  if @width <= max_narrow_width { return @marks(bucket, value) != 0 }
  first = bucket * slots_per_bucket
  (@get(first) == value)
    | (@get(first + 1) == value)
    | (@get(first + 2) == value)
    | (@get(first + 3) == value)
}

// Returns the bucket's first slot that holds the value.
pub inline fn Buckets.find(self, bucket: Int, value: u64) -> Int? {
  require 0 <= bucket < @count, value <= @max_value
  claim (result is none) == (@count_in(bucket, value) == 0)
  claim if result is some(slot) {
    0 <= slot < @slot_count() and slot / slots_per_bucket == bucket
  }

  claim if result is some(slot) { @slots()[slot] == value }

  offset = @slots_before(bucket, value)
  if offset < slots_per_bucket { bucket * slots_per_bucket + offset } else { none }
}

// Returns the first slot that holds the value, in `bucket` or else in `other`. Both buckets are
// always read, so that their cache misses overlap.
pub inline fn Buckets.find_in_either(self, bucket: Int, other: Int, value: u64) -> Int? {
  require 0 <= bucket < @count, 0 <= other < @count, value <= @max_value
  claim (result is none) == (@count_in(bucket, value) + @count_in(other, value) == 0)
  claim if result is some(slot) { 0 <= slot < @slot_count() }
  claim if result is some(slot) {
    @slots()[slot] == value and [bucket, other].has(slot / slots_per_bucket)
  }

  here = @slots_before(bucket, value)
  there = @slots_before(other, value)
  if min(here, there) == slots_per_bucket { return none }
  slot_here = bucket * slots_per_bucket + here
  slot_there = other * slots_per_bucket + there
  if here < slots_per_bucket { slot_here } else { slot_there }
}

// Counts the bucket's slots before the first that holds the value, which is all four if none does.
inline fn Buckets.slots_before(self, bucket: Int, value: u64) -> Int {
  require 0 <= bucket < @count, value <= @max_value
  claim 0 <= result <= slots_per_bucket
  claim result == @first_offset(bucket, value)

  if @width <= max_narrow_width {
    marks = @marks(bucket, value)
    return ((marks -% 1) & ~marks & @high_bits).count_ones()
  }

  first = bucket * slots_per_bucket
  var count = slots_per_bucket
  for offset in reverse 0..slots_per_bucket {
    if @get(first + offset) == value { count = offset }
  }

  count
}

// Sets the top bit of a narrow bucket's first slot that holds the value, and no bit below it. The
// XOR turns that slot to 0, which is the only number that gains a top bit when 1 is subtracted. The
// borrow may mark later slots wrongly.
inline fn Buckets.marks(self, bucket: Int, value: u64) -> u64 {
  require 0 <= bucket < @count, value <= @max_value
  proved require @width <= max_narrow_width
  claim (result == 0) == (@first_offset(bucket, value) == slots_per_bucket)
  claim ((result -% 1) & ~result & @high_bits).count_ones() == @first_offset(bucket, value)

  proof narrow_search_is_right(self, bucket, value)
  differences = @bits_from(bucket * slots_per_bucket) ^ (value *% @low_bits)
  (differences -% @low_bits) & ~differences & @high_bits
}

// The claims above are written in terms of these definitions.

// The value of every slot, in order.
pub spec fn Buckets.slots(self) -> [u64] {
  claim result.size == @count * slots_per_bucket

  range_list(0, @count * slots_per_bucket).map(slot => number_at(@bytes, slot * @width, @width))
}

// How many of the bucket's slots hold the value.
pub spec fn Buckets.count_in(self, bucket: Int, value: u64) -> Int {
  if not (0 <= bucket < @count) { return 0 }
  first = bucket * slots_per_bucket
  Int(@slots()[first] == value)
    + Int(@slots()[first + 1] == value)
    + Int(@slots()[first + 2] == value)
    + Int(@slots()[first + 3] == value)
}

spec fn Buckets.first_offset(self, bucket: Int, value: u64) -> Int {
  require 0 <= bucket < @count

  first = bucket * slots_per_bucket
  first_of(value, @slots()[first], @slots()[first + 1], @slots()[first + 2], @slots()[first + 3])
}

spec fn first_of(value: u64, a: u64, b: u64, c: u64, d: u64) -> Int {
  if a == value {
    0
  } else if b == value {
    1
  } else if c == value {
    2
  } else if d == value {
    3
  } else {
    4
  }
}

// Whether the two are the same in every bit of memory, padding included, outside one slot.
pub spec fn Buckets.differs_only_at(self, slot: Int, other: Buckets) -> Bool {
  opaque
  @count == other.count
    and @width == other.width
    and same_bits_outside(@bytes, other.bytes, slot * @width, @width)
}

spec fn same_bits_outside(a: [u8], b: [u8], at: Int, width: Int) -> Bool {
  every bit in 0..8 * a.size { at <= bit < at + width or bit_at(a, bit) == bit_at(b, bit) }
}

spec fn is_clear_from(bytes: [u8], at: Int) -> Bool {
  opaque
  at >= 0 and every bit in at..8 * bytes.size { bit_at(bytes, bit) == 0 }
}

// The number that's stored in `width` bits, from bit `at` on.
spec fn number_at(bytes: [u8], at: Int, width: Width) -> u64 {
  opaque
  if at < 0 or at / 8 + 8 > bytes.size { return 0 }
  (bytes.load_le64(at / 8) >> (at % 8)) & ((u64(1) << width) - 1)
}
