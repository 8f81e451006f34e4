// Lemmas that relate the packed bytes to the slots, a bit at a time.

part of buckets

proof fn number_has_bits(bytes: [u8], at: Int, width: Width) {
  require 0 <= at, at / 8 + 8 <= bytes.size
  claim every k in 0..64 {
    has_bit(number_at(bytes, at, width), k) == (k < width and bit_at(bytes, at + k) == 1)
  }

  low_bits.shifted_load_matches(bytes, at)
}

proof fn same_bits_are_same_number(a: [u8], b: [u8], at: Int, width: Width) {
  require 0 <= at, at / 8 + 8 <= a.size, a.size == b.size
  require every bit in at..at + width { bit_at(a, bit) == bit_at(b, bit) }
  claim number_at(a, at, width) == number_at(b, at, width)

  number_has_bits(a, at, width)
  number_has_bits(b, at, width)
}

spec fn spliced(word: u64, shift: Int, width: Width, value: u64) -> u64 {
  require 0 <= shift < 8

  (word & ~(((u64(1) << width) - 1) <<% shift)) | (value <<% shift)
}

proof fn store_replaces_bits(
  before: [u8],
  after: [u8],
  at: Int,
  width: Width,
  value: u64,
  word: u64,
) {
  require 0 <= at, at / 8 + 8 <= before.size, after.size == before.size
  require value <= (u64(1) << width) - 1
  require word == spliced(before.load_le64(at / 8), at % 8, width, value),
    has_le64(after, at / 8, word)
  require every i in 0..before.size { at / 8 <= i < at / 8 + 8 or after[i] == before[i] }
  claim same_bits_outside(after, before, at, width)
  claim number_at(after, at, width) == value

  low_bits.load_matches(before, at / 8)
  low_bits.stored_word_matches(word, after, at / 8)

  number_has_bits(after, at, width)
  prove value & ((u64(1) << width) - 1) == value
}

proof fn replaced_bits_are_one_slot(before: Buckets, after: Buckets, slot: Int, value: u64) {
  require 0 <= slot < before.count * slots_per_bucket
  require after.count == before.count, after.width == before.width
  require same_bits_outside(after.bytes, before.bytes, slot * before.width, before.width)
  require number_at(after.bytes, slot * before.width, before.width) == value
  claim after.slots() == before.slots().with_item_at(slot, value)

  width = before.width
  prove every other in 0..before.slots().size {
    other == slot or after.slots()[other] == before.slots()[other]
  } by {
    same_bits_are_same_number(after.bytes, before.bytes, other * width, width)
  }
}

proof fn same_bits_are_same_byte(a: [u8], b: [u8], i: Int) {
  require 0 <= i < a.size, a.size == b.size
  require every bit in 8 * i..8 * i + 8 { bit_at(a, bit) == bit_at(b, bit) }
  claim a[i] == b[i]

  prove every k in 0..64 { has_bit(a[i], k) == has_bit(b[i], k) } by {
    if k < 8 { prove bit_at(a, 8 * i + k) == bit_at(b, 8 * i + k) }
  }
}

// Changing a slot and then putting its value back restores every byte.
pub proof fn undoing_restores(before: Buckets, changed: Buckets, after: Buckets, slot: Int) {
  require 0 <= slot < before.count * slots_per_bucket
  require changed.differs_only_at(slot, before), after.differs_only_at(slot, changed)
  require after.count == before.count, after.slots()[slot] == before.slots()[slot]
  claim identical(after, before)

  unfold after.differs_only_at(slot, changed)
  at = slot * before.width
  number_has_bits(before.bytes, at, before.width)
  number_has_bits(after.bytes, at, before.width)
  prove number_at(after.bytes, at, before.width) == number_at(before.bytes, at, before.width)

  prove every i in 0..before.bytes.size { after.bytes[i] == before.bytes[i] } by {
    same_bits_are_same_byte(after.bytes, before.bytes, i)
  }
}

pub proof fn same_packed_is_same_buckets(a: Buckets, b: Buckets) {
  require a.count % 2 == 0, a.count == b.count, a.width == b.width, a.packed() == b.packed()
  claim identical(a, b)

  end = a.packed().size
  prove every i in end..a.bytes.size { a.bytes[i] == b.bytes[i] } by {
    same_bits_are_same_byte(a.bytes, b.bytes, i)
  }
}

pub proof fn same_slots_is_same_buckets(a: Buckets, b: Buckets) {
  require a.count == b.count, a.width == b.width, a.slots() == b.slots()
  claim identical(a, b)

  prove every bit in 0..a.slot_count() * a.width {
    bit_at(a.bytes, bit) == bit_at(b.bytes, bit)
  } by {
    same_slot_has_same_bits(a, b, bit / a.width, bit % a.width)
  }

  prove every i in 0..a.bytes.size { a.bytes[i] == b.bytes[i] } by {
    same_bits_are_same_byte(a.bytes, b.bytes, i)
  }
}

proof fn same_slot_has_same_bits(a: Buckets, b: Buckets, slot: Int, k: Int) {
  require a.count == b.count, a.width == b.width, 0 <= slot < a.slot_count(), 0 <= k < a.width
  require a.slots()[slot] == b.slots()[slot]
  claim bit_at(a.bytes, slot * a.width + k) == bit_at(b.bytes, slot * a.width + k)

  number_has_bits(a.bytes, slot * a.width, a.width)
  number_has_bits(b.bytes, slot * a.width, a.width)
  prove has_bit(a.slots()[slot], k) == has_bit(b.slots()[slot], k)
}

// The value of a narrow bucket's slot, given the bucket's bits.
spec fn lane(word: u64, width: Width, offset: Int) -> u64 {
  require width <= max_narrow_width, 0 <= offset < slots_per_bucket

  (word >> (offset * width)) & ((u64(1) << width) - 1)
}

// A bucket begins at the start of a byte, or halfway through one if its width is odd. So at 15 bits
// a slot, as at 16, one load has all of it.
proof fn lane_is_slot(buckets: Buckets, bucket: Int, offset: Int) {
  require buckets.width <= max_narrow_width,
    0 <= bucket < buckets.count,
    0 <= offset < slots_per_bucket
  claim lane(buckets.bits_from(bucket * slots_per_bucket), buckets.width, offset)
    == buckets.slots()[bucket * slots_per_bucket + offset]

  width = buckets.width
  first = bucket * slots_per_bucket
  at = first * width
  word = buckets.bytes.load_le64(at / 8) >> (at % 8)
  prove at % 8 + offset * width + width <= 64
  low_bits.shifted_load_matches(buckets.bytes, at)
  number = number_at(buckets.bytes, at + offset * width, width)
  number_has_bits(buckets.bytes, at + offset * width, width)
  same_bits_are_same_word(lane(word, width, offset), number)
}

proof fn same_bits_are_same_word(a: u64, b: u64) {
  require every k in 0..64 { has_bit(a, k) == has_bit(b, k) }
  claim a == b by bits
}

spec fn first_lane(word: u64, width: Width, value: u64) -> Int {
  require width <= max_narrow_width

  first_of(
    value,
    lane(word, width, 0),
    lane(word, width, 1),
    lane(word, width, 2),
    lane(word, width, 3),
  )
}

spec fn in_each_lane(value: u64, width: Width) -> u64 {
  require width <= max_narrow_width

  value | (value <<% width) | (value <<% (2 * width)) | (value <<% (3 * width))
}

// Whether subtracting 1 from each lane of `differences` picks out lane `first`, or none if
// that's 4.
spec fn marks_lane(differences: u64, low: u64, high: u64, first: Int) -> Bool {
  marks = (differences -% low) & ~differences & high
  (marks == 0) == (first == 4) and ((marks -% 1) & ~marks & high).count_ones() == first
}

proof fn product_fills_lanes(value: u64, width: Width) {
  require width <= max_narrow_width, value <= (u64(1) << width) - 1
  claim value *% in_each_lane(1, width) == in_each_lane(value, width) by { cases width }
}

proof fn matches_become_zero(word: u64, width: Width, value: u64, offset: Int) {
  require width <= max_narrow_width, value <= (u64(1) << width) - 1, 0 <= offset < slots_per_bucket
  claim (lane(word ^ in_each_lane(value, width), width, offset) == 0)
    == (lane(word, width, offset) == value)

  repeated = in_each_lane(value, width)
  lanes_xor_apart(word, repeated, width, offset)
  prove lane(repeated, width, offset) == value
}

proof fn lanes_xor_apart(a: u64, b: u64, width: Width, offset: Int) {
  require width <= max_narrow_width, 0 <= offset < slots_per_bucket
  claim lane(a ^ b, width, offset) == lane(a, width, offset) ^ lane(b, width, offset)
}

proof fn borrow_marks_first_zero(word: u64, width: Width) {
  require width <= max_narrow_width

  spec low = in_each_lane(1, width)
  claim marks_lane(word, low, low <<% (width - 1), first_lane(word, width, 0)) by bits
}

proof fn narrow_search_is_right(buckets: Buckets, bucket: Int, value: u64) {
  require buckets.width <= max_narrow_width, 0 <= bucket < buckets.count, value <= buckets.max_value

  spec word = buckets.bits_from(bucket * slots_per_bucket)
  claim marks_lane(
    word ^ (value *% buckets.low_bits),
    buckets.low_bits,
    buckets.high_bits,
    buckets.first_offset(bucket, value),
  )

  prove buckets.low_bits == in_each_lane(1, buckets.width)
  product_fills_lanes(value, buckets.width)
  borrow_marks_first_zero(word ^ in_each_lane(value, buckets.width), buckets.width)
  matches_become_zero(word, buckets.width, value, 0)
  matches_become_zero(word, buckets.width, value, 1)
  matches_become_zero(word, buckets.width, value, 2)
  matches_become_zero(word, buckets.width, value, 3)
  lane_is_slot(buckets, bucket, 0)
  lane_is_slot(buckets, bucket, 1)
  lane_is_slot(buckets, bucket, 2)
  lane_is_slot(buckets, bucket, 3)
}
