// These read saved bytes as README.md describes them, and share no code with the package.

import crc
import splitmix
import ./helpers { empty_filter, first_numbers, holding, sample }

fn slots_of(bytes: [u8]) -> List<u64> {
  width = Int(bytes.load_le32(12))
  List.filled_by((bytes.size - 60) * 8 / width, slot => {
    var value: u64 = 0
    for k in 0..width {
      bit = slot * width + k
      value |= u64((bytes[56 + bit / 8] >> (bit % 8)) & 1) << k
    }

    value
  })
}

fn is_in_slots(hash: u64, slots: [u64], width: Int) -> Bool {
  buckets = u64(slots.size / 4)
  first = Int(splitmix.mix(hash).mul_high(buckets))
  fingerprint = (splitmix.mix(hash) *% buckets).mul_high((u64(1) << width) - 1) + 1
  sum = 2 * Int(splitmix.mix(fingerprint).mul_high(buckets / 2)) + 1
  second = (sum - first).floor_mod(Int(buckets))
  [first, second].any(bucket => slots[4 * bucket..4 * bucket + 4].has(fingerprint))
}

test "each part is where README.md says" (seed: u64) {
  filter = holding([5, 5, 6], capacity: 1000, seed: seed)
  bytes = filter.save(sample)
  expect bytes.starts_with("CUCKOOFP") and bytes.le32(8) == 1 and bytes.le32(12) == 10
  expect bytes.le64(16) == 1000 and bytes.le64(24) == 280 and bytes.le64(32) == 3
  expect bytes.le64(40) == seed and bytes.le64(48) == 12_345
  expect bytes.le32(1456) == crc.crc32(0, bytes[..1456])
  expect bytes.size == 1460 and bytes.size == filter.size_in_bytes() + 52
}

test "the saved table gives the filter's answers, read as README.md says" {
  (rate, width) = each((0.03, 8), (0.01, 9), (0.0001, 16), (0.000_05, 17), (7e-17, 57))
  filter = holding(first_numbers(100), capacity: 100, rate: rate)
  bytes = filter.save(sample)
  expect bytes.le32(12) == u32(width) and bytes.size == 60 + 44 * width / 2

  slots = slots_of(bytes)
  expect slots.count(value => value != 0) == 100
  for n in 0..2000 {
    expect is_in_slots(u64(n), slots, width) == filter.may_contain(n)
  }
}

test "the sample isn't inserted, and only its hash is saved" {
  filter = empty_filter(capacity: 10)
  bytes = filter.save(sample)
  other = filter.save(54_321)
  expect slots_of(bytes).all(value => value == 0) and not filter.may_contain(sample)
  expect bytes[..48] == other[..48] and slots_of(bytes) == slots_of(other)
}
