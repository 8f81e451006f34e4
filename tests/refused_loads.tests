// Bytes that are damaged or forged, or that are loaded with the wrong hash function.

import crc
import cuckoo { Filter, LoadError }
import sim
import ./helpers {
  eight_fives, empty_filter, first_numbers, hash_name, hash_number, holding, load, sample,
}

fn saved_names() -> List<u8> { helpers.two_herons_and_an_otter().save("probe") }
fn load_names(bytes: [u8]) -> Filter<Str> { Filter<Str>.load(bytes, hash_name, "probe") }

test "bytes without the mark aren't a saved filter" {
  expect load(each("", "hello, world")) fails :not_a_saved_filter
}

test "bytes that are cut short or added to are refused" {
  bytes = saved_names()
  for size in 0..8 { expect load_names(bytes[..size]) fails :not_a_saved_filter }
  for size in 8..bytes.size { expect load_names(bytes[..size]) fails :damaged }
  expect load_names(bytes + [0]) fails :damaged
  expect load_names(bytes + bytes) fails :damaged
}

test "any one flipped bit is refused, for the first reason that applies" {
  bit = each(0..8)
  var bytes = saved_names()
  for at in 0..bytes.size {
    bytes[at] ^= u8(1) << bit
    reason: LoadError = match at {
      0..=7 => :not_a_saved_filter
      8..=11 => :unknown_version(1 ^ (u32(1) << (8 * (at - 8) + bit)))
      else => :damaged
    }

    expect load_names(bytes) fails reason
    bytes[at] ^= u8(1) << bit
  }
}

test "a version is unknown as soon as all of it is there" {
  bytes = concat(["CUCKOOFP", u32(2).le_bytes()])
  expect load(bytes) fails :unknown_version(2)
  expect load(bytes[..11]) fails :damaged
}

fn hash_plus_one(number: Int) -> u64 { hash_number(number) +% 1 }

test "another hash function or sample is refused, unless the bytes are damaged too" {
  bytes = eight_fives().save(sample)
  expect Filter<Int>.load(bytes, hash_plus_one, sample) fails :different_hash
  expect Filter<Int>.load(bytes, hash_number, 54_321) fails :different_hash
  expect Filter<Int>.load(bytes[..bytes.size - 1], hash_plus_one, sample) fails :damaged
  expect Filter<Int>.load(forged(bytes, [(:size, 7)]), hash_plus_one, sample) fails :damaged
}

fn hash_shifted(number: Int) -> u64 { hash_number(number) <<% 32 }

test "another hash function gets past a sample that it agrees on, and then denies items" {
  items = first_numbers(1000)
  filter = holding(items, capacity: 1000)
  loaded = Filter<Int>.load(filter.save(0), hash_shifted, 0)
  expect loaded.size() == 1000 and items.count(n => loaded.may_contain(n)) == 9
  expect Filter<Int>.load(filter.save(sample), hash_shifted, sample) fails :different_hash
}

table Field    | at: Int | length: Int {
  version      | 8       | 4
  width        | 12      | 4
  capacity     | 16      | 8
  bucket_count | 24      | 8
  size         | 32      | 8
  seed         | 40      | 8
}

fn with_checksum(body: [u8]) -> List<u8> { concat([body, crc.crc32(0, body).le_bytes()]) }

// Changes parts of the header, and puts the checksum right.
fn forged(bytes: [u8], changes: [(Field, u64)]) -> List<u8> {
  var body = copy bytes[..bytes.size - 4]
  for (field, value) in changes {
    body[field.at..field.at + field.length].copy_from(value.le_bytes()[..field.length])
  }

  with_checksum(body)
}

test "a right checksum doesn't save bytes whose parts disagree" {
  bytes = eight_fives().save(sample)
  expect load(forged(bytes, [(:seed, 8)])) succeeds
  expect load(forged(bytes, [(:version, 2)])) fails :unknown_version(2)

  huge = u64.max_value()
  expect load(forged(bytes, [(:capacity, each(0, 2000, (1 << 44) + 1, huge))])) fails :damaged
  for width in [0, 7, 9, 11, 58, 256 + 10] {
    expect load(forged(bytes, [(:width, u64(width))])) fails :damaged
  }

  for count in [0, 278, 279, 281, 282, (1 << 63) + 280, huge] {
    expect load(forged(bytes, [(:bucket_count, count)])) fails :damaged
  }

  for size in [0, 7, 9, (1 << 32) + 8, huge] {
    expect load(forged(bytes, [(:size, size)])) fails :damaged
  }

  // This table is as long as the real one, but has too few buckets for its capacity.
  empty = empty_filter(capacity: 1000).save(sample)
  expect load(forged(empty, [(:bucket_count, 140), (:width, 20)])) fails :damaged
}

test "a forged capacity loads only if it calls for the same number of buckets" {
  items = first_numbers(1000)
  saved = holding(items, capacity: 1000).save(sample)
  for capacity in [996, 1003] {
    bytes = forged(saved, [(:capacity, u64(capacity))])
    loaded = load(bytes)
    expect loaded.capacity == capacity and loaded.size() == 1000
    expect items.all(n => loaded.may_contain(n)) and loaded.save(sample) == bytes
  }

  expect load(forged(saved, [(:capacity, each(995, 1004))])) fails :damaged
}

test "a right checksum doesn't save a table that's too short or too long" {
  bytes = empty_filter(capacity: 0).save(sample)
  body = bytes[..bytes.size - 4]
  for size in 12..body.size { expect load(with_checksum(body[..size])) fails :damaged }
  expect load(with_checksum(body + [0])) fails :damaged
}

test "a width that no filter has is damaged, even with a table to match" {
  (capacity, bucket_count, width) = each((1, 18, 0), (1, 18, 7), (1, 18, 58), (0, 16, 9))
  header = empty_filter(capacity).save(sample)[..56]
  bytes = with_checksum(header + List.filled(bucket_count * width / 2, u8(0)))
  expect load(forged(bytes, [(:width, u64(width))])) fails :damaged
}

test "sizes that are only stated take no memory" {
  (capacity, bucket_count) = each((u64(1) << 44, u64(4_629_522_643_284)), (1_000_000, 263_174))
  bytes = forged(eight_fives().save(sample), [(:capacity, capacity), (:bucket_count, bucket_count)])
  allocated = sim.bytes_allocated(() => { expect load(bytes) fails :damaged })
  expect allocated < 1000
}

test "saving and loading each take little more memory than the bytes" {
  filter = empty_filter(capacity: 20_000)
  bytes = filter.save(sample)
  for_saving = sim.bytes_allocated(() => { _ = filter.save(sample) })
  for_loading = sim.bytes_allocated(() => { _ = load(bytes) })
  expect bytes.size <= for_saving < bytes.size + 1000
  expect filter.size_in_bytes() <= for_loading < bytes.size + 1000
}

// Its 80 slots are a byte each, and no run of calls need have filled them that way.
test "any table loads with its true size, and keeps what it's then given" (pattern: List<u8>) {
  slots = List.filled_by(80, at => if pattern.is_empty() { 0 } else { pattern[at % pattern.size] })
  size = slots.count(value => value != 0)
  header = empty_filter(capacity: 10).save(sample)[..56]
  bytes = forged(with_checksum(header + slots), [(:size, u64(size))])
  var filter = load(bytes), stored = List<Int>()
  expect filter.size() == size and filter.save(sample) == bytes

  for n in 0..500 { _ = filter.remove(n) }
  left = filter.size()
  for n in 0..20 {
    filter.insert(n) catch _ { continue }
    stored.push(n)
  }

  expect filter.size() == left + stored.size
  for n in stored { expect filter.may_contain(n) and filter.remove(n) }
  expect load(filter.save(sample)).size() == left
}

test "a refusal says what went wrong" {
  expect "{LoadError.not_a_saved_filter}" == "the bytes aren't a saved filter"
  expect "{LoadError.unknown_version(2)}"
    == "the filter was saved in format version 2, and only version 1 is known"
  expect "{LoadError.damaged}" == "the saved filter is damaged"
  expect "{LoadError.different_hash}"
    == "the filter was saved with a different hash function or sample"
}
