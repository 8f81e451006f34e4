// The hashes and filters that the tests, the scripts in test/ and the benchmark share. This isn't a
// .tests file, since the scripts and the benchmark are programs, which can't import one.

import cuckoo { Filter }
import xxh

// The item that filters of numbers are saved and loaded with.
pub const sample = 12_345

// As weak as a hash without collisions can be.
pub fn hash_number(number: Int) -> u64 { u64.wrap(number) }

pub fn hash_name(name: Str) -> u64 { xxh.xxh64(name) }
pub fn hash_bytes(key: [u8]) -> u64 { xxh.xxh64(key) }

// The numbers from 0 up to `count`, which is left out.
pub fn first_numbers(count: Int) -> List<Int> { List.filled_by(count, n => n) }

pub fn empty_filter(capacity: Int, rate: F64 = 0.01, seed: u64 = 7) -> Filter<Int> {
  Filter<Int>.new(hash_number, capacity, rate, seed)
}

// Inserts the items one at a time, so that lists can be checked against it.
pub fn holding(items: [Int], capacity: Int, rate: F64 = 0.01, seed: u64 = 7) -> Filter<Int> {
  var filter = empty_filter(capacity, rate, seed)
  for item in items { filter.insert(item) }
  filter
}

// Inserts 0, 1, 2 and so on, until one is refused.
pub fn overfilled(capacity: Int, rate: F64, seed: u64) -> Filter<Int> {
  var filter = empty_filter(capacity, rate, seed)
  loop {
    filter.insert(filter.size()) catch _ { return filter }
  }
}

pub fn eight_fives() -> Filter<Int> { holding(List.filled(8, 5), capacity: 1000) }

pub fn two_herons_and_an_otter() -> Filter<Str> {
  var filter = Filter<Str>.new(hash_name, capacity: 1000, false_positive_rate: 0.01, seed: 7)
  for name in ["heron", "heron", "otter"] { filter.insert(name) }
  filter
}

pub fn load(bytes: [u8]) -> Filter<Int> { Filter<Int>.load(bytes, hash_number, sample) }

// Looks up that many negative numbers, none of which the filter may have been given.
pub fn false_positives_of(filter: Filter<Int>, strangers: Int) -> Int {
  var count = 0
  for n in 1..=strangers { count += Int(filter.may_contain(-n)) }
  count
}

// The most false positives that a test allows when it expects so many. Chance moves the count by
// about its square root.
pub fn allowing_for_chance(expected: F64) -> F64 { expected + 3.0 * expected.sqrt() }
