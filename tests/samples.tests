// Filters for the tests of saving and loading.

import cuckoo { Filter }
import xxh

pub const sample = 12_345

pub fn hash_number(number: Int) -> u64 { u64.wrap(number) }

pub fn hash_name(name: Str) -> u64 { xxh.xxh64(name) }

pub fn load(bytes: [u8]) -> Filter<Int> { Filter<Int>.load(bytes, hash_number, sample) }

pub fn holding(items: [Int], capacity: Int, rate: F64 = 0.01, seed: u64 = 7) -> Filter<Int> {
  var filter = Filter<Int>.new(hash_number, capacity, rate, seed)
  for item in items { filter.insert(item) }
  filter
}

// The numbers from 0 up to `count`, which is left out.
pub fn first_numbers(count: Int) -> List<Int> { List.filled_by(count, n => n) }

pub fn eight_fives() -> Filter<Int> { holding(List.filled(8, 5), capacity: 1000) }

pub fn two_herons_and_an_otter() -> Filter<Str> {
  var filter = Filter<Str>.new(hash_name, capacity: 1000, false_positive_rate: 0.01, seed: 7)
  for name in ["heron", "heron", "otter"] { filter.insert(name) }
  filter
}
