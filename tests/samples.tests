// Filters for the tests of saving and loading.

import cuckoo { Filter }

pub const sample = 12_345

pub fn hash_number(number: Int) -> u64 { u64.wrap(number) }

pub fn holding(items: [Int], capacity: Int, rate: F64 = 0.01, seed: u64 = 7) -> Filter<Int> {
  var filter = Filter<Int>.new(hash_number, capacity, rate, seed)
  for item in items { filter.insert(item) }
  filter
}

// The numbers from 0 up to `count`, which is left out.
pub fn first_numbers(count: Int) -> List<Int> { List.filled_by(count, n => n) }
