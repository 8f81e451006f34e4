// A loaded filter can't be told from the one that was saved.

import cuckoo { Filter, InsertError }
import random
import ./helpers { eight_fives, empty_filter, first_numbers, hash_name, holding, load, sample }

test "a loaded filter has the saved one's copies, and is separate from it" {
  first = helpers.two_herons_and_an_otter()
  bytes = first.save("probe")
  var loaded = Filter<Str>.load(bytes, hash_name, "probe")
  expect loaded.size() == 3 and loaded.capacity == 1000 and loaded.size_in_bytes() == 1408
  expect bytes.size <= 1536
  expect loaded.remove("heron") and loaded.may_contain("heron")
  expect loaded.remove("heron") and loaded.size() == 1 and loaded.may_contain("otter")
  expect first.size() == 3 and first.may_contain("heron")
}

test "saved bytes hold the filter as it was when it was saved" {
  var filter = empty_filter(capacity: 1000)
  filter.insert_all([1, 2])
  bytes = filter.save(sample)
  filter.insert(3)
  expect filter.remove(1)

  loaded = load(bytes)
  expect loaded.size() == 2 and loaded.may_contain(1) and loaded.may_contain(2)
  expect not loaded.may_contain(3)
}

test "an empty filter, a full one and one with the widest fingerprints all load" {
  (capacity, rate, size, memory) =
    each((0, 0.01, 0, 72), (10, 0.01, 80, 88), (100, 7e-17, 100, 1262))
  bytes = holding(first_numbers(size), capacity, rate).save(sample)
  loaded = load(bytes)
  expect loaded.size() == size and loaded.capacity == capacity and loaded.size_in_bytes() == memory
  expect first_numbers(size).all(n => loaded.may_contain(n))
  expect loaded.save(sample) == bytes
}

test "a loaded filter keeps all eight copies of an item" {
  var loaded = load(eight_fives().save(sample))
  expect loaded.insert(5) fails :too_many_copies
  for _ in 0..8 { expect loaded.remove(5) }
  expect not loaded.remove(5) and loaded.size() == 0
}

fn refusal_of(edit filter: Filter<Int>, item: Int) -> InsertError? {
  filter.insert(item) catch refusal { return refusal }
  none
}

test "a crowded filter and its loaded copy answer 10,000 more calls alike" {
  var stored = first_numbers(1087)
  var filter = holding(stored, capacity: 1000)
  bytes = filter.save(sample)
  expect filter.insert(1087) fails :crowded
  expect filter.save(sample) == bytes

  var loaded = load(bytes), rng = random.new(1), refusals = 0
  expect loaded.insert(1087) fails :crowded

  // There are more insertions than removals, so the filters stay crowded.
  for _ in 0..10_000 {
    item = rng.below(5000)
    match rng.below(10) {
      0..=3 => {
        refusal = refusal_of(edit filter, item)
        expect refusal_of(edit loaded, item) == refusal
        if refusal is none { stored.push(item) } else { refusals += 1 }
      }
      4..=6 => expect loaded.may_contain(item) == filter.may_contain(item)
      else => {
        removed = stored.swap_remove(rng.below(stored.size))
        expect filter.remove(removed) and loaded.remove(removed)
      }
    }
  }

  expect refusals > 100
  expect loaded.save(sample) == filter.save(sample)
}

// The items repeat, and overfill its 80 slots.
test "a filter of any width loads, with its repeats and its false positives" {
  width = each(8..=57)
  var filter = empty_filter(capacity: 10, rate: 0.5.powi(width - 1), seed: u64.max_value())
  expect filter.size_in_bytes() == 10 * width + 8
  for n in 0..100 { _ = refusal_of(edit filter, n % 60) }

  loaded = load(filter.save(sample))
  expect loaded.size() == filter.size() and loaded.size_in_bytes() == filter.size_in_bytes()
  for n in 0..500 { expect loaded.may_contain(n) == filter.may_contain(n) }
  expect loaded.save(sample) == filter.save(sample)
}
