// These see the package as its users do.

import cuckoo { Filter, InsertAllError }
import ./helpers {
  allowing_for_chance, empty_filter, false_positives_of, first_numbers, hash_bytes, hash_name,
  holding, overfilled,
}

test "a name is found until its last copy is removed" {
  var seen = Filter<Str>.new(hash_name, capacity: 1000, false_positive_rate: 0.01, seed: 7)
  seen.insert("heron")
  seen.insert("heron")
  expect seen.size() == 2 and seen.capacity == 1000 and not seen.may_contain("otter")
  expect seen.remove("heron") and seen.may_contain("heron")
  expect seen.remove("heron") and not seen.may_contain("heron")
  expect not seen.remove("heron") and seen.size() == 0
}

type Segment { keys: Filter<[u8]> }

fn segment_of(count: Int) -> Segment {
  var keys = Filter<[u8]>.new(hash_bytes, count, 0.001, seed: 0)
  for n in 0..count { keys.insert("key {n}") }
  Segment { keys }
}

test "a filter outlives the keys that it borrowed" {
  segment = segment_of(10)
  expect segment.keys.may_contain("key 9") and not segment.keys.may_contain("key 10")
}

fn same_hash(_number: Int, hash: u64) -> u64 { hash }

test "the worst possible hash is refused its ninth item, and denies none" {
  var filter = Filter<Int>.new(same_hash(_, each(0, u64.max_value())), 100, 0.01, seed: 0)
  for n in 0..8 { filter.insert(n) }
  expect filter.insert(8) fails :too_many_copies
  for n in 0..8 { expect filter.may_contain(n) and filter.remove(n) }
}

test "removing an item that was never inserted loses the one that it looks like" {
  items = first_numbers(1000)
  var filter = holding(items, capacity: 1000)
  expect filter.remove(2037) and filter.size() == 999
  expect items.filter(n => not filter.may_contain(n)) == [219]
}

test "items that look alike share their eight copies" {
  var filter = holding(List.filled(8, 219), capacity: 1000)
  expect filter.insert(2037) fails :too_many_copies
  expect filter.insert_all([1, 2037]) fails InsertAllError { position: 1, reason: :too_many_copies }
  expect filter.size() == 8 and not filter.may_contain(1)
  expect filter.remove(219)
  expect filter.insert(2037) succeeds
}

test "seven copies of each item crowd a filter that's nearly empty" {
  var filter = holding(List.filled_by(33, at => at / 7), capacity: 1000)
  expect filter.insert(4) fails :crowded
  expect filter.size() == 33 and first_numbers(5).all(n => filter.may_contain(n))
}

test "a filter takes as many distinct items as its capacity" {
  capacity = each(0..300)
  var filter = empty_filter(capacity, 0.03, seed: 0)
  for n in 0..capacity { expect filter.insert(1000 * capacity + n) succeeds }
}

test "at capacity, the false positives are within the rate, but not wastefully far" {
  rate = each(0.03, 0.01, 0.001)
  var filter = empty_filter(20_000, rate, seed: 0), false_positives = 0
  for n in 0..20_000 { filter.insert(n) }
  for n in 20_000..220_000 { false_positives += Int(filter.may_contain(n)) }

  expected = rate * 200_000.0
  expect expected / 2.0 < F64(false_positives) < allowing_for_chance(expected)
}

// Whether it's within chance that the filter's false positives come at this rate or less.
fn is_within_rate(filter: Filter<Int>, rate: F64) -> Bool {
  F64(false_positives_of(filter, strangers: 100_000)) <= allowing_for_chance(rate * 100_000.0)
}

test "past its capacity, a filter's rate grows no faster than its size" {
  capacity = each(1, 10, 100, 5000)
  rate = each(0.01, 0.001)
  filter = overfilled(capacity, rate, seed: 0)
  expect filter.size() > capacity
  expect is_within_rate(filter, rate * F64(filter.size()) / F64(capacity))
}

test "a small filter can go far past its capacity, and so far past its rate" {
  filter = overfilled(10, 0.001, seed: 0)
  expect filter.size() > 70 and not is_within_rate(filter, 0.005)
}

test "a capacity of 0 gets the narrowest fingerprints, and even those stay under 3.2%" {
  filter = overfilled(0, each(0.5, 1e-9), seed: 0)
  expect filter.size_in_bytes() == empty_filter(0, 0.5).size_in_bytes()
  expect filter.size() > 50 and is_within_rate(filter, 0.032)
}

test "a million items at 1% take under 11 bits each" {
  expect empty_filter(1_000_000, 0.01).size_in_bytes() * 8 < 11_000_000
}

// A user can't see evictions, except in which items a crowded filter refuses.
fn refused_when_overfilled(seed: u64) -> List<Int> {
  var filter = empty_filter(2000, 0.01, seed), refused = List<Int>()
  for n in 0..2150 {
    filter.insert(n) catch _ { refused.push(n) }
  }

  refused
}

test "the same seed refuses the same items, and every bit of it matters" {
  expect refused_when_overfilled(7) == refused_when_overfilled(7)

  var outcomes = Set.of([refused_when_overfilled(0)])
  for bit in 0..64 { outcomes.add(refused_when_overfilled(u64(1) << bit)) }
  expect outcomes.size == 65
}

test "the seed changes no answer about the same items" (seed: u64) {
  var filter = empty_filter(1000, 0.03, seed), other = empty_filter(1000, 0.03, ~seed)
  for n in 0..1000 {
    filter.insert(n)
    other.insert(n)
  }

  for n in 0..3000 { expect filter.may_contain(n) == other.may_contain(n) }
}

type Step = insert_run(u8, u8) | insert_list(u8, u8) | remove(u8)
type Steps = List<Step> where it.size <= 20

// Runs of numbers overlap, and soon overfill the filter.
test "a filter agrees with a plain list of its items" (steps: Steps, seed: u64) {
  rate = each(0.5, 1e-15)
  var filter = empty_filter(10, rate, seed), model = List<Int>()
  for step in steps {
    match step {
      :insert_run(first, count) => for n in Int(first)..Int(first) + count % 64 {
        filter.insert(n) catch _ { continue }
        model.push(n)
      }
      :insert_list(first, count) => {
        items = List.filled_by(count % 64, n => Int(first) + n)
        if filter.insert_all(items) succeeds { model.extend(items) }
      }
      :remove(pick) => if not model.is_empty() {
        expect filter.remove(model.swap_remove(Int(pick) % model.size))
      }
    }

    expect filter.size() == model.size and model.all(n => filter.may_contain(n))
  }

  // At the lower rate, a false positive here would be a bug and not bad luck.
  if rate < 0.5 {
    for n in 0..320 { expect filter.may_contain(n) == model.has(n) }
  }
}

test "a failure says what went wrong" {
  expect "{cuckoo.InsertError.crowded}" == "the filter is too crowded to take the item"
  expect "{cuckoo.InsertError.too_many_copies}".contains("8 copies")
  expect "{cuckoo.SettingsError.rate_out_of_range}".contains("more than 0 and less than 1")
  expect "{cuckoo.SettingsError.rate_too_low}".contains("64-bit hash")
  expect empty_filter(-1, 0.01) fails :capacity_out_of_range
  expect "{cuckoo.SettingsError.capacity_out_of_range}"
    == "the capacity has to be from 0 to 17592186044416"
}
