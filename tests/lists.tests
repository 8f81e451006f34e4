// Inserting a list of items in one call.

import cuckoo { Filter, InsertAllError }
import random
import sim
import xxh
import ./helpers { empty_filter, first_numbers, hash_bytes, hash_name, holding, load, sample }

fn given_list(items: [Int], capacity: Int) -> Filter<Int> {
  var filter = empty_filter(capacity)
  filter.insert_all(items)
  filter
}

test "a name that's listed twice is stored twice" {
  var seen = Filter<Str>.new(hash_name, capacity: 1000, false_positive_rate: 0.01, seed: 7)
  seen.insert_all(["heron", "otter", "heron"])
  expect seen.size() == 3
  expect seen.remove("heron") and seen.remove("heron")
  expect seen.size() == 1 and seen.may_contain("otter")
}

test "a list can fill every slot, and an empty one still succeeds" {
  var filter = given_list(first_numbers(80), capacity: 10)
  expect filter.size() == 80
  expect filter.insert_all([]) succeeds
  expect filter.size() == 80
}

test "one list, several lists and single items all give the same filter" {
  items = first_numbers(1087)
  filter = given_list(items, capacity: 1000)
  expect filter.size() == 1087 and items.all(n => filter.may_contain(n))
  expect filter.save(sample) == holding(items, capacity: 1000).save(sample)

  var in_lists = empty_filter(capacity: 1000)
  for list in items.chunks(each(100, 10, 1)) { in_lists.insert_all(list) }
  expect in_lists.save(sample) == filter.save(sample)
}

test "a crowded filter refuses a list" {
  var filter = given_list(first_numbers(1087), capacity: 1000)
  expect filter.insert_all([1087, 1088]) fails InsertAllError { position: 0, reason: :crowded }
}

test "a ninth copy refuses a list, and the item after it isn't stored" {
  var filter = given_list(List.filled(8, 5), capacity: 1000)
  expect filter.size() == 8
  expect filter.insert_all([5, 6]) fails InsertAllError { position: 0, reason: :too_many_copies }
  expect not filter.may_contain(6)
}

test "a loaded filter takes a list as the saved one would have" {
  items = first_numbers(1087)
  var filter = load(given_list(items[..500], capacity: 1000).save(sample))
  filter.insert_all(items[500..])
  expect filter.save(sample) == given_list(items, capacity: 1000).save(sample)
}

// The first two lists are long enough to be undone by a copy of the table, and the others aren't.
test "a list that's refused partway leaves no trace, and can be given again up to that item" {
  items = first_numbers(1100)
  stored = each(0, 500, 1060, 1086)
  before = holding(items[..stored], capacity: 1000).save(sample)
  var filter = load(before)
  position = 1087 - stored
  expect filter.insert_all(items[stored..]) fails InsertAllError { position, reason: :crowded }
  expect filter.save(sample) == before

  filter.insert_all(items[stored..][..position])
  expect filter.save(sample) == holding(items[..1087], capacity: 1000).save(sample)
}

test "a list's own repeats can refuse it, and the copies that were there before stay" {
  var filter = holding([5, 5, 6], capacity: 1000)
  before = filter.save(sample)
  expect filter.insert_all([6, 5, 5, 5, 7, 5, 5, 5, 5, 8]) fails InsertAllError {
    position: 8,
    reason: :too_many_copies,
  }

  expect filter.save(sample) == before
}

// The slow model: single insertions into a copy, which is thrown away if one of them fails.
fn one_at_a_time(filter: Filter<Int>, items: [Int]) -> Filter<Int> {
  var trial = filter
  for position, item in items {
    trial.insert(item) catch reason { fail InsertAllError { position, reason } }
  }

  trial
}

// The filter starts at its capacity, so most items evict others, and then lists are refused.
test "a list does what single insertions do, or else nothing" (seed: u64) {
  capacity = each(10, 500)
  var filter = holding(first_numbers(capacity), capacity, each(0.5, 0.001, 1e-15), seed)
  var rng = random.new(seed), refusals = 0
  for _ in 0..40 {
    items = List.filled_by(rng.below(30), _ => if rng.chance(0.05) { 0 } else { rng.below(9999) })
    before = filter.save(sample)
    expected = one_at_a_time(filter, items) catch refusal {
      expect filter.insert_all(items) fails refusal
      expect filter.save(sample) == before
      refusals += 1
      continue
    }

    filter.insert_all(items)
    expect filter.save(sample) == expected.save(sample)
  }

  expect refusals > 0
}

// The table takes 13 KB, so it's copied once 25 items have gone in. Most of them evict others.
test "a long list leaves no trace, whether it's refused before or after the table is copied" {
  var filter = holding(first_numbers(9900) + List.filled(8, -1), capacity: 10_000)
  before = filter.save(sample)
  for position in 0..60 {
    items = List.filled_by(1000, at => if at == position { -1 } else { 10_000 + at })
    expect filter.insert_all(items) fails InsertAllError { position, reason: :too_many_copies }
    expect filter.save(sample) == before
  }
}

// In this table, 736 items are the most that are undone by trails alone.
test "a list goes in whole or not at all, on both sides of the longest that needs no copy" {
  length = each(736, 737)
  stored = List.filled(8, -1) + first_numbers(9000)
  var filter = holding(stored, capacity: 10_000)
  before = filter.save(sample)
  items = List.filled_by(length, n => 9000 + n)
  position = length - 1
  refusal = InsertAllError { position, reason: :too_many_copies }
  expect filter.insert_all(items[..position] + [-1]) fails refusal
  expect filter.save(sample) == before

  filter.insert_all(items)
  expect filter.size() == 9008 + length
  expect filter.save(sample) == holding(stored + items, capacity: 10_000).save(sample)
}

fn hash_all_but_13(number: Int) -> u64 {
  if number == 13 { panic("13 was tried") }
  u64.wrap(number)
}

test "an item after the refused one isn't even hashed" {
  var filter = Filter<Int>.new(hash_all_but_13, each(10, 1000), 0.01, seed: 7)
  expect filter.insert_all(List.filled(9, 5) + [13]) fails InsertAllError {
    position: 8,
    reason: :too_many_copies,
  }
}

data Key { table: Text, row: Int }

fn hash_key(key: Key) -> u64 { xxh.xxh64("{key.table}/{key.row}") }

test "a list may hold records, or borrowed bytes or names" {
  var keys = Filter<Key>.new(hash_key, 100, 0.01, seed: 7)
  keys.insert_all([Key { table: "birds", row: 1 }, Key { table: "birds", row: 2 }])
  expect keys.size() == 2 and keys.may_contain(Key { table: "birds", row: 2 })

  var blocks = Filter<[u8]>.new(hash_bytes, 100, 0.01, seed: 7)
  blocks.insert_all("heron otter".bytes.words().list())
  expect blocks.size() == 2 and blocks.may_contain("otter")

  names: List<Text> = ["heron", "otter"]
  var seen = Filter<Str>.new(hash_name, 100, 0.01, seed: 7)
  seen.insert_all(names)
  expect seen.size() == 2 and seen.may_contain("otter")
}

// The table takes 26 KB, so it's copied for the last two lists. Nine -1s refuse each list.
test "a list takes at most 32 bytes an item, and never more than a copy of the table" {
  var filter = empty_filter(capacity: 20_000)
  items = first_numbers(each(0, 10, 800, 850, 1450, 1500, 20_000))
  refused = items + List.filled(9, -1)
  for_refusing = sim.bytes_allocated(() => { expect filter.insert_all(refused) fails })
  for_taking = sim.bytes_allocated(() => { expect filter.insert_all(items) succeeds })
  expect for_refusing < min(32 * refused.size, filter.size_in_bytes()) + 100
  expect for_taking < min(32 * items.size, filter.size_in_bytes()) + 100
}

test "a refusal's message gives the position and the reason" {
  crowded = InsertAllError { position: 3, reason: :crowded }
  expect "{crowded}"
    == "the list was refused at position 3, counted from 0, because the filter is too crowded to take the item"

  repeated = InsertAllError { position: 12, reason: :too_many_copies }
  expect "{repeated}".contains("position 12") and "{repeated}".contains("8 copies")
}
