import random
import ./buckets { max_buckets, max_width, min_width }

test "a fingerprint's two buckets differ, and each leads to the other" (fingerprint: u64) {
  count = each(2, 4, 6, 1002, max_buckets)
  for bucket in [0, 1, count / 2, count - 1] {
    other = other_bucket(count, bucket, fingerprint)
    expect 0 <= other < count and other != bucket
    expect other_bucket(count, other, fingerprint) == bucket
  }
}

// No test can fill the largest tables, which would crowd early if second buckets were all nearby.
test "second buckets are spread over the whole table, however large it is" {
  count = each(1024, 1 << 33, max_buckets)
  var eighths = Set<Int>()
  for fingerprint in 1..256 {
    eighths.add(other_bucket(count, 0, u64(fingerprint)) / (count / 8))
  }

  expect eighths.size == 8
}

test "a hash fits eight times, and each removal takes one copy" (hash: u64) {
  var table = Table.new(each(2, 50), each(min_width, 16, 17, max_width), seed: 0)
  for _ in 0..8 { _ = table.insert(hash) }
  expect table.insert(hash) fails :too_many_copies
  for left in reverse 0..8 {
    expect table.remove(hash)
    expect table.size == left and table.may_contain(hash) == (left > 0)
  }

  expect not table.remove(hash)
}

test "removing a hash keeps another that has the same fingerprint and buckets" {
  var table = Table.new(2, min_width, seed: 0)
  _ = table.insert(0)
  var twin: u64 = 1
  while not table.may_contain(twin) { twin += 1 }
  _ = table.insert(twin)
  expect table.remove(0) and table.may_contain(twin)
  expect table.remove(twin) and not table.may_contain(0)
}

test "a full table refuses a new hash, and takes it once there's room" {
  var table = Table.new(2, 16, seed: 0)
  for hash in 0..8 { _ = table.insert(u64(hash)) }
  expect table.insert(8) fails :crowded
  expect table.remove(3)
  expect table.insert(8) succeeds
}

// Inserts 0, 1, 2 and so on, until one is refused.
fn filled(bucket_count: BucketCount, width: Width, seed: u64) -> Table {
  var table = Table.new(bucket_count, width, seed)
  loop {
    _ = table.insert(u64(table.size)) catch _ { return table }
  }
}

test "evictions fill over 95% of the slots, and lose nothing" {
  table = filled(1000, each(min_width, 13, 16, 23), seed: 1)
  expect table.size > 3800
  for hash in 0..table.size { expect table.may_contain(u64(hash)) }
}

test "the same seed evicts the same way, and another seed doesn't" {
  expect filled(100, 12, seed: 1) == filled(100, 12, seed: 1)
  expect filled(100, 12, seed: 1).buckets != filled(100, 12, seed: 2).buckets
}

// The hashes repeat, and there are more insertions than removals, so the table stays nearly full.
test "a crowded table keeps every copy, and a refusal changes no byte" (seed: u64, width: Width) {
  var table = Table.new(each(2, 6, 16), width, seed), stored = List<u64>()
  var rng = random.new(seed), refusals = 0
  for _ in 0..200 {
    if stored.is_empty() or rng.chance(0.8) {
      hash = u64(rng.below(80))
      before = table
      _ = table.insert(hash) catch refusal {
        expect table == before
        expect table.insert(hash) fails refusal
        refusals += 1
        continue
      }

      stored.push(hash)
    } else {
      expect table.remove(stored.swap_remove(rng.below(stored.size)))
    }

    expect table.size == stored.size and stored.all(hash => table.may_contain(hash))
  }

  expect refusals > 0
  for hash in stored { expect table.remove(hash) }
  expect table == Table.new(table.buckets.count, width, seed)
}

fn bytes_of(trails: [Trail]) -> List<u8> {
  var bytes = List<u8>()
  for trail in trails { trail.append_to(edit bytes) }
  bytes
}

// The table is overfilled, so there are trails of every length, with refusals among them.
test "taking back each insertion, latest first, restores every byte" (seed: u64, width: Width) {
  var table = Table.new(each(2, 16, 64), width, seed), history = List<(Table, Trail)>()
  var rng = random.new(seed)
  for _ in 0..table.buckets.slot_count() + 10 {
    before = table
    trail = table.insert(u64(rng.below(400))) catch _ { continue }
    history.push((before, trail))
  }

  var all_at_once = copy table
  all_at_once.take_back(bytes_of(history.map(((_, trail)) => trail)))
  expect all_at_once == Table.new(table.buckets.count, width, seed)

  for (before, trail) in reverse history {
    table.take_back(bytes_of([trail]))
    expect table == before
  }
}

test "the longest chain of evictions is taken back too" {
  var table = filled(100, 12, seed: 1), longest = 0
  before = table
  for hash in 1000..5000 {
    trail = table.insert(u64(hash)) catch _ { continue }
    table.take_back(bytes_of([trail]))
    expect table == before
    longest = max(longest, trail.evictions)
  }

  expect longest == max_evictions
}

test "a trail from another table leaves the size exact" (trail: Trail) {
  var table = filled(16, 12, seed: 1)
  table.take_back(bytes_of([Trail { ..trail, room: trail.room % 70 }]))
  expect table == Table.unpack(table.shape(), table.seed, table.packed())
}
