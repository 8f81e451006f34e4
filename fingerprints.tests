import ./buckets { max_buckets, max_width, min_width }

test "a fingerprint's two buckets differ, and each leads to the other" (fingerprint: u64) {
  count = each(2, 4, 6, 1002, max_buckets)
  for bucket in [0, 1, count / 2, count - 1] {
    other = other_bucket(count, bucket, fingerprint)
    expect 0 <= other < count and other != bucket
    expect other_bucket(count, other, fingerprint) == bucket
  }
}

test "a hash fits eight times, and each removal takes one copy" (hash: u64) {
  var filter = Table.new(each(2, 50), each(min_width, 16, 17, max_width))
  for _ in 0..8 { filter.insert(hash) }
  expect filter.insert(hash) fails :too_many_copies
  for left in reverse 0..8 {
    expect filter.remove(hash)
    expect filter.size == left and filter.may_contain(hash) == (left > 0)
  }

  expect not filter.remove(hash)
}

test "removing a hash keeps another that has the same fingerprint and buckets" {
  var filter = Table.new(2, min_width)
  filter.insert(0)
  var twin: u64 = 1
  while not filter.may_contain(twin) { twin += 1 }
  filter.insert(twin)
  expect filter.remove(0) and filter.may_contain(twin)
  expect filter.remove(twin) and not filter.may_contain(0)
}

test "a full table refuses a new hash, and takes it once there's room" {
  var filter = Table.new(2, 16)
  for hash in 0..8 { filter.insert(u64(hash)) }
  expect filter.insert(8) fails :crowded
  expect filter.remove(3)
  expect filter.insert(8) succeeds
}
