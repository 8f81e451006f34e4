// The files in version_1/ were saved by the first release that could save. Never make them again:
// if one of these tests fails, a change has broken the filters that users have on their disks.

import ./helpers { empty_filter, first_numbers, holding, load, sample }

const empty: [u8] = embed "version_1/empty.bin"
const crowded: [u8] = embed "version_1/crowded.bin"
const widest: [u8] = embed "version_1/widest.bin"

test "the same settings and calls still save to the same bytes" {
  expect empty_filter(capacity: 0).save(sample) == empty
  expect holding(first_numbers(1087), capacity: 1000).save(sample) == crowded
  expect holding(first_numbers(100), capacity: 100, rate: 7e-17).save(sample) == widest
}

test "filters that version 1 saved still load, with all their items" {
  (bytes, capacity, size) = each((empty, 0, 0), (crowded, 1000, 1087), (widest, 100, 100))
  filter = load(bytes)
  expect filter.capacity == capacity and filter.size() == size
  expect first_numbers(size).all(n => filter.may_contain(n))
}

test "a filter that version 1 saved still has the same false positives and refusals" {
  var filter = load(crowded), accepted = List<Int>()
  expect List.filled_by(1000, n => 2000 + n).filter(n => filter.may_contain(n))
    == [2037, 2039, 2086, 2099, 2131, 2448, 2863, 2870]

  for n in 0..10 { expect filter.remove(n) }
  for n in 3000..3030 {
    filter.insert(n) catch :crowded { continue }
    accepted.push(n - 3000)
  }

  expect accepted == [0, 1, 2, 3, 4, 5, 6, 7, 8, 13, 14, 19, 27, 29]
}
