import random

// Half of these are at the edges of a slot's range, where a carry or a wrong mask would show.
fn draw_value(edit rng: random.Rng, max_value: u64) -> u64 {
  edges = [0, 1, max_value / 2, max_value / 2 + 1, max_value - 1, max_value]
  if rng.chance(0.5) { edges[rng.below(edges.size)] } else { rng.next() & max_value }
}

test "slots of every width behave like a plain list" {
  var buckets = Buckets.new(3, each(min_width..=max_width)), model = List.filled(12, u64(0))
  var rng = random.new(buckets.width)
  for _ in 0..200 {
    slot = rng.below(12)
    value = draw_value(edit rng, buckets.max_value)
    buckets.set(slot, value)
    model[slot] = value
    expect List.filled_by(12, at => buckets.get(at)) == model

    wanted = draw_value(edit rng, buckets.max_value)
    for bucket in 0..3 {
      position = model[4 * bucket..4 * bucket + 4].find(wanted)
      expect buckets.find(bucket, wanted) == position.map(at => 4 * bucket + at)
      expect buckets.has(bucket, wanted) == (position is not none)

      other = (bucket + 1) % 3
      expect buckets.find_in_either(bucket, other, wanted)
        == (buckets.find(bucket, wanted) else buckets.find(other, wanted))
    }
  }
}

test "slots take no more room than their bits" {
  expect Buckets.new(1000, 11).size_in_bytes() == 5500 + 8
}
