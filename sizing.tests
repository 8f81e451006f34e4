test shape_for {
  0, 0.01              => Shape { bucket_count: 16, width: 8 }
  1, 0.01              => Shape { bucket_count: 18, width: 8 }
  1_000_000, 0.999     => Shape { bucket_count: 263_174, width: 8 }
  1_000_000, 0.03      => Shape { bucket_count: 263_174, width: 8 }
  1_000_000, 0.029     => Shape { bucket_count: 263_174, width: 9 }
  1_000_000, 0.01      => Shape { bucket_count: 263_174, width: 10 }
  1_000_000, 0.001     => Shape { bucket_count: 263_174, width: 13 }
  1_000_000, 1e-9      => Shape { bucket_count: 263_174, width: 33 }
  100, 5e-17           => Shape { bucket_count: 44, width: 57 }
  max_capacity, 0.0001 => Shape { bucket_count: 4_629_522_643_284, width: 17 }
}

test "any capacity in range can have an ordinary rate" (drawn: u64) {
  capacity = Int(drawn % (max_capacity + 1))
  expect shape_for(capacity, each(0.5, 0.01, 0.000_01)) succeeds
}

test "a capacity that no table could have is refused" {
  capacity = each(Int.min_value(), -1, max_capacity + 1, Int.max_value())
  expect shape_for(capacity, 0.01) fails :capacity_out_of_range
}

test "a rate that isn't between 0 and 1 is refused" {
  rate = each(-0.01, -0.0, 0.0, 1.0, 5.0, F64.infinity(), 0.0 / 0.0)
  expect shape_for(1000, rate) fails :rate_out_of_range
}

// Among a billion items, a stranger shares its whole hash with one about 5 times in 10^11.
test "a rate that a 64-bit hash can't reach is refused" {
  expect shape_for(1_000_000_000, 5e-11) fails :rate_too_low
  expect shape_for(1_000_000_000, 2e-10) succeeds
  expect shape_for(100, 4e-17) fails :rate_too_low
  expect shape_for(1, 1e-300) fails :rate_too_low
}

// In a small filter the fingerprints set the limit, and in a large one the hash does.
test "the lowest rate that's promised is accepted, and isn't far from the lowest that works" {
  capacity = each(100, 1000, 1_000_000, max_capacity)
  lowest = 5.3e-17 + F64(capacity) * 1.1e-19
  expect shape_for(capacity, lowest) succeeds
  expect shape_for(capacity, 0.6 * lowest) fails :rate_too_low
}
