// Lemmas about the rounded arithmetic of rates.

part of sizing

// Whether the search for a width has to pass over this one.
spec fn is_too_narrow(bucket_count: BucketCount, width: Int, capacity: Int, rate: F64) -> Bool {
  require bucket_count % 2 == 0, width <= max_width, 0 <= capacity <= max_capacity

  width < min_width or Shape { bucket_count, width }.rate_when_holding(capacity) > rate
}

proof fn widest_rate_is_low(shape: Shape, capacity: Int) {
  require shape.width == max_width, 0 <= capacity <= max_capacity
  require 100 * capacity <= 95 * shape.bucket_count * slots_per_bucket
  claim shape.rate_when_holding(capacity) < 5.3e-17 + F64(capacity) * 1.1e-19

  prove F64(capacity) <= 3.8001 * F64(shape.bucket_count)
}

proof fn rates_agree(shape: Shape, items: Int) {
  require 0 <= items <= max_capacity

  spec expected = expected_rate(items, shape.bucket_count, shape.width)
  claim if items == 0 { expected == 0.0 and shape.rate_when_holding(items) == 0.0 }
  claim if items > 0 { 1e-20 <= expected <= 1e15 }
  claim if items > 0 { expected <= 1.000_000_1 * shape.rate_when_holding(items) }
  claim if items > 0 { expected >= 0.999_999_9 * shape.rate_when_holding(items) }
}

proof fn first_fit_is_narrowest(shape: Shape, capacity: Int, rate: F64) {
  require 0 <= capacity <= max_capacity, 0.0 < rate < 1.0
  require shape.rate_when_holding(capacity) <= rate
  require is_too_narrow(shape.bucket_count, shape.width - 1, capacity, rate)
  claim is_narrowest_for(shape, capacity, rate)

  rates_agree(shape, capacity)

  // The claim also says that one bit less wouldn't do.
  if shape.width > min_width {
    rates_agree(Shape { ..shape, width: shape.width - 1 }, capacity)
  }
}
