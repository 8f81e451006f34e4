// Lemmas about the rounded arithmetic of rates.

part of sizing

proof fn widest_rate_is_low(shape: Shape, capacity: Int) {
  require shape.width == max_width, 0 <= capacity <= max_capacity
  require 100 * capacity <= 95 * shape.bucket_count * slots_per_bucket
  claim shape.rate_when_holding(capacity) < 5.3e-17 + F64(capacity) * 1.1e-19

  prove F64(capacity) <= 3.8001 * F64(shape.bucket_count)
}
