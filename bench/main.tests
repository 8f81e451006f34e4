import system { FakeLog, FakeStdout }

// Each of these happens to get one false positive, in a round that expects a fraction of one.
test "a false positive that's only bad luck isn't a broken promise" {
  capacity = each(9, 14, 15, 44_500)
  code = with Console = FakeStdout.new(), Log = FakeLog.new() {
    run(capacity, most_false_positives)
  }

  expect code == 0
}

type Lookups = Int where 1 <= it <= 100_000

// Adds up the binomial distribution, in logarithms since its first terms can be too small for an
// F64.
fn chance_of_more_than(limit: F64, lookups: Lookups, rate: F64) -> F64 {
  var log_chance = F64(lookups) * (1.0 - rate).ln(), chance_within = 0.0, count = 0
  while count <= lookups and F64(count) <= limit {
    chance_within += log_chance.exp()
    log_chance += (F64(lookups - count) / F64(count + 1) * rate / (1.0 - rate)).ln()
    count += 1
  }

  1.0 - chance_within
}

test "a filter that meets its rate is blamed under once in a million runs" (lookups: Lookups) {
  rate = each(rates)
  expect chance_of_more_than(most_false_positives(rate * F64(lookups)), lookups, rate) < 1e-7
}

test "a filter with three times its rate is blamed, given enough lookups" {
  rate = each(0.03, 0.01, 0.001)
  expect chance_of_more_than(most_false_positives(rate * 50_000.0), 50_000, 3.0 * rate) > 0.999
}
