// A network monitor keeps its filter at capacity while millions of connections close and open.
// Every insertion then meets a nearly full table, which the evictions before it have rearranged.

import random
import ../tests/helpers { allowing_for_chance, false_positives_of, first_numbers, holding }

const replacements = 3_000_000
const strangers = 1_000_000

type Broken = denied | wrong_size | too_many_false_positives(Int) | left_behind

// Fails if an insertion is refused, or another promise is broken.
fn churn(capacity: Int, rate: F64) {
  var open = first_numbers(capacity)
  var filter = holding(open, capacity, rate, seed: 1), rng = random.new(2)

  for n in capacity..capacity + replacements {
    at = rng.below(capacity)
    if not filter.remove(open[at]) { fail Broken.denied }
    filter.insert(n)
    open[at] = n
  }

  if filter.size() != capacity { fail Broken.wrong_size }
  if not open.all(n => filter.may_contain(n)) { fail Broken.denied }

  false_positives = false_positives_of(filter, strangers)
  if F64(false_positives) > allowing_for_chance(rate * F64(strangers)) {
    fail Broken.too_many_false_positives(false_positives)
  }

  for n in open {
    if not filter.remove(n) { fail Broken.denied }
  }

  if filter.size() != 0 or false_positives_of(filter, strangers) != 0 { fail Broken.left_behind }
}

fn main() {
  for capacity in [10, 300, 3000, 300_000] {
    // These take the narrowest fingerprints, ordinary ones, and ones that are compared singly.
    for rate in [0.03, 0.001, 0.000_01] {
      Console.print("a capacity of {capacity}, at a rate of {rate}")
      churn(capacity, rate)
    }
  }
}
