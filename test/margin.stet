// The larger a table is, the more chances it has to be unlucky, and the lower the load at which it
// first refuses an item: by about 0.2% of its slots for each factor of ten. No test can fill the
// largest tables, so this checks that a smaller one has enough room to spare for them.

import ../tests/helpers { overfilled }

const capacity = 1_000_000

// A filter that had only 0.7% to spare here was refusing items within a capacity of 30 million.
const least_room = 1_012_000

data TooLittleRoom { size: Int }

fn main() {
  // These take the narrowest fingerprints, ordinary ones, and ones that are compared singly.
  for rate in [0.03, 0.001, 0.000_01] {
    size = overfilled(capacity, rate, seed: 1).size()
    Console.print("at a rate of {rate}, the first refusal came after {size} items")
    if size < least_room { fail TooLittleRoom { size } }
  }
}
