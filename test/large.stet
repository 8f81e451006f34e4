// Runs the benchmark's checks on filters of millions of items.

import ../bench/main as bench
import ../tests/helpers { allowing_for_chance }

// The counts are the same on every run, so the limit can be tighter than the benchmark's own.
fn main() -> u8 { bench.run(2_000_000, allowing_for_chance) }
