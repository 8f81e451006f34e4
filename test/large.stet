// Runs the benchmark's checks on filters of millions of items.

import ../bench/main as bench

fn main() -> u8 { bench.run(2_000_000) }
