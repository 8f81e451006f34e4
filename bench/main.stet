// Fills a filter to its capacity, saves and loads it, and empties it again, and then fills others
// from lists. It prints the time that each kind of call took for an item. It exits with 1 if an
// item was refused or denied, there were too many false positives, or the filter didn't load.

import cuckoo { Filter }
import ../tests/helpers { empty_filter, first_numbers, hash_number }

const rates = [0.03, 0.01, 0.001, 0.000_001]

// Calls `call` on each number, and returns how many of the calls returned true.
inline fn timed_count(label: Str, from: Int, to: Int, call: fn(Int) -> Bool) -> Int {
  start = Clock.monotonic()
  var count = 0
  for n in from..to { count += Int(call(n)) }
  print_time(label, Clock.monotonic() - start, to - from, "{count} true")
  count
}

fn print_time(label: Str, time: Duration, items: Int, outcome: Str) {
  nanoseconds = time.float_seconds() * 1e9 / F64(items)
  Console.print("  {label.pad_end(16)}{nanoseconds.to_fixed(1).pad_start(6)} ns  {outcome}")
}

// Gives a new filter the items in lists of that length, and returns whether it took them all.
fn timed_lists(label: Str, items: [Int], length: Int, rate: F64) -> Bool {
  require length >= 1

  var filter = empty_filter(items.size, rate, seed: 1)
  start = Clock.monotonic()
  for list in items.chunks(length) {
    filter.insert_all(list) catch _ { return false }
  }

  print_time(label, Clock.monotonic() - start, items.size, "{filter.size()} stored")
  filter.size() == items.size
}

// Saves and loads the filter, and returns whether the loaded one has as many items.
fn timed_reload(filter: Filter<Int>) -> Bool {
  start = Clock.monotonic()
  bytes = filter.save(0)
  saved = Clock.monotonic()
  loaded = Filter<Int>.load(bytes, hash_number, 0) catch _ { return false }
  for (label, time) in [("save", saved - start), ("load", Clock.monotonic() - saved)] {
    milliseconds = time.float_seconds() * 1e3
    Console.print("  {label.pad_end(16)}{milliseconds.to_fixed(2).pad_start(6)} ms  in all")
  }

  loaded.size() == filter.size()
}

// By Bernstein's inequality, luck takes a sound filter past this less than once in e^18 rounds. The
// constant term covers the rounds that expect only a few false positives, or a fraction of one.
fn most_false_positives(expected: F64) -> F64 { expected + 6.0 * expected.sqrt() + 12.0 }

fn keeps_promises(capacity: Int, rate: F64, limit_for: fn(F64) -> F64) -> Bool {
  var filter = empty_filter(capacity, rate, seed: 1)
  bits = 8.0 * F64(filter.size_in_bytes()) / F64(capacity)
  Console.print(
    "{capacity.with_commas()} items at a rate of {rate}, in {bits.to_fixed(1)} bits each"
  )

  inserted = timed_count("insert", 0, capacity, n => {
    filter.insert(n) catch _ { return false }
    true
  })

  found = timed_count("look up stored", 0, capacity, n => filter.may_contain(n))
  false_positives =
    timed_count("look up absent", capacity, 2 * capacity, n => filter.may_contain(n))
  is_reloaded = timed_reload(filter)
  removed = timed_count("remove", 0, capacity, n => filter.remove(n))

  items = first_numbers(capacity)
  takes_short_lists = timed_lists("lists of ten", items, 10, rate)
  takes_one_list = timed_lists("one list", items, capacity, rate)

  is_within_rate = F64(false_positives) <= limit_for(rate * F64(capacity))
  inserted == capacity
    and found == capacity
    and removed == capacity
    and is_within_rate
    and is_reloaded
    and takes_short_lists
    and takes_one_list
}

// Returns the exit code. `limit_for` says how many false positives may come when so many are
// expected.
pub fn run(capacity: Int, limit_for: fn(F64) -> F64) -> u8 {
  for rate in rates {
    if not keeps_promises(capacity, rate, limit_for) {
      Log.line("the filter broke a promise at a rate of {rate}")
      return 1
    }
  }

  0
}

fn main() -> u8 {
  args = Env.args()
  if args.size == 1 and args[0].to_int() is some(capacity) and capacity >= 1 {
    return run(capacity, most_false_positives)
  }

  Log.line("usage: bench CAPACITY")
  2
}
