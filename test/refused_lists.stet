// Has lists refused in large filters. That has to leave no trace, and take time only for the
// items that were tried. The limits on time are generous, so that a busy machine doesn't fail.

import cuckoo { Filter, InsertAllError }
import ../tests/helpers { empty_filter, first_numbers, holding, sample }

type Broken = wrong_answer | refusal_left_a_trace | lists_differ | too_slow(Text)

fn full_of_zeros(capacity: Int) -> Filter<Int> { holding(List.filled(8, 0), capacity) }

fn have_refused(edit filter: Filter<Int>, items: [Int], position: Size) {
  filter.insert_all(items) catch refusal {
    if refusal == InsertAllError { position, reason: :too_many_copies } { return }
  }

  fail Broken.wrong_answer
}

// If a refusal's time went by the table's size, which is 13 MB, this would take many minutes.
fn refuse_a_million_short_lists() {
  capacity = 10_000_000
  items = first_numbers(capacity)
  start = Clock.monotonic()
  var filter = holding(items, capacity)
  deadline = Clock.monotonic() + (Clock.monotonic() - start) * 25

  // With eight copies of -1 stored, a ninth is refused, after the new item before it has gone in.
  filter.insert_all(List.filled(8, -1))
  before = filter.save(sample)
  for n in capacity..capacity + 1_000_000 {
    have_refused(edit filter, [n, -1], position: 1)
    if Clock.monotonic() > deadline { fail Broken.too_slow("refusing short lists") }
  }

  if filter.save(sample) != before { fail Broken.refusal_left_a_trace }
}

fn refuse_at_the_start() {
  var filter = full_of_zeros(10_000_000)
  items = first_numbers(1_000_000)
  deadline = Clock.monotonic() + 1s
  for _ in 0..10_000 {
    have_refused(edit filter, items, position: 0)
    if Clock.monotonic() > deadline { fail Broken.too_slow("refusing at the start") }
  }

  if filter.size() != 8 { fail Broken.refusal_left_a_trace }
}

fn skip_the_refused_items() {
  capacity = 4_000_000
  items = List.filled_by(capacity, n => if n % 100 == 0 { 0 } else { n })
  start = Clock.monotonic()
  var one_at_a_time = empty_filter(capacity)
  for item in items {
    one_at_a_time.insert(item) catch _ {}
  }

  deadline = Clock.monotonic() + (Clock.monotonic() - start) * 15

  var filter = empty_filter(capacity), done = 0, refusals = 0
  loop {
    filter.insert_all(items[done..]) catch refusal {
      filter.insert_all(items[done..][..refusal.position])
      done += refusal.position + 1
      refusals += 1
      if Clock.monotonic() > deadline { fail Broken.too_slow("skipping the refused items") }
      continue
    }

    break
  }

  if refusals != 39_992 or filter.size() != 3_960_008 { fail Broken.wrong_answer }
  if filter.save(sample) != one_at_a_time.save(sample) { fail Broken.lists_differ }
}

fn refuse_early_and_late() {
  var filter = full_of_zeros(1_000_000)
  before = filter.save(sample)
  for position in [1, 1000, 50_000, 899_999] {
    items = List.filled_by(900_000, at => if at == position { 0 } else { at + 1 })
    have_refused(edit filter, items, position)
    if filter.save(sample) != before { fail Broken.refusal_left_a_trace }
  }
}

// The best of several runs leaves out the ones that another process interrupted.
inline fn best_time(work: fn() fails Broken) -> Duration {
  var best = forever
  for _ in 0..5 {
    start = Clock.monotonic()
    work()
    best = min(best, Clock.monotonic() - start)
  }

  best
}

// Wherever a list is refused, and however much follows, that takes at most a few times as long as
// inserting and removing the items before the refused one.
fn compare_with_the_items_tried(capacity: Int) {
  var filter = full_of_zeros(capacity), singles = empty_filter(capacity)
  var items = List.filled_by(capacity / 5, n => n + 1), position = 0
  while position < capacity / 50 {
    time_for_items = best_time(() => {
      for item in items[..position] {
        singles.insert(item) catch _ { fail Broken.wrong_answer }
      }

      for item in items[..position] { _ = singles.remove(item) }
    })

    items[position] = 0
    for following in [0, capacity / 100, capacity / 6] {
      time = best_time(() => have_refused(edit filter, items[..=position + following], position))
      if time > time_for_items * 20 + 200us {
        fail Broken.too_slow("{time} at {position}, before {following} more, for {capacity}")
      }
    }

    items[position] = position + 1
    position = position * 3 + 1
  }
}

fn main() {
  for capacity in [100_000, 10_000_000, 50_000_000] { compare_with_the_items_tried(capacity) }
  refuse_early_and_late()
  refuse_a_million_short_lists()
  refuse_at_the_start()
  skip_the_refused_items()
  Console.print("refused lists left no trace, and took time only for the items that were tried")
}
