// Fills a filter with ten million items as a million lists of ten, as one list and one at a time,
// and then has a million lists refused. If a call's time went by the table's size, which is 13 MB,
// that would take many minutes.

import cuckoo { Filter }
import ../tests/helpers { empty_filter, first_numbers, holding, sample }

const capacity = 10_000_000

type Broken = short_lists_differ | one_list_differs | wrong_answer | refusal_left_a_trace | too_slow

fn is_refused_at(edit filter: Filter<Int>, items: [Int], position: Int) -> Bool {
  filter.insert_all(items) catch refusal { return refusal.position == position }
  false
}

fn main() {
  items = first_numbers(capacity)
  start = Clock.monotonic()
  expected = holding(items, capacity).save(sample)

  // This is generous, so that a busy machine doesn't fail.
  deadline = Clock.monotonic() + (Clock.monotonic() - start) * 50

  var one_list = empty_filter(capacity)
  one_list.insert_all(items)
  if one_list.save(sample) != expected { fail Broken.one_list_differs }

  var filter = empty_filter(capacity)
  for list in items.chunks(10) {
    filter.insert_all(list)
    if Clock.monotonic() > deadline { fail Broken.too_slow }
  }

  if filter.save(sample) != expected { fail Broken.short_lists_differ }

  // With eight copies of -1 stored, a ninth is refused, after the new item before it has gone in.
  filter.insert_all(List.filled(8, -1))
  before = filter.save(sample)
  for n in capacity..capacity + 1_000_000 {
    if not is_refused_at(edit filter, [n, -1], position: 1) { fail Broken.wrong_answer }
    if Clock.monotonic() > deadline { fail Broken.too_slow }
  }

  if filter.save(sample) != before { fail Broken.refusal_left_a_trace }
  Console.print("lists gave the same filter as {capacity} single items, and refusals left no trace")
}
