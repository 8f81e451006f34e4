// Fills a filter with ten million items as a million lists of ten, as one list and one at a time.
// If a call's time went by the table's size, which is 13 MB, that would take many minutes.

import ../tests/helpers { empty_filter, first_numbers, holding, sample }

const capacity = 10_000_000

type Broken = short_lists_differ | one_list_differs | too_slow

fn main() {
  items = first_numbers(capacity)
  start = Clock.monotonic()
  expected = holding(items, capacity).save(sample)

  // This is generous, so that a busy machine doesn't fail.
  deadline = Clock.monotonic() + (Clock.monotonic() - start) * 25

  var one_list = empty_filter(capacity)
  one_list.insert_all(items)
  if one_list.save(sample) != expected { fail Broken.one_list_differs }

  var filter = empty_filter(capacity)
  for list in items.chunks(10) {
    filter.insert_all(list)
    if Clock.monotonic() > deadline { fail Broken.too_slow }
  }

  if filter.save(sample) != expected { fail Broken.short_lists_differ }
  Console.print("lists gave the same filter as {capacity} single items")
}
