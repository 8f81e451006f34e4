// Lemmas for the laws in proved.stet.

part of proved

proof fn list_adds_its_copies(
  start: Filter<Int>,
  before: Filter<Int>,
  after: Filter<Int>,
  stored: [Int],
  items: [Int],
) {
  require before.has_settings_of(start), after.has_gained(items, before)
  require every item: Int {
    before.copies(item) == stored.count(each_one => start.confuses(item, each_one))
  }

  claim after.has_settings_of(start) and after.size() == before.size() + items.size
  claim every item: Int {
    after.copies(item) == (stored + items).count(each_one => start.confuses(item, each_one))
  } by {
    unfold after.has_gained(items, before)
    prove before.can_hash(item)
    hash_counts_as_its_item(start, before, items, item)
  }
}

proof fn hash_counts_as_its_item(start: Filter<Int>, before: Filter<Int>, items: [Int], item: Int) {
  require before.has_settings_of(start)
  decreases items.size
  claim items.count(each_one => before.confuses_hash(before.hash_of(item), each_one))
    == items.count(each_one => start.confuses(item, each_one))

  if items.size > 0 {
    last = items[items.size - 1]
    hash_counts_as_its_item(start, before, items[..items.size - 1], item)
    prove before.confuses_hash(before.hash_of(item), last) == start.confuses(item, last)
  }
}

proof fn alteration_is_not_intact(bytes: [u8], altered: [u8]) {
  require saved.is_intact(bytes)
  require is_cut_from(altered, bytes)
    or is_cut_from(bytes, altered)
    or differs_in_one_byte(altered, bytes)
  claim not saved.is_intact(altered)

  // Bytes of another length aren't as long as their header says. The checksum catches the rest.
  if altered.size == bytes.size {
    prove every at in 0..bytes.size {
      altered[at] == bytes[at] or not saved.is_intact(bytes.with_item_at(at, altered[at]))
    } by {
      if altered[at] != bytes[at] { saved.changed_byte_is_not_intact(bytes, at, altered[at]) }
    }
  }
}
