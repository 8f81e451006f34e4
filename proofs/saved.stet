// Lemmas about the saved bytes.

part of saved

pub proof fn saved_form_is_unique(
  a: [u8],
  b: [u8],
  capacity: Size,
  table: Table,
  sample_hash: u64,
) {
  require is_saved_form(a, capacity, table, sample_hash),
    is_saved_form(b, capacity, table, sample_hash)
  claim a == b

  // Every byte belongs to some part, and each part can be written in only one way.
  end = a.size - 4
  prove a.size == b.size
  prove a[..8] == b[..8]
  loads_same_32(a, b, 8)
  loads_same_32(a, b, 12)
  loads_same(a, 16, b, 16)
  loads_same(a, 24, b, 24)
  loads_same(a, 32, b, 32)
  loads_same(a, 40, b, 40)
  loads_same(a, 48, b, 48)
  prove every i in 0..56 { a[i] == b[i] }
  prove every i in 56..end { a[i] == b[i] } by { prove a[56..end][i - 56] == b[56..end][i - 56] }
  prove a[..end] == b[..end]
  loads_same_32(a, b, end)
}

proof fn loads_same_32(a: [u8], b: [u8], at: Int) {
  require 0 <= at, at + 4 <= a.size, at + 4 <= b.size
  claim (a.load_le32(at) == b.load_le32(at)) == every i in at..at + 4 { a[i] == b[i] }
}

pub proof fn changed_byte_is_not_intact(bytes: [u8], at: Int, byte: u8) {
  require is_intact(bytes), 0 <= at < bytes.size, byte != bytes[at]
  claim not is_intact(bytes.with_item_at(at, byte))

  end = bytes.size - 4
  if at < end { crc.crc32_shows_change(0, bytes[..end], at, byte) }
}
