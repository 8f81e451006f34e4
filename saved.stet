// The bytes of a saved filter: a header, the packed table, and a checksum of both. README.md gives
// the layout. Every later release has to load version 1, so a new layout needs a new version.

part proofs/saved

import crc
import ./buckets { BucketCount, Width, packed_size }
import ./fingerprints { Table, only_table_with_its_bytes }
import ./sizing { Shape }

const mark: [u8] = "CUCKOOFP".bytes
const version: u32 = 1

// Where each part of the header begins.
const version_at = 8
const width_at = 12
const capacity_at = 16
const bucket_count_at = 24
const size_at = 32
const seed_at = 40
const sample_hash_at = 48

const header_size = 56
const checksum_size = 4

// Why bytes couldn't be loaded, which is the first of these that applies. `damaged` means that
// they're cut short, go on past the end, fail the checksum or have parts that disagree.
pub type LoadError = not_a_saved_filter | unknown_version(u32) | damaged | different_hash

LoadError is Shown {
  fn text(self) -> Text {
    match self {
      :not_a_saved_filter => "the bytes aren't a saved filter"
      :unknown_version(found) =>
        "the filter was saved in format version {found}, and only version {version} is known"
      :damaged => "the saved filter is damaged"
      :different_hash => "the filter was saved with a different hash function or sample"
    }
  }
}

pub data Contents { capacity: Size, table: Table }

pub fn encode(capacity: Size, table: Table, sample_hash: u64) -> List<u8> {
  claim is_saved_form(result, capacity, table, sample_hash)

  var bytes = List<u8>()
  bytes.reserve_exact(header_size + table.packed().size + checksum_size)
  bytes.extend(mark)
  bytes.put_le32(version)
  bytes.put_le32(u32(table.shape().width))
  bytes.put_le64(u64(capacity))
  bytes.put_le64(u64(table.shape().bucket_count))
  bytes.put_le64(u64(table.size))
  bytes.put_le64(table.seed)
  bytes.put_le64(sample_hash)
  bytes.extend(table.packed())
  bytes.put_le32(crc.crc32(0, bytes))
  bytes
}

pub fn decode(bytes: [u8], sample_hash: u64) -> Contents fails LoadError {
  claim if succeeds {
    is_saved_form(bytes, result.capacity, result.table, sample_hash)
      and result.table.shape().is_for(result.capacity)
  }

  claim every contents: Contents, saved_hash: u64 {
    if is_saved_form(bytes, contents.capacity, contents.table, saved_hash)
        and contents.table.shape().is_for(contents.capacity) {
      if saved_hash == sample_hash {
        succeeds and identical(result, contents)
      } else {
        fails :different_hash
      }
    }
  }

  claim if not is_intact(bytes) { fails refusal_of_broken(bytes) }

  if not bytes.starts_with(mark) { fail :not_a_saved_filter }
  found = bytes.le32(version_at) else fail :damaged
  if found != version { fail :unknown_version(found) }

  if bytes.size < header_size + checksum_size { fail :damaged }
  end = bytes.size - checksum_size
  if bytes.load_le32(end) != crc.crc32(0, bytes[..end]) { fail :damaged }

  capacity = Size.of(bytes.load_le64(capacity_at)) else fail :damaged
  shape = stated_shape(bytes) else fail :damaged
  if not shape.is_for(capacity) { fail :damaged }

  // Nothing is allocated until the table that's stated is known to be there.
  packed = bytes[header_size..end]
  if packed.size != packed_size(shape.bucket_count, shape.width) { fail :damaged }
  table = Table.unpack(shape, bytes.load_le64(seed_at), packed)
  proof only_table_with_its_bytes(table)
  if u64(table.size) != bytes.load_le64(size_at) { fail :damaged }

  if bytes.load_le64(sample_hash_at) != sample_hash { fail :different_hash }
  Contents { capacity, table }
}

// Returns none if no table has the shape that the header states.
fn stated_shape(bytes: [u8]) -> Shape? {
  require bytes.size >= header_size

  bucket_count = try BucketCount.of(bytes.load_le64(bucket_count_at))
  width = try Width.of(bytes.load_le32(width_at))
  if bucket_count % 2 == 0 { Shape { bucket_count, width } } else { none }
}

// The claims above are written in terms of these definitions, which follow README.md's layout.

pub spec fn is_saved_form(bytes: [u8], capacity: Size, table: Table, sample_hash: u64) -> Bool {
  is_intact(bytes)
    and bytes.load_le32(12) == table.shape().width
    and bytes.load_le64(16) == capacity
    and bytes.load_le64(24) == table.shape().bucket_count
    and bytes.load_le64(32) == table.size
    and bytes.load_le64(40) == table.seed
    and bytes.load_le64(48) == sample_hash
    and bytes[56..bytes.size - 4] == table.packed()
}

// Whether the bytes are of version 1, are as long as they say, and pass their checksum.
pub spec fn is_intact(bytes: [u8]) -> Bool {
  bytes.size >= 60
    and bytes.starts_with("CUCKOOFP")
    and bytes.load_le32(8) == 1
    and bytes.size == 60 + Int(bytes.load_le64(24)) * Int(bytes.load_le32(12)) / 2
    and bytes.load_le32(bytes.size - 4) == crc.crc32_of(0, bytes[..bytes.size - 4])
}

pub spec fn refusal_of_broken(bytes: [u8]) -> LoadError {
  if not bytes.starts_with("CUCKOOFP") { return :not_a_saved_filter }
  if bytes.size >= 12 and bytes.load_le32(8) != 1 {
    :unknown_version(bytes.load_le32(8))
  } else {
    :damaged
  }
}
