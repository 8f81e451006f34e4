// The bytes of a saved filter: a header, the packed table, and a checksum of both. README.md gives
// the layout. Every later release has to load version 1, so a new layout needs a new version.

import crc
import ./fingerprints { Table }

const mark: [u8] = "CUCKOOFP".bytes
const version: u32 = 1

const header_size = 56
const checksum_size = 4

pub fn encode(capacity: Size, table: Table, sample_hash: u64) -> List<u8> {
  var bytes = List<u8>()
  bytes.reserve_exact(header_size + table.packed().size + checksum_size)
  bytes.extend(mark)
  bytes.put_le32(version)
  bytes.put_le32(u32(table.shape().width))
  bytes.put_le64(u64(capacity))
  bytes.put_le64(u64(table.shape().bucket_count))
  bytes.put_le64(u64(table.size))
  bytes.put_le64(table.seed)
  bytes.put_le64(sample_hash)
  bytes.extend(table.packed())
  bytes.put_le32(crc.crc32(0, bytes))
  bytes
}
