// Ways to damage or forge the bytes of an image or a patch.

import crc

pub fn with_bit_flipped(bytes: [u8], bit: Int) -> List<u8> {
  var flipped = bytes.list()
  flipped[bit / 8] ^= u8(1) << (bit % 8)
  flipped
}

pub fn with_checksum_mended(take bytes: List<u8>) -> List<u8> {
  bytes.store_le32(4, crc.crc32c(0, bytes[8..]))
  bytes
}

// Returns a patch with this one's header, but other lists. format/patch.stet describes them.
pub fn with_lists(patch: [u8], lists: [u8]) -> List<u8> {
  with_checksum_mended(patch[..32] + lists)
}
