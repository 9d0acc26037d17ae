// Stands in for a block's text, which is too large to keep until the block has been packed.
import crc

pub data Fingerprint { size: Int = 0, checksum: u32 = 0 }

pub spec fn Fingerprint.is_of(self, text: [u8]) -> Bool {
  @size == text.size and @checksum == crc.crc32_of(0, text)
}

pub fn Fingerprint.add(edit self, text: [u8]) {
  claim @size == old @size + text.size and @checksum == crc.crc32_of(old @checksum, text)

  @size += text.size
  @checksum = crc.crc32(@checksum, text)
}
