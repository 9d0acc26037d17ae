// A packed file is a signature, and then records. Each holds a block, but the last is empty.
//
//   4 bytes   the block's size, lowest byte first
//   the block
//   4 bytes   the CRC-32 of every size and block so far
//
// Since the checksum runs on, it also shows a record that's missing, repeated or out of place.
import crc
import io
import ./block

pub const signature = "CBR1"

// Far more than a block's text can pack to. It keeps a damaged size from filling memory.
const max_block_size = 4 * block.max_text_size

pub table Damage | message: Str {
  not_packed     | "this isn't a packed recording"
  cut_short      | "the packed recording is cut short"
  corrupt        | "the packed recording is damaged"
  trailing_bytes | "there's more data after the end of the packed recording"
}

// `size` counts the file's bytes so far, with its signature.
pub type Writer { checksum: u32, pub readonly size: Int }

pub fn Writer.new() -> Writer { Writer { checksum: 0, size: signature.size } }

pub fn Writer.record(edit self, packed: [u8]) -> List<u8> {
  require packed.size <= max_block_size

  var record = List<u8>()
  record.put_le32(u32(packed.size))
  record.extend(packed)
  @checksum = crc.crc32(@checksum, record)
  record.put_le32(@checksum)
  @size += record.size
  record
}

pub fn Writer.last_record(edit self) -> List<u8> { @record([]) }

pub type Reader { input: io.Reader, checksum: u32 }

pub fn Reader.new(take input: io.Reader) -> Reader {
  _ = input.fill(signature.size)
  if not input.buffered().starts_with(signature) { fail Damage.not_packed }
  input.skip(signature.size)
  Reader { input, checksum: 0 }
}

// Returns the next block once its checksum has matched, or none at the last record.
pub fn Reader.next_block(edit self) -> List<u8>? {
  if @input.fill(4) < 4 { fail Damage.cut_short }
  size = Int(@input.buffered().load_le32(0))
  if size > max_block_size { fail Damage.corrupt }
  if @input.fill(size + 8) < size + 8 { fail Damage.cut_short }

  checksum = crc.crc32(@checksum, @input.buffered()[..4 + size])
  if checksum != @input.buffered().load_le32(4 + size) { fail Damage.corrupt }
  packed = copy @input.buffered()[4..4 + size]
  @checksum = checksum
  @input.skip(size + 8)
  if size > 0 { return packed }
  if @input.fill(1) > 0 { fail Damage.trailing_bytes }
  none
}
