// A packed file is a signature, and then records. Each holds a block, but the last is empty.
//
//   4 bytes   the block's size, lowest byte first
//   the block
//   4 bytes   the CRC-32 of every size and block so far
//
// Since the checksum runs on, it also shows a record that's missing, repeated or out of place.
import crc
import io
import ./block

pub const signature = "CBR1"

// Far more than a block's text can pack to. It keeps a damaged size from filling memory.
const max_block_size = 4 * block.max_text_size

pub table Damage | message: Str {
  not_packed     | "this isn't a packed recording"
  cut_short      | "the packed recording is cut short"
  corrupt        | "the packed recording is damaged"
  trailing_bytes | "there's more data after the end of the packed recording"
}

// Whether this is the record for a block, when the records before it had that checksum.
spec fn is_record(record: [u8], before: u32, packed: [u8]) -> Bool {
  end = 4 + packed.size
  record.size == end + 4
    and little_endian(record[..4]) == packed.size
    and record[4..end] == packed
    and little_endian(record[end..]) == crc.crc32_of(before, record[..end])
}

// A change to any one byte of a record's block or checksum is sure to show.
pub proof fn a_changed_byte_shows(record: [u8], before: u32, packed: [u8], at: Int, byte: u8) {
  spec damaged = record.with_item_at(at, byte)

  require is_record(record, before, packed), 4 <= at < record.size, byte != record[at]

  claim not is_record(damaged, before, damaged[4..4 + packed.size])

  end = 4 + packed.size
  if at < end {
    crc.crc32_shows_change(before, record[..end], at, byte)
  } else {
    prove damaged[..end] == record[..end] and damaged[end..][at - end] != record[end..][at - end]
  }
}

// `size` counts the file's bytes so far, with its signature.
pub type Writer { checksum: u32, pub readonly size: Int }

pub fn Writer.new() -> Writer { Writer { checksum: 0, size: signature.size } }

pub fn Writer.record(edit self, packed: [u8]) -> List<u8> {
  require packed.size <= max_block_size
  claim is_record(result, old @checksum, packed)
  claim @checksum == little_endian(result[result.size - 4..]) and @size == old @size + result.size

  var record = List<u8>()
  record.put_le32(u32(packed.size))
  record.extend(packed)
  @checksum = crc.crc32(@checksum, record)
  record.put_le32(@checksum)
  proof loads_32(record, 4 + packed.size)
  @size += record.size
  record
}

pub fn Writer.last_record(edit self) -> List<u8> { @record([]) }

pub type Reader { input: io.Reader, checksum: u32 }

pub fn Reader.new(take input: io.Reader) -> Reader {
  _ = input.fill(signature.size)
  if not input.buffered().starts_with(signature) { fail Damage.not_packed }
  input.skip(signature.size)
  Reader { input, checksum: 0 }
}

// Returns the next block once its checksum has matched, or none at the last record.
pub fn Reader.next_block(edit self) -> List<u8>? {
  spec start = (old self).input.position()
  claim never uses files except [files.read]

  // What it takes from the file is a whole record, and only an empty one at the very end is the
  // last.
  claim every file: List<u8> {
    if succeeds and io.holds(@input.name, file) and start <= file.size <= @input.end {
      end = @input.position()
      start <= end <= file.size
        and is_record(file[start..end], old @checksum, result else [])
        and @checksum == little_endian(file[end - 4..end])
        and if result is some(packed) { packed.size > 0 } else { end == file.size }
    }
  }

  // A good record is never called damaged.
  claim every file: List<u8> {
    every packed: List<u8> {
      end = start + packed.size + 8
      if io.holds(@input.name, file)
          and end <= file.size <= @input.end
          and packed.size <= max_block_size
          and is_record(file[start..end], old @checksum, packed)
          and (packed.size > 0 or end == file.size) {
        never fails Damage
      }
    }
  }

  if @input.fill(4) < 4 { fail Damage.cut_short }
  size = Int(@input.buffered().load_le32(0))
  proof loads_32(@input.buffered(), 0)
  if size > max_block_size { fail Damage.corrupt }
  if @input.fill(size + 8) < size + 8 { fail Damage.cut_short }

  checksum = crc.crc32(@checksum, @input.buffered()[..4 + size])
  proof loads_32(@input.buffered(), 4 + size)
  if checksum != @input.buffered().load_le32(4 + size) { fail Damage.corrupt }
  packed = copy @input.buffered()[4..4 + size]
  @checksum = checksum
  @input.skip(size + 8)
  if size > 0 { return packed }
  if @input.fill(1) > 0 { fail Damage.trailing_bytes }
  none
}
