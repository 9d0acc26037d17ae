// The numbers and byte strings that a packed block is made of.
import leb128

// The bytes aren't what `pack` would have written.
pub data Malformed {}

pub fn put_number(edit out: List<u8>, number: Int) { leb128.put(edit out, u64(number)) }

pub fn put_bytes(edit out: List<u8>, bytes: [u8]) {
  put_number(edit out, bytes.size)
  out.extend(bytes)
}

pub type Reader { input: [u8], at: Int }

pub fn Reader.new(input: [u8]) -> Reader { Reader { input, at: 0 } }

pub fn Reader.remaining(self) -> Size { @input.size - @at }

pub fn Reader.number(edit self, at_most: Int) -> Int fails Malformed {
  claim if succeeds { 0 <= result <= at_most }

  number = leb128.read(@input, edit @at) else fail Malformed {}
  if i128(number) > at_most { fail Malformed {} }
  Int(number)
}

pub fn Reader.byte(edit self) -> u8 fails Malformed {
  byte = @input.get(@at) else fail Malformed {}
  @at += 1
  byte
}

pub fn Reader.le16(edit self) -> Int fails Malformed { Int(@byte()) + 256 * Int(@byte()) }

pub fn Reader.bytes(edit self) -> [u8] fails Malformed {
  size = @number(@remaining())
  bytes = @input.slice(@at, @at + size) else fail Malformed {}
  @at += size
  bytes
}
