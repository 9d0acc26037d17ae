import ./helpers { pack_alone }

// These use tiny blocks, so that a short recording has many.
import random
import system { FakeDisk }
import ./lines { BadLine }

with Fs, Disk, FileInfo, FileControl = FakeDisk.new()

fn reader_of(bytes: [u8]) -> io.Reader {
  io.save("input", bytes)
  io.reader("input")
}

fn packed_in_blocks(text: [u8], text_size: Size) -> List<u8> {
  with workers.Work = workers.Queues() {
    workers.standing_by(() => {
      io.save_with("output", write => { _ = pack(reader_of(text), text_size, write) })
    })
  }

  io.read("output")
}

fn unpacked(packed: [u8], selection: Selection = Selection {}) -> List<u8> {
  with workers.Work = workers.Queues() {
    workers.standing_by(() => {
      io.save_with("output", write => unpack(reader_of(packed), selection, write))
    })
  }

  io.read("output")
}

// Each line has 13 bytes.
const forty_lines: Text = List.filled_by(40, i => "{1000 + i * i} 000{i % 3} {i + 10}\n").join("")

test "a block can end anywhere in a line" {
  expect unpacked(packed_in_blocks(forty_lines, each(26..=39))) == forty_lines.bytes
}

test "wherever a recording is cut off, all that was logged comes back" (seed: Int) {
  var rng = random.new(seed), text = List<u8>()
  for _ in 0..rng.between(1, 12) {
    time = Int.max_value() >> rng.below(64)
    lines.put_line(edit text, time, u16(rng.below(65_536)), rng.bytes(255 >> rng.below(9)))
  }

  text.truncate(max(0, text.size - rng.below(1 << rng.below(10))))
  expect unpacked(packed_in_blocks(text, 600)) == text
}

test "a selection is gathered from every block, though time runs backward between them" {
  packed = packed_in_blocks(forty_lines.repeat(2), each(26, 100))
  expect unpacked(packed, Selection { from: 1_001, to: 1_009 })
    == "1001 0001 11\n1004 0002 12\n1009 0000 13\n".repeat(2).bytes
}

test "damage after the selection is still refused" {
  var packed = packed_in_blocks(forty_lines, 100)
  packed[packed.size - 13] ^= 1
  expect unpacked(packed, Selection { to: 1_000 }) fails Damage.corrupt
}

test "the first bad line is numbered from the start of the recording" {
  expect packed_in_blocks("{forty_lines}x\n{forty_lines}y\n", 30) fails BadLine { number: 41, .. }
}

test "a block that's missing, repeated or out of place is noticed" {
  var writer = archive.Writer(), records = List<List<u8>>()
  for time in 0..3 {
    records.push(writer.record(pack_alone(lines.parse("{time} 0001\n")).bytes))
  }

  var file = copy archive.signature.bytes
  for digit in each("12", "02", "01", "0112", "021").bytes { file.extend(records[digit - '0']) }
  expect unpacked(file + writer.last_record()) fails Damage.corrupt
}

test "a malformed block with the right checksum is refused" {
  var writer = archive.Writer()
  record = writer.record([9, 9, 9])
  expect unpacked(concat([archive.signature, record, writer.last_record()])) fails Damage.corrupt
}

test "blocks are written once and in their places, however the workers take turns" {
  packed = packed_in_blocks(forty_lines, 100)
  simulate(only: [], () => {
    expect packed_in_blocks(forty_lines, 100) == packed
    expect unpacked(packed) == forty_lines.bytes
  })
}

// What `unpack` passes on before it refuses the file.
fn unpacked_before_damage(packed: [u8]) -> List<u8> {
  io.save("output", "")
  with workers.Work = workers.Queues() {
    expect workers.standing_by(
      () => unpack(reader_of(packed), Selection {}, text => io.append_lines("output", text))
    ) fails Damage
  }

  io.read("output")
}

test "a file that has only lost its last byte still gives all its frames" {
  packed = packed_in_blocks(forty_lines, 100)
  expect unpacked_before_damage(packed[..packed.size - 1]) == forty_lines.bytes
}

test "wherever a file is cut or damaged, just the blocks before that are passed on" (
  at: u16,
  is_cut: Bool,
) {
  var writer = archive.Writer(), file = copy archive.signature.bytes, ends = List<Int>()
  texts = forty_lines.bytes.chunks(4 * 13).map(text => copy text)
  for text in texts {
    file.extend(writer.record(pack_alone(lines.parse(text)).bytes))
    ends.push(file.size)
  }

  file.extend(writer.last_record())
  harmed = Int(at) % file.size
  if is_cut { file.truncate(harmed) } else { file[harmed] ^= 1 }
  expect unpacked_before_damage(file)
    == forty_lines.bytes[..4 * 13 * ends.count(end => end <= harmed)]
}

test "the faults of the blocks before any damage are printed, and then it's refused" {
  // Each of three blocks has 50 lines of 13 bytes, and a counter that skips at the last.
  text = List.filled_by(150, i => "{1000 + i} 0001 {(i + Int(i % 50 == 49)).hex(2)}\n").join("")
  var packed = packed_in_blocks(text.upper_ascii(), 50 * 13)
  packed[packed.size - 13] ^= 1
  io.save("output", "")
  with workers.Work = workers.Queues() {
    expect workers.standing_by(() => {
      list_faults(reader_of(packed), faults.Query {}, piece => io.append_lines("output", piece))
    }) fails Damage.corrupt
  }

  expect io.read_text("output") == """
    50 1049 0001/1 counter byte 0 is 50, expected 49
    100 1099 0001/1 counter byte 0 is 100, expected 99

    """
}
