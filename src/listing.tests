// What `pack` lists for a recording.
import server/scenarios { CommandResult, read_file_bytes, run_command }
import ./helpers { bytes_of, polled }
import ./lines
import ./main { with_tool, with_twins_packed }

test "the list has the cycle, and a line for each kind of rule" with scenarios {
  with_twins_packed(list => {
    expect list == """
      601 frames in 326 bytes, 4.34 bits a frame

      Cycle of 3 polls every 10,000 us, over 601 frames
        0 missed, 1 extra; costs 30 bytes, saves 961
        at         0 us  0100/4
        at     2,000 us  01A0/2
        at     5,000 us  0200/0

      Type 0100/4, 200 frames
        field                    rule                                 frames  exceptions       costs       saves
        byte 0                   counter 0..255, step 1                  200           0           9         202
        byte 1                   slowly changing                         200           7          12          90
        byte 2                   constant 0x35                           200           1           8          14
        byte 3                   XOR of bytes 0-2                        200           1          11         202

      Type 01A0/2, 200 frames
        field                    rule                                 frames  exceptions       costs       saves
        byte 1                   copy of byte 0                          200           5          12         202

      Type 0200/0, 201 frames

      """
  })
}

test "the sample plant's rules are listed, and its recording comes back" with scenarios {
  with_tool(() => {
    text = run_command("sample 2").stdout
    expect text.starts_with("1800000000000000 0010 0000\n") and text.lines().size == 340
    list = run_command("pack - packed", input: text).stdout
    expect run_command("unpack packed -") == CommandResult { stdout: text }

    expect list.starts_with("340 frames in {read_file_bytes("packed")?.size else 0} bytes")
    expect list.contains("Cycle of 17 polls every 100,000 us")
    expect list.contains("sum of bytes 0-6, seed 0x11") and list.contains("counter 0..14, step 1")
  })
}

// Packs one type that's polled every 1,000 us, checks that it comes back, and returns each listed
// field with its rule, frames and exceptions.
fn listed_for(polls: Size, missed: [Int], payload: fn(Int) -> List<Int>) -> List<Text> {
  text = lines.format(polled(polls, payload, missed))
  var listed = List<Text>()
  with_tool(() => {
    list = run_command("pack - packed", input: text).stdout
    expect run_command("unpack packed -").stdout.bytes == text
    for line in list.lines().filter(line => line.starts_with("  byte")) {
      words = line.words().list()
      listed.push(words[..words.size - 2].join(" "))
    }
  })

  listed
}

test "a counter is listed as one though polls are missed" with scenarios {
  expect listed_for(300, [99, 199, 299], poll => [poll]) == ["byte 0 counter 0..255, step 1 297 2"]
  expect listed_for(300, [199], poll => [(0xff78 + poll) >> 8, 0xff78 + poll])
    == ["bytes 0-1 BE counter 0..65535, step 1 299 1"]
}

test "a counter that counts down is listed as one" with scenarios {
  expect listed_for(300, [], poll => [-poll]) == ["byte 0 counter 0..255, step -1 300 0"]
}

test "a counter isn't joined to the reading beside it" with scenarios {
  changes = [
    (0, 0xd7),
    (195, 0xd5),
    (213, 0xd3),
    (246, 0xd5),
    (292, 0xd6),
    (397, 0xd7),
    (479, 0xd5),
    (594, 0xd4),
  ]
  expect listed_for(600, [], poll => [poll, changes[changes.count(((at, _)) => at <= poll) - 1].1])
    == ["byte 0 counter 0..255, step 1 600 0", "byte 1 slowly changing 600 7"]
}

test "a counter under a sum is listed as a counter, and the sum as a sum" with scenarios {
  listed = listed_for(300, [99, 199, 299], poll => {
    reading = 0x40 + poll / 70
    [3 * poll, reading, 3 * poll + reading + Int(poll == 150)]
  })

  expect listed == [
    "byte 0 counter 0..255, step 3 297 2",
    "byte 1 slowly changing 297 4",
    "byte 2 sum of bytes 0-1 297 1",
  ]
}

test "two counters with the same step are both listed" with scenarios {
  expect listed_for(
    2_000,
    [],
    j => bytes_of(100 * j, 2, :little) + bytes_of(100 * j + 1_000, 2, :little),
  )
    == [
      "bytes 0-1 LE counter 0..65535, step 100 2,000 0",
      "bytes 2-3 LE counter 0..65535, step 100 2,000 0",
    ]

  // Their top bytes stay zero.
  expect listed_for(
    20_000,
    [],
    j => bytes_of(100 * j, 4, :little) + bytes_of(100 * j + 100_000, 4, :little),
  )
    == [
      "bytes 0-2 LE counter 0..16777215, step 100 20,000 0",
      "bytes 4-6 LE counter 0..16777215, step 100 20,000 0",
    ]
}

test "a counter isn't given the top byte of another with the same step" with scenarios {
  expect listed_for(2_000, [], j => [100 * j + 20] + bytes_of(100 * j, 2, :big)) == [
    "byte 0 counter 0..255, step 100 2,000 0",
    "bytes 1-2 BE counter 0..65535, step 100 2,000 0",
  ]
}

test "a counter isn't joined to the XOR over it" with scenarios {
  expect listed_for(40, [], poll => [poll, 0x7b, 0x5c, poll ^ 0x7b ^ 0x5c ^ 0x26]) == [
    "byte 0 counter 0..255, step 1 40 0",
    "byte 1 constant 0x7B 40 0",
    "byte 2 constant 0x5C 40 0",
    "byte 3 XOR of bytes 0-2, seed 0x26 40 0",
  ]
}

test "a reading that rises now and then is listed as slowly changing" with scenarios {
  expect listed_for(300, [], poll => [100 + poll / 30]) == ["byte 0 slowly changing 300 9"]
}

test "a signed reading's top bytes are listed as copies" with scenarios {
  expect listed_for(2_000, [], j => bytes_of(j * j % 601 - 300, 4, :little))
      .filter(line => not line.contains("slowly"))
    == ["byte 1 copy of byte 2 2,000 360", "byte 3 copy of byte 2 2,000 0"]
}
