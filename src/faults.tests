import ./helpers { pack_alone }
import ./lines

// What's printed for a recording with these blocks.
fn faults_in(blocks: [Recording]) -> List<Text> {
  var printer = Printer(), text = List<u8>()
  for frames in blocks {
    printer.print(find(block.read(pack_alone(frames).bytes)), piece => text.extend(piece))
  }

  text.utf8_lossy().lines().map(line => copy line)
}

// One type is polled every 1,000 us.
fn polled(polls: Size, payload: fn(Int) -> List<Int>) -> Recording {
  var text = List<u8>()
  for poll in 0..polls {
    lines.put_line(edit text, 1_000 * poll, 0xab, payload(poll).map(number => u8.wrap(number)))
  }

  lines.parse(text)
}

fn noise(poll: Int) -> Int { poll * poll * poll % 251 }

test "a wrong check is a fault even in a block's first frame" {
  frames = polled(100, poll => {
    (first, second) = (noise(poll), noise(poll + 100))
    [first, second, first + second + Int(poll == 0 or poll == 99)]
  })

  expect faults_in([frames]) == [
    "1 0 00AB/3 check byte 2 is 11, expected 10",
    "100 99000 00AB/3 check byte 2 is 84, expected 83",
  ]
}

test "a counter's first value in each block is no fault, and lines are numbered on" {
  frames = polled(100, poll => [(50 + poll + Int(poll >= 70)) % 15])
  expect faults_in([frames, frames]) == [
    "71 70000 00AB/1 counter byte 0 is 1, expected 0",
    "171 70000 00AB/1 counter byte 0 is 1, expected 0",
  ]
}

test "a frame's counters go in the list's order, with no commas in their numbers" {
  frames = polled(600, poll => {
    count = poll + Int(poll >= 500)
    [-16 * count, 0xfe00 + count, (0xfe00 + count) >> 8, 3 * count]
  })

  expect faults_in([frames]) == [
    "501 500000 00AB/4 counter byte 0 bits 4-7 is 11, expected 12",
    "501 500000 00AB/4 counter bytes 1-2 LE is 65525, expected 65524",
    "501 500000 00AB/4 counter byte 3 is 223, expected 220",
  ]
}

test "a constant or a reading that changes is no fault" {
  expect faults_in([polled(300, poll => [0x55 + Int(poll == 9), 0, 100 + poll / 30])]) == []
}
