// These tests run the real main on a simulated machine. So do those in listing.tests, tracing.tests
// and removal.tests, with the helpers here.
import server/scenarios {
  CommandResult, check_all_or_nothing, read_file, read_file_bytes, run_command, write_file,
}
import ./helpers { rounded_text }
import ./lines

pub const three_frames = "100 0010 01FF\n350 0020\n1100 0010 02FE\n"

pub fn with_tool(scene: fn()) {
  scenarios.run(main, autostart: false, files: [("in", three_frames), ("out", "old")], scene)
}

pub fn packed_bytes(text: Str = three_frames) -> List<u8> {
  expect run_command("pack - packed", input: text).exit_code == 0
  read_file_bytes("packed") else panic("pack wrote no file")
}

pub fn refusal(exit_code: Int, message: Str) -> CommandResult {
  CommandResult { exit_code, stderr: "cbr: {message}\n" }
}

// One device has a counter and an XOR, and another has two sensors that usually agree. There's one
// garbled frame, and one extra.
pub const twins_text: [u8] = embed "../test/golden/twins.txt"

pub fn with_twins_packed(scene: fn(Str)) {
  with_tool(() => {
    write_file("bus.txt", twins_text)
    done = run_command("pack bus.txt bus.cbr")
    expect done.exit_code == 0
    scene(done.stdout)
  })
}

test "a recording comes back byte for byte" with scenarios {
  text = each("", three_frames)
  with_tool(() => {
    expect run_command("pack - packed", input: text).exit_code == 0
    expect run_command("unpack packed -") == CommandResult { stdout: text }
    expect run_command("unpack packed out") == CommandResult {}
    expect read_file("out") == text
  })
}

test "an empty recording packs to 12 bytes, with no cycle" with scenarios {
  with_tool(() => {
    write_file("empty.txt", "")
    expect run_command("pack empty.txt empty.cbr")
      == CommandResult { stdout: "0 frames in 12 bytes\n\nNo polling cycle paid for itself.\n" }
  })
}

test "a line that ends with CR LF is refused by its number" with scenarios {
  with_tool(() => {
    write_file("bus.txt", "0 0100 AB\n1000 0100 AC\r\n2000 0100 AD\n")
    expect run_command("pack bus.txt bus.cbr")
      == refusal(1, "line 2: the line ends with CR LF, and has to end with LF alone")
    expect read_file("bus.cbr") is none
  })
}

test "a torn last line is kept as text, and isn't a frame" with scenarios {
  text = "0 0100 AB\n1000 0100 AC\n2000 0100 A{each("", "D")}"
  with_tool(() => {
    packed = run_command("pack - packed", input: text)
    expect packed.exit_code == 0 and packed.stdout.starts_with("2 frames in ")
    expect packed.stdout.lines()[1] == "Line 3 is cut short, and is kept as it is."
    expect run_command("unpack packed -") == CommandResult { stdout: text }
  })
}

test "a torn line's number has commas, and it may be the only line" with scenarios {
  (frames, number) = each((0, "1"), (999, "1,000"))
  text = "5 0100\n".repeat(frames) + "5"
  with_tool(() => {
    list = run_command("pack - packed", input: text).stdout
    expect list.lines()[1] == "Line {number} is cut short, and is kept as it is."
    expect run_command("unpack packed -") == CommandResult { stdout: text }
  })
}

test "a last line that no ending could make good is refused" with scenarios {
  with_tool(() => {
    refused = run_command("pack - out", input: "0 0100 AB\n1000 0100 AC\n2000 01G")
    expect refused.exit_code == 1 and refused.stderr.starts_with("cbr: line 3: ")
  })
}

test "a change to any byte of a packed file is noticed" with scenarios {
  text = three_frames + each("", "1350 00")
  with_tool(() => {
    packed = packed_bytes(text)
    for at in 0..packed.size {
      var damaged = copy packed
      damaged[at] ^= u8(1) << (at % 8)
      write_file("damaged", damaged)
      expect run_command("unpack damaged out").exit_code == 1
      expect run_command("faults damaged").exit_code == 1
    }

    expect read_file("out") == "old"
  })
}

test "a packed file that's too short or too long is refused" with scenarios {
  text = three_frames + each("", "1350 00")
  with_tool(() => {
    packed = packed_bytes(text)
    for size in 4..packed.size {
      expect run_command("unpack - out", input: packed[..size])
        == refusal(1, "the packed recording is cut short")
    }

    expect run_command("unpack - out", input: packed + packed)
      == refusal(1, "there's more data after the end of the packed recording")
    expect read_file("out") == "old"
  })
}

test "a refused command says why, and changes no file" with scenarios {
  with_tool(() => {
    expect run_command("pack - out", input: "1 0001\n2 0001 A\n")
      == refusal(1, "line 2: {lines.Problem.bad_payload.message}")
    expect run_command("unpack in out") == refusal(1, "this isn't a packed recording")
    expect run_command("faults in") == refusal(1, "this isn't a packed recording")
    expect run_command("faults absent") == refusal(2, "\"absent\": no such file or folder")
    expect run_command("pack absent out") == refusal(2, "\"absent\": no such file or folder")
    expect run_command("pack in ./in") == refusal(2, "the output would replace the input")
    expect run_command("pack in").exit_code == 2
    expect read_file("in") == three_frames and read_file("out") == "old"
  })
}

test "after a crash or a failing disk, the output is the old file or the new one" with scenarios {
  command = each("pack in out", "unpack packed out")
  with_tool(() => {
    _ = packed_bytes()
    check_all_or_nothing(command)
  })
}

// A round trip can't show a change that both directions share. Never write these files again.
const golden_packed: [u8] = embed "../test/golden/plant.cbr"
const golden_text: [u8] = embed "../test/golden/plant.txt"

test "a file that the first version packed still unpacks" with scenarios {
  with_tool(() => {
    expect run_command("unpack - -", input: golden_packed).stdout.bytes == golden_text
  })
}

const rounded_packed: [u8] = embed "../test/golden/rounded.cbr"

test "a file from the first version with ticks and torn lines still unpacks" with scenarios {
  with_tool(() => {
    expect run_command("unpack - -", input: rounded_packed).stdout.bytes == rounded_text
  })
}

test "a command that would lose frames keeps both files, and writes no other" with scenarios {
  (command, message) = each(
    ("unpack --remove bus.cbr part.txt --id 0100", "--remove would lose what isn't selected"),
    ("unpack --remove bus.cbr -", "--remove needs an ordinary file as the output, and not \"-\""),
    ("pack bus.txt ./bus.txt", "the output would replace the input"),
  )

  with_twins_packed(_ => {
    packed = read_file_bytes("bus.cbr")
    expect run_command(command) == refusal(2, message)
    expect read_file_bytes("bus.cbr") == packed and read_file_bytes("bus.txt") == twins_text
    expect read_file("part.txt") is none and read_file("-") is none
  })
}
