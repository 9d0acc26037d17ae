// These tests run the real main on a simulated machine.
import server/scenarios {
  CommandResult, check_all_or_nothing, read_file, read_file_bytes, run_command, write_file,
}

const three_frames = "100 0010 01FF\n350 0020\n1100 0010 02FE\n"

fn with_tool(scene: fn()) {
  scenarios.run(main, autostart: false, files: [("in", three_frames), ("out", "old")], scene)
}

fn packed_bytes() -> List<u8> {
  expect run_command("pack in packed").exit_code == 0
  read_file_bytes("packed") else panic("pack wrote no file")
}

fn refusal(exit_code: Int, message: Str) -> CommandResult {
  CommandResult { exit_code, stderr: "cbr: {message}\n" }
}

test "a recording comes back byte for byte" with scenarios {
  text = each("", three_frames)
  with_tool(() => {
    expect run_command("pack - packed", input: text).exit_code == 0
    expect run_command("unpack packed -") == CommandResult { stdout: text }
    expect run_command("unpack packed out") == CommandResult {}
    expect read_file("out") == text
  })
}

test "a change to any byte of a packed file is noticed" with scenarios {
  with_tool(() => {
    packed = packed_bytes()
    for at in 0..packed.size {
      var damaged = copy packed
      damaged[at] ^= u8(1) << (at % 8)
      write_file("damaged", damaged)
      expect run_command("unpack damaged out").exit_code == 1
    }

    expect read_file("out") == "old"
  })
}

test "a packed file that's too short or too long is refused" with scenarios {
  with_tool(() => {
    packed = packed_bytes()
    for size in 4..packed.size {
      expect run_command("unpack - out", input: packed[..size])
        == refusal(1, "the packed recording is cut short")
    }

    expect run_command("unpack - out", input: packed + packed)
      == refusal(1, "there's more data after the end of the packed recording")
    expect read_file("out") == "old"
  })
}

test "a refused command says why, and changes no file" with scenarios {
  with_tool(() => {
    expect run_command("pack - out", input: "1 0001\n2 0001 A")
      == refusal(1, "line 2: the last line has no line feed, so it may have been cut short")
    expect run_command("unpack in out") == refusal(1, "this isn't a packed recording")
    expect run_command("pack absent out") == refusal(2, "\"absent\": no such file or folder")
    expect run_command("pack in ./in") == refusal(2, "the output would replace the input")
    expect run_command("pack in").exit_code == 2
    expect read_file("in") == three_frames and read_file("out") == "old"
  })
}

test "after a crash or a failing disk, the output is the old file or the new one" with scenarios {
  command = each("pack in out", "unpack packed out")
  with_tool(() => {
    _ = packed_bytes()
    check_all_or_nothing(command)
  })
}

test "the sample plant's rules are listed, and its recording comes back" with scenarios {
  with_tool(() => {
    text = run_command("sample 2").stdout
    expect text.starts_with("1800000000000000 0010 0000\n") and text.lines().size == 340
    list = run_command("pack - packed", input: text).stdout
    expect run_command("unpack packed -") == CommandResult { stdout: text }

    expect list.starts_with("340 frames in {read_file_bytes("packed")?.size else 0} bytes")
    expect list.contains("Cycle of 17 polls every 100,000 us")
    expect list.contains("sum of bytes 0-6, seed 0x11") and list.contains("counter 0..14, step 1")
  })
}

// A round trip can't show a change that both directions share. Never write these files again.
const golden_packed: [u8] = embed "../test/golden/plant.cbr"
const golden_text: [u8] = embed "../test/golden/plant.txt"

test "a file that the first version packed still unpacks" with scenarios {
  with_tool(() => {
    expect run_command("unpack - -", input: golden_packed).stdout.bytes == golden_text
  })
}
