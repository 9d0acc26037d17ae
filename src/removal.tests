// These tests run the real main with --remove, on a simulated machine.
import server/scenarios {
  CommandResult, main_host, power_loss, read_file, read_file_bytes, run_command, write_file,
}
import sim
import ./main { packed_bytes, refusal, three_frames, with_tool }

// Two types that are polled 40 times, one of which has a counter.
const monday: Text = List
  .filled_by(40, lap => {
    time = 1_000_000 + 10_000 * lap
    "{time} 0100 {lap.hex(2).upper_ascii()}2A\n{time + 2_000} 0110\n"
  })
  .join("")

const monday_list = """
  80 frames in 65 bytes, 6.50 bits a frame

  Cycle of 2 polls every 10,000 us, over 80 frames
    0 missed, 0 extra; costs 18 bytes, saves 134
    at         0 us  0100/2
    at     2,000 us  0110/0

  Type 0100/2, 40 frames
    field                    rule                                 frames  exceptions       costs       saves
    byte 0                   counter 0..255, step 1                   40           0           9          41
    byte 1                   constant 0x2A                            40           0           5           8

  Type 0110/0, 40 frames

  """

test "pack --remove deletes the recording, and writes and prints the same" with scenarios {
  command = each(
    "pack --remove in out",
    "pack in --remove out",
    "pack in out --remove",
    "pack --remove in out --remove",
  )

  with_tool(() => {
    write_file("in", monday)
    expect run_command("pack in kept") == CommandResult { stdout: monday_list }
    expect read_file("in") == monday

    expect run_command(command) == CommandResult { stdout: monday_list }
    expect read_file("in") is none and read_file_bytes("out") == read_file_bytes("kept")
    expect run_command("pack in other") == refusal(2, "\"in\": no such file or folder")
    expect run_command("unpack out -") == CommandResult { stdout: monday }
  })
}

test "--remove is refused where there's no ordinary file to delete" with scenarios {
  (input, reason) = each(
    ("-", "a standard stream"),
    ("absent", "\"absent\": no such file or folder"),
    (".", "\".\": it isn't an ordinary file"),
    ("/dev/null", "\"/dev/null\": it isn't an ordinary file"),
  )

  with_tool(() => {
    expect run_command("{each("pack", "unpack")} --remove {input} out", input: three_frames)
      == refusal(2, "--remove can't delete {reason}")
    expect read_file("out") == "old"
  })
}

test "--remove is refused unless the output is an ordinary file" with scenarios {
  (verb, output) = (each("pack", "unpack"), each("/dev/null", "-", "."))
  with_tool(() => {
    (_, input, _) = prepare_removal(verb)
    expect run_command("{verb} --remove in {output}")
      == refusal(2, "--remove needs an ordinary file as the output, and not \"{output}\"")
    expect read_file_bytes("in") == input
  })
}

test "--remove has no value, and isn't for faults or sample" with scenarios {
  command = each("pack in out --remove=yes", "faults packed --remove", "sample 1 --remove")

  with_tool(() => {
    packed = packed_bytes()
    refused = run_command(command)
    expect refused.exit_code == 2 and refused.stdout == "" and refused.stderr.contains("--remove")
    expect read_file("in") == three_frames and read_file_bytes("packed") == packed
  })
}

test "a pack that fails keeps its recording, though it has read it all" with scenarios {
  (text, output, exit_code) = each(
    (three_frames + "1350 002G\n", "out", 1),
    (three_frames, "absent/out", 2),
    (three_frames, "./in", 2),
  )

  with_tool(() => {
    write_file("in", text)
    expect run_command("pack --remove in {output}").exit_code == exit_code
    expect read_file("in") == text and read_file("out") == "old"
  })
}

test "unpack --remove deletes the packed file, and writes the same" with scenarios {
  command = each("unpack --remove packed out", "unpack packed out --remove")
  text = each("", monday, three_frames + "1350 00")
  with_tool(() => {
    packed = packed_bytes(text)
    expect run_command("unpack packed -") == CommandResult { stdout: text }
    expect read_file_bytes("packed") == packed

    expect run_command(command) == CommandResult {}
    expect read_file("packed") is none and read_file("out") == text
    expect run_command("unpack packed -") == refusal(2, "\"packed\": no such file or folder")
  })
}

test "an unpack that fails keeps its packed file, even if it rescues every frame" with scenarios {
  with_tool(() => {
    packed = packed_bytes()
    cut = packed[..packed.size - 1]
    write_file("cut", cut)
    cut_short = refusal(1, "the packed recording is cut short")
    expect run_command("unpack --remove cut out") == cut_short
    expect run_command("unpack cut -") == CommandResult { ..cut_short, stdout: three_frames }
    expect run_command("unpack --remove packed absent/out").exit_code == 2
    expect run_command("unpack --remove packed packed").exit_code == 2
    expect read_file_bytes("cut") == cut and read_file_bytes("packed") == packed
    expect read_file("out") == "old"
  })
}

test "a packed file is only deleted if the selection keeps all of it" with scenarios {
  (options, has_every_frame) = each(
    ("--from 100 --to 1100 --id 0010,0020", true),
    ("--from 101", false),
    ("--to 1099", false),
    ("--id 0010", false),
    ("--id 0030", false),
  )

  torn_line = each("", "1350 00")
  with_tool(() => {
    packed = packed_bytes(three_frames + torn_line)
    done = run_command("unpack packed out {options} --remove")
    if has_every_frame and torn_line == "" {
      expect done == CommandResult {}
      expect read_file("packed") is none and read_file("out") == three_frames
    } else {
      expect done == refusal(2, "--remove would lose what isn't selected")
      expect read_file_bytes("packed") == packed and read_file("out") == "old"
    }
  })
}

test "the list of commands and the help for each one mention --remove" with scenarios {
  command = each("--help", "pack --help", "unpack --help")
  with_tool(() => { expect run_command(command).stdout.contains("--remove") })
}

fn make_link(target: Path, at: Path) {
  main_host().run_function(() => {
    file_details.make_symlink(target, at) catch e { panic("{e}") }
  })
}

test "a link is deleted, and the file that it leads to stays" with scenarios {
  with_tool(() => {
    make_link("in", "link")
    expect run_command("pack --remove link out").exit_code == 0
    expect read_file("in") == three_frames
    expect run_command("pack link other") == refusal(2, "\"link\": no such file or folder")
  })
}

test "/dev/stdin isn't deleted, though it leads to an ordinary file" with scenarios {
  with_tool(() => {
    write_file("/dev/other", "")
    make_link("/here/in", "/dev/stdin")
    expect run_command("pack --remove {each("/dev/stdin", "//dev/./stdin")} out")
      == refusal(2, "--remove can't delete a standard stream")
  })
}

test "an input that can't be deleted is refused before the output is replaced" with scenarios {
  command = each("pack", "unpack")
  with_tool(() => {
    input = if command == "pack" { copy three_frames.bytes } else { packed_bytes() }
    write_file("locked/in", input)
    main_host().run_function(() => file_details.chmod("locked", 0o555) catch e { panic("{e}") })

    expect run_command("{command} --remove locked/in out")
      == refusal(2, "--remove can't delete \"locked/in\": access is denied")
    expect read_file_bytes("locked/in") == input and read_file("out") == "old"
  })
}

// Returns a command that removes "in", what that holds, and what the command writes to "out".
fn prepare_removal(verb: Str) -> (Text, List<u8>, List<u8>) {
  (text, packed) = (copy three_frames.bytes, packed_bytes())
  (input, output) = if verb == "pack" { (text, packed) } else { (packed, text) }
  write_file("in", input)
  ("{verb} --remove in out", input, output)
}

test "whatever fails, the input only goes once the output is safe" with scenarios {
  verb = each("pack", "unpack")
  with_tool(() => {
    (command, input, output) = prepare_removal(verb)
    exit_code = simulate(() => run_command(command).exit_code)
    if exit_code is 1 | 2 { expect read_file_bytes("in") == input }

    power_loss()
    expect read_file_bytes("out") == output
      or (exit_code != 0 and read_file_bytes("in") == input and read_file("out") == "old")
  })
}

test "an input that changes while the command runs isn't deleted unread" with scenarios {
  verb = each("pack", "unpack")
  with_tool(() => {
    longer = three_frames + "1350 0020\n"
    newer = if verb == "pack" { copy longer.bytes } else { packed_bytes(longer) }
    (command, input, _) = prepare_removal(verb)
    var endings = List<Text>()
    for operation in 1..1_000 {
      write_file("in", input)
      write_file("out", "old")
      (done, changed) = sim.pause_at_file_operation(
        operation,
        1m,
        () => run_command(command),
        _ => write_file("in", newer),
      )

      if changed is none { break }
      if done.exit_code == 0 {
        text = if verb == "pack" { run_command("unpack out -").stdout } else { read_file("out") }
        endings.push(if text == longer { "read" } else { "lost" })
      } else {
        expect read_file_bytes("in") == newer
        endings.push("{done.exit_code}, {if read_file("out") == "old" { "old" } else { "saved" }}")
      }
    }

    // The system can't look and delete in one step, so a change just before the deletion is lost.
    expect endings.pop() == "lost"
    endings.dedup()

    // A packed file that grows once it's open seems to be cut short.
    expect endings.join("; ")
      == if verb == "pack" {
        "read; 2, old; 2, saved"
      } else {
        "read; 2, old; 1, old; 2, old; 2, saved"
      }
  })
}
