// These tests run the real main on a simulated machine.
import server/scenarios {
  CommandResult, check_all_or_nothing, main_host, power_loss, read_file, read_file_bytes,
  run_command, write_file,
}
import file_details
import sim
import ./helpers { bytes_of, polled, rounded_text, troubled_text }
import ./lines

const three_frames = "100 0010 01FF\n350 0020\n1100 0010 02FE\n"

fn with_tool(scene: fn()) {
  scenarios.run(main, autostart: false, files: [("in", three_frames), ("out", "old")], scene)
}

fn packed_bytes(text: Str = three_frames) -> List<u8> {
  expect run_command("pack - packed", input: text).exit_code == 0
  read_file_bytes("packed") else panic("pack wrote no file")
}

fn refusal(exit_code: Int, message: Str) -> CommandResult {
  CommandResult { exit_code, stderr: "cbr: {message}\n" }
}

test "a recording comes back byte for byte" with scenarios {
  text = each("", three_frames)
  with_tool(() => {
    expect run_command("pack - packed", input: text).exit_code == 0
    expect run_command("unpack packed -") == CommandResult { stdout: text }
    expect run_command("unpack packed out") == CommandResult {}
    expect read_file("out") == text
  })
}

test "an empty recording packs to 12 bytes, with no cycle" with scenarios {
  with_tool(() => {
    write_file("empty.txt", "")
    expect run_command("pack empty.txt empty.cbr")
      == CommandResult { stdout: "0 frames in 12 bytes\n\nNo polling cycle paid for itself.\n" }
  })
}

test "a line that ends with CR LF is refused by its number" with scenarios {
  with_tool(() => {
    write_file("bus.txt", "0 0100 AB\n1000 0100 AC\r\n2000 0100 AD\n")
    expect run_command("pack bus.txt bus.cbr")
      == refusal(1, "line 2: the line ends with CR LF, and has to end with LF alone")
    expect read_file("bus.cbr") is none
  })
}

test "a torn last line is kept as text, and isn't a frame" with scenarios {
  text = "0 0100 AB\n1000 0100 AC\n2000 0100 A{each("", "D")}"
  with_tool(() => {
    packed = run_command("pack - packed", input: text)
    expect packed.exit_code == 0 and packed.stdout.starts_with("2 frames in ")
    expect packed.stdout.lines()[1] == "Line 3 is cut short, and is kept as it is."
    expect run_command("unpack packed -") == CommandResult { stdout: text }
  })
}

test "a torn line's number has commas, and it may be the only line" with scenarios {
  (frames, number) = each((0, "1"), (999, "1,000"))
  text = "5 0100\n".repeat(frames) + "5"
  with_tool(() => {
    list = run_command("pack - packed", input: text).stdout
    expect list.lines()[1] == "Line {number} is cut short, and is kept as it is."
    expect run_command("unpack packed -") == CommandResult { stdout: text }
  })
}

test "a last line that no ending could make good is refused" with scenarios {
  with_tool(() => {
    refused = run_command("pack - out", input: "0 0100 AB\n1000 0100 AC\n2000 01G")
    expect refused.exit_code == 1 and refused.stderr.starts_with("cbr: line 3: ")
  })
}

test "unpack keeps the frames that match every option, and no torn line" with scenarios {
  (options, text) = each(
    ("--from 0", three_frames),
    ("--to 9223372036854775807", three_frames),
    ("--from 350 --to 350", "350 0020\n"),
    ("--id 0010", "100 0010 01FF\n1100 0010 02FE\n"),
    ("--id 00ff,0010 --from 101", "1100 0010 02FE\n"),
    ("--id 0020 --to 349", ""),
  )

  with_tool(() => {
    _ = packed_bytes(three_frames + "1350 0010 03")
    expect run_command("unpack packed out {options}") == CommandResult {}
    expect read_file("out") == text
  })
}

test "a bad selection is refused, and nothing is written" with scenarios {
  options = each(
    "--from 2 --to 1",
    "--from=-1",
    "--to=-1",
    "--to 9223372036854775808",
    "--from 1.5",
    "--from 1,000",
    "--from=",
    "--id 10",
    "--id=",
    "--id 0010 --id 0020",
  )

  with_tool(() => {
    _ = packed_bytes()
    refused = run_command("unpack packed out {options}")
    expect refused.exit_code == 2 and refused.stdout == "" and read_file("out") == "old"
    expect run_command("faults packed {options}").exit_code == 2
  })
}

test "a recording with no faults prints nothing, though its last line is torn" with scenarios {
  text = each("", three_frames + "1350 00")
  with_tool(() => {
    expect run_command("faults -", input: packed_bytes(text)) == CommandResult {}
  })
}

test "a change to any byte of a packed file is noticed" with scenarios {
  text = three_frames + each("", "1350 00")
  with_tool(() => {
    packed = packed_bytes(text)
    for at in 0..packed.size {
      var damaged = copy packed
      damaged[at] ^= u8(1) << (at % 8)
      write_file("damaged", damaged)
      expect run_command("unpack damaged out").exit_code == 1
      expect run_command("faults damaged").exit_code == 1
    }

    expect read_file("out") == "old"
  })
}

test "a packed file that's too short or too long is refused" with scenarios {
  text = three_frames + each("", "1350 00")
  with_tool(() => {
    packed = packed_bytes(text)
    for size in 4..packed.size {
      expect run_command("unpack - out", input: packed[..size])
        == refusal(1, "the packed recording is cut short")
    }

    expect run_command("unpack - out", input: packed + packed)
      == refusal(1, "there's more data after the end of the packed recording")
    expect read_file("out") == "old"
  })
}

test "a refused command says why, and changes no file" with scenarios {
  with_tool(() => {
    expect run_command("pack - out", input: "1 0001\n2 0001 A\n")
      == refusal(1, "line 2: {lines.Problem.bad_payload.message}")
    expect run_command("unpack in out") == refusal(1, "this isn't a packed recording")
    expect run_command("faults in") == refusal(1, "this isn't a packed recording")
    expect run_command("faults absent") == refusal(2, "\"absent\": no such file or folder")
    expect run_command("pack absent out") == refusal(2, "\"absent\": no such file or folder")
    expect run_command("pack in ./in") == refusal(2, "the output would replace the input")
    expect run_command("pack in").exit_code == 2
    expect read_file("in") == three_frames and read_file("out") == "old"
  })
}

test "after a crash or a failing disk, the output is the old file or the new one" with scenarios {
  command = each("pack in out", "unpack packed out")
  with_tool(() => {
    _ = packed_bytes()
    check_all_or_nothing(command)
  })
}

test "the sample plant's rules are listed, and its recording comes back" with scenarios {
  with_tool(() => {
    text = run_command("sample 2").stdout
    expect text.starts_with("1800000000000000 0010 0000\n") and text.lines().size == 340
    list = run_command("pack - packed", input: text).stdout
    expect run_command("unpack packed -") == CommandResult { stdout: text }

    expect list.starts_with("340 frames in {read_file_bytes("packed")?.size else 0} bytes")
    expect list.contains("Cycle of 17 polls every 100,000 us")
    expect list.contains("sum of bytes 0-6, seed 0x11") and list.contains("counter 0..14, step 1")
  })
}

// Packs one type that's polled every 1,000 us, checks that it comes back, and returns each listed
// field with its rule, frames and exceptions.
fn listed_for(polls: Size, missed: [Int], payload: fn(Int) -> List<Int>) -> List<Text> {
  text = lines.format(polled(polls, payload, missed))
  var listed = List<Text>()
  with_tool(() => {
    list = run_command("pack - packed", input: text).stdout
    expect run_command("unpack packed -").stdout.bytes == text
    for line in list.lines().filter(line => line.starts_with("  byte")) {
      words = line.words().list()
      listed.push(words[..words.size - 2].join(" "))
    }
  })

  listed
}

test "a counter is listed as one though polls are missed" with scenarios {
  expect listed_for(300, [99, 199, 299], poll => [poll]) == ["byte 0 counter 0..255, step 1 297 2"]
  expect listed_for(300, [199], poll => [(0xff78 + poll) >> 8, 0xff78 + poll])
    == ["bytes 0-1 BE counter 0..65535, step 1 299 1"]
}

test "a counter that counts down is listed as one" with scenarios {
  expect listed_for(300, [], poll => [-poll]) == ["byte 0 counter 0..255, step -1 300 0"]
}

test "a counter isn't joined to the reading beside it" with scenarios {
  changes = [
    (0, 0xd7),
    (195, 0xd5),
    (213, 0xd3),
    (246, 0xd5),
    (292, 0xd6),
    (397, 0xd7),
    (479, 0xd5),
    (594, 0xd4),
  ]
  expect listed_for(600, [], poll => [poll, changes[changes.count(((at, _)) => at <= poll) - 1].1])
    == ["byte 0 counter 0..255, step 1 600 0", "byte 1 slowly changing 600 7"]
}

test "a counter under a sum is listed as a counter, and the sum as a sum" with scenarios {
  listed = listed_for(300, [99, 199, 299], poll => {
    reading = 0x40 + poll / 70
    [3 * poll, reading, 3 * poll + reading + Int(poll == 150)]
  })

  expect listed == [
    "byte 0 counter 0..255, step 3 297 2",
    "byte 1 slowly changing 297 4",
    "byte 2 sum of bytes 0-1 297 1",
  ]
}

test "two counters with the same step are both listed" with scenarios {
  expect listed_for(
    2_000,
    [],
    j => bytes_of(100 * j, 2, :little) + bytes_of(100 * j + 1_000, 2, :little),
  )
    == [
      "bytes 0-1 LE counter 0..65535, step 100 2,000 0",
      "bytes 2-3 LE counter 0..65535, step 100 2,000 0",
    ]

  // Their top bytes stay zero.
  expect listed_for(
    20_000,
    [],
    j => bytes_of(100 * j, 4, :little) + bytes_of(100 * j + 100_000, 4, :little),
  )
    == [
      "bytes 0-2 LE counter 0..16777215, step 100 20,000 0",
      "bytes 4-6 LE counter 0..16777215, step 100 20,000 0",
    ]
}

test "a counter isn't given the top byte of another with the same step" with scenarios {
  expect listed_for(2_000, [], j => [100 * j + 20] + bytes_of(100 * j, 2, :big)) == [
    "byte 0 counter 0..255, step 100 2,000 0",
    "bytes 1-2 BE counter 0..65535, step 100 2,000 0",
  ]
}

test "a counter isn't joined to the XOR over it" with scenarios {
  expect listed_for(40, [], poll => [poll, 0x7b, 0x5c, poll ^ 0x7b ^ 0x5c ^ 0x26]) == [
    "byte 0 counter 0..255, step 1 40 0",
    "byte 1 constant 0x7B 40 0",
    "byte 2 constant 0x5C 40 0",
    "byte 3 XOR of bytes 0-2, seed 0x26 40 0",
  ]
}

test "a reading that rises now and then is listed as slowly changing" with scenarios {
  expect listed_for(300, [], poll => [100 + poll / 30]) == ["byte 0 slowly changing 300 9"]
}

test "a signed reading's top bytes are listed as copies" with scenarios {
  expect listed_for(2_000, [], j => bytes_of(j * j % 601 - 300, 4, :little))
      .filter(line => not line.contains("slowly"))
    == ["byte 1 copy of byte 2 2,000 360", "byte 3 copy of byte 2 2,000 0"]
}

// A round trip can't show a change that both directions share. Never write these files again.
const golden_packed: [u8] = embed "../test/golden/plant.cbr"
const golden_text: [u8] = embed "../test/golden/plant.txt"

test "a file that the first version packed still unpacks" with scenarios {
  with_tool(() => {
    expect run_command("unpack - -", input: golden_packed).stdout.bytes == golden_text
  })
}

const rounded_packed: [u8] = embed "../test/golden/rounded.cbr"

test "a file from the first version with ticks and torn lines still unpacks" with scenarios {
  with_tool(() => {
    expect run_command("unpack - -", input: rounded_packed).stdout.bytes == rounded_text
  })
}

// What a command prints once the troubled recording has been packed as "bus.cbr".
fn for_troubled_bus(command: Str) -> Text {
  var printed = ""
  with_tool(() => {
    list = run_command("pack - bus.cbr", input: troubled_text).stdout
    expect list.starts_with("892 frames in 1,240 bytes") and list.contains(" 9 missed, 1 extra;")
    done = run_command(command)
    expect done.exit_code == 0 and done.stderr == ""
    printed = done.stdout
  })

  printed
}

test "each fault has a line, in the frames' order" with scenarios {
  expect for_troubled_bus("faults bus.cbr") == """
    32 1105000 0110/2 missed 1
    34 1112000 0110/2 counter byte 0 bits 4-7 is 11, expected 10
    90 1300000 0100/4 check byte 3 is 77, expected 67
    123 1407500 07F0/2 extra
    183 1610000 0120/0 missed 5
    266 1900000 0100/4 check byte 3 is 4B, expected 8B
    266 1900000 0100/4 counter byte 0 is 98, expected 34
    269 1910000 0100/4 counter byte 0 is 35, expected 99
    446 2500000 0100/4 counter byte 0 is 0, expected 94
    596 3010000 0100/4 missed 1
    596 3010000 0110/2 missed 1
    596 3010000 0120/0 missed 1
    596 3010000 0100/4 counter byte 0 is 51, expected 50
    597 3012000 0110/2 counter byte 0 bits 4-7 is 6, expected 5

    """
}

test "faults are selected by their times" with scenarios {
  expect for_troubled_bus("faults bus.cbr --from 1610000 --to 1910000") == """
    183 1610000 0120/0 missed 5
    266 1900000 0100/4 check byte 3 is 4B, expected 8B
    266 1900000 0100/4 counter byte 0 is 98, expected 34
    269 1910000 0100/4 counter byte 0 is 35, expected 99

    """
}

test "frames are selected on both sides of a clock that's set back" with scenarios {
  expect for_troubled_bus("unpack bus.cbr - --from 1300000 --to 1305000") == """
    1300000 0100 E6E99877
    1302000 0110 0A5A
    1305000 0120
    1300679 0120

    """

  expect for_troubled_bus("unpack bus.cbr - --from 1330000 --to 1350000 --id 0100") == """
    1330000 0100 E90D4339
    1340000 0100 EA897AED
    1350000 0100 EBDE31FA
    1335679 0100 957EC4D7

    """
}

test "a silence is selected by its own type, whichever frame shows it" with scenarios {
  expect for_troubled_bus("faults bus.cbr --silence 20000 --id 0110,0120") == """
    32 1105000 0110/2 missed 1
    34 1112000 0110/2 counter byte 0 bits 4-7 is 11, expected 10
    183 1610000 0120/0 missed 5
    185 1620000 0120/0 silent since 1595000
    596 3010000 0110/2 missed 1
    596 3010000 0120/0 missed 1
    597 3012000 0110/2 counter byte 0 bits 4-7 is 6, expected 5

    """
}

test "only faults takes a limit for silences, which has to be a whole number" with scenarios {
  with_tool(() => {
    _ = packed_bytes()
    expect run_command("faults packed --silence 9223372036854775807") == CommandResult {}
    expect run_command("unpack packed - --silence 5").exit_code == 2
    for limit in ["-1", "9223372036854775808", "5ms", ""] {
      refused = run_command("faults packed --silence={limit}")
      expect refused.exit_code == 2 and refused.stdout == ""
    }
  })
}

// One device has a counter and an XOR, and another has two sensors that usually agree. There's one
// garbled frame, and one extra.
const twins_text: [u8] = embed "../test/golden/twins.txt"

fn with_twins_packed(scene: fn(Str)) {
  with_tool(() => {
    write_file("bus.txt", twins_text)
    done = run_command("pack bus.txt bus.cbr")
    expect done.exit_code == 0
    scene(done.stdout)
  })
}

test "the list has the cycle, and a line for each kind of rule" with scenarios {
  with_twins_packed(list => {
    expect list == """
      601 frames in 326 bytes, 4.34 bits a frame

      Cycle of 3 polls every 10,000 us, over 601 frames
        0 missed, 1 extra; costs 30 bytes, saves 961
        at         0 us  0100/4
        at     2,000 us  01A0/2
        at     5,000 us  0200/0

      Type 0100/4, 200 frames
        field                    rule                                 frames  exceptions       costs       saves
        byte 0                   counter 0..255, step 1                  200           0           9         202
        byte 1                   slowly changing                         200           7          12          90
        byte 2                   constant 0x35                           200           1           8          14
        byte 3                   XOR of bytes 0-2                        200           1          11         202

      Type 01A0/2, 200 frames
        field                    rule                                 frames  exceptions       costs       saves
        byte 1                   copy of byte 0                          200           5          12         202

      Type 0200/0, 201 frames

      """
  })
}

test "the exceptions of a copy, a constant and a reading aren't faults" with scenarios {
  with_twins_packed(_ => {
    expect run_command("faults bus.cbr") == CommandResult {
      stdout: "181 1600000 0100/4 check byte 3 is 4B, expected 43\n363 2204500 0200/0 extra\n",
    }
  })
}

test "a selection takes identifiers in lower case, and keeps an extra frame" with scenarios {
  with_twins_packed(_ => {
    expect run_command("unpack bus.cbr - --id 01a0,0200 --from 2202000 --to 2205000")
      == CommandResult { stdout: "2202000 01A0 E0E0\n2204500 0200\n2205000 0200\n" }
  })
}

test "a command that would lose frames keeps both files, and writes no other" with scenarios {
  (command, message) = each(
    ("unpack --remove bus.cbr part.txt --id 0100", "--remove would lose what isn't selected"),
    ("unpack --remove bus.cbr -", "--remove needs an ordinary file as the output, and not \"-\""),
    ("pack bus.txt ./bus.txt", "the output would replace the input"),
  )

  with_twins_packed(_ => {
    packed = read_file_bytes("bus.cbr")
    expect run_command(command) == refusal(2, message)
    expect read_file_bytes("bus.cbr") == packed and read_file_bytes("bus.txt") == twins_text
    expect read_file("part.txt") is none and read_file("-") is none
  })
}

// Two types that are polled 40 times, one of which has a counter.
const monday: Text = List
  .filled_by(40, lap => {
    time = 1_000_000 + 10_000 * lap
    "{time} 0100 {lap.hex(2).upper_ascii()}2A\n{time + 2_000} 0110\n"
  })
  .join("")

const monday_list = """
  80 frames in 65 bytes, 6.50 bits a frame

  Cycle of 2 polls every 10,000 us, over 80 frames
    0 missed, 0 extra; costs 18 bytes, saves 134
    at         0 us  0100/2
    at     2,000 us  0110/0

  Type 0100/2, 40 frames
    field                    rule                                 frames  exceptions       costs       saves
    byte 0                   counter 0..255, step 1                   40           0           9          41
    byte 1                   constant 0x2A                            40           0           5           8

  Type 0110/0, 40 frames

  """

test "pack --remove deletes the recording, and writes and prints the same" with scenarios {
  command = each(
    "pack --remove in out",
    "pack in --remove out",
    "pack in out --remove",
    "pack --remove in out --remove",
  )

  with_tool(() => {
    write_file("in", monday)
    expect run_command("pack in kept") == CommandResult { stdout: monday_list }
    expect read_file("in") == monday

    expect run_command(command) == CommandResult { stdout: monday_list }
    expect read_file("in") is none and read_file_bytes("out") == read_file_bytes("kept")
    expect run_command("pack in other") == refusal(2, "\"in\": no such file or folder")
    expect run_command("unpack out -") == CommandResult { stdout: monday }
  })
}

test "--remove is refused where there's no ordinary file to delete" with scenarios {
  (input, reason) = each(
    ("-", "a standard stream"),
    ("absent", "\"absent\": no such file or folder"),
    (".", "\".\": it isn't an ordinary file"),
    ("/dev/null", "\"/dev/null\": it isn't an ordinary file"),
  )

  with_tool(() => {
    expect run_command("{each("pack", "unpack")} --remove {input} out", input: three_frames)
      == refusal(2, "--remove can't delete {reason}")
    expect read_file("out") == "old"
  })
}

test "--remove is refused unless the output is an ordinary file" with scenarios {
  (verb, output) = (each("pack", "unpack"), each("/dev/null", "-", "."))
  with_tool(() => {
    (_, input, _) = prepare_removal(verb)
    expect run_command("{verb} --remove in {output}")
      == refusal(2, "--remove needs an ordinary file as the output, and not \"{output}\"")
    expect read_file_bytes("in") == input
  })
}

test "--remove has no value, and isn't for faults or sample" with scenarios {
  command = each("pack in out --remove=yes", "faults packed --remove", "sample 1 --remove")

  with_tool(() => {
    packed = packed_bytes()
    refused = run_command(command)
    expect refused.exit_code == 2 and refused.stdout == "" and refused.stderr.contains("--remove")
    expect read_file("in") == three_frames and read_file_bytes("packed") == packed
  })
}

test "a pack that fails keeps its recording, though it has read it all" with scenarios {
  (text, output, exit_code) = each(
    (three_frames + "1350 002G\n", "out", 1),
    (three_frames, "absent/out", 2),
    (three_frames, "./in", 2),
  )

  with_tool(() => {
    write_file("in", text)
    expect run_command("pack --remove in {output}").exit_code == exit_code
    expect read_file("in") == text and read_file("out") == "old"
  })
}

test "unpack --remove deletes the packed file, and writes the same" with scenarios {
  command = each("unpack --remove packed out", "unpack packed out --remove")
  text = each("", monday, three_frames + "1350 00")
  with_tool(() => {
    packed = packed_bytes(text)
    expect run_command("unpack packed -") == CommandResult { stdout: text }
    expect read_file_bytes("packed") == packed

    expect run_command(command) == CommandResult {}
    expect read_file("packed") is none and read_file("out") == text
    expect run_command("unpack packed -") == refusal(2, "\"packed\": no such file or folder")
  })
}

test "an unpack that fails keeps its packed file, even if it rescues every frame" with scenarios {
  with_tool(() => {
    packed = packed_bytes()
    cut = packed[..packed.size - 1]
    write_file("cut", cut)
    cut_short = refusal(1, "the packed recording is cut short")
    expect run_command("unpack --remove cut out") == cut_short
    expect run_command("unpack cut -") == CommandResult { ..cut_short, stdout: three_frames }
    expect run_command("unpack --remove packed absent/out").exit_code == 2
    expect run_command("unpack --remove packed packed").exit_code == 2
    expect read_file_bytes("cut") == cut and read_file_bytes("packed") == packed
    expect read_file("out") == "old"
  })
}

test "a packed file is only deleted if the selection keeps all of it" with scenarios {
  (options, has_every_frame) = each(
    ("--from 100 --to 1100 --id 0010,0020", true),
    ("--from 101", false),
    ("--to 1099", false),
    ("--id 0010", false),
    ("--id 0030", false),
  )

  torn_line = each("", "1350 00")
  with_tool(() => {
    packed = packed_bytes(three_frames + torn_line)
    done = run_command("unpack packed out {options} --remove")
    if has_every_frame and torn_line == "" {
      expect done == CommandResult {}
      expect read_file("packed") is none and read_file("out") == three_frames
    } else {
      expect done == refusal(2, "--remove would lose what isn't selected")
      expect read_file_bytes("packed") == packed and read_file("out") == "old"
    }
  })
}

test "the list of commands and the help for each one mention --remove" with scenarios {
  command = each("--help", "pack --help", "unpack --help")
  with_tool(() => { expect run_command(command).stdout.contains("--remove") })
}

fn make_link(target: Path, at: Path) {
  main_host().run_function(() => {
    file_details.make_symlink(target, at) catch e { panic("{e}") }
  })
}

test "a link is deleted, and the file that it leads to stays" with scenarios {
  with_tool(() => {
    make_link("in", "link")
    expect run_command("pack --remove link out").exit_code == 0
    expect read_file("in") == three_frames
    expect run_command("pack link other") == refusal(2, "\"link\": no such file or folder")
  })
}

test "/dev/stdin isn't deleted, though it leads to an ordinary file" with scenarios {
  with_tool(() => {
    write_file("/dev/other", "")
    make_link("/here/in", "/dev/stdin")
    expect run_command("pack --remove {each("/dev/stdin", "//dev/./stdin")} out")
      == refusal(2, "--remove can't delete a standard stream")
  })
}

test "an input that can't be deleted is refused before the output is replaced" with scenarios {
  command = each("pack", "unpack")
  with_tool(() => {
    input = if command == "pack" { copy three_frames.bytes } else { packed_bytes() }
    write_file("locked/in", input)
    main_host().run_function(() => file_details.chmod("locked", 0o555) catch e { panic("{e}") })

    expect run_command("{command} --remove locked/in out")
      == refusal(2, "--remove can't delete \"locked/in\": access is denied")
    expect read_file_bytes("locked/in") == input and read_file("out") == "old"
  })
}

// Returns a command that removes "in", what that holds, and what the command writes to "out".
fn prepare_removal(verb: Str) -> (Text, List<u8>, List<u8>) {
  (text, packed) = (copy three_frames.bytes, packed_bytes())
  (input, output) = if verb == "pack" { (text, packed) } else { (packed, text) }
  write_file("in", input)
  ("{verb} --remove in out", input, output)
}

test "whatever fails, the input only goes once the output is safe" with scenarios {
  verb = each("pack", "unpack")
  with_tool(() => {
    (command, input, output) = prepare_removal(verb)
    exit_code = simulate(() => run_command(command).exit_code)
    if exit_code is 1 | 2 { expect read_file_bytes("in") == input }

    power_loss()
    expect read_file_bytes("out") == output
      or (exit_code != 0 and read_file_bytes("in") == input and read_file("out") == "old")
  })
}

test "an input that changes while the command runs isn't deleted unread" with scenarios {
  verb = each("pack", "unpack")
  with_tool(() => {
    longer = three_frames + "1350 0020\n"
    newer = if verb == "pack" { copy longer.bytes } else { packed_bytes(longer) }
    (command, input, _) = prepare_removal(verb)
    var endings = List<Text>()
    for operation in 1..1_000 {
      write_file("in", input)
      write_file("out", "old")
      (done, changed) = sim.pause_at_file_operation(
        operation,
        1m,
        () => run_command(command),
        _ => write_file("in", newer),
      )

      if changed is none { break }
      if done.exit_code == 0 {
        text = if verb == "pack" { run_command("unpack out -").stdout } else { read_file("out") }
        endings.push(if text == longer { "read" } else { "lost" })
      } else {
        expect read_file_bytes("in") == newer
        endings.push("{done.exit_code}, {if read_file("out") == "old" { "old" } else { "saved" }}")
      }
    }

    // The system can't look and delete in one step, so a change just before the deletion is lost.
    expect endings.pop() == "lost"
    endings.dedup()

    // A packed file that grows once it's open seems to be cut short.
    expect endings.join("; ")
      == if verb == "pack" {
        "read; 2, old; 2, saved"
      } else {
        "read; 2, old; 1, old; 2, old; 2, saved"
      }
  })
}
