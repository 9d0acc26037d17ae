// From a fault to its frames: the `faults` command, and the options that select.
import server/scenarios { CommandResult, read_file, run_command }
import ./helpers { troubled_text }
import ./main { packed_bytes, three_frames, with_tool, with_twins_packed }

test "unpack keeps the frames that match every option, and no torn line" with scenarios {
  (options, text) = each(
    ("--from 0", three_frames),
    ("--to 9223372036854775807", three_frames),
    ("--from 350 --to 350", "350 0020\n"),
    ("--id 0010", "100 0010 01FF\n1100 0010 02FE\n"),
    ("--id 00ff,0010 --from 101", "1100 0010 02FE\n"),
    ("--id 0020 --to 349", ""),
  )

  with_tool(() => {
    _ = packed_bytes(three_frames + "1350 0010 03")
    expect run_command("unpack packed out {options}") == CommandResult {}
    expect read_file("out") == text
  })
}

test "a bad selection is refused, and nothing is written" with scenarios {
  options = each(
    "--from 2 --to 1",
    "--from=-1",
    "--to=-1",
    "--to 9223372036854775808",
    "--from 1.5",
    "--from 1,000",
    "--from=",
    "--id 10",
    "--id=",
    "--id 0010 --id 0020",
  )

  with_tool(() => {
    _ = packed_bytes()
    refused = run_command("unpack packed out {options}")
    expect refused.exit_code == 2 and refused.stdout == "" and read_file("out") == "old"
    expect run_command("faults packed {options}").exit_code == 2
  })
}

test "a recording with no faults prints nothing, though its last line is torn" with scenarios {
  text = each("", three_frames + "1350 00")
  with_tool(() => {
    expect run_command("faults -", input: packed_bytes(text)) == CommandResult {}
  })
}

// What a command prints once the troubled recording has been packed as "bus.cbr".
fn for_troubled_bus(command: Str) -> Text {
  var printed = ""
  with_tool(() => {
    list = run_command("pack - bus.cbr", input: troubled_text).stdout
    expect list.starts_with("892 frames in 1,240 bytes") and list.contains(" 9 missed, 1 extra;")
    done = run_command(command)
    expect done.exit_code == 0 and done.stderr == ""
    printed = done.stdout
  })

  printed
}

test "each fault has a line, in the frames' order" with scenarios {
  expect for_troubled_bus("faults bus.cbr") == """
    32 1105000 0110/2 missed 1
    34 1112000 0110/2 counter byte 0 bits 4-7 is 11, expected 10
    90 1300000 0100/4 check byte 3 is 77, expected 67
    123 1407500 07F0/2 extra
    183 1610000 0120/0 missed 5
    266 1900000 0100/4 check byte 3 is 4B, expected 8B
    266 1900000 0100/4 counter byte 0 is 98, expected 34
    269 1910000 0100/4 counter byte 0 is 35, expected 99
    446 2500000 0100/4 counter byte 0 is 0, expected 94
    596 3010000 0100/4 missed 1
    596 3010000 0110/2 missed 1
    596 3010000 0120/0 missed 1
    596 3010000 0100/4 counter byte 0 is 51, expected 50
    597 3012000 0110/2 counter byte 0 bits 4-7 is 6, expected 5

    """
}

test "faults are selected by their times" with scenarios {
  expect for_troubled_bus("faults bus.cbr --from 1610000 --to 1910000") == """
    183 1610000 0120/0 missed 5
    266 1900000 0100/4 check byte 3 is 4B, expected 8B
    266 1900000 0100/4 counter byte 0 is 98, expected 34
    269 1910000 0100/4 counter byte 0 is 35, expected 99

    """
}

test "frames are selected on both sides of a clock that's set back" with scenarios {
  expect for_troubled_bus("unpack bus.cbr - --from 1300000 --to 1305000") == """
    1300000 0100 E6E99877
    1302000 0110 0A5A
    1305000 0120
    1300679 0120

    """

  expect for_troubled_bus("unpack bus.cbr - --from 1330000 --to 1350000 --id 0100") == """
    1330000 0100 E90D4339
    1340000 0100 EA897AED
    1350000 0100 EBDE31FA
    1335679 0100 957EC4D7

    """
}

test "a silence is selected by its own type, whichever frame shows it" with scenarios {
  expect for_troubled_bus("faults bus.cbr --silence 20000 --id 0110,0120") == """
    32 1105000 0110/2 missed 1
    34 1112000 0110/2 counter byte 0 bits 4-7 is 11, expected 10
    183 1610000 0120/0 missed 5
    185 1620000 0120/0 silent since 1595000
    596 3010000 0110/2 missed 1
    596 3010000 0120/0 missed 1
    597 3012000 0110/2 counter byte 0 bits 4-7 is 6, expected 5

    """
}

test "only faults takes a limit for silences, which has to be a whole number" with scenarios {
  with_tool(() => {
    _ = packed_bytes()
    expect run_command("faults packed --silence 9223372036854775807") == CommandResult {}
    expect run_command("unpack packed - --silence 5").exit_code == 2
    for limit in ["-1", "9223372036854775808", "5ms", ""] {
      refused = run_command("faults packed --silence={limit}")
      expect refused.exit_code == 2 and refused.stdout == ""
    }
  })
}

test "the exceptions of a copy, a constant and a reading aren't faults" with scenarios {
  with_twins_packed(_ => {
    expect run_command("faults bus.cbr") == CommandResult {
      stdout: "181 1600000 0100/4 check byte 3 is 4B, expected 43\n363 2204500 0200/0 extra\n",
    }
  })
}

test "a selection takes identifiers in lower case, and keeps an extra frame" with scenarios {
  with_twins_packed(_ => {
    expect run_command("unpack bus.cbr - --id 01a0,0200 --from 2202000 --to 2205000")
      == CommandResult { stdout: "2202000 01A0 E0E0\n2204500 0200\n2205000 0200\n" }
  })
}
