// cbr, the Cyclic Bus Recorder: its command line, messages and exit codes.
import cli
import io
import system
import ./archive
import ./block
import ./commands
import ./lines
import ./sample
import ./workers

// Compresses recordings of a polled bus. A recording has a line for each frame, with its time in
// microseconds, and its identifier and bytes in hex: "1800000000000250 01A0 07F3C210".
// In place of a file, - is standard input or output.
type Command =
  | pack(recording: cli.FileOrDash, packed: cli.FileOrDash)  // compress, and list the rules
  | unpack(packed: cli.FileOrDash, recording: cli.FileOrDash)  // restore it, byte for byte
  | sample(seconds: Size)  // print a simulated plant's recording

Command is cli.Cli

data SameFile {}

const bad_input: u8 = 1
const cannot_run: u8 = 2

// A command only changes a file by a save that's all or nothing.
claim never uses files except [files.read, io.is_same_file, io.save_or_print]

fn run(command: Command) {
  match command {
    :pack(recording, packed) => with workers.Work = workers.Queues() {
      workers.standing_by(() => pack(recording, packed))
    }
    :unpack(packed, recording) => with workers.Work = workers.Queues() {
      workers.standing_by(() => unpack(packed, recording))
    }
    :sample(seconds) => io.with_stdout(write => {
      var plant = sample.Plant(1)
      for _ in 0..seconds { write(plant.record(1)) }
    })
  }
}

fn pack(recording: cli.FileOrDash, packed: cli.FileOrDash) {
  var list = ""
  io.save_or_print(packed.path(), write => {
    list = commands.pack(open_input(recording, packed), block.max_text_size, write)
  })

  if may_be_stdout(packed.text()) { io.print_error(list.trim_end()) } else { io.write_stdout(list) }
}

fn unpack(packed: cli.FileOrDash, recording: cli.FileOrDash) {
  io.save_or_print(recording.path(), write => commands.unpack(open_input(packed, recording), write))
}

fn may_be_stdout(name: Str) -> Bool {
  name == "-" or name.starts_with("/dev/") or name.starts_with("/proc/")
}

fn open_input(input: cli.FileOrDash, output: cli.FileOrDash) -> io.Reader {
  claim if succeeds and input.path() is not none and output.path() is not none {
    last io.is_same_file returned false
  }

  if input.path() is some(from) and output.path() is some(to) and io.is_same_file(from, to) {
    fail SameFile {}
  }

  io.reader_or_stdin(input.path())
}

fn complain(exit_code: u8, message: Str) -> u8 {
  io.report(exit_code, "cbr: {system.unquoted_line(message)}")
}

fn main() -> u8 {
  command = cli.read<Command>("cbr") catch e { return cli.report(e) }
  run(command) catch failure {
    return match failure {
      lines.BadLine(line) => complain(bad_input, "line {line.number}: {line.problem.message}")
      archive.Damage(damage) => complain(bad_input, damage.message)
      SameFile(_) => complain(cannot_run, "the output would replace the input")
      io.Error(error) => complain(cannot_run, "{error}")
    }
  }

  0
}
