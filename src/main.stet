// cbr, the Cyclic Bus Recorder: its command line, messages and exit codes.
import cli
import io
import system
import ./archive
import ./block
import ./commands
import ./faults { Query }
import ./lines
import ./removal
import ./sample
import ./selection { Microseconds, Selection }
import ./workers

// Compresses recordings of a polled bus. A recording has a line for each frame, with its time in
// microseconds, and its identifier and bytes in hex: "1800000000000250 01A0 07F3C210".
// In place of a file, - is standard input or output.
// With --remove, pack and unpack delete their input file, once all else has succeeded. The output
// then has to be an ordinary file.
type Command =
  // compress, and list the rules
  | pack(recording: cli.FileOrDash, packed: cli.FileOrDash, InputOptions)
  // restore it exactly
  | unpack(packed: cli.FileOrDash, recording: cli.FileOrDash, Selection, InputOptions)
  | faults(packed: cli.FileOrDash, Selection, FaultOptions)  // say when the bus went wrong
  | sample(seconds: Size)                                    // print a simulated plant's recording

data InputOptions {
  remove: Bool,  // delete the input file, once all else has succeeded
}

data FaultOptions {
  silence: Microseconds?,  // also say when a type has had no frame for more than US microseconds
}

Command is cli.Cli
InputOptions is cli.Cli
FaultOptions is cli.Cli { silence as "--silence US" }

data SameFile {}

const bad_input: u8 = 1
const cannot_run: u8 = 2

// A command only changes a file by a save that's all or nothing, or by removing its input.
claim never uses files except [
  files.read,
  io.is_same_file,
  io.save_or_print,
  io.sync,
  io.remove,
  removal.check_removable,
]

// Only this can delete a file, and its own claims say when.
claim never uses io.remove except [convert]

fn run(command: Command) {
  match command {
    :pack(recording, packed, options) => with workers.Work = workers.Queues() {
      workers.standing_by(() => convert(:pack, recording, packed, options.remove))
    }
    :unpack(packed, recording, selection, options) => with workers.Work = workers.Queues() {
      workers.standing_by(() => convert(:unpack(selection), packed, recording, options.remove))
    }
    :faults(packed, selection, FaultOptions { silence }) => with workers.Work = workers.Queues() {
      workers.standing_by(() => list_faults(packed, Query { selection, silence }))
    }
    :sample(seconds) => io.with_stdout(write => {
      var plant = sample.Plant(1)
      for _ in 0..seconds { write(plant.record(1)) }
    })
  }
}

type Direction = pack | unpack(Selection)

// Packs or unpacks the input into the output, and then deletes it if `remove` says to.
fn convert(direction: Direction, input: cli.FileOrDash, output: cli.FileOrDash, remove: Bool) {
  claim if not remove { io.remove never called }
  claim before io.remove(path, _) {
    input.path() is some(given) and identical(path, given) and io.save_or_print returned _
  }

  claim before io.remove(_, _) {
    output.path() is some(saved) and last io.stat(saved) returned some(now) and now.kind == :file
  }

  claim if fails { io.remove never returned _ }
  claim if remove and succeeds { io.remove returned _ }

  plan = if remove { removal.Plan(input, output) } else { none }

  // This is asked first, since saving makes the name lead to a new file.
  stream: Stream = if direction is :pack { stream_for_list(output) } else { :neither }
  var list = ""
  io.save_or_print(output.path(), write => {
    reader = open_input(input, output.path())
    match direction {
      :pack => list = commands.pack(reader, block.max_text_size, write)
      :unpack(selection) => commands.unpack(reader, selection, write, must_keep_all: remove)
    }

    if plan is some(planned) { planned.check_unchanged() }
  })

  match stream {
    :stdout => io.write_stdout(list)
    :stderr => io.print_error(list.trim_end())
    :neither => {}
  }

  if plan is some(planned) { planned.carry_out() }
}

fn list_faults(packed: cli.FileOrDash, query: Query) {
  io.with_stdout(write => commands.list_faults(open_input(packed, none), query, write))
}

type Stream = stdout | stderr | neither

// The list would spoil the packed recording if they shared a stream.
fn stream_for_list(packed: cli.FileOrDash) -> Stream {
  to = packed.path() else "/dev/stdout"
  is_stdout = packed.path() is none or io.is_same_file(to, "/dev/stdout")
  if io.is_same_file(to, "/dev/stderr") {
    return if is_stdout { :neither } else { :stdout }
  }

  is_device = packed.text().starts_with("/dev/") or packed.text().starts_with("/proc/")
  if is_stdout or is_device { :stderr } else { :stdout }
}

// `output` is none for standard output.
fn open_input(input: cli.FileOrDash, output: Path?) -> io.Reader {
  claim if succeeds {
    last io.is_same_file returned false
      or (last is_plain_file returned false and (input.path() is none or output is none))
  }

  from = input.path() else "/dev/stdin"
  if io.is_same_file(from, output else "/dev/stdout") {
    // A terminal or a socket can be read and written at once.
    are_named = input.path() is not none and output is not none
    if are_named or is_plain_file(from) { fail SameFile {} }
  }

  io.reader_or_stdin(input.path())
}

fn is_plain_file(path: Path) -> Bool { io.stat(path)?.kind == :file }

fn complain(exit_code: u8, message: Str) -> u8 {
  io.report(exit_code, "cbr: {system.unquoted_line(message)}")
}

fn main() -> u8 {
  command = cli.read<Command>("cbr", reject_repeats: true) catch e { return cli.report(e) }
  run(command) catch failure {
    return match failure {
      lines.BadLine(line) => complain(bad_input, "line {line.number}: {line.problem.message}")
      archive.Damage(damage) => complain(bad_input, damage.message)
      SameFile(_) => complain(cannot_run, "the output would replace the input")
      removal.Refusal(refusal) => complain(cannot_run, refusal.message())
      commands.LeftOut(_) => complain(cannot_run, "--remove would lose what isn't selected")
      io.Error(error) => complain(cannot_run, "{error}")
    }
  }

  0
}
