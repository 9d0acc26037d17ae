// Deletes a command's input, for --remove. The command makes a plan before it reads or writes
// anything, and carries it out once nothing else can fail.
import cli
import file_details
import io
import unix { FileControl, FileInfo }

pub type Refusal =
  | standard_stream
  | not_ordinary(name: Text)
  | failed(io.Error)
  | unsafe_output(name: Text)

pub fn Refusal.message(self) -> Text {
  match self {
    :standard_stream => "--remove can't delete a standard stream"
    :not_ordinary(name) => "--remove can't delete \"{name}\": it isn't an ordinary file"
    :failed(error) => "--remove can't delete {error}"
    :unsafe_output(name) => "--remove needs an ordinary file as the output, and not \"{name}\""
  }
}

// `stat` is the input's, from before it was read. `output_name` is for messages.
pub type Plan {
  pub readonly input: Path,
  stat: io.Stat,
  pub readonly output: Path,
  output_name: Text,
}

pub fn Plan.new(input: cli.FileOrDash, output: cli.FileOrDash) -> Plan {
  claim if succeeds {
    input.path() is some(given) and identical(result.input, given)
  }

  claim if succeeds {
    output.path() is some(given) and identical(result.output, given)
  }

  path = input.path() else fail Refusal.standard_stream
  output_path = output.path() else fail Refusal.unsafe_output(output.text())
  if not can_keep_copy(output_path) { fail Refusal.unsafe_output(output.text()) }
  {
    stat = io.stat(path) else fail io.error(path, :missing)
    if stat.kind != :file { fail Refusal.not_ordinary(input.text()) }
    if names_a_stream(path) { fail Refusal.standard_stream }
    check_removable(path)
    Plan { input: path, stat, output: output_path, output_name: output.text() }
  } catch io.Error(error) {
    fail Refusal.failed(error)
  }
}

fn standard_streams() -> List<Path> { ["/dev/stdin", "/dev/stdout", "/dev/stderr"] }

// After `< file`, /dev/stdin is a link to an ordinary file, and root could delete it for everyone.
fn names_a_stream(path: Path) -> Bool {
  name = io.stat_no_follow(path) else return false
  standard_streams().any(stream => io.stat_no_follow(stream)?.is_same_file(name) else false)
}

// Whether it names an ordinary file, new or existing, or a link to one.
fn can_keep_copy(path: Path) -> Bool {
  file = file_details.metadata(path, follow: true) else return true

  // /dev/fd/3 may lead to a file that's been deleted, and goes when it's closed.
  if file.kind != :file or file.links == 0 { return false }

  // A stream has many names, such as /dev/fd/1. Each is a link to wherever it's been redirected.
  io.stat_no_follow(path)?.kind == :file
    or not standard_streams().any(stream => io.is_same_file(path, stream))
}

// Finding out later would fail a command that had already replaced its output. Removing a file as
// if it were a folder changes nothing, but Linux first checks all that deleting it would need: the
// folder's mode and sticky bit, the file's flags, and that the disk can be written.
fn check_removable(path: Path) {
  name = path.name() else fail io.error(path, :invalid)
  folder = match take FileInfo.open_parent(path, :manage) {
    :ok(opened) => opened
    :failed(reason) => fail io.error(path, reason)
  }

  if FileControl.remove_folder_in(folder, name.bytes) is :failed(reason) and reason != :not_folder {
    fail io.error(path, reason)
  }
}

// A logger may have added frames that weren't read, or given the name to its next recording.
pub fn Plan.check_unchanged(self) {
  now = io.stat(@input) catch error { fail Refusal.failed(error) }
  if now != @stat { fail Refusal.failed(io.error(@input, :changed)) }
}

pub fn Plan.carry_out(self) {
  // The plan only judged where the output's name would lead, and let it be missing. Another program
  // may have removed or replaced the file since, so this makes sure that it's really there.
  if io.stat(@output)?.kind != :file { fail Refusal.unsafe_output(@output_name) }

  // A save is durable already, but what's written through a descriptor such as /dev/fd/3 isn't.
  io.sync(@output)
  @check_unchanged()

  // A sync here could fail the command after its input had gone.
  io.remove(@input, durable: false) catch error { fail Refusal.failed(error) }
}
