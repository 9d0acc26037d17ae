// Deletes a command's input, for --remove. The command makes a plan before it reads or writes
// anything, and carries it out once nothing else can fail.
import cli
import io
import unix { FileControl, FileInfo }

pub type Refusal = standard_stream | not_ordinary(name: Text) | failed(io.Error)

pub fn Refusal.message(self) -> Text {
  why = match self {
    :standard_stream => "a standard stream"
    :not_ordinary(name) => "\"{name}\": it isn't an ordinary file"
    :failed(error) => "{error}"
  }

  "--remove can't delete {why}"
}

pub type Plan { pub readonly path: Path, stat: io.Stat }

pub fn Plan.new(input: cli.FileOrDash) -> Plan {
  claim if succeeds {
    input.path() is some(given) and identical(result.path, given)
  }

  path = input.path() else fail Refusal.standard_stream
  {
    stat = io.stat(path) else fail io.error(path, :missing)
    if stat.kind != :file { fail Refusal.not_ordinary(input.text()) }
    if names_a_stream(path) { fail Refusal.standard_stream }
    check_removable(path)
    Plan { path, stat }
  } catch io.Error(error) {
    fail Refusal.failed(error)
  }
}

// After `< file`, /dev/stdin is a link to an ordinary file, and root could delete it for everyone.
fn names_a_stream(path: Path) -> Bool {
  name = io.stat_no_follow(path) else return false
  streams: List<Path> = ["/dev/stdin", "/dev/stdout", "/dev/stderr"]
  streams.any(stream => io.stat_no_follow(stream)?.is_same_file(name) else false)
}

// Finding out later would fail a command that had already replaced its output. Removing a file as
// if it were a folder changes nothing, but Linux first checks all that deleting it would need: the
// folder's mode and sticky bit, the file's flags, and that the disk can be written.
fn check_removable(path: Path) {
  name = path.name() else fail io.error(path, :invalid)
  folder = match take FileInfo.open_parent(path, :manage) {
    :ok(opened) => opened
    :failed(reason) => fail io.error(path, reason)
  }

  if FileControl.remove_folder_in(folder, name.bytes) is :failed(reason) and reason != :not_folder {
    fail io.error(path, reason)
  }
}

// A logger may have added frames that weren't read, or given the name to its next recording.
pub fn Plan.check_unchanged(self) {
  now = io.stat(@path) catch error { fail Refusal.failed(error) }
  if now != @stat { fail Refusal.failed(io.error(@path, :changed)) }
}

// `output` is none for standard output.
pub fn Plan.carry_out(self, output: Path?) {
  // A save is durable already, but what's printed to a file isn't.
  written = output else "/dev/stdout"
  if io.stat(written)?.kind == :file { io.sync(written) }

  @check_unchanged()

  // A sync here could fail the command after its input had gone.
  io.remove(@path, durable: false) catch error { fail Refusal.failed(error) }
}
