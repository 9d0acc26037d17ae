// Deletes a command's input, for --remove. The command makes a plan before it reads or writes
// anything, and carries it out once nothing else can fail.
import cli
import io

pub type Refusal = standard_input | not_ordinary(name: Text) | failed(io.Error)

pub fn Refusal.message(self) -> Text {
  why = match self {
    :standard_input => "standard input"
    :not_ordinary(name) => "\"{name}\": it isn't an ordinary file"
    :failed(error) => "{error}"
  }

  "--remove can't delete {why}"
}

pub type Plan { path: Path }

pub fn Plan.new(input: cli.FileOrDash) -> Plan {
  path = input.path() else fail Refusal.standard_input
  {
    stat = io.stat(path) else fail io.error(path, :missing)
    if stat.kind != :file { fail Refusal.not_ordinary(input.text()) }
    Plan { path }
  } catch io.Error(error) {
    fail Refusal.failed(error)
  }
}

pub fn Plan.carry_out(self) {
  // A sync could fail the command after its input had gone.
  io.remove(@path, durable: false) catch error { fail Refusal.failed(error) }
}
