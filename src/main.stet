// adopt: moves settings into one managed folder, and links them back.
import cli
import io
import settings
import system
import unix { Process }
import ./list_file { BadLine }
import ./machine { Machine }
import ./rules { Tie }

// Moves the settings that adopt.list names into a managed folder, and links them back.
data Options {
  store: cli.File?,  // the managed folder, if it isn't ~/settings
  host: Text?,       // use this host name in place of the machine's own
  command: Command,
}

type Command =
  | plan  // show what would change, and change nothing

Options is cli.Cli {
  store as "--store FOLDER", host as "--host NAME", command as "COMMAND"
}

// The command can't begin, for a reason that the message gives.
type CannotStart { message: Text }

const exit_stopped: u8 = 1
const exit_cannot_start: u8 = 2
const exit_disk_failed: u8 = 3

fn this_machine(options: Options) -> Machine {
  host = options.host else match Process.host_name() {
    :ok(name) => name.cut('.').0
    :failed(_) => fail CannotStart { message: "the host name is unknown, so give it with --host" }
  }

  :ok(arch) = Process.uname(:machine) else fail CannotStart { message: "the processor is unknown" }
  Machine { host: host.lower_ascii(), os: Process.system().name, arch: arch.lower_ascii() }
}

fn run(options: Options) {
  store_path = options.store?.path()
    else settings.path("HOME/settings")
    else fail CannotStart { message: "HOME isn't set" }
  text = io.read_text("{store_path}/adopt.list") catch io.Error { reason: :missing, .. } {
    fail CannotStart { message: "there's no list yet, so write one in {store_path}/adopt.list" }
  }

  _ = rules.for_machine(list_file.parse(text), this_machine(options))
}

fn report(exit_code: u8, message: Str) -> u8 {
  io.report(exit_code, "adopt: {system.unquoted_line(message)}")
}

fn describe_tie(tie: Tie) -> Text {
  variants = [tie.first, tie.second].map(variant => "{variant.name} (line {variant.line})")
  "{tie.path.shown()}: the variants {variants.join(" and ")} tie on this machine"
}

fn main() -> u8 {
  options = cli.read<Options>("adopt") catch e { return cli.report(e) }
  run(options) catch failure {
    return match failure {
      Tie(tie) => report(exit_stopped, describe_tie(tie))
      BadLine(bad) => report(exit_cannot_start, "{list_file.file_name}:{bad.line}: {bad.message}")
      CannotStart(e) => report(exit_cannot_start, e.message)
      settings.Invalid(e) => report(exit_cannot_start, "{e}")
      io.Error(e) => report(exit_disk_failed, e.unquoted())
    }
  }

  0
}
