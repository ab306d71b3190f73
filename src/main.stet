// adopt: moves settings into one managed folder, and links them back.
import cli
import io
import settings
import system
import unix { Process }
import ./changes
import ./commands { Stopped, Unfinished }
import ./home_path { HomePath }
import ./list_file { BadLine }
import ./machine { Machine }
import ./rules { Tie }
import ./site { Site }
import ./wording

// Moves the settings that adopt.list names into a managed folder, and links them back.
data Options {
  store: cli.File?,  // the managed folder, if it isn't ~/settings
  host: Text?,       // use this host name in place of the machine's own
  command: Command,
}

type Command =
  | plan                            // show what would change, and change nothing
  | apply                           // move the settings and link them back
  | release(paths: Paths, Release)  // make these settings ordinary files again on this machine

type Paths = List<Text> where it.size > 0

data Release {
  dry_run: Bool,  // show what would change, and change nothing
}

Release is cli.Cli

Options is cli.Cli {
  store as "--store FOLDER", host as "--host NAME", command as "COMMAND"
}

// The command can't begin, for a reason that the message gives.
type CannotStart { message: Text }

const exit_stopped: u8 = 1
const exit_cannot_start: u8 = 2
const exit_unfinished: u8 = 3

fn this_machine(options: Options) -> Machine {
  host = options.host else match Process.host_name() {
    :ok(name) => name
    :failed(_) => fail CannotStart { message: "the host name is unknown, so give it with --host" }
  }

  :ok(arch) = Process.uname(:machine) else fail CannotStart { message: "the processor is unknown" }
  Machine {
    host: host.cut('.').0.lower_ascii(),
    os: Process.system().name,
    arch: arch.lower_ascii(),
  }
}

fn open_site(options: Options) -> Site {
  home_folder = settings.path("HOME") else fail CannotStart { message: "HOME isn't set" }
  store_folder = options.store?.path()
    else settings.path("HOME/settings")
    else fail CannotStart { message: "HOME isn't set" }
  list: Path = "{store_folder}/adopt.list"
  if not io.exists(list) {
    fail CannotStart { message: "there's no list yet, so write one in {list}" }
  }

  if io.is_same_file(home_folder, store_folder) or io.is_within(home_folder, store_folder) {
    fail CannotStart { message: "the managed folder can't be the home folder, or hold it" }
  }

  Site {
    home: io.Folder.open_to_edit(home_folder),
    store: io.Folder.open_to_edit(store_folder),
    list,
    home_path: io.real_path(home_folder),
    store_path: io.real_path(store_folder),
    given_home: "{Env.get("HOME") else ""}".trim_suffix("/"),
  }
}

// Takes a path as the list has it, or as the shell expands one that begins with ~.
fn setting_path(text: Str, folders: Site) -> HomePath {
  if text.has('\n') {
    fail CannotStart {
      message: "the list can't name a path with a line break, so release the folder above it",
    }
  }

  homes = [folders.given_home, folders.home_path]
  relative = homes.filter_map(home => text.strip_prefix("{home.trim_suffix("/")}/")).first()
  home_path.parse(if relative is some(below) { "~/{below}" } else { Text(text) })
    else fail CannotStart { message: "\"{text}\" isn't a path below the home folder" }
}

fn run(options: Options) {
  claim if options.command is :plan | :release(_, Release { dry_run: true }) {
    changes.carry_out never called and changes.save_list never called
  }

  claim never uses files except [
    files.read,
    io.Folder.open_to_edit,
    io.Folder.lock,
    changes.carry_out,
    changes.save_list,
  ]

  folders = open_site(options)
  this = this_machine(options)
  _lock = folders.store.lock(shared: options.command is :plan)
  match options.command {
    :plan => commands.apply(folders, this, is_dry_run: true)
    :apply => commands.apply(folders, this, is_dry_run: false)
    :release(paths, release) => commands.release(
      folders,
      this,
      paths.map(path => setting_path(path, folders)),
      release.dry_run,
    )
  }
}

fn report(exit_code: u8, message: Str) -> u8 {
  io.report(exit_code, "adopt: {system.unquoted_line(message)}")
}

fn main() -> u8 {
  options = cli.read<Options>("adopt") catch e { return cli.report(e) }
  run(options) catch failure {
    return match failure {
      Tie(tie) => report(exit_stopped, wording.tie_line(tie))
      Stopped(stopped) => {
        for reason in stopped.reasons { _ = report(exit_stopped, reason) }
        exit_stopped
      }
      BadLine(bad) => report(exit_cannot_start, "{list_file.file_name}:{bad.line}: {bad.message}")
      CannotStart(e) => report(exit_cannot_start, e.message)
      settings.Invalid(e) => report(exit_cannot_start, "{e}")
      Unfinished(e) => report(exit_unfinished, e.message)
      io.Error(e) => report(exit_unfinished, e.unquoted())
    }
  }

  0
}
