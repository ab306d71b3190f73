// Helpers that the tests of several modules share.
import file_details
import io
import system
import ./home_path { HomePath }
import ./list_file
import ./machine { Machine }
import ./rules { Rules }
import ./site { Site }

pub fn at(text: Str) -> HomePath { home_path.parse(text) else panic("a test's path is valid") }

// Makes things below /home. Each is written as `file = contents`, `link -> target` or `folder/`.
pub fn lay_out(things: [Str]) {
  for thing in things {
    if thing.cut_text(" = ") is (path, some(contents)) {
      io.save(with_parent_made(path), contents)
    } else if thing.cut_text(" -> ") is (path, some(target)) {
      file_details.make_symlink(system.any_path(target), with_parent_made(path))
    } else {
      io.make_folders(home_file(thing))
    }
  }
}

pub fn home_file(path: Str) -> Path { system.any_path("/home/{path}") }

fn with_parent_made(path: Str) -> Path {
  io.make_folders(system.any_path("/home/{path}".cut_last('/').0))
  home_file(path)
}

pub fn site_with(things: [Str]) -> Site {
  lay_out(["settings/"])
  lay_out(things)
  Site {
    home: io.Folder.open_to_edit("/home"),
    store: io.Folder.open_to_edit("/home/settings"),
    list: "/home/settings/adopt.list",
    home_path: "/home",
    store_path: "/home/settings",
    given_home: "/home",
  }
}

pub fn rules_of(text: Str) -> Rules {
  rules.for_machine(list_file.parse(text), Machine { host: "desk", os: "linux", arch: "x86_64" })
}

// All that's below /home but the list, as `lay_out` takes it. Only empty folders are shown.
pub fn on_disk(folder: Str = "") -> List<Text> {
  io.list(home_file(folder)).flat_map(entry => {
    path = "{folder}{entry.name}"
    match entry.stat.kind {
      :folder if io.list_names(home_file(path)).is_empty() => ["{path}/"]
      :folder => on_disk("{path}/")
      :link => ["{path} -> {file_details.link_target(home_file(path)).utf8_lossy()}"]
      _ if entry.name == "adopt.list" => List<Text>()
      else => ["{path} = {io.read_text(home_file(path))}"]
    }
  })
}
