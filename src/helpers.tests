// Helpers that the tests of several modules share.
import file_details
import io
import system
import ./home_path { HomePath }

pub fn at(text: Str) -> HomePath { home_path.parse(text) else panic("a test's path is valid") }

// Makes things below /home. Each is written as `file = contents`, `link -> target` or `folder/`.
pub fn lay_out(things: [Str]) {
  for thing in things {
    if thing.cut_text(" = ") is (path, some(contents)) {
      io.save(with_parent_made(path), contents)
    } else if thing.cut_text(" -> ") is (path, some(target)) {
      file_details.make_symlink(system.any_path(target), with_parent_made(path))
    } else {
      io.make_folders(home_file(thing))
    }
  }
}

pub fn home_file(path: Str) -> Path { system.any_path("/home/{path}") }

fn with_parent_made(path: Str) -> Path {
  io.make_folders(system.any_path("/home/{path}".cut_last('/').0))
  home_file(path)
}
