// The path of a setting, which is the same below the home folder and in the managed folder.

// The names that lead down from the home folder. The home folder itself has none.
pub data HomePath { names: List<Text> = [] }

// The folders that hold a change until it's finished. No setting may have one of these names.
pub const draft_name = ".adopt-draft"
pub const spare_name = ".adopt-spare"

pub fn is_reserved(name: Str) -> Bool { name == draft_name or name == spare_name }

pub fn is_plain_name(name: Str) -> Bool {
  name is not "" | "." | ".." and not name.has('/') and not name.has(0) and not is_reserved(name)
}

// Reads a path such as `.config/git` or `~/.config/git/`. Returns none unless it's below the home
// folder.
pub fn parse(text: Str) -> HomePath? {
  names = text.trim_prefix("~/").trim_suffix("/").split('/').map(name => Text(name))
  if names.all(name => is_plain_name(name)) { HomePath { names } } else { none }
}

pub fn HomePath.child(self, name: Str) -> HomePath {
  HomePath { names: copy @names + [Text(name)] }
}

// The folder above this path, and its name in that folder.
pub fn HomePath.split_last(self) -> (HomePath, Text) {
  name = @names.last() else panic("the home folder itself is never changed")
  (HomePath { names: copy @names[..@names.size - 1] }, name)
}

// Whether this is `folder` or something below it.
pub fn HomePath.is_within(self, folder: HomePath) -> Bool {
  claim result == (folder.names.size <= @names.size and @names[..folder.names.size] == folder.names)

  folder.names.size <= @names.size
    and every i in 0..folder.names.size { @names[i] == folder.names[i] }
}

// Whether this is below `folder`, and not that folder itself.
pub fn HomePath.is_below(self, folder: HomePath) -> Bool {
  @names.size > folder.names.size and @is_within(folder)
}

pub fn HomePath.relative(self) -> Text { @names.join("/") }

// The path as messages show it.
pub fn HomePath.shown(self) -> Text { "~/{@relative()}" }

expect parse("~/.config/git/") == HomePath { names: [".config", "git"] }

test "a path can't leave the home folder, or be that folder" {
  expect parse(each("", "~/", ".", "/etc/hosts", "../x", "a/../b", "a//b", "a/.adopt-spare"))
    is none
}

test "a name that only begins like a folder's isn't within it" {
  vim = HomePath { names: [".vim"] }
  expect vim.child("x").is_below(vim) and vim.is_within(vim) and not vim.is_below(vim)
  expect not HomePath { names: [".vimrc"] }.is_within(vim)
}
