// Reads the list, in which she says what to adopt, what stays local and which variants there are.
import shlex
import ./home_path { HomePath }
import ./machine { Conditions, Variant }
import ./marks { Mark }

pub const file_name = "adopt.list"

pub data Listing {
  adopted: List<HomePath> = [],
  variants: Map<HomePath, List<Variant>> = Map(),
  local: List<Mark> = [],
  released: List<Release> = [],
}

// On the machines that match, the path is an ordinary file or folder again.
pub data Release { path: HomePath, conditions: Conditions }

pub data BadLine { line: Int, message: Text }

type Entry = blank | adopt(HomePath) | variant(HomePath, Variant) | local(Mark) | release(Release)

// A problem in a line whose number isn't known here.
type Mistake { message: Text }

// `managed_folder` is where the managed folder is, if that's in the home. It's always local.
pub fn parse(text: Str, managed_folder: HomePath? = none) -> Listing {
  var listing = Listing {}, wanted = List<(Int, HomePath)>()
  if managed_folder is some(path) { listing.local.push(marks.exactly(path)) }

  for index, words in text.trim_prefix("\u{feff}").lines() {
    line = index + 1
    entry = parse_entry(words, line) catch e { fail BadLine { line, message: e.message } }
    match entry {
      :blank => {}
      :local(mark) => listing.local.push(mark)
      :release(release) => listing.released.push(release)
      :adopt(path) => {
        listing.adopted.push(path)
        wanted.push((line, path))
      }
      :variant(path, variant) => {
        listing.variants.get_or_insert(path, []).push(variant)
        wanted.push((line, path))
      }
    }
  }

  for (line, path) in wanted {
    if listing.local.any(mark => mark.covers(path)) {
      fail BadLine { line, message: "{path.shown()} has to stay local, so it can't be adopted" }
    }
  }

  listing
}

// The line that releases `path` on one machine.
pub fn release_line(path: HomePath, host: Str) -> Text {
  // Without its own ~/ in front, a folder named ~ would be read as the home.
  written = if path.names is ["~", ..] { path.shown() } else { path.relative() }
  "release {shlex.quote(written)} host={shlex.quote(host)}\n"
}

pub fn with_lines(text: Str, new_lines: Str) -> Text {
  needs_break = not text.is_empty() and not text.ends_with("\n") and not new_lines.is_empty()
  if needs_break { "{text}\n{new_lines}" } else { "{text}{new_lines}" }
}

fn parse_entry(text: Str, line: Int) -> Entry {
  words = shlex.split(text, skip_comments: true) else fail Mistake { message: "a quote is open" }
  match words {
    [] => :blank
    ["adopt", path] => :adopt(parse_path(path))
    ["local", pattern] => :local(parse_mark(pattern))
    ["release", path, ..] =>
      :release(Release { path: parse_path(path), conditions: parse_conditions(words[2..]) })
    ["variant", path, name, _, ..] => {
      if not home_path.is_plain_name(name) or name.has('=') {
        fail Mistake { message: "\"{name}\" can't be a variant's name" }
      }

      :variant(parse_path(path), Variant { name, conditions: parse_conditions(words[3..]), line })
    }
    ["adopt" | "local" | "release", ..] => fail Mistake {
      message: "expected one path after {words[0]}, in quotes if it has spaces",
    }
    ["variant", ..] => fail Mistake { message: "expected variant PATH NAME CONDITION..." }
    else => fail Mistake {
      message: "expected adopt, local, variant or release, not \"{words[0]}\"",
    }
  }
}

fn parse_path(text: Str) -> HomePath {
  home_path.parse(text) else fail Mistake {
    message: "\"{text}\" isn't a path below the home folder, such as .config/git",
  }
}

fn parse_mark(text: Str) -> Mark {
  path = parse_path(text)
  marks.pattern(path, text) catch problem { fail Mistake { message: problem.message } }
}

fn parse_conditions(words: [Text]) -> Conditions {
  var conditions = Conditions {}
  for word in words {
    (key, rest) = word.cut('=')
    value = (rest else "").lower_ascii()
    if key == "host" and value.has('.') {
      fail Mistake { message: "give a host's name only as far as its first dot" }
    }

    match key {
      "host" if conditions.host is none and value != "" => conditions.host = value
      "arch" if conditions.arch is none and value != "" => conditions.arch = value
      "os" if conditions.os is none and value is "linux" | "macos" => conditions.os = value
      else => fail Mistake {
        message: "expected host=NAME, os=linux, os=macos or arch=NAME, once each, not \"{word}\"",
      }
    }
  }

  conditions
}
