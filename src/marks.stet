// Marks say which paths stay out of the managed folder.
import glob
import ./home_path { HomePath }

pub type NamePattern = exact(Text) | wildcard(Text)

// Matches a path whose first names match `leading`. If there's an `at_any_depth`, as in
// `.config/app/**/*.token`, one of the later names has to match that too.
pub data Mark { leading: List<NamePattern>, at_any_depth: NamePattern? = none }

// These patterns are refused because they'd match less than their author probably meant, which
// could let a secret be adopted.
pub table PatternProblem | message: Str {
  unsupported_syntax     | "only *, ? and ** are wildcards, so write ? in place of [, \{ or \\"
  shell_expansion        | "only ~/ is expanded, so spell the path out, and write ? for a $, ` or ~ in a name"
  misplaced_stars        | "** has to come just before the last name, as in .config/app/**/*.token"
  no_folder              | "say where to look: begin with ~/ for the home folder, or **/ for every folder"
}

fn NamePattern.matches(self, name: Str) -> Bool {
  match self {
    :exact(text) => text == name
    :wildcard(text) => glob.matches_wildcard(text, name)
  }
}

fn name_pattern(name: Str) -> NamePattern {
  if name.contains("**") { fail PatternProblem.misplaced_stars }
  if name.has('[') or name.has('{') or name.has('\\') { fail PatternProblem.unsupported_syntax }
  if name.has('$') or name.has('`') { fail PatternProblem.shell_expansion }
  if name.has('*') or name.has('?') { :wildcard(name) } else { :exact(name) }
}

pub fn exactly(path: HomePath) -> Mark {
  claim every other: HomePath { result.covers(other) == other.is_within(path) }

  Mark { leading: path.names.map(name => :exact(name)) }
}

// Takes the names in `path` as patterns. `written` is the text that it was read from.
pub fn pattern(path: HomePath, written: Str) -> Mark {
  if written.starts_with("~") and not written.starts_with("~/") {
    fail PatternProblem.shell_expansion
  }

  names = path.names
  if names.size >= 2 and names[names.size - 2] == "**" {
    return Mark {
      leading: names[..names.size - 2].map(name => name_pattern(name)),
      at_any_depth: name_pattern(names[names.size - 1]),
    }
  }

  leading = names.map(name => name_pattern(name))
  has_folder = written.trim_suffix("/").has('/')
  if not has_folder and leading is [:wildcard(_)] { fail PatternProblem.no_folder }
  Mark { leading }
}

// Whether the mark covers `path`, or could cover something below it, now or later.
pub fn Mark.touches(self, path: HomePath) -> Bool {
  every i in 0..min(@leading.size, path.names.size) { @leading[i].matches(path.names[i]) }
}

// Whether the mark matches `path` or a folder above it.
pub fn Mark.covers(self, path: HomePath) -> Bool {
  if path.names.size < @leading.size or not @touches(path) { return false }
  last = @at_any_depth else return true
  any i in @leading.size..path.names.size { last.matches(path.names[i]) }
}

// Whether the mark goes down through `path`, and gives its last name in full.
pub fn Mark.names_as_folder(self, path: HomePath) -> Bool {
  depth = path.names.size
  @touches(path)
    and @leading.get(depth - 1) is some(:exact(_))
    and (depth < @leading.size or @at_any_depth is not none)
}

// The name that the mark gives in full for something in `folder`, if it gives one.
pub fn Mark.name_in(self, folder: HomePath) -> Text? {
  :exact(name) = try (@leading.get(folder.names.size) else @at_any_depth) else return none
  if @touches(folder) { name } else { none }
}

// A folder that a mark doesn't touch can never hold anything that it covers.
pub proof fn covering_touches_folders_above(mark: Mark, path: HomePath, folder: HomePath) {
  require mark.covers(path), path.is_within(folder)
  claim mark.touches(folder)
}
