// Works out where her own symbolic links lead. Those outside the home and the managed folder can't
// be read, so names there are taken as they're spelled.
import io
import ./home_path { HomePath }
import ./marks { Mark }
import ./rules { Rules }
import ./site { Location, Site }

// A local mark names `path`, but links lead from there to `real`, which is adopted.
pub data Alias { path: HomePath, real: HomePath }

const max_links = 40  // Linux follows no more than this for one path.

// The path that `path` stands for once every link has been followed. Returns none if it leads
// nowhere, or out of the home.
fn end_of(site: Site, path: HomePath) -> HomePath? {
  home = site.home_path.trim_suffix("/")
  var reached = Text(home), ahead = path.names.reversed(), links = 0
  while ahead.pop() is some(name) {
    next = "{reached}/{name}"
    if name is "" | "." { continue }
    if name == ".." {
      reached = Text(reached.cut_last('/').0)
    } else if next == site.given_home {
      reached = Text(home)
    } else if site.location_of(next) is some(location)
        and (try site.item(location)).kind is :link(target) {
      links += 1
      if links > max_links { return none }
      if target.starts_with("/") { reached = "" }
      ahead.append(target.split('/').map(part => Text(part)).reversed())
    } else {
      reached = next
    }
  }

  site.path_of(reached)
}

// Rules compare paths as they're spelled, so a mark doesn't protect what it reaches by a link. A
// path that has a line of its own isn't reported, since she has said that she wants it adopted.
pub fn find_aliases(site: Site, rules: Rules) -> List<Alias> {
  rules.local.flat_map(mark => {
    var search = Search { site, rules, mark }
    search.enter(Alias { path: HomePath {}, real: HomePath {} })
    search.found
  })
}

type Search {
  site: read Site,
  rules: read Rules,
  mark: read Mark,
  entered: Set<(HomePath, Int)> = Set(),  // each folder, with how much of the mark led to it
  found: List<Alias> = [],
}

fn Search.enter(edit self, folder: Alias) fails io.Error {
  depth = min(folder.path.names.size, @mark.leading.size)
  location = @site.locate(folder.real)
  if @entered.has((folder.real, depth)) or not @site.is_folder(location) { return }
  @entered.add((folder.real, depth))

  names: List<Text> = if @mark.leading.get(depth) is some(:exact(name)) {
    [name]
  } else {
    @site.names(location)
  }

  for name in names {
    @look(folder, location, name) catch io.Error { reason: :denied | :missing | :invalid, .. } {}
  }
}

fn Search.look(edit self, folder: Alias, location: Location, name: Str) fails io.Error {
  path = folder.path.child(name)
  if not @mark.touches(path) { return }

  var real = folder.real.child(name)
  kind = @site.item(location.child(name))?.kind
  if kind is some(:link(_)) { real = end_of(@site, real) else return }

  is_adopted = @rules.role(real) is :adopted(_)
  if @mark.covers(path) {
    if is_adopted and not @rules.listed.has(real) { @found.push(Alias { path, real }) }
  } else if kind is some(:folder | :link(_)) {
    // A ** could stand for the whole home, so it's followed only toward what's adopted.
    is_leading = path.names.size <= @mark.leading.size
    if is_leading or is_adopted or not @rules.listed_names(real).is_empty() {
      @enter(Alias { path, real })
    }
  }
}
