// Works out where her own symbolic links lead. Those outside the home and the managed folder can't
// be read, so names there are taken as they're spelled.
import io
import ./home_path { HomePath }
import ./marks { Mark }
import ./rules { Rules }
import ./site { Location, Site }

// A local mark names `path`, but links lead from there to `real`, which is adopted.
pub data Alias { path: HomePath, real: HomePath }

const max_links = 40  // Linux follows no more than this for one path.

pub data Route {
  end: HomePath? = none,  // the path that it stands for, if that's in the home
  climbed_from: List<HomePath> = [],  // the folders that it leaves by a ..
  passed: List<Text> = [],  // the absolute paths on it, apart from those behind a link of ours
  stops_at: Text? = none,  // the absolute path at its end, unless that's behind a link of ours
}

// The routes of the `surveyed` links, and of those that are in any folder that's linked whole.
pub fn of_links(site: Site, surveyed: [HomePath]) -> Map<HomePath, Route> {
  var links = Set.of(surveyed), routes = Map<HomePath, Route>()
  for layer in site.layers() { links.extend(site.links_in(layer, HomePath {})) }
  for link in links {
    if route_of(site, link) is some(route) { routes[link] = route }
  }

  routes
}

// Follows `path` as the system would. Returns none if it leads nowhere that she can read.
fn route_of(site: Site, path: HomePath) -> Route? {
  follow(site, path) catch io.Error { reason: :denied | :missing | :invalid, .. } { none }
}

fn follow(site: Site, path: HomePath) -> Route? {
  home = site.home_path.trim_suffix("/")
  var route = Route {}, reached = Text(home), ahead = path.names.reversed(), links = 0
  var landing: Text? = none  // the target of the link of ours that `reached` is behind
  while ahead.pop() is some(name) {
    if name is "" | "." { continue }
    next = "{reached}/{name}"
    if name == ".." {
      if site.path_of(reached) is some(folder) { route.climbed_from.push(folder) }
      if reached == landing { landing = none }
      reached = Text(reached.cut_last('/').0)
    } else if next == site.given_home {
      reached = Text(home)
    } else if site.location_of(next) is some(location)
        and (try site.item(location)).kind is :link(target) {
      links += 1
      if links > max_links { return none }
      if landing is none { route.passed.push(next) }
      if target.starts_with("/") {
        is_ours = site.path_of(next) is some(link) and site.follow(location, link) != location
        landing = if is_ours { target } else { none }
        reached = ""
      }

      ahead.append(target.split('/').map(part => Text(part)).reversed())
    } else {
      reached = next
    }

    if landing is none { route.passed.push(reached) }
  }

  Route {
    ..route,
    end: site.path_of(reached),
    stops_at: if landing is none { reached } else { none },
  }
}

// Rules compare paths as they're spelled, so a mark doesn't protect what it reaches by a link. A
// path that has a line of its own isn't reported, since she has said that she wants it adopted.
pub fn find_aliases(site: Site, rules: Rules) -> List<Alias> {
  rules.local.flat_map(mark => {
    var search = Search { site, rules, mark }
    search.enter(Alias { path: HomePath {}, real: HomePath {} })
    search.found
  })
}

type Search {
  site: read Site,
  rules: read Rules,
  mark: read Mark,
  entered: Set<(HomePath, Int)> = Set(),  // each folder, with how much of the mark led to it
  found: List<Alias> = [],
}

fn Search.enter(edit self, folder: Alias) fails io.Error {
  depth = min(folder.path.names.size, @mark.leading.size)
  location = @site.locate(folder.real)
  if @entered.has((folder.real, depth)) or not @site.is_folder(location) { return }
  @entered.add((folder.real, depth))

  names: List<Text> = if @mark.leading.get(depth) is some(:exact(name)) {
    [name]
  } else {
    @site.names(location)
  }

  for name in names {
    @look(folder, location, name) catch io.Error { reason: :denied | :missing | :invalid, .. } {}
  }
}

fn Search.look(edit self, folder: Alias, location: Location, name: Str) fails io.Error {
  path = folder.path.child(name)
  if not @mark.touches(path) { return }

  var real = folder.real.child(name)
  kind = @site.item(location.child(name))?.kind
  if kind is some(:link(_)) { real = route_of(@site, real)?.end else return }

  is_adopted = @rules.role(real) is :adopted(_)
  if @mark.covers(path) {
    if is_adopted and not @rules.listed.has(real) { @found.push(Alias { path, real }) }
  } else if kind is some(:folder | :link(_)) {
    // A ** could stand for the whole home, so it's followed only toward what's adopted.
    is_leading = path.names.size <= @mark.leading.size
    if is_leading or is_adopted or not @rules.listed_names(real).is_empty() {
      @enter(Alias { path, real })
    }
  }
}
