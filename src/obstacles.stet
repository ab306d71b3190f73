// Finds what would make a plan change the bytes that a path reads, or miss what she asked for.
import ./home_path { HomePath }
import ./plan { Plan }
import ./routes { Alias, Route }
import ./rules { Rules }
import ./site { Location, in_layer }
import ./survey { Node, Survey }

pub type Obstacle =
  | differs(Location, Location)
  | not_adoptable(HomePath)      // It's listed, but it's a symbolic link or a special file.
  | not_a_folder(HomePath)       // Something below it is listed.
  | mark_behind_link(HomePath)   // A local mark would miss the real path of what it names.
  | local_by_link(Alias)         // What a local path leads to would be adopted.
  | misspelled(HomePath)         // The disk takes it for a name that's spelled another way.
  | special_in_store(Location)   // It would have to be copied home.
  | link_would_change(HomePath)  // A symbolic link would lead elsewhere once it's in the home.
  | link_would_break(HomePath)   // A symbolic link leads to the managed copy of something local.
  | link_climbs_out(HomePath)    // A link's .. would leave a folder that's somewhere else by then.
  | only_copy(Location)          // An interrupted run set it aside, and it has changed since.

pub fn find(
  survey: Survey,
  links: Map<HomePath, Route>,
  plan: Plan,
  rules: Rules,
  store_path: Str,
) -> List<Obstacle> {
  var found = survey.only_copies.map(location => Obstacle.only_copy(location))
  for path in survey.misspelled { found.push(:misspelled(path)) }
  find_below(survey.top, rules, edit found)
  for alias in survey.aliases {
    is_reported = found.any(other => other is :mark_behind_link(link) and alias.path.is_below(link))
    if not is_reported { found.push_unique(:local_by_link(alias)) }
  }

  find_broken_links(links, plan, store_path, edit found)
  found
}

fn find_broken_links(
  links: Map<HomePath, Route>,
  plan: Plan,
  store_path: Str,
  edit found: List<Obstacle>,
) {
  var relinked = Set<HomePath>(), evicted = Set<Text>(), above_evicted = Set<Text>()
  for step in plan.steps {
    if step is :evict(path, layer) {
      evicted.add("{store_path}/{in_layer(layer, path).at}")
      for depth in 1..path.names.size {
        folder = HomePath { names: copy path.names[..depth] }
        above_evicted.add("{store_path}/{in_layer(layer, folder).at}")
      }
    }

    (:create(parts) | :replace(parts)) = step else continue
    relinked.add(parts[0].path())
    for part in parts {
      if part is :link(cleared) { relinked.add(cleared.path) }
      :symlink(path, target) = part else continue
      depth = path.names.size - parts[0].path().names.size
      if not can_come_home(target, depth, store_path) { found.push(:link_would_change(path)) }
    }
  }

  for path, route in links {
    if found.has(:link_would_change(path)) { continue }
    if route.passed.any(place => evicted.has(place))
        or (route.stops_at is some(end) and above_evicted.has(end)) {
      found.push(:link_would_break(path))
    } else if route.climbed_from.any(folder => relinked.has(folder)) {
      found.push(:link_climbs_out(path))
    }
  }
}

fn find_below(nodes: [Node], rules: Rules, edit found: List<Obstacle>) {
  for node in nodes {
    if obstacle_at(node, rules) is some(obstacle) {
      found.push(obstacle)
    } else {
      find_below(node.children, rules, edit found)
    }
  }
}

fn obstacle_at(node: Node, rules: Rules) -> Obstacle? {
  kind = try node.content()?.kind
  if kind is :special and node.link is not none { return :special_in_store(node.location()) }
  if node.role is not :adopted(_) | :unlisted { return none }

  if kind is not :file | :folder and rules.listed.has(node.path) {
    return :not_adoptable(node.path)
  }

  if kind is not :folder and not rules.listed_names(node.path).is_empty() {
    return :not_a_folder(node.path)
  }

  if kind is :link(_) and rules.local.any(mark => mark.names_as_folder(node.path)) {
    return :mark_behind_link(node.path)
  }

  layer = try node.layer()
  if kind is not :file | :folder or not node.differs { return none }
  :differs(node.location(), in_layer(layer, node.path))
}

// Whether a link means the same in the home as it does in the managed folder. It's `depth` names
// below the folder that's being made in the home, and a relative target has to stay inside that.
fn can_come_home(target: Str, depth: Int, store_path: Str) -> Bool {
  if target.starts_with("/") { return not target.starts_with("{store_path}/") }
  names = target.split('/').list()
  climbs = names.find_where(name => name != "..") else names.size
  climbs < depth and not names[climbs..].has("..")
}

test "a link can come home unless it leads out of the folder, or into the managed one" {
  expect can_come_home(each("a", "../a/b", "/etc/hosts"), 2, "/store")
  expect not can_come_home(each("../../a", "a/../../../b", "/store/common/a"), 2, "/store")
  expect not can_come_home("a", 0, "/store")
}
