// Collects the facts that a plan needs, so that planning doesn't have to touch the disk.
import ./home_path { HomePath, draft_name, spare_name }
import ./routes { Alias }
import ./rules { Layer, Role, Rules }
import ./site { Item, Location, Mode, Site, in_home, in_layer }

// One path, with what's below it as far down as the plan may need to look.
pub data Node {
  path: HomePath,
  role: Role,
  link: Layer? = none,     // where a link of ours leads, if there's one at this path or above it
  item: Item? = none,      // what the path reads now
  stored: Item? = none,    // what the layer that it belongs in has
  differs: Bool = false,   // whether there are both of those, and they disagree
  new_mode: Mode? = none,  // what the stored one needs to stand for both, if they agree
  is_mount: Bool = false,
  // The mode for a new folder here, which is no more open than its managed copies.
  folder_mode: Mode = 0o755,
  children: List<Node> = [],
}

// A copy of something local in the managed folder. It's redundant if the home reads the same.
pub data Stray { path: HomePath, layer: Layer, is_redundant: Bool }

// What an interrupted run left behind. Each is named by the folder that it's in.
pub type Leftover = drafts(Location) | spares(HomePath)

pub data Survey {
  top: List<Node> = [],
  strays: List<Stray> = [],
  leftovers: List<Leftover> = [],
  aliases: List<Alias> = [],
  misspelled: List<HomePath> = [],   // paths that the disk has under another spelling
  links: List<HomePath> = [],        // the symbolic links that aren't ours
  only_copies: List<Location> = [],  // spares that hold bytes which are nowhere else
}

// The layer that this path should be linked to. One that's no longer listed stays as it is.
pub fn Node.layer(self) -> Layer? {
  match @role {
    :adopted(layer) => layer
    :unlisted => @link
    :local | :released => none
  }
}

pub fn Node.location(self) -> Location {
  if @link is some(layer) { in_layer(layer, @path) } else { in_home(@path) }
}

// What the path will read: what it reads now, or else what its layer has for it.
pub fn Node.content(self) -> Item? { @item else @stored }

pub fn Node.is_folder(self) -> Bool { @item?.kind is some(:folder) }

type Surveyor { site: read Site, rules: read Rules, within: [HomePath], found: Survey = Survey {} }

// Covers only the paths `within`, with what's below them and any link that they're behind.
pub fn take_survey(site: Site, rules: Rules, within: [HomePath]) -> Survey {
  var surveyor = Surveyor { site, rules, within }
  home = Node { path: HomePath {}, role: :unlisted, item: site.item(in_home(HomePath {})) }
  top = surveyor.children(home, site.layers())
  surveyor.find_drafts(Location { area: :store, at: "" })
  Survey { ..surveyor.found, top, aliases: routes.find_aliases(site, rules) }
}

// `layers` are those that have `parent` as a folder.
fn Surveyor.children(edit self, parent: Node, layers: [Layer]) -> List<Node> {
  var folders = layers.map(layer => in_layer(layer, parent.path))
  if parent.is_folder() { folders.push(parent.location()) }
  var names = Set.of(@rules.listed_names(parent.path))
  for folder in folders { names.extend(@site.names(folder)) }

  var in_use = Set.of(@rules.spelled_names(parent.path))
  if parent.role is :adopted(_) { in_use.add_all(names) }
  for folder in folders { @find_misspelled(parent, folder, in_use) }

  if parent.is_folder() and parent.link is none {
    if names.has(draft_name) { @find_drafts(parent.location()) }
    if names.has(spare_name) { @find_spares(parent.path) }
  }

  var children = List<Node>()
  for name in names.keys().sorted() {
    path = parent.path.child(name)
    if home_path.is_reserved(name) or not @is_wanted(parent, path) { continue }

    var node = @look(parent, path, layers)
    if node.role is :local and parent.role is not :local { @find_strays(node, layers) }
    if node.item?.kind is some(:link(_)) { @found.links.push(path) }

    deeper = layers.filter(layer => @site.is_folder(in_layer(layer, node.path)))
    for layer in deeper {
      if @site.item(in_layer(layer, node.path)) is some(folder) {
        node.folder_mode = site.merged_mode(node.folder_mode, folder.mode)
      }
    }

    if @needs_children(parent, node, deeper) { node.children = @children(node, deeper) }
    children.push(node)
  }

  children
}

fn Surveyor.is_wanted(self, parent: Node, path: HomePath) -> Bool {
  parent.link is not none or @within.any(top => path.is_within(top) or top.is_within(path))
}

// A disk that ignores case or accents finds names that it doesn't list. The rules would take the
// two spellings for two files, and could adopt one while the other is local.
fn Surveyor.find_misspelled(edit self, parent: Node, folder: Location, names: Set<Text>) {
  listed = Set.of(@site.names(folder))
  for name in names {
    if listed.has(name) or not @is_wanted(parent, parent.path.child(name)) { continue }

    // The folder is listed again, in case the file has only just been made.
    if @site.item(folder.child(name)) is not none and not @site.names(folder).has(name) {
      @found.misspelled.push_unique(parent.path.child(name))
    }
  }
}

fn Surveyor.look(self, parent: Node, path: HomePath, layers: [Layer]) -> Node {
  var node = Node { path, role: @rules.role(path), link: parent.link }
  if parent.is_folder() { node.item = @site.item(node.location()) }
  if node.link is none and @site.linked_layer(node.item, path) is some(layer) {
    node.link = layer
    node.item = @site.item(node.location())
  }

  node.is_mount =
    node.link is none and node.is_folder() and node.item?.device != parent.item?.device

  if node.layer() is some(layer) and layers.has(layer) {
    node.stored = @site.item(in_layer(layer, path))
    if node.link != layer and node.item is some(item) and node.stored is some(stored) {
      node.differs = item.kind != stored.kind
        or (item.kind is :file and not @site.same_bytes(node.location(), in_layer(layer, path)))
      if not node.differs and item.kind is :file | :folder {
        node.new_mode = @site.new_mode(node.location(), in_layer(layer, path))
      }
    }
  }

  node
}

fn Surveyor.find_strays(edit self, node: Node, layers: [Layer]) {
  // If only part of a local folder is surveyed, links in the rest may still need its managed copy.
  is_surveyed_whole = node.link is not none or @within.any(top => node.path.is_within(top))
  if not is_surveyed_whole { return }

  for layer in layers {
    location = in_layer(layer, node.path)
    if @site.item(location) is none { continue }
    is_redundant = node.item is not none and @site.reads_alike(location, node.location(), node.path)
    @found.strays.push(Stray { path: node.path, layer, is_redundant })
  }
}

fn Surveyor.find_drafts(edit self, folder: Location) {
  if @site.item(folder.child(draft_name)) is not none { @found.leftovers.push(:drafts(folder)) }
}

fn Surveyor.find_spares(edit self, folder: HomePath) {
  spares = in_home(folder).child(spare_name)
  if @site.item(spares) is none { return }
  @found.leftovers.push(:spares(folder))
  for name in @site.names(spares) {
    path = folder.child(name)
    if not @site.is_spare(spares.child(name), in_home(path), path) {
      @found.only_copies.push(spares.child(name))
    }
  }
}

// This keeps the survey out of caches, and out of the parts of the home that the list ignores.
fn Surveyor.needs_children(self, parent: Node, node: Node, layers: [Layer]) -> Bool {
  if node.item is not none and not node.is_folder() { return false }
  if parent.link is not none { return true }  // A link that's being split may hide symbolic links.
  if node.layer() is some(layer) {
    has_nothing_to_move = node.link == layer or (node.item is none and node.stored is not none)
    return not (has_nothing_to_move and @rules.allows_whole(node.path, layer))
  }

  // Links of ours can be anywhere that a layer has a folder.
  if not layers.is_empty() or not @rules.listed_names(node.path).is_empty() { return true }
  if not node.is_folder() { return false }
  if node.role is :unlisted {
    return @rules.marks_below(node.path) or @rules.holds_released(node.path)
  }

  // This folder is local or released. Another machine may have removed it from the managed folder
  // while this one still had links in it.
  node.link is none and @site.has_traces_below(node.path)
}
