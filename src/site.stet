// Reads the home folder and the managed folder. Nothing here changes them, and the only links that
// are followed are this program's own.
import file_details
import file_trees
import io
import system
import ./home_path { HomePath, spare_name }
import ./rules { Layer }

// `home_path` and `store_path` are absolute, and have no links in them. Every link of ours begins
// with `store_path`.
pub data Site {
  home: io.Folder,
  store: io.Folder,
  list: Path,
  home_path: Text,
  store_path: Text,
  given_home: Text,  // as HOME spells it, which may be through a link, with no slash at the end
}

pub type Area = home | store

// A place on the disk. `at` is relative to the area's top.
pub data Location { area: Area, at: Text }

// A special file is a socket, a pipe or a device.
pub type Kind = file | folder | link(target: Text) | special

pub type Mode = Int where 0 <= it <= 0o777
pub data Item { kind: Kind, mode: Mode, group: Int, device: Int }

const chunk_bytes = 1 << 16

// A mode for one file that stands for two. Its owner can do all that she could with either, and
// other users only what they could with both.
pub fn merged_mode(a: Mode, b: Mode) -> Mode {
  claim every bit in 0..9 {
    grants(result, bit)
      == if bit >= 6 { grants(a, bit) or grants(b, bit) } else { grants(a, bit) and grants(b, bit) }
  }

  ((a | b) & 0o700) | (a & b & 0o077)
}

// What's safe to keep of a mode in a copy whose group is other people. Any of them may have been
// in the old group or outside it, so they get only what both had.
fn for_another_group(mode: Mode) -> Mode {
  both = mode & (mode >> 3) & 0o007
  (mode & 0o700) | (both << 3) | both
}

// Bits 6 to 8 of a mode are the owner's.
spec fn grants(mode: Int, bit: Int) -> Bool { 0 <= bit < 9 and ((mode >> bit) & 1) == 1 }

pub fn Location.child(self, name: Str) -> Location {
  Location { area: @area, at: if @at == "" { name } else { "{@at}/{name}" } }
}

pub fn in_home(path: HomePath) -> Location { Location { area: :home, at: path.relative() } }

pub fn in_layer(layer: Layer, path: HomePath) -> Location {
  top = match layer {
    :common => "common"
    :variant(name) => "variants/{name}"
  }

  Location { area: :store, at: if path.names.is_empty() { top } else { "{top}/{path.relative()}" } }
}

pub fn Site.top(self, area: Area) -> read io.Folder {
  match area {
    :home => @home
    :store => @store
  }
}

// Where the managed folder is, if it's in the home.
pub fn Site.store_in_home(self) -> HomePath? {
  below = try @store_path.strip_prefix("{@home_path.trim_suffix("/")}/")
  home_path.parse("~/{below}")
}

// Where an absolute path is, if it's below the managed folder or the home.
pub fn Site.location_of(self, absolute: Str) -> Location? {
  if absolute.strip_prefix("{@store_path}/") is some(at) { return Location { area: :store, at } }
  Location { area: :home, at: try absolute.strip_prefix("{@home_path.trim_suffix("/")}/") }
}

// The path in the home that an absolute one is, or is the managed copy of.
pub fn Site.path_of(self, absolute: Str) -> HomePath? {
  if absolute == @home_path.trim_suffix("/") { return HomePath {} }
  location = try @location_of(absolute)
  names = location.at.split('/').map(name => Text(name))
  if location.area is :home { return HomePath { names } }
  match names {
    ["common", ..] => HomePath { names: copy names[1..] }
    ["variants", _, ..] => HomePath { names: copy names[2..] }
    else => none
  }
}

// Describes a link itself. Returns none if nothing is there.
pub fn Site.item(self, location: Location) -> Item? {
  top = @top(location.area)
  found = try file_details.metadata_in(top, location.at)
  kind: Kind = match found.kind {
    :file => :file
    :folder => :folder
    :link => :link(system.decode_file_name(file_details.link_target_in(top, location.at)))
    :pipe | :socket | :char_device | :block_device | :unknown => :special
  }

  Item { kind, mode: found.mode & 0o777, group: found.group, device: found.device }
}

// The mode that lets `managed` stand for `original` too, if that isn't the one that it has.
pub fn Site.new_mode(self, original: Location, managed: Location) -> Mode? {
  (from, to) = (try @item(original), try @item(managed))
  safe = for_another_group(from.mode)

  // With an ACL, the group's bits are only a limit on what its entries give.
  is_another_group =
    safe != from.mode and (from.group != to.group or (@has_acl(original) and not @has_acl(managed)))
  mode = merged_mode(if is_another_group { safe } else { from.mode }, to.mode)
  if mode != to.mode { mode } else { none }
}

fn Site.has_acl(self, location: Location) -> Bool {
  top = @top(location.area)
  names = {
    if @is_folder(location) {
      file_details.attributes(top.subfolder(location.at))
    } else {
      file_details.attributes(top.open(location.at))
    }
  } catch io.Error { reason: :unsupported, .. } {
    return false
  }

  names.any(name => name.utf8() == "system.posix_acl_access")
}

pub fn Site.is_folder(self, location: Location) -> Bool { @item(location)?.kind is some(:folder) }

pub fn Site.names(self, folder: Location) -> List<Text> { @top(folder.area).list_names(folder.at) }

// The layers that exist, including those of other machines.
pub fn Site.layers(self) -> List<Layer> {
  variants = Location { area: :store, at: "variants" }
  var layers: List<Layer> = [:common]
  if @is_folder(variants) { layers.append(@names(variants).map(name => :variant(name))) }
  layers.filter(layer => @is_folder(in_layer(layer, HomePath {})))
}

pub fn Site.link_target(self, layer: Layer, path: HomePath) -> Text {
  "{@store_path}/{in_layer(layer, path).at}"
}

// If `item` is a link of ours for `path`, returns the layer that it leads to.
pub fn Site.linked_layer(self, item: Item?, path: HomePath) -> Layer? {
  :link(target) = try item?.kind else return none
  @layer_of_target(target, path)
}

fn Site.layer_of_target(self, target: Str, path: HomePath) -> Layer? {
  top = try (try target.strip_prefix("{@store_path}/")).strip_suffix("/{path.relative()}")
  if top == "common" { return :common }
  name = try top.strip_prefix("variants/")
  if home_path.is_plain_name(name) { :variant(name) } else { none }
}

// Where `location` leads, if it's a link of ours for `path`. Otherwise it's `location` itself.
pub fn Site.follow(self, location: Location, path: HomePath) -> Location {
  if location.area is :home and @linked_layer(@item(location), path) is some(layer) {
    return in_layer(layer, path)
  }

  location
}

// Where the bytes are that `path` reads, given that it or a folder above it may be a link of ours.
pub fn Site.locate(self, path: HomePath) -> Location {
  var reached = HomePath {}, location = in_home(reached)
  for name in path.names {
    reached = reached.child(name)
    location = @follow(location.child(name), reached)
  }

  location
}

// Whether `path` is a link of ours whose managed copy is gone.
pub fn Site.is_dead_link(self, path: HomePath) -> Bool {
  layer = @linked_layer(@item(in_home(path)), path) else return false
  @item(in_layer(layer, path)) is none
}

// Whether there's a link of ours, or an interrupted run's spares, below a folder of the home. That
// may be a large cache, so only names and links are read. What can't be read is passed over, since
// a cache that's closed or busy mustn't stop a run.
pub fn Site.has_traces_below(self, folder: HomePath) -> Bool {
  store = @store_in_home()
  if folder == store { return false }

  var is_found = false
  file_trees.walk_in(@home.subfolder(folder.relative()), entry => {
    :found(kind) = entry.event else return :enter
    if entry.name == spare_name.bytes { is_found = true }
    if kind is :folder | :link {
      below = system.decode_file_name(entry.relative_path).split('/').map(name => Text(name))
      path = HomePath { names: folder.names + below }
      if path == store { return :skip }
      if kind is :link {
        target = file_trees.link_target_of(entry) catch _ { return :skip }
        if @layer_of_target(system.decode_file_name(target), path) is not none { is_found = true }
      }
    }

    if is_found { :stop } else { :enter }
  }) catch _ {}

  is_found
}

// The symbolic links at or below `path` in a layer, passing over what's closed or has just gone.
pub fn Site.links_in(self, layer: Layer, path: HomePath) -> List<HomePath> fails io.Error {
  location = in_layer(layer, path)
  match @item(location)?.kind {
    some(:folder) => {
      @names(location).flat_map(name => @links_in(layer, path.child(name))) catch io.Error {
        reason: :denied | :missing,
        ..,
      } {
        []
      }
    }
    some(:link(_)) => [path]
    some(:file | :special) | none => []
  }
}

pub fn Site.same_bytes(self, a: Location, b: Location) -> Bool {
  first = @top(a.area).open(a.at)
  second = @top(b.area).open(b.at)
  size = first.size()
  for at in 0..size by chunk_bytes {
    count = min(chunk_bytes, size - at)
    chunk = first.read_exact(at, count) else return false
    if second.read_exact(at, count) != chunk { return false }
  }

  first.size() == size and second.size() == size
}

// Whether all that can be read at or below `before` would read the same from `after`, if either
// stood at `path`. There may be more in `after`.
pub fn Site.reads_alike(self, before: Location, after: Location, path: HomePath) -> Bool {
  from = @follow(before, path)
  to = @follow(after, path)
  if from == to { return true }
  item = @item(from) else return true
  if item.kind is not :folder { return @same_leaf(item, from, to) }
  @is_folder(to)
    and @names(from).all(name => @reads_alike(from.child(name), to.child(name), path.child(name)))
}

// Whether removing `spare` would lose nothing, because `kept` has its own copy of all that it
// holds. Both stand for `path`.
pub fn Site.is_spare(self, spare: Location, kept: Location, path: HomePath) -> Bool {
  item = @item(spare) else return true
  if @follow(spare, path) != spare { return true }  // A link of ours holds nothing itself.
  other = @follow(kept, path)
  if other == spare { return false }
  if item.kind is not :folder { return @same_leaf(item, spare, other) }
  @names(spare).all(name => @is_spare(spare.child(name), other.child(name), path.child(name)))
}

fn Site.same_leaf(self, item: Item, from: Location, to: Location) -> Bool {
  match item.kind {
    :file => @item(to)?.kind is some(:file) and @same_bytes(from, to)
    :link(_) => @item(to)?.kind == item.kind
    :folder | :special => false
  }
}

// The location as messages show it.
pub fn Site.shown(self, location: Location) -> Text {
  match location.area {
    :home => "~/{location.at}"
    :store => "{@store_path}/{location.at}"
  }
}
