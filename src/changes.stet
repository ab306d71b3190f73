// Carries out the steps of a plan.
//
// Whatever is new is built in a draft folder and synced, and then takes its place in one rename or
// swap. So every path reads the same bytes at every moment, wherever a crash comes. What a swap
// displaces is left in a spare folder, and is removed only if its bytes are kept elsewhere.
import file_details
import io
import system
import unix { FileControl }
import ./home_path { HomePath, draft_name, spare_name }
import ./list_file
import ./plan { Part, Parts, Step }
import ./rules { Cleared, Layer }
import ./site { Location, Mode, Site, in_home, in_layer }

// Why a step gave up, apart from a failing disk. Nothing has been lost.
pub type Refusal =
  | in_use(Location)
  | changed(Location)
  | cannot_swap(Location)
  | not_spare(Location)
  | saved_meanwhile(HomePath)

type Editor { site: read Site }

pub fn carry_out(folders: Site, step: Step) { Editor { site: folders }.carry_out(step) }

// Adds the lines to the list as it is now, since she may have edited it since it was read.
pub fn save_list(folders: Site, new_lines: Str) {
  io.update(folders.list, had => {
    list = had else fail io.error(folders.list, :missing)
    text = list.utf8() else fail io.error(folders.list, :not_utf8)
    list_file.with_lines(text, new_lines).into_bytes()
  })
}

fn Editor.carry_out(self, step: Step) {
  // Only these three can remove or displace a file, and each has a claim on when it does.
  claim never uses io.Folder.remove_tree except [Editor.discard, Editor.remove_drafts]
  claim never uses io.Folder.swap except [Editor.replace]

  // Nothing else that's used can remove or overwrite one.
  claim never uses files except [
    files.read,
    io.Folder.remove_tree,
    io.Folder.swap,
    io.Folder.rename_new,
    io.Folder.remove_folder_if_empty,
    io.Folder.make_folders,
    io.Folder.sync,
    io.Folder.sync_tree,
    io.Folder.is_open_for_writing,
    io.Folder.subfolder,
    io.Folder.with_parent,
    io.Folder.create_new,
    io.File.add,
    file_details.copy_permissions,
    file_details.set_metadata,
    FileControl.any_link_in,
  ]

  @attempt(step) catch failure {
    // A draft may be what has filled the disk. If it can't be removed now, the next run sweeps it.
    if drafted_in(step) is some(folder) {
      @remove_drafts(folder, durable: false) catch _ {}
    }

    fail failure
  }
}

fn drafted_in(step: Step) -> Location? {
  match step {
    :store(_, _) => Location { area: :store, at: "" }
    :create(parts) | :replace(parts) => in_home(parts[0].path().split_last().0)
    :sweep(_) | :close_above(_) | :set_mode(_, _) | :evict(_, _) | :unlink(_) => none
  }
}

fn Editor.attempt(self, step: Step) {
  match step {
    :sweep(:drafts(folder)) => @remove_drafts(folder, durable: true)
    :sweep(:spares(folder)) => @discard_spares(folder)
    :store(cleared, _) => @store_copy(cleared)
    :close_above(cleared) => @make_layer_folders(cleared)
    :set_mode(cleared, mode) => @set_mode(in_layer(cleared.layer, cleared.path), mode)
    :create(parts) => @create(parts)
    :replace(parts) => @replace(parts)
    :evict(path, layer) => @discard(in_layer(layer, path), path)
    :unlink(path) => @unlink(path)
  }
}

fn Editor.store_copy(self, cleared: Cleared) {
  // A copy goes where its permission says, and only once it has been synced.
  claim before io.Folder.rename_new(_, _, to, _, _) {
    to == in_layer(cleared.layer, cleared.path).at and io.Folder.sync_tree returned _
  }

  name = cleared.path.split_last().1
  source = @site.locate(cleared.path)
  @check_kind(source, cleared)

  @make_layer_folders(cleared)
  drafts = @new_draft_folder(Location { area: :store, at: "" })
  @copy_tree(source, drafts.child(name), cleared.path)
  @check_kind(drafts.child(name), cleared)
  @site.store.sync_tree(drafts.at)
  @site.store.rename_new(drafts.child(name).at, in_layer(cleared.layer, cleared.path).at)
  @remove_empty(drafts)
}

// A permission for a file says nothing of what a folder at its path could hold.
fn Editor.check_kind(self, location: Location, cleared: Cleared) {
  expected: site.Kind = if cleared.is_folder { :folder } else { :file }
  if @site.item(location)?.kind != expected { fail Refusal.changed(in_home(cleared.path)) }
}

// A file may be private only because a folder above it is, so the layer's folders above it are made
// as closed as those that the home has.
fn Editor.make_layer_folders(self, cleared: Cleared) {
  for depth in 0..cleared.path.names.size {
    folder = HomePath { names: copy cleared.path.names[..depth] }
    original = @site.locate(folder)
    item = @site.item(original) else return
    location = in_layer(cleared.layer, folder)
    if not @site.is_folder(location) {
      @site.store.make_folders(location.at, mode: item.mode | 0o700)
    }

    if @site.new_mode(original, location) is some(mode) { @set_mode(location, mode) }
  }
}

fn Editor.create(self, parts: Parts) {
  path = parts[0].path()
  drafts = @build(parts)
  @site.home.rename_new(drafts.child(path.split_last().1).at, path.relative())
  @remove_empty(drafts)
}

fn Editor.replace(self, parts: Parts) {
  // Nothing takes a path's place unless it was found to read the same.
  claim before io.Folder.swap(_, _, replaced, _) {
    replaced == parts[0].path().relative()
      and last Editor.build(_, parts) returned built
      and last Editor.can_replace(
        _,
        parts[0].path(),
        built.child(parts[0].path().split_last().1),
      ) returned true
  }

  path = parts[0].path()
  (parent, name) = path.split_last()
  drafts = @build(parts)
  @check_left_closed(in_home(path), drafts.child(name), path)
  if not @can_replace(path, drafts.child(name)) { fail Refusal.changed(in_home(path)) }

  // A draft is thrown away unseen, so it changes its name before it can hold anything of hers.
  spares = in_home(parent).child(spare_name)
  @site.home.rename_new(drafts.at, spares.at)
  is_swapped = @site.home.swap(spares.child(name).at, path.relative())

  // What was saved through a link at the last moment is in the managed copy that it led to.
  is_behind = is_swapped and not @site.reads_alike(spares.child(name), in_home(path), path)
  @discard_spares(parent)
  if not is_swapped { fail Refusal.cannot_swap(in_home(path)) }
  if is_behind { fail Refusal.saved_meanwhile(path) }
}

fn Editor.can_replace(self, path: HomePath, draft: Location) -> Bool {
  claim if succeeds and result {
    Site.reads_alike(_, in_home(path), draft, path) returned true
  }

  @site.reads_alike(in_home(path), draft, path)
}

// A file could be saved over the link at any moment, so it's set aside and looked at again before
// it's removed.
fn Editor.unlink(self, path: HomePath) {
  claim before io.Folder.rename_new(_, moved, _, _, _) {
    moved == path.relative() and last Site.is_dead_link(_, path) returned true
  }

  if not @site.is_dead_link(path) { fail Refusal.changed(in_home(path)) }

  (parent, name) = path.split_last()
  spares = in_home(parent).child(spare_name)
  @site.home.make_folders(spares.at, mode: 0o700)
  @site.home.rename_new(path.relative(), spares.child(name).at)
  @discard_spares(parent)
}

// Makes the parts in a draft folder beside the first of them, and returns that folder.
fn Editor.build(self, parts: Parts) -> Location {
  parent = parts[0].path().split_last().0
  drafts = @new_draft_folder(in_home(parent))
  for part in parts {
    @make_part(part, drafts.child(part.path().names[parent.names.size..].join("/")))
  }

  @site.home.sync_tree(drafts.at)
  drafts
}

fn Editor.make_part(self, part: Part, at: Location) {
  // A link leads where its permission says, and isn't made until what's there has been synced.
  claim before Editor.make_link(_, target, _) {
    if part is :link(cleared) {
      target == @site.link_target(cleared.layer, cleared.path)
        and Editor.make_durable(_, in_layer(cleared.layer, cleared.path)) returned _
    }
  }

  match part {
    :link(cleared) => {
      @check_kind(in_layer(cleared.layer, cleared.path), cleared)
      @make_durable(in_layer(cleared.layer, cleared.path))
      @make_link(@site.link_target(cleared.layer, cleared.path), at)
    }
    :folder(path, mode) => {
      original = @site.locate(path)
      if @site.is_folder(original) { @copy_folder(original, at) } else { @make_folder(at, mode) }
    }
    :file(path, from) => @copy_file(in_layer(from, path), at)
    :symlink(_, target) => @make_link(target, at)
  }
}

fn Editor.discard_spares(self, folder: HomePath) {
  spares = in_home(folder).child(spare_name)
  for name in @site.names(spares) { @discard(spares.child(name), folder.child(name)) }
  @remove_empty(spares)
}

// Removes a copy of what `path` reads.
fn Editor.discard(self, spare: Location, path: HomePath) {
  // Nothing is removed unless its bytes were found somewhere else.
  claim before io.Folder.remove_tree(top, removed, _) {
    top.name == @site.top(spare.area).name
      and removed == spare.at
      and last Editor.can_discard(_, spare, path) returned true
  }

  claim before io.Folder.remove_tree(_, _, _) { Editor.make_durable(_, in_home(path)) returned _ }

  @make_durable(in_home(path))
  @check_left_closed(spare, in_home(path), path)
  if not @can_discard(spare, path) { fail Refusal.not_spare(spare) }
  @unlock_folders(spare)
  @site.top(spare.area).remove_tree(spare.at)
}

fn Editor.can_discard(self, spare: Location, path: HomePath) -> Bool {
  claim if succeeds and result { Site.is_spare(_, spare, in_home(path), path) returned true }

  @site.is_spare(spare, in_home(path), path)
}

fn Editor.new_draft_folder(self, parent: Location) -> Location {
  @remove_drafts(parent, durable: false)
  drafts = parent.child(draft_name)
  @make_folder(drafts, 0o700)
  drafts
}

fn Editor.remove_drafts(self, parent: Location, durable: Bool) {
  claim before io.Folder.remove_tree(_, removed, _) { removed == parent.child(draft_name).at }

  @site.top(parent.area).remove_tree(parent.child(draft_name).at, durable)
}

fn Editor.remove_empty(self, folder: Location) {
  if not @site.top(folder.area).remove_folder_if_empty(folder.at) { fail Refusal.changed(folder) }
}

fn Editor.copy_tree(self, source: Location, to: Location, path: HomePath) {
  from = @site.follow(source, path)

  // A link of ours whose managed copy is gone has nothing to copy.
  item = @site.item(from) else return
  match item.kind {
    :file => @copy_file(from, to)
    :folder => {
      @copy_folder(from, to)
      for name in @site.names(from) {
        @copy_tree(from.child(name), to.child(name), path.child(name))
      }
    }
    :link(_) | :special => fail Refusal.changed(from)
  }
}

fn Editor.copy_file(self, from: Location, to: Location) {
  @check_closed(from)
  original = @site.top(from.area).open(from.at)
  duplicate = @site.top(to.area).create_new(to.at, replacing: none, mode: 0o600)
  original.fail_if_changed(() => original.read_with(chunk => duplicate.add(chunk)))
  if not file_details.copy_permissions(original, duplicate) { fail duplicate.error(:denied) }
  file_details.set_metadata(duplicate, modified: original.stat().modified)
}

// Makes an empty folder that's open to the same people as `from`. If its group or its ACL can't be
// kept, as an ACL never can on macOS, it's open only to her.
fn Editor.copy_folder(self, from: Location, to: Location) {
  @site.top(to.area).make_folders(to.at, mode: 0o700, durable: false)
  original = @site.top(from.area).subfolder(from.at)
  duplicate = @site.top(to.area).subfolder(to.at)
  is_kept = file_details.copy_permissions(original, duplicate) catch _ { false }
  mode = if is_kept { file_details.metadata_of(original).mode & 0o3777 } else { 0 }
  file_details.set_metadata(duplicate, mode: mode | 0o700)
}

// A program that has a file open would go on writing to it once `after` had taken the place of
// `before`. Both stand for `path`.
fn Editor.check_left_closed(self, before: Location, after: Location, path: HomePath) {
  (from, to) = (@site.follow(before, path), @site.follow(after, path))
  if from == to { return }
  if not @site.is_folder(from) { return @check_closed(from) }
  for name in @site.names(from) {
    @check_left_closed(from.child(name), to.child(name), path.child(name))
  }
}

fn Editor.check_closed(self, file: Location) {
  if @site.top(file.area).is_open_for_writing(file.at) == true { fail Refusal.in_use(file) }
}

// A run that was killed, or another program, may have left this or its name unsynced.
fn Editor.make_durable(self, location: Location) {
  top = @site.top(location.area)
  match @site.item(location)?.kind {
    some(:folder) => top.sync_tree(location.at)
    some(:file) => top.sync(location.at)
    some(:link(_) | :special) | none => {}
  }

  var above = location.at
  while above.cut_last('/') is (folder, some(_)) {
    top.sync(folder)
    above = Text(folder)
  }

  top.sync()
}

// The owner can always write in a folder that's made here, or nothing could be put in it.
fn Editor.make_folder(self, location: Location, mode: Mode) {
  @site.top(location.area).make_folders(location.at, mode: 0o700, durable: false)
  @set_mode(location, mode | 0o700)
}

// Nothing can be removed from a folder that's read-only.
fn Editor.unlock_folders(self, location: Location) {
  if @site.item(location) is some(item) and item.kind is :folder {
    if (item.mode & 0o700) != 0o700 { @set_mode(location, item.mode | 0o700) }
    for name in @site.names(location) { @unlock_folders(location.child(name)) }
  }
}

fn Editor.set_mode(self, location: Location, mode: Mode) {
  file_details.set_metadata(@site.top(location.area), location.at, mode: mode)
}

fn Editor.make_link(self, target: Str, at: Location) {
  @site.top(at.area).with_parent(at.at, (parent, name) => {
    bytes = system.raw_name_bytes(target)
    made = FileControl.any_link_in(bytes, parent.handle, system.raw_name_bytes(name))
    if made is :failed(reason) { fail reason }
  })
}
