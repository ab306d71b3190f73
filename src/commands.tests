// Plays random histories on two small homes that share a managed folder, and checks each command
// against the spec's own words.
import file_details
import io
import system { FakeDisk, FakeStdout }
import ./helpers { at, home_file, lay_out, on_disk, site_with }
import ./list_file { BadLine }
import ./rules { Tie }

with Fs, Disk, FileInfo, FileControl = FakeDisk.new(), Console = FakeStdout.new()

table Place | path: Str   | is_folder: Bool {
  app       | "app"       | true
  a         | "app/a"     | false
  sub       | "app/sub"   | true
  b         | "app/sub/b" | false
  c         | "app/sub/c" | false
  alone     | "alone"     | false
}

table Flavor | conditions: Str      | count: Int | is_for_desk_only: Bool {
  linux      | "os=linux"           | 1          | false
  desk       | "host=desk"          | 1          | true
  both       | "host=desk os=linux" | 2          | true
}

type Line = adopt(Place) | local(Place) | variant(Place, Flavor)

// On a new machine, the home has nothing but the managed folder.
type Event =
  | toggle(Line)
  | write(Place, Bool)
  | save_anew(Place, Bool)  // as an application does that renames a new file over the old one
  | delete(Place)
  | delete_managed(Place)
  | make_private(Place)
  | release(Place)
  | delete_release_lines
  | make_link
  | rename_machine
  | new_machine
  | switch_machine(Sync)

// How the managed folder gets to the other machine. Git leaves out empty folders.
type Sync = exact | git

type World {
  lines: List<Line> = [:adopt(:app)],
  released: List<(Place, Text)> = [],
  host: Text = "desk",
}

const link_path = "app/sub/link"
const tops: List<Text> = ["app", "alone"]
const layers: List<Text> = ["common", "variants/linux", "variants/desk", "variants/both"]

fn is_in(path: Str, top: Place) -> Bool { path == top.path or path.starts_with("{top.path}/") }

fn World.is_local(self, path: Str) -> Bool {
  @lines.any(line => line is :local(top) and is_in(path, top))
}

fn World.is_released(self, path: Str) -> Bool {
  @released.any(((top, host)) => host == @host and is_in(path, top))
}

fn World.best_flavors(self, place: Place) -> List<Flavor> {
  matching = Flavor.all.filter(flavor => {
    @lines.has(:variant(place, flavor)) and (@host == "desk" or not flavor.is_for_desk_only)
  })

  matching.filter(flavor => matching.all(other => other.count <= flavor.count))
}

// The part of the managed folder that a path has to be read from, if it's adopted.
fn World.layer(self, path: Str) -> Text? {
  if @is_local(path) or @is_released(path) { return none }
  for place in Place.all.reversed() {
    if is_in(path, place) and @best_flavors(place).first() is some(flavor) {
      return "variants/{flavor.name}"
    }
  }

  if @lines.any(line => line is :adopt(top) and is_in(path, top)) { "common" } else { none }
}

fn World.save_list(self) {
  var lines = @lines.map(line => match line {
    :adopt(place) => "adopt {place.path}"
    :local(place) => "local {place.path}"
    :variant(place, flavor) => "variant {place.path} {flavor.name} {flavor.conditions}"
  })

  for (place, host) in @released { lines.push("release {place.path} host={host}") }
  io.save("/home/settings/adopt.list", lines.join("\n"))
}

fn World.machine(self) -> Machine { Machine { host: @host, os: "linux", arch: "x86_64" } }

fn contents(path: Str) -> Text? {
  if io.stat(home_file(path))?.kind is some(:file) { io.read_text(home_file(path)) } else { none }
}

fn real_path(path: Str) -> Text? {
  if io.stat(home_file(path)) is not none { io.real_path(home_file(path)) } else { none }
}

fn is_link(path: Str) -> Bool { io.stat_no_follow(home_file(path))?.kind is some(:link) }

// Whether other users are kept from a file, by its own mode or by that of a folder on the way.
fn is_private(path: Str) -> Bool {
  mode = file_details.metadata(home_file(path), follow: true)?.mode else return false
  (mode & 0o077) == 0 or (path.cut_last('/') is (folder, some(_)) and is_private(folder))
}

// Each file as `path = contents`, where the path is the one in the home that it stands for.
fn versions(things: [Text]) -> List<Text> {
  things.filter(thing => thing.contains(" = ")).map(file => {
    Text(layers.filter_map(layer => file.strip_prefix("settings/{layer}/")).first() else file)
  })
}

type Outcome = done | bad_list | tied | stopped

// Runs a command, and checks the rules that hold for all of them.
fn World.run(self, command: fn() fails BadLine | Tie | Stopped | Unfinished | io.Error) -> Outcome {
  paths = Place.all.map(place => Text(place.path)) + [Text(link_path)]
  read_before = paths.map(path => contents(path))
  private_files = paths
    .filter(path => path != link_path and contents(path) is not none and is_private(path))
    .map(path => (path, real_path(path)))
  disk_before = on_disk()
  changes_before = Fs.changes_tried
  var outcome = Outcome.done
  command() catch e {
    outcome = match e {
      BadLine(_) => :bad_list
      Tie(_) => :tied
      Stopped(_) => :stopped
      Unfinished(unfinished) => panic("{unfinished.message}")
      io.Error(failure) => panic("{failure}")
    }
  }

  disk_after = on_disk()
  if outcome is not :done {
    expect disk_after == disk_before and Fs.changes_tried == changes_before
  }

  // No version of a file is lost, including those that only the other machine reads.
  kept = versions(disk_after)
  expect versions(disk_before).filter(version => not kept.has(version)) == []

  for index, path in paths {
    if read_before[index] is not none { expect contents(path) == read_before[index] }
  }

  // What was private still is, both by its path and wherever it has been moved to.
  for (path, was_at) in private_files {
    expect is_private(path)
    if real_path(path) is some(real) and real != was_at {
      expect is_private(real.trim_prefix("/home/"))
    }
  }

  for thing in disk_after.filter(thing => not disk_before.has(thing)) {
    stored = thing.cut_text(" = ").0.strip_prefix("settings/") else continue
    expect not @is_local(stored.trim_prefix("variants/").cut('/').1 else "")
  }

  outcome
}

fn World.check_apply(self, folders: Site) {
  has_conflict = Place.all.any(place => {
    @layer(place.path) is some(layer)
      and contents(place.path) is some(now)
      and contents("settings/{layer}/{place.path}") is some(managed)
      and now != managed
  })

  has_tie = Place.all.any(place => @best_flavors(place).size > 1)
  has_link = on_disk().any(thing => thing.contains(link_path))

  match @run(() => apply(folders, @machine(), is_dry_run: false)) {
    :bad_list => expect @lines.any(line => {
      line is :adopt(place) | :variant(place, _) and @is_local(place.path)
    })
    :tied => expect has_tie
    :stopped => expect has_conflict or has_link
    :done => {
      expect not has_tie and not has_conflict
      for place in Place.all {
        @check_place(place, has_link)
        @check_tidied(place)
      }

      settled = on_disk()
      apply(folders, @machine(), is_dry_run: false)
      expect on_disk() == settled
    }
  }
}

fn World.check_tidied(self, place: Place) {
  path = place.path

  // A dead link is missed only if neither the list nor the managed folder leads to it.
  is_listed = @layer(path) is not none or @is_local(path) or @is_released(path)
  is_findable = is_listed
    or path.cut_last('/') is (_, none)
    or layers.any(layer => real_path("settings/{layer}/{path.cut_last('/').0}") is not none)
  if is_findable and is_link(path) { expect real_path(path) is not none }

  // A local file that's listed by itself has no managed copy, unless that's another version.
  if @lines.has(:local(place))
      and not @lines.any(line => line is :local(top) and top != place and is_in(path, top)) {
    if contents(path) is some(mine) {
      expect not layers.any(layer => contents("settings/{layer}/{path}") == mine)
    }
  }
}

fn World.check_place(self, place: Place, has_link: Bool) {
  inside = Place.all.filter(other => is_in(other.path, place))
  needs_room = inside.any(other => @is_local(other.path) or @is_released(other.path))
  if needs_room {
    expect not is_link(place.path)
    if real_path(place.path) is some(real) { expect real == "/home/{place.path}" }
    return
  }

  // A file is read from its layer, and so is a folder that nothing keeps from being linked whole.
  layer = @layer(place.path) else return
  is_uniform = inside.all(other => @layer(other.path) == layer)
  managed = "settings/{layer}/{place.path}"
  exists = real_path(place.path) is not none or real_path(managed) is not none
  if exists and is_uniform and not (place.is_folder and has_link) {
    expect real_path(place.path) == "/home/{managed}"
  }
}

fn is_behind_dead_link(place: Place) -> Bool {
  Place.all.any(above => {
    above != place
      and is_in(place.path, above)
      and is_link(above.path)
      and real_path(above.path) is none
  })
}

fn World.other_host(self) -> Text {
  if @host == "desk" { "laptop" } else { "desk" }
}

// The home of the machine that she isn't at waits in /away, and the managed folder stays in place.
fn swap_homes() {
  io.make_folders("/away")
  for top in tops {
    here = home_file(top)
    away: Path = "/away/{top}"
    match (io.stat_no_follow(here), io.stat_no_follow(away)) {
      (some(_), some(_)) => expect io.swap(here, away)
      (some(_), none) => io.rename(here, away)
      (none, some(_)) => io.rename(away, here)
      (none, none) => {}
    }
  }
}

fn remove_empty_folders(path: Str) {
  if io.stat_no_follow(home_file(path))?.kind is not some(:folder) { return }
  for name in io.list_names(home_file(path)) { remove_empty_folders("{path}/{name}") }
  _ = io.remove_folder_if_empty(home_file(path))
}

fn World.play(edit self, event: Event, folders: Site) {
  match event {
    :toggle(line) => {
      if @lines.has(line) { @lines.retain(other => other != line) } else { @lines.push(line) }
    }
    :write(place, text) => if not place.is_folder and real_path(place.path) is some(real) {
      io.save(system.any_path(real), "{text}")
    }
    :save_anew(place, text) => if not place.is_folder and not is_behind_dead_link(place) {
      io.remove(home_file(place.path))
      lay_out(["{place.path} = {text}"])
    }
    :delete(place) => io.remove_tree(home_file(place.path))
    :delete_managed(place) => for layer in layers {
      io.remove_tree(home_file("settings/{layer}/{place.path}"))
    }
    :make_private(place) => if real_path(place.path) is some(real) {
      file_details.chmod(system.any_path(real), if place.is_folder { 0o700 } else { 0o600 })
    }
    :delete_release_lines => @released.clear()
    :make_link => if real_path("app/sub") is not none and not is_link(link_path) {
      file_details.make_symlink(system.any_path("../a"), home_file(link_path))
    }
    :rename_machine => @host = @other_host()
    :new_machine => for top in tops { io.remove_tree(home_file(top)) }
    :switch_machine(sync) => {
      @host = @other_host()
      swap_homes()
      if sync is :git {
        for layer in layers { remove_empty_folders("settings/{layer}") }
      }
    }
    :release(place) => {
      if @run(() => release(folders, @machine(), [at(place.path)], is_dry_run: false)) is :done {
        @released.push((place, @host))
        expect real_path(place.path) == "/home/{place.path}"
      }
    }
  }

  @save_list()
}

// Each round of events is followed by an `apply`.
fn play_rounds(rounds: [List<Event>]) {
  folders = site_with(["app/a = a", "app/sub/b = b", "app/sub/c = c", "alone = d"])
  var world = World {}
  world.save_list()
  for round in rounds {
    for event in round { world.play(event, folders) }
    world.check_apply(folders)
  }
}

fn play_all(events: [Event]) { play_rounds(events.map(event => List.filled(1, event))) }

test "any history keeps the rules" (events: List<Event>) { play_all(events) }

// Both machines have a link for each file, which is where a change on one can strand the other.
const split_on_both: List<Event> = [:toggle(:local(:c)), :switch_machine(:exact)]

test "any history keeps the rules once two machines share a split folder" (events: List<Event>) {
  play_all(split_on_both + events)
}

test "any history keeps the rules when several things happen between runs" (
  rounds: List<List<Event>>,
) {
  play_rounds(rounds)
}

test "any path can be released before an edit to the list has been applied" {
  start = each(List<Event>(), [Event.toggle(:local(:c))], [Event.release(:b)])
  place = each(Place.all)
  line = each(Line.adopt(place), Line.local(place), Line.variant(place, :desk))
  play_rounds([start, [:toggle(line), :release(each(Place.all))]])
}

test "a split folder can move to another layer as it's joined" {
  line = each(Line.local(:c), Line.variant(:b, :desk))
  play_rounds([[:toggle(line)], [:toggle(line), :toggle(:variant(each(Place.app, :sub), :linux))]])
}

test "a machine catches up with any one change that was made on the other" {
  place = each(Place.all)
  change = each(
    Event.toggle(:adopt(place)),
    Event.toggle(:local(place)),
    Event.toggle(:variant(place, :linux)),
    Event.toggle(:variant(place, :desk)),
    Event.write(place, true),
    Event.save_anew(place, true),
    Event.delete(place),
    Event.delete_managed(place),
    Event.make_private(place),
    Event.release(place),
  )
  start = each(split_on_both, [Event.make_link, :switch_machine(:exact), :switch_machine(:exact)])
  play_all(start + [change, :switch_machine(each(Sync.all))])
}

test "what's private stays so through any two changes to one path's lines" {
  place = each(Place.all)
  lines = [Line.local(place), :variant(place, :linux), :variant(place, :desk)]
  line = each(lines)
  play_all([
    :toggle(line),
    :make_private(each(Place.app, :sub)),
    :toggle(line),
    :toggle(each(lines)),
  ])
}

test "a local file isn't taken from under a link that's in the managed folder" {
  play_all([
    :toggle(:variant(:sub, :linux)),
    :toggle(:variant(:a, :linux)),
    :make_link,
    :toggle(:variant(:a, :linux)),
    :toggle(:local(:a)),
  ])
}

// Every way to spell a path with up to `depth` more names, following links as the disk does.
fn spellings(folder: HomePath, depth: Int) -> List<HomePath> {
  here = home_file(folder.relative())
  if depth == 0 or io.stat(here)?.kind is not some(:folder) { return [] }
  names = io.list_names(here).filter(name => name != "settings")
  names.flat_map(name => [folder.child(name)] + spellings(folder.child(name), depth - 1))
}

// Runs `apply`, and returns false if the plan stopped, which has to leave the disk as it was.
fn applies(list: Str, folders: Site) -> Bool {
  io.save("/home/settings/adopt.list", list)
  before = on_disk()
  apply(folders, World {}.machine(), is_dry_run: false) catch Stopped(_) {
    expect on_disk() == before
    return false
  }

  true
}

test "no path that a local line names leads into the managed folder, whatever links are on the way" {
  link = each("app/link", "other/link")
  target = each("../app/a", "/home/app/sub", "../hop", "../hop/b", "../other/c", "gone", ".")
  pattern =
    each(Text(link), "{link}/b", "*/link", "o*/link", "*/*/b", "*/l*/?", "other/**/b", "**/link")
  if (pattern, link) == ("**/link", "other/link") { return }  // The whole home isn't searched.

  extra = each("", "local other", "release other", "local app/sub")
  folders = site_with(["app/a = 1", "app/sub/b = 2", "other/c = 3", "hop -> app/sub"])
  lay_out(["{link} -> {target}"])

  // A mark also stands for files that aren't there yet, so all that it could name are made.
  for path in ["app/b", "app/link", "app/sub/link"] {
    if not is_link(path) { lay_out(["{path} = 4"]) }
  }

  list = "local {pattern}\nadopt app\n{extra}"
  marks = list_file.parse(list).local
  named = spellings(HomePath {}, 4).filter(path => {
    marks[0].covers(path) and not marks[0].covers(path.split_last().0)
  })

  leads_to_a_setting = named.any(path => {
    real_path(path.relative())?.strip_prefix("/home/app/") is some(below)
      and not marks.any(mark => mark.covers(at("app/{below}")))
  })

  if applies(list, folders) {
    for path in named {
      expect not (real_path(path.relative()) else "").starts_with("/home/settings/common/app/")
    }
  } else {
    expect leads_to_a_setting or pattern == "{link}/b"  // A line can't spell a way through a link.
  }
}

test "her own link reads the same after any change, however its target is spelled" {
  lists = [
    "adopt app",
    "adopt app\nlocal app/a",
    "adopt app\nlocal app/sub/c",
    "adopt app\nlocal app/c",
    "adopt app\nvariant app/sub linux os=linux",
    "release app",
  ]
  (first, second) = (each(lists), each(lists))
  (link, up) = each(("app/link", "."), ("app/sub/link", ".."))
  start = each(Text(up), "/home/app", "/home/settings/common/app", "{up}/../settings/common/app")
  rest = each("a", "sub/../a", "../hop/../a", "../alone", ".")
  file = if rest == "." { "{link}/a" } else { Text(link) }
  folders = site_with(["app/a = 1", "app/sub/b = 2", "alone = 3", "hop -> app/sub"])
  expect applies(first, folders)
  lay_out(["{link} -> {start}/{rest}"])
  before = contents(file) else return

  is_plain = rest == "a" and not start.contains("settings")
  expect applies(second, folders) or not is_plain or link == "app/sub/link"
  expect contents(file) == before
}

test "what the disk takes for a local or released path stays home, however the list spells it" {
  Disk.ignores_case = each(true, false)
  folder_names = ["café", "Café", "cafe\u{301}"]
  (adopted, folder, file) = (each(folder_names), each(folder_names), each("token", "Token"))
  adoption = each("adopt {adopted}", "adopt {adopted}/sub", "variant {adopted} linux os=linux")
  kept = "{each("local", "release")} {folder}/sub/{file}"
  folders =
    site_with(["café/sub/token = 1", each("settings/", "settings/common/café/sub/TOKEN = 1")])
  if applies("{adoption}\n{kept}", folders) {
    expect not (real_path("{folder}/sub/{file}") else "").starts_with("/home/settings/")
  } else {
    is_spelled_alike = (adopted, folder, file) == ("café", "café", "token")
    expect Disk.ignores_case and (not is_spelled_alike or io.exists("/home/settings/common"))
  }
}

// Whether another user, who's only in `group`, can read a file by its real path.
fn group_can_read(path: Str, group: Int) -> Bool {
  names = io.real_path(home_file(path)).trim_prefix("/home/").split('/').map(name => Text(name))
  for depth in 1..=names.size {
    found = file_details.metadata(home_file(names[..depth].join("/")), follow: true)
      else panic("a real path exists")
    rights = if found.group == group { found.mode >> 3 } else { found.mode }
    if (rights & (if depth == names.size { 4 } else { 1 })) == 0 { return false }
  }

  true
}

test "no change lets a group read a file that it couldn't" {
  guarded = each("app", "app/sub", "app/sub/b")
  managed = each("settings/", "settings/common/app/sub/", "settings/common/app/sub/b = 1")
  folders = site_with(["app/sub/b = 1", managed])
  file_details.chown(home_file(guarded), none, 50)
  (mode, outsiders) = each((0o750, 0), (0o705, 50))
  file_details.chmod(home_file(guarded), mode)
  first = each("adopt app", "adopt app/sub/b")
  second = each("release app", "adopt app\nlocal app/sub/c", "variant app/sub linux os=linux")
  for list in ["", first, second] {
    expect applies(list, folders)
    expect not group_can_read("app/sub/b", outsiders)
  }
}
