// Plays random histories on a small home, and checks each command against the spec's own words.
import file_details
import io
import system { FakeDisk, FakeStdout }
import ./helpers { at, home_file, on_disk, site_with }
import ./list_file { BadLine }
import ./rules { Tie }

with Fs, Disk, FileInfo, FileControl = FakeDisk.new(), Console = FakeStdout.new()

table Place | path: Str   | is_folder: Bool {
  app       | "app"       | true
  a         | "app/a"     | false
  sub       | "app/sub"   | true
  b         | "app/sub/b" | false
  c         | "app/sub/c" | false
  alone     | "alone"     | false
}

table Flavor | conditions: Str      | count: Int | is_for_desk_only: Bool {
  linux      | "os=linux"           | 1          | false
  desk       | "host=desk"          | 1          | true
  both       | "host=desk os=linux" | 2          | true
}

type Line = adopt(Place) | local(Place) | variant(Place, Flavor)

// Each is followed by an `apply`. On a new machine, the home has nothing but the managed folder.
type Event =
  | toggle(Line)
  | write(Place, Bool)
  | delete(Place)
  | release(Place)
  | make_link
  | rename_machine
  | new_machine

type World {
  lines: List<Line> = [:adopt(:app)],
  released: List<(Place, Text)> = [],
  host: Text = "desk",
}

const link_path = "app/sub/link"

fn is_in(path: Str, top: Place) -> Bool { path == top.path or path.starts_with("{top.path}/") }

fn World.is_local(self, path: Str) -> Bool {
  @lines.any(line => line is :local(top) and is_in(path, top))
}

fn World.is_released(self, path: Str) -> Bool {
  @released.any(((top, host)) => host == @host and is_in(path, top))
}

fn World.best_flavors(self, place: Place) -> List<Flavor> {
  matching = Flavor.all.filter(flavor => {
    @lines.has(:variant(place, flavor)) and (@host == "desk" or not flavor.is_for_desk_only)
  })

  matching.filter(flavor => matching.all(other => other.count <= flavor.count))
}

// The part of the managed folder that a path has to be read from, if it's adopted.
fn World.layer(self, path: Str) -> Text? {
  if @is_local(path) or @is_released(path) { return none }
  for place in Place.all.reversed() {
    if is_in(path, place) and @best_flavors(place).first() is some(flavor) {
      return "variants/{flavor.name}"
    }
  }

  if @lines.any(line => line is :adopt(top) and is_in(path, top)) { "common" } else { none }
}

fn World.save_list(self) {
  var lines = @lines.map(line => match line {
    :adopt(place) => "adopt {place.path}"
    :local(place) => "local {place.path}"
    :variant(place, flavor) => "variant {place.path} {flavor.name} {flavor.conditions}"
  })

  for (place, host) in @released { lines.push("release {place.path} host={host}") }
  io.save("/home/settings/adopt.list", lines.join("\n"))
}

fn World.machine(self) -> Machine { Machine { host: @host, os: "linux", arch: "x86_64" } }

fn contents(path: Str) -> Text? {
  if io.stat(home_file(path))?.kind is some(:file) { io.read_text(home_file(path)) } else { none }
}

fn real_path(path: Str) -> Text? {
  if io.stat(home_file(path)) is not none { io.real_path(home_file(path)) } else { none }
}

fn is_link(path: Str) -> Bool { io.stat_no_follow(home_file(path))?.kind is some(:link) }

type Outcome = done | bad_list | tied | stopped

// Runs a command, and checks the rules that hold for all of them.
fn World.run(self, command: fn() fails BadLine | Tie | Stopped | Unfinished | io.Error) -> Outcome {
  paths = Place.all.map(place => Text(place.path)) + [Text(link_path)]
  read_before = paths.map(path => contents(path))
  disk_before = on_disk()
  var outcome = Outcome.done
  command() catch e {
    outcome = match e {
      BadLine(_) => :bad_list
      Tie(_) => :tied
      Stopped(_) => :stopped
      Unfinished(unfinished) => panic("{unfinished.message}")
      io.Error(failure) => panic("{failure}")
    }
  }

  if outcome is not :done { expect on_disk() == disk_before }

  for index, path in paths {
    if read_before[index] is not none { expect contents(path) == read_before[index] }
  }

  for thing in on_disk().filter(thing => not disk_before.has(thing)) {
    stored = thing.cut_text(" = ").0.strip_prefix("settings/") else continue
    expect not @is_local(stored.trim_prefix("variants/").cut('/').1 else "")
  }

  outcome
}

fn World.check_apply(self, folders: Site) {
  has_conflict = Place.all.any(place => {
    @layer(place.path) is some(layer)
      and contents(place.path) is some(now)
      and contents("settings/{layer}/{place.path}") is some(managed)
      and now != managed
  })

  has_tie = Place.all.any(place => @best_flavors(place).size > 1)
  has_link = on_disk().any(thing => thing.contains(link_path))

  match @run(() => apply(folders, @machine(), is_dry_run: false)) {
    :bad_list => expect @lines.any(line => {
      line is :adopt(place) | :variant(place, _) and @is_local(place.path)
    })
    :tied => expect has_tie
    :stopped => expect has_conflict or has_link
    :done => {
      expect not has_tie and not has_conflict
      for place in Place.all { @check_place(place, has_link) }

      settled = on_disk()
      apply(folders, @machine(), is_dry_run: false)
      expect on_disk() == settled
    }
  }
}

fn World.check_place(self, place: Place, has_link: Bool) {
  inside = Place.all.filter(other => is_in(other.path, place))
  needs_room = inside.any(other => @is_local(other.path) or @is_released(other.path))
  if needs_room {
    expect not is_link(place.path)
    if real_path(place.path) is some(real) { expect real == "/home/{place.path}" }
    return
  }

  // A file is read from its layer, and so is a folder that nothing keeps from being linked whole.
  layer = @layer(place.path) else return
  is_uniform = inside.all(other => @layer(other.path) == layer)
  managed = "settings/{layer}/{place.path}"
  exists = real_path(place.path) is not none or real_path(managed) is not none
  if exists and is_uniform and not (place.is_folder and has_link) {
    expect real_path(place.path) == "/home/{managed}"
  }
}

fn World.play(edit self, event: Event, folders: Site) {
  match event {
    :toggle(line) => {
      if @lines.has(line) { @lines.retain(other => other != line) } else { @lines.push(line) }
    }
    :write(place, text) => if not place.is_folder and real_path(place.path) is some(real) {
      io.save(system.any_path(real), "{text}")
    }
    :delete(place) => io.remove_tree(home_file(place.path))
    :make_link => if real_path("app/sub") is not none and not is_link(link_path) {
      file_details.make_symlink(system.any_path("../a"), home_file(link_path))
    }
    :rename_machine => @host = if @host == "desk" { "laptop" } else { "desk" }
    :new_machine => for top in ["app", "alone"] { io.remove_tree(home_file(top)) }
    :release(place) => {
      if @run(() => release(folders, @machine(), [at(place.path)], is_dry_run: false)) is :done {
        @released.push((place, @host))
        expect real_path(place.path) == "/home/{place.path}"
      }
    }
  }

  @save_list()
  @check_apply(folders)
}

fn play_all(events: [Event]) {
  folders = site_with(["app/a = a", "app/sub/b = b", "app/sub/c = c", "alone = d"])
  var world = World {}
  world.save_list()
  for event in events { world.play(event, folders) }
}

test "any history keeps the rules" (events: List<Event>) { play_all(events) }

test "a local file isn't taken from under a link that's in the managed folder" {
  play_all([
    :toggle(:variant(:sub, :linux)),
    :toggle(:variant(:a, :linux)),
    :make_link,
    :toggle(:variant(:a, :linux)),
    :toggle(:local(:a)),
  ])
}
