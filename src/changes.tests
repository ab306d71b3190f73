// Carries out steps on a disk that has changed since they were planned, or that loses power.
import system { FakeDisk }
import ./helpers { at, home_file, lay_out, on_disk, rules_of, site_with }
import ./survey

with Fs, Disk, FileInfo, FileControl = FakeDisk.new()

fn steps_for(list: Str, folders: Site) -> List<Step> {
  rules = rules_of(list)
  plan.make(survey.take_survey(folders, rules, [HomePath {}]), rules).steps
}

// Carries out all that the list asks for but the last step, and returns that one.
fn last_step(list: Str, folders: Site) -> Step {
  var steps = steps_for(list, folders)
  last = steps.pop() else panic("there's something to do")
  for step in steps { carry_out(folders, step) }
  last
}

fn expect_refusal(folders: Site, step: Step, refusal: Refusal) {
  before = on_disk()
  var found: Refusal? = none
  carry_out(folders, step) catch Refusal(reason) { found = reason }
  expect found == refusal
  expect on_disk() == before
}

test "a folder isn't replaced by a copy that has fallen behind it" {
  folders = site_with(["app/a = 1", "app/sub/b = 2"])
  replace = last_step("adopt app", folders)
  lay_out([
    each(
      "app/a = 9",
      "app/sub/b = 22",
      "app/sub/new = 3",
      "app/empty/",
      "app/link -> a",
      "settings/common/app/a = 9",
    ),
  ])
  expect_refusal(folders, replace, :changed(in_home(at("app"))))
}

test "a link isn't split into parts that have fallen behind it" {
  folders = site_with([
    "app -> /home/settings/common/app",
    "settings/common/app/a = 1",
    "settings/common/app/link -> a",
  ])
  split = last_step("adopt app\nlocal app/cache", folders)
  match each(0..3) {
    0 => lay_out(["app/new = 2"])
    1 => file_details.make_pipe(home_file("app/pipe"), 0o600)
    else => {
      io.remove(home_file("app/link"))
      lay_out(["app/link -> b"])
    }
  }

  expect carry_out(folders, split) fails :changed(_)
  expect folders.locate(at("app")) == in_layer(:common, at("app"))
}

test "a draft is closed to other users" {
  folders = site_with(["a = 1"])
  :replace(parts) = last_step("adopt a", folders) else panic("the link comes last")
  expect folders.item(Editor { site: folders }.build(parts))?.mode == 0o700
}

test "a folder isn't stored without a link that has appeared in it" {
  folders = site_with(["app/a = 1"])
  store = steps_for("adopt app", folders)[0]
  lay_out(["app/link -> a"])
  expect carry_out(folders, store) fails :changed(_)
  expect not io.exists("/home/settings/common/app")
}

test "nothing is stored for a setting that has gone" {
  folders = site_with(["app/a = 1", "other = 2"])
  store = steps_for("adopt app/a", folders)[0]
  io.remove_tree(home_file(each("app", "app/a")))
  expect_refusal(folders, store, :changed(in_home(at("app/a"))))
}

test "a managed copy that arrives from another machine isn't overwritten" {
  folders = site_with(["a = mine"])
  store = steps_for("adopt a", folders)[0]
  lay_out(["settings/common/a = theirs"])
  expect carry_out(folders, store) fails io.Error { reason: :exists, .. }
  expect on_disk() == ["a = mine", "settings/common/a = theirs"]
}

test "a file that appears where a link was to be made isn't overwritten" {
  folders = site_with(["settings/common/a = theirs"])
  create = last_step("adopt a", folders)
  lay_out(["a = mine"])
  expect carry_out(folders, create) fails io.Error { reason: :exists, .. }
  expect on_disk() == ["a = mine", "settings/common/a = theirs"]
}

test "a link isn't removed once its managed copy is back, or a file has taken its place" {
  folders = site_with(["a -> /home/settings/common/a"])
  unlink = last_step("adopt a", folders)
  if each(true, false) {
    lay_out(["settings/common/a = 1"])
  } else {
    io.remove(home_file("a"))
    lay_out(["a = 1"])
  }

  expect_refusal(folders, unlink, :changed(in_home(at("a"))))
}

test "a local file's managed copy isn't removed once the home has no copy of its own" {
  folders = site_with(["a = 1", "settings/common/a = 1"])
  evict = last_step("local a", folders)
  io.remove(home_file("a"))
  lay_out(each(List<Str>(), ["a = 2"], ["a/"], ["a -> /home/settings/common/a"]))
  expect_refusal(folders, evict, :not_spare(in_layer(:common, at("a"))))
}

test "nothing is copied, replaced or removed while a file in it is open for writing" {
  (list, things, open) = each(
    ("adopt app", List<Str>(), "app/sub/a"),
    ("adopt app", ["settings/common/app/sub/a = 1"], "app/sub/a"),
    ("local app", ["settings/common/app/sub/a = 1"], "settings/common/app/sub/a"),
  )
  folders = site_with(things + ["app/sub/a = 1", "settings/common/other = 2"])
  step = steps_for(list, folders).first_where(step => step is not :close_above(_))
    else panic("there's something to do")
  before = on_disk()
  _file = io.open_to_write(home_file(open))
  expect carry_out(folders, step) fails :in_use(_)
  expect on_disk() == before
}

// Writes files as a sync program or an application might, with nothing synced.
fn lay_out_unsynced(files: [(Str, Str)]) {
  for (path, contents) in files {
    io.make_folders(home_file(path.cut_last('/').0), durable: false)
    io.save(home_file(path), contents, durable: false)
  }
}

// Carries out a plan until the power fails, at each change in turn and after the last.
fn cut_power_during(list: Str, folders: Site) {
  steps = steps_for(list, folders)
  changes = each(0..=60)
  Disk.power_loss_after = changes
  var is_finished = true
  {
    for step in steps { carry_out(folders, step) }
  } catch io.Error(_) {
    is_finished = false
  }

  if changes == 60 { expect is_finished }  // So no change was left out.
  Disk.restart(each(0..3))
}

test "a setting outlasts a power cut, even if its managed copy had only just arrived" {
  list = each("adopt app", "adopt app/sub/a")
  folders = site_with(["app/sub/a = 1"])
  lay_out_unsynced([("settings/common/app/sub/a", "1")])
  cut_power_during(list, folders)
  expect io.read_text("/home/app/sub/a") == "1"
}

test "a local file outlasts a power cut, even if the home's copy had only just been written" {
  list = each("local app", "local app/sub/a")
  folders = site_with(["settings/common/app/sub/a = 1"])
  lay_out_unsynced([("app/sub/a", "1")])
  cut_power_during(list, folders)
  expect on_disk().any(thing => thing.ends_with("app/sub/a = 1"))
}

test "a restored folder is whole after a power cut" {
  list = each("release app", "local app")
  folders = site_with(["app -> /home/settings/common/app", "settings/common/app/sub/a = 1"])
  cut_power_during(list, folders)
  expect io.read_text("/home/app/sub/a") == "1"
}

test "a link isn't replaced while a file that it would leave behind is open for writing" {
  list = each("release app", "variant app work os=linux")
  folders = site_with(["app -> /home/settings/common/app", "settings/common/app/a = 1"])
  replace = last_step(list, folders)
  _file = io.open_to_write(home_file("app/a"))
  expect carry_out(folders, replace) fails :in_use(_)
  expect folders.locate(at("app")) == in_layer(:common, at("app"))
}

test "a permission for a file isn't used for a folder that has taken its place" {
  folders = site_with(["app = 1"])
  steps = steps_for("adopt app\nlocal app/token", folders)
  done = each(0..steps.size)
  for step in steps[..done] { carry_out(folders, step) }
  for path in ["app", "settings/common/app"] {
    if io.exists(home_file(path)) {
      io.remove(home_file(path))
      lay_out(["{path}/token = 2"])
    }
  }

  expect_refusal(folders, steps[done], :changed(in_home(at("app"))))
}
