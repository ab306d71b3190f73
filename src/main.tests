// These tests run the real main on a simulated machine.
import file_details
import sim
import unix { FakeProcess }
import server/scenarios { CommandResult, main_host, run_command, write_file }
import ./helpers { home_file, lay_out, on_disk }

fn with_home(scene: fn()) {
  scenarios.run(main, autostart: false, settings: ["HOME=/home"], scene)
}

fn write_list(text: Str) { write_file("/home/settings/adopt.list", text) }

fn printed(lines: Str) -> CommandResult { CommandResult { stdout: "{lines}\n" } }

fn succeed(command: Str) {
  outcome = run_command(command)
  expect (outcome.exit_code, outcome.stderr) == (0, "")
}

fn mode_of(path: Str) -> Int? { file_details.metadata(home_file(path), follow: true)?.mode }

fn refusal(exit_code: Int, message: Str) -> CommandResult {
  CommandResult { exit_code, stderr: "adopt: {message}\n" }
}

test "a missing list or a bad line is reported" with scenarios {
  with_home(() => {
    expect run_command("plan")
      == refusal(2, "there's no list yet, so write one in /home/settings/adopt.list")
    write_list("adopt .vim\nadapt .zshrc\n")
    expect run_command("plan")
      == refusal(2, "adopt.list:2: expected adopt, local, variant or release, not \"adapt\"")
  })
}

test "a tie stops the plan" with scenarios {
  with_home(() => {
    write_list("variant .gitconfig work host=desk\nvariant .gitconfig linux os=linux\n")
    expect run_command("plan --host {each("desk", "DESK.example")}") == refusal(
      1,
      "~/.gitconfig: the variants work (line 1) and linux (line 2) tie on this machine",
    )
    expect run_command("plan --host laptop").exit_code == 0
  })
}

// The simulated machine is named server, and calls its processor fake.
test "the machine's own name, system and processor choose its variant" with scenarios {
  with_home(() => {
    lay_out(["a = 1"])
    write_list("""
      variant a other_host host=desk os=linux arch=fake
      variant a other_system host=server os=macos arch=fake
      variant a other_processor host=server os=linux arch=arm64
      variant a less_specific host=server os=linux
      variant a mine host=server os=linux arch={each("fake", "FAKE")}
      """)
    expect run_command("plan") == printed("""
      move    ~/a to variants/mine
      link    ~/a to variants/mine
      """)
  })
}

test "a machine is described in the words that conditions use" with Process = FakeProcess.new() {
  Process.host_name.answer_next(:ok("Annas-Mac.local"))
  Process.system.answer_next(:macos)
  Process.uname.answer_next(:ok("ARM64"))
  expect this_machine(Options { store: none, host: none, command: :plan })
    == Machine { host: "annas-mac", os: "macos", arch: "arm64" }
  expect Process.uname(:machine) called
}

test "a folder is linked whole unless something local could be in it" with scenarios {
  with_home(() => {
    lay_out([
      ".bashrc = 1",
      ".config/gh/config.yml = 2",
      ".config/gh/hosts.yml = token",
      ".config/nvim/init.lua = 3",
      ".ssh/config = 4",
    ])
    write_list("""
      adopt .bashrc
      adopt .config
      adopt .ssh
      adopt .zshrc
      local .config/gh/hosts.yml
      local .ssh/id_*
      """)
    expect run_command("plan") == printed("""
      move    ~/.bashrc to common
      link    ~/.bashrc to common
      move    ~/.config/gh/config.yml to common
      link    ~/.config/gh/config.yml to common
      move    ~/.config/nvim to common
      link    ~/.config/nvim/ to common
      move    ~/.ssh/config to common
      link    ~/.ssh/config to common
      note    ~/.config is split, to leave room for local files
      note    ~/.config/gh is split, to leave room for local files
      note    ~/.config/gh/hosts.yml stays local
      note    ~/.ssh is split, to leave room for local files
      note    ~/.zshrc is listed, but is neither here nor in the managed folder
      """)
  })
}

test "a new machine is linked to its own variant" with scenarios {
  with_home(() => {
    lay_out([
      "settings/common/.config/git/config = 1",
      "settings/common/.config/git/ignore = 2",
      "settings/variants/work/.config/git/config = 3",
    ])
    write_list("adopt .config/git\nvariant .config/git/config work host=desk")
    expect run_command("plan --host laptop") == printed("""
      mkdir   ~/.config
      link    ~/.config/git/ to common
      """)
    expect run_command("plan --host desk") == printed("""
      mkdir   ~/.config
      mkdir   ~/.config/git
      link    ~/.config/git/config to variants/work
      link    ~/.config/git/ignore to common
      note    ~/.config/git is split, since part of it is in another layer
      """)
  })
}

test "the managed folder is never moved into itself" with scenarios {
  with_home(() => {
    lay_out([".config/app/a = 1", ".config/dots/adopt.list = adopt .config", "adopt.list = "])
    expect run_command("plan --store /home/.config/dots") == printed("""
      move    ~/.config/app to common
      link    ~/.config/app/ to common
      note    ~/.config is split, to leave room for local files
      note    ~/.config/dots stays local
      """)
    write_file("/adopt.list", "")
    expect run_command("plan --store {each("/home", "/")}")
      == refusal(2, "the managed folder can't be the home folder, or hold it")
  })
}

test "a home or a managed folder that's reached through a link is known by its real path"
    with scenarios {
  released = each("/alias/config/a", "/home/config/a")
  scenarios.run(main, autostart: false, settings: ["HOME=/alias"], () => {
    lay_out(["config/a = 1", "config/dots/adopt.list = adopt config"])
    file_details.make_symlink("/home", "/alias")
    succeed("apply --store /alias/config/dots")
    expect on_disk()
      == ["config/a -> /home/config/dots/common/config/a", "config/dots/common/config/a = 1"]
    succeed("release {released} --store /home/config/dots")
    expect on_disk() == ["config/a = 1", "config/dots/common/config/a = 1"]
  })
}

test "a file's name can't add a line to the plan" with scenarios {
  with_home(() => {
    lay_out(["app/token\nmove = 1"])
    write_list("adopt app\nlocal app/token*")
    expect run_command("plan").stdout.lines() == [
      "note    ~/app is split, to leave room for local files",
      `note    ~/app/token\x0amove stays local`,
      "Nothing to do.",
    ]
  })
}

test "every copy that differs from the managed one is reported" with scenarios {
  with_home(() => {
    lay_out(["a = mine", "settings/common/a = theirs", "b/c/", "settings/common/b/c = 1"])
    write_list("adopt a\nadopt b")
    expect run_command("plan") == CommandResult {
      exit_code: 1,
      stderr: """
        adopt: ~/a differs from /home/settings/common/a, so delete the one you don't want
        adopt: ~/b/c differs from /home/settings/common/b/c, so delete the one you don't want

        """,
    }
  })
}

test "someone else's link stops the plan only if the list depends on it" with scenarios {
  with_home(() => {
    lay_out(["app/token = 1", "alias -> app"])
    write_list("adopt alias")
    expect run_command("plan")
      == refusal(1, "~/alias is listed, but it's a symbolic link or a special file")
    write_list("adopt alias/token")
    expect run_command("plan")
      == refusal(1, "~/alias isn't an ordinary folder, but a path in it is listed")
    write_list("adopt app\nlocal {each("alias/token", "alias/**/token")}")
    expect run_command("plan")
      == refusal(1, "~/alias is a symbolic link, so mark what's local in it by its real path")
    write_list("adopt app\nlocal */cache\nlocal alias")
    expect run_command("plan").exit_code == 0
  })
}

test "a folder isn't split if a link in it would then lead elsewhere" with scenarios {
  with_home(() => {
    lay_out(["app -> /home/settings/common/app", "settings/common/app/sub/up -> ../../other"])
    write_list("adopt app")
    expect run_command("plan") == printed("Nothing to do.")
    write_list("adopt app\nlocal app/cache")
    expect run_command("plan") == refusal(
      1,
      "~/app/sub/up is a symbolic link that would lead elsewhere from outside the managed folder",
    )
  })
}

test "apply does what the plan said, and then there's nothing to do" with scenarios {
  with_home(() => {
    lay_out(["gh/config = 1", "gh/token = 2", "vim/colors/dark = 3", "vim/undo/"])
    write_list("adopt gh\nadopt vim\nlocal gh/token")
    before = on_disk()
    planned = run_command("plan")
    expect on_disk() == before
    expect run_command("apply") == planned
    expect on_disk() == [
      "gh/config -> /home/settings/common/gh/config",
      "gh/token = 2",
      "settings/common/gh/config = 1",
      "settings/common/vim/colors/dark = 3",
      "settings/common/vim/undo/",
      "vim -> /home/settings/common/vim",
    ]
    expect run_command("apply").stdout.ends_with("Nothing to do.\n")
  })
}

test "a split folder becomes one link once nothing in it is local" with scenarios {
  with_home(() => {
    lay_out(["app/a = 1", "app/b = 2"])
    write_list("adopt app\nlocal app/b")
    succeed("apply")
    write_list("adopt app")
    succeed("apply")
    expect on_disk() == [
      "app -> /home/settings/common/app",
      "settings/common/app/a = 1",
      "settings/common/app/b = 2",
    ]
  })
}

test "a new variant starts as a copy of what the machine had" with scenarios {
  with_home(() => {
    lay_out(["git/config = 1", "git/ignore = 2"])
    write_list("adopt git")
    succeed("apply")
    write_list("adopt git\nvariant git/config work host=desk")
    succeed("apply --host desk")
    expect on_disk() == [
      "git/config -> /home/settings/variants/work/git/config",
      "git/ignore -> /home/settings/common/git/ignore",
      "settings/common/git/config = 1",
      "settings/common/git/ignore = 2",
      "settings/variants/work/git/config = 1",
    ]
  })
}

test "a symbolic link stays in the home, where it means what it did" with scenarios {
  with_home(() => {
    lay_out(["app/a = 1", "app/up -> ../other", "other = 2"])
    write_list("adopt app")
    succeed("apply")
    expect on_disk() == [
      "app/a -> /home/settings/common/app/a",
      "app/up -> ../other",
      "other = 2",
      "settings/common/app/a = 1",
    ]
  })
}

test "a link whose managed copy is gone is removed" with scenarios {
  with_home(() => {
    lay_out(["token -> /home/settings/common/token"])
    write_list("local token")
    expect run_command("apply") == printed("unlink  ~/token, whose managed copy is gone")
    expect on_disk() == []
  })
}

test "a dead link is removed even if its whole folder has left the managed one" with scenarios {
  list = each(
    "adopt app\nlocal app/sub",
    "adopt app\nrelease app/sub",
    "local app",
    "local app/sub/deep/t",
    "release app/sub/deep/t",
  )
  with_home(() => {
    lay_out([
      "app/sub/deep/other -> nowhere",
      "app/sub/deep/t -> /home/settings/common/app/sub/deep/t",
    ])
    write_list(list)
    expect run_command("apply").stdout.starts_with("unlink  ~/app/sub/deep/t,")
    expect on_disk() == ["app/sub/deep/other -> nowhere"]
  })
}

test "a link is dead if a file has taken the place of its managed folder" with scenarios {
  with_home(() => {
    lay_out(["app/t -> /home/settings/common/app/t", "settings/common/app = 1"])
    write_list("local app")
    succeed("apply")
    expect on_disk() == ["app/", "settings/common/app = 1"]
  })
}

test "a cache that can't be read doesn't stop the search for dead links" with scenarios {
  closed = each("app/cache", "app/sub/cache")
  with_home(() => {
    lay_out(["{closed}/blob = 1", "app/sub/t -> /home/settings/common/app/sub/t"])
    file_details.chmod(home_file(closed), 0)
    write_list("adopt app\nlocal app/cache\nlocal app/sub")
    succeed("apply")
    expect io.stat_no_follow(home_file("app/sub/t")) is none
  })
}

test "what was private stays private, and what could run still can" with scenarios {
  with_home(() => {
    lay_out([
      "ssh/config = 1",
      "key = 2",
      "script = 3",
      "settings/common/key = 2",
      "settings/common/ssh/",
    ])
    for (path, mode) in [("ssh", 0o700), ("key", 0o600), ("script", 0o755)] {
      file_details.chmod(home_file(path), mode)
    }

    write_list("adopt ssh/config\nadopt key\nadopt script")
    succeed("apply")
    expect mode_of("settings/common/ssh") == 0o700
    expect mode_of("key") == 0o600 and mode_of("script") == 0o755
  })
}

test "a private folder stays private when it's adopted, split or released" with scenarios {
  list = each("adopt ssh\nlocal ssh/keys/id", "adopt ssh\nrelease ssh")
  with_home(() => {
    lay_out(["ssh/keys/id = 1"])
    file_details.chmod(home_file("ssh"), 0o700)
    file_details.chmod(home_file("ssh/keys"), 0o750)
    for text in ["adopt ssh", list] {
      write_list(text)
      succeed("apply")
      expect mode_of("ssh") == 0o700 and mode_of("ssh/keys") == 0o750
    }

    expect on_disk().has("ssh/keys/id = 1")
  })
}

test "a new machine's folders are as closed as their managed copies" with scenarios {
  with_home(() => {
    lay_out(["settings/common/ssh/keys/a = 1", "settings/variants/work/ssh/keys/a = 2"])
    file_details.chmod(home_file("settings/common/ssh"), 0o700)
    file_details.chmod(home_file("settings/variants/work/ssh/keys"), 0o750)
    write_list("adopt ssh/keys/a")
    succeed("apply")
    expect mode_of("ssh") == 0o700 and mode_of("ssh/keys") == 0o750
  })
}

test "a layer's folders are as closed as those above a setting in the home" with scenarios {
  managed = each("settings/", "settings/common/ssh/", "settings/common/ssh/config = 1")
  list = each("adopt ssh/config", "adopt ssh\nlocal ssh/id", "adopt ssh")
  with_home(() => {
    lay_out(["ssh/config = 1", managed])
    file_details.chmod(home_file("ssh"), 0o700)
    write_list(list)
    succeed("apply")
    expect mode_of("settings/common/ssh") == 0o700
  })
}

test "where two copies meet, the owner keeps the rights of either, and others those of both"
    with scenarios {
  (mine, managed) = each((0o465, 0o746), (0o746, 0o465))
  with_home(() => {
    lay_out(["a = 1", "settings/common/a = 1"])
    file_details.chmod(home_file("a"), mine)
    file_details.chmod(home_file("settings/common/a"), managed)
    write_list("adopt a")
    succeed("apply")
    expect mode_of("a") == 0o744
  })
}

test "a disk that can't swap names keeps its file" with scenarios {
  with_home(() => {
    lay_out(["a = 1"])
    write_list("adopt a")
    main_host().edit_disk(disk => { disk.supports_swaps = false })
    outcome = run_command("apply")
    expect outcome.exit_code == 3
    expect outcome.stderr == "adopt: ~/a is on a disk that can't swap two names in one step\n"
    expect on_disk() == ["a = 1", "settings/common/a = 1"]
  })
}

test "a file that can't be read ends the run with 3, and stays as it is" with scenarios {
  with_home(() => {
    lay_out(["a = 1"])
    file_details.chmod(home_file("a"), 0o200)
    write_list("adopt a")
    expect run_command("apply").exit_code == 3
    file_details.chmod(home_file("a"), 0o600)
    expect on_disk()[0] == "a = 1"
  })
}

test "marking something local splits its folder, and brings it out of the managed one"
    with scenarios {
  with_home(() => {
    lay_out(["app/themes/dark = 1"])
    write_list("adopt app")
    succeed("apply")
    lay_out(["app/cache/blob = 2", "app/token = 3", "app/themes/login -> ../token"])
    write_list("adopt app\nlocal app/cache\nlocal app/token")
    succeed("apply")
    expect on_disk() == [
      "app/cache/blob = 2",
      "app/themes/dark -> /home/settings/common/app/themes/dark",
      "app/themes/login -> ../token",
      "app/token = 3",
      "settings/common/app/themes/dark = 1",
      "settings/common/app/themes/login -> ../token",
    ]
  })
}

test "another version of a local file is pointed out, and not removed or linked" with scenarios {
  with_home(() => {
    lay_out(["a = mine", "settings/common/a = theirs", "settings/variants/work/b = theirs"])
    write_list("local a\nlocal b")
    expect run_command("apply") == printed("""
      note    ~/a is local, but common has another version for you to remove
      note    ~/b is local, but variants/work has another version for you to remove
      Nothing to do.
      """)
  })
}

test "a link to a local file's managed copy stops the plan only if this machine reads it"
    with scenarios {
  target = each("../a", "/home/settings/common/a")
  with_home(() => {
    lay_out(["a = 1", "settings/common/a = 1", "settings/common/app/link -> {target}"])
    write_list("local a")
    expect run_command("plan") == printed("remove  ~/a from common, since it's local")
    lay_out(["app -> /home/settings/common/app"])
    expect run_command("plan") == refusal(
      1,
      "~/app/link is a symbolic link to the managed copy of something local, so change it first",
    )
  })
}

test "a link to a name that only begins like a local file's doesn't stop the plan" with scenarios {
  with_home(() => {
    lay_out([
      "a = 1",
      "app -> /home/settings/common/app",
      "settings/common/a = 1",
      "settings/common/app/link -> ../ab",
    ])
    write_list("local a")
    expect run_command("plan") == printed("remove  ~/a from common, since it's local")
  })
}

test "a managed folder inside a released one isn't searched as part of the home" with scenarios {
  with_home(() => {
    lay_out([
      ".config/a = 1",
      ".config/dots/adopt.list = adopt .config",
      ".config/dots/.adopt-spare/b = 2",
    ])
    succeed("apply --store /home/.config/dots")
    succeed("release .config --store /home/.config/dots")
    expect on_disk()[..2] == [".config/a = 1", ".config/dots/.adopt-spare/b = 2"]
  })
}

// Each kind of change: a list that has been applied, the next list, and the command that's run
// then.
table Change | first: Str                 | second: Str                              | command: Str {
  adopt      | ""                         | "adopt app"                              | "apply"
  split      | "adopt app"                | "adopt app\nlocal app/sub/token"         | "apply"
  fold       | "adopt app\nlocal app/sub" | "adopt app"                              | "apply"
  variant    | "adopt app"                | "adopt app\nvariant app/a work os=linux" | "apply"
  release    | "adopt app"                | "adopt app"                              | "release app/sub"
}

fn prepare(change: Change) {
  lay_out(["app/a = 1", "app/sub/token = 2"])
  write_list(change.first)
  succeed("apply")
  write_list(change.second)
}

fn expect_the_same_bytes() {
  expect io.read_text("/home/app/a") == "1" and io.read_text("/home/app/sub/token") == "2"
}

fn expect_finished() {
  expect run_command("plan").stdout.ends_with("Nothing to do.\n")
  expect not on_disk().any(thing => thing.contains(".adopt-"))
}

test "whatever fails, the bytes stay the same and another run finishes the work" with scenarios {
  change = each(Change.all)
  with_home(() => {
    prepare(change)
    _ = simulate(() => run_command(change.command))
    expect_the_same_bytes()

    succeed(change.command)
    scenarios.power_loss()
    expect_the_same_bytes()

    // The power cut can undo a last removal whose sync failed. That's tidied up by the next run.
    outcome = run_command("apply")
    expect outcome.exit_code == 0
    expect not outcome.stdout.lines().any(line => line.words().first() is some("move" | "link"))
    expect_finished()
    if change is :release { expect on_disk().has("app/sub/token = 2") }
    if change is :split { expect not io.exists("/home/settings/common/app/sub/token") }
  })
}

test "drafts are swept up even where there's nothing else to do" with scenarios {
  with_home(() => {
    lay_out(["app/.adopt-draft/a = 1", "app/cache = 2", "settings/.adopt-draft/a = 1"])
    write_list("adopt app\nlocal app/cache")
    succeed("apply")
    expect on_disk() == ["app/cache = 2"]
  })
}

test "whatever fails on a new machine, a setting is whole or absent until the next run"
    with scenarios {
  with_home(() => {
    lay_out(["settings/common/app/a = 1", "settings/common/app/sub/token = 2"])
    write_list("adopt app\nlocal app/sub/cache")
    _ = simulate(() => run_command("apply"))
    if io.exists("/home/app") { expect_the_same_bytes() }

    succeed("apply")
    scenarios.power_loss()
    succeed("apply")
    expect_the_same_bytes()
    expect_finished()
  })
}

test "what was set aside is never swept if it's the only copy" with scenarios {
  with_home(() => {
    lay_out([".adopt-spare/a = newer", "a -> /home/settings/common/a", "settings/common/a = older"])
    write_list("adopt a")
    expect run_command("apply") == refusal(
      1,
      "~/.adopt-spare/a holds bytes that are nowhere else, so look at it and remove it",
    )
  })
}

test "two commands at once act as if one ran after the other" with scenarios {
  second = each("plan", "apply", "release app/a")
  with_home(() => {
    prepare(:split)
    scenarios.check_concurrent("apply", second)
  })
}

test "an application that saves during a change never loses what it saved" with scenarios {
  set_time_limit(120s)
  change = each(Change.all)
  operation = each(1..=500)
  with_home(() => {
    prepare(change)
    (outcome, saved) = sim.pause_at_file_operation(
      operation,
      1m,
      () => run_command(change.command),
      _ => {
        expect_the_same_bytes()
        io.save("/home/app/sub/token", "saved")
      },
    )

    if operation == 500 { expect saved is none }  // So no operation was left out.
    if saved is not none {
      if outcome.exit_code == 0 { expect io.read_text("/home/app/sub/token") == "saved" }
      _ = run_command(change.command)
      expect on_disk().any(thing => thing.ends_with("token = saved"))
    }
  })
}

test "a file that's rewritten in place as it's adopted is never lost or stored half old"
    with scenarios {
  operation = each(1..=300)
  (older, newer) = ("o".repeat(300_000), "n".repeat(300_000))  // Each takes several reads.
  with_home(() => {
    lay_out(["a = {older}"])
    write_list("adopt a")
    (_, saved) = sim.pause_at_file_operation(
      operation,
      1m,
      () => run_command("apply"),
      _ => io.open_to_write("/home/a").write_at(0, newer),
    )

    if operation == 300 { expect saved is none }  // So no operation was left out.
    if saved is not none {
      files = on_disk().filter(thing => not thing.contains(".adopt-draft"))
      versions = files.filter_map(file => file.cut_text(" = ").1)
      expect versions.has(newer)
      expect versions.all(version => version == older or version == newer)
    }
  })
}

fn prepare_dead_link() {
  lay_out(["app/sub/token -> /home/settings/common/app/sub/token"])
  write_list("local app")
}

test "a file that's saved over a dead link as it's being removed isn't lost" with scenarios {
  operation = each(1..=150)
  with_home(() => {
    prepare_dead_link()
    (_, saved) = sim.pause_at_file_operation(
      operation,
      1m,
      () => run_command("apply"),
      _ => {
        lay_out(["app/sub/new = saved"])
        io.rename("/home/app/sub/new", "/home/app/sub/token")
      },
    )

    if operation == 150 { expect saved is none }  // So no operation was left out.
    if saved is not none {
      // If it was saved just as the link was set aside, the next run stops to point that out.
      is_pointed_out = run_command("apply").stderr.contains("holds bytes that are nowhere else")
      folder = if is_pointed_out { "app/sub/.adopt-spare" } else { "app/sub" }
      expect on_disk() == ["{folder}/token = saved"]
    }
  })
}

test "whatever fails as a dead link is removed, another run finishes the work" with scenarios {
  with_home(() => {
    prepare_dead_link()
    _ = simulate(() => run_command("apply"))
    succeed("apply")

    // The power cut can undo a removal whose sync failed. That's tidied up by the next run.
    scenarios.power_loss()
    succeed("apply")
    expect on_disk() == ["app/sub/"]
  })
}

test "a release line restores ordinary files on its own machine, and keeps their copies"
    with scenarios {
  with_home(() => {
    lay_out(["app/a = 1", "app/sub/b = 2"])
    write_list("adopt app\nrelease app/sub host=desk")
    succeed("apply --host laptop")
    expect on_disk().has("app -> /home/settings/common/app")
    expect run_command("apply --host desk") == printed("""
      mkdir   ~/app
      link    ~/app/a to common
      mkdir   ~/app/sub
      restore ~/app/sub/b
      note    ~/app is split, since part of it is released
      note    ~/app/sub is released on this machine
      """)
    expect on_disk() == [
      "app/a -> /home/settings/common/app/a",
      "app/sub/b = 2",
      "settings/common/app/a = 1",
      "settings/common/app/sub/b = 2",
    ]
  })
}

test "a released setting is an ordinary file, and stays one" with scenarios {
  path = each("'my app/a'", "'~/my app/a'", "'/home/my app/a'")
  with_home(() => {
    lay_out(["my app/a = 1", "my app/b = 2"])
    file_details.chmod(home_file("my app/a"), 0o600)
    write_list("adopt 'my app'")
    succeed("apply")

    before = on_disk()
    planned = run_command("--host desk release --dry-run {path}")
    expect on_disk() == before and io.read_text("/home/settings/adopt.list") == "adopt 'my app'"
    expect run_command("--host desk release {path}") == planned
    succeed("--host desk release {path}")
    succeed("--host desk apply")

    expect on_disk()[..2] == ["my app/a = 1", "my app/b -> /home/settings/common/my app/b"]
    expect mode_of("my app/a") == 0o600
    expect io.read_text("/home/settings/adopt.list")
      == "adopt 'my app'\nrelease 'my app/a' host=desk\n"
  })
}

test "a release changes nothing else, and works despite a tie or a deleted line" with scenarios {
  with_home(() => {
    lay_out(["a = 1", "b = 2", "c = 3"])
    write_list("adopt a\nadopt b")
    succeed("apply")
    write_list("local b\nadopt c\nvariant d one os=linux\nvariant d two os=linux")
    expect run_command("release a")
      == printed("restore ~/a\nnote    ~/a is released on this machine")
    expect on_disk()[..3] == ["a = 1", "b -> /home/settings/common/b", "c = 3"]
  })
}

test "a listed path that isn't linked yet can be released, and is then left alone" with scenarios {
  with_home(() => {
    lay_out(["app/a = 1"])
    write_list(each("adopt app", "variant app work os=linux"))
    succeed("release app/a")
    succeed("apply")
    expect on_disk() == ["app/a = 1"]
  })
}

test "a folder named ~ isn't taken for the home by a release" with scenarios {
  with_home(() => {
    lay_out(["a = 1", "~/a = 2"])
    write_list("adopt a\nadopt ~/~/a")
    succeed("apply")
    succeed("release {each("/home/~/a", "'~/~/a'")}")
    succeed("apply")
    expect io.real_path("/home/~/a") == "/home/~/a"
    expect io.real_path("/home/a") == "/home/settings/common/a"
  })
}

test "a path that no line could name isn't released" with scenarios {
  with_home(() => {
    lay_out(["app/a\nb = 1"])
    write_list("adopt app")
    succeed("apply")
    expect run_command("release 'app/a\nb'")
      == refusal(2, "the list can't name a path with a line break, so release the folder above it")
  })
}

test "a release that splits a folder doesn't link what's local in it" with scenarios {
  with_home(() => {
    lay_out(["app/a = 1", "app/token = 2"])
    write_list("adopt app")
    succeed("apply")
    write_list("adopt app\nlocal app/token")
    succeed("release app/a")
    expect on_disk() == ["app/a = 1", "app/token = 2", "settings/common/app/a = 1"]
  })
}

test "a release in a folder that has just been marked local leaves the rest of it to apply"
    with scenarios {
  with_home(() => {
    lay_out(["app/a = 1", "app/b = 2"])
    write_list("adopt app/a\nadopt app/b")
    succeed("apply")
    write_list("local app")
    expect run_command("release app/a") == printed("restore ~/app/a")
    expect on_disk()[..2] == ["app/a = 1", "app/b -> /home/settings/common/app/b"]
    succeed("apply")
    expect on_disk() == ["app/a = 1", "app/b = 2", "settings/common/"]
  })
}

test "a mistyped path releases nothing" with scenarios {
  with_home(() => {
    lay_out(["app/a = 1", "other = 2"])
    write_list("adopt app")
    succeed("apply")
    before = on_disk()
    path = each("app/typo", "other")
    expect run_command("release app/a {path}") == refusal(1, "~/{path} isn't an adopted setting")
    expect run_command("release /etc/hosts")
      == refusal(2, "\"/etc/hosts\" isn't a path below the home folder")
    expect on_disk() == before and io.read_text("/home/settings/adopt.list") == "adopt app"
  })
}

test "a read-only folder inside a setting is adopted, and leaves nothing behind" with scenarios {
  with_home(() => {
    lay_out(["app/frozen/a = 1"])
    file_details.chmod(home_file("app/frozen"), 0o555)
    write_list("adopt app")
    succeed("apply")
    expect on_disk() == ["app -> /home/settings/common/app", "settings/common/app/frozen/a = 1"]
  })
}

test "a setting below a read-only folder is adopted" with scenarios {
  with_home(() => {
    lay_out(["frozen/app/a = 1"])
    file_details.chmod(home_file("frozen"), 0o550)
    write_list("adopt frozen/app/a")
    succeed("apply")
    expect mode_of("frozen") == 0o550 and mode_of("settings/common/frozen") == 0o750
  })
}

test "a disk that's mounted in a folder stays where it is" with scenarios {
  with_home(() => {
    lay_out(["app/a = 1", "app/disk/"])
    main_host().edit_disk(disk => disk.mount("/home/app/disk"))
    lay_out(["app/disk/b = 2"])
    write_list("adopt app")
    succeed("apply")
    expect on_disk()[..2]
      == ["app/a -> /home/settings/common/app/a", "app/disk/b -> /home/settings/common/app/disk/b"]
  })
}

test "a pipe behind a link stops the folder from being split" with scenarios {
  with_home(() => {
    lay_out(["app -> /home/settings/common/app", "settings/common/app/"])
    file_details.make_pipe(home_file("app/pipe"), 0o600)
    write_list("adopt app\nlocal app/pipe")
    expect run_command("apply") == refusal(
      1,
      "/home/settings/common/app/pipe is a special file that can't be moved home, so remove it first",
    )
  })
}

test "a local line that begins with a shell's variable is refused" with scenarios {
  with_home(() => {
    lay_out(["gh/token = 1"])
    write_list("adopt gh\nlocal $HOME/gh/token")
    expect run_command("apply").exit_code == 2
    expect on_disk() == ["gh/token = 1"]
  })
}

test "a local file that's a link to an adopted one stops the plan" with scenarios {
  line = each("local", "adopt")
  with_home(() => {
    lay_out(["gh/hosts.yml -> work.yml", "gh/work.yml = token"])
    write_list("adopt gh\nlocal gh/hosts.yml")
    expect run_command("apply") == refusal(
      1,
      "~/gh/hosts.yml is local but leads to ~/gh/work.yml, so give that a local or an adopt line",
    )
    write_list("adopt gh\nlocal gh/hosts.yml\n{line} gh/work.yml")
    succeed("apply")
    expect on_disk().has("gh/work.yml = token") == (line == "local")
  })
}

test "a local link is followed through the home's other name, and a lock or a loop is passed over"
    with scenarios {
  (target, exit_code) = each(("/alias/app/a", 1), ("desk:+4242", 0), ("lock", 0), ("/etc/hosts", 0))
  scenarios.run(main, autostart: false, settings: ["HOME=/alias"], () => {
    lay_out(["app/a = 1", "app/lock -> {target}"])
    file_details.make_symlink("/home", "/alias")
    write_list("adopt app\nlocal app/lock")
    expect run_command("plan").exit_code == exit_code
  })
}

test "a link in the home that the plan would break stops it" with scenarios {
  (target, problem) = each(
    ("../settings/common/app/token", "to the managed copy of something local, so change it first"),
    ("sub/../token", "whose .. would lead elsewhere afterward, so change it first"),
  )
  with_home(() => {
    lay_out(["app/sub/", "app/token = 1", "settings/common/app/token = 1", "app/link -> {target}"])
    write_list("adopt app\nlocal app/token")
    expect run_command("apply") == refusal(1, "~/app/link is a symbolic link {problem}")
  })
}

test "on a disk that ignores case, a local line in the wrong case stops the plan" with scenarios {
  with_home(() => {
    main_host().edit_disk(disk => { disk.ignores_case = true })
    lay_out(["config/Code/token = 1"])
    write_list("adopt config\nlocal config/code/token")
    expect run_command("apply")
      == refusal(1, "~/config/code is spelled another way on this disk, so spell both alike")
  })
}

test "a line that's added to the list during a release is kept" with scenarios {
  with_home(() => {
    lay_out(["app/a = 1"])
    var operation = 0, losses = 0
    loop {
      operation += 1
      write_list("adopt app")
      (outcome, edited) = sim.pause_at_file_operation(
        operation,
        1m,
        () => run_command("release app"),
        _ => {
          lay_out(["settings/edited = local other\n{io.read_text("/home/settings/adopt.list")}"])
          io.rename("/home/settings/edited", "/home/settings/adopt.list")
        },
      )

      if edited is none { break }
      list = io.read_text("/home/settings/adopt.list")
      expect outcome.exit_code == 0 and list.ends_with("adopt app\nrelease app host=server\n")
      if not list.starts_with("local other\n") { losses += 1 }
    }

    // An editor takes no lock, and io.update can't see it in the four calls that end in its rename.
    expect operation > 40 and losses <= 4
  })
}

test "a copy that fills the disk gives its space back" with scenarios {
  with_home(() => {
    lay_out(["app/a = {"x".repeat(300_000)}"])
    write_list("adopt app")
    main_host().edit_disk(disk => { disk.free_bytes = 100_000 })
    expect run_command("apply").exit_code == 3
    expect io.list_names("/home/settings") == ["adopt.list", "common"]
  })
}

test "a folder that's shared with one group isn't opened to another" with scenarios {
  with_home(() => {
    lay_out(["app/a = 1"])
    file_details.chown(home_file("app"), none, 50)
    file_details.chmod(home_file("app"), 0o1770)
    write_list("adopt app")
    for command in ["apply", "release app"] {
      succeed(command)
      expect file_details.metadata(home_file("app"), follow: true)?.group == 50
      expect mode_of("app") == 0o1770
    }
  })
}

test "a release says which of its paths are still links" with scenarios {
  path = each("app", "app/a")
  with_home(() => {
    // The managed folder was once ~/old, which is now a link to it.
    lay_out(["app/a -> /home/old/common/app/a", "old -> settings", "settings/common/app/a = 1"])
    write_list("adopt app")
    expect run_command("release {path}").stdout
      .lines()
      .has("note    ~/app/a stays a symbolic link, since it isn't one of this managed folder's")
  })
}

test "a link to an adopted folder, or to the managed one, doesn't keep a local file in it"
    with scenarios {
  target = each("app", "settings", "settings/common", ".")
  with_home(() => {
    lay_out(["app -> /home/settings/common/app", "settings/common/app/t = 1", "link -> {target}"])
    write_list("adopt app\nlocal app/t")
    succeed("apply")
    expect on_disk() == ["app/t = 1", "link -> {target}", "settings/common/app/"]
  })
}
