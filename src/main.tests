// These tests run the real main on a simulated machine.
import server/scenarios { CommandResult, run_command, write_file }
import ./helpers { lay_out }

fn with_home(scene: fn()) {
  scenarios.run(main, autostart: false, settings: ["HOME=/home"], scene)
}

fn write_list(text: Str) { write_file("/home/settings/adopt.list", text) }

fn printed(lines: Str) -> CommandResult { CommandResult { stdout: "{lines}\n" } }

fn refusal(exit_code: Int, message: Str) -> CommandResult {
  CommandResult { exit_code, stderr: "adopt: {message}\n" }
}

test "a missing list or a bad line is reported" with scenarios {
  with_home(() => {
    expect run_command("plan")
      == refusal(2, "there's no list yet, so write one in /home/settings/adopt.list")
    write_list("adopt .vim\nadapt .zshrc\n")
    expect run_command("plan")
      == refusal(2, "adopt.list:2: expected adopt, local or variant, not \"adapt\"")
  })
}

test "a tie stops the plan" with scenarios {
  with_home(() => {
    write_list("variant .gitconfig work host=desk\nvariant .gitconfig linux os=linux\n")
    expect run_command("plan --host DESK") == refusal(
      1,
      "~/.gitconfig: the variants work (line 1) and linux (line 2) tie on this machine",
    )
    expect run_command("plan --host laptop").exit_code == 0
  })
}

test "a folder is linked whole unless something local could be in it" with scenarios {
  with_home(() => {
    lay_out([
      ".bashrc = 1",
      ".config/gh/config.yml = 2",
      ".config/gh/hosts.yml = token",
      ".config/nvim/init.lua = 3",
      ".ssh/config = 4",
    ])
    write_list("""
      adopt .bashrc
      adopt .config
      adopt .ssh
      adopt .zshrc
      local .config/gh/hosts.yml
      local .ssh/id_*
      """)
    expect run_command("plan") == printed("""
      move    ~/.bashrc to common
      link    ~/.bashrc to common
      move    ~/.config/gh/config.yml to common
      link    ~/.config/gh/config.yml to common
      move    ~/.config/nvim to common
      link    ~/.config/nvim/ to common
      move    ~/.ssh/config to common
      link    ~/.ssh/config to common
      note    ~/.config is split, to leave room for local files
      note    ~/.config/gh is split, to leave room for local files
      note    ~/.config/gh/hosts.yml stays local
      note    ~/.ssh is split, to leave room for local files
      note    ~/.zshrc is listed, but is neither here nor in the managed folder
      """)
  })
}

test "a new machine is linked to its own variant" with scenarios {
  with_home(() => {
    lay_out([
      "settings/common/.config/git/config = 1",
      "settings/common/.config/git/ignore = 2",
      "settings/variants/work/.config/git/config = 3",
    ])
    write_list("adopt .config/git\nvariant .config/git/config work host=desk")
    expect run_command("plan --host laptop") == printed("""
      mkdir   ~/.config
      link    ~/.config/git/ to common
      """)
    expect run_command("plan --host desk") == printed("""
      mkdir   ~/.config
      mkdir   ~/.config/git
      link    ~/.config/git/config to variants/work
      link    ~/.config/git/ignore to common
      note    ~/.config/git is split, since part of it is in another layer
      """)
  })
}

test "the managed folder is never moved into itself" with scenarios {
  with_home(() => {
    lay_out([".config/app/a = 1", ".config/dots/adopt.list = adopt .config", "adopt.list = "])
    expect run_command("plan --store /home/.config/dots") == printed("""
      move    ~/.config/app to common
      link    ~/.config/app/ to common
      note    ~/.config is split, to leave room for local files
      note    ~/.config/dots stays local
      """)
    expect run_command("plan --store /home")
      == refusal(2, "the managed folder can't be the home folder, or hold it")
  })
}

test "every copy that differs from the managed one is reported" with scenarios {
  with_home(() => {
    lay_out(["a = mine", "settings/common/a = theirs", "b/c/", "settings/common/b/c = 1"])
    write_list("adopt a\nadopt b")
    expect run_command("plan") == CommandResult {
      exit_code: 1,
      stderr: """
        adopt: ~/a differs from /home/settings/common/a, so delete the one you don't want
        adopt: ~/b/c differs from /home/settings/common/b/c, so delete the one you don't want

        """,
    }
  })
}

test "someone else's link stops the plan only if the list depends on it" with scenarios {
  with_home(() => {
    lay_out(["app/token = 1", "alias -> app"])
    write_list("adopt alias")
    expect run_command("plan")
      == refusal(1, "~/alias is listed, but it's a symbolic link or a special file")
    write_list("adopt alias/token")
    expect run_command("plan")
      == refusal(1, "~/alias isn't an ordinary folder, but a path in it is listed")
    write_list("adopt app\nlocal alias/token")
    expect run_command("plan")
      == refusal(1, "~/alias is a symbolic link, so mark what's local in it by its real path")
    write_list("adopt app\nlocal */cache\nlocal alias")
    expect run_command("plan").exit_code == 0
  })
}

test "a folder isn't split if a link in it would then lead elsewhere" with scenarios {
  with_home(() => {
    lay_out(["app -> /home/settings/common/app", "settings/common/app/sub/up -> ../../other"])
    write_list("adopt app")
    expect run_command("plan") == printed("Nothing to do.")
    write_list("adopt app\nlocal app/cache")
    expect run_command("plan") == refusal(
      1,
      "~/app/sub/up is a symbolic link that would lead elsewhere from outside the managed folder",
    )
  })
}
