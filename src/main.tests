// These tests run the real main on a simulated machine.
import server/scenarios { CommandResult, run_command, write_file }

fn with_home(scene: fn()) {
  scenarios.run(main, autostart: false, settings: ["HOME=/home"], scene)
}

fn write_list(text: Str) { write_file("/home/settings/adopt.list", text) }

fn refusal(exit_code: Int, message: Str) -> CommandResult {
  CommandResult { exit_code, stderr: "adopt: {message}\n" }
}

test "a missing list or a bad line is reported" with scenarios {
  with_home(() => {
    expect run_command("plan")
      == refusal(2, "there's no list yet, so write one in /home/settings/adopt.list")
    write_list("adopt .vim\nadapt .zshrc\n")
    expect run_command("plan")
      == refusal(2, "adopt.list:2: expected adopt, local or variant, not \"adapt\"")
  })
}

test "a tie stops the plan" with scenarios {
  with_home(() => {
    write_list("variant .gitconfig work host=desk\nvariant .gitconfig linux os=linux\n")
    expect run_command("plan --host DESK") == refusal(
      1,
      "~/.gitconfig: the variants work (line 1) and linux (line 2) tie on this machine",
    )
    expect run_command("plan --host laptop").exit_code == 0
  })
}
