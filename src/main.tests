// These tests run the real main on a simulated machine.
import server/scenarios { CommandResult, check_all_or_nothing, read_file, run_command, write_file }

// Runs a scene in which the folder `mill` takes batches of 900 to 1,000 kg.
fn at_mill(scene: fn()) {
  scenarios.run(main, autostart: false, () => {
    expect run_command("mill init --capacity 1000") == CommandResult {}
    scene()
  })
}

fn refusal(message: Str) -> CommandResult {
  CommandResult { exit_code: 1, stderr: "olives: {message}\n" }
}

test "a mill is set up once" with scenarios {
  at_mill(() => {
    expect run_command("mill status").stdout
      == "A batch is 900.000 to 1000.000 kg.\nNo loads are waiting.\n"
    expect run_command("mill init --capacity 1000 --full-at 900") == CommandResult {}
    expect run_command("mill init --capacity 500")
      == refusal("this mill already has batches of 900.000 to 1000.000 kg")
    expect run_command("other init --capacity 500 --full-at 501").exit_code == 2
    expect run_command("other status")
      == refusal("\"other\" isn't a mill's folder, which `init` makes")
  })
}

test "a damaged board is reported and left alone" with scenarios {
  at_mill(() => {
    write_file("mill/board.json", "\{")
    result = run_command(each("mill status", "mill init --capacity 1000"))
    expect result.exit_code == 1 and result.stderr.contains("is damaged")
    expect read_file("mill/board.json") == "\{"
  })
}

test "whatever fails, init makes a whole mill or none" with scenarios {
  at_mill(() => check_all_or_nothing("other init --capacity 500", reads: ["other status"]))
}
