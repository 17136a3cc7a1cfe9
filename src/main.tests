// These tests run the real main on a simulated machine.
import server/scenarios { CommandResult, read_file, run_command, write_file }

with scenarios

fn with_tool(scene: fn()) { scenarios.run(main, autostart: false, scene) }

test "only init makes a ledger, and it never replaces one" {
  with_tool(() => {
    expect run_command("show ada").stderr.contains("there's no ledger")
    expect run_command("init") == CommandResult {}
    expect run_command("init").exit_code == 1
    expect run_command("show ada")
      == CommandResult { exit_code: 1, stderr: "dispatch: the ledger has no orders for ada\n" }
  })
}

test "a damaged ledger is refused and left alone" {
  with_tool(() => {
    write_file("data/ledger", "rubbish")
    result = run_command("show ada")
    expect result.exit_code == 1 and result.stderr.contains("damaged")
    expect read_file("data/ledger") == "rubbish"
  })
}
