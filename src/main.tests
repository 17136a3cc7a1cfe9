// The ledger's file, the options and the settings. The tests of each topic are in scenes/.
import server/scenarios {
  CommandResult, Peers, read_file, read_file_bytes, run_command, start_command, wait, write_file,
}
import ./fakes { Servers, ada }
import ./scenes/helpers { dispatch, expect_refusal, with_library, with_tool, without_servers }

with scenarios

with Peers = Servers()

test "only init makes a ledger, and it never replaces one" {
  with_tool(() => {
    expect run_command("show ada").stderr.contains("there's no ledger")
    expect run_command("init") == CommandResult {}
    expect run_command("init").exit_code == 1
    expect run_command("show ada")
      == CommandResult { exit_code: 1, stderr: "dispatch: the ledger has no orders for ada\n" }
  })
}

test "a damaged ledger is refused and left alone" {
  with_tool(() => {
    write_file("data/ledger", "rubbish")
    result = run_command("show ada")
    expect result.exit_code == 1 and result.stderr.contains("damaged")
    expect read_file("data/ledger") == "rubbish"
  })
}

test "init doesn't replace a damaged ledger" {
  with_tool(() => {
    write_file("data/ledger", "rubbish\n")
    expect_refusal("show ada", 1, "damaged")
    expect_refusal("init", 1, "already")
  })
}

test "a ledger that's replaced during a run stops it" {
  with_library([ada(["sea"])], () => {
    empty = read_file_bytes("data/ledger") else panic("init made it")
    process = start_command("run")
    wait(5s)
    write_file("data/ledger", empty)
    expect process.wait_for_exit(1m) == 1
    expect process.stderr()
      == "dispatch: the ledger was replaced during the run, and lacks order ada-1\n"
  })
}

test "run refuses a wait that isn't a length of time" {
  with_tool(() => expect_refusal("run --wait soon", 2, "wait"))
}

test "a missing setting is named" {
  without_servers(() => {
    if each(false, true) { _ = dispatch("init") }
    expect_refusal(each("run", "mail", "reprint 1", "lost ada-2"), 2, "CIRCULATION_URL")
  })
}
