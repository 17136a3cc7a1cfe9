// dispatch: orders audiobook cartridges for a talking book library's patrons. See README.md.
import cli
import io
import settings
import system
import ./failure { Failure, exit_code }
import ./history
import ./ledger

// Orders audiobook cartridges for a talking book library's patrons.
data Options { command: Command }
Options is cli.Cli { command as "COMMAND" }

type Command =
  | init                // start an empty ledger
  | show(patron: Text)  // list a patron's orders

fn show(folder: Path, patron: Str) {
  saved = ledger.load(folder)
  account =
    saved.accounts.get(patron) else fail Failure.refused("the ledger has no orders for {patron}")
  print(history.report(patron, account))
}

fn print(text: Str) {
  io.write_stdout(text) catch e { fail Failure.unfinished("the output is incomplete: {e}") }
}

fn data_folder() -> Path {
  chosen = settings.path("DISPATCH_DATA") catch e { fail Failure.bad_setting("{e}") }
  chosen else "data"
}

fn carry_out(command: Command) {
  folder = data_folder()
  match command {
    :init => ledger.create(folder)
    :show(patron) => show(folder, patron)
  }
}

fn main() -> u8 {
  options = cli.read<Options>("dispatch") catch e { return cli.report(e) }
  carry_out(options.command) catch failure {
    return io.report(exit_code(failure), "dispatch: {system.unquoted_line(failure.message())}")
  }

  0
}
