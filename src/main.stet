// dispatch: orders audiobook cartridges for a talking book library's patrons. See README.md.
import cli
import io
import settings
import ./account { Account }
import ./circulation
import ./desk
import ./duplication
import ./failure { Failure, exit_code }
import ./history
import ./ledger
import ./loan { LoanDays }
import ./lost { report_lost }
import ./mail { mail, reprint }
import ./output
import ./promises { keeps_every_history }
import ./remind { remind }
import ./renew { renew }
import ./resume { resume }
import ./run { run }

// No command drops or rewrites anyone's history, and there's no other way to replace the ledger.
claim before ledger.save(_, now) {
  last ledger.load returned was and keeps_every_history(was, now)
}

claim never uses files except [
  files.read,
  io.lock,
  io.make_private_folders,
  io.save_new,
  ledger.save,
]

// Only a mailing list puts a cartridge out, only a scan brings it back, and only the staff lose it.
claim never uses Account.mail except [mail]
claim never uses Account.record_return except [desk.record_returns]
claim never uses Account.record_loss except [report_lost]
claim never uses Account.record_loss_after_reading except [report_lost]

// Only a letter is a reminder, only a run writes off, and only the staff renew or resume.
claim never uses Account.record_reminder except [remind]
claim never uses Account.write_off except [run]
claim never uses Account.renew except [renew]
claim never uses Account.resume except [resume]

// Orders audiobook cartridges for a talking book library's patrons.
data Options { command: Command }
Options is cli.Cli { command as "COMMAND" }

type Command =
  | init  // start an empty ledger
  | run(RunOptions)  // order what's due, and follow the orders until they're copied
  | mail  // print a mailing list of the loaded cartridges, and count them as out
  | reprint(list: Size)  // print an earlier mailing list
  | remind  // print a letter to each patron who has an overdue cartridge
  | renew(order: Text, RenewOptions)  // move a cartridge's due date
  | lost(order: Text, LostOptions)  // record a cartridge as lost, so that the next run replaces it
  | resume(patron: Text)  // end a patron's pause
  | show(patron: Text)  // list a patron's orders

data RunOptions is cli.Cli {
  wait: Duration = 10m,  // how long to wait for copies before leaving them to the next run
}

data RenewOptions is cli.Cli {
  days: LoanDays?,  // how many days from today, in place of the loan's own length
}

data LostOptions {
  was_read: Bool,  // count its books as read, and don't replace them
}

LostOptions is cli.Cli { was_read as "--read" }

fn show(folder: Path, patron: Str) {
  saved = ledger.load(folder)
  account =
    saved.accounts.get(patron) else fail Failure.refused("the ledger has no orders for {patron}")
  output.print(history.report(patron, account))
}

fn data_folder() -> Path {
  chosen = settings.path("DISPATCH_DATA") catch e { fail Failure.bad_setting("{e}") }
  chosen else "data"
}

fn carry_out(command: Command) {
  folder = data_folder()
  match command {
    :init => ledger.create(folder)
    :run(options) =>
      run(folder, circulation.from_settings(), duplication.from_settings(), options.wait)
    :mail => mail(folder, circulation.from_settings())
    :reprint(list) => reprint(folder, circulation.from_settings(), list)
    :remind => remind(folder, circulation.from_settings())
    :renew(order, options) => renew(folder, order, options.days)
    :lost(order, options) =>
      report_lost(folder, circulation.from_settings(), order, options.was_read)
    :resume(patron) => resume(folder, patron)
    :show(patron) => show(folder, patron)
  }
}

fn main() -> u8 {
  options = cli.read<Options>("dispatch") catch e { return cli.report(e) }
  carry_out(options.command) catch failure {
    output.warn(failure.message())
    return exit_code(failure)
  }

  0
}
