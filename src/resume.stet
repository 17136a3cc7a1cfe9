// The command `resume`: it ends a patron's pause, once the staff know that they're still there.
import ./failure { Failure }
import ./ledger
import ./output

pub fn resume(folder: Path, patron: Str) {
  _ = ledger.change(folder, (edit saved) => {
    was_paused = if edit saved.accounts.get(patron) is some(account) {
      account.resume()
    } else {
      false
    }

    if not was_paused { fail Failure.refused("{patron} isn't paused") }
  })

  output.print("Service for {patron} is resumed.\n")
}
