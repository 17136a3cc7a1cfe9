// The command `renew`: it lets a patron keep a cartridge for longer.
import time
import ./failure { Failure }
import ./history
import ./ledger
import ./loan { LoanDays }
import ./output

pub fn renew(folder: Path, name: Str, days: LoanDays?) {
  var news = ""
  _ = ledger.change(folder, (edit saved) => {
    id = saved.find(name) else fail Failure.refused("there's no order {name}")
    if not saved.accounts[id.patron].renew(id.at, days, time.date(Clock.now())) {
      stage = history.describe(saved.order(id).stage)
      fail Failure.refused("order {name} is on record as {stage}, so it can't be renewed")
    }

    news = "Order {name} is due {saved.order(id).present_loan().due}.\n"
  })

  output.print(news)
}
