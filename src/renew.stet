// The command `renew`: it lets a patron keep a cartridge for longer.
import time
import ./history
import ./ledger
import ./loan { LoanDays }
import ./output

pub fn renew(folder: Path, name: Str, days: LoanDays?) {
  var news = ""
  _ = ledger.change(folder, (edit saved) => {
    id = saved.find_or_refuse(name)
    if not saved.accounts[id.patron].renew(id.at, days, time.date(Clock.now())) {
      fail history.cannot_be("renewed", id, saved.order(id).stage)
    }

    news = "Order {name} is due {saved.order(id).present_loan().due}.\n"
  })

  output.print(news)
}
