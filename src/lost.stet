// The command `lost`: it records a cartridge as lost, so that its books go first on the next one.
import ./circulation { Circulation }
import ./desk
import ./failure { Failure }
import ./history
import ./ledger
import ./output

pub fn report_lost(folder: Path, server: Circulation, name: Str) {
  // A cartridge that has just come back isn't lost, and its books mustn't be sent again.
  returns = server.returns_after(ledger.load(folder).last_return)

  var news = ""
  _ = ledger.change(folder, (edit saved) => {
    desk.record_returns(edit saved, returns, edit news)
    id = saved.find(name) else fail Failure.refused("there's no order {name}")
    _ = saved.accounts[id.patron].record_loss(id.at)

    order = saved.order(id)
    if order.stage is not :lost {
      fail Failure.refused(
        "order {name} is on record as {history.describe(order.stage)}, so it can't be lost"
      )
    }

    news.add("Order {name} is lost. The next run puts its books ahead of any others:\n")
    news.add(history.contents(order))
  })

  output.print(news)
}
