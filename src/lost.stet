// The command `lost`: it records a cartridge as lost, so that its books go first on the next one,
// unless the patron had read them.
import ./account { Account }
import ./catalog { Volumes }
import ./circulation { Circulation }
import ./copies
import ./desk
import ./failure { Failure }
import ./history
import ./ledger { Ledger, OrderId }
import ./output

pub fn report_lost(folder: Path, server: Circulation, name: Str, was_read: Bool) {
  claim before Account.record_loss { not was_read }
  claim before Account.record_loss_after_reading { was_read and desk.record_returns returned _ }

  // A cartridge that has just come back isn't lost, and its books mustn't be sent again.
  returns = server.returns_after(ledger.load(folder).last_return)

  var news = ""
  _ = ledger.change(folder, (edit saved) => {
    desk.record_returns(edit saved, returns, edit news)
    id = saved.find_or_refuse(name)
    if was_read {
      lose_after_reading(edit saved, id)
      news.add("Order {name} is lost, and its books count as read:\n")
      news.add(history.contents(saved.order(id).items))
    } else {
      lose(edit saved, id)
      news.add(loss_notice(saved, id))
    }
  })

  output.print(news)
}

fn lose(edit saved: Ledger, id: OrderId) {
  _ = saved.accounts[id.patron].record_loss(id.at)
  stage = saved.order(id).stage
  if stage is not :lost { fail history.cannot_be("lost", id, stage) }
}

fn loss_notice(saved: Ledger, id: OrderId) -> Text {
  account = saved.accounts[id.patron]
  owed = saved.order(id).items
    .filter(item => not copies.is_met(account, saved, saved.work_of(item.book), item.repeat))
  if owed.is_empty() {
    return "Order {id.name()} is lost. Its books have been read, so they won't be sent again.\n"
  }

  "Order {id.name()} is lost. The next run puts its books ahead of any others:\n"
    + history.contents(owed)
}

fn lose_after_reading(edit saved: Ledger, id: OrderId) {
  _ = saved.accounts[id.patron].record_loss_after_reading(id.at)
  stage = saved.order(id).stage
  match stage {
    :lost_after_reading => {}
    :ready | :lost =>
      fail Failure.refused("order {id.name()} was never mailed, so its books can't count as read")
    else => fail history.cannot_be("lost", id, stage)
  }
}
