// A patron's orders in plain words, for answering their questions.
import time
import ./account { Account, Item, Stage }
import ./failure { Failure }
import ./ledger { OrderId }
import ./patron { PatronId }

pub table describe(stage: Stage) -> Str {
  :ordered            => "on order"
  :ready              => "ready to mail"
  :mailed             => "out"
  :returned           => "returned"
  :lost               => "lost"
  :failed             => "failed"
  :scrapped           => "scrapped"
  :written_off        => "written off"
  :returned_late      => "returned late"
  :lost_after_reading => "lost after reading"
}

// The refusal of an order that's at the wrong stage to be lost or renewed.
pub fn cannot_be(done: Str, id: OrderId, stage: Stage) -> Failure {
  :refused("order {id.name()} is on record as {describe(stage)}, so it can't be {done}")
}

pub fn report(patron: PatronId, account: Account) -> Text {
  var text = ""
  for at, order in account.orders {
    name = OrderId { patron, at }.name()
    text.add("Order {name}, placed {time.date(order.placed)}: {describe(order.stage)}")
    if order.cartridge is some(cartridge) { text.add(", cartridge {cartridge}") }
    if order.mailing_list is some(list) { text.add(", mailing list {list}") }
    if order.stage is :mailed {
      loan = order.present_loan()
      text.add(", due {loan.due}")
      if loan.reminded is some(day) { text.add(", reminded {day}") }
    }

    text.add("\n{contents(order.items)}")
    for book in order.not_loaded { text.add("  {book} wasn't loaded\n") }
  }

  text
}

pub fn contents(items: [Item]) -> Text {
  items.map(item => "  {item.book} {item.title}\n").join("")
}
