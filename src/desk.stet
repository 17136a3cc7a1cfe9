// The changes that a run makes to the ledger. Each adds lines to `news`, to tell the staff.
import ./account { Account }
import ./catalog { BookId, Catalog }
import ./choose
import ./duplication { Progress }
import ./ledger { Ledger, OrderId }
import ./patron { Patron }

// Fills each of a patron's free places, as long as there's something to send.
pub fn order_cartridges(
  edit ledger: Ledger,
  patron: Patron,
  catalog: Catalog,
  now: Moment,
  edit news: Text,
) {
  edit account = ledger.accounts.get_or_insert(patron.id, Account())
  while account.has_room(patron) {
    items = choose.next_cartridge(account, patron, catalog)
    if items.is_empty() { return }

    name = OrderId { patron: patron.id, at: account.orders.size }.name()
    account.place(patron, catalog, items, now)
    news.add("Order {name} is for {patron.name}, with {items.size.with_noun("book", "books")}.\n")
  }
}

// An order that the duplicator hasn't finished, as far as the ledger knows.
pub data Job { id: OrderId, books: List<BookId> }

pub fn jobs(ledger: Ledger) -> List<Job> {
  var all = List<Job>()
  for patron, account in ledger.accounts {
    for at, order in account.orders {
      if order.stage is :ordered {
        all.push(Job { id: OrderId { patron, at }, books: order.books() })
      }
    }
  }

  all
}

pub fn record_progress(edit ledger: Ledger, id: OrderId, progress: Progress, edit news: Text) {
  edit account = ledger.accounts[id.patron]
  match progress {
    :working => {}
    :failed => if account.record_failure(id.at) { news.add("Order {id.name()} failed.\n") }
    :done(made) => {
      if not account.record_copy(id.at, made.cartridge, made.loaded.map(book => BookId(book))) {
        return
      }

      order = account.orders[id.at]
      for book in order.not_loaded { news.add("Order {id.name()} couldn't load {book}.\n") }
      news.add(
        if order.stage is :ready {
          "Order {id.name()} is on cartridge {made.cartridge}.\n"
        } else {
          "Order {id.name()} is scrapped, as it wasn't copied as asked. Erase cartridge {made.cartridge}.\n"
        }
      )
    }
  }
}
