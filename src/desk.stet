// The changes that the commands make to the ledger. Each adds lines to `news`, to tell the staff.
import printf
import time { Date }
import ./account { Account }
import ./barcodes
import ./catalog { BookId, Catalog }
import ./choose
import ./circulation { Library, MissingRecord, Return }
import ./duplication { Progress }
import ./history
import ./inspect { Flaw }
import ./ledger { Ledger, OrderId }
import ./patron { Patron }
import ./promises { keeps_every_history, keeps_history, returns_only_scanned }
import ./retry

pub fn note_volumes(edit ledger: Ledger, edit catalog: Catalog, edit news: Text) {
  for book in catalog.recall_volumes(edit ledger.volumes) {
    news.add("Check {book}: it has left the catalog, and its series has changed.\n")
  }
}

// Only a return that's out of the ordinary is news.
pub fn record_returns(edit ledger: Ledger, scans: [Return], edit news: Text) {
  claim keeps_every_history(old ledger, ledger)
  claim returns_only_scanned(old ledger, ledger, scans)

  // No return is handled again, and none that's still to come is passed over.
  claim every scan in scans { scan.id <= ledger.last_return }
  claim ledger.last_return >= old ledger.last_return
  claim ledger.last_return == old ledger.last_return
    or scans.any(scan => scan.id == ledger.last_return)

  for item in scans {
    invariant keeps_every_history(old ledger, ledger)
    invariant ledger.last_return >= old ledger.last_return
    invariant returns_only_scanned(old ledger, ledger, scans)

    if item.id <= ledger.last_return { continue }  // Another run got there first.
    ledger.last_return = item.id

    id = ledger.find(item.order) else {
      news.add("A return names {printf.replace_control_chars(item.order)}, which isn't an order.\n")
      continue
    }

    edit account = ledger.accounts[id.patron]
    if not account.record_return(id.at) {
      stage = account.orders[id.at].stage
      if stage is not :returned | :returned_late {
        news.add("Order {id.name()} came back, but stays on record as {history.describe(stage)}.\n")
      }
    } else if account.orders[id.at].stage is :returned_late {
      news.add("Order {id.name()} came back late.\n")
    } else if account.orders[id.at].stage is :scrapped {
      news.add(unmailed_return_notice(id))
    } else if account.orders[id.at].stage is :ordered {
      news.add("Order {id.name()} came back without being mailed, so it will be scrapped.\n")
    }
  }
}

// Its cartridge may hold someone else's books by now, so nobody is told to erase it.
fn unmailed_return_notice(id: OrderId) -> Text {
  "Order {id.name()} is scrapped, as it came back without being mailed.\n"
}

// This needs no patron's record, so it goes on for one who has left the circulation server.
pub fn write_off_overdue(edit ledger: Ledger, today: Date, edit news: Text) {
  claim keeps_every_history(old ledger, ledger)

  for id in ledger.orders_where(order => order.stage is :mailed) {
    invariant keeps_every_history(old ledger, ledger)

    if ledger.accounts[id.patron].write_off(id.at, today) {
      news.add("Order {id.name()} is written off, as it's overdue.\n")
    }
  }
}

// Scraps a patron's loaded cartridges that mustn't be mailed, which frees their places and books.
pub fn scrap_flawed(edit ledger: Ledger, patron: Patron, library: Library, edit news: Text) {
  claim keeps_every_history(old ledger, ledger)

  edit account = ledger.accounts.get(patron.id) else return
  spec before = account
  for at in 0..account.orders.size {
    invariant keeps_history(before, account)

    if account.orders[at].stage is not :ready { continue }
    if inspect.find_flaw(account, patron, library.catalog, account.orders[at].items) is some(flaw) {
      scrap_or_hold(edit account, OrderId { patron: patron.id, at }, flaw, library, edit news)
    }
  }
}

// Scrapping can't be undone, so a cartridge waits while its book's record may only be unreadable.
pub fn scrap_or_hold(
  edit account: Account,
  id: OrderId,
  flaw: Flaw,
  library: Library,
  edit news: Text,
) {
  if flaw is :unknown(book) and library.may_have_left_out(book) {
    news.add(hold_notice(id, MissingRecord.book(book).describe()))
    return
  }

  account.scrap(id.at)
  news.add(scrap_notice(id, account, flaw.describe()))
}

// Scraps the loaded cartridges whose barcodes have been used again, and returns their orders.
pub fn scrap_doubtful(edit ledger: Ledger, edit news: Text) -> List<OrderId> {
  claim keeps_every_history(old ledger, ledger)

  scrapped = barcodes.doubtful_on_shelf(ledger)
  for id in scrapped {
    invariant keeps_every_history(old ledger, ledger)

    edit account = ledger.accounts[id.patron]
    account.scrap(id.at)
    news.add(scrap_notice(id, account, barcodes.reason))
  }

  scrapped
}

pub fn hold_notice(id: OrderId, reason: Str) -> Text { "Order {id.name()} is held, as {reason}.\n" }

fn scrap_notice(id: OrderId, account: Account, reason: Str) -> Text {
  "Order {id.name()} is scrapped, as {reason}. Erase cartridge {account.orders[id.at].barcode()}.\n"
}

// Fills each of a patron's free places, as long as there's something to send. Returns how many
// orders that took.
pub fn order_cartridges(
  edit ledger: Ledger,
  patron: Patron,
  catalog: Catalog,
  now: Moment,
  edit news: Text,
) -> Int {
  claim keeps_every_history(old ledger, ledger)

  edit account = ledger.accounts.get_or_insert(patron.id, Account())
  spec before = account
  size_before = account.orders.size
  passed_over = retry.passed_over(account, patron, catalog, now)
  while account.has_room(patron) and not account.is_paused() {
    invariant keeps_history(before, account)

    items = choose.next_cartridge(account, patron, catalog, now, passed_over)
    if items.is_empty() { break }

    name = OrderId { patron: patron.id, at: account.orders.size }.name()
    account.place(patron, catalog, items, now)
    news.add("Order {name} is for {patron.name}, with {items.size.with_noun("book", "books")}.\n")
  }

  account.orders.size - size_before
}

// Records what one round of polling found, as a new batch.
pub fn record_reports(
  edit ledger: Ledger,
  reports: [(OrderId, Progress)],
  now: Moment,
  edit news: Text,
) {
  claim keeps_every_history(old ledger, ledger)

  batch = ledger.batches + 1
  ledger.batches = batch
  for (id, progress) in reports {
    invariant keeps_every_history(old ledger, ledger)

    record_report(edit ledger, id, progress, batch, now, edit news)
  }
}

fn record_report(
  edit ledger: Ledger,
  id: OrderId,
  progress: Progress,
  batch: Size,
  now: Moment,
  edit news: Text,
) {
  claim keeps_every_history(old ledger, ledger)

  ledger.fail_if_replaced(id, "during the run")
  edit account = ledger.accounts[id.patron]
  match progress {
    :working => {}
    :failed => if account.record_failure(id.at, now) { news.add("Order {id.name()} failed.\n") }
    :done(made) => {
      loaded = made.loaded.map(book => BookId(book))
      if not account.record_copy(id.at, made.cartridge, loaded, batch, now) { return }

      order = account.orders[id.at]
      for book in order.not_loaded { news.add("Order {id.name()} couldn't load {book}.\n") }
      if order.stage is :ready {
        news.add("Order {id.name()} is on cartridge {made.cartridge}.\n")
      } else if order.came_back_early {
        news.add(unmailed_return_notice(id))
      } else {
        news.add(scrap_notice(id, account, "it wasn't copied as asked"))
      }
    }
  }
}
