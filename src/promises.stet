// What the library promises a patron, in the slowest and plainest terms. Only claims use these, and
// they call none of the code that they judge.
import time { Date, days_between }
import ./account { Account, Item, Order, Stage }
import ./catalog { Book, BookId, Catalog, Volume }
import ./circulation { Return }
import ./ledger { Ledger }
import ./patron { Patron, WishId }

// ## History is kept
// The rules on repeats and series are only as good as the history that they look at.

// An order only moves forward. It never gains a book, it loses none once it's loaded, and nothing
// about it changes once it's closed, except that a written-off one may come back, and that one
// which went missing after it was mailed may turn out to have been read.
pub spec fn is_kept(before: Order, after: Order) -> Bool {
  is_same_cartridge = after.items == before.items
    and after.cartridge == before.cartridge
    and after.not_loaded == before.not_loaded
    and after.reported == before.reported
    and after.batch == before.batch
  after.placed == before.placed and match before.stage {
    :ordered => after.items.all(item => before.items.has(item))
      and if before.came_back_early {
        after.came_back_early and after.stage is :ordered | :failed | :scrapped
      }
    :ready => is_same_cartridge and after.stage is not :ordered | :failed
    :mailed => is_same_cartridge
      and after.stage is not :ordered | :ready | :failed | :scrapped
      and after.mailing_list == before.mailing_list
    :written_off => after == before
      or after == Order { ..before, stage: :returned_late }
      or is_read_after_all(before, after)
    :lost => after == before or is_read_after_all(before, after)
    :returned | :returned_late | :lost_after_reading | :failed | :scrapped => after == before
  }
}

spec fn is_read_after_all(before: Order, after: Order) -> Bool {
  before.mailing_list is not none and after == Order { ..before, stage: :lost_after_reading }
}

pub spec fn keeps_history(before: Account, after: Account) -> Bool {
  before.orders.size <= after.orders.size
    and every at in 0..before.orders.size { is_kept(before.orders[at], after.orders[at]) }
}

pub spec fn keeps_every_history(before: Ledger, after: Ledger) -> Bool {
  every id, account in before.accounts {
    after.accounts.get(id) is some(later) and keeps_history(account, later)
  }
}

// An order is newly counted as read only if it was out or written off, and a return that's new to
// the ledger is for that order.
pub spec fn returns_only_scanned(before: Ledger, after: Ledger, scans: [Return]) -> Bool {
  every id, account in after.accounts {
    every at, order in account.orders {
      is_scanned = scans.any(scan => scan.id > before.last_return and scan.order == "{id}-{at + 1}")
      before.accounts.get(id) is some(earlier)
        and earlier.orders.get(at) is some(was)
        and match order.stage {
          :mailed => was.stage is :mailed
          :returned => was.stage is :returned or (was.stage is :mailed and is_scanned)
          :written_off => was.stage is :written_off
          :returned_late =>
            was.stage is :returned_late or (was.stage is :written_off and is_scanned)
          :lost_after_reading => was.stage is :lost_after_reading
          else => true
        }
    }
  }
}

// Every order that's at this stage was there already.
pub spec fn none_becomes(stage: Stage, before: Account, after: Account) -> Bool {
  every at, order in after.orders {
    if order.stage == stage { at < before.orders.size and before.orders[at].stage == stage }
  }
}

pub spec fn changes_only(at: Int, before: Account, after: Account) -> Bool {
  after.orders.size == before.orders.size
    and every other, order in before.orders { other == at or after.orders[other] == order }
}

// Whatever counts as read was on a mailing list, and so was whatever could come back.
pub spec fn counts_only_mailed(account: Account) -> Bool {
  every order in account.orders {
    if is_finished(order) or order.stage is :mailed | :written_off {
      order.mailing_list is not none
    }
  }
}

// ## No book twice

// Its books count as read.
pub spec fn is_finished(order: Order) -> Bool {
  order.stage is :returned | :returned_late | :lost_after_reading
}

// The order has been read, is with the patron or is on its way.
pub spec fn is_sent(order: Order) -> Bool {
  order.stage is :ordered | :ready | :mailed or is_finished(order)
}

// A book that has left the catalog is still the volume that it last was.
pub spec fn volume_in(catalog: Catalog, id: BookId) -> Volume? {
  if catalog.books.get(id) is some(book) { book.volume } else { catalog.former_volumes.get(id) }
}

// Two recordings of one volume of a series are the same book.
pub spec fn is_same_book(catalog: Catalog, a: BookId, b: BookId) -> Bool {
  a == b or (volume_in(catalog, a) is not none and volume_in(catalog, a) == volume_in(catalog, b))
}

pub spec fn has_book(catalog: Catalog, items: [Item], book: BookId) -> Bool {
  items.any(item => is_same_book(catalog, item.book, book))
}

pub spec fn has_had(account: Account, patron: Patron, catalog: Catalog, book: BookId) -> Bool {
  patron.has_read.any(id => is_same_book(catalog, id, book))
    or account.orders.any(order => is_sent(order) and has_book(catalog, order.items, book))
}

spec fn has_repeat(catalog: Catalog, order: Order, book: BookId, wish_id: WishId) -> Bool {
  order.items.any(item => is_same_book(catalog, item.book, book) and item.repeat == wish_id)
}

// The patron has asked for the book again, that wish hasn't been met, and no copy is on its way or
// at home. A wish whose copy was lost or written off still stands, for any recording, even if it
// has left their list.
pub spec fn is_repeat_due(
  account: Account,
  patron: Patron,
  catalog: Catalog,
  book: BookId,
  wish_id: WishId,
) -> Bool {
  is_wished = patron.wishes.any(wish => wish.again and wish.id == wish_id and wish.book == book)
  was_lost = account.orders.any(
    order => order.stage is :lost | :written_off and has_repeat(catalog, order, book, wish_id)
  )
  is_met = account.orders.any(order => is_sent(order) and has_repeat(catalog, order, book, wish_id))
  is_out = account.orders.any(
    order => order.stage is :ordered | :ready | :mailed and has_book(catalog, order.items, book)
  )
  (is_wished or was_lost) and not is_met and not is_out
}

pub spec fn is_due(account: Account, patron: Patron, catalog: Catalog, item: Item) -> Bool {
  wish_id = item.repeat else return not has_had(account, patron, catalog, item.book)
  is_repeat_due(account, patron, catalog, item.book, wish_id)
}

// The catalog and the patron's record can change after an order, so it's judged again when it's
// mailed, against what has really gone out.
pub spec fn is_still_due(account: Account, patron: Patron, catalog: Catalog, item: Item) -> Bool {
  not is_read_elsewhere(patron, catalog, item) and not is_second_copy(account, catalog, item)
}

pub spec fn is_read_elsewhere(patron: Patron, catalog: Catalog, item: Item) -> Bool {
  item.repeat is none and patron.has_read.any(id => is_same_book(catalog, id, item.book))
}

pub spec fn is_second_copy(account: Account, catalog: Catalog, item: Item) -> Bool {
  account.orders.any(order => match order.stage {
    :mailed => has_book(catalog, order.items, item.book)
    :returned | :returned_late | :lost_after_reading => if item.repeat is some(wish_id) {
      has_repeat(catalog, order, item.book, wish_id)
    } else {
      has_book(catalog, order.items, item.book)
    }
    else => false
  })
}

pub spec fn are_distinct(catalog: Catalog, items: [Item]) -> Bool {
  every later in 0..items.size {
    every earlier in 0..later {
      not is_same_book(catalog, items[earlier].book, items[later].book)
    }
  }
}

// Over a patron's whole history, each further copy of a recording has a wish of its own. Only one
// that was lost or written off may be followed without, and then it may be read after all.
pub spec fn has_no_unasked_copy(account: Account) -> Bool {
  every later in 0..account.orders.size {
    every earlier in 0..later { may_follow(account.orders[earlier], account.orders[later]) }
  }
}

pub spec fn may_follow(earlier: Order, later: Order) -> Bool {
  if is_sent(earlier)
      and earlier.stage is not :returned_late | :lost_after_reading
      and (is_sent(later) or later.stage is :lost | :written_off) {
    every first in earlier.items {
      every second in later.items {
        first.book != second.book or (second.repeat is not none and second.repeat != first.repeat)
      }
    }
  } else {
    true
  }
}

// The same, as the patron would count: of the copies of a book that have gone out to them, in any
// recordings, no two have the same excuse. At most one is a first copy, and one is for each wish.
// A copy that came back late or is lost after reading doesn't count here, as its replacement may
// have gone out before then.
pub spec fn has_no_unasked_book(account: Account, catalog: Catalog) -> Bool {
  every a, one in account.orders {
    every b, other in account.orders {
      if one.stage is :mailed | :returned and other.stage is :mailed | :returned {
        every i, first in one.items {
          every j, second in other.items {
            (a == b and i == j)
              or first.repeat != second.repeat
              or not is_same_book(catalog, first.book, second.book)
          }
        }
      }
    }
  }
}

// Whatever has come back late or is lost after reading is on this cartridge only for a wish that it
// didn't meet.
pub spec fn respects_late_reading(account: Account, catalog: Catalog, items: [Item]) -> Bool {
  every order in account.orders {
    every item in items {
      if order.stage is :returned_late | :lost_after_reading
          and has_book(catalog, order.items, item.book) {
        item.repeat is some(wish_id) and not has_repeat(catalog, order, item.book, wish_id)
      }
    }
  }
}

// ## Overdue cartridges

// An order from an older ledger has no loan, and has had no reminder.
pub spec fn reminder_of(order: Order) -> Date? { (try order.loan).reminded }

pub spec fn days_until_due(order: Order, today: Date) -> Int {
  loan = order.loan else return days_between(today, time.date(order.placed)) + 42
  days_between(today, loan.due)
}

pub spec fn first_loan_days(order: Order) -> Int {
  if order.loan is some(loan) { loan.days } else { 42 }
}

pub spec fn is_owed_reminder(order: Order, today: Date) -> Bool {
  order.stage is :mailed and days_until_due(order, today) < 0 and reminder_of(order) is none
}

pub spec fn may_write_off(order: Order, today: Date) -> Bool {
  order.stage is :mailed and reminder_of(order) is some(day) and days_between(day, today) >= 28
}

// Every reminder that's on record was there already, with the same date.
pub spec fn has_no_new_reminder(before: Account, after: Account) -> Bool {
  every at, order in after.orders {
    reminder_of(order) is none
      or (at < before.orders.size and reminder_of(before.orders[at]) == reminder_of(order))
  }
}

pub spec fn must_pause(account: Account) -> Bool { account.write_offs >= 3 }

// ## Series in order

pub spec fn is_volume(catalog: Catalog, id: BookId, series: Text, number: Int) -> Bool {
  volume_in(catalog, id) is some(volume) and volume.series == series and volume.number == number
}

pub spec fn has_volume(catalog: Catalog, items: [Item], series: Text, number: Int) -> Bool {
  items.any(item => is_volume(catalog, item.book, series, number))
}

pub spec fn has_read_volume(
  account: Account,
  patron: Patron,
  catalog: Catalog,
  series: Text,
  number: Int,
) -> Bool {
  patron.has_read.any(id => is_volume(catalog, id, series, number))
    or account.orders.any(
      order => is_finished(order) and has_volume(catalog, order.items, series, number)
    )
}

// Every volume before one on the cartridge has been read, or plays before it.
pub spec fn is_in_order(account: Account, patron: Patron, catalog: Catalog, items: [Item]) -> Bool {
  every at in 0..items.size {
    if volume_in(catalog, items[at].book) is some(volume) {
      every number in 1..volume.number {
        has_read_volume(account, patron, catalog, volume.series, number)
          or has_volume(catalog, items[..at], volume.series, number)
      }
    }
  }
}

// ## Series that are renamed or renumbered

// Some of the recordings that were noted in the series `from` are still in the catalog. All of
// those are now in the series `to`, and their numbers have moved by `shift`.
pub spec fn has_moved_whole(
  noted: Map<BookId, Volume>,
  books: Map<BookId, Book>,
  from: Text,
  to: Text,
  shift: Int,
) -> Bool {
  (any id, was in noted { was.series == from and books.has(id) }) and every id, was in noted {
    if was.series == from and books.get(id) is some(book) {
      book.volume is some(now) and now.series == to and now.number == was.number + shift
    }
  }
}

// A recording that was noted in this series is still in the catalog, but not as that volume.
pub spec fn has_changed(
  noted: Map<BookId, Volume>,
  books: Map<BookId, Book>,
  series: Text,
) -> Bool {
  any id, was in noted {
    was.series == series and books.get(id) is some(book) and book.volume != was
  }
}

// ## Overwritten cartridges

// Another copy was recorded on its barcode later, whatever has become of that order.
pub spec fn is_overwritten(ledger: Ledger, order: Order) -> Bool {
  any _, account in ledger.accounts { account.orders.any(other => overwrites(other, order)) }
}

pub spec fn overwrites(later: Order, earlier: Order) -> Bool {
  later.cartridge is not none
    and later.cartridge == earlier.cartridge
    and if later.batch == earlier.batch {
      (later.reported else later.placed) > (earlier.reported else earlier.placed)
    } else {
      later.batch > earlier.batch
    }
}

// ## The limit

pub spec fn cartridges_out(account: Account) -> Int {
  account.orders.count(order => order.stage is :mailed)
}

pub spec fn out_or_on_order(account: Account) -> Int {
  account.orders.count(order => order.stage is :ordered | :ready | :mailed)
}

// ## Exclusions and space

// The catalog has every one of the books, and the patron has excluded none of them.
pub spec fn is_welcome(patron: Patron, catalog: Catalog, items: [Item]) -> Bool {
  every item in items {
    catalog.books.get(item.book) is some(book)
      and every topic in patron.exclusions { not book.topics.has(topic) }
  }
}

// A book that the catalog lacks might be on any topic.
pub spec fn has_no_excluded_book(patron: Patron, catalog: Catalog, items: [Item]) -> Bool {
  patron.exclusions.is_empty() or is_welcome(patron, catalog, items)
}

pub spec fn megabytes(catalog: Catalog, items: [Item]) -> Int {
  items.sum(item => if catalog.books.get(item.book) is some(book) {
    Int(book.megabytes)
  } else {
    0
  })
}

// ## All of them together

pub spec fn may_order(account: Account, patron: Patron, catalog: Catalog, items: [Item]) -> Bool {
  are_distinct(catalog, items)
    and items.all(item => is_due(account, patron, catalog, item))
    and is_in_order(account, patron, catalog, items)
    and is_welcome(patron, catalog, items)
    and megabytes(catalog, items) <= patron.space
}

pub spec fn may_mail(account: Account, patron: Patron, catalog: Catalog, items: [Item]) -> Bool {
  are_distinct(catalog, items)
    and items.all(item => is_still_due(account, patron, catalog, item))
    and is_in_order(account, patron, catalog, items)
    and is_welcome(patron, catalog, items)
}
