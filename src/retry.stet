// Whether a recording that has been set aside is tried again, once its week is over. That's decided
// by planning the patron's next orders with it and without it.
import ./account { Account }
import ./catalog { BookId, Catalog }
import ./choose
import ./patron { Patron }

// Returns the recordings to keep off the orders for the patron's free places.
pub fn passed_over(account: Account, patron: Patron, catalog: Catalog, now: Moment) -> Set<BookId> {
  failures = account.latest_failures()
  if failures.is_empty() { return Set() }

  var passed = Set<BookId>(), planned = plan(account, patron, catalog, now, passed), at = 0
  while at < planned.size {
    book = copy planned[at]
    at += 1
    volume = catalog.volume_of(book) else continue
    if not failures.has(book) { continue }

    recordings = best_first(catalog.recordings_of(volume), failures)
    rank = recordings.find(book) else panic("a planned book can be copied")
    if rank == 0 { continue }

    // It makes way if a better recording would then be chosen.
    wider = passed.union(Set.of(recordings[rank..]))
    other_plan = plan(account, patron, catalog, now, wider)
    if other_plan.any(id => recordings.has(id)) {
      passed = wider
      planned = other_plan
      at = 0
    }
  }

  // A try that's left off a cartridge with other books on it brings no repair, so the same thing
  // could keep a larger book away every time.
  all = Set.of(failures.keys())
  if planned.any(book => not all.has(book)) and have_had_turn(account, patron, catalog, all) {
    first = plan(account, patron, catalog, now, all).first() else return passed
    if not planned.has(first) and is_awaited(account, patron, catalog, first) { return all }
  }

  passed
}

// Returns the books that would fill the patron's free places.
fn plan(
  take account: Account,
  patron: Patron,
  catalog: Catalog,
  now: Moment,
  passed: Set<BookId>,
) -> List<BookId> {
  var books = List<BookId>()
  while account.has_room(patron) and not account.is_paused() {
    items = choose.next_cartridge(account, patron, catalog, now, passed)
    if items.is_empty() { break }

    account.place(patron, catalog, items, now)
    for item in items { books.push(item.book) }
  }

  books
}

// Those that were never set aside come first, and then the oldest failure. Ties keep their order.
fn best_first(recordings: [BookId], failures: Map<BookId, Moment>) -> List<BookId> {
  recordings.filter(id => not failures.has(id))
    + recordings.filter(id => failures.has(id)).sorted_by(id => failures[id])
}

// One of these recordings was left off a cartridge that was kept, and no later one has had an
// awaited book.
fn have_had_turn(account: Account, patron: Patron, catalog: Catalog, tried: Set<BookId>) -> Bool {
  for order in reverse account.orders {
    if not order.stage.delivers { continue }
    if order.not_loaded.any(book => tried.has(book)) { return true }
    if order.items.any(item => is_awaited(account, patron, catalog, item.book)) { return false }
  }

  false
}

// Any other book only suits a taste, so another will do as well.
fn is_awaited(account: Account, patron: Patron, catalog: Catalog, book: BookId) -> Bool {
  catalog.volume_of(book) is not none
    or patron.wishes.any(wish => wish.book == book)
    or account.orders.any(order => order.stage.is_missing and order.books().has(book))
}
