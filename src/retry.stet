// Whether a recording that has been set aside is tried again, once its week is over. That's decided
// by planning the patron's next orders with it and without it.
import ./account { Account }
import ./catalog { BookId, Catalog }
import ./choose
import ./draft { Draft }
import ./faults { Faults }
import ./patron { Patron }

// Returns the recordings to keep off the orders for the patron's free places.
pub fn passed_over(account: Account, patron: Patron, catalog: Catalog, now: Moment) -> Set<BookId> {
  failures = Faults(account, now).suspects
  if failures.is_empty() { return Set() }

  // A try makes way if a better recording of its volume would then be chosen.
  draft = Draft(account, patron, catalog, now)
  var passed = Set<BookId>(), planned = plan(account, patron, catalog, now, passed)
  loop {
    doubtful = planned.flat_map(book => outranked(draft, failures, book))
    if doubtful.is_empty() { break }

    others = plan(account, patron, catalog, now, Set.of(doubtful).union(passed))
    works = Set.of(others.map(book => catalog.work_of(book)))
    replaced = doubtful.filter(book => works.has(catalog.work_of(book)))
    if replaced.is_empty() { break }

    passed.extend(replaced)
    planned = plan(account, patron, catalog, now, passed)
  }

  // A try that's left off a cartridge with other books on it brings no repair, so the same thing
  // could keep a larger book away every time.
  all = Set.of(failures.keys())
  if planned.any(book => not all.has(book)) and have_had_turn(account, patron, catalog, all) {
    first = plan(account, patron, catalog, now, all).first() else return passed
    if not planned.has(first) and is_awaited(account, patron, catalog, first) { return all }
  }

  passed
}

// Returns the books that would fill the patron's free places.
fn plan(
  account: Account,
  patron: Patron,
  catalog: Catalog,
  now: Moment,
  passed: Set<BookId>,
) -> List<BookId> {
  var trial = copy account, books = List<BookId>()
  while trial.has_room(patron) and not trial.is_paused() {
    items = choose.next_cartridge(trial, patron, catalog, now, passed)
    if items.is_empty() { break }

    trial.place(patron, catalog, items, now)
    for item in items { books.push(item.book) }
  }

  books
}

// If a better recording of this one's volume could be sent, returns this one and any that are
// worse. The best were never set aside. The rest go by the oldest failure, and then the catalog's
// order.
fn outranked(draft: Draft, failures: Map<BookId, Moment>, book: BookId) -> List<BookId> {
  volume = draft.catalog.volume_of(book) else return []
  sendable = draft.catalog.recordings_of(volume).filter(id => draft.can_send(id))
  failed = sendable.filter(id => failures.has(id)).sorted_by(id => failures[id])
  rank = failed.find(book) else return []
  is_best = rank == 0 and failed.size == sendable.size
  if is_best { [] } else { copy failed[rank..] }
}

// One of these recordings was left off a cartridge that was kept, and no later one has had an
// awaited book.
fn have_had_turn(account: Account, patron: Patron, catalog: Catalog, tried: Set<BookId>) -> Bool {
  for order in reverse account.orders {
    if not order.stage.delivers { continue }
    if order.not_loaded.any(book => tried.has(book)) { return true }
    if order.items.any(item => is_awaited(account, patron, catalog, item.book)) { return false }
  }

  false
}

// Any other book only suits a taste, so another will do as well.
fn is_awaited(account: Account, patron: Patron, catalog: Catalog, book: BookId) -> Bool {
  catalog.volume_of(book) is not none
    or patron.wishes.any(wish => wish.book == book)
    or account.orders.any(order => order.stage.is_missing and order.books().has(book))
}
