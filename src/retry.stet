// Whether a recording that has been set aside is tried again, once its week is over. That's decided
// by planning the patron's next orders with it and without it.
import ./account { Account }
import ./catalog { BookId, Catalog, Volumes }
import ./choose
import ./draft { Draft }
import ./faults { Faults }
import ./patron { Patron }

// Returns the recordings to keep off the orders for the patron's free places. A weekly try gives
// way to a better recording of its volume, and all of the tries give way to an awaited book.
pub fn passed_over(account: Account, patron: Patron, catalog: Catalog, now: Moment) -> Set<BookId> {
  suspects = Set.of(Faults(account, now).suspects.keys())
  if suspects.is_empty() { return Set() }

  planner = Planner { account, patron, catalog, now }
  plan = planner.plan_with_best_recordings()
  if planner.crowds_out_awaited_book(plan, suspects) { suspects } else { plan.passed_over }
}

data Planner { account: read Account, patron: read Patron, catalog: read Catalog, now: Moment }

// The books that would fill the patron's free places, if some recordings were passed over.
data Plan { books: List<BookId>, passed_over: Set<BookId> }

fn Planner.plan_without(self, take passed_over: Set<BookId>) -> Plan {
  var trial = copy @account, books = List<BookId>()
  while trial.has_room(@patron) and not trial.is_paused() {
    items = choose.next_cartridge(trial, @patron, @catalog, @now, passed_over)
    if items.is_empty() { break }

    trial.place(@patron, @catalog, items, @now)
    for item in items { books.push(item.book) }
  }

  Plan { books, passed_over }
}

// ## Giving way to a better recording

// A try is passed over only if a better recording of its volume would then be chosen.
fn Planner.plan_with_best_recordings(self) -> Plan {
  draft = Draft(@account, @patron, @catalog, @now)
  var plan = @plan_without(Set())
  loop {
    doubtful = plan.books.flat_map(book => outranked(draft, book))
    if doubtful.is_empty() { return plan }

    alternative = @plan_without(Set.of(doubtful).union(plan.passed_over))
    still_sent = Set.of(alternative.books.map(book => @catalog.work_of(book)))
    replaced = doubtful.filter(book => still_sent.has(@catalog.work_of(book)))
    if replaced.is_empty() { return plan }

    plan = @plan_without(Set.of(replaced).union(plan.passed_over))
  }
}

// If a better recording of this one's volume could be sent, returns this one and any that are
// worse. The best were never set aside. The rest go by the oldest failure, and then the catalog's
// order.
fn outranked(draft: Draft, book: BookId) -> List<BookId> {
  volume = draft.catalog.volume_of(book) else return []
  sendable = draft.catalog.recordings_of(volume).filter(id => draft.can_send(id))
  suspects = draft.faults.suspects
  failed = sendable.filter(id => suspects.has(id)).sorted_by(id => suspects[id])
  rank = failed.find(book) else return []
  is_best = rank == 0 and failed.size == sendable.size
  if is_best { [] } else { copy failed[rank..] }
}

// ## Giving way to an awaited book

// A try that's left off a cartridge with other books on it brings no repair, so the same thing
// could keep a larger book away every time.
fn Planner.crowds_out_awaited_book(self, plan: Plan, suspects: Set<BookId>) -> Bool {
  has_other_books = plan.books.any(book => not suspects.has(book))
  if not has_other_books or not @went_short_since_awaited_book(suspects) { return false }

  first_otherwise = @plan_without(suspects).books.first() else return false
  not plan.books.has(first_otherwise) and @is_awaited(first_otherwise)
}

// A suspect was left off a cartridge that was kept, and no later one has had an awaited book.
fn Planner.went_short_since_awaited_book(self, suspects: Set<BookId>) -> Bool {
  for order in reverse @account.orders {
    if not order.stage.delivers { continue }
    if order.not_loaded.any(book => suspects.has(book)) { return true }
    if order.items.any(item => @is_awaited(item.book)) { return false }
  }

  false
}

// Any other book only suits a taste, so another will do as well.
fn Planner.is_awaited(self, book: BookId) -> Bool {
  @catalog.volume_of(book) is not none
    or @patron.wishes.any(wish => wish.book == book)
    or @account.orders.any(order => order.stage.is_missing and order.books().has(book))
}
