// What a patron's failed copies say about the recordings. Failures are counted only here. Without
// these rules, one damaged recording could spoil every cartridge for that patron.
import ./account { Account, Order }
import ./catalog { BookId }

const week = 24h * 7

pub type Faults {
  pub readonly set_aside: Set<BookId> = Set(),  // the books whose week of rest isn't over

  // Each book that has ever been set aside, with the time of its latest failure.
  pub readonly suspects: Map<BookId, Moment> = Map(),

  // The positions of the orders that a book's third or later failure has spoiled.
  pub readonly spoiled_tries: Set<Size> = Set(),
  tallies: Map<BookId, Tally> = Map(),
  halving: Halving = Halving {},
}

// The two ways in which a failure can be put down to a book.
data Tally { left_off: Int = 0, failed_alone: Int = 0 }

pub fn Faults.new(account: Account, now: Moment) -> Faults {
  var faults = Faults {}
  for at, order in account.orders {
    for book in order.books_at_fault() { faults.blame(book, at, order, now) }
    faults.halving.follow(order)
  }

  faults
}

fn Faults.blame(edit self, book: BookId, at: Size, order: Order, now: Moment) {
  edit tally = @tallies.get_or_insert(book, Tally {})
  edit of_this_kind = if order.stage is :failed { tally.failed_alone } else { tally.left_off }
  of_this_kind += 1

  // A book is set aside when it fails the same way again, however long after. The two kinds are
  // counted apart, since a first outright failure may be a jam, and is always tried again.
  is_repeat = of_this_kind >= 2
  recorded = order.report_time()
  if is_repeat and now - week < recorded <= now { @set_aside.add(book) }

  // From then on, a failure of either kind is its latest, even one that starts no new week.
  if is_repeat or @suspects.has(book) { @suspects[book] = recorded }

  // Both kinds add up here. A cartridge that was kept without the book wasn't spoiled.
  if tally.left_off + tally.failed_alone >= 3 and order.stage is :failed | :scrapped {
    @spoiled_tries.add(at)
  }
}

// Returns how many books an order may have if this is one of them, or none if there's no limit.
pub fn Faults.size_limit(self, book: BookId) -> Size? { @halving.limits.get(book) }

// The duplicator doesn't say which book failed an order outright. So here that counts against all
// of them, and from a book's second such failure on, its next order is half the size. A bad
// recording ends up alone, and the good ones get through.
data Halving {
  failed_once: Set<BookId> = Set(),
  failed_alone: Set<BookId> = Set(),
  limits: Map<BookId, Size> = Map(),
}

fn Halving.follow(edit self, order: Order) {
  if order.stage is :failed {
    @failed_alone.extend(order.books_at_fault())
    for item in order.items {
      if not @failed_once.add(item.book) { @limits[item.book] = max(order.items.size / 2, 1) }
    }
  } else if @was_only_a_jam(order) {
    self = Halving {}
  }
}

// If a book that failed alone has loaded after all, the machine was at fault.
fn Halving.was_only_a_jam(self, order: Order) -> Bool {
  if @failed_alone.is_empty() or order.stage is :ordered { return false }
  order.items.any(item => @failed_alone.has(item.book))
}
