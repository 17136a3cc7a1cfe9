// Which books go on a patron's next cartridge. This only says what's best: the draft decides what's
// allowed.
import ./account { Account, Item }
import ./catalog { BookId, Catalog, Topic }
import ./draft { Draft }
import ./patron { Patron, WishId }
import ./promises { may_order }

// A book that the patron is waiting for by name.
pub data Request { book: BookId, repeat: WishId? }

// Replacements come first, then wishes, then what was on a failed order, then the series that
// they're reading, and then their tastes. The result is empty if there's nothing to send.
pub fn next_cartridge(
  account: Account,
  patron: Patron,
  catalog: Catalog,
  now: Moment,
  passed_over: Set<BookId> = Set(),
) -> List<Item> {
  claim may_order(account, patron, catalog, result)

  var draft = Draft(account, patron, catalog, now, passed_over)
  for request in requests(draft) {
    _ = offer_after_earlier_volumes(edit draft, request.book, request.repeat)
  }

  begun = series_begun(account, catalog)
  retry_failed(edit draft, begun + patron.tastes)
  take_turns(edit draft, begun, first: 0)

  // Each cartridge starts with a different taste, in case there's no room for them all.
  take_turns(edit draft, patron.tastes, first: next_turn(draft, now))
  draft.items
}

// This includes those that have been met since, which the draft refuses.
pub fn requests(draft: Draft) -> List<Request> {
  var all = List<Request>()
  for order in draft.account.orders {
    if not order.stage.is_missing { continue }
    for item in order.items {
      all.push(Request { book: replacement(draft, item.book), repeat: item.repeat })
    }
  }

  for wish in draft.patron.wishes {
    all.push(Request { book: wish.book, repeat: if wish.again { wish.id } else { none } })
  }

  all
}

// Returns the lost recording, unless that can't be sent and another of its volume can.
fn replacement(draft: Draft, lost: BookId) -> BookId {
  if draft.can_send(lost) { return lost }
  volume = draft.catalog.volume_of(lost) else return lost
  draft.catalog.recordings_of(volume).first_where(id => draft.can_send(id)) else lost
}

// Returns the series of which a volume has been read on a cartridge, the latest first.
fn series_begun(account: Account, catalog: Catalog) -> List<Topic> {
  var begun = Set<Topic>()
  for order in reverse account.orders {
    if not order.stage.is_read { continue }
    for item in order.items {
      if catalog.volume_of(item.book) is some(volume) { begun.add(:series(volume.series)) }
    }
  }

  begun.keys()
}

// Adds the books of orders that failed outright, unless the patron has since lost interest.
fn retry_failed(edit draft: Draft, interests: [Topic]) {
  for order in draft.account.orders {
    if order.stage is not :failed { continue }
    for item in order.items {
      if is_of_interest(draft.catalog, item.book, interests) { _ = draft.offer(item.book) }
    }
  }
}

// A volume may have been chosen only to lead up to a later one.
fn is_of_interest(catalog: Catalog, id: BookId, interests: [Topic]) -> Bool {
  volume = catalog.volume_of(id) else return has_topic(catalog, id, interests)
  catalog.shelf(:series(volume.series)).any(listing => has_topic(catalog, listing.book, interests))
}

fn has_topic(catalog: Catalog, id: BookId, topics: [Topic]) -> Bool {
  catalog.books.get(id) is some(book) and book.topics.any(topic => topics.has(topic))
}

// Each order takes the next turn, but one that's spoiled by a book's third or later failure hands
// that on to its repair. Otherwise a weekly try could use up the same taste's turn every time.
fn next_turn(draft: Draft, now: Moment) -> Size {
  var turns = Turns {}
  for at, order in draft.account.orders {
    turn = turns.use_one(order.placed)
    if draft.faults.spoiled_tries.has(at) { turns.handed_on.push((turn, order.report_time())) }
  }

  turns.use_one(now)
}

type Turns { used: Size = 0, handed_on: List<(Size, Moment)> = [] }

fn Turns.use_one(edit self, now: Moment) -> Size {
  if @handed_on.find_where(((_, since)) => since <= now) is some(at) {
    return @handed_on.remove(at).0
  }

  @used += 1
  @used - 1
}

// The topics take turns to add a book from their shelves, until none has one that fits.
fn take_turns(edit draft: Draft, topics: [Topic], first: Size) {
  var positions = List.filled(topics.size, Size(0)), has_added = true
  while has_added {
    has_added = false
    for turn in 0..topics.size {
      at = (first + turn) % topics.size
      if add_from_shelf(edit draft, topics[at], edit positions[at]) { has_added = true }
    }
  }
}

// Adds the next book that it can from a topic's shelf, and moves `position` past it.
fn add_from_shelf(edit draft: Draft, topic: Topic, edit position: Size) -> Bool {
  shelf = draft.catalog.shelf(topic)
  while position < shelf.size and not draft.is_at_size_limit() {
    listing = shelf[position]
    position += 1
    if listing.megabytes > draft.space_left { continue }
    if offer_after_earlier_volumes(edit draft, listing.book, none) { return true }
  }

  false
}

// Adds a book's unread earlier volumes and then the book, as far as it can. Returns whether it
// added anything.
fn offer_after_earlier_volumes(edit draft: Draft, book: BookId, repeat: WishId?) -> Bool {
  size_before = draft.items.size
  while draft.offer(book, repeat) is :follows(earlier) {
    if not draft.catalog.recordings_of(earlier).any(id => draft.offer(id) is none) { break }
  }

  draft.items.size > size_before
}
