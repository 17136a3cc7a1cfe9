// What a patron would wait for in vain, unless the staff step in.
import ./account { Account }
import ./catalog { BookId, Catalog, Volume }
import ./choose
import ./draft { Draft, Refusal }
import ./faults { Faults }
import ./patron { Patron }

const keeps_failing = "it keeps failing to load"

// Call this after ordering all that can be. Returns a line for each problem.
pub fn report(account: Account, patron: Patron, catalog: Catalog, now: Moment) -> Text {
  if account.is_paused() {
    return "{who(patron)} is paused, as cartridges aren't coming back.\n"
  }

  draft = Draft(account, patron, catalog, now)
  var text = "", reported = Set<BookId>()
  for request in choose.requests(draft) {
    refusal = draft.refusal(request.book, request.repeat) else continue
    reason = obstacle(draft, refusal) else continue
    if reported.add(request.book) { text.add(notice(patron, request.book, reason)) }
  }

  if patron.limit > 0 and account.open_count() == 0 {
    text.add("{who(patron)} has no cartridges, and there's nothing to send.\n")
  }

  text
}

// Tells which of these books, that have just failed, are now set aside. The next run may come too
// late to say so, and it only speaks of books that were asked for.
pub fn report_set_aside(account: Account, patron: Patron, books: [BookId], now: Moment) -> Text {
  if account.is_paused() { return "" }

  faults = Faults(account, now)
  books
    .filter(book => faults.set_aside.has(book))
    .map(book => notice(patron, book, keeps_failing))
    .join("")
}

fn who(patron: Patron) -> Text { "{patron.name} ({patron.id})" }

fn notice(patron: Patron, book: BookId, reason: Str) -> Text {
  "{who(patron)} can't have {book}: {reason}.\n"
}

// Returns none if the book needs no more than time.
fn obstacle(draft: Draft, refusal: Refusal) -> Text? {
  match refusal {
    :not_due | :crowded => none
    :unavailable => "it isn't available"
    :set_aside => keeps_failing
    :excluded => "it's excluded"
    :too_large => "it's larger than a cartridge"
    :follows(earlier) => if can_come(draft, earlier) {
      none
    } else {
      "volume {earlier.number} comes first, and can't be sent"
    }
  }
}

fn can_come(draft: Draft, volume: Volume) -> Bool {
  draft.has_sent(volume)
    or draft.catalog.recordings_of(volume).any(book => draft.refusal(book, none) is none)
}
