// r0, r1 and r2 are recordings of the volume before saga2.
import time
import ./account { Order }
import ./catalog { Book }
import ./circulation { Library }
import ./desk { order_cartridges, scrap_flawed }
import ./fakes { Damage }
import ./ledger { Ledger }
import ./patron { Wish }
import ./polling { jobs_in }
import ./samples { account_with, ada, novel, order_of, volume }

type Position = Int where 0 <= it <= 2

// Why Ada is due that volume.
type Reason = lost(Position) | wish_for_next | wishes_for_both(Position) | taste

fn wishing(ids: [Text]) -> List<Wish> { ids.map(book => Wish { id: book, book }) }

fn ada_with(reason: Reason) -> Patron {
  match reason {
    :lost(_) => ada()
    :wish_for_next => Patron { ..ada(), wishes: wishing(["saga2"]) }
    :wishes_for_both(at) => Patron { ..ada(), wishes: wishing(["r{at}", "saga2"]) }
    :taste => Patron { ..ada(), tastes: [:series("saga")] }
  }
}

fn ledger_with(reason: Reason, take history: List<Order>) -> Ledger {
  if reason is :lost(at) { history.insert(0, order_of(:lost, ["r{at}"])) }
  Ledger { accounts: Map.of_pairs([("ada", account_with(history))]) }
}

table Record  | days_since_failure: Int? {
  sound       | none
  withdrawn   | none
  excluded    | none
  too_large   | none
  resting     | 6
  rested      | 7
  long_rested | 30
}

test "the recording that's chosen was never set aside, or else has rested longest" (
  reason: Reason,
) {
  now = Moment.epoch()
  patron = Patron { ..ada_with(reason), exclusions: [:subject("war")] }
  for n in 0..7 * 7 * 7 {
    records = [Record.all[n % 7], Record.all[n / 7 % 7], Record.all[n / 49]]
    var books: List<Book> = [volume("saga", 2)], history = List<Order>()
    for at, record in records {
      books.push(Book {
        ..volume("saga", 1, if record is :excluded { "war" } else { "fantasy" }),
        id: "r{at}",
        megabytes: if record is :too_large { 301 } else { 100 },
        is_withdrawn: record is :withdrawn,
      })

      days = record.days_since_failure else continue
      for ago in [90 + at, days] {
        history.push(Order {
          ..order_of(:scrapped, []),
          not_loaded: ["r{at}"],
          reported: now - 24h * ago,
        })
      }
    }

    first_choice = if reason is :lost(at) | :wishes_for_both(at) { at } else { 0 }
    best = [first_choice, 0, 1, 2].first_where(at => records[at] is :sound)
      else records.find(:long_rested)
      else records.find(:rested)

    var ledger = ledger_with(reason, history), news = ""
    _ = order_cartridges(edit ledger, patron, Catalog(books), now, edit news)
    expect jobs_in(ledger).first().map(job => job.books[0]) == best.map(at => "r{at}")
  }
}

// The ledger records an order that's refused just as it does one that fails.
type CopyDamage = Damage where it is not :refused
type Few = Int where 1 <= it <= 3

// Only one of the three recordings can be copied. Nor can "odd", which is in no series.
data Plight {
  reason: Reason,
  good: Position,
  damage: CopyDamage,
  sizes: [Few; 4],  // of those four, in hundreds of megabytes
  wishes_for_odd: Bool,
  other_tastes: Few,  // each with more books than she'll get through
  limit: Few,
  days_kept: Int where 0 <= it <= 30,
}

// Orders and repairs as frequent runs would, and then mails the cartridges and takes them back.
fn lend(edit ledger: Ledger, library: Library, bad: [BookId], damage: Damage, start: Moment) {
  patron = library.patrons["ada"]
  var news = "", now = start
  while order_cartridges(edit ledger, patron, library.catalog, now, edit news) > 0 {
    now += 1m
    for job in jobs_in(ledger) {
      loaded = job.books.filter(book => not bad.has(book))
      edit account = ledger.accounts["ada"]
      if damage is :fatal and loaded != job.books {
        expect account.record_failure(job.id.at, now)
      } else {
        expect account.record_copy(job.id.at, job.id.name(), loaded, 1, now)
      }
    }

    scrap_flawed(edit ledger, patron, library, edit news)
  }

  for id in ledger.orders_where(order => order.stage is :ready) {
    ledger.accounts["ada"].mail(id.at, 1, patron, library.catalog, time.date(now))
    expect ledger.accounts["ada"].record_return(id.at)
  }
}

fn expect_series_to_come(plight: Plight) {
  var books =
    List.filled_by(3, at => Book { ..volume("saga", 1), id: "r{at}" }) + [novel("odd", "odd")]
  for at, edit book in books { book.megabytes = plight.sizes[at] * 100 }
  bad = books.map(book => book.id).filter(id => id != "r{plight.good}")
  books.push(volume("saga", 2))

  var patron = Patron { ..ada_with(plight.reason), limit: plight.limit }
  if plight.wishes_for_odd { patron.wishes = wishing(["odd"]) + patron.wishes }
  for taste in 0..plight.other_tastes {
    patron.tastes.insert(0, :subject("{taste}"))
    for n in 0..300 / plight.other_tastes { books.push(novel("{taste}-{n}", "{taste}")) }
  }

  library = Library {
    catalog: Catalog(books),
    patrons: Map.of_pairs([("ada", patron)]),
    problems: [],
    unreadable_books: Set(),
  }

  var ledger = ledger_with(plight.reason, [])

  // The series may lead only one order in four, and two recordings may each have to fail twice.
  for turn in 0..30 {
    lend(
      edit ledger,
      library,
      bad,
      plight.damage,
      Moment.epoch() + (24h * plight.days_kept + 1h) * turn,
    )
  }

  finished = ledger.accounts["ada"].orders
    .filter(order => order.stage.is_read)
    .flat_map(order => order.books())
  expect finished.filter(id => not id.contains("-")) == ["r{plight.good}", "saga2"]
}

test "however long she keeps cartridges, the good recording and the next volume come" (
  plight: Plight,
) {
  set_time_limit(120s)
  expect_series_to_come(plight)
}

test "a weekly try that spoils an order doesn't take the same taste's turn every time" {
  expect_series_to_come(Plight {
    reason: :taste,
    good: each(0, 1),
    damage: each(Damage.left_off, Damage.fatal),
    sizes: each([3, 1, 1, 3], [1, 3, 3, 1]),
    wishes_for_odd: true,
    other_tastes: each(1..=3),
    limit: each(1..=3),
    days_kept: 7,
  })
}

test "a weekly try that's left off doesn't take the room for a taste's series every time" {
  expect_series_to_come(Plight {
    reason: :taste,
    good: 1,
    damage: :left_off,
    sizes: [3, 3, 1, 1],
    wishes_for_odd: true,
    other_tastes: 3,
    limit: 2,
    days_kept: 4,
  })
}
