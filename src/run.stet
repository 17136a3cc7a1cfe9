// The command `run`: it orders what's due, and follows the orders until they're copied.
import time
import ./account { Account }
import ./catalog { BookId, Catalog }
import ./circulation { Circulation, Library, Return }
import ./desk
import ./duplication { Duplicator, Progress }
import ./failure { Failure }
import ./ledger { Ledger, OrderId }
import ./output
import ./patron { Patron, PatronId }
import ./polling { Job, Poller, jobs_in }
import ./promises { keeps_every_history }
import ./stuck

// A run orders again for a patron at most this often, so a faulty machine can't keep it going.
const max_repairs = 2

// Copying takes a long time, so records from before it are too old to order or scrap anything by.
spec fn has_fresh_records() -> Bool {
  after Poller.poll returned _ { Circulation.library returned _ }
}

// Without those, a new recording of a volume that's been read would pass for a new book.
spec fn knows_former_volumes() -> Bool {
  after Circulation.library returned _ { Catalog.recall_volumes returned _ }
}

pub fn run(folder: Path, server: Circulation, duplicator: Duplicator, wait: Duration) {
  claim before Account.place { has_fresh_records() }
  claim before desk.scrap_or_hold { has_fresh_records() }
  claim before Account.place { knows_former_volumes() }
  claim before desk.scrap_or_hold { knows_former_volumes() }
  claim never uses Account.scrap except [desk.scrap_or_hold, desk.scrap_doubtful]
  claim before Account.write_off { desk.record_returns returned _ }
  claim before Account.place { desk.write_off_overdue returned _ }

  var problems = Set<Text>(), repairs = Map<PatronId, Int>()
  var poller = Poller(order_what_is_due(folder, server, edit problems), wait)
  loop {
    finished = poller.poll(duplicator)
    if not finished.is_empty() {
      poller.follow(record_and_repair(folder, server, finished, edit repairs, edit problems))
    }

    if not poller.wait_for_next_round() { break }
  }

  output.print("{poller.jobs.size.with_noun("order is", "orders are")} still being copied.\n")
  if not poller.postponed.is_empty() {
    waiting = poller.postponed.size.with_noun("order", "orders")
    fail Failure.unfinished("{waiting} must wait for the next run")
  }

  if not problems.is_empty() { fail Failure.unfinished("some records couldn't be read") }
}

// A run may read the records several times, but it tells of each problem once.
fn warn_of_new(found: [Text], edit problems: Set<Text>) {
  for problem in found {
    if problems.add(problem) { output.warn(problem) }
  }
}

// Returns the unfinished orders.
fn order_what_is_due(folder: Path, server: Circulation, edit problems: Set<Text>) -> List<Job> {
  last_return = ledger.load(folder).last_return
  var library = server.library()
  warn_of_new(library.problems, edit problems)
  returns = server.returns_after(last_return)

  save_and_tell(folder, (edit saved, edit news) => {
    desk.note_volumes(edit saved, edit library.catalog, edit news)
    free_places(edit saved, returns, edit news)
    serve_everyone(edit saved, library, edit news)
  })
}

// Returns come before write-offs, so that a cartridge which is back in time isn't given up on.
fn free_places(edit saved: Ledger, returns: [Return], edit news: Text) {
  claim keeps_every_history(old saved, saved)

  _ = desk.scrap_doubtful(edit saved, edit news)  // Only an older ledger has any.
  desk.record_returns(edit saved, returns, edit news)
  desk.write_off_overdue(edit saved, time.date(Clock.now()), edit news)
}

fn serve_everyone(edit saved: Ledger, library: Library, edit news: Text) {
  claim keeps_every_history(old saved, saved)

  for _, patron in library.patrons {
    invariant keeps_every_history(old saved, saved)

    serve(edit saved, patron, library, edit news)
  }
}

fn serve(edit saved: Ledger, patron: Patron, library: Library, edit news: Text) {
  claim keeps_every_history(old saved, saved)

  now = Clock.now()
  desk.scrap_flawed(edit saved, patron, library, edit news)
  _ = desk.order_cartridges(edit saved, patron, library.catalog, now, edit news)
  news.add(stuck.report(saved.accounts[patron.id], patron, library.catalog, now))
}

// Returns the unfinished orders.
fn record_and_repair(
  folder: Path,
  server: Circulation,
  finished: [(OrderId, Progress)],
  edit repairs: Map<PatronId, Int>,
  edit problems: Set<Text>,
) -> List<Job> {
  var let_down = LetDown()
  jobs = save_and_tell(folder, (edit saved, edit news) => {
    let_down = record_finished(edit saved, finished, edit news)
  })

  if let_down.is_empty() { return jobs }
  repair_orders(folder, server, let_down, edit repairs, edit problems) else jobs
}

// The patrons whose orders didn't come out whole or may not be needed any more, each with the books
// that were at fault.
type LetDown = Map<PatronId, List<BookId>>

fn record_finished(
  edit saved: Ledger,
  finished: [(OrderId, Progress)],
  edit news: Text,
) -> LetDown {
  claim keeps_every_history(old saved, saved)

  desk.record_reports(edit saved, finished, Clock.now(), edit news)
  var let_down = LetDown()
  for (id, _) in finished {
    order = saved.order(id)
    if not order.stage.delivers
        or not order.not_loaded.is_empty()
        or desk.may_be_needless(saved, id) {
      let_down.get_or_insert(id.patron, []).extend(order.books_at_fault())
    }
  }

  for id in desk.scrap_doubtful(edit saved, edit news) { _ = let_down.get_or_insert(id.patron, []) }

  let_down
}

// Returns the unfinished orders, or none if the records can't be read, which leaves the repairs to
// the next run. `repairs` counts the times that this run has ordered again for each patron.
fn repair_orders(
  folder: Path,
  server: Circulation,
  let_down: LetDown,
  edit repairs: Map<PatronId, Int>,
  edit problems: Set<Text>,
) -> List<Job>? {
  var library = server.library() catch failure {
    warn_of_new(["repairs must wait: {failure.message()}"], edit problems)
    return none
  }

  warn_of_new(library.problems, edit problems)
  save_and_tell(folder, (edit saved, edit news) => {
    desk.note_volumes(edit saved, edit library.catalog, edit news)
    for id, books in let_down {
      patron = library.patrons.get(id) else continue
      news.add(stuck.report_set_aside(saved.accounts[id], patron, books, Clock.now()))
      repair(edit saved, patron, library, edit repairs, edit news)
    }
  })
}

fn repair(
  edit saved: Ledger,
  patron: Patron,
  library: Library,
  edit repairs: Map<PatronId, Int>,
  edit news: Text,
) {
  claim keeps_every_history(old saved, saved)

  desk.scrap_flawed(edit saved, patron, library, edit news)
  if repairs.get(patron.id) == max_repairs { return }

  placed = desk.order_cartridges(edit saved, patron, library.catalog, Clock.now(), edit news)
  if placed > 0 { repairs.increment(patron.id) }
}

// Returns the unfinished orders. They come only from here, so the duplicator never hears of an
// order that a crash could make the ledger forget.
fn save_and_tell(folder: Path, change: fn(edit Ledger, edit Text) fails Failure) -> List<Job> {
  var news = ""
  saved = ledger.change(folder, (edit latest) => change(edit latest, edit news))
  output.print(news)
  jobs_in(saved)
}
