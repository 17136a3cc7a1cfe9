// The command `run`: it orders what's due, and follows the orders until they're copied.
import time
import ./account { Account }
import ./catalog { Catalog }
import ./circulation { Circulation, Library, Return }
import ./desk
import ./duplication { Duplicator, Progress }
import ./failure { Failure }
import ./ledger { Ledger, OrderId }
import ./output
import ./patron { Patron }
import ./polling { Job, Poller, jobs_in }
import ./promises { keeps_every_history }
import ./repair { Repairs, Review }
import ./stuck

// Copying takes a long time, so records from before it are too old to order or scrap anything by.
spec fn has_fresh_records() -> Bool {
  after Poller.poll returned _ { Circulation.library returned _ }
}

// Without those, a new recording of a volume that's been read would pass for a new book.
spec fn knows_former_volumes() -> Bool {
  after Circulation.library returned _ { Catalog.recall_volumes returned _ }
}

pub fn run(folder: Path, server: Circulation, duplicator: Duplicator, wait: Duration) {
  claim before Account.place { has_fresh_records() }
  claim before desk.scrap_or_hold { has_fresh_records() }
  claim before Account.place { knows_former_volumes() }
  claim before desk.scrap_or_hold { knows_former_volumes() }
  claim never uses Account.scrap except [desk.scrap_or_hold, desk.scrap_doubtful]
  claim before Account.write_off { desk.record_returns returned _ }
  claim before Account.place { desk.write_off_overdue returned _ }

  var problems = Set<Text>(), repairs = Repairs()
  var poller = Poller(order_what_is_due(folder, server, edit problems), wait)
  loop {
    finished = poller.poll(duplicator)
    if not finished.is_empty() {
      poller.follow(record_and_repair(folder, server, finished, edit repairs, edit problems))
    }

    if not poller.wait_for_next_round() { break }
  }

  output.print("{poller.jobs.size.with_noun("order is", "orders are")} still being copied.\n")
  if not poller.postponed.is_empty() {
    waiting = poller.postponed.size.with_noun("order", "orders")
    fail Failure.unfinished("{waiting} must wait for the next run")
  }

  circulation.fail_if_any(problems.keys())
}

// A run may read the records several times, but it tells of each problem once.
fn warn_of_new(found: [Text], edit problems: Set<Text>) {
  for problem in found {
    if problems.add(problem) { output.warn(problem) }
  }
}

// Returns the unfinished orders.
fn order_what_is_due(folder: Path, server: Circulation, edit problems: Set<Text>) -> List<Job> {
  last_return = ledger.load(folder).last_return
  var library = server.library()
  warn_of_new(library.problems, edit problems)
  returns = server.returns_after(last_return)

  save_and_tell(folder, (edit saved, edit news) => {
    desk.note_volumes(edit saved, edit library.catalog, edit news)
    free_places(edit saved, returns, edit news)
    serve_everyone(edit saved, library, edit news)
  })
}

// Returns come before write-offs, so that a cartridge which is back in time isn't given up on.
fn free_places(edit saved: Ledger, returns: [Return], edit news: Text) {
  claim keeps_every_history(old saved, saved)

  _ = desk.scrap_doubtful(edit saved, edit news)  // Only an older ledger has any.
  desk.record_returns(edit saved, returns, edit news)
  desk.write_off_overdue(edit saved, time.date(Clock.now()), edit news)
}

fn serve_everyone(edit saved: Ledger, library: Library, edit news: Text) {
  claim keeps_every_history(old saved, saved)

  for _, patron in library.patrons {
    invariant keeps_every_history(old saved, saved)

    serve(edit saved, patron, library, edit news)
  }
}

fn serve(edit saved: Ledger, patron: Patron, library: Library, edit news: Text) {
  claim keeps_every_history(old saved, saved)

  now = Clock.now()
  desk.scrap_flawed(edit saved, patron, library, edit news)
  _ = desk.order_cartridges(edit saved, patron, library.catalog, now, edit news)
  news.add(stuck.report(saved.accounts[patron.id], patron, library.catalog, now))
}

// Returns the unfinished orders. If the records can't be read again, any repairs are left to the
// next run.
fn record_and_repair(
  folder: Path,
  server: Circulation,
  finished: [(OrderId, Progress)],
  edit repairs: Repairs,
  edit problems: Set<Text>,
) -> List<Job> {
  var review = Review()
  jobs = save_and_tell(folder, (edit saved, edit news) => {
    review = record_finished(edit saved, finished, edit news)
  })

  if review.patrons.is_empty() { return jobs }

  var library = server.library() catch failure {
    warn_of_new(["repairs must wait: {failure.message()}"], edit problems)
    return jobs
  }

  warn_of_new(library.problems, edit problems)
  save_and_tell(folder, (edit saved, edit news) => {
    desk.note_volumes(edit saved, edit library.catalog, edit news)
    repairs.make(edit saved, review, library, edit news)
  })
}

fn record_finished(edit saved: Ledger, finished: [(OrderId, Progress)], edit news: Text) -> Review {
  claim keeps_every_history(old saved, saved)

  var review = Review()
  desk.record_reports(edit saved, finished, Clock.now(), edit news)
  for (id, _) in finished { review.consider(saved, id) }
  for id in desk.scrap_doubtful(edit saved, edit news) { review.add(id.patron) }

  review
}

// Returns the unfinished orders. They come only from here, so the duplicator never hears of an
// order that a crash could make the ledger forget.
fn save_and_tell(folder: Path, change: fn(edit Ledger, edit Text) fails Failure) -> List<Job> {
  var news = ""
  saved = ledger.change(folder, (edit latest) => change(edit latest, edit news))
  output.print(news)
  jobs_in(saved)
}
