// The command `run`: it orders what's due, and follows the orders until they're copied.
import tasks
import time
import ./account { Account }
import ./catalog { BookId, Catalog }
import ./circulation { Circulation, Library, Return }
import ./desk { Job }
import ./duplication { Duplicator, Progress }
import ./failure { Failure }
import ./ledger { Ledger, OrderId }
import ./output
import ./patron { Patron, PatronId }
import ./promises { keeps_every_history }
import ./stuck

const poll_interval = 10s
const calls_at_once = 8

// If this many calls in a row find the server down, the rest aren't tried.
const batch_size = 32

// A run orders again for a patron at most this often, so a faulty machine can't keep it going.
const max_repairs = 2

// Copying takes a long time, so records from before it are too old to order or scrap anything by.
spec fn has_fresh_records() -> Bool {
  after poll returned _ { Circulation.library returned _ }
}

// Without those, a new recording of a volume that's been read would pass for a new book.
spec fn knows_former_volumes() -> Bool {
  after Circulation.library returned _ { Catalog.recall_volumes returned _ }
}

pub fn run(folder: Path, server: Circulation, duplicator: Duplicator, wait: Duration) {
  claim before Account.place { has_fresh_records() }
  claim before desk.scrap_or_hold { has_fresh_records() }
  claim before Account.place { knows_former_volumes() }
  claim before desk.scrap_or_hold { knows_former_volumes() }
  claim never uses Account.scrap except [desk.scrap_or_hold, desk.scrap_doubtful]
  claim before Account.write_off { desk.record_returns returned _ }
  claim before Account.place { desk.write_off_overdue returned _ }

  var problems = Set<Text>()
  var jobs = order_what_is_due(folder, server, edit problems)

  // An order whose call fails is left for the next run.
  var postponed = Set<OrderId>(), repairs = Map<PatronId, Int>()
  deadline = Clock.monotonic() + wait
  while not jobs.is_empty() {
    finished = poll(duplicator, jobs, edit postponed)
    polled = Set.of(jobs.map(job => job.id))
    if not finished.is_empty() {
      var let_down = LetDown()
      jobs = save_and_tell(folder, (edit saved, edit news) => {
        let_down = record_finished(edit saved, finished, edit news)
      })

      if not let_down.is_empty() {
        jobs = repair_orders(folder, server, let_down, edit repairs, edit problems) else jobs
      }
    }

    // A repair is sent at once, even if the wait is over.
    jobs.retain(job => not postponed.has(job.id))
    if jobs.any(job => not polled.has(job.id)) { continue }

    time_left = deadline - Clock.monotonic()
    if jobs.is_empty() or time_left <= 0s { break }
    if tasks.sleep(min(poll_interval, time_left)) is not :woke { break }
  }

  output.print("{jobs.size.with_noun("order is", "orders are")} still being copied.\n")
  if not postponed.is_empty() {
    fail Failure.unfinished(
      "{postponed.size.with_noun("order", "orders")} must wait for the next run"
    )
  }

  if not problems.is_empty() { fail Failure.unfinished("some records couldn't be read") }
}

// A run may read the records several times, but it tells of each problem once.
fn warn_of_new(found: [Text], edit problems: Set<Text>) {
  for problem in found {
    if problems.add(problem) { output.warn(problem) }
  }
}

// Returns the unfinished orders.
fn order_what_is_due(folder: Path, server: Circulation, edit problems: Set<Text>) -> List<Job> {
  last_return = ledger.load(folder).last_return
  var library = server.library()
  warn_of_new(library.problems, edit problems)
  returns = server.returns_after(last_return)

  save_and_tell(folder, (edit saved, edit news) => {
    desk.note_volumes(edit saved, edit library.catalog, edit news)
    free_places(edit saved, returns, edit news)
    serve_everyone(edit saved, library, edit news)
  })
}

// Returns come before write-offs, so that a cartridge which is back in time isn't given up on.
fn free_places(edit saved: Ledger, returns: [Return], edit news: Text) {
  claim keeps_every_history(old saved, saved)

  _ = desk.scrap_doubtful(edit saved, edit news)  // Only an older ledger has any.
  desk.record_returns(edit saved, returns, edit news)
  desk.write_off_overdue(edit saved, time.date(Clock.now()), edit news)
}

fn serve_everyone(edit saved: Ledger, library: Library, edit news: Text) {
  claim keeps_every_history(old saved, saved)

  for _, patron in library.patrons {
    invariant keeps_every_history(old saved, saved)

    serve(edit saved, patron, library, edit news)
  }
}

fn serve(edit saved: Ledger, patron: Patron, library: Library, edit news: Text) {
  claim keeps_every_history(old saved, saved)

  now = Clock.now()
  desk.scrap_flawed(edit saved, patron, library, edit news)
  _ = desk.order_cartridges(edit saved, patron, library.catalog, now, edit news)
  news.add(stuck.report(saved.accounts[patron.id], patron, library.catalog, now))
}

// The patrons whose orders didn't come out whole or may not be needed any more, each with the books
// that were at fault.
type LetDown = Map<PatronId, List<BookId>>

fn record_finished(
  edit saved: Ledger,
  finished: [(OrderId, Progress)],
  edit news: Text,
) -> LetDown {
  claim keeps_every_history(old saved, saved)

  desk.record_reports(edit saved, finished, Clock.now(), edit news)
  var let_down = LetDown()
  for (id, _) in finished {
    order = saved.order(id)
    if not order.stage.delivers
        or not order.not_loaded.is_empty()
        or desk.may_be_needless(saved, id) {
      let_down.get_or_insert(id.patron, []).extend(order.books_at_fault())
    }
  }

  for id in desk.scrap_doubtful(edit saved, edit news) { _ = let_down.get_or_insert(id.patron, []) }

  let_down
}

// Returns the unfinished orders, or none if the records can't be read, which leaves the repairs to
// the next run. `repairs` counts the times that this run has ordered again for each patron.
fn repair_orders(
  folder: Path,
  server: Circulation,
  let_down: LetDown,
  edit repairs: Map<PatronId, Int>,
  edit problems: Set<Text>,
) -> List<Job>? {
  var library = server.library() catch failure {
    warn_of_new(["repairs must wait: {failure.message()}"], edit problems)
    return none
  }

  warn_of_new(library.problems, edit problems)
  save_and_tell(folder, (edit saved, edit news) => {
    desk.note_volumes(edit saved, edit library.catalog, edit news)
    for id, books in let_down {
      patron = library.patrons.get(id) else continue
      news.add(stuck.report_set_aside(saved.accounts[id], patron, books, Clock.now()))
      repair(edit saved, patron, library, edit repairs, edit news)
    }
  })
}

fn repair(
  edit saved: Ledger,
  patron: Patron,
  library: Library,
  edit repairs: Map<PatronId, Int>,
  edit news: Text,
) {
  claim keeps_every_history(old saved, saved)

  desk.scrap_flawed(edit saved, patron, library, edit news)
  if repairs.get(patron.id) == max_repairs { return }

  placed = desk.order_cartridges(edit saved, patron, library.catalog, Clock.now(), edit news)
  if placed > 0 { repairs.increment(patron.id) }
}

// Returns the unfinished orders. They come only from here, so the duplicator never hears of an
// order that a crash could make the ledger forget.
fn save_and_tell(folder: Path, change: fn(edit Ledger, edit Text) fails Failure) -> List<Job> {
  var news = ""
  saved = ledger.change(folder, (edit latest) => change(edit latest, edit news))
  output.print(news)
  desk.jobs(saved)
}

// Returns the orders that have finished, and adds those that it can't find out about to
// `postponed`.
fn poll(
  duplicator: Duplicator,
  jobs: [Job],
  edit postponed: Set<OrderId>,
) -> List<(OrderId, Progress)> {
  var finished = List<(OrderId, Progress)>(), is_down = false
  for batch in jobs.chunks(batch_size) {
    if is_down {
      for job in batch { postponed.add(job.id) }
      continue
    }

    answers = tasks.map(batch, max_tasks: calls_at_once, job => ask(duplicator, job))
    is_down = answers.all(answer => answer is :outage)
    for at, answer in answers {
      match answer {
        :refusal | :outage => _ = postponed.add(batch[at].id)
        :report(:working) => {}
        :report(progress) => finished.push((batch[at].id, progress))
      }
    }
  }

  finished
}

// A refusal is about one order, so it says nothing of those behind it.
type Answer = report(Progress) | refusal | outage

fn ask(duplicator: Duplicator, job: Job) -> Answer {
  progress = duplicator.pursue(job.id.name(), job.books) catch e {
    output.warn("can't follow order {job.id.name()}: {e.operator_message()}")
    return if duplication.is_outage(e) { :outage } else { :refusal }
  }

  :report(progress)
}
