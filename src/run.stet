// The command `run`: it orders what's due, and follows the orders until they're copied.
import tasks
import ./circulation { Circulation }
import ./desk { Job }
import ./duplication { Duplicator, Progress }
import ./failure { Failure }
import ./ledger { Ledger, OrderId }
import ./output

const poll_interval = 10s
const calls_at_once = 8

// If this many calls in a row fail, the server is taken to be down, and the rest aren't tried.
const batch_size = 32

pub fn run(folder: Path, server: Circulation, duplicator: Duplicator, wait: Duration) {
  library = server.library()
  for problem in library.problems { output.warn(problem) }

  var jobs = save_and_tell(folder, (edit saved, edit news) => {
    now = Clock.now()
    for _, patron in library.patrons {
      desk.order_cartridges(edit saved, patron, library.catalog, now, edit news)
    }
  })

  // An order whose call fails is left for the next run.
  var postponed = Set<OrderId>()
  deadline = Clock.monotonic() + wait
  while not jobs.is_empty() {
    finished = poll(duplicator, jobs, edit postponed)
    if not finished.is_empty() {
      jobs = save_and_tell(folder, (edit saved, edit news) => {
        for (id, progress) in finished { desk.record_progress(edit saved, id, progress, edit news) }
      })
    }

    jobs.retain(job => not postponed.has(job.id))
    time_left = deadline - Clock.monotonic()
    if jobs.is_empty() or time_left <= 0s { break }
    if tasks.sleep(min(poll_interval, time_left)) is not :woke { break }
  }

  output.print("{jobs.size.with_noun("order is", "orders are")} still being copied.\n")
  if not postponed.is_empty() {
    fail Failure.unfinished(
      "{postponed.size.with_noun("order", "orders")} must wait for the next run"
    )
  }

  if not library.problems.is_empty() { fail Failure.unfinished("some records couldn't be read") }
}

// Returns the unfinished orders. They come only from here, so the duplicator never hears of an
// order that a crash could make the ledger forget.
fn save_and_tell(folder: Path, change: fn(edit Ledger, edit Text)) -> List<Job> {
  var news = ""
  saved = ledger.change(folder, (edit latest) => change(edit latest, edit news))
  output.print(news)
  desk.jobs(saved)
}

// Returns the orders that have finished, and adds those that it can't find out about to
// `postponed`.
fn poll(
  duplicator: Duplicator,
  jobs: [Job],
  edit postponed: Set<OrderId>,
) -> List<(OrderId, Progress)> {
  var finished = List<(OrderId, Progress)>(), is_down = false
  for batch in jobs.chunks(batch_size) {
    if is_down {
      for job in batch { postponed.add(job.id) }
      continue
    }

    answers = tasks.map(batch, max_tasks: calls_at_once, job => ask(duplicator, job))
    is_down = answers.all(answer => answer is none)
    for at, answer in answers {
      match answer {
        none => _ = postponed.add(batch[at].id)
        some(:working) => {}
        some(progress) => finished.push((batch[at].id, progress))
      }
    }
  }

  finished
}

fn ask(duplicator: Duplicator, job: Job) -> Progress? {
  duplicator.pursue(job.id.name(), job.books) catch e {
    output.warn("can't follow order {job.id.name()}: {e.operator_message()}")
    none
  }
}
