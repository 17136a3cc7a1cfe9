// How a run follows its unfinished orders at the duplicator, a round at a time.
import tasks
import ./catalog { BookId }
import ./duplication { Duplicator, Progress }
import ./ledger { Ledger, OrderId }
import ./output

const poll_interval = 10s
const calls_at_once = 8

// If this many calls in a row find the server down, the rest aren't tried.
const calls_to_give_up = 32

// An order that the duplicator hasn't finished, as far as the ledger knows.
pub data Job { id: OrderId, books: List<BookId> }

pub fn jobs_in(ledger: Ledger) -> List<Job> {
  ids = ledger.orders_where(order => order.stage is :ordered)
  ids.map(id => Job { id, books: ledger.order(id).books() })
}

pub type Poller {
  pub readonly jobs: List<Job>,
  pub readonly postponed: Set<OrderId> = Set(),  // Their calls failed, so the next run has them.
  polled: Set<OrderId> = Set(),                  // in the last round
  deadline: MonotonicTime,
}

pub fn Poller.new(take jobs: List<Job>, wait: Duration) -> Poller {
  Poller { jobs, deadline: Clock.monotonic() + wait }
}

// Asks about every job, and keeps those that are still being copied. Returns the reports of those
// that have finished.
pub fn Poller.poll(edit self, duplicator: Duplicator) -> List<(OrderId, Progress)> {
  @polled = Set.of(@jobs.map(job => job.id))
  var finished = List<(OrderId, Progress)>(), is_down = false
  var working = Set<OrderId>()
  for group in @jobs.chunks(calls_to_give_up) {
    if is_down {
      for job in group { @postponed.add(job.id) }
      continue
    }

    answers = tasks.map(group, max_tasks: calls_at_once, job => ask(duplicator, job))
    is_down = answers.all(answer => answer is :outage)
    for at, answer in answers {
      match answer {
        :refusal | :outage => _ = @postponed.add(group[at].id)
        :report(:working) => _ = working.add(group[at].id)
        :report(progress) => finished.push((group[at].id, progress))
      }
    }
  }

  @jobs.retain(job => working.has(job.id))
  finished
}

// Replaces the jobs with those that the ledger has now.
pub fn Poller.follow(edit self, take jobs: List<Job>) {
  @jobs = jobs
  @jobs.retain(job => not @postponed.has(job.id))
}

// Returns false if there's to be no other round. A new job, such as a repair, is sent at once, even
// if the wait is over.
pub fn Poller.wait_for_next_round(self) -> Bool {
  if @jobs.any(job => not @polled.has(job.id)) { return true }

  time_left = @deadline - Clock.monotonic()
  if @jobs.is_empty() or time_left <= 0s { return false }
  tasks.sleep(min(poll_interval, time_left)) is :woke
}

// A refusal is about one order, so it says nothing of those behind it.
type Answer = report(Progress) | refusal | outage

fn ask(duplicator: Duplicator, job: Job) -> Answer {
  progress = duplicator.pursue(job.id.name(), job.books) catch e {
    output.warn("can't follow order {job.id.name()}: {e.operator_message()}")
    return if duplication.is_outage(e) { :outage } else { :refusal }
  }

  :report(progress)
}
