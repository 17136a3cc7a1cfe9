// A run's second look at the patrons whose new copies may not do. It inspects their cartridges, and
// orders again.
import ./catalog { BookId, Volumes }
import ./circulation { Library }
import ./desk
import ./ledger { Ledger, OrderId }
import ./patron { Patron, PatronId }
import ./promises { keeps_every_history }
import ./stuck

// A run orders again for a patron at most this often, so a faulty machine can't keep it going.
const max_repairs = 2

// The patrons to look at again, each with any books that have just failed.
pub type Review { pub readonly patrons: Map<PatronId, List<BookId>> }

pub fn Review.new() -> Review { Review { patrons: Map() } }

// Adds the patron of an order that has just finished, unless it's whole and surely needed.
pub fn Review.consider(edit self, ledger: Ledger, id: OrderId) {
  order = ledger.order(id)
  is_whole = order.stage.delivers and order.not_loaded.is_empty()
  if not is_whole or may_be_needless(ledger, id) { @add(id.patron, order.books_at_fault()) }
}

pub fn Review.add(edit self, patron: PatronId, failed: [BookId] = []) {
  @patrons.get_or_insert(patron, []).extend(failed)
}

// Says whether an order has a book that has come back late or was lost after reading, in whichever
// recording. If so, it may be a replacement that's no longer needed, which an inspection will tell.
fn may_be_needless(ledger: Ledger, id: OrderId) -> Bool {
  for earlier in ledger.accounts[id.patron].orders {
    if earlier.stage is not :returned_late | :lost_after_reading { continue }
    for finished in earlier.items {
      work = ledger.work_of(finished.book)
      if ledger.order(id).items.any(item => ledger.is_recording(item.book, work)) { return true }
    }
  }

  false
}

// How many times this run has ordered again for each patron.
pub type Repairs { counts: Map<PatronId, Int> }

pub fn Repairs.new() -> Repairs { Repairs { counts: Map() } }

pub fn Repairs.make(
  edit self,
  edit saved: Ledger,
  review: Review,
  library: Library,
  edit news: Text,
) {
  claim keeps_every_history(old saved, saved)

  for id, failed in review.patrons {
    // The lemma below carries this from one patron to the next.
    invariant keeps_every_history(old saved, saved)

    patron = library.patrons.get(id) else continue
    spec before = saved
    news.add(stuck.report_set_aside(saved.accounts[id], patron, failed, Clock.now()))
    @make_for(edit saved, patron, library, edit news)
    proof history_stays_kept(old saved, before, saved)
  }
}

fn Repairs.make_for(
  edit self,
  edit saved: Ledger,
  patron: Patron,
  library: Library,
  edit news: Text,
) {
  claim keeps_every_history(old saved, saved)

  desk.scrap_flawed(edit saved, patron, library, edit news)
  if @counts.get(patron.id) == max_repairs { return }

  placed = desk.order_cartridges(edit saved, patron, library.catalog, Clock.now(), edit news)
  if placed > 0 { @counts.increment(patron.id) }
}

// Without this step, the claim on `Repairs.make` takes a long search.
proof fn history_stays_kept(first: Ledger, second: Ledger, third: Ledger) {
  require keeps_every_history(first, second) and keeps_every_history(second, third)
  claim keeps_every_history(first, third)
}
