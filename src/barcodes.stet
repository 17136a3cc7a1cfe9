// Whether a cartridge still holds an order's books, if another order has its barcode. That's judged
// only here, and from the ledger alone.
import ./account { Order }
import ./ledger { Ledger, OrderId }
import ./promises { is_overwritten, overwrites }

pub const reason = "another order has its barcode"

// ## On the shelf

// Returns the loaded cartridges of which nobody knows what books they hold.
pub fn doubtful_on_shelf(ledger: Ledger) -> List<OrderId> {
  latest = LatestCopies(ledger)
  shared = barcodes_shared(ledger, order => order.stage is :ready)
  rivals = scrapped_rivals(ledger)
  ledger.orders_where(order => {
    order.stage is :ready
      and (latest.have_overwritten(order)
        or shared.has(order.barcode())
        or rivals.has((order.barcode(), order.batch)))
  })
}

// Returns the barcode and the batch of each scrapped copy, which may have overwritten another that
// was reported with it. One that had been to the returns desk by then left its barcode free.
fn scrapped_rivals(ledger: Ledger) -> Set<(Text, Size)> {
  ids = ledger.orders_where(
    order => order.stage is :scrapped and has_batch(order) and not order.came_back_early
  )
  Set.of(ids.map(id => (copy ledger.order(id).barcode(), ledger.order(id).batch)))
}

// Returns the barcodes that more than one of these loaded orders has.
fn barcodes_shared(ledger: Ledger, is_counted: fn(Order) -> Bool) -> Set<Text> {
  var seen = Set<Text>(), shared = Set<Text>()
  for id in ledger.orders_where(is_counted) {
    barcode = ledger.order(id).barcode()
    if not seen.add(barcode) { shared.add(barcode) }
  }

  shared
}

// ## On a list

pub type ListCheck { latest: LatestCopies, shared_in_older_ledger: Set<Text> }

pub fn ListCheck.new(ledger: Ledger, list: Size) -> ListCheck {
  claim every order: Order {
    if is_overwritten(ledger, order) { result.is_doubtful(order) }
  }

  ListCheck { latest: LatestCopies(ledger), shared_in_older_ledger: shared_since(ledger, list) }
}

pub fn ListCheck.is_doubtful(self, order: Order) -> Bool {
  @latest.have_overwritten(order)
    or (order.cartridge is some(barcode) and @shared_in_older_ledger.has(barcode))
}

// ## Which copy came last
// A copy overwrites those that were recorded on its barcode before it, whatever becomes of its
// order.

// When a copy was recorded. The batch comes first, since the clock may be put back.
type Stamp = (Size, Moment)

fn stamp_of(order: Order) -> Stamp { (order.batch, order.report_time()) }

type LatestCopies { by_barcode: Map<Text, Stamp> }

fn LatestCopies.new(ledger: Ledger) -> LatestCopies {
  claim every order: Order {
    result.have_overwritten(order) == is_overwritten(ledger, order)
  }

  var copies = LatestCopies { by_barcode: Map() }
  for _, account in ledger.accounts {
    invariant every order: Order {
      copies.have_overwritten(order) == any id, done in ledger.accounts {
        not _rest.has(id) and done.orders.any(other => overwrites(other, order))
      }
    }

    copies.add(account.orders)
  }

  copies
}

fn LatestCopies.add(edit self, orders: [Order]) {
  claim every order: Order {
    @have_overwritten(order)
      == ((old self).have_overwritten(order) or orders.any(other => overwrites(other, order)))
  }

  for at, order in orders {
    invariant every earlier: Order {
      @have_overwritten(earlier)
        == ((old self).have_overwritten(earlier)
          or orders[..at].any(other => overwrites(other, earlier)))
    }

    barcode = order.cartridge else continue
    edit latest = @by_barcode.get_or_insert(barcode, stamp_of(order))
    if latest < stamp_of(order) { latest = stamp_of(order) }
  }
}

fn LatestCopies.have_overwritten(self, order: Order) -> Bool {
  order.cartridge is some(barcode)
    and @by_barcode.get(barcode) is some(latest)
    and stamp_of(order) < latest
}

// ## Only for older ledgers
// This version numbers each batch of reports, and scraps what's doubtful as it records one. Earlier
// ones didn't, which has these effects:
// - Their copies are all in batch 0, so the time in a Stamp decides which came last.
// - Their shelf may have doubtful cartridges, so `run` and `mail` look for those as they start.
// - Their lists may have a barcode twice, with nothing to say which order was loaded last.

fn has_batch(order: Order) -> Bool { order.batch > 0 }

// Returns the barcodes that are shared among this list, the later ones and the shelf.
fn shared_since(ledger: Ledger, list: Size) -> Set<Text> {
  barcodes_shared(
    ledger,
    order => order.stage is :ready or (order.mailing_list is some(its) and its >= list),
  )
}
