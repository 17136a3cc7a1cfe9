// Which cartridges have been loaded again. A copy overwrites those that were recorded on its
// barcode before it, whatever becomes of its order.
import ./account { Order }
import ./ledger { Ledger }
import ./promises { is_overwritten, overwrites }

// When a copy was recorded. The batch comes first, since the clock may be put back. The time only
// decides in older ledgers, where every batch is 0.
type Stamp = (Size, Moment)

fn stamp_of(order: Order) -> Stamp { (order.batch, order.report_time()) }

pub type LatestCopies { by_barcode: Map<Text, Stamp> }

pub fn LatestCopies.new(ledger: Ledger) -> LatestCopies {
  claim every order: Order {
    result.have_overwritten(order) == is_overwritten(ledger, order)
  }

  var copies = LatestCopies { by_barcode: Map() }
  for _, account in ledger.accounts {
    invariant every order: Order {
      copies.have_overwritten(order) == any id, done in ledger.accounts {
        not _rest.has(id) and done.orders.any(other => overwrites(other, order))
      }
    }

    copies.add(account.orders)
  }

  copies
}

fn LatestCopies.add(edit self, orders: [Order]) {
  claim every order: Order {
    @have_overwritten(order)
      == ((old self).have_overwritten(order) or orders.any(other => overwrites(other, order)))
  }

  for at, order in orders {
    invariant every earlier: Order {
      @have_overwritten(earlier)
        == ((old self).have_overwritten(earlier)
          or orders[..at].any(other => overwrites(other, earlier)))
    }

    barcode = order.cartridge else continue
    edit latest = @by_barcode.get_or_insert(barcode, stamp_of(order))
    if latest < stamp_of(order) { latest = stamp_of(order) }
  }
}

pub fn LatestCopies.have_overwritten(self, order: Order) -> Bool {
  order.cartridge is some(barcode)
    and @by_barcode.get(barcode) is some(latest)
    and stamp_of(order) < latest
}
