// The words of a mailing list.
import ./account { Order }
import ./barcodes
import ./circulation { Library }
import ./history
import ./ledger { Ledger, OrderId }
import ./patron { address_lines }
import ./promises { has_no_excluded_book, is_overwritten }
import ./recheck

// A list has only the cartridges that are still out, and each patron's present address.
pub fn list_text(saved: Ledger, library: Library, list: Size, is_repeat: Bool) -> Text {
  claim before destination(_, _, order, is_reloaded) {
    is_reloaded or not is_overwritten(saved, order)
  }

  ids = saved.still_out(list)
  check = barcodes.ListCheck(saved, list)
  var text = "Mailing list {list}: {ids.size.with_noun("cartridge", "cartridges")}\n"
  if is_repeat {
    text.add("This may have been printed before. Skip any that have been mailed.\n")
  }

  for id in ids {
    order = saved.order(id)
    text.add("\nCartridge {order.barcode()}, order {id.name()}\n")
    text.add(destination(library, id, order, is_reloaded: check.is_doubtful(order)))
    text.add("Books:\n{history.contents(order.items)}")
  }

  text + "\nEnd of mailing list {list}.\n"
}

pub fn destination(library: Library, id: OrderId, order: Order, is_reloaded: Bool) -> Text {
  claim before address_lines { not is_reloaded }
  claim before address_lines(patron) { has_no_excluded_book(patron, library.catalog, order.items) }

  if recheck.objection(library, id, order) is some(reason) { return warning(reason.describe()) }
  if is_reloaded { return warning(barcodes.reason) }
  address_lines(library.patrons[id.patron])
}

fn warning(reason: Str) -> Text { "Don't mail this: {reason}.\n" }
