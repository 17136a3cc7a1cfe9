// Whether a cartridge that's on a list may still have its address. The records may have changed
// since the list was made.
import ./account { Order }
import ./catalog { BookId }
import ./circulation { Library, MissingRecord }
import ./ledger { OrderId }

// Only a missing record may come back, so only then is the cartridge held for another printing.
pub type NoAddress = missing(MissingRecord) | excluded(BookId)

pub fn NoAddress.describe(self) -> Text {
  match self {
    :missing(record) => record.describe()
    :excluded(book) => "{book} is excluded"
  }
}

pub fn objection(library: Library, id: OrderId, order: Order) -> NoAddress? {
  patron = library.patrons.get(id.patron) else return :missing(:patron)
  if patron.exclusions.is_empty() { return none }

  var unknown: NoAddress? = none
  for item in order.items {
    if library.catalog.books.get(item.book) is some(book) {
      if patron.excludes(book) { return :excluded(item.book) }
    } else if unknown is none {
      unknown = :missing(:book(item.book))
    }
  }

  unknown
}
