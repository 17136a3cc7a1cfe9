// The last look at a loaded cartridge. A copy may have dropped an earlier volume, and the patron's
// record may have changed since the order.
import ./account { Account, Item }
import ./catalog { BookId, Catalog }
import ./patron { Patron }
import ./promises { has_read_volume, has_volume, may_mail }
import ./series

pub type Flaw = unknown(BookId) | excluded(BookId) | already_read(BookId) | out_of_order(BookId)

pub fn Flaw.describe(self) -> Text {
  match self {
    :unknown(book) => "{book} isn't in the catalog"
    :excluded(book) => "{book} is excluded"
    :already_read(book) => "{book} has been read"
    :out_of_order(book) => "{book} would be ahead of an earlier volume"
  }
}

pub fn find_flaw(account: Account, patron: Patron, catalog: Catalog, items: [Item]) -> Flaw? {
  claim if result is none { may_mail(account, patron, catalog, items) }

  var volumes = series.volumes_read(account, patron, catalog)
  for at, item in items {
    invariant every volume in volumes {
      has_read_volume(account, patron, catalog, volume.series, volume.number)
        or has_volume(catalog, items[..at], volume.series, volume.number)
    }

    book = catalog.books.get(item.book) else return :unknown(item.book)
    if patron.excludes(book) { return :excluded(item.book) }
    if item.repeat is none and patron.has_read.has(item.book) { return :already_read(item.book) }
    if book.volume is some(volume) {
      if series.first_gap(volumes, volume) is not none { return :out_of_order(item.book) }
      volumes.add(volume)
    }
  }

  none
}
