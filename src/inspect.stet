// The last look at a loaded cartridge. A copy may have dropped an earlier volume, and the catalog
// or the patron's record may have changed since the order.
import ./account { Account, Item }
import ./catalog { BookId, Catalog, Volume, Volumes, Work }
import ./copies
import ./patron { Patron }
import ./promises {
  are_distinct, has_read_volume, has_volume, is_in_order, is_second_copy, is_still_due, may_mail,
}
import ./series

pub type Flaw =
  | unknown(BookId)
  | excluded(BookId)
  | already_read(BookId)
  | second_copy(BookId)  // The catalog now says that it's a book which they've been sent.
  | out_of_order(BookId)

pub fn Flaw.describe(self) -> Text {
  match self {
    :unknown(book) => "{book} isn't in the catalog"
    :excluded(book) => "{book} is excluded"
    :already_read(book) => "{book} has been read"
    :second_copy(book) => "{book} would be a second copy"
    :out_of_order(book) => "{book} would be ahead of an earlier volume"
  }
}

pub fn find_flaw(account: Account, patron: Patron, catalog: Catalog, items: [Item]) -> Flaw? {
  claim (result is none) == may_mail(account, patron, catalog, items)

  for item in items {
    book = catalog.books.get(item.book) else return :unknown(item.book)
    if patron.excludes(book) { return :excluded(item.book) }
  }

  find_repeat(account, patron, catalog, items) else find_gap(account, patron, catalog, items)
}

fn find_repeat(account: Account, patron: Patron, catalog: Catalog, items: [Item]) -> Flaw? {
  claim (result is none)
    == (are_distinct(catalog, items)
      and items.all(item => is_still_due(account, patron, catalog, item)))

  var read_elsewhere = Set<Work>()
  catalog.add_works(edit read_elsewhere, patron.has_read)
  for at, item in items {
    work = catalog.work_of(item.book)
    if item.repeat is none and read_elsewhere.has(work) { return :already_read(item.book) }

    is_doubled = items[..at].any(earlier => catalog.is_recording(earlier.book, work))
    if is_doubled or has_gone_out(account, catalog, item) { return :second_copy(item.book) }
  }

  none
}

fn has_gone_out(account: Account, catalog: Catalog, item: Item) -> Bool {
  claim result == is_second_copy(account, catalog, item)

  work = catalog.work_of(item.book)
  copies.is_out(account, catalog, work) or copies.is_met(account, catalog, work, item.repeat)
}

fn find_gap(account: Account, patron: Patron, catalog: Catalog, items: [Item]) -> Flaw? {
  claim (result is none) == is_in_order(account, patron, catalog, items)

  var volumes = series.volumes_read(account, patron, catalog)
  for at, item in items {
    invariant every volume: Volume {
      volumes.has(volume)
        == (has_read_volume(account, patron, catalog, volume.series, volume.number)
          or has_volume(catalog, items[..at], volume.series, volume.number))
    }

    volume = catalog.volume_of(item.book) else continue
    if series.first_gap(volumes, volume) is not none { return :out_of_order(item.book) }
    volumes.add(volume)
  }

  none
}
