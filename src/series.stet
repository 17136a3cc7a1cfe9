// How far a patron has got in each series.
import ./account { Account }
import ./catalog { Catalog, Volume }
import ./patron { Patron }
import ./promises { has_read_volume }

pub fn volumes_read(account: Account, patron: Patron, catalog: Catalog) -> Set<Volume> {
  claim every volume: Volume {
    result.has(volume) == has_read_volume(account, patron, catalog, volume.series, volume.number)
  }

  var volumes = Set<Volume>()
  for book in patron.has_read {
    if catalog.volume_of(book) is some(volume) { volumes.add(volume) }
  }

  for order in account.orders {
    if not order.stage.is_read { continue }
    for item in order.items {
      if catalog.volume_of(item.book) is some(volume) { volumes.add(volume) }
    }
  }

  volumes
}

// Returns the first volume before this one that isn't among `known`.
pub fn first_gap(known: Set<Volume>, volume: Volume) -> Volume? {
  claim (result is none)
    == every number in 1..volume.number { known.has(Volume { ..volume, number }) }

  for number in 1..volume.number {
    earlier = Volume { ..volume, number }
    if not known.has(earlier) { return earlier }
  }

  none
}
