// A cartridge that's being filled. It takes only what the promises allow, so the code that chooses
// books may offer it anything.
import ./account { Account, Item }
import ./catalog { Book, BookId, Catalog, Volume, Volumes, Work }
import ./copies
import ./faults { Faults }
import ./patron { Patron, WishId }
import ./promises {
  has_book, has_had, has_read_volume, has_volume, is_due, is_repeat_due, may_order, megabytes,
  is_same_book, is_sent,
}
import ./series

pub type Refusal =
  | not_due      // they've had it, or it's on its way
  | unavailable  // the catalog doesn't have it, or it's withdrawn
  | set_aside    // it keeps failing to load
  | excluded
  | too_large        // for the space that's left
  | crowded          // it, or a book that's here already, has to go in a smaller order
  | follows(Volume)  // that one has to come first

pub type Draft {
  pub readonly account: read Account,
  pub readonly patron: read Patron,
  pub readonly catalog: read Catalog,
  pub readonly items: List<Item> = [],
  pub readonly space_left: Int,
  pub readonly faults: Faults,
  passed_over: Set<BookId>,
  size_limit: Size? = none,  // the least that the faults give for a book on this cartridge
  had: Set<Work>,            // including those on this cartridge
  volumes: Set<Volume>,      // those that have been read, or are on this cartridge
}
  claim may_order(@account, @patron, @catalog, @items)
  claim @space_left == @patron.space - megabytes(@catalog, @items)
  claim every book: BookId {
    @had.has(@catalog.work_of(book))
      == (has_had(@account, @patron, @catalog, book) or has_book(@catalog, @items, book))
  }
  claim every volume in @volumes {
    has_read_volume(@account, @patron, @catalog, volume.series, volume.number)
      or has_volume(@catalog, @items, volume.series, volume.number)
  }

// The recordings in `passed_over` stay set aside, even if their week is over.
pub fn Draft.new(
  account: Account,
  patron: Patron,
  catalog: Catalog,
  now: Moment,
  passed_over: Set<BookId> = Set(),
) -> Draft {
  Draft {
    account,
    patron,
    catalog,
    space_left: patron.space,
    faults: Faults(account, now),
    passed_over,
    had: works_had(account, patron, catalog),
    volumes: series.volumes_read(account, patron, catalog),
  }
}

fn works_had(account: Account, patron: Patron, catalog: Catalog) -> Set<Work> {
  claim every book: BookId {
    result.has(catalog.work_of(book)) == has_had(account, patron, catalog, book)
  }

  var works = Set<Work>()
  catalog.add_works(edit works, patron.has_read)
  for at, order in account.orders {
    invariant every book: BookId {
      works.has(catalog.work_of(book))
        == (patron.has_read.any(id => is_same_book(catalog, id, book))
          or account.orders[..at].any(
            each => is_sent(each) and has_book(catalog, each.items, book)
          ))
    }

    if order.stage.delivers { catalog.add_works(edit works, order.books()) }
  }

  works
}

// Says why a book can't be added now. `repeat` is the wish that asks for it again, if one does.
pub fn Draft.refusal(self, id: BookId, repeat: WishId?) -> Refusal? {
  is_wanted = if repeat is some(wish) { @may_repeat(id, wish) } else { @is_new(id) }
  if not is_wanted { return :not_due }

  book = @catalog.books.get(id) else return :unavailable
  if @objection(id, book) is some(reason) { return reason }
  if book.volume is some(volume) and series.first_gap(@volumes, volume) is some(earlier) {
    return :follows(earlier)
  }

  if book.megabytes > @space_left { return :too_large }
  if @size_limit_with(id) is some(limit) and @items.size >= limit { :crowded } else { none }
}

// Says whether this recording could go on an empty cartridge, when its book is due.
pub fn Draft.can_send(self, id: BookId) -> Bool {
  book = @catalog.books.get(id) else return false
  @objection(id, book) is none and book.megabytes <= @patron.space
}

fn Draft.objection(self, id: BookId, book: Book) -> Refusal? {
  if book.is_withdrawn { return :unavailable }
  if @patron.excludes(book) { return :excluded }
  if @faults.set_aside.has(id) or @passed_over.has(id) { :set_aside } else { none }
}

fn Draft.size_limit_with(self, id: BookId) -> Size? {
  limit = @faults.size_limit(id) else return @size_limit
  min(limit, @size_limit else limit)
}

pub fn Draft.is_at_size_limit(self) -> Bool { @size_limit == @items.size }

// The patron has had the volume, or it's on its way.
pub fn Draft.has_sent(self, volume: Volume) -> Bool { @had.has(:volume(volume)) }

fn Draft.is_new(self, book: BookId) -> Bool { not @had.has(@catalog.work_of(book)) }

// A repeat waits until any copy that's on its way has come back.
fn Draft.may_repeat(self, book: BookId, wish_id: WishId) -> Bool {
  claim result
    == (is_repeat_due(@account, @patron, @catalog, book, wish_id)
      and not has_book(@catalog, @items, book))

  work = @catalog.work_of(book)
  if @items.any(item => @catalog.is_recording(item.book, work)) { return false }

  is_asked = @patron.wishes.any(wish => wish.again and wish.id == wish_id and wish.book == book)
    or copies.is_missing(@account, @catalog, work, wish_id)
  is_asked
    and not copies.is_met(@account, @catalog, work, wish_id)
    and not copies.is_out_or_on_order(@account, @catalog, work)
}

// Adds the book, or else says why not.
pub fn Draft.offer(edit self, id: BookId, repeat: WishId? = none) -> Refusal? {
  if @refusal(id, repeat) is some(reason) { return reason }

  book = @catalog.books[id]
  item = Item { book: id, title: book.title, repeat }
  @size_limit = @size_limit_with(id)
  prove is_due(@account, @patron, @catalog, item)
  @items.push(item)
  @space_left -= book.megabytes
  @had.add(@catalog.work_of(id))
  if book.volume is some(volume) { @volumes.add(volume) }

  none
}
