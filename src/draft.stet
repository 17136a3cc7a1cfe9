// A cartridge that's being filled. It takes only what the promises allow, so the code that chooses
// books may offer it anything.
import ./account { Account, Item, Order }
import ./catalog { BookId, Catalog, Volume }
import ./patron { Patron, WishId }
import ./promises {
  has_had, has_read_volume, has_volume, is_due, is_repeat_due, may_order, megabytes,
}
import ./series

pub type Refusal =
  | not_due      // they've had it, or it's on its way
  | unavailable  // the catalog doesn't have it, or it's withdrawn
  | set_aside    // it keeps failing to load
  | excluded
  | too_large        // for the space that's left
  | follows(Volume)  // that one has to come first

pub type Draft {
  pub readonly account: read Account,
  pub readonly patron: read Patron,
  pub readonly catalog: read Catalog,
  pub readonly items: List<Item> = [],
  pub readonly space_left: Int,
  set_aside: Set<BookId>,
  had: Set<BookId>,
  volumes_had: Set<Volume>,  // in any recording, including those on this cartridge
  volumes: Set<Volume>,      // those that have been read, or are on this cartridge
}
  claim may_order(@account, @patron, @catalog, @items)
  claim @space_left == @patron.space - megabytes(@catalog, @items)
  claim every book: BookId { @had.has(book) == has_had(@account, @patron, book) }
  claim every volume in @volumes {
    has_read_volume(@account, @patron, @catalog, volume.series, volume.number)
      or has_volume(@catalog, @items, volume.series, volume.number)
  }

pub fn Draft.new(account: Account, patron: Patron, catalog: Catalog, now: Moment) -> Draft {
  had = books_had(account, patron)
  Draft {
    account,
    patron,
    catalog,
    space_left: patron.space,
    set_aside: account.books_set_aside(now),
    volumes_had: Set.of(had.filter_map(book => catalog.volume_of(book))),
    had,
    volumes: series.volumes_read(account, patron, catalog),
  }
}

fn books_had(account: Account, patron: Patron) -> Set<BookId> {
  claim every book: BookId { result.has(book) == has_had(account, patron, book) }

  var books = Set.of(patron.has_read)
  for order in account.orders {
    if not order.stage.delivers { continue }
    for item in order.items { books.add(item.book) }
  }

  books
}

// Says why a book can't be added now. `repeat` is the wish that asks for it again, if one does.
pub fn Draft.refusal(self, id: BookId, repeat: WishId?) -> Refusal? {
  is_wanted = if repeat is some(wish) { @may_repeat(id, wish) } else { @is_new(id) }
  if not is_wanted or @items.any(item => item.book == id) { return :not_due }

  book = @catalog.books.get(id) else return :unavailable
  if book.is_withdrawn { return :unavailable }
  if @patron.excludes(book) { return :excluded }
  if @set_aside.has(id) { return :set_aside }
  if book.volume is some(volume) and series.first_gap(@volumes, volume) is some(earlier) {
    return :follows(earlier)
  }

  if book.megabytes > @space_left { :too_large } else { none }
}

fn Draft.is_new(self, book: BookId) -> Bool {
  not @had.has(book) and not (@catalog.volume_of(book) is some(volume) and @volumes_had.has(volume))
}

// A repeat waits until any copy that's on its way has come back.
fn Draft.may_repeat(self, book: BookId, wish_id: WishId) -> Bool {
  claim if result { is_repeat_due(@account, @patron, book, wish_id) }

  var is_asked = @patron.wishes.any(wish => wish.again and wish.id == wish_id and wish.book == book)
  for order in @account.orders {
    if order.stage.is_open and order.items.any(item => item.book == book) { return false }
    if order.items.any(item => item.book == book and item.repeat == wish_id) {
      if order.stage.delivers { return false }
      if order.stage is :lost { is_asked = true }
    }
  }

  is_asked
}

// Adds the book, or else says why not.
pub fn Draft.offer(edit self, id: BookId, repeat: WishId? = none) -> Refusal? {
  if @refusal(id, repeat) is some(reason) { return reason }

  book = @catalog.books[id]
  item = Item { book: id, title: book.title, repeat }
  prove is_due(@account, @patron, item)
  @items.push(item)
  @space_left -= book.megabytes
  if book.volume is some(volume) {
    @volumes.add(volume)
    @volumes_had.add(volume)
  }

  none
}
