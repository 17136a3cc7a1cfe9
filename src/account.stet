// One patron's cartridges, from the order to the return.
import bytes { Bytes }
import time { Date }
import ./catalog { BookId, Catalog }
import ./loan { Loan, LoanDays, usual_days }
import ./patron { Patron, WishId }
import ./promises {
  cartridges_out, changes_only, has_no_unasked_book, has_no_unasked_copy, keeps_history, may_mail,
  may_order, none_becomes, out_or_on_order, days_until_due, first_loan_days, has_no_new_reminder,
  is_owed_reminder, may_write_off, must_pause, reminder_of, respects_late_reading,
  counts_only_mailed,
}

const write_offs_to_pause = 3

// A book on a cartridge. `repeat` is the wish that asked for it again, if one did.
pub data Item { book: BookId, title: Text, repeat: WishId? = none }

// An open order takes up one of the patron's places. A delivering one has brought its books to the
// patron, or is still expected to. A missing one's books are replaced.
pub table Stage      | is_open: Bool | delivers: Bool | is_missing: Bool | is_read: Bool {
  ordered            | true          | true           | false            | false
  ready              | true          | true           | false            | false
  mailed             | true          | true           | false            | false
  returned           | false         | true           | false            | true
  lost               | false         | false          | true             | false
  failed             | false         | false          | false            | false
  scrapped           | false         | false          | false            | false
  written_off        | false         | false          | true             | false
  returned_late      | false         | true           | false            | true
  lost_after_reading | false         | true           | false            | true
}

pub data Order {
  placed: Moment,
  items: List<Item>,  // in playing order: what was ordered, and later just what was loaded
  stage: Stage = :ordered,
  cartridge: Text? = none,  // its barcode, once it's loaded
  not_loaded: List<BookId> = [],
  mailing_list: Size? = none,
  came_back_early: Bool = false,  // It was scanned as a return before its copy was reported.
  reported: Moment? = none,  // when its copy or failure was recorded. Older ledgers lack this.
  loan: Loan? = none,  // once it's mailed. Older ledgers lack this too, so read `present_loan`.
  batch: Size = 0,  // the number of the batch of reports that had its copy, or 0 in older ledgers
}

pub fn Order.books(self) -> List<BookId> { @items.map(item => item.book) }

// Returns the books that this order's failure can be put down to. The duplicator doesn't say why an
// order failed outright, so that counts against a book only if it was alone.
pub fn Order.books_at_fault(self) -> List<BookId> {
  if @stage is :failed and @items.size == 1 { @books() } else { @not_loaded }
}

pub fn Order.report_time(self) -> Moment { @reported else @placed }

pub fn Order.barcode(self) -> Str { @cartridge else panic("only a loaded order has a barcode") }

// A cartridge that was mailed before loans were recorded has the usual one, from its order.
pub fn Order.present_loan(self) -> Loan { @loan else Loan(time.date(@placed), usual_days) }

pub fn Order.needs_reminder(self, today: Date) -> Bool {
  claim result == is_owed_reminder(self, today)

  @stage is :mailed and @present_loan().needs_reminder(today)
}

// Orders are never removed, so each is known by its position. A report that doesn't suit an order's
// stage, such as one that comes a second time, changes nothing, and its method returns false.
pub type Account {
  pub readonly orders: List<Order> = [],
  pub readonly write_offs: Size = 0,  // since the patron's last return, or since they were resumed
}
  claim every method { keeps_history(old self, self) }

  // There's one way into each stage that the promises rest on.
  claim every method except [place] { none_becomes(:ordered, old self, self) }
  claim every method except [record_copy] { none_becomes(:ready, old self, self) }
  claim every method except [mail] { none_becomes(:mailed, old self, self) }
  claim every method except [record_return] { none_becomes(:returned, old self, self) }
  claim every method except [record_loss] { none_becomes(:lost, old self, self) }
  claim every method except [write_off] { none_becomes(:written_off, old self, self) }
  claim every method except [record_return] { none_becomes(:returned_late, old self, self) }
  claim every method except [record_loss_after_reading] {
    none_becomes(:lost_after_reading, old self, self)
  }

  // Only a cartridge that was mailed counts as read, and only `mail` puts one on a list.
  claim every method {
    if counts_only_mailed(old self) { counts_only_mailed(self) }
  }

  claim every method except [mail] {
    every at, order in @orders {
      order.mailing_list
        == if at < (old @orders).size { (old @orders)[at].mailing_list } else { none }
    }
  }

  // The same goes for what a write-off and a pause rest on.
  claim every method except [record_reminder] { has_no_new_reminder(old self, self) }
  claim every method except [mail, renew, record_reminder] {
    every at, order in old @orders { at < @orders.size and @orders[at].loan == order.loan }
  }

  claim every method except [write_off, record_return, resume] { @write_offs == old @write_offs }

  // Only the duplicator's report takes a book off an order.
  claim every method except [record_copy] {
    every at, order in old @orders { at < @orders.size and @orders[at].items == order.items }
  }

  // Only `place` and `mail`, which look at the limit, add to what a patron has.
  claim every method except [place] { out_or_on_order(self) <= out_or_on_order(old self) }
  claim every method except [mail] { cartridges_out(self) <= cartridges_out(old self) }

  // Nothing gives a patron a second copy that they haven't asked for.
  claim every method {
    if has_no_unasked_copy(old self) { has_no_unasked_copy(self) }
  }

  // Nor does another recording. `mail` claims this for the catalog that it's given.
  claim every method except [mail] {
    every catalog: Catalog {
      if has_no_unasked_book(old self, catalog) { has_no_unasked_book(self, catalog) }
    }
  }

pub Account is Bytes

pub fn Account.new() -> Account {
  claim has_no_unasked_copy(result) and counts_only_mailed(result)

  Account {}
}

pub fn Account.open_count(self) -> Size { @orders.count(order => order.stage.is_open) }

pub fn Account.has_room(self, patron: Patron) -> Bool { @open_count() < patron.limit }

// Their cartridges aren't coming back, so they may have moved or died.
pub fn Account.is_paused(self) -> Bool { @write_offs >= write_offs_to_pause }

pub fn Account.place(edit self, patron: Patron, catalog: Catalog, items: [Item], now: Moment) {
  proved require not must_pause(self)
  proved require @has_room(patron) and may_order(self, patron, catalog, items)
  claim out_or_on_order(self) <= patron.limit
  claim @orders == old @orders + [Order { placed: now, items }]

  // Mailing asks no more than ordering does, or the same cartridge would be made and scrapped
  // forever.
  claim may_mail(self, patron, catalog, items)

  @orders.push(Order { placed: now, items })
}

// Records what the duplicator put on a cartridge. One that's empty, has anything but the ordered
// books in their order, or has been to the returns desk already, is scrapped.
pub fn Account.record_copy(
  edit self,
  at: Size,
  cartridge: Str,
  loaded: [BookId],
  batch: Size,
  now: Moment,
) -> Bool {
  require at < @orders.size
  claim result == ((old @orders)[at].stage is :ordered)
  claim if result { changes_only(at, old self, self) } else { self == old self }
  claim if result and @orders[at].stage is not :scrapped {
    @orders[at].stage is :ready and @orders[at].items.map(item => item.book) == loaded
  }

  // Even a copy that's scrapped at once may have overwritten another.
  claim if result {
    @orders[at].cartridge == cartridge and @orders[at].batch == batch
  }

  // A sound copy is accepted, even if it lacks some of its books.
  spec asked = (old @orders)[at]
  claim if result and not asked.came_back_early and not loaded.is_empty() {
    if asked.items.filter(item => loaded.has(item.book)).map(item => item.book) == loaded {
      @orders[at].stage is :ready
    }
  }

  edit order = @orders[at]
  if order.stage is not :ordered { return false }

  order.cartridge = cartridge
  order.batch = batch
  order.reported = now
  order.not_loaded = order.books().filter(book => not loaded.has(book))
  order.items.retain(item => loaded.has(item.book))
  is_as_asked = not loaded.is_empty() and order.books() == loaded
  order.stage = if is_as_asked and not order.came_back_early { :ready } else { :scrapped }
  true
}

// Records that the duplicator gave up without making a cartridge.
pub fn Account.record_failure(edit self, at: Size, now: Moment) -> Bool {
  require at < @orders.size
  claim result == ((old @orders)[at].stage is :ordered)
  claim if result { @orders[at].stage is :failed } else { self == old self }
  claim changes_only(at, old self, self)

  if @orders[at].stage is not :ordered { return false }
  @orders[at].stage = :failed
  @orders[at].reported = now
  true
}

// Sets aside a loaded cartridge that mustn't be mailed.
pub fn Account.scrap(edit self, at: Size) {
  require at < @orders.size and @orders[at].stage is :ready
  claim @orders[at].stage is :scrapped and changes_only(at, old self, self)

  @orders[at].stage = :scrapped
}

// This can be false for a loaded cartridge only if the limit was lowered after its order.
pub fn Account.has_room_in_mail(self, patron: Patron) -> Bool {
  @orders.count(order => order.stage is :mailed) < patron.limit
}

pub fn Account.mail(
  edit self,
  at: Size,
  list: Size,
  patron: Patron,
  catalog: Catalog,
  today: Date,
) {
  require at < @orders.size and @orders[at].stage is :ready
  proved require not must_pause(self)
  proved require @has_room_in_mail(patron) and may_mail(self, patron, catalog, @orders[at].items)
  claim cartridges_out(self) <= patron.limit
  claim if has_no_unasked_book(old self, catalog) { has_no_unasked_book(self, catalog) }
  claim @orders[at].stage is :mailed and @orders[at].items == (old @orders)[at].items
  claim @orders[at].mailing_list == list and changes_only(at, old self, self)
  claim days_until_due(@orders[at], today) == patron.loan_days
  claim first_loan_days(@orders[at]) == patron.loan_days
  claim respects_late_reading(self, catalog, @orders[at].items)

  @orders[at].stage = :mailed
  @orders[at].mailing_list = list
  @orders[at].loan = Loan(today, patron.loan_days)
}

pub fn Account.renew(edit self, at: Size, days: LoanDays?, today: Date) -> Bool {
  require at < @orders.size
  claim result == ((old @orders)[at].stage is :mailed)
  claim if result { changes_only(at, old self, self) } else { self == old self }

  spec was = (old @orders)[at]
  claim first_loan_days(@orders[at]) == first_loan_days(was)
  claim if result {
    reminder_of(@orders[at]) is none
      and days_until_due(@orders[at], today) == max(
        if days is some(asked) { Int(asked) } else { first_loan_days(was) },
        days_until_due(was, today),
      )
  }

  if @orders[at].stage is not :mailed { return false }
  @orders[at].loan = @orders[at].present_loan().renewed(today, days)
  true
}

// Records a letter that gave `due` as the date. Renewing an overdue cartridge always moves its
// date, so a letter that was written before a renewal doesn't count.
pub fn Account.record_reminder(edit self, at: Size, due: Date, printed: Date) {
  require at < @orders.size
  claim changes_only(at, old self, self)

  spec was = (old @orders)[at]
  claim days_until_due(@orders[at], due) == days_until_due(was, due)
  claim first_loan_days(@orders[at]) == first_loan_days(was)
  claim if is_owed_reminder(was, printed) and days_until_due(was, due) == 0 {
    reminder_of(@orders[at]) == printed
  } else {
    self == old self
  }

  edit order = @orders[at]
  if order.needs_reminder(printed) and order.present_loan().due == due {
    order.loan = Loan { ..order.present_loan(), reminded: printed }
  }
}

// Gives up on a cartridge whose reminder has gone unanswered for long enough.
pub fn Account.write_off(edit self, at: Size, today: Date) -> Bool {
  require at < @orders.size
  claim result == may_write_off((old @orders)[at], today)
  claim if result {
    @orders[at].stage is :written_off and @write_offs == old @write_offs + 1
  } else {
    self == old self
  }

  claim changes_only(at, old self, self)

  edit order = @orders[at]
  if order.stage is not :mailed or not order.present_loan().is_past_grace(today) { return false }
  order.stage = :written_off
  @write_offs += 1
  true
}

pub fn Account.resume(edit self) -> Bool {
  claim result == must_pause(old self)
  claim if result { @write_offs == 0 } else { self == old self }

  if not @is_paused() { return false }
  @write_offs = 0
  true
}

// A cartridge that reaches the returns desk without having been mailed wasn't read, and is no
// longer on the shelf to be mailed. If its copy hasn't been reported yet, it keeps its place until
// then, since the scan may be a mistake and the duplicator may still be at work.
pub fn Account.record_return(edit self, at: Size) -> Bool {
  require at < @orders.size
  claim match (old @orders)[at].stage {
    :mailed => result and @orders[at].stage is :returned
    :written_off => result and @orders[at].stage is :returned_late
    :ready => result and @orders[at].stage is :scrapped
    :ordered => result and @orders[at].stage is :ordered and @orders[at].came_back_early
    else => not result and self == old self
  }

  claim @write_offs
    == if (old @orders)[at].stage is :mailed | :written_off { 0 } else { old @write_offs }
  claim changes_only(at, old self, self)

  edit order = @orders[at]
  match order.stage {
    :mailed => order.stage = :returned
    :written_off => order.stage = :returned_late
    :ready => order.stage = :scrapped
    :ordered => order.came_back_early = true
    :returned | :returned_late | :lost | :lost_after_reading | :failed | :scrapped => return false
  }

  if order.stage.is_read { @write_offs = 0 }
  true
}

// A cartridge can go missing in the mail, or from the shelf before it's mailed.
pub fn Account.record_loss(edit self, at: Size) -> Bool {
  require at < @orders.size
  claim result == ((old @orders)[at].stage is :ready | :mailed)
  claim if result { @orders[at].stage is :lost } else { self == old self }
  claim changes_only(at, old self, self)

  if @orders[at].stage is not :ready | :mailed { return false }
  @orders[at].stage = :lost
  true
}

// It can also go missing on its way back. One that was never on a list can't have been read.
pub fn Account.record_loss_after_reading(edit self, at: Size) -> Bool {
  require at < @orders.size

  spec was = (old @orders)[at]
  claim result == (was.stage is :mailed | :lost | :written_off and was.mailing_list is not none)
  claim if result {
    @orders[at] == Order { ..was, stage: :lost_after_reading }
  } else {
    self == old self
  }

  claim changes_only(at, old self, self)

  edit order = @orders[at]
  if order.stage is not :mailed | :lost | :written_off or order.mailing_list is none {
    return false
  }

  order.stage = :lost_after_reading
  true
}
