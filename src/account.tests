import ./samples { ada, library, order_of }

const now = Moment.epoch()

fn with_order(books: [Str]) -> Account {
  items = books.map(book => Item { book, title: book })
  Account { orders: [Order { placed: now, items }] }
}

test "a cartridge holds its place from the order to the return" {
  patron = Patron { ..ada(), limit: 1 }
  var account = with_order(["sea1"])
  expect not account.has_room(patron)
  expect account.record_copy(0, "C1", ["sea1"], 1, now) and not account.has_room(patron)
  account.mail(0, 1, patron, library(), time.date(now))
  expect not account.has_room(patron)
  expect account.record_return(0) and account.has_room(patron)
}

test "only the books that were loaded are recorded" {
  var account = with_order(["sea1", "sea2", "crime1"])
  expect account.record_copy(0, "C1", ["sea1", "crime1"], 1, now)
  order = account.orders[0]
  expect order.stage is :ready and order.books() == ["sea1", "crime1"]
  expect order.not_loaded == ["sea2"]
}

test "a cartridge that's empty, shuffled or has a stray book is scrapped" {
  wrong: List<List<Text>> = [[], ["sea2", "sea1"], ["sea1", "crime1"], ["sea1", "sea1"]]
  for loaded in wrong {
    var account = with_order(["sea1", "sea2"])
    expect account.record_copy(0, "C1", loaded, 1, now) and account.orders[0].stage is :scrapped
  }
}

test "a late report changes nothing" {
  var account = with_order(["sea1"])
  expect not account.record_loss(0)
  expect account.record_copy(0, "C1", ["sea1"], 1, now) and account.record_loss(0)

  before = copy account
  expect not account.record_copy(0, "C2", ["sea1"], 1, now) and not account.record_failure(0, now)
  expect not account.record_return(0) and not account.record_loss(0)
  expect account == before
}

test "a cartridge that comes back unmailed doesn't count as read" {
  var account = with_order(["sea1"])
  expect account.record_copy(0, "C1", ["sea1"], 1, now) and account.record_return(0)
  expect account.orders[0].stage is :scrapped
}

test "a cartridge that comes back before its copy is reported keeps its place until then" {
  var account = with_order(["sea1"])
  expect account.record_return(0) and account.open_count() == 1
  expect account.record_copy(0, "C1", ["sea1"], 1, now) and account.orders[0].stage is :scrapped
}

test "a letter that was written before a renewal doesn't count, however late it's printed" {
  var account = Account { orders: [order_of(:mailed, ["sea1"])] }
  due = account.orders[0].present_loan().due
  expect account.renew(0, 1, time.date(now + 24h * 43))

  account.record_reminder(0, due, time.date(now + 24h * each(43, 50)))
  expect not account.write_off(0, time.date(now + 24h * 999))
}
