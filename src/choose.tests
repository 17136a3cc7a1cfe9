import ./account { Order, Stage }
import ./catalog { Book, Volume }
import ./patron { Wish }
import ./samples { account_with, ada, books, library, library_with_retold, order_of, volume }

fn chosen(patron: Patron, history: [Order] = [], catalog: Catalog = library()) -> List<Text> {
  next_cartridge(account_with(history), patron, catalog, Moment.epoch()).map(item => item.book)
}

fn likes(subjects: [Str]) -> Patron {
  Patron { ..ada(), tastes: subjects.map(subject => Topic.subject(subject)) }
}

fn wishes_for(ids: [Str]) -> Patron {
  Patron { ..ada(), wishes: ids.map(book => Wish { id: "for {book}", book }) }
}

test "a patron with no tastes or wishes gets nothing" { expect chosen(ada()).is_empty() }

test "tastes take turns, and a different one leads each time" {
  patron = likes(["crime", "sea"])
  expect chosen(patron) == ["crime1", "sea1", "crime2"]
  expect chosen(patron, [order_of(:failed, [])]) == ["sea1", "crime1", "sea2"]
}

test "a book that's too large is passed over for one that fits" {
  expect chosen(wishes_for(["epic", "sea2"])) == ["sea2"]
  expect chosen(Patron { ..wishes_for(["epic", "sea2", "sea1"]), space: 1000 }) == ["epic", "sea2"]
}

test "a series starts at its first volume, wherever it's entered" {
  expect chosen(likes(["fantasy"])) == ["saga1", "saga2", "saga3"]
  expect chosen(wishes_for(["saga2"])) == ["saga1", "saga2"]
  expect chosen(wishes_for(["saga4"])) == ["saga1", "saga2", "saga3"]
}

test "a series goes on once a volume has come back" {
  expect chosen(ada(), [order_of(:mailed, ["saga1"])]).is_empty()
  expect chosen(ada(), [order_of(:returned, ["saga1", "saga2"])]) == ["saga3", "saga4"]
}

test "replacements come before wishes, then series, then tastes" {
  patron = Patron { ..wishes_for(["sea2"]), tastes: [:subject("crime")], space: 400 }
  history = [order_of(:returned, ["saga1", "saga2", "saga3"]), order_of(:lost, ["sea1"])]
  expect chosen(patron, history) == ["sea1", "sea2", "saga4", "crime1"]
}

test "a lost book is replaced once" {
  expect chosen(ada(), [order_of(:lost, ["sea1"]), order_of(:returned, ["sea1"])]).is_empty()
  expect chosen(ada(), [order_of(:lost, ["sea1"]), order_of(:lost, ["sea1"])]) == ["sea1"]
}

test "a lost repeat is replaced, though its wish has left the list" {
  expect chosen(ada(), [order_of(:returned, ["sea1"]), order_of(:lost, ["sea1"], "w1")]) == ["sea1"]
}

type Position = Int where 0 <= it <= 2
type Recording = sound | withdrawn | deleted | excluded | failing | too_large

test "a lost book comes once, in its own recording or else the first that can be sent" (
  recordings: [Recording; 3],
  lost: Position,
  is_repeat: Bool,
) {
  all = List.filled_by(3, at => Book {
    ..volume("saga", 1, if recordings[at] is :excluded { "war" } else { "fantasy" }),
    id: "r{at}",
    megabytes: if recordings[at] is :too_large { 301 } else { 100 },
    is_withdrawn: recordings[at] is :withdrawn,
  })

  var known = Map<BookId, Volume>(), earlier = Catalog(all)
  var catalog = Catalog([0, 1, 2].filter(at => recordings[at] is not :deleted).map(at => all[at]))
  _ = earlier.recall_volumes(edit known)
  _ = catalog.recall_volumes(edit known)

  failing = [0, 1, 2].filter(at => recordings[at] is :failing).map(at => "r{at}")
  failure = Order { ..order_of(:scrapped, []), not_loaded: failing }
  loss = order_of(each(:lost, :written_off), ["r{lost}"], if is_repeat { "w1" } else { none })
  var history: List<Order> = [loss, failure, failure]
  if is_repeat { history.insert(0, order_of(:returned, ["r0"])) }

  patron = Patron { ..ada(), exclusions: [:subject("war")] }
  replacement = next_order(patron, history, catalog)
  sound = [lost, 0, 1, 2].filter(at => recordings[at] is :sound)
  expect replacement.books() == sound.first_items(1).map(at => "r{at}")
  if sound.is_empty() { return }

  for stage in [Stage.ordered, Stage.ready, Stage.mailed, Stage.returned] {
    expect chosen(ada(), history + [Order { ..replacement, stage }], earlier).is_empty()
  }
}

test "a lost recording that only lacks room on this cartridge waits for the next" {
  catalog = Catalog(books() + [Book { ..volume("saga", 1), id: "abridged", megabytes: 50 }])
  history = [order_of(:lost, ["sea1"]), order_of(:lost, ["saga1"])]
  expect chosen(Patron { ..ada(), space: 150 }, history, catalog) == ["sea1"]
}

test "a wish is only for the recording that it names" {
  catalog = Catalog([
    Book { ..volume("saga", 1), is_withdrawn: true },
    Book { ..volume("saga", 1), id: "retold" },
  ])
  wish = Wish { id: "w1", book: "saga1", again: each(false, true) }
  expect chosen(Patron { ..ada(), wishes: [wish] }, [], catalog).is_empty()
}

test "a wish that stays on the list isn't met again" {
  expect chosen(wishes_for(["sea1"]), [order_of(:returned, ["sea1"])]).is_empty()
}

test "an excluded volume stops its series, even for a wish" {
  catalog = Catalog([volume("saga", 1), volume("saga", 2, "war"), volume("saga", 3)])
  patron = Patron { ..wishes_for(["saga3", "saga2"]), exclusions: [:subject("war")] }
  expect chosen(patron, [], catalog) == ["saga1"]
}

test "two recordings of a volume are the same book" {
  catalog = library_with_retold()
  expect chosen(wishes_for(["retold", "saga1", "saga2"]), [], catalog) == ["retold", "saga2"]
  expect chosen(likes(["fantasy"]), [order_of(:mailed, ["saga1"])], catalog).is_empty()
}

test "a repeat waits for any recording of its book, and shares no cartridge with one" {
  catalog = library_with_retold()
  again = Wish { id: "w1", book: "retold", again: true }
  patron = Patron { ..ada(), wishes: [Wish { id: "w0", book: "saga1" }, again] }
  expect chosen(patron, [], catalog) == ["saga1"]
  expect chosen(patron, [order_of(each(:ordered, :ready, :mailed), ["saga1"])], catalog).is_empty()
  expect chosen(patron, [order_of(:returned, ["saga1"])], catalog)[0] == "retold"
}

test "a repeat that's been met isn't met again when its wish names another recording" {
  catalog = Catalog([volume("saga", 1), Book { ..volume("saga", 1), id: "retold" }])
  patron = Patron { ..ada(), wishes: [Wish { id: "w1", book: "retold", again: true }] }
  history = [order_of(:returned, ["saga1"]), order_of(:returned, ["saga1"], "w1")]
  expect chosen(patron, history, catalog).is_empty()
}

type Interest = crime | sea | fantasy | war
type Pick = Int where 0 <= it <= 9

data Failures {
  tastes: List<Interest> where it.size <= 4,
  wishes: List<Pick> where it.size <= 3,
  per_cartridge: Int where 1 <= it <= 4,
  has_failed: List<Bool> where it.size <= 3,  // for each of her places
}

test "orders that have failed once are made again as they were" (failures: Failures) {
  // Only its last volume is about war, so that taste brings books which aren't.
  catalog = Catalog(books() + [volume("saga", 5, "war")])
  patron = Patron {
    ..ada(),
    wishes: failures.wishes.map(pick => Wish { id: "w{pick}", book: books()[pick].id }),
    tastes: failures.tastes.map(taste => Topic.subject(taste.name)),
    space: failures.per_cartridge * 100,
  }

  var history = List<Order>()
  for _ in failures.has_failed { history.push(next_order(patron, history, catalog)) }
  for at, has_failed in failures.has_failed {
    if has_failed { history[at].stage = :failed }
  }

  for failed in history.filter(order => order.stage is :failed) {
    repair = next_order(patron, history, catalog)
    expect repair.items == failed.items
    history.push(repair)
  }
}

fn next_order(patron: Patron, history: [Order], catalog: Catalog) -> Order {
  now = Moment.epoch()
  Order { placed: now, items: next_cartridge(account_with(history), patron, catalog, now) }
}
