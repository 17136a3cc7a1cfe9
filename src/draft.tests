import ./account { Order, Stage }
import ./catalog { Book }
import ./patron { Wish }
import ./samples { account_with, ada, library, novel, order_of, volume }

fn refusal_after(history: [Order], patron: Patron, book: Str, repeat: Text? = none) -> Refusal? {
  Draft(account_with(history), patron, library(), Moment.epoch()).refusal(book, repeat)
}

fn follows(number: Int) -> Refusal { :follows(Volume { series: "saga", number }) }

test "a book is sent again only if the first copy never arrived" {
  stage = each(Stage.all)
  expected: Refusal? = if stage is :lost | :written_off | :failed | :scrapped {
    none
  } else {
    :not_due
  }

  expect refusal_after([order_of(stage, ["sea1"])], ada(), "sea1") == expected
}

test "a book that was read some other way isn't sent" {
  expect refusal_after([], Patron { ..ada(), has_read: ["sea1"] }, "sea1") == :not_due
}

test "asking again gets one copy, once the last has come back" {
  patron = Patron { ..ada(), wishes: [Wish { id: "w1", book: "sea1", again: true }] }
  first = order_of(:returned, ["sea1"])
  expect refusal_after([first], patron, "sea1", "w1") is none
  expect refusal_after([first], patron, "sea1", "w2") == :not_due
  expect refusal_after([order_of(:mailed, ["sea1"])], patron, "sea1", "w1") == :not_due
  expect refusal_after([first, order_of(:returned, ["sea1"], "w1")], patron, "sea1", "w1")
    == :not_due
}

test "a lost repeat is still due after its wish has left the list" {
  history = [order_of(:returned, ["sea1"]), order_of(each(:lost, :written_off), ["sea1"], "w1")]
  expect refusal_after(history, ada(), "sea1", "w1") is none
}

test "a volume waits until the one before it has come back, or is lost after reading" {
  stage = each(Stage.all)
  expected: Refusal? = if stage is :returned | :returned_late | :lost_after_reading {
    none
  } else {
    follows(1)
  }

  expect refusal_after([order_of(stage, ["saga1"])], ada(), "saga2") == expected
}

test "every earlier volume counts, and not just the last" {
  expect refusal_after([], Patron { ..ada(), has_read: ["saga2"] }, "saga3") == follows(1)
}

test "volumes may follow each other on one cartridge, until it's full" {
  (account, patron, catalog) = (Account(), ada(), library())
  var draft = Draft(account, patron, catalog, Moment.epoch())
  for book in ["saga1", "saga2", "saga3"] { expect draft.offer(book) is none }
  expect draft.offer("saga4") == :too_large and draft.offer("saga1") == :not_due
}

test "a series stops where the catalog has a gap, however high the number" {
  catalog = Catalog([volume("saga", 1), volume("saga", Int.max_value())])
  (account, patron) = (Account(), Patron { ..ada(), has_read: ["saga1"] })
  expect Draft(account, patron, catalog, Moment.epoch()).refusal("saga{Int.max_value()}", none)
    == follows(2)
}

test "an excluded, withdrawn or unknown book is refused" {
  catalog = Catalog([novel("a", "crime"), Book { ..novel("b", "sea"), is_withdrawn: true }])
  (account, patron) = (Account(), Patron { ..ada(), exclusions: [:subject("crime")] })
  draft = Draft(account, patron, catalog, Moment.epoch())
  expect draft.refusal("a", none) == :excluded
  expect draft.refusal("b", none) == :unavailable and draft.refusal("c", none) == :unavailable
}
