import ./account { Order }
import ./catalog { Book }
import ./patron { Wish }
import ./samples { account_with, ada, library, order_of, volume }

fn report_on(wishes: [Str], history: [Order], exclusions: [Str] = []) -> Text {
  patron = Patron {
    ..ada(),
    wishes: wishes.map(book => Wish { id: book, book }),
    exclusions: exclusions.map(name => :subject(name)),
  }

  report(account_with(history), patron, library(), Moment.epoch())
}

test "a wish that only needs time isn't reported" {
  expect report_on(["saga1", "saga3", "sea1"], [order_of(:mailed, ["saga1"])]) == ""
}

test "a wish or a replacement that can't be met is reported once, with its reason" {
  failure = Order { ..order_of(:scrapped, []), not_loaded: ["saga1"] }
  history = [order_of(:lost, ["crime1"]), failure, failure]
  expect report_on(["crime1", "epic", "nonesuch", "saga1", "saga2"], history, ["crime"]) == """
    Ada Byron (ada) can't have crime1: it's excluded.
    Ada Byron (ada) can't have epic: it's larger than a cartridge.
    Ada Byron (ada) can't have nonesuch: it isn't available.
    Ada Byron (ada) can't have saga1: it keeps failing to load.
    Ada Byron (ada) can't have saga2: volume 1 comes first, and can't be sent.
    Ada Byron (ada) has no cartridges, and there's nothing to send.

    """
}

test "a wish isn't reported while its earlier volume is out, even if that has been withdrawn" {
  catalog = Catalog([Book { ..volume("saga", 1), is_withdrawn: true }, volume("saga", 2)])
  patron = Patron { ..ada(), wishes: [Wish { id: "w1", book: "saga2" }] }
  expect report(account_with([order_of(:mailed, ["saga1"])]), patron, catalog, Moment.epoch()) == ""
}
