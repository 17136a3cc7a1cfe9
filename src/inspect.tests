import ./account { Order }
import ./samples { account_with, ada, library, order_of }

fn flaw_in(books: [Str], patron: Patron = ada(), history: [Order] = []) -> Flaw? {
  find_flaw(account_with(history), patron, library(), order_of(:ready, books).items)
}

test "a cartridge may lack any book but an unread earlier volume" {
  expect flaw_in(["saga1", "sea1", "saga2"]) is none
  expect flaw_in(["saga2"], history: [order_of(:returned, ["saga1"])]) is none
  expect flaw_in(["saga2"], history: [order_of(:mailed, ["saga1"])]) == :out_of_order("saga2")
  expect flaw_in(["saga1", "saga3"]) == :out_of_order("saga3")
  expect flaw_in(["saga2", "saga1"]) == :out_of_order("saga2")
}

test "what has changed since the order counts" {
  expect flaw_in(["sea1"], Patron { ..ada(), exclusions: [:subject("sea")] }) == :excluded("sea1")
  expect flaw_in(["sea1"], Patron { ..ada(), has_read: ["sea1"] }) == :already_read("sea1")
  expect flaw_in(["deleted"]) == :unknown("deleted")
}

test "a book that was asked for again may have been read" {
  items = order_of(:ready, ["sea1"], "w1").items
  expect find_flaw(Account(), Patron { ..ada(), has_read: ["sea1"] }, library(), items) is none
}
