import ./account { Order, Stage }
import ./samples { account_with, ada, library, library_with_retold, order_of }

fn flaw_in(
  books: [Str],
  patron: Patron = ada(),
  history: [Order] = [],
  repeat: Text? = none,
) -> Flaw? {
  items = order_of(:ready, books, repeat).items
  find_flaw(account_with(history), patron, library_with_retold(), items)
}

test "a cartridge may lack any book but an unread earlier volume" {
  expect flaw_in(["saga1", "sea1", "saga2"]) is none
  expect flaw_in(["saga2"], history: [order_of(:returned, ["saga1"])]) is none
  expect flaw_in(["saga2"], history: [order_of(:mailed, ["saga1"])]) == :out_of_order("saga2")
  expect flaw_in(["saga1", "saga3"]) == :out_of_order("saga3")
  expect flaw_in(["saga2", "saga1"]) == :out_of_order("saga2")
}

test "an inspection goes by what has changed since the order" {
  expect flaw_in(["sea1"], Patron { ..ada(), exclusions: [:subject("sea")] }) == :excluded("sea1")
  expect flaw_in(["sea1"], Patron { ..ada(), has_read: ["sea1"] }) == :already_read("sea1")
  expect flaw_in(["deleted"]) == :unknown("deleted")
}

test "a book that was asked for again may have been read" {
  items = order_of(:ready, ["sea1"], "w1").items
  expect find_flaw(Account(), Patron { ..ada(), has_read: ["sea1"] }, library(), items) is none
}

test "a book that was read some other way stops any recording of it" {
  expect flaw_in(["retold"], Patron { ..ada(), has_read: ["saga1"] }) == :already_read("retold")
}

test "a book that was mailed in any recording isn't mailed again, unless that was lost" {
  stage = each(Stage.all)
  expected: Flaw? = if stage is :mailed | :returned | :returned_late | :lost_after_reading {
    :second_copy("retold")
  } else {
    none
  }

  expect flaw_in(["retold"], history: [order_of(stage, ["saga1"])]) == expected
}

test "a cartridge can't have two recordings of a book" {
  expect flaw_in(["saga1", "sea1", "retold"], repeat: each(none, "w1")) == :second_copy("retold")
}

test "a repeat isn't mailed while another recording is out, or once its wish has been met" {
  for first in [order_of(:mailed, ["saga1"]), order_of(:returned, ["saga1"], "w1")] {
    expect flaw_in(["retold"], history: [first], repeat: "w1") == :second_copy("retold")
  }

  expect flaw_in(["retold"], history: [order_of(:returned, ["saga1"], "w0")], repeat: "w1") is none
}
