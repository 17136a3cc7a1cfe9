import ./samples { account_with, order_of }

test "an order is found only by its exact name" {
  account = account_with([order_of(:mailed, ["sea1"]), order_of(:ordered, ["sea2"])])
  ledger = Ledger { accounts: Map.of_pairs([("p-7", account)]) }
  expect ledger.find("p-7-2") == OrderId { patron: "p-7", at: 1 }
  expect ledger.find(each("", "p-7", "p-7-", "p-7-0", "p-7-3", "p-7-02", "p-7-+2", "q-1")) is none
}

test "damage to any byte is noticed, even in an id" {
  account = account_with([order_of(:mailed, ["sea1"])])
  ledger = Ledger { accounts: Map.of_pairs([("ada", account)]) }
  var saved = encode(ledger)
  expect decode(saved) == ledger

  at = each(0..saved.size)
  expect decode(saved[..at]) fails :refused(_)
  saved[at] ^= 1
  expect decode(saved) fails :refused(_)
}
