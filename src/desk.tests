import ./samples { account_with, order_of }

test "a return that another command has recorded isn't counted again once its order is out" {
  var ledger = Ledger {}, news = ""
  returns = [Return { id: 1, order: "ada-1" }, Return { id: 2, order: "ada-2" }]
  record_returns(edit ledger, returns, edit news)

  ledger.accounts["ada"] = account_with([order_of(:mailed, ["sea1"])])
  record_returns(edit ledger, returns[..1], edit news)
  expect ledger.accounts["ada"].orders[0].stage is :mailed and ledger.last_return == 2
}
