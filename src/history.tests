import ./account { Order }
import ./samples { account_with, order_of }

test "each order says where it is and what's on it" {
  out = Order { ..order_of(:mailed, ["sea1"]), cartridge: "C1", mailing_list: 4, not_loaded: ["b"] }
  expect report("ada", account_with([out, order_of(:ordered, ["sea2"])])) == """
    Order ada-1, placed 1970-01-01: out, cartridge C1, mailing list 4, due 1970-02-12
      sea1 sea1
      b wasn't loaded
    Order ada-2, placed 1970-01-01: on order
      sea2 sea2

    """
}
