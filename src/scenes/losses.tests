// The command `lost`. What becomes of a replacement after `--read` is in read_after_all.tests.
import server/scenarios { Peers, read_file_bytes, run_command }
import ../fakes { FakeBook, FakePatron, FakeWish, Servers, ada, book_ids }
import ./helpers {
  ada_wishing, books_listed, dispatch, expect_refusal, go_to, let_reminder_lapse,
  lost_after_reading, nobody, put_volumes, quiet_run, round, standing, with_library, with_loans,
  without_servers,
}

with scenarios

with Peers = Servers()

// ## Plain losses

test "a lost cartridge is replaced once, ahead of anything new" {
  with_library([FakePatron { ..ada(["saga"]), limit: 1 }], () => {
    _ = dispatch("run")
    _ = dispatch("mail")
    expect dispatch("lost ada-1") == [
      "Order ada-1 is lost. The next run puts its books ahead of any others:",
      "  saga1 Title of saga1",
      "  saga2 Title of saga2",
    ]

    Peers.put_patron(FakePatron { ..ada([]), wishes: [FakeWish { id: "w1", book: "sea1" }] })
    _ = dispatch("run")
    expect Peers.books_of("ada-2") == ["saga1", "saga2"] and Peers.books_of("ada-3") == ["sea1"]

    Peers.put_patron(FakePatron { ..ada([]), limit: 9 })
    _ = dispatch("lost ada-1")
    _ = dispatch("run")
    expect Peers.orders.size == 3
  })
}

test "a lost book whose recording is withdrawn comes in another, once" {
  first = FakeBook { id: "S1", subject: "saga", volume: 1 }
  for id in book_ids { Peers.remove_book(id) }
  for book in [first, FakeBook { ..first, id: "S1b" }] { Peers.put_book(book) }
  with_library([ada_wishing(["S1"])], () => {
    _ = dispatch("run")
    _ = dispatch("mail")
    _ = dispatch("lost ada-1")
    Peers.put_book(FakeBook { ..first, is_withdrawn: true })
    lines = round()
    expect books_listed(lines) == ["S1b"] and not lines.any(line => line.contains("can't have"))

    Peers.put_book(first)
    _ = dispatch("run")
    expect Peers.orders.size == 2
  })
}

test "a cartridge that's lost from the shelf is on no list, and is replaced" {
  with_library([ada(["sea"])], () => {
    _ = dispatch("run")
    _ = dispatch("lost ada-1")
    expect dispatch("mail") == ["There's nothing to mail."]

    Peers.put_patron(ada([]))
    _ = dispatch("run")
    expect Peers.orders.size == 2 and Peers.books_of("ada-2") == ["sea1", "sea2"]
  })
}

test "a lost cartridge that turns up doesn't count as read" {
  with_library([ada(["saga"])], () => {
    _ = dispatch("run")
    _ = dispatch("mail")
    _ = dispatch("lost ada-1")
    Peers.take_back("ada-1")
    expect dispatch("run")[0] == "Order ada-1 came back, but stays on record as lost."
    expect Peers.orders.size == 2 and Peers.books_of("ada-2") == ["saga1", "saga2"]
  })
}

test "a cartridge can't be lost before it's made, or after it has come back" {
  with_library([ada(["sea"])], () => {
    expect run_command("lost ada-1").stderr == "dispatch: there's no order ada-1\n"
    _ = dispatch("run --wait 0s")
    expect run_command("lost ada-1").exit_code == 1

    _ = dispatch("run")
    _ = dispatch("mail")
    Peers.take_back("ada-1")
    result = run_command("lost ada-1")
    expect result.exit_code == 1 and result.stderr.contains("returned")
    _ = dispatch("run")
    expect Peers.orders.size == 1
  })
}

// ## What plain `lost` promises

const to_be_replaced = "Order ada-2 is lost. The next run puts its books ahead of any others:"

test "plain lost doesn't promise a book that has been read" {
  with_library([ada_wishing(["A"], megabytes: 200)], () => {
    for command in ["run", "mail", "lost ada-1"] { _ = dispatch(command) }
    has_b = each(false, true)
    if has_b { Peers.put_patron(ada_wishing(["A", "B"], megabytes: 200)) }
    for command in ["run", "mail", "lost ada-1 --read"] { _ = dispatch(command) }
    if has_b {
      expect dispatch("lost ada-2") == [to_be_replaced, "  B Title of B"]
    } else {
      expect dispatch("lost ada-2")
        == ["Order ada-2 is lost. Its books have been read, so they won't be sent again."]
    }
  })
}

test "plain lost promises a book that has been read, if she had asked for it again" {
  with_library([ada_wishing(["A"], megabytes: 200)], () => {
    _ = round()
    wish = FakeWish { id: "w2", book: "A", again: true }
    Peers.put_patron(FakePatron { ..ada_wishing([], megabytes: 200), wishes: [wish] })
    for command in ["run", "mail"] { _ = dispatch(command) }
    expect dispatch("lost ada-2") == [to_be_replaced, "  A Title of A"]
  })
}

type Fate = lost | written_off | returned | returned_late | lost_after_reading

test "lost promises just the books that the next run replaces, whatever came before" {
  set_time_limit(120s)
  fate = each(Fate.all)
  (is_retold, has_b) = (each(false, true), each(false, true))
  first = FakeWish { id: "w1", book: "S1a", again: each(false, true) }
  put_volumes("Barset", [("S1a", 1), ("S1b", 1)])
  with_loans(FakePatron { ..ada_wishing([]), wishes: [first] }, () => {
    var patron = ada_wishing(if has_b { ["B"] } else { [] })
    if is_retold { Peers.remove_book("S1a") }
    match fate {
      :lost | :lost_after_reading => _ = dispatch("lost ada-1")
      :written_off | :returned_late => let_reminder_lapse()
      :returned => {
        Peers.take_back("ada-1")
        patron.wishes.push(FakeWish {
          id: "w2",
          book: if is_retold { "S1b" } else { "S1a" },
          again: true,
        })
      }
    }

    Peers.put_patron(patron)
    for command in ["run", "mail"] { _ = dispatch(command) }
    if fate is :returned_late { Peers.take_back("ada-1") }
    if fate is :lost_after_reading { _ = dispatch("lost ada-1 --read") }

    lines = dispatch("lost ada-2")
    Peers.put_patron(ada_wishing([]))
    replaced = books_listed(round())
    expect books_listed(lines) == replaced and lines.has(to_be_replaced) != replaced.is_empty()
  })
}

// ## Lost after reading

test "only lost takes --read, and it needs an order and the circulation server" {
  without_servers(() => {
    _ = dispatch("init")
    expect_refusal("lost ada-1 --read", 2, "CIRCULATION_URL")
    expect_refusal("lost --read", 2, "ORDER")
    expect_refusal("renew ada-1 --read", 2, "read")
  })
}

test "a cartridge that's lost after reading frees its place, and is neither chased nor replaced" {
  with_loans(ada_wishing(["A", "B"]), () => {
    lines: List<Text> = ["Order ada-1 is lost, and its books count as read:", "  A Title of A"]
    expect dispatch("lost ada-1 --read") == lines
    saved = read_file_bytes("data/ledger")
    expect dispatch("lost ada-1 --read") == lines and read_file_bytes("data/ledger") == saved
    expect standing("ada-1") == lost_after_reading
    expect_refusal(each("lost ada-1", "renew ada-1"), 1, "ada-1 is on record as lost after reading")

    go_to("02-19")
    expect dispatch("remind") == nobody and dispatch("reprint 1")[0].ends_with("0 cartridges")
    _ = dispatch("run")
    expect Peers.orders.size == 2 and Peers.books_of("ada-2") == ["B"]
  })
}

test "a cartridge that's lost after reading isn't written off, though it's had its reminder" {
  with_loans(ada_wishing(["A"]), () => {
    let_reminder_lapse()
    _ = dispatch("lost ada-1 --read")
    _ = dispatch("run")
    expect standing("ada-1") == lost_after_reading and Peers.orders.size == 1
  })
}

test "a cartridge that's lost after reading begins its series, and a scan of it is only reported" {
  with_loans(ada_wishing(["saga1"]), () => {
    _ = dispatch("lost ada-1 --read")
    _ = dispatch("run")
    expect Peers.books_of("ada-2") == ["saga2"]

    Peers.take_back("ada-1")
    expect dispatch("run")
      == ["Order ada-1 came back, but stays on record as lost after reading."] + quiet_run
    expect standing("ada-1") == lost_after_reading
  })
}

test "a lost cartridge that has turned up can still be recorded as read" {
  with_loans(ada_wishing(["A"]), () => {
    _ = dispatch("lost ada-1")
    Peers.take_back("ada-1")
    expect dispatch("lost ada-1 --read")[0] == "Order ada-1 came back, but stays on record as lost."
    expect standing("ada-1") == lost_after_reading
  })
}

test "a cartridge that's back isn't lost after reading, though no command has recorded that yet" {
  with_loans(ada_wishing(["A"]), () => {
    is_late = each(false, true)
    if is_late {
      let_reminder_lapse()
      _ = dispatch("run")
    }

    stage = if is_late { "returned late," } else { "returned," }
    Peers.take_back("ada-1")
    expect_refusal("lost ada-1 --read", 1, "ada-1 is on record as {stage}")
    _ = dispatch("run")
    expect standing("ada-1").starts_with(stage)
  })
}

test "a cartridge that was never mailed isn't lost after reading, so its books still come" {
  with_library([ada_wishing(["saga1"])], () => {
    expect_refusal("lost ada-1 --read", 1, "there's no order ada-1")
    _ = dispatch("run --wait 0s")
    expect_refusal("lost ada-1 --read", 1, "ada-1 is on record as on order")
    _ = dispatch("run")
    expect_refusal("lost ada-1 --read", 1, "ada-1 was never mailed")
    _ = dispatch("lost ada-1")
    expect_refusal("lost ada-1 --read", 1, "ada-1 was never mailed")
    expect books_listed(round()) == ["saga1"]
  })
}
