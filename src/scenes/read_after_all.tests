// A missing cartridge that turns out to have been read, since it comes back late or the staff use
// `lost --read`.
import server/scenarios { CommandResult, Peers, run_command }
import ../fakes { FakePatron, FakeWish, Servers, ada, retold }
import ./helpers {
  ada_wishing, books_listed, dispatch, expect_refusal, let_reminder_lapse, quiet_run, round, rounds,
  standing, with_loans,
}

with scenarios

with Peers = Servers()

fn ada_reading_saga() -> FakePatron {
  FakePatron { ..ada([]), tastes: [:series("saga")], limit: 1 }
}

test "a late return is read, and its loaded replacement is scrapped" {
  with_loans(ada_reading_saga(), () => {
    let_reminder_lapse()
    _ = dispatch("run")
    expect Peers.books_of("ada-2") == ["saga1"]

    Peers.take_back("ada-1")
    expect run_command("mail") == CommandResult {
      stdout: "There's nothing to mail.\n",
      stderr: """
        dispatch: Order ada-1 came back late.
        dispatch: Order ada-2 is scrapped, as saga1 would be a second copy. Erase cartridge C-ada-2.

        """,
    }

    // The series goes on, though she no longer has a taste for it.
    Peers.put_patron(ada_wishing([], megabytes: 100))
    _ = dispatch("run")
    expect Peers.books_of("ada-3") == ["saga2"]
    expect standing("ada-1") == "returned late, cartridge C-ada-1, mailing list 1"
  })
}

test "a replacement that's listed stays out, and isn't replaced in its turn" {
  with_loans(ada_reading_saga(), () => {
    let_reminder_lapse()
    _ = dispatch("run")
    _ = dispatch("mail")
    Peers.take_back("ada-1")
    expect dispatch("run") == ["Order ada-1 came back late."] + quiet_run
    expect standing("ada-2").starts_with("out,")

    _ = dispatch("lost ada-2")
    _ = dispatch("run")
    expect Peers.books_of("ada-3") == ["saga2"]
  })
}

test "one that's being copied is scrapped once it's loaded, and its other books come again" {
  with_loans(ada_wishing(["saga1"]), () => {
    let_reminder_lapse()
    Peers.put_patron(ada_wishing(["B"], megabytes: 200))
    is_retold = each(false, true)
    if is_retold {
      Peers.remove_book("saga1")
      Peers.put_book(retold(1))
    }

    Peers.set_copy_time(1m)
    _ = dispatch("run --wait 0s")
    expect Peers.books_of("ada-2") == [if is_retold { "retold1" } else { "saga1" }, "B"]

    Peers.take_back("ada-1")
    _ = dispatch("run")
    expect standing("ada-2").starts_with("scrapped,")
    expect books_listed(dispatch("mail")) == ["B", "saga2"]
  })
}

test "a late return meets a wish to hear the book again" {
  wish = FakeWish { id: "w1", book: "sea1", again: true }
  with_loans(FakePatron { ..ada([]), limit: 1, wishes: [wish], has_read: ["sea1"] }, () => {
    let_reminder_lapse()
    _ = dispatch("run")
    expect Peers.books_of("ada-2") == ["sea1"]
    Peers.take_back("ada-1")
    expect books_listed(round()).is_empty() and Peers.orders.size == 2

    Peers.put_patron(FakePatron { ..ada([]), wishes: [wish, FakeWish { ..wish, id: "w2" }] })
    expect books_listed(rounds(2)) == ["sea1"]
  })
}

test "a late return is reported once, whichever command finds it and however often it's scanned" {
  with_loans(ada_wishing(["A"]), () => {
    let_reminder_lapse()
    _ = dispatch("run")
    for _ in 0..2 { Peers.take_back("ada-1") }

    var printed = ""
    first = each("run", "mail", "remind", "reprint 1", "lost ada-1", "lost ada-2")
    for command in [first, "run", "mail"] {
      result = run_command(command)
      printed.add(result.stdout + result.stderr)
      Peers.take_back("ada-1")
    }

    expect printed.count("came back") == 1 and printed.contains("Order ada-1 came back late.\n")
    expect Peers.orders.size == 2 and not printed.contains("order ada-2")
    expect_refusal(each("lost ada-1", "renew ada-1"), 1, "ada-1 is on record as returned late")
  })
}

test "it's reported once, whichever command finds the scan" {
  with_loans(ada_wishing(["A"]), () => {
    _ = dispatch("lost ada-1 --read")
    Peers.take_back("ada-1")

    var printed = ""
    first = each("run", "mail", "remind", "reprint 1", "lost ada-1", "lost ada-1 --read")
    for command in [first, "run"] {
      result = run_command(command)
      printed.add(result.stdout + result.stderr)
    }

    expect printed.count("ada-1 came back, but stays on record as lost after reading.\n") == 1
  })
}

test "its loaded replacement is scrapped" {
  with_loans(ada_wishing(["saga1"]), () => {
    _ = dispatch("lost ada-1")
    _ = dispatch("run")
    expect Peers.books_of("ada-2") == ["saga1"]

    _ = dispatch("lost ada-1 --read")
    expect run_command("mail") == CommandResult {
      stdout: "There's nothing to mail.\n",
      stderr: """
        dispatch: Order ada-2 is scrapped, as saga1 would be a second copy. Erase cartridge C-ada-2.

        """,
    }

    _ = dispatch("run")
    expect Peers.books_of("ada-3") == ["saga2"]
  })
}

test "its listed replacement stays out, and isn't replaced in its turn" {
  with_loans(ada_wishing(["saga1"]), () => {
    for command in ["lost ada-1", "run", "mail", "lost ada-1 --read"] { _ = dispatch(command) }
    expect dispatch("run") == quiet_run and standing("ada-2").starts_with("out,")

    _ = dispatch("lost ada-2")
    _ = dispatch("run")
    expect Peers.books_of("ada-3") == ["saga2"]
  })
}

test "a replacement that's still being copied is scrapped and repaired by the run that loads it" {
  with_loans(ada_wishing(["saga1"]), () => {
    _ = dispatch("lost ada-1")
    Peers.put_patron(ada_wishing(["B"], megabytes: 200))
    is_retold = each(false, true)
    if is_retold {
      Peers.remove_book("saga1")
      Peers.put_book(retold(1))
    }

    Peers.set_copy_time(1m)
    _ = dispatch("run --wait 0s")
    expect Peers.books_of("ada-2") == [if is_retold { "retold1" } else { "saga1" }, "B"]

    _ = dispatch("lost ada-1 --read")
    _ = dispatch("run")
    expect standing("ada-2").starts_with("scrapped,")
    expect books_listed(dispatch("mail")) == ["B", "saga2"]
  })
}

test "it meets a wish to hear the book again" {
  wish = FakeWish { id: "w1", book: "sea1", again: true }
  patron = FakePatron { ..ada([]), limit: 1, wishes: [wish], has_read: ["sea1"] }
  with_loans(patron, () => {
    if each(false, true) { _ = dispatch("lost ada-1") }
    _ = dispatch("lost ada-1 --read")
    _ = dispatch("run")
    expect Peers.orders.size == 1

    Peers.put_patron(FakePatron { ..patron, wishes: [wish, FakeWish { ..wish, id: "w2" }] })
    expect books_listed(rounds(2)) == ["sea1"]
  })
}
