// Cartridges that are kept too long: their due dates, renewals, reminders and write-offs.
import server/scenarios {
  Behavior, CommandResult, Peers, checkpoint, run_command, set_peer_behavior,
}
import ../fakes { FakePatron, Servers, ada }
import ./helpers {
  Standing, ada_wishing, bo_wishing, dispatch, empty_the_catalog, expect_refusal, go_to,
  lettered_books, nobody, orders_chased, quiet_run, rounds, run_with_no_printer, set_standing,
  standing, with_library, with_loans, without_servers,
}

with scenarios

with Peers = Servers()

// ## Due dates

test "a cartridge is due 42 days after its list is made, by the date in UTC" {
  with_library([ada_wishing(["A"])], () => {
    go_to("01-05")
    _ = dispatch("run")
    go_to("01-07", each(1m, 24h - 1m))
    _ = dispatch("mail")
    expect standing("ada-1") == "out, cartridge C1, mailing list 1, due 2027-02-18"

    Peers.take_back("ada-1")
    _ = dispatch("run")
    expect standing("ada-1") == "returned, cartridge C1, mailing list 1"
  })
}

test "a patron's loan_days sets the due date, and changing it later moves no date" {
  patron = FakePatron { ..ada_wishing(["A"]), loan_days: 7 }
  with_loans(patron, () => {
    expect standing("ada-1").ends_with(", due 2027-01-14")
    Peers.put_patron(FakePatron { ..patron, loan_days: 90 })
    for command in ["run", "mail", "reprint 1"] { _ = dispatch(command) }
    expect standing("ada-1").ends_with(", due 2027-01-14")

    Peers.put_patron(FakePatron { ..patron, loan_days: 0 })
    result = run_command("run")
    expect result.exit_code == 3 and result.stderr.contains("left ada out of the patrons")
  })
}

// ## Renewals

test "renew needs a ledger, an order and from 1 to 365 days, and no server" {
  without_servers(() => {
    expect_refusal("renew ada-1", 1, "ledger")
    _ = dispatch("init")
    expect_refusal("renew ada-1 --days 365", 1, "ada-1")
    expect_refusal("renew ada-1 --days 366", 2, "days")
    expect_refusal("renew ada-1 --days 0", 2, "days")
  })
}

test "a renewal is as long as the first loan, unless it says, and never brings the date closer" {
  patron = FakePatron { ..ada_wishing(["A"]), loan_days: 7 }
  with_loans(patron, () => {
    Peers.put_patron(FakePatron { ..patron, loan_days: 90 })
    go_to("01-10")
    since = checkpoint()
    expect dispatch("renew ada-1") == ["Order ada-1 is due 2027-01-17."]
    expect dispatch("renew ada-1 --days 2") == ["Order ada-1 is due 2027-01-17."]
    expect dispatch("renew ada-1 --days 30") == ["Order ada-1 is due 2027-02-09."]
    expect standing("ada-1").ends_with(", due 2027-02-09")

    go_to("03-01")
    expect dispatch("renew ada-1") == ["Order ada-1 is due 2027-03-08."]
    expect since.outgoing_calls("GET").is_empty()
  })
}

test "only a cartridge that's out can be renewed" {
  with_library([ada(["sea"])], () => {
    _ = dispatch("run --wait 0s")
    expect_refusal("renew ada-1", 1, "ada-1 is on record as on order")
    _ = dispatch("run")
    expect_refusal("renew ada-1", 1, "ada-1 is on record as ready to mail")

    _ = dispatch("mail")
    _ = dispatch("lost ada-1")
    expect_refusal("renew ada-1", 1, "ada-1 is on record as lost")
    _ = rounds(2)
    expect_refusal("renew ada-2", 1, "ada-2 is on record as returned")
  })
}

// ## Reminders

test "a cartridge gets one reminder, from the day after it's due" {
  with_loans(FakePatron { ..ada_wishing(["A"]), address: ["1 Quay Street"] }, () => {
    go_to("02-18", 24h - 1m)
    expect dispatch("remind") == nobody

    go_to("02-19", 1m)
    expect run_command("remind") == CommandResult {
      stdout: """
        Reminder
        To:
          Ada
          1 Quay Street
        Please send these back, or ask to renew them:
        Cartridge C-ada-1, order ada-1, due 2027-02-18
          A Title of A
        End of reminder.

        """,
    }

    expect dispatch("remind") == nobody
    go_to("12-01")
    expect dispatch("remind") == nobody
    expect standing("ada-1")
      == "out, cartridge C-ada-1, mailing list 1, due 2027-02-18, reminded 2027-02-19"
  })
}

test "letters are in order of id, with the present address and the oldest order first" {
  Peers.put_patron(bo_wishing(["B"]))
  with_loans(FakePatron { ..ada_wishing(lettered_books(3)), limit: 3 }, () => {
    _ = dispatch("renew ada-1 --days 43")
    _ = dispatch("renew ada-2 --days 365")
    Peers.put_patron(FakePatron { ..bo_wishing([]), address: ["9 New Road"] })
    go_to("03-01")
    expect dispatch("remind") == [
      "Reminder",
      "To:",
      "  Ada",
      "  1 Quay Street",
      "  Dover",
      "Please send these back, or ask to renew them:",
      "Cartridge C-ada-1, order ada-1, due 2027-02-19",
      "  A Title of A",
      "Cartridge C-ada-3, order ada-3, due 2027-02-18",
      "  C Title of C",
      "End of reminder.",
      "",
      "Reminder",
      "To:",
      "  Bo",
      "  9 New Road",
      "Please send these back, or ask to renew them:",
      "Cartridge C-bo-1, order bo-1, due 2027-02-18",
      "  B Title of B",
      "End of reminder.",
    ]
  })
}

test "a renewal cancels a reminder, and another comes when the cartridge is overdue again" {
  with_loans(ada_wishing(["A"]), () => {
    go_to("02-19")
    _ = dispatch("remind")
    expect dispatch("renew ada-1 --days 1") == ["Order ada-1 is due 2027-02-20."]
    expect standing("ada-1").ends_with("due 2027-02-20") and dispatch("remind") == nobody

    go_to("02-21")
    expect dispatch("remind").has("Cartridge C-ada-1, order ada-1, due 2027-02-20")
  })
}

test "a patron with no readable record gets a warning, and their letter once it's back" {
  Peers.put_patron(bo_wishing(["B"]))
  with_loans(ada_wishing(["A"]), () => {
    go_to("02-19")
    record = each(Standing.missing, Standing.unreadable)
    set_standing("ada", record)
    result = run_command("remind")
    expect result.exit_code == if record is :missing { 0 } else { 3 }
    expect result.stderr.contains("There's no letter for ada, who has no readable record.")
    expect result.stdout.starts_with("Reminder\nTo:\n  Bo\n") and not result.stdout.contains("ada")

    set_standing("ada", :listed)
    expect orders_chased(dispatch("remind")) == ["ada-1"]
  })
}

test "remind needs a ledger and the returns, but not the catalog" {
  with_loans(ada_wishing(["A"]), () => {
    go_to("02-19")
    set_peer_behavior("circulation", Behavior { path: "/returns", body: "\{}" })
    expect_refusal("remind", 3, "can't read the returns")

    set_peer_behavior("circulation", Behavior {})
    empty_the_catalog()
    expect orders_chased(dispatch("remind")) == ["ada-1"]

    scenarios.remove_file("data/ledger")
    expect_refusal("remind", 1, "there's no ledger")
  })
}

test "a letter that couldn't be printed comes out the next time, unless its cartridge is back" {
  with_loans(ada_wishing(["A"]), () => {
    go_to("02-19")
    expect run_with_no_printer("remind") == 3
    go_to("03-19")
    expect dispatch("run") == ["0 orders are still being copied."]

    if each(false, true) {
      Peers.take_back_after(1, "ada-1")  // as it reads the patrons
      expect dispatch("remind") == nobody and standing("ada-1").starts_with("returned,")
    } else {
      expect orders_chased(dispatch("remind")) == ["ada-1"]
      expect standing("ada-1").ends_with("reminded 2027-03-19")
    }
  })
}

// ## Writing off

test "a cartridge is written off 28 days after its reminder, and replaced in that run" {
  with_loans(ada_wishing(["A"]), () => {
    go_to("02-19", each(1m, 24h - 1m))
    _ = dispatch("remind")
    go_to("03-18", 24h - 1m)
    expect dispatch("run") == quiet_run

    // Only its being owed brings the book now.
    Peers.put_patron(ada_wishing(["B"], megabytes: 100))
    go_to("03-19", 1m)
    expect dispatch("run")[..2]
      == ["Order ada-1 is written off, as it's overdue.", "Order ada-2 is for Ada, with 1 book."]
    expect Peers.books_of("ada-2") == ["A"] and dispatch("run") == quiet_run
    expect standing("ada-1") == "written off, cartridge C-ada-1, mailing list 1"
    expect_refusal(each("lost ada-1", "renew ada-1"), 1, "ada-1 is on record as written off")
    expect dispatch("remind") == nobody and dispatch("reprint 1")[0].ends_with("0 cartridges")
  })
}

test "after a renewal, a write-off takes a new reminder and 28 more days" {
  with_loans(ada_wishing(["A"]), () => {
    go_to("02-19")
    _ = dispatch("remind")
    go_to("03-01")
    expect dispatch("renew ada-1") == ["Order ada-1 is due 2027-04-12."]
    for day in ["03-19", "06-01"] {
      go_to(day)
      expect dispatch("run") == quiet_run
    }

    expect dispatch("remind").has("Cartridge C-ada-1, order ada-1, due 2027-04-12")
    go_to("06-28")
    expect dispatch("run") == quiet_run
    go_to("06-29")
    expect dispatch("run")[0] == "Order ada-1 is written off, as it's overdue."
  })
}

test "a cartridge that's back or lost by the time of the run isn't written off" {
  with_loans(ada_wishing(["A"]), () => {
    go_to("02-19")
    _ = dispatch("remind")
    go_to("03-19")
    is_back = each(false, true)
    if is_back { Peers.take_back("ada-1") } else { _ = dispatch("lost ada-1") }
    expect not dispatch("run").any(line => line.contains("written off"))
    expect standing("ada-1").starts_with(if is_back { "returned," } else { "lost," })
  })
}

test "only a run writes off, and it does even if the patron has no record" {
  with_loans(ada_wishing(["A"]), () => {
    go_to("02-19")
    _ = dispatch("remind")
    go_to("03-19")
    for command in ["mail", "remind", "reprint 1"] { _ = dispatch(command) }
    set_standing("ada", each(Standing.missing, Standing.unreadable))
    expect run_command("run").stdout.starts_with("Order ada-1 is written off, as it's overdue.\n")
  })
}

test "a reminder doesn't count as old when the clock is put back" {
  with_loans(ada_wishing(["A"]), () => {
    go_to("12-01")
    _ = dispatch("remind")
    go_to("03-19")
    expect dispatch("run") == quiet_run
  })
}
