// These tests run the real main on a simulated machine, against the servers in fakes.tests.
import tasks
import server/scenarios {
  Behavior, CommandResult, HostProcess, Peers, checkpoint, read_file, read_file_bytes, run_command,
  set_peer, set_peer_behavior, start_command, wait, write_file,
}
import ./fakes { FakeBook, FakePatron, FakeWish, Servers, ada, book_ids, fake_book, retold }
import ./reader { Listed, Place, Reader }
import ./scenes/helpers {
  Entry, Standing, ada_wishing, ada_with_places, bo_wishing, books_listed, change_catalog,
  check_s1a, checks_in, dispatch, empty_the_catalog, expect_refusal, go_to, let_reminder_lapse,
  lettered_books, lost_after_reading, make_two_unprinted_lists, nobody, orders_chased, put_volumes,
  quiet_run, round, rounds, run_with_no_printer, set_standing, standing, with_library, with_loans,
  with_tool, without_servers,
}
import ./scenes/old_ledgers { ledger_without_loans, restore_ledger }

with scenarios

with Peers = Servers()

// ## The ledger

test "only init makes a ledger, and it never replaces one" {
  with_tool(() => {
    expect run_command("show ada").stderr.contains("there's no ledger")
    expect run_command("init") == CommandResult {}
    expect run_command("init").exit_code == 1
    expect run_command("show ada")
      == CommandResult { exit_code: 1, stderr: "dispatch: the ledger has no orders for ada\n" }
  })
}

test "a damaged ledger is refused and left alone" {
  with_tool(() => {
    write_file("data/ledger", "rubbish")
    result = run_command("show ada")
    expect result.exit_code == 1 and result.stderr.contains("damaged")
    expect read_file("data/ledger") == "rubbish"
  })
}

test "init doesn't replace a damaged ledger" {
  with_tool(() => {
    write_file("data/ledger", "rubbish\n")
    expect_refusal("show ada", 1, "damaged")
    expect_refusal("init", 1, "already")
  })
}

test "run refuses a wait that isn't a length of time" {
  with_tool(() => expect_refusal("run --wait soon", 2, "wait"))
}

test "a ledger that's replaced during a run stops it" {
  with_library([ada(["sea"])], () => {
    empty = read_file_bytes("data/ledger") else panic("init made it")
    process = start_command("run")
    wait(5s)
    write_file("data/ledger", empty)
    expect process.wait_for_exit(1m) == 1
  })
}

// ## Ordering

test "a missing setting is named" {
  without_servers(() => {
    if each(false, true) { _ = dispatch("init") }
    expect_refusal(each("run", "mail", "reprint 1", "lost ada-2"), 2, "CIRCULATION_URL")
  })
}

// ## Lost cartridges

test "a lost cartridge is replaced once, ahead of anything new" {
  with_library([FakePatron { ..ada(["saga"]), limit: 1 }], () => {
    _ = dispatch("run")
    _ = dispatch("mail")
    expect dispatch("lost ada-1") == [
      "Order ada-1 is lost. The next run puts its books ahead of any others:",
      "  saga1 Title of saga1",
      "  saga2 Title of saga2",
    ]

    Peers.put_patron(FakePatron { ..ada([]), wishes: [FakeWish { id: "w1", book: "sea1" }] })
    _ = dispatch("run")
    expect Peers.books_of("ada-2") == ["saga1", "saga2"] and Peers.books_of("ada-3") == ["sea1"]

    Peers.put_patron(FakePatron { ..ada([]), limit: 9 })
    _ = dispatch("lost ada-1")
    _ = dispatch("run")
    expect Peers.orders.size == 3
  })
}

test "a lost book whose recording is withdrawn comes in another, once" {
  first = FakeBook { id: "S1", subject: "saga", volume: 1 }
  for id in book_ids { Peers.remove_book(id) }
  for book in [first, FakeBook { ..first, id: "S1b" }] { Peers.put_book(book) }
  with_library([ada_wishing(["S1"])], () => {
    _ = dispatch("run")
    _ = dispatch("mail")
    _ = dispatch("lost ada-1")
    Peers.put_book(FakeBook { ..first, is_withdrawn: true })
    lines = round()
    expect books_listed(lines) == ["S1b"] and not lines.any(line => line.contains("can't have"))

    Peers.put_book(first)
    _ = dispatch("run")
    expect Peers.orders.size == 2
  })
}

test "a cartridge that's lost from the shelf is on no list, and is replaced" {
  with_library([ada(["sea"])], () => {
    _ = dispatch("run")
    _ = dispatch("lost ada-1")
    expect dispatch("mail") == ["There's nothing to mail."]

    Peers.put_patron(ada([]))
    _ = dispatch("run")
    expect Peers.orders.size == 2 and Peers.books_of("ada-2") == ["sea1", "sea2"]
  })
}

test "a lost cartridge that turns up doesn't count as read" {
  with_library([ada(["saga"])], () => {
    _ = dispatch("run")
    _ = dispatch("mail")
    _ = dispatch("lost ada-1")
    Peers.take_back("ada-1")
    expect dispatch("run")[0] == "Order ada-1 came back, but stays on record as lost."
    expect Peers.orders.size == 2 and Peers.books_of("ada-2") == ["saga1", "saga2"]
  })
}

test "a cartridge can't be lost before it's made, or after it has come back" {
  with_library([ada(["sea"])], () => {
    expect run_command("lost ada-1").stderr == "dispatch: there's no order ada-1\n"
    _ = dispatch("run --wait 0s")
    expect run_command("lost ada-1").exit_code == 1

    _ = dispatch("run")
    _ = dispatch("mail")
    Peers.take_back("ada-1")
    result = run_command("lost ada-1")
    expect result.exit_code == 1 and result.stderr.contains("returned")
    _ = dispatch("run")
    expect Peers.orders.size == 1
  })
}

// ## Due dates

test "a cartridge is due 42 days after its list is made, by the date in UTC" {
  with_library([ada_wishing(["A"])], () => {
    go_to("01-05")
    _ = dispatch("run")
    go_to("01-07", each(1m, 24h - 1m))
    _ = dispatch("mail")
    expect standing("ada-1") == "out, cartridge C1, mailing list 1, due 2027-02-18"

    Peers.take_back("ada-1")
    _ = dispatch("run")
    expect standing("ada-1") == "returned, cartridge C1, mailing list 1"
  })
}

test "a patron's loan_days replaces that, and changing it moves no date" {
  patron = FakePatron { ..ada_wishing(["A"]), loan_days: 7 }
  with_loans(patron, () => {
    expect standing("ada-1").ends_with(", due 2027-01-14")
    Peers.put_patron(FakePatron { ..patron, loan_days: 90 })
    for command in ["run", "mail", "reprint 1"] { _ = dispatch(command) }
    expect standing("ada-1").ends_with(", due 2027-01-14")

    Peers.put_patron(FakePatron { ..patron, loan_days: 0 })
    result = run_command("run")
    expect result.exit_code == 3 and result.stderr.contains("left ada out of the patrons")
  })
}

// ## Renewals

test "renew needs a ledger, an order and from 1 to 365 days, and no server" {
  without_servers(() => {
    expect_refusal("renew ada-1", 1, "ledger")
    _ = dispatch("init")
    expect_refusal("renew ada-1 --days 365", 1, "ada-1")
    expect_refusal("renew ada-1 --days 366", 2, "days")
    expect_refusal("renew ada-1 --days 0", 2, "days")
  })
}

test "a renewal is as long as the first loan, unless it says, and never brings the date closer" {
  patron = FakePatron { ..ada_wishing(["A"]), loan_days: 7 }
  with_loans(patron, () => {
    Peers.put_patron(FakePatron { ..patron, loan_days: 90 })
    go_to("01-10")
    since = checkpoint()
    expect dispatch("renew ada-1") == ["Order ada-1 is due 2027-01-17."]
    expect dispatch("renew ada-1 --days 2") == ["Order ada-1 is due 2027-01-17."]
    expect dispatch("renew ada-1 --days 30") == ["Order ada-1 is due 2027-02-09."]
    expect standing("ada-1").ends_with(", due 2027-02-09")

    go_to("03-01")
    expect dispatch("renew ada-1") == ["Order ada-1 is due 2027-03-08."]
    expect since.outgoing_calls("GET").is_empty()
  })
}

test "only a cartridge that's out can be renewed" {
  with_library([ada(["sea"])], () => {
    _ = dispatch("run --wait 0s")
    expect_refusal("renew ada-1", 1, "ada-1 is on record as on order")
    _ = dispatch("run")
    expect_refusal("renew ada-1", 1, "ada-1 is on record as ready to mail")

    _ = dispatch("mail")
    _ = dispatch("lost ada-1")
    expect_refusal("renew ada-1", 1, "ada-1 is on record as lost")
    _ = rounds(2)
    expect_refusal("renew ada-2", 1, "ada-2 is on record as returned")
  })
}

// ## Reminders

test "a cartridge gets one reminder, from the day after it's due" {
  with_loans(FakePatron { ..ada_wishing(["A"]), address: ["1 Quay Street"] }, () => {
    go_to("02-18", 24h - 1m)
    expect dispatch("remind") == nobody

    go_to("02-19", 1m)
    expect run_command("remind") == CommandResult {
      stdout: """
        Reminder
        To:
          Ada
          1 Quay Street
        Please send these back, or ask to renew them:
        Cartridge C-ada-1, order ada-1, due 2027-02-18
          A Title of A
        End of reminder.

        """,
    }

    expect dispatch("remind") == nobody
    go_to("12-01")
    expect dispatch("remind") == nobody
    expect standing("ada-1")
      == "out, cartridge C-ada-1, mailing list 1, due 2027-02-18, reminded 2027-02-19"
  })
}

test "letters are in order of id, with the present address and the oldest order first" {
  Peers.put_patron(bo_wishing(["B"]))
  with_loans(FakePatron { ..ada_wishing(lettered_books(3)), limit: 3 }, () => {
    _ = dispatch("renew ada-1 --days 43")
    _ = dispatch("renew ada-2 --days 365")
    Peers.put_patron(FakePatron { ..bo_wishing([]), address: ["9 New Road"] })
    go_to("03-01")
    expect dispatch("remind") == [
      "Reminder",
      "To:",
      "  Ada",
      "  1 Quay Street",
      "  Dover",
      "Please send these back, or ask to renew them:",
      "Cartridge C-ada-1, order ada-1, due 2027-02-19",
      "  A Title of A",
      "Cartridge C-ada-3, order ada-3, due 2027-02-18",
      "  C Title of C",
      "End of reminder.",
      "",
      "Reminder",
      "To:",
      "  Bo",
      "  9 New Road",
      "Please send these back, or ask to renew them:",
      "Cartridge C-bo-1, order bo-1, due 2027-02-18",
      "  B Title of B",
      "End of reminder.",
    ]
  })
}

test "a renewal cancels a reminder, and another comes when the cartridge is overdue again" {
  with_loans(ada_wishing(["A"]), () => {
    go_to("02-19")
    _ = dispatch("remind")
    expect dispatch("renew ada-1 --days 1") == ["Order ada-1 is due 2027-02-20."]
    expect standing("ada-1").ends_with("due 2027-02-20") and dispatch("remind") == nobody

    go_to("02-21")
    expect dispatch("remind").has("Cartridge C-ada-1, order ada-1, due 2027-02-20")
  })
}

test "a patron with no readable record gets a warning, and their letter once it's back" {
  Peers.put_patron(bo_wishing(["B"]))
  with_loans(ada_wishing(["A"]), () => {
    go_to("02-19")
    record = each(Standing.missing, Standing.unreadable)
    set_standing("ada", record)
    result = run_command("remind")
    expect result.exit_code == if record is :missing { 0 } else { 3 }
    expect result.stderr.contains("There's no letter for ada, who has no readable record.")
    expect result.stdout.starts_with("Reminder\nTo:\n  Bo\n") and not result.stdout.contains("ada")

    set_standing("ada", :listed)
    expect orders_chased(dispatch("remind")) == ["ada-1"]
  })
}

test "remind needs a ledger and the returns, but not the catalog" {
  with_loans(ada_wishing(["A"]), () => {
    go_to("02-19")
    set_peer_behavior("circulation", Behavior { path: "/returns", body: "\{}" })
    expect_refusal("remind", 3, "can't read the returns")

    set_peer_behavior("circulation", Behavior {})
    empty_the_catalog()
    expect orders_chased(dispatch("remind")) == ["ada-1"]

    scenarios.remove_file("data/ledger")
    expect_refusal("remind", 1, "there's no ledger")
  })
}

test "a letter that couldn't be printed comes out the next time, unless its cartridge is back" {
  with_loans(ada_wishing(["A"]), () => {
    go_to("02-19")
    expect run_with_no_printer("remind") == 3
    go_to("03-19")
    expect dispatch("run") == ["0 orders are still being copied."]

    if each(false, true) {
      Peers.take_back_after(1, "ada-1")  // as it reads the patrons
      expect dispatch("remind") == nobody and standing("ada-1").starts_with("returned,")
    } else {
      expect orders_chased(dispatch("remind")) == ["ada-1"]
      expect standing("ada-1").ends_with("reminded 2027-03-19")
    }
  })
}

// ## Writing off

test "a cartridge is written off 28 days after its reminder, and replaced in that run" {
  with_loans(ada_wishing(["A"]), () => {
    go_to("02-19", each(1m, 24h - 1m))
    _ = dispatch("remind")
    go_to("03-18", 24h - 1m)
    expect dispatch("run") == quiet_run

    // Only its being owed brings the book now.
    Peers.put_patron(ada_wishing(["B"], megabytes: 100))
    go_to("03-19", 1m)
    expect dispatch("run")[..2]
      == ["Order ada-1 is written off, as it's overdue.", "Order ada-2 is for Ada, with 1 book."]
    expect Peers.books_of("ada-2") == ["A"] and dispatch("run") == quiet_run
    expect standing("ada-1") == "written off, cartridge C-ada-1, mailing list 1"
    expect_refusal(each("lost ada-1", "renew ada-1"), 1, "ada-1 is on record as written off")
    expect dispatch("remind") == nobody and dispatch("reprint 1")[0].ends_with("0 cartridges")
  })
}

test "after a renewal it takes a new reminder, and 28 more days" {
  with_loans(ada_wishing(["A"]), () => {
    go_to("02-19")
    _ = dispatch("remind")
    go_to("03-01")
    expect dispatch("renew ada-1") == ["Order ada-1 is due 2027-04-12."]
    for day in ["03-19", "06-01"] {
      go_to(day)
      expect dispatch("run") == quiet_run
    }

    expect dispatch("remind").has("Cartridge C-ada-1, order ada-1, due 2027-04-12")
    go_to("06-28")
    expect dispatch("run") == quiet_run
    go_to("06-29")
    expect dispatch("run")[0] == "Order ada-1 is written off, as it's overdue."
  })
}

test "a cartridge that's back or lost by the time of the run isn't written off" {
  with_loans(ada_wishing(["A"]), () => {
    go_to("02-19")
    _ = dispatch("remind")
    go_to("03-19")
    is_back = each(false, true)
    if is_back { Peers.take_back("ada-1") } else { _ = dispatch("lost ada-1") }
    expect not dispatch("run").any(line => line.contains("written off"))
    expect standing("ada-1").starts_with(if is_back { "returned," } else { "lost," })
  })
}

test "only a run writes off, and it does even if the patron has no record" {
  with_loans(ada_wishing(["A"]), () => {
    go_to("02-19")
    _ = dispatch("remind")
    go_to("03-19")
    for command in ["mail", "remind", "reprint 1"] { _ = dispatch(command) }
    set_standing("ada", each(Standing.missing, Standing.unreadable))
    expect run_command("run").stdout.starts_with("Order ada-1 is written off, as it's overdue.\n")
  })
}

test "a reminder doesn't count as old when the clock is put back" {
  with_loans(ada_wishing(["A"]), () => {
    go_to("12-01")
    _ = dispatch("remind")
    go_to("03-19")
    expect dispatch("run") == quiet_run
  })
}

// ## Late returns

fn ada_reading_saga() -> FakePatron {
  FakePatron { ..ada([]), tastes: [:series("saga")], limit: 1 }
}

test "a late return is read, and its loaded replacement is scrapped" {
  with_loans(ada_reading_saga(), () => {
    let_reminder_lapse()
    _ = dispatch("run")
    expect Peers.books_of("ada-2") == ["saga1"]

    Peers.take_back("ada-1")
    expect run_command("mail") == CommandResult {
      stdout: "There's nothing to mail.\n",
      stderr: """
        dispatch: Order ada-1 came back late.
        dispatch: Order ada-2 is scrapped, as saga1 would be a second copy. Erase cartridge C-ada-2.

        """,
    }

    // The series goes on, though she no longer has a taste for it.
    Peers.put_patron(ada_wishing([], megabytes: 100))
    _ = dispatch("run")
    expect Peers.books_of("ada-3") == ["saga2"]
    expect standing("ada-1") == "returned late, cartridge C-ada-1, mailing list 1"
  })
}

test "a replacement that's listed stays out, and isn't replaced in its turn" {
  with_loans(ada_reading_saga(), () => {
    let_reminder_lapse()
    _ = dispatch("run")
    _ = dispatch("mail")
    Peers.take_back("ada-1")
    expect dispatch("run") == ["Order ada-1 came back late."] + quiet_run
    expect standing("ada-2").starts_with("out,")

    _ = dispatch("lost ada-2")
    _ = dispatch("run")
    expect Peers.books_of("ada-3") == ["saga2"]
  })
}

test "one that's being copied is scrapped once it's loaded, and its other books come again" {
  with_loans(ada_wishing(["saga1"]), () => {
    let_reminder_lapse()
    Peers.put_patron(ada_wishing(["B"], megabytes: 200))
    is_retold = each(false, true)
    if is_retold {
      Peers.remove_book("saga1")
      Peers.put_book(retold(1))
    }

    Peers.set_copy_time(1m)
    _ = dispatch("run --wait 0s")
    expect Peers.books_of("ada-2") == [if is_retold { "retold1" } else { "saga1" }, "B"]

    Peers.take_back("ada-1")
    _ = dispatch("run")
    expect standing("ada-2").starts_with("scrapped,")
    expect books_listed(dispatch("mail")) == ["B", "saga2"]
  })
}

test "a late return meets a wish to hear the book again" {
  wish = FakeWish { id: "w1", book: "sea1", again: true }
  with_loans(FakePatron { ..ada([]), limit: 1, wishes: [wish], has_read: ["sea1"] }, () => {
    let_reminder_lapse()
    _ = dispatch("run")
    expect Peers.books_of("ada-2") == ["sea1"]
    Peers.take_back("ada-1")
    expect books_listed(round()).is_empty() and Peers.orders.size == 2

    Peers.put_patron(FakePatron { ..ada([]), wishes: [wish, FakeWish { ..wish, id: "w2" }] })
    expect books_listed(rounds(2)) == ["sea1"]
  })
}

test "a late return is reported once, whichever command finds it and however often it's scanned" {
  with_loans(ada_wishing(["A"]), () => {
    let_reminder_lapse()
    _ = dispatch("run")
    for _ in 0..2 { Peers.take_back("ada-1") }

    var printed = ""
    first = each("run", "mail", "remind", "reprint 1", "lost ada-1", "lost ada-2")
    for command in [first, "run", "mail"] {
      result = run_command(command)
      printed.add(result.stdout + result.stderr)
      Peers.take_back("ada-1")
    }

    expect printed.count("came back") == 1 and printed.contains("Order ada-1 came back late.\n")
    expect Peers.orders.size == 2 and not printed.contains("order ada-2")
    expect_refusal(each("lost ada-1", "renew ada-1"), 1, "ada-1 is on record as returned late")
  })
}

// ## Pauses

const paused = "Ada (ada) is paused, as cartridges aren't coming back."

test "three write-offs pause a patron, until they're resumed or a cartridge comes back" {
  with_loans(ada_with_places(3), () => {
    go_to("02-19")
    letter = dispatch("remind")
    expect letter.count(line => line == "Reminder") == 1
    expect orders_chased(letter) == ["ada-1", "ada-2", "ada-3"]

    go_to("03-19")
    write_offs = List.filled_by(3, n => "Order ada-{n + 1} is written off, as it's overdue.")
    expect dispatch("run") == write_offs + [paused] + quiet_run

    // Nor is it said that she can't have this.
    Peers.put_patron(FakePatron { ..ada_with_places(3), wishes: [FakeWish { id: "w", book: "X" }] })
    expect dispatch("run") == [paused] + quiet_run

    if each(false, true) {
      since = checkpoint()
      expect dispatch("resume ada") == ["Service for ada is resumed."]
      expect since.outgoing_calls("GET").is_empty()
      expect books_listed(round()) == ["A", "B", "C"]
    } else {
      Peers.take_back("ada-2")
      expect books_listed(round()) == ["A", "C"]
    }

    expect_refusal("resume ada", 1, "ada isn't paused")
  })
}

test "resume needs a ledger and a paused patron, and no server" {
  without_servers(() => {
    expect_refusal("resume ada", 1, "ledger")
    _ = dispatch("init")
    expect_refusal("resume ada", 1, "ada")
  })
}

// Mails what's loaded, and lets it be written off. Returns what that run prints.
fn lose_touch() -> List<Text> {
  _ = dispatch("mail")
  wait(24h * 43)
  _ = dispatch("remind")
  wait(24h * 28)
  dispatch("run")
}

test "write-offs add up however far apart they are, and the count restarts with the service" {
  with_loans(ada_wishing(lettered_books(2)), () => {
    for _ in 0..2 { expect not lose_touch().has(paused) }
    expect_refusal("resume ada", 1, "ada isn't paused")
    match each("resume", "return", "late return") {
      "resume" => {
        expect lose_touch().has(paused)
        _ = dispatch("resume ada")
      }
      "return" => _ = round()
      else => Peers.take_back("ada-1")
    }

    _ = dispatch("run")
    expect List.filled_by(3, _ => lose_touch().has(paused)) == [false, false, true]
  })
}

test "a stray or repeated scan doesn't end a pause" {
  with_loans(ada_with_places(6), () => {
    _ = dispatch("lost ada-4")
    Peers.take_back("ada-5")
    _ = dispatch("renew ada-6 --days 365")
    let_reminder_lapse()
    expect dispatch("run").has(paused)
    Peers.take_back(each("ada-4", "ada-5", "ada-7", "bo-1"))
    expect dispatch("run").has(paused)

    Peers.take_back("ada-6")
    expect not dispatch("run").has(paused)
  })
}

// Ada is paused as ada-5, for E, is being copied. She still has ada-4, which is due on 03-20.
fn with_pause_during_copy(scene: fn()) {
  with_loans(ada_with_places(4), () => {
    _ = dispatch("renew ada-4 --days 72")
    Peers.put_patron(ada_with_places(5))
    Peers.set_copy_time(1m)
    _ = dispatch("run --wait 0s")
    let_reminder_lapse()
    scene()
  })
}

test "a paused patron's loaded cartridge is held, and reminders and write-offs go on" {
  with_pause_during_copy(() => {
    expect dispatch("run").has("Order ada-5 is on cartridge C-ada-5.")
    expect run_command("mail") == CommandResult {
      stdout: "There's nothing to mail.\n",
      stderr: "dispatch: Order ada-5 is held, as Ada is paused.\n",
    }

    go_to("03-21")
    expect orders_chased(dispatch("remind")) == ["ada-4"]
    go_to("04-18")
    expect dispatch("run") == ["Order ada-4 is written off, as it's overdue.", paused] + quiet_run

    _ = dispatch("resume ada")
    expect books_listed(dispatch("mail")) == ["E"]
    expect standing("ada-5").ends_with("due 2027-05-30")
  })
}

test "it isn't held once it has been to the returns desk, which doesn't end the pause" {
  with_pause_during_copy(() => {
    if each(false, true) { _ = dispatch("run") }
    Peers.take_back("ada-5")
    expect dispatch("run").has(paused) and dispatch("run") == [paused] + quiet_run
    expect standing("ada-5").starts_with("scrapped,")
  })
}

test "a paused patron's order isn't repaired, and no book of theirs is said to be set aside" {
  with_loans(ada_with_places(3), () => {
    Peers.put_patron(ada_with_places(4))
    Peers.set_broken(["D"])
    Peers.set_copy_time(1m)
    _ = dispatch("run --wait 90s")
    let_reminder_lapse()
    lines = dispatch("run")
    expect lines.has("Order ada-5 couldn't load D.") and Peers.orders.size == 5
    expect lines.filter(line => line.starts_with("Ada")) == [paused]
  })
}

// ## Lost after reading

test "only lost takes --read, and it needs an order and the circulation server" {
  without_servers(() => {
    _ = dispatch("init")
    expect_refusal("lost ada-1 --read", 2, "CIRCULATION_URL")
    expect_refusal("lost --read", 2, "ORDER")
    expect_refusal("renew ada-1 --read", 2, "read")
  })
}

test "a cartridge that's lost after reading frees its place, and is neither chased nor replaced" {
  with_loans(ada_wishing(["A", "B"]), () => {
    lines: List<Text> = ["Order ada-1 is lost, and its books count as read:", "  A Title of A"]
    expect dispatch("lost ada-1 --read") == lines
    saved = read_file_bytes("data/ledger")
    expect dispatch("lost ada-1 --read") == lines and read_file_bytes("data/ledger") == saved
    expect standing("ada-1") == lost_after_reading
    expect_refusal(each("lost ada-1", "renew ada-1"), 1, "ada-1 is on record as lost after reading")

    go_to("02-19")
    expect dispatch("remind") == nobody and dispatch("reprint 1")[0].ends_with("0 cartridges")
    _ = dispatch("run")
    expect Peers.orders.size == 2 and Peers.books_of("ada-2") == ["B"]
  })
}

test "nor is it written off, if it's had its reminder" {
  with_loans(ada_wishing(["A"]), () => {
    let_reminder_lapse()
    _ = dispatch("lost ada-1 --read")
    _ = dispatch("run")
    expect standing("ada-1") == lost_after_reading and Peers.orders.size == 1
  })
}

test "it begins its series, and if it's scanned after all, the staff are only told" {
  with_loans(ada_wishing(["saga1"]), () => {
    _ = dispatch("lost ada-1 --read")
    _ = dispatch("run")
    expect Peers.books_of("ada-2") == ["saga2"]

    Peers.take_back("ada-1")
    expect dispatch("run")
      == ["Order ada-1 came back, but stays on record as lost after reading."] + quiet_run
    expect standing("ada-1") == lost_after_reading
  })
}

test "it's reported once, whichever command finds the scan" {
  with_loans(ada_wishing(["A"]), () => {
    _ = dispatch("lost ada-1 --read")
    Peers.take_back("ada-1")

    var printed = ""
    first = each("run", "mail", "remind", "reprint 1", "lost ada-1", "lost ada-1 --read")
    for command in [first, "run"] {
      result = run_command(command)
      printed.add(result.stdout + result.stderr)
    }

    expect printed.count("ada-1 came back, but stays on record as lost after reading.\n") == 1
  })
}

test "a lost cartridge that has turned up can still be recorded as read" {
  with_loans(ada_wishing(["A"]), () => {
    _ = dispatch("lost ada-1")
    Peers.take_back("ada-1")
    expect dispatch("lost ada-1 --read")[0] == "Order ada-1 came back, but stays on record as lost."
    expect standing("ada-1") == lost_after_reading
  })
}

test "its loaded replacement is scrapped" {
  with_loans(ada_wishing(["saga1"]), () => {
    _ = dispatch("lost ada-1")
    _ = dispatch("run")
    expect Peers.books_of("ada-2") == ["saga1"]

    _ = dispatch("lost ada-1 --read")
    expect run_command("mail") == CommandResult {
      stdout: "There's nothing to mail.\n",
      stderr: """
        dispatch: Order ada-2 is scrapped, as saga1 would be a second copy. Erase cartridge C-ada-2.

        """,
    }

    _ = dispatch("run")
    expect Peers.books_of("ada-3") == ["saga2"]
  })
}

test "its listed replacement stays out, and isn't replaced in its turn" {
  with_loans(ada_wishing(["saga1"]), () => {
    for command in ["lost ada-1", "run", "mail", "lost ada-1 --read"] { _ = dispatch(command) }
    expect dispatch("run") == quiet_run and standing("ada-2").starts_with("out,")

    _ = dispatch("lost ada-2")
    _ = dispatch("run")
    expect Peers.books_of("ada-3") == ["saga2"]
  })
}

test "a replacement that's still being copied is scrapped and repaired by the run that loads it" {
  with_loans(ada_wishing(["saga1"]), () => {
    _ = dispatch("lost ada-1")
    Peers.put_patron(ada_wishing(["B"], megabytes: 200))
    is_retold = each(false, true)
    if is_retold {
      Peers.remove_book("saga1")
      Peers.put_book(retold(1))
    }

    Peers.set_copy_time(1m)
    _ = dispatch("run --wait 0s")
    expect Peers.books_of("ada-2") == [if is_retold { "retold1" } else { "saga1" }, "B"]

    _ = dispatch("lost ada-1 --read")
    _ = dispatch("run")
    expect standing("ada-2").starts_with("scrapped,")
    expect books_listed(dispatch("mail")) == ["B", "saga2"]
  })
}

test "it meets a wish to hear the book again" {
  wish = FakeWish { id: "w1", book: "sea1", again: true }
  patron = FakePatron { ..ada([]), limit: 1, wishes: [wish], has_read: ["sea1"] }
  with_loans(patron, () => {
    if each(false, true) { _ = dispatch("lost ada-1") }
    _ = dispatch("lost ada-1 --read")
    _ = dispatch("run")
    expect Peers.orders.size == 1

    Peers.put_patron(FakePatron { ..patron, wishes: [wish, FakeWish { ..wish, id: "w2" }] })
    expect books_listed(rounds(2)) == ["sea1"]
  })
}

test "a pause goes on when a written-off cartridge is found to have been read, and turns up" {
  with_loans(ada_with_places(3), () => {
    let_reminder_lapse()
    _ = dispatch("run")
    _ = dispatch("lost ada-2 --read")
    expect dispatch("run") == [paused] + quiet_run
    Peers.take_back("ada-2")
    expect dispatch("run")[1..] == [paused] + quiet_run

    _ = dispatch("resume ada")
    expect books_listed(round()) == ["A", "C"]
  })
}

test "and it neither adds to the count of write-offs nor restarts it" {
  with_loans(ada_wishing(lettered_books(3)), () => {
    _ = lose_touch()
    _ = dispatch("mail")
    _ = dispatch("lost ada-2 --read")
    _ = dispatch("run")
    expect List.filled_by(2, _ => lose_touch().has(paused)) == [false, true]
  })
}

test "a cartridge that's back isn't lost after reading, though no command has recorded that yet" {
  with_loans(ada_wishing(["A"]), () => {
    is_late = each(false, true)
    if is_late {
      let_reminder_lapse()
      _ = dispatch("run")
    }

    stage = if is_late { "returned late," } else { "returned," }
    Peers.take_back("ada-1")
    expect_refusal("lost ada-1 --read", 1, "ada-1 is on record as {stage}")
    _ = dispatch("run")
    expect standing("ada-1").starts_with(stage)
  })
}

test "nor is one that was never mailed, and she still gets its books before the next volume" {
  with_library([ada_wishing(["saga1"])], () => {
    expect_refusal("lost ada-1 --read", 1, "there's no order ada-1")
    _ = dispatch("run --wait 0s")
    expect_refusal("lost ada-1 --read", 1, "ada-1 is on record as on order")
    _ = dispatch("run")
    expect_refusal("lost ada-1 --read", 1, "ada-1 was never mailed")
    _ = dispatch("lost ada-1")
    expect_refusal("lost ada-1 --read", 1, "ada-1 was never mailed")
    expect books_listed(round()) == ["saga1"]
  })
}

const to_be_replaced = "Order ada-2 is lost. The next run puts its books ahead of any others:"

test "plain lost doesn't promise a book that has been read" {
  with_library([ada_wishing(["A"], megabytes: 200)], () => {
    for command in ["run", "mail", "lost ada-1"] { _ = dispatch(command) }
    has_b = each(false, true)
    if has_b { Peers.put_patron(ada_wishing(["A", "B"], megabytes: 200)) }
    for command in ["run", "mail", "lost ada-1 --read"] { _ = dispatch(command) }
    if has_b {
      expect dispatch("lost ada-2") == [to_be_replaced, "  B Title of B"]
    } else {
      expect dispatch("lost ada-2")
        == ["Order ada-2 is lost. Its books have been read, so they won't be sent again."]
    }
  })
}

test "unless she had asked for it again" {
  with_library([ada_wishing(["A"], megabytes: 200)], () => {
    _ = round()
    wish = FakeWish { id: "w2", book: "A", again: true }
    Peers.put_patron(FakePatron { ..ada_wishing([], megabytes: 200), wishes: [wish] })
    for command in ["run", "mail"] { _ = dispatch(command) }
    expect dispatch("lost ada-2") == [to_be_replaced, "  A Title of A"]
  })
}

type Fate = lost | written_off | returned | returned_late | lost_after_reading

test "lost promises just the books that the next run replaces, whatever came before" {
  set_time_limit(120s)
  fate = each(Fate.all)
  (is_retold, has_b) = (each(false, true), each(false, true))
  first = FakeWish { id: "w1", book: "S1a", again: each(false, true) }
  put_volumes("Barset", [("S1a", 1), ("S1b", 1)])
  with_loans(FakePatron { ..ada_wishing([]), wishes: [first] }, () => {
    var patron = ada_wishing(if has_b { ["B"] } else { [] })
    if is_retold { Peers.remove_book("S1a") }
    match fate {
      :lost | :lost_after_reading => _ = dispatch("lost ada-1")
      :written_off | :returned_late => let_reminder_lapse()
      :returned => {
        Peers.take_back("ada-1")
        patron.wishes.push(FakeWish {
          id: "w2",
          book: if is_retold { "S1b" } else { "S1a" },
          again: true,
        })
      }
    }

    Peers.put_patron(patron)
    for command in ["run", "mail"] { _ = dispatch(command) }
    if fate is :returned_late { Peers.take_back("ada-1") }
    if fate is :lost_after_reading { _ = dispatch("lost ada-1 --read") }

    lines = dispatch("lost ada-2")
    Peers.put_patron(ada_wishing([]))
    replaced = books_listed(round())
    expect books_listed(lines) == replaced and lines.has(to_be_replaced) != replaced.is_empty()
  })
}

// ## Two readers' whole story

type Who = ada | bo
type Pick = Int where 0 <= it <= 10  // one of story_books(), or of a patron's cartridges
type Limit = Int where 0 <= it <= 3

type Event =
  | nothing
  | give_back(Who, Pick)
  | lose(Who, Pick)
  | lose_after_reading(Who, Pick)
  | scan(Who, Place, Pick)         // as a return, wherever the cartridge really is
  | report_lost(Who, Place, Pick)  // likewise
  | report_read(Who, Place, Pick)  // likewise, with --read
  | scan_next_order(Who)           // which doesn't exist yet
  | wish(Who, Pick, again: Bool)
  | toggle_has_read(Who, Pick)
  | change_catalog(Pick, Entry)
  | damage(Pick)
  | damage_fatally(Pick)
  | jam
  | change_limit(Who, Limit)
  | exclude_crime(Who, Bool)

// Each day there's a run that may not wait for the copies, and perhaps mail. Something happens
// before each.
data Day {
  morning: Event = :nothing,
  is_rushed: Bool = false,
  noon: Event = :nothing,
  has_mail: Bool = true,
}

type Days = List<Day> where it.size <= 12

fn story_books() -> List<FakeBook> { [retold(1), retold(2)] + book_ids.map(id => fake_book(id)) }

type Story {
  readers: List<Reader>,  // in the order of Who
  listed: Listed = Listed {},
  has_new_rest: Bool = false,  // A failure has set a book aside since the last week's wait.
}

fn Story.new() -> Story {
  Peers.put_book(retold(1))
  bo = FakePatron {
    ..ada(["sea", "saga", "crime"]),
    id: "bo",
    name: "Bo",
    address: ["2 Mill Lane"],
    cartridge_megabytes: 300,
  }

  Story { readers: [Reader(ada(["saga", "crime", "sea"])), Reader(bo)] }
}

fn Story.live_through(edit self, event: Event) {
  match event {
    :nothing => {}
    :give_back(who, pick) => @scan(who, :at_home, pick)
    :lose(who, pick) => @report_lost(who, :at_home, pick)
    :lose_after_reading(who, pick) => @report_read(who, :at_home, pick)
    :scan(who, place, pick) => @scan(who, place, pick)
    :report_lost(who, place, pick) => @report_lost(who, place, pick)
    :report_read(who, place, pick) => @report_read(who, place, pick)
    :scan_next_order(who) => Peers.take_back(@readers[Int(who)].next_order())
    :wish(who, pick, again) => @readers[Int(who)].wish_for(story_books()[pick].id, again)
    :toggle_has_read(who, pick) => @readers[Int(who)].toggle_has_read(story_books()[pick].id)
    :change_catalog(pick, entry) => change_catalog(story_books()[pick], entry)
    :damage(pick) => Peers.set_broken([story_books()[pick].id])
    :damage_fatally(pick) => Peers.set_fatal([story_books()[pick].id])
    :jam => Peers.set_jams(1)
    :change_limit(who, limit) => @readers[Int(who)].patron.limit = limit
    :exclude_crime(who, is_on) => @readers[Int(who)].patron.exclusions = if is_on {
      [:subject("crime")]
    } else {
      []
    }
  }
}

fn Story.scan(edit self, who: Who, place: Place, pick: Pick) {
  name = @choose(who, place, pick) else return
  @readers[Int(who)].see_scanned(name)
  Peers.take_back(name)
}

fn Story.report_lost(edit self, who: Who, place: Place, pick: Pick) {
  name = @choose(who, place, pick) else return
  expected = if @readers[Int(who)].may_be_lost(name) { 0 } else { 1 }
  expect @command("lost {name}").exit_code == expected
}

fn Story.report_read(edit self, who: Who, place: Place, pick: Pick) {
  name = @choose(who, place, pick) else return
  expected = if @readers[Int(who)].may_be_lost_after_reading(name) { 0 } else { 1 }
  expect @command("lost {name} --read").exit_code == expected
}

fn Story.choose(self, who: Who, place: Place, pick: Pick) -> Text? {
  names = @readers[Int(who)].orders_at(place)
  if names.is_empty() { none } else { names[pick % names.size] }
}

// Runs a command on the patrons' present records, and has each of them follow what it prints.
fn Story.command(edit self, arguments: Str) -> CommandResult {
  for reader in @readers { Peers.put_patron(reader.patron) }
  result = run_command(arguments)
  has_failure = result.stdout.contains(" failed.") or result.stdout.contains("couldn't load")
  if has_failure and result.stdout.contains("keeps failing") { @has_new_rest = true }
  for edit reader in @readers {
    reader.hear(result.stderr + result.stdout, Peers.orders)
    reader.get_mail(result.stdout, Peers.orders, @listed)
  }

  result
}

// Runs a command that reads the catalog. Only a garbled record, or none at all, may fail it.
fn Story.work(edit self, arguments: Str) {
  to_check = @listed.update(Peers.books.values())
  result = @command(arguments)
  expect checks_in(result).sorted() == to_check.map(id => check_s1a.replace("S1a", id)).sorted()
  if Peers.books.is_empty() {
    expect result.exit_code == 3 and result.stdout == ""
    return
  }

  if arguments != "mail" {
    for reader in @readers { reader.check_run(result.stdout) }
  }

  has_garbled = Peers.books.any((_, book) => book.is_garbled)
  expect result.exit_code == if has_garbled { 3 } else { 0 }
  expect result.stderr.lines().all(line => {
    (arguments == "mail" and line.starts_with("dispatch: Order "))
      or (arguments == "mail" and line.starts_with("dispatch: Check "))
      or (arguments == "mail" and line.ends_with("isn't an order."))
      or (has_garbled and line.contains("out of the books"))
      or (has_garbled and line.ends_with("some records couldn't be read"))
  })
}

fn Story.spend(edit self, day: Day) {
  @live_through(day.morning)
  @work(if day.is_rushed { "run --wait 0s" } else { "run" })
  @live_through(day.noon)
  if day.has_mail { @work("mail") }
}

fn Story.read_until_nothing_comes(edit self) {
  loop {
    for who in Who.all {
      while @choose(who, :at_home, 0) is not none { @live_through(:give_back(who, 0)) }
    }

    scrapped_before = @scrapped_count()
    @spend(Day {})
    if Who.all.any(who => @choose(who, :at_home, 0) is not none) { continue }

    // What `mail` scraps is ordered again only by the next run.
    if @scrapped_count() > scrapped_before { continue }

    // A jam or a bad copy from before the troubles ended may have been reported only now.
    if not @has_new_rest { return }
    @wait_a_week()
  }
}

fn Story.scrapped_count(self) -> Int { @readers.sum(reader => reader.orders_at(:scrapped).size) }

fn Story.wait_a_week(edit self) {
  wait(24h * 7)
  @has_new_rest = false
}

// The troubles end, and all that's owed has to come.
fn Story.end(edit self) {
  Peers.set_broken([])
  Peers.set_fatal([])
  for book in story_books() { Peers.put_book(book) }
  for who in Who.all { @chase(:resume(who)) }
  @wait_a_week()

  // At first they ask for nothing, so a lost book can come only as a replacement.
  patrons = @readers.map(reader => FakePatron { ..reader.patron, limit: 3, exclusions: [] })
  for at, patron in patrons {
    @readers[at].patron = FakePatron { ..patron, tastes: [], wishes: [] }
  }

  @read_until_nothing_comes()
  for reader in @readers {
    expect reader.books_missing().all(book => reader.has_read(book, @listed))
  }

  for at, patron in patrons { @readers[at].patron = patron }
  @read_until_nothing_comes()
  for reader in @readers {
    for book in story_books() {
      expect reader.has_read(book.id, @listed)
      expect reader.copies_of(book.id, @listed) >= reader.times_asked_again(book.id)
    }

    reader.check_history(run_command("show {reader.patron.id}").stdout)
  }
}

fn tell(days: [Day]) {
  with_library([], () => {
    var story = Story()
    for day in days { story.spend(day) }
    story.end()
  })
}

test "whatever happens the promises hold, and in the end every book is read" (days: Days) {
  set_time_limit(120s)
  tell(days)
}

test "a jam may cost a mended recording another week, and no more" {
  tell([
    Day { noon: :damage_fatally(2) },
    Day { morning: :give_back(:ada, 0), noon: :jam, has_mail: false },
  ])
}

test "a replacement that mail scraps is made again by the next run" {
  tell([
    Day {},
    Day {
      morning: :change_catalog(0, :standing_alone),
      noon: :give_back(:ada, 1),
      has_mail: false,
    },
    Day { morning: :lose(:bo, 1), noon: :give_back(:bo, 0), has_mail: false },
    Day { morning: :lose(:ada, 0), is_rushed: true },
  ])
}

// Generated stories seldom pair the right two books, so this tries each change to each book.
test "the promises hold when a record changes between a run and its mail" {
  set_time_limit(120s)
  pick = each(0..story_books().size)
  event = each(
    Event.toggle_has_read(:ada, pick),
    Event.change_catalog(pick, :deleted),
    Event.change_catalog(pick, :as_volume(1)),
    Event.change_catalog(pick, :as_volume(3)),
  )
  tell([Day { noon: event }, Day { morning: :give_back(:ada, 0) }])
}

test "the promises hold when a lost recording can't be sent, even if it was asked for again" {
  set_time_limit(120s)
  saga1 = 3  // among story_books()
  with_library([], () => {
    var story = Story()
    is_repeat = each(false, true)
    if is_repeat { story.live_through(:toggle_has_read(:ada, saga1)) }
    story.spend(Day { morning: :wish(:ada, saga1, again: is_repeat) })
    story.live_through(:change_catalog(saga1, each(Entry.withdrawn, Entry.deleted, Entry.garbled)))
    story.spend(Day { morning: :lose(:ada, 0) })
    expect story.readers[0].books_at(:at_home).has("retold1")
    story.end()
  })
}

// ## Stories in which cartridges are overdue

// Each is at or beside a limit.
table Gap      | days: Int {
  past_loan    | 43
  grace        | 28
  loan         | 42
  within_grace | 27
  overnight    | 1
  same_day     | 0
}

type Chase =
  | nothing
  | give_back_late(Who, Pick)
  | report_read_late(Who, Pick)
  | renew(Who, Pick, Gap)  // for the loan's own length, if that's no days
  | resume(Who)
  | change_loan(Who, Gap)

// Time passes before the letters and after them, and then there's a day like any other.
data Season {
  before: Gap = :past_loan,
  has_letters: Bool = true,
  after: Gap = :grace,
  morning: Chase = :nothing,
  day: Day = Day {},
  evening: Chase = :nothing,
}

type Seasons = List<Season> where it.size <= 8

fn Story.chase(edit self, chase: Chase) {
  match chase {
    :nothing => {}
    :give_back_late(who, pick) => @scan(who, :written_off, pick)
    :report_read_late(who, pick) => @report_read(who, :written_off, pick)
    :renew(who, pick, gap) => {
      name = @choose(who, :at_home, pick) else return
      due = @readers[Int(who)].renew(name, days_of(gap))
      option = if days_of(gap) is some(days) { " --days {days}" } else { "" }
      expect dispatch("renew {name}{option}") == ["Order {name} is due {due}."]
    }
    :resume(who) => if @readers[Int(who)].is_paused() {
      _ = dispatch("resume {who.name}")
      @readers[Int(who)].resume()
    }
    :change_loan(who, gap) => @readers[Int(who)].patron.loan_days = days_of(gap)
  }
}

fn days_of(gap: Gap) -> Int? {
  if gap.days == 0 { none } else { gap.days }
}

fn Story.remind(edit self) {
  var expected = List<Text>()
  for edit reader in @readers {
    Peers.put_patron(reader.patron)
    if reader.await_letter(Peers.orders) is some(letter) { expected.push(letter) }
  }

  result = run_command("remind")
  for edit reader in @readers { reader.hear(result.stderr, Peers.orders) }
  expect result.exit_code == 0
  expect result.stdout == if expected.is_empty() { "{nobody[0]}\n" } else { expected.join("\n") }
}

fn Story.spend_season(edit self, season: Season) {
  wait(24h * season.before.days)
  if season.has_letters { @remind() }
  wait(24h * season.after.days)
  @chase(season.morning)
  @spend(season.day)
  @chase(season.evening)
}

test "whatever is overdue the promises hold, and in the end every book is read" (seasons: Seasons) {
  set_time_limit(120s)
  with_library([], () => {
    var story = Story()
    story.spend(Day {})
    for season in seasons { story.spend_season(season) }
    story.end()
  })
}

// Generated stories seldom get so far, so this tries a late return at each step of a replacement.
test "the promises hold whenever a written-off cartridge comes back, even with a repeat" {
  set_time_limit(120s)
  crime1 = 6  // among story_books()
  day = each(
    Day { is_rushed: true },
    Day { has_mail: false },
    Day {},
    Day { noon: :report_lost(:ada, :on_shelf, 0) },
  )
  with_library([], () => {
    var story = Story()
    if each(false, true) {
      story.live_through(:toggle_has_read(:ada, crime1))
      for _ in 0..2 { story.live_through(:wish(:ada, crime1, again: true)) }
    }

    story.spend(Day {})
    story.spend_season(Season { day })
    if each(false, true) { story.spend_season(Season {}) }
    story.chase(:give_back_late(:ada, 0))
    story.work("mail")
    story.end()
  })
}

test "the promises hold whenever a missing cartridge is found to have been read, even a repeat" {
  set_time_limit(120s)
  crime1 = 6  // among story_books()
  day = each(
    Day { is_rushed: true },
    Day { has_mail: false },
    Day {},
    Day { noon: :report_lost(:ada, :on_shelf, 0) },
  )
  with_library([], () => {
    var story = Story()
    if each(false, true) {
      story.live_through(:toggle_has_read(:ada, crime1))
      for _ in 0..2 { story.live_through(:wish(:ada, crime1, again: true)) }
    }

    story.spend(Day {})
    place = each(Place.lost, Place.written_off)
    if place is :lost {
      story.spend(Day { ..day, morning: :lose(:ada, 0) })
    } else {
      story.spend_season(Season { day })
    }

    story.live_through(:report_read(:ada, place, 0))
    expect story.readers[0].orders_at(:read_and_lost) == ["ada-1"]
    if each(false, true) { story.work("mail") }
    story.end()
  })
}

// Leaves Ada with a cartridge in every place.
fn story_with_every_place() -> Story {
  var story = Story()
  story.live_through(:change_limit(:ada, 3))
  story.live_through(:change_limit(:bo, 0))  // so that the jam is hers
  story.spend(Day {})
  story.spend_season(Season { day: Day { is_rushed: true } })
  story.chase(:give_back_late(:ada, 1))
  story.chase(:report_read_late(:ada, 1))
  story.spend(Day { noon: :scan(:ada, :on_shelf, 0) })
  story.spend(Day { morning: :jam, noon: :give_back(:ada, 0) })
  story.spend(Day { morning: :wish(:ada, 6, again: true) })
  story.spend(Day { morning: :lose(:ada, 0), has_mail: false })
  story.spend(Day { morning: :wish(:ada, 7, again: true), is_rushed: true, has_mail: false })
  expect Place.all.all(place => story.choose(:ada, place, 0) is not none)
  story
}

test "the promises hold when a cartridge is scanned or reported lost, wherever it is" {
  set_time_limit(120s)
  with_library([], () => {
    var story = story_with_every_place()
    place = each(Place.all)
    story.live_through(
      each(
        Event.scan(:ada, place, 0),
        Event.report_lost(:ada, place, 0),
        Event.report_read(:ada, place, 0),
      )
    )
    if each(false, true) { story.work("mail") }
    story.end()
  })
}

// ## Crashes, lost replies and races

// Runs until the orders are done, and expects the duplicator and the ledger to have just these.
fn expect_orders(expected: [(Str, List<Text>)]) {
  wait(1m)  // Any late call has arrived by now.
  _ = dispatch("run")
  history = dispatch("show ada")
  expect Peers.orders.size == expected.size
  expect history.count(line => line.starts_with("Order")) == expected.size
  expect not history.any(line => line.contains("on order"))
  for (name, books) in expected { expect Peers.books_of(name) == books }
}

test "whatever fails in a run, each order is made once" {
  with_library([ada(["crime", "sea"])], () => {
    _ = simulate(() => run_command("run"))
    expect_orders([("ada-1", ["crime1", "sea1"]), ("ada-2", ["sea2", "crime2"])])
  })
}

test "an order is remembered through a crash, even if tastes change before the next run" {
  with_library([FakePatron { ..ada(["sea"]), limit: 1 }], () => {
    _ = simulate(() => run_command("run --wait 0s"))
    Peers.put_patron(FakePatron { ..ada(["crime"]), limit: 1 })
    _ = dispatch("run")
    expect Peers.orders.size == 1
    expect dispatch("mail")
      .has("  {Peers.books_of("ada-1")[0]} Title of {Peers.books_of("ada-1")[0]}")
  })
}

test "whatever fails, a failed order is repaired once" {
  with_library([ada(["sea"])], () => {
    Peers.set_jams(1)
    _ = simulate(() => run_command("run"))
    expect_orders([("ada-1", ["sea1", "sea2"]), ("ada-2", ["sea1", "sea2"])])
  })
}

test "whatever fails, a lost cartridge is replaced once" {
  with_library([ada(["sea"])], () => {
    _ = dispatch("run")
    _ = dispatch("mail")
    simulate(() => {
      _ = run_command("lost ada-1")
      _ = run_command("run")
    })

    _ = dispatch("lost ada-1")
    expect_orders([("ada-1", ["sea1", "sea2"]), ("ada-2", ["sea1", "sea2"])])
  })
}

test "whatever fails, a cartridge is on one list, and a second printing says so" {
  with_library([ada(["sea"])], () => {
    _ = dispatch("run")
    first = simulate(() => run_command("mail")).stdout
    second = run_command("mail").stdout

    expect first.contains("End of mailing list 1") or second.contains("Cartridge C1")
    if first.contains("Cartridge C1") and second.contains("Cartridge C1") {
      expect second.starts_with("Mailing list 1") and second.contains("printed before")
    }

    expect dispatch("mail") == ["There's nothing to mail."]
    expect dispatch("show ada")[0].ends_with("out, cartridge C1, mailing list 1, due 2027-04-12")
  })
}

test "whatever fails, no list goes unprinted" {
  with_library([], () => {
    make_two_unprinted_lists()
    printed = simulate(() => run_command("mail")).stdout + run_command("mail").stdout
    for list in 1..=2 { expect printed.contains("End of mailing list {list}.") }
  })
}

test "two runs at once, with a flaky duplicator, make each order once" {
  with_library([ada(["crime", "sea"])], () => {
    set_peer("duplication", :flaky(30))
    _ = simulate(only: [], () => tasks.map_index(2, _ => run_command("run")))

    set_peer("duplication", :ok)
    expect_orders([("ada-1", ["crime1", "sea1"]), ("ada-2", ["sea2", "crime2"])])
  })
}

test "every command at once loses no change, and lists a cartridge once" {
  with_library([ada(["crime", "sea"])], () => {
    Peers.put_patron(FakePatron { ..ada(["sea"]), limit: 1 })
    _ = dispatch("run")
    _ = dispatch("mail")
    Peers.put_patron(ada(["saga"]))
    _ = dispatch("run")

    commands: [Str] = ["mail", "run", "lost ada-1", "mail"]
    results = simulate(only: [], () => tasks.map(commands, command => run_command(command)))
    expect results.all(result => result.exit_code == 0)
    expect results.count(result => result.stdout.contains("Cartridge C2")) == 1
    expect_orders([
      ("ada-1", ["sea1", "sea2"]),
      ("ada-2", ["saga1", "saga2"]),
      ("ada-3", ["sea1", "sea2"]),
    ])
  })
}

// Each of these patrons has one overdue cartridge. Their letters come in the order of the numbers.
fn with_overdue_patrons(count: Int, scene: fn()) {
  patrons = List.filled_by(count, n => FakePatron { ..ada(["sea"]), id: "p{n.zero_pad(2)}" })
  with_library(patrons, () => {
    _ = dispatch("run")
    _ = dispatch("mail")
    wait(24h * 43)
    scene()
  })
}

fn remind_until_printed(count: Int) -> HostProcess {
  process = start_command("remind")
  while process.stdout().count("End of reminder.") < count and process.exit_code() is none {
    wait(1ms)
  }

  process
}

test "whatever fails, no letter is skipped, and none counts unless it was printed whole" {
  with_overdue_patrons(2, () => {
    first = simulate(() => run_command("remind")).stdout
    counted = ["p00", "p01"].filter(id => dispatch("show {id}")[0].contains("reminded"))
    repeated = orders_chased(dispatch("remind"))
    whole = first.split_text("Reminder\n").filter(letter => letter.contains("End of reminder.\n"))
    for id in ["p00", "p01"] {
      if counted.has(id) or not repeated.has("{id}-1") {
        expect whole.any(letter => letter.contains("order {id}-1"))
      }

      expect counted.has(id) or repeated.has("{id}-1")
    }
  })
}

test "a failed printer repeats no letter that was whole, and a kill at most a tenth of them" {
  with_overdue_patrons(25, () => {
    process = remind_until_printed(each(1, 5))
    is_killed = each(false, true)
    if is_killed { process.signal(:kill) } else { process.close_output() }
    exit_code = process.wait_for_exit(1m)
    expect is_killed or exit_code == 3

    chased = orders_chased(process.stdout().lines().map(line => "{line}") + dispatch("remind"))
    expect Set.of(chased).size == 25 and chased.size <= if is_killed { 28 } else { 25 }
  })
}

test "a letter that's held up dates from when it's printed" {
  with_overdue_patrons(2, () => {
    process = remind_until_printed(1)
    scenarios.move_clock(48h)
    expect process.wait_for_exit(1m) == 0
    expect dispatch("show p01")[0].ends_with("reminded 2027-04-15")
  })
}

test "a letter that's written before a renewal doesn't count, though it's printed whole later" {
  Peers.put_patron(FakePatron { ..ada_wishing(["B"]), id: "abe" })  // His letter comes before hers.
  with_loans(ada_wishing(["A"]), () => {
    go_to("02-19")
    process = remind_until_printed(1)
    process.signal(:stop)
    expect dispatch("renew ada-1 --days 1") == ["Order ada-1 is due 2027-02-20."]
    expect not process.stdout().contains("ada-1")

    go_to("02-21")
    process.signal(:cont)
    expect process.wait_for_exit(1m) == 0
    expect process.stdout().ends_with("ada-1, due 2027-02-18\n  A Title of A\nEnd of reminder.\n")
    expect standing("ada-1") == "out, cartridge C-ada-1, mailing list 1, due 2027-02-20"
    expect dispatch("remind").has("Cartridge C-ada-1, order ada-1, due 2027-02-20")
  })
}

test "a ledger that's replaced while letters are printed stops them" {
  with_overdue_patrons(3, () => {
    process = remind_until_printed(1)
    wait(1ms)
    restore_ledger(ledger_without_loans)
    expect process.wait_for_exit(1m) == 1 and process.stderr().contains("was replaced")
  })
}

test "two reminds and a renewal at once print one letter, which doesn't count if it's renewed" {
  with_loans(ada_with_places(2), () => {
    go_to("02-19")
    commands: [Str] = ["remind", "renew ada-1 --days 1", "remind"]
    results = simulate(only: [], () => tasks.map(commands, command => run_command(command)))
    expect results.all(result => result.exit_code == 0)
    expect results.count(result => result.stdout.contains("order ada-2")) == 1

    go_to("03-19")
    expect dispatch("run").filter(line => line.contains("written off"))
      == ["Order ada-2 is written off, as it's overdue."]
  })
}

test "a renewal and two runs at once either renew a cartridge or write it off, once" {
  with_loans(ada_wishing(["A"]), () => {
    let_reminder_lapse()
    commands: [Str] = ["renew ada-1", "run", "run"]
    results = simulate(only: [], () => tasks.map(commands, command => run_command(command)))
    write_offs = results.count(result => result.stdout.contains("is written off"))
    expect write_offs == results[0].exit_code and Peers.orders.size == 1 + write_offs
  })
}

test "whatever fails, a write-off is counted and replaced once" {
  with_loans(ada_with_places(2), () => {
    let_reminder_lapse()
    _ = simulate(() => run_command("run"))
    expect_orders([("ada-1", ["A"]), ("ada-2", ["B"]), ("ada-3", ["A"]), ("ada-4", ["B"])])
  })
}

test "whatever fails, the books of a late return aren't listed again" {
  with_loans(ada_wishing(["A"]), () => {
    let_reminder_lapse()
    _ = dispatch("run")
    Peers.take_back("ada-1")
    printed = simulate(() => run_command("mail")).stdout + run_command("mail").stdout
    expect not printed.contains("ada-2") and standing("ada-2").starts_with("scrapped,")
  })
}

test "whatever fails, the books of a cartridge that's lost after reading aren't listed again" {
  with_loans(ada_wishing(["A"]), () => {
    _ = dispatch("lost ada-1")
    _ = dispatch("run")
    first = simulate(() => run_command("lost ada-1 --read"))
    if first.stdout.contains("count as read") { expect standing("ada-1") == lost_after_reading }

    expect dispatch("lost ada-1 --read")[0] == "Order ada-1 is lost, and its books count as read:"
    expect run_command("mail").stdout == "There's nothing to mail.\n"
  })
}

test "both kinds of loss at once with a run and mail leave a cartridge read, and no copy waiting" {
  with_loans(ada_wishing(["A"]), () => {
    if each(false, true) {
      _ = dispatch("lost ada-1")
      _ = dispatch("run")
    }

    commands: [Str] = ["lost ada-1 --read", "run", "mail", "lost ada-1"]
    results = simulate(only: [], () => tasks.map(commands, command => run_command(command)))
    expect results[..3].all(result => result.exit_code == 0)
    expect standing("ada-1") == lost_after_reading
    expect books_listed(round()).is_empty() and Peers.orders.size <= 2
  })
}
