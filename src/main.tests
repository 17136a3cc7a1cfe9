// These tests run the real main on a simulated machine, against the servers in fakes.tests.
import server/scenarios {
  Behavior, CommandResult, Peers, checkpoint, read_file, read_file_bytes, run_command,
  set_peer_behavior, start_command, wait, write_file,
}
import ./fakes { FakeBook, FakePatron, FakeWish, Servers, ada, book_ids, retold }
import ./scenes/helpers {
  Standing, ada_wishing, ada_with_places, bo_wishing, books_listed, dispatch, empty_the_catalog,
  expect_refusal, go_to, let_reminder_lapse, lettered_books, lost_after_reading, nobody,
  orders_chased, put_volumes, quiet_run, round, rounds, run_with_no_printer, set_standing, standing,
  with_library, with_loans, with_tool, without_servers,
}

with scenarios

with Peers = Servers()

// ## The ledger

test "only init makes a ledger, and it never replaces one" {
  with_tool(() => {
    expect run_command("show ada").stderr.contains("there's no ledger")
    expect run_command("init") == CommandResult {}
    expect run_command("init").exit_code == 1
    expect run_command("show ada")
      == CommandResult { exit_code: 1, stderr: "dispatch: the ledger has no orders for ada\n" }
  })
}

test "a damaged ledger is refused and left alone" {
  with_tool(() => {
    write_file("data/ledger", "rubbish")
    result = run_command("show ada")
    expect result.exit_code == 1 and result.stderr.contains("damaged")
    expect read_file("data/ledger") == "rubbish"
  })
}

test "init doesn't replace a damaged ledger" {
  with_tool(() => {
    write_file("data/ledger", "rubbish\n")
    expect_refusal("show ada", 1, "damaged")
    expect_refusal("init", 1, "already")
  })
}

test "run refuses a wait that isn't a length of time" {
  with_tool(() => expect_refusal("run --wait soon", 2, "wait"))
}

test "a ledger that's replaced during a run stops it" {
  with_library([ada(["sea"])], () => {
    empty = read_file_bytes("data/ledger") else panic("init made it")
    process = start_command("run")
    wait(5s)
    write_file("data/ledger", empty)
    expect process.wait_for_exit(1m) == 1
  })
}

// ## Ordering

test "a missing setting is named" {
  without_servers(() => {
    if each(false, true) { _ = dispatch("init") }
    expect_refusal(each("run", "mail", "reprint 1", "lost ada-2"), 2, "CIRCULATION_URL")
  })
}

// ## Lost cartridges

test "a lost cartridge is replaced once, ahead of anything new" {
  with_library([FakePatron { ..ada(["saga"]), limit: 1 }], () => {
    _ = dispatch("run")
    _ = dispatch("mail")
    expect dispatch("lost ada-1") == [
      "Order ada-1 is lost. The next run puts its books ahead of any others:",
      "  saga1 Title of saga1",
      "  saga2 Title of saga2",
    ]

    Peers.put_patron(FakePatron { ..ada([]), wishes: [FakeWish { id: "w1", book: "sea1" }] })
    _ = dispatch("run")
    expect Peers.books_of("ada-2") == ["saga1", "saga2"] and Peers.books_of("ada-3") == ["sea1"]

    Peers.put_patron(FakePatron { ..ada([]), limit: 9 })
    _ = dispatch("lost ada-1")
    _ = dispatch("run")
    expect Peers.orders.size == 3
  })
}

test "a lost book whose recording is withdrawn comes in another, once" {
  first = FakeBook { id: "S1", subject: "saga", volume: 1 }
  for id in book_ids { Peers.remove_book(id) }
  for book in [first, FakeBook { ..first, id: "S1b" }] { Peers.put_book(book) }
  with_library([ada_wishing(["S1"])], () => {
    _ = dispatch("run")
    _ = dispatch("mail")
    _ = dispatch("lost ada-1")
    Peers.put_book(FakeBook { ..first, is_withdrawn: true })
    lines = round()
    expect books_listed(lines) == ["S1b"] and not lines.any(line => line.contains("can't have"))

    Peers.put_book(first)
    _ = dispatch("run")
    expect Peers.orders.size == 2
  })
}

test "a cartridge that's lost from the shelf is on no list, and is replaced" {
  with_library([ada(["sea"])], () => {
    _ = dispatch("run")
    _ = dispatch("lost ada-1")
    expect dispatch("mail") == ["There's nothing to mail."]

    Peers.put_patron(ada([]))
    _ = dispatch("run")
    expect Peers.orders.size == 2 and Peers.books_of("ada-2") == ["sea1", "sea2"]
  })
}

test "a lost cartridge that turns up doesn't count as read" {
  with_library([ada(["saga"])], () => {
    _ = dispatch("run")
    _ = dispatch("mail")
    _ = dispatch("lost ada-1")
    Peers.take_back("ada-1")
    expect dispatch("run")[0] == "Order ada-1 came back, but stays on record as lost."
    expect Peers.orders.size == 2 and Peers.books_of("ada-2") == ["saga1", "saga2"]
  })
}

test "a cartridge can't be lost before it's made, or after it has come back" {
  with_library([ada(["sea"])], () => {
    expect run_command("lost ada-1").stderr == "dispatch: there's no order ada-1\n"
    _ = dispatch("run --wait 0s")
    expect run_command("lost ada-1").exit_code == 1

    _ = dispatch("run")
    _ = dispatch("mail")
    Peers.take_back("ada-1")
    result = run_command("lost ada-1")
    expect result.exit_code == 1 and result.stderr.contains("returned")
    _ = dispatch("run")
    expect Peers.orders.size == 1
  })
}

// ## Due dates

test "a cartridge is due 42 days after its list is made, by the date in UTC" {
  with_library([ada_wishing(["A"])], () => {
    go_to("01-05")
    _ = dispatch("run")
    go_to("01-07", each(1m, 24h - 1m))
    _ = dispatch("mail")
    expect standing("ada-1") == "out, cartridge C1, mailing list 1, due 2027-02-18"

    Peers.take_back("ada-1")
    _ = dispatch("run")
    expect standing("ada-1") == "returned, cartridge C1, mailing list 1"
  })
}

test "a patron's loan_days replaces that, and changing it moves no date" {
  patron = FakePatron { ..ada_wishing(["A"]), loan_days: 7 }
  with_loans(patron, () => {
    expect standing("ada-1").ends_with(", due 2027-01-14")
    Peers.put_patron(FakePatron { ..patron, loan_days: 90 })
    for command in ["run", "mail", "reprint 1"] { _ = dispatch(command) }
    expect standing("ada-1").ends_with(", due 2027-01-14")

    Peers.put_patron(FakePatron { ..patron, loan_days: 0 })
    result = run_command("run")
    expect result.exit_code == 3 and result.stderr.contains("left ada out of the patrons")
  })
}

// ## Renewals

test "renew needs a ledger, an order and from 1 to 365 days, and no server" {
  without_servers(() => {
    expect_refusal("renew ada-1", 1, "ledger")
    _ = dispatch("init")
    expect_refusal("renew ada-1 --days 365", 1, "ada-1")
    expect_refusal("renew ada-1 --days 366", 2, "days")
    expect_refusal("renew ada-1 --days 0", 2, "days")
  })
}

test "a renewal is as long as the first loan, unless it says, and never brings the date closer" {
  patron = FakePatron { ..ada_wishing(["A"]), loan_days: 7 }
  with_loans(patron, () => {
    Peers.put_patron(FakePatron { ..patron, loan_days: 90 })
    go_to("01-10")
    since = checkpoint()
    expect dispatch("renew ada-1") == ["Order ada-1 is due 2027-01-17."]
    expect dispatch("renew ada-1 --days 2") == ["Order ada-1 is due 2027-01-17."]
    expect dispatch("renew ada-1 --days 30") == ["Order ada-1 is due 2027-02-09."]
    expect standing("ada-1").ends_with(", due 2027-02-09")

    go_to("03-01")
    expect dispatch("renew ada-1") == ["Order ada-1 is due 2027-03-08."]
    expect since.outgoing_calls("GET").is_empty()
  })
}

test "only a cartridge that's out can be renewed" {
  with_library([ada(["sea"])], () => {
    _ = dispatch("run --wait 0s")
    expect_refusal("renew ada-1", 1, "ada-1 is on record as on order")
    _ = dispatch("run")
    expect_refusal("renew ada-1", 1, "ada-1 is on record as ready to mail")

    _ = dispatch("mail")
    _ = dispatch("lost ada-1")
    expect_refusal("renew ada-1", 1, "ada-1 is on record as lost")
    _ = rounds(2)
    expect_refusal("renew ada-2", 1, "ada-2 is on record as returned")
  })
}

// ## Reminders

test "a cartridge gets one reminder, from the day after it's due" {
  with_loans(FakePatron { ..ada_wishing(["A"]), address: ["1 Quay Street"] }, () => {
    go_to("02-18", 24h - 1m)
    expect dispatch("remind") == nobody

    go_to("02-19", 1m)
    expect run_command("remind") == CommandResult {
      stdout: """
        Reminder
        To:
          Ada
          1 Quay Street
        Please send these back, or ask to renew them:
        Cartridge C-ada-1, order ada-1, due 2027-02-18
          A Title of A
        End of reminder.

        """,
    }

    expect dispatch("remind") == nobody
    go_to("12-01")
    expect dispatch("remind") == nobody
    expect standing("ada-1")
      == "out, cartridge C-ada-1, mailing list 1, due 2027-02-18, reminded 2027-02-19"
  })
}

test "letters are in order of id, with the present address and the oldest order first" {
  Peers.put_patron(bo_wishing(["B"]))
  with_loans(FakePatron { ..ada_wishing(lettered_books(3)), limit: 3 }, () => {
    _ = dispatch("renew ada-1 --days 43")
    _ = dispatch("renew ada-2 --days 365")
    Peers.put_patron(FakePatron { ..bo_wishing([]), address: ["9 New Road"] })
    go_to("03-01")
    expect dispatch("remind") == [
      "Reminder",
      "To:",
      "  Ada",
      "  1 Quay Street",
      "  Dover",
      "Please send these back, or ask to renew them:",
      "Cartridge C-ada-1, order ada-1, due 2027-02-19",
      "  A Title of A",
      "Cartridge C-ada-3, order ada-3, due 2027-02-18",
      "  C Title of C",
      "End of reminder.",
      "",
      "Reminder",
      "To:",
      "  Bo",
      "  9 New Road",
      "Please send these back, or ask to renew them:",
      "Cartridge C-bo-1, order bo-1, due 2027-02-18",
      "  B Title of B",
      "End of reminder.",
    ]
  })
}

test "a renewal cancels a reminder, and another comes when the cartridge is overdue again" {
  with_loans(ada_wishing(["A"]), () => {
    go_to("02-19")
    _ = dispatch("remind")
    expect dispatch("renew ada-1 --days 1") == ["Order ada-1 is due 2027-02-20."]
    expect standing("ada-1").ends_with("due 2027-02-20") and dispatch("remind") == nobody

    go_to("02-21")
    expect dispatch("remind").has("Cartridge C-ada-1, order ada-1, due 2027-02-20")
  })
}

test "a patron with no readable record gets a warning, and their letter once it's back" {
  Peers.put_patron(bo_wishing(["B"]))
  with_loans(ada_wishing(["A"]), () => {
    go_to("02-19")
    record = each(Standing.missing, Standing.unreadable)
    set_standing("ada", record)
    result = run_command("remind")
    expect result.exit_code == if record is :missing { 0 } else { 3 }
    expect result.stderr.contains("There's no letter for ada, who has no readable record.")
    expect result.stdout.starts_with("Reminder\nTo:\n  Bo\n") and not result.stdout.contains("ada")

    set_standing("ada", :listed)
    expect orders_chased(dispatch("remind")) == ["ada-1"]
  })
}

test "remind needs a ledger and the returns, but not the catalog" {
  with_loans(ada_wishing(["A"]), () => {
    go_to("02-19")
    set_peer_behavior("circulation", Behavior { path: "/returns", body: "\{}" })
    expect_refusal("remind", 3, "can't read the returns")

    set_peer_behavior("circulation", Behavior {})
    empty_the_catalog()
    expect orders_chased(dispatch("remind")) == ["ada-1"]

    scenarios.remove_file("data/ledger")
    expect_refusal("remind", 1, "there's no ledger")
  })
}

test "a letter that couldn't be printed comes out the next time, unless its cartridge is back" {
  with_loans(ada_wishing(["A"]), () => {
    go_to("02-19")
    expect run_with_no_printer("remind") == 3
    go_to("03-19")
    expect dispatch("run") == ["0 orders are still being copied."]

    if each(false, true) {
      Peers.take_back_after(1, "ada-1")  // as it reads the patrons
      expect dispatch("remind") == nobody and standing("ada-1").starts_with("returned,")
    } else {
      expect orders_chased(dispatch("remind")) == ["ada-1"]
      expect standing("ada-1").ends_with("reminded 2027-03-19")
    }
  })
}

// ## Writing off

test "a cartridge is written off 28 days after its reminder, and replaced in that run" {
  with_loans(ada_wishing(["A"]), () => {
    go_to("02-19", each(1m, 24h - 1m))
    _ = dispatch("remind")
    go_to("03-18", 24h - 1m)
    expect dispatch("run") == quiet_run

    // Only its being owed brings the book now.
    Peers.put_patron(ada_wishing(["B"], megabytes: 100))
    go_to("03-19", 1m)
    expect dispatch("run")[..2]
      == ["Order ada-1 is written off, as it's overdue.", "Order ada-2 is for Ada, with 1 book."]
    expect Peers.books_of("ada-2") == ["A"] and dispatch("run") == quiet_run
    expect standing("ada-1") == "written off, cartridge C-ada-1, mailing list 1"
    expect_refusal(each("lost ada-1", "renew ada-1"), 1, "ada-1 is on record as written off")
    expect dispatch("remind") == nobody and dispatch("reprint 1")[0].ends_with("0 cartridges")
  })
}

test "after a renewal it takes a new reminder, and 28 more days" {
  with_loans(ada_wishing(["A"]), () => {
    go_to("02-19")
    _ = dispatch("remind")
    go_to("03-01")
    expect dispatch("renew ada-1") == ["Order ada-1 is due 2027-04-12."]
    for day in ["03-19", "06-01"] {
      go_to(day)
      expect dispatch("run") == quiet_run
    }

    expect dispatch("remind").has("Cartridge C-ada-1, order ada-1, due 2027-04-12")
    go_to("06-28")
    expect dispatch("run") == quiet_run
    go_to("06-29")
    expect dispatch("run")[0] == "Order ada-1 is written off, as it's overdue."
  })
}

test "a cartridge that's back or lost by the time of the run isn't written off" {
  with_loans(ada_wishing(["A"]), () => {
    go_to("02-19")
    _ = dispatch("remind")
    go_to("03-19")
    is_back = each(false, true)
    if is_back { Peers.take_back("ada-1") } else { _ = dispatch("lost ada-1") }
    expect not dispatch("run").any(line => line.contains("written off"))
    expect standing("ada-1").starts_with(if is_back { "returned," } else { "lost," })
  })
}

test "only a run writes off, and it does even if the patron has no record" {
  with_loans(ada_wishing(["A"]), () => {
    go_to("02-19")
    _ = dispatch("remind")
    go_to("03-19")
    for command in ["mail", "remind", "reprint 1"] { _ = dispatch(command) }
    set_standing("ada", each(Standing.missing, Standing.unreadable))
    expect run_command("run").stdout.starts_with("Order ada-1 is written off, as it's overdue.\n")
  })
}

test "a reminder doesn't count as old when the clock is put back" {
  with_loans(ada_wishing(["A"]), () => {
    go_to("12-01")
    _ = dispatch("remind")
    go_to("03-19")
    expect dispatch("run") == quiet_run
  })
}

// ## Late returns

fn ada_reading_saga() -> FakePatron {
  FakePatron { ..ada([]), tastes: [:series("saga")], limit: 1 }
}

test "a late return is read, and its loaded replacement is scrapped" {
  with_loans(ada_reading_saga(), () => {
    let_reminder_lapse()
    _ = dispatch("run")
    expect Peers.books_of("ada-2") == ["saga1"]

    Peers.take_back("ada-1")
    expect run_command("mail") == CommandResult {
      stdout: "There's nothing to mail.\n",
      stderr: """
        dispatch: Order ada-1 came back late.
        dispatch: Order ada-2 is scrapped, as saga1 would be a second copy. Erase cartridge C-ada-2.

        """,
    }

    // The series goes on, though she no longer has a taste for it.
    Peers.put_patron(ada_wishing([], megabytes: 100))
    _ = dispatch("run")
    expect Peers.books_of("ada-3") == ["saga2"]
    expect standing("ada-1") == "returned late, cartridge C-ada-1, mailing list 1"
  })
}

test "a replacement that's listed stays out, and isn't replaced in its turn" {
  with_loans(ada_reading_saga(), () => {
    let_reminder_lapse()
    _ = dispatch("run")
    _ = dispatch("mail")
    Peers.take_back("ada-1")
    expect dispatch("run") == ["Order ada-1 came back late."] + quiet_run
    expect standing("ada-2").starts_with("out,")

    _ = dispatch("lost ada-2")
    _ = dispatch("run")
    expect Peers.books_of("ada-3") == ["saga2"]
  })
}

test "one that's being copied is scrapped once it's loaded, and its other books come again" {
  with_loans(ada_wishing(["saga1"]), () => {
    let_reminder_lapse()
    Peers.put_patron(ada_wishing(["B"], megabytes: 200))
    is_retold = each(false, true)
    if is_retold {
      Peers.remove_book("saga1")
      Peers.put_book(retold(1))
    }

    Peers.set_copy_time(1m)
    _ = dispatch("run --wait 0s")
    expect Peers.books_of("ada-2") == [if is_retold { "retold1" } else { "saga1" }, "B"]

    Peers.take_back("ada-1")
    _ = dispatch("run")
    expect standing("ada-2").starts_with("scrapped,")
    expect books_listed(dispatch("mail")) == ["B", "saga2"]
  })
}

test "a late return meets a wish to hear the book again" {
  wish = FakeWish { id: "w1", book: "sea1", again: true }
  with_loans(FakePatron { ..ada([]), limit: 1, wishes: [wish], has_read: ["sea1"] }, () => {
    let_reminder_lapse()
    _ = dispatch("run")
    expect Peers.books_of("ada-2") == ["sea1"]
    Peers.take_back("ada-1")
    expect books_listed(round()).is_empty() and Peers.orders.size == 2

    Peers.put_patron(FakePatron { ..ada([]), wishes: [wish, FakeWish { ..wish, id: "w2" }] })
    expect books_listed(rounds(2)) == ["sea1"]
  })
}

test "a late return is reported once, whichever command finds it and however often it's scanned" {
  with_loans(ada_wishing(["A"]), () => {
    let_reminder_lapse()
    _ = dispatch("run")
    for _ in 0..2 { Peers.take_back("ada-1") }

    var printed = ""
    first = each("run", "mail", "remind", "reprint 1", "lost ada-1", "lost ada-2")
    for command in [first, "run", "mail"] {
      result = run_command(command)
      printed.add(result.stdout + result.stderr)
      Peers.take_back("ada-1")
    }

    expect printed.count("came back") == 1 and printed.contains("Order ada-1 came back late.\n")
    expect Peers.orders.size == 2 and not printed.contains("order ada-2")
    expect_refusal(each("lost ada-1", "renew ada-1"), 1, "ada-1 is on record as returned late")
  })
}

// ## Pauses

const paused = "Ada (ada) is paused, as cartridges aren't coming back."

test "three write-offs pause a patron, until they're resumed or a cartridge comes back" {
  with_loans(ada_with_places(3), () => {
    go_to("02-19")
    letter = dispatch("remind")
    expect letter.count(line => line == "Reminder") == 1
    expect orders_chased(letter) == ["ada-1", "ada-2", "ada-3"]

    go_to("03-19")
    write_offs = List.filled_by(3, n => "Order ada-{n + 1} is written off, as it's overdue.")
    expect dispatch("run") == write_offs + [paused] + quiet_run

    // Nor is it said that she can't have this.
    Peers.put_patron(FakePatron { ..ada_with_places(3), wishes: [FakeWish { id: "w", book: "X" }] })
    expect dispatch("run") == [paused] + quiet_run

    if each(false, true) {
      since = checkpoint()
      expect dispatch("resume ada") == ["Service for ada is resumed."]
      expect since.outgoing_calls("GET").is_empty()
      expect books_listed(round()) == ["A", "B", "C"]
    } else {
      Peers.take_back("ada-2")
      expect books_listed(round()) == ["A", "C"]
    }

    expect_refusal("resume ada", 1, "ada isn't paused")
  })
}

test "resume needs a ledger and a paused patron, and no server" {
  without_servers(() => {
    expect_refusal("resume ada", 1, "ledger")
    _ = dispatch("init")
    expect_refusal("resume ada", 1, "ada")
  })
}

// Mails what's loaded, and lets it be written off. Returns what that run prints.
fn lose_touch() -> List<Text> {
  _ = dispatch("mail")
  wait(24h * 43)
  _ = dispatch("remind")
  wait(24h * 28)
  dispatch("run")
}

test "write-offs add up however far apart they are, and the count restarts with the service" {
  with_loans(ada_wishing(lettered_books(2)), () => {
    for _ in 0..2 { expect not lose_touch().has(paused) }
    expect_refusal("resume ada", 1, "ada isn't paused")
    match each("resume", "return", "late return") {
      "resume" => {
        expect lose_touch().has(paused)
        _ = dispatch("resume ada")
      }
      "return" => _ = round()
      else => Peers.take_back("ada-1")
    }

    _ = dispatch("run")
    expect List.filled_by(3, _ => lose_touch().has(paused)) == [false, false, true]
  })
}

test "a stray or repeated scan doesn't end a pause" {
  with_loans(ada_with_places(6), () => {
    _ = dispatch("lost ada-4")
    Peers.take_back("ada-5")
    _ = dispatch("renew ada-6 --days 365")
    let_reminder_lapse()
    expect dispatch("run").has(paused)
    Peers.take_back(each("ada-4", "ada-5", "ada-7", "bo-1"))
    expect dispatch("run").has(paused)

    Peers.take_back("ada-6")
    expect not dispatch("run").has(paused)
  })
}

// Ada is paused as ada-5, for E, is being copied. She still has ada-4, which is due on 03-20.
fn with_pause_during_copy(scene: fn()) {
  with_loans(ada_with_places(4), () => {
    _ = dispatch("renew ada-4 --days 72")
    Peers.put_patron(ada_with_places(5))
    Peers.set_copy_time(1m)
    _ = dispatch("run --wait 0s")
    let_reminder_lapse()
    scene()
  })
}

test "a paused patron's loaded cartridge is held, and reminders and write-offs go on" {
  with_pause_during_copy(() => {
    expect dispatch("run").has("Order ada-5 is on cartridge C-ada-5.")
    expect run_command("mail") == CommandResult {
      stdout: "There's nothing to mail.\n",
      stderr: "dispatch: Order ada-5 is held, as Ada is paused.\n",
    }

    go_to("03-21")
    expect orders_chased(dispatch("remind")) == ["ada-4"]
    go_to("04-18")
    expect dispatch("run") == ["Order ada-4 is written off, as it's overdue.", paused] + quiet_run

    _ = dispatch("resume ada")
    expect books_listed(dispatch("mail")) == ["E"]
    expect standing("ada-5").ends_with("due 2027-05-30")
  })
}

test "it isn't held once it has been to the returns desk, which doesn't end the pause" {
  with_pause_during_copy(() => {
    if each(false, true) { _ = dispatch("run") }
    Peers.take_back("ada-5")
    expect dispatch("run").has(paused) and dispatch("run") == [paused] + quiet_run
    expect standing("ada-5").starts_with("scrapped,")
  })
}

test "a paused patron's order isn't repaired, and no book of theirs is said to be set aside" {
  with_loans(ada_with_places(3), () => {
    Peers.put_patron(ada_with_places(4))
    Peers.set_broken(["D"])
    Peers.set_copy_time(1m)
    _ = dispatch("run --wait 90s")
    let_reminder_lapse()
    lines = dispatch("run")
    expect lines.has("Order ada-5 couldn't load D.") and Peers.orders.size == 5
    expect lines.filter(line => line.starts_with("Ada")) == [paused]
  })
}

// ## Lost after reading

test "only lost takes --read, and it needs an order and the circulation server" {
  without_servers(() => {
    _ = dispatch("init")
    expect_refusal("lost ada-1 --read", 2, "CIRCULATION_URL")
    expect_refusal("lost --read", 2, "ORDER")
    expect_refusal("renew ada-1 --read", 2, "read")
  })
}

test "a cartridge that's lost after reading frees its place, and is neither chased nor replaced" {
  with_loans(ada_wishing(["A", "B"]), () => {
    lines: List<Text> = ["Order ada-1 is lost, and its books count as read:", "  A Title of A"]
    expect dispatch("lost ada-1 --read") == lines
    saved = read_file_bytes("data/ledger")
    expect dispatch("lost ada-1 --read") == lines and read_file_bytes("data/ledger") == saved
    expect standing("ada-1") == lost_after_reading
    expect_refusal(each("lost ada-1", "renew ada-1"), 1, "ada-1 is on record as lost after reading")

    go_to("02-19")
    expect dispatch("remind") == nobody and dispatch("reprint 1")[0].ends_with("0 cartridges")
    _ = dispatch("run")
    expect Peers.orders.size == 2 and Peers.books_of("ada-2") == ["B"]
  })
}

test "nor is it written off, if it's had its reminder" {
  with_loans(ada_wishing(["A"]), () => {
    let_reminder_lapse()
    _ = dispatch("lost ada-1 --read")
    _ = dispatch("run")
    expect standing("ada-1") == lost_after_reading and Peers.orders.size == 1
  })
}

test "it begins its series, and if it's scanned after all, the staff are only told" {
  with_loans(ada_wishing(["saga1"]), () => {
    _ = dispatch("lost ada-1 --read")
    _ = dispatch("run")
    expect Peers.books_of("ada-2") == ["saga2"]

    Peers.take_back("ada-1")
    expect dispatch("run")
      == ["Order ada-1 came back, but stays on record as lost after reading."] + quiet_run
    expect standing("ada-1") == lost_after_reading
  })
}

test "it's reported once, whichever command finds the scan" {
  with_loans(ada_wishing(["A"]), () => {
    _ = dispatch("lost ada-1 --read")
    Peers.take_back("ada-1")

    var printed = ""
    first = each("run", "mail", "remind", "reprint 1", "lost ada-1", "lost ada-1 --read")
    for command in [first, "run"] {
      result = run_command(command)
      printed.add(result.stdout + result.stderr)
    }

    expect printed.count("ada-1 came back, but stays on record as lost after reading.\n") == 1
  })
}

test "a lost cartridge that has turned up can still be recorded as read" {
  with_loans(ada_wishing(["A"]), () => {
    _ = dispatch("lost ada-1")
    Peers.take_back("ada-1")
    expect dispatch("lost ada-1 --read")[0] == "Order ada-1 came back, but stays on record as lost."
    expect standing("ada-1") == lost_after_reading
  })
}

test "its loaded replacement is scrapped" {
  with_loans(ada_wishing(["saga1"]), () => {
    _ = dispatch("lost ada-1")
    _ = dispatch("run")
    expect Peers.books_of("ada-2") == ["saga1"]

    _ = dispatch("lost ada-1 --read")
    expect run_command("mail") == CommandResult {
      stdout: "There's nothing to mail.\n",
      stderr: """
        dispatch: Order ada-2 is scrapped, as saga1 would be a second copy. Erase cartridge C-ada-2.

        """,
    }

    _ = dispatch("run")
    expect Peers.books_of("ada-3") == ["saga2"]
  })
}

test "its listed replacement stays out, and isn't replaced in its turn" {
  with_loans(ada_wishing(["saga1"]), () => {
    for command in ["lost ada-1", "run", "mail", "lost ada-1 --read"] { _ = dispatch(command) }
    expect dispatch("run") == quiet_run and standing("ada-2").starts_with("out,")

    _ = dispatch("lost ada-2")
    _ = dispatch("run")
    expect Peers.books_of("ada-3") == ["saga2"]
  })
}

test "a replacement that's still being copied is scrapped and repaired by the run that loads it" {
  with_loans(ada_wishing(["saga1"]), () => {
    _ = dispatch("lost ada-1")
    Peers.put_patron(ada_wishing(["B"], megabytes: 200))
    is_retold = each(false, true)
    if is_retold {
      Peers.remove_book("saga1")
      Peers.put_book(retold(1))
    }

    Peers.set_copy_time(1m)
    _ = dispatch("run --wait 0s")
    expect Peers.books_of("ada-2") == [if is_retold { "retold1" } else { "saga1" }, "B"]

    _ = dispatch("lost ada-1 --read")
    _ = dispatch("run")
    expect standing("ada-2").starts_with("scrapped,")
    expect books_listed(dispatch("mail")) == ["B", "saga2"]
  })
}

test "it meets a wish to hear the book again" {
  wish = FakeWish { id: "w1", book: "sea1", again: true }
  patron = FakePatron { ..ada([]), limit: 1, wishes: [wish], has_read: ["sea1"] }
  with_loans(patron, () => {
    if each(false, true) { _ = dispatch("lost ada-1") }
    _ = dispatch("lost ada-1 --read")
    _ = dispatch("run")
    expect Peers.orders.size == 1

    Peers.put_patron(FakePatron { ..patron, wishes: [wish, FakeWish { ..wish, id: "w2" }] })
    expect books_listed(rounds(2)) == ["sea1"]
  })
}

test "a pause goes on when a written-off cartridge is found to have been read, and turns up" {
  with_loans(ada_with_places(3), () => {
    let_reminder_lapse()
    _ = dispatch("run")
    _ = dispatch("lost ada-2 --read")
    expect dispatch("run") == [paused] + quiet_run
    Peers.take_back("ada-2")
    expect dispatch("run")[1..] == [paused] + quiet_run

    _ = dispatch("resume ada")
    expect books_listed(round()) == ["A", "C"]
  })
}

test "and it neither adds to the count of write-offs nor restarts it" {
  with_loans(ada_wishing(lettered_books(3)), () => {
    _ = lose_touch()
    _ = dispatch("mail")
    _ = dispatch("lost ada-2 --read")
    _ = dispatch("run")
    expect List.filled_by(2, _ => lose_touch().has(paused)) == [false, true]
  })
}

test "a cartridge that's back isn't lost after reading, though no command has recorded that yet" {
  with_loans(ada_wishing(["A"]), () => {
    is_late = each(false, true)
    if is_late {
      let_reminder_lapse()
      _ = dispatch("run")
    }

    stage = if is_late { "returned late," } else { "returned," }
    Peers.take_back("ada-1")
    expect_refusal("lost ada-1 --read", 1, "ada-1 is on record as {stage}")
    _ = dispatch("run")
    expect standing("ada-1").starts_with(stage)
  })
}

test "nor is one that was never mailed, and she still gets its books before the next volume" {
  with_library([ada_wishing(["saga1"])], () => {
    expect_refusal("lost ada-1 --read", 1, "there's no order ada-1")
    _ = dispatch("run --wait 0s")
    expect_refusal("lost ada-1 --read", 1, "ada-1 is on record as on order")
    _ = dispatch("run")
    expect_refusal("lost ada-1 --read", 1, "ada-1 was never mailed")
    _ = dispatch("lost ada-1")
    expect_refusal("lost ada-1 --read", 1, "ada-1 was never mailed")
    expect books_listed(round()) == ["saga1"]
  })
}

const to_be_replaced = "Order ada-2 is lost. The next run puts its books ahead of any others:"

test "plain lost doesn't promise a book that has been read" {
  with_library([ada_wishing(["A"], megabytes: 200)], () => {
    for command in ["run", "mail", "lost ada-1"] { _ = dispatch(command) }
    has_b = each(false, true)
    if has_b { Peers.put_patron(ada_wishing(["A", "B"], megabytes: 200)) }
    for command in ["run", "mail", "lost ada-1 --read"] { _ = dispatch(command) }
    if has_b {
      expect dispatch("lost ada-2") == [to_be_replaced, "  B Title of B"]
    } else {
      expect dispatch("lost ada-2")
        == ["Order ada-2 is lost. Its books have been read, so they won't be sent again."]
    }
  })
}

test "unless she had asked for it again" {
  with_library([ada_wishing(["A"], megabytes: 200)], () => {
    _ = round()
    wish = FakeWish { id: "w2", book: "A", again: true }
    Peers.put_patron(FakePatron { ..ada_wishing([], megabytes: 200), wishes: [wish] })
    for command in ["run", "mail"] { _ = dispatch(command) }
    expect dispatch("lost ada-2") == [to_be_replaced, "  A Title of A"]
  })
}

type Fate = lost | written_off | returned | returned_late | lost_after_reading

test "lost promises just the books that the next run replaces, whatever came before" {
  set_time_limit(120s)
  fate = each(Fate.all)
  (is_retold, has_b) = (each(false, true), each(false, true))
  first = FakeWish { id: "w1", book: "S1a", again: each(false, true) }
  put_volumes("Barset", [("S1a", 1), ("S1b", 1)])
  with_loans(FakePatron { ..ada_wishing([]), wishes: [first] }, () => {
    var patron = ada_wishing(if has_b { ["B"] } else { [] })
    if is_retold { Peers.remove_book("S1a") }
    match fate {
      :lost | :lost_after_reading => _ = dispatch("lost ada-1")
      :written_off | :returned_late => let_reminder_lapse()
      :returned => {
        Peers.take_back("ada-1")
        patron.wishes.push(FakeWish {
          id: "w2",
          book: if is_retold { "S1b" } else { "S1a" },
          again: true,
        })
      }
    }

    Peers.put_patron(patron)
    for command in ["run", "mail"] { _ = dispatch(command) }
    if fate is :returned_late { Peers.take_back("ada-1") }
    if fate is :lost_after_reading { _ = dispatch("lost ada-1 --read") }

    lines = dispatch("lost ada-2")
    Peers.put_patron(ada_wishing([]))
    replaced = books_listed(round())
    expect books_listed(lines) == replaced and lines.has(to_be_replaced) != replaced.is_empty()
  })
}
