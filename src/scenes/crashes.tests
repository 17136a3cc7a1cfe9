// Crashes, lost replies and commands that run at once.
import tasks
import server/scenarios { HostProcess, Peers, run_command, set_peer, start_command, wait }
import ../fakes { FakePatron, Servers, ada }
import ./helpers {
  ada_wishing, ada_with_places, books_listed, dispatch, go_to, let_reminder_lapse,
  lost_after_reading, make_two_unprinted_lists, orders_chased, round, standing, with_library,
  with_loans,
}
import ./old_ledgers { ledger_without_loans, restore_ledger }

with scenarios

with Peers = Servers()

// Runs until the orders are done, and expects the duplicator and the ledger to have just these.
fn expect_orders(expected: [(Str, List<Text>)]) {
  wait(1m)  // Any late call has arrived by now.
  _ = dispatch("run")
  history = dispatch("show ada")
  expect Peers.orders.size == expected.size
  expect history.count(line => line.starts_with("Order")) == expected.size
  expect not history.any(line => line.contains("on order"))
  for (name, books) in expected { expect Peers.books_of(name) == books }
}

// ## Runs and lists

test "whatever fails in a run, each order is made once" {
  with_library([ada(["crime", "sea"])], () => {
    _ = simulate(() => run_command("run"))
    expect_orders([("ada-1", ["crime1", "sea1"]), ("ada-2", ["sea2", "crime2"])])
  })
}

test "an order is remembered through a crash, even if tastes change before the next run" {
  with_library([FakePatron { ..ada(["sea"]), limit: 1 }], () => {
    _ = simulate(() => run_command("run --wait 0s"))
    Peers.put_patron(FakePatron { ..ada(["crime"]), limit: 1 })
    _ = dispatch("run")
    expect Peers.orders.size == 1
    expect dispatch("mail")
      .has("  {Peers.books_of("ada-1")[0]} Title of {Peers.books_of("ada-1")[0]}")
  })
}

test "whatever fails, a failed order is repaired once" {
  with_library([ada(["sea"])], () => {
    Peers.set_jams(1)
    _ = simulate(() => run_command("run"))
    expect_orders([("ada-1", ["sea1", "sea2"]), ("ada-2", ["sea1", "sea2"])])
  })
}

test "whatever fails, a lost cartridge is replaced once" {
  with_library([ada(["sea"])], () => {
    _ = dispatch("run")
    _ = dispatch("mail")
    simulate(() => {
      _ = run_command("lost ada-1")
      _ = run_command("run")
    })

    _ = dispatch("lost ada-1")
    expect_orders([("ada-1", ["sea1", "sea2"]), ("ada-2", ["sea1", "sea2"])])
  })
}

test "whatever fails, a cartridge is on one list, and a second printing says so" {
  with_library([ada(["sea"])], () => {
    _ = dispatch("run")
    first = simulate(() => run_command("mail")).stdout
    second = run_command("mail").stdout

    expect first.contains("End of mailing list 1") or second.contains("Cartridge C1")
    if first.contains("Cartridge C1") and second.contains("Cartridge C1") {
      expect second.starts_with("Mailing list 1") and second.contains("printed before")
    }

    expect dispatch("mail") == ["There's nothing to mail."]
    expect dispatch("show ada")[0].ends_with("out, cartridge C1, mailing list 1, due 2027-04-12")
  })
}

test "whatever fails, no list goes unprinted" {
  with_library([], () => {
    make_two_unprinted_lists()
    printed = simulate(() => run_command("mail")).stdout + run_command("mail").stdout
    for list in 1..=2 { expect printed.contains("End of mailing list {list}.") }
  })
}

test "two runs at once, with a flaky duplicator, make each order once" {
  with_library([ada(["crime", "sea"])], () => {
    set_peer("duplication", :flaky(30))
    _ = simulate(only: [], () => tasks.map_index(2, _ => run_command("run")))

    set_peer("duplication", :ok)
    expect_orders([("ada-1", ["crime1", "sea1"]), ("ada-2", ["sea2", "crime2"])])
  })
}

test "every command at once loses no change, and lists a cartridge once" {
  with_library([ada(["crime", "sea"])], () => {
    Peers.put_patron(FakePatron { ..ada(["sea"]), limit: 1 })
    _ = dispatch("run")
    _ = dispatch("mail")
    Peers.put_patron(ada(["saga"]))
    _ = dispatch("run")

    commands: [Str] = ["mail", "run", "lost ada-1", "mail"]
    results = simulate(only: [], () => tasks.map(commands, command => run_command(command)))
    expect results.all(result => result.exit_code == 0)
    expect results.count(result => result.stdout.contains("Cartridge C2")) == 1
    expect_orders([
      ("ada-1", ["sea1", "sea2"]),
      ("ada-2", ["saga1", "saga2"]),
      ("ada-3", ["sea1", "sea2"]),
    ])
  })
}

// ## Reminders

// Each of these patrons has one overdue cartridge. Their letters come in the order of the numbers.
fn with_overdue_patrons(count: Int, scene: fn()) {
  patrons = List.filled_by(count, n => FakePatron { ..ada(["sea"]), id: "p{n.zero_pad(2)}" })
  with_library(patrons, () => {
    _ = dispatch("run")
    _ = dispatch("mail")
    wait(24h * 43)
    scene()
  })
}

fn remind_until_printed(count: Int) -> HostProcess {
  process = start_command("remind")
  while process.stdout().count("End of reminder.") < count and process.exit_code() is none {
    wait(1ms)
  }

  process
}

test "whatever fails, no letter is skipped, and none counts unless it was printed whole" {
  with_overdue_patrons(2, () => {
    first = simulate(() => run_command("remind")).stdout
    counted = ["p00", "p01"].filter(id => dispatch("show {id}")[0].contains("reminded"))
    repeated = orders_chased(dispatch("remind"))
    whole = first.split_text("Reminder\n").filter(letter => letter.contains("End of reminder.\n"))
    for id in ["p00", "p01"] {
      if counted.has(id) or not repeated.has("{id}-1") {
        expect whole.any(letter => letter.contains("order {id}-1"))
      }

      expect counted.has(id) or repeated.has("{id}-1")
    }
  })
}

test "a failed printer repeats no letter that was whole, and a kill at most a tenth of them" {
  with_overdue_patrons(25, () => {
    process = remind_until_printed(each(1, 5))
    is_killed = each(false, true)
    if is_killed { process.signal(:kill) } else { process.close_output() }
    exit_code = process.wait_for_exit(1m)
    expect is_killed or exit_code == 3

    chased = orders_chased(process.stdout().lines().map(line => "{line}") + dispatch("remind"))
    expect Set.of(chased).size == 25 and chased.size <= if is_killed { 28 } else { 25 }
  })
}

test "a letter that's held up dates from when it's printed" {
  with_overdue_patrons(2, () => {
    process = remind_until_printed(1)
    scenarios.move_clock(48h)
    expect process.wait_for_exit(1m) == 0
    expect dispatch("show p01")[0].ends_with("reminded 2027-04-15")
  })
}

test "a letter that's written before a renewal doesn't count, though it's printed whole later" {
  Peers.put_patron(FakePatron { ..ada_wishing(["B"]), id: "abe" })  // His letter comes before hers.
  with_loans(ada_wishing(["A"]), () => {
    go_to("02-19")
    process = remind_until_printed(1)
    process.signal(:stop)
    expect dispatch("renew ada-1 --days 1") == ["Order ada-1 is due 2027-02-20."]
    expect not process.stdout().contains("ada-1")

    go_to("02-21")
    process.signal(:cont)
    expect process.wait_for_exit(1m) == 0
    expect process.stdout().ends_with("ada-1, due 2027-02-18\n  A Title of A\nEnd of reminder.\n")
    expect standing("ada-1") == "out, cartridge C-ada-1, mailing list 1, due 2027-02-20"
    expect dispatch("remind").has("Cartridge C-ada-1, order ada-1, due 2027-02-20")
  })
}

test "a ledger that's replaced while letters are printed stops them" {
  with_overdue_patrons(3, () => {
    process = remind_until_printed(1)
    wait(1ms)
    restore_ledger(ledger_without_loans)
    expect process.wait_for_exit(1m) == 1 and process.stderr().contains("was replaced")
  })
}

test "two reminds and a renewal at once print one letter, which doesn't count if it's renewed" {
  with_loans(ada_with_places(2), () => {
    go_to("02-19")
    commands: [Str] = ["remind", "renew ada-1 --days 1", "remind"]
    results = simulate(only: [], () => tasks.map(commands, command => run_command(command)))
    expect results.all(result => result.exit_code == 0)
    expect results.count(result => result.stdout.contains("order ada-2")) == 1

    go_to("03-19")
    expect dispatch("run").filter(line => line.contains("written off"))
      == ["Order ada-2 is written off, as it's overdue."]
  })
}

// ## Write-offs and losses

test "a renewal and two runs at once either renew a cartridge or write it off, once" {
  with_loans(ada_wishing(["A"]), () => {
    let_reminder_lapse()
    commands: [Str] = ["renew ada-1", "run", "run"]
    results = simulate(only: [], () => tasks.map(commands, command => run_command(command)))
    write_offs = results.count(result => result.stdout.contains("is written off"))
    expect write_offs == results[0].exit_code and Peers.orders.size == 1 + write_offs
  })
}

test "whatever fails, a write-off is counted and replaced once" {
  with_loans(ada_with_places(2), () => {
    let_reminder_lapse()
    _ = simulate(() => run_command("run"))
    expect_orders([("ada-1", ["A"]), ("ada-2", ["B"]), ("ada-3", ["A"]), ("ada-4", ["B"])])
  })
}

test "whatever fails, the books of a late return aren't listed again" {
  with_loans(ada_wishing(["A"]), () => {
    let_reminder_lapse()
    _ = dispatch("run")
    Peers.take_back("ada-1")
    printed = simulate(() => run_command("mail")).stdout + run_command("mail").stdout
    expect not printed.contains("ada-2") and standing("ada-2").starts_with("scrapped,")
  })
}

test "whatever fails, the books of a cartridge that's lost after reading aren't listed again" {
  with_loans(ada_wishing(["A"]), () => {
    _ = dispatch("lost ada-1")
    _ = dispatch("run")
    first = simulate(() => run_command("lost ada-1 --read"))
    if first.stdout.contains("count as read") { expect standing("ada-1") == lost_after_reading }

    expect dispatch("lost ada-1 --read")[0] == "Order ada-1 is lost, and its books count as read:"
    expect run_command("mail").stdout == "There's nothing to mail.\n"
  })
}

test "both kinds of loss at once with a run and mail leave a cartridge read, and no copy waiting" {
  with_loans(ada_wishing(["A"]), () => {
    if each(false, true) {
      _ = dispatch("lost ada-1")
      _ = dispatch("run")
    }

    commands: [Str] = ["lost ada-1 --read", "run", "mail", "lost ada-1"]
    results = simulate(only: [], () => tasks.map(commands, command => run_command(command)))
    expect results[..3].all(result => result.exit_code == 0)
    expect standing("ada-1") == lost_after_reading
    expect books_listed(round()).is_empty() and Peers.orders.size <= 2
  })
}
