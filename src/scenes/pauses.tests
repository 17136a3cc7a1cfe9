// Patrons who are paused, as their cartridges aren't coming back.
import server/scenarios { CommandResult, Peers, checkpoint, run_command, wait }
import ../fakes { FakePatron, FakeWish, Servers }
import ./helpers {
  ada_wishing, ada_with_places, books_listed, dispatch, expect_refusal, go_to, let_reminder_lapse,
  lettered_books, orders_chased, quiet_run, round, standing, with_loans, without_servers,
}

with scenarios

with Peers = Servers()

const paused = "Ada (ada) is paused, as cartridges aren't coming back."

test "three write-offs pause a patron, until they're resumed or a cartridge comes back" {
  with_loans(ada_with_places(3), () => {
    go_to("02-19")
    letter = dispatch("remind")
    expect letter.count(line => line == "Reminder") == 1
    expect orders_chased(letter) == ["ada-1", "ada-2", "ada-3"]

    go_to("03-19")
    write_offs = List.filled_by(3, n => "Order ada-{n + 1} is written off, as it's overdue.")
    expect dispatch("run") == write_offs + [paused] + quiet_run

    // Nor is it said that she can't have this.
    Peers.put_patron(FakePatron { ..ada_with_places(3), wishes: [FakeWish { id: "w", book: "X" }] })
    expect dispatch("run") == [paused] + quiet_run

    if each(false, true) {
      since = checkpoint()
      expect dispatch("resume ada") == ["Service for ada is resumed."]
      expect since.outgoing_calls("GET").is_empty()
      expect books_listed(round()) == ["A", "B", "C"]
    } else {
      Peers.take_back("ada-2")
      expect books_listed(round()) == ["A", "C"]
    }

    expect_refusal("resume ada", 1, "ada isn't paused")
  })
}

test "resume needs a ledger and a paused patron, and no server" {
  without_servers(() => {
    expect_refusal("resume ada", 1, "ledger")
    _ = dispatch("init")
    expect_refusal("resume ada", 1, "ada")
  })
}

// Mails what's loaded, and lets it be written off. Returns what that run prints.
fn lose_touch() -> List<Text> {
  _ = dispatch("mail")
  wait(24h * 43)
  _ = dispatch("remind")
  wait(24h * 28)
  dispatch("run")
}

test "write-offs add up however far apart they are, and the count restarts with the service" {
  with_loans(ada_wishing(lettered_books(2)), () => {
    for _ in 0..2 { expect not lose_touch().has(paused) }
    expect_refusal("resume ada", 1, "ada isn't paused")
    match each("resume", "return", "late return") {
      "resume" => {
        expect lose_touch().has(paused)
        _ = dispatch("resume ada")
      }
      "return" => _ = round()
      else => Peers.take_back("ada-1")
    }

    _ = dispatch("run")
    expect List.filled_by(3, _ => lose_touch().has(paused)) == [false, false, true]
  })
}

test "a stray or repeated scan doesn't end a pause" {
  with_loans(ada_with_places(6), () => {
    _ = dispatch("lost ada-4")
    Peers.take_back("ada-5")
    _ = dispatch("renew ada-6 --days 365")
    let_reminder_lapse()
    expect dispatch("run").has(paused)
    Peers.take_back(each("ada-4", "ada-5", "ada-7", "bo-1"))
    expect dispatch("run").has(paused)

    Peers.take_back("ada-6")
    expect not dispatch("run").has(paused)
  })
}

// Ada is paused as ada-5, for E, is being copied. She still has ada-4, which is due on 03-20.
fn with_pause_during_copy(scene: fn()) {
  with_loans(ada_with_places(4), () => {
    _ = dispatch("renew ada-4 --days 72")
    Peers.put_patron(ada_with_places(5))
    Peers.set_copy_time(1m)
    _ = dispatch("run --wait 0s")
    let_reminder_lapse()
    scene()
  })
}

test "a paused patron's loaded cartridge is held, and reminders and write-offs go on" {
  with_pause_during_copy(() => {
    expect dispatch("run").has("Order ada-5 is on cartridge C-ada-5.")
    expect run_command("mail") == CommandResult {
      stdout: "There's nothing to mail.\n",
      stderr: "dispatch: Order ada-5 is held, as Ada is paused.\n",
    }

    go_to("03-21")
    expect orders_chased(dispatch("remind")) == ["ada-4"]
    go_to("04-18")
    expect dispatch("run") == ["Order ada-4 is written off, as it's overdue.", paused] + quiet_run

    _ = dispatch("resume ada")
    expect books_listed(dispatch("mail")) == ["E"]
    expect standing("ada-5").ends_with("due 2027-05-30")
  })
}

test "a stray scan scraps a paused patron's unmailed cartridge, and doesn't end the pause" {
  with_pause_during_copy(() => {
    if each(false, true) { _ = dispatch("run") }
    Peers.take_back("ada-5")
    expect dispatch("run").has(paused) and dispatch("run") == [paused] + quiet_run
    expect standing("ada-5").starts_with("scrapped,")
  })
}

test "a paused patron's order isn't repaired, and no book of theirs is said to be set aside" {
  with_loans(ada_with_places(3), () => {
    Peers.put_patron(ada_with_places(4))
    Peers.set_broken(["D"])
    Peers.set_copy_time(1m)
    _ = dispatch("run --wait 90s")
    let_reminder_lapse()
    lines = dispatch("run")
    expect lines.has("Order ada-5 couldn't load D.") and Peers.orders.size == 5
    expect lines.filter(line => line.starts_with("Ada")) == [paused]
  })
}

test "a pause goes on when a written-off cartridge is found to have been read, and turns up" {
  with_loans(ada_with_places(3), () => {
    let_reminder_lapse()
    _ = dispatch("run")
    _ = dispatch("lost ada-2 --read")
    expect dispatch("run") == [paused] + quiet_run
    Peers.take_back("ada-2")
    expect dispatch("run")[1..] == [paused] + quiet_run

    _ = dispatch("resume ada")
    expect books_listed(round()) == ["A", "C"]
  })
}

test "a loss after reading neither adds to the count of write-offs nor restarts it" {
  with_loans(ada_wishing(lettered_books(3)), () => {
    _ = lose_touch()
    _ = dispatch("mail")
    _ = dispatch("lost ada-2 --read")
    _ = dispatch("run")
    expect List.filled_by(2, _ => lose_touch().has(paused)) == [false, true]
  })
}
