// A missing cartridge that turns out to have been read, since it comes back late or the staff use
// `lost --read`.
import server/scenarios { CommandResult, Peers, run_command }
import ../fakes { FakePatron, FakeWish, Servers, ada, retold }
import ./helpers {
  ada_wishing, books_listed, dispatch, expect_refusal, let_reminder_lapse, quiet_run, round, rounds,
  standing, with_loans,
}

with scenarios

with Peers = Servers()

table Way            | words: Str {
  returned_late      | "returned late"
  lost_after_reading | "lost after reading"
}

// The next run replaces ada-1.
fn go_missing(way: Way) {
  if way is :returned_late { let_reminder_lapse() } else { _ = dispatch("lost ada-1") }
}

// Returns what the next command has to say of that.
fn turn_out_read(way: Way) -> List<Text> {
  if way is :returned_late {
    Peers.take_back("ada-1")
    return ["Order ada-1 came back late."]
  }

  _ = dispatch("lost ada-1 --read")
  []
}

// Ada gets saga1 first, for her taste or for a wish.
fn ada_reading_saga() -> FakePatron {
  each(FakePatron { ..ada([]), tastes: [:series("saga")], limit: 1 }, ada_wishing(["saga1"]))
}

test "once a missing cartridge is read after all, its loaded replacement is scrapped" {
  way = each(Way.all)
  with_loans(ada_reading_saga(), () => {
    go_missing(way)
    _ = dispatch("run")
    expect Peers.books_of("ada-2") == ["saga1"]

    news = turn_out_read(way)
      + ["Order ada-2 is scrapped, as saga1 would be a second copy. Erase cartridge C-ada-2."]
    expect run_command("mail") == CommandResult {
      stdout: "There's nothing to mail.\n",
      stderr: news.map(line => "dispatch: {line}\n").join(""),
    }

    // The series goes on, even if she no longer has a taste for it.
    if each(false, true) { Peers.put_patron(ada_wishing([], megabytes: 100)) }
    _ = dispatch("run")
    expect Peers.books_of("ada-3") == ["saga2"]
    expect standing("ada-1") == "{way.words}, cartridge C-ada-1, mailing list 1"
  })
}

test "a needless replacement that's listed stays out, and isn't replaced in its turn" {
  way = each(Way.all)
  with_loans(ada_reading_saga(), () => {
    go_missing(way)
    _ = dispatch("run")
    _ = dispatch("mail")
    news = turn_out_read(way)
    expect dispatch("run") == news + quiet_run
    expect standing("ada-2").starts_with("out,")

    _ = dispatch("lost ada-2")
    _ = dispatch("run")
    expect Peers.books_of("ada-3") == ["saga2"]
  })
}

test "a needless replacement that's being copied is scrapped and repaired by the run that loads it" {
  way = each(Way.all)
  with_loans(ada_wishing(["saga1"]), () => {
    go_missing(way)
    Peers.put_patron(ada_wishing(["B"], megabytes: 200))
    is_retold = each(false, true)
    if is_retold {
      Peers.remove_book("saga1")
      Peers.put_book(retold(1))
    }

    Peers.set_copy_time(1m)
    _ = dispatch("run --wait 0s")
    expect Peers.books_of("ada-2") == [if is_retold { "retold1" } else { "saga1" }, "B"]

    _ = turn_out_read(way)
    _ = dispatch("run")
    expect standing("ada-2").starts_with("scrapped,")
    expect books_listed(dispatch("mail")) == ["B", "saga2"]
  })
}

test "a cartridge that's read after all meets a wish to hear its book again" {
  way = each(Way.all)
  (is_missing, is_replaced) = each((false, false), (true, false), (true, true))
  wish = FakeWish { id: "w1", book: "sea1", again: true }
  patron = FakePatron { ..ada([]), limit: 1, wishes: [wish], has_read: ["sea1"] }
  with_loans(patron, () => {
    if is_missing { go_missing(way) }
    if is_replaced {
      _ = dispatch("run")
      expect Peers.books_of("ada-2") == ["sea1"]
    }

    _ = turn_out_read(way)
    expect books_listed(round()).is_empty() and Peers.orders.size == if is_replaced { 2 } else { 1 }

    wishes: List<FakeWish> = [wish, FakeWish { ..wish, id: "w2" }]
    Peers.put_patron(FakePatron { ..each(patron, ada([])), wishes })
    expect books_listed(rounds(2)) == ["sea1"]
  })
}

test "a late return is reported once, whichever command finds it and however often it's scanned" {
  with_loans(ada_wishing(["A"]), () => {
    let_reminder_lapse()
    _ = dispatch("run")
    for _ in 0..2 { Peers.take_back("ada-1") }

    var printed = ""
    first = each("run", "mail", "remind", "reprint 1", "lost ada-1", "lost ada-2")
    for command in [first, "run", "mail"] {
      result = run_command(command)
      printed.add(result.stdout + result.stderr)
      Peers.take_back("ada-1")
    }

    expect printed.count("came back") == 1 and printed.contains("Order ada-1 came back late.\n")
    expect Peers.orders.size == 2 and not printed.contains("order ada-2")
    expect_refusal(each("lost ada-1", "renew ada-1"), 1, "ada-1 is on record as returned late")
  })
}

test "a scan of a cartridge that's lost after reading is reported once, by whichever command" {
  with_loans(ada_wishing(["A"]), () => {
    _ = dispatch("lost ada-1 --read")
    Peers.take_back("ada-1")

    var printed = ""
    first = each("run", "mail", "remind", "reprint 1", "lost ada-1", "lost ada-1 --read")
    for command in [first, "run"] {
      result = run_command(command)
      printed.add(result.stdout + result.stderr)
    }

    expect printed.count("ada-1 came back, but stays on record as lost after reading.\n") == 1
  })
}
