// Cartridges that are scanned at the returns desk. Late returns are in read_after_all.tests.
import server/scenarios { Behavior, CommandResult, Peers, run_command, set_peer_behavior, wait }
import ../fakes { FakePatron, FakeWish, Servers, ada }
import ./helpers { dispatch, with_library }

with scenarios

with Peers = Servers()

test "a return frees a place, and lets a series go on" {
  with_library([ada(["saga"])], () => {
    _ = dispatch("run")
    _ = dispatch("mail")
    _ = dispatch("run")
    expect Peers.orders.size == 1

    Peers.take_back("ada-1")
    _ = dispatch("run")
    expect Peers.books_of("ada-2") == ["saga3", "saga4"]
  })
}

test "a wish to hear a book again is met once, though it stays on the list" {
  with_library([ada(["sea"])], () => {
    for name in ["ada-1", "ada-2"] {
      _ = dispatch("run")
      _ = dispatch("mail")
      Peers.take_back(name)
      wish = FakeWish { id: "w1", book: "sea2", again: true }
      Peers.put_patron(FakePatron { ..ada(["sea"]), wishes: [wish] })
    }

    _ = dispatch("run")
    expect Peers.orders.size == 2 and Peers.books_of("ada-2") == ["sea2"]
  })
}

test "a return that's scanned twice frees one place, and an unknown one is reported once" {
  with_library([FakePatron { ..ada(["sea", "crime"]), limit: 1 }], () => {
    _ = dispatch("run")
    _ = dispatch("mail")
    for name in ["ada-1", "ada-9", "ada-1"] { Peers.take_back(name) }
    expect dispatch("run")[0] == "A return names ada-9, which isn't an order."
    expect dispatch("run").size == 1 and Peers.orders.size == 2
  })
}

test "a return is handled once, though the ids skip" {
  with_library([ada(["sea"])], () => {
    Peers.skip_return_ids(4)
    Peers.take_back("nobody-1")
    notice = "A return names nobody-1, which isn't an order."
    expect List.filled_by(3, _ => dispatch("run").has(notice)) == [true, false, false]
  })
}

test "a cartridge that's scanned as a return before it's mailed is made again" {
  with_library([ada(["sea"])], () => {
    _ = dispatch("run")
    Peers.take_back("ada-1")
    expect run_command("mail") == CommandResult {
      stdout: "There's nothing to mail.\n",
      stderr: "dispatch: Order ada-1 is scrapped, as it came back without being mailed.\n",
    }

    _ = dispatch("run")
    expect Peers.books_of("ada-2") == ["sea1", "sea2"]
  })
}

test "a cartridge that's scanned before a run has heard that it's loaded is made again" {
  with_library([FakePatron { ..ada(["sea"]), limit: 1 }], () => {
    _ = dispatch("run --wait 0s")
    wait(1m)
    Peers.take_back("ada-1")
    expect dispatch("run")[..3] == [
      "Order ada-1 came back without being mailed, so it will be scrapped.",
      "Order ada-1 is scrapped, as it came back without being mailed.",
      "Order ada-2 is for Ada, with 2 books.",
    ]
    expect dispatch("mail")[..3] == ["Mailing list 1: 1 cartridge", "", "Cartridge C2, order ada-2"]
  })
}

test "a cartridge that's scanned while mail is reading the catalog is made again" {
  with_library([ada(["saga"])], () => {
    _ = dispatch("run")
    Peers.take_back_after(1, "ada-1")
    mailed = run_command("mail").stdout
    _ = dispatch("run")
    expect Peers.books_of("ada-2") == ["saga1", "saga2"] and mailed == "There's nothing to mail.\n"
  })
}

test "returns that never move on are refused" {
  with_library([ada(["sea"])], () => {
    same_page = `{"items": [{"id": 1, "order": "ada-1"}]}`
    set_peer_behavior("circulation", Behavior { path: "/returns", body: same_page })
    result = run_command("run")
    expect result.exit_code == 3 and result.stderr.contains("rising order")
  })
}
