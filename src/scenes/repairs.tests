// Orders that a run makes again, as the first copy failed or can't be mailed.
import server/scenarios { Peers, checkpoint, run_command, set_peer }
import ../fakes { FakeBook, FakePatron, FakeWish, Servers, ada, fake_book, retold }
import ./helpers {
  Entry, books_listed, change_catalog, dispatch, empty_the_catalog, round, run_during, with_library,
}

with scenarios

with Peers = Servers()

test "a failed order is made again in the same run" {
  with_library([ada(["sea"])], () => {
    Peers.set_jams(1)
    expect dispatch("run")[1..4] == [
      "Order ada-1 failed.",
      "Order ada-2 is for Ada, with 2 books.",
      "Order ada-2 is on cartridge C2.",
    ]
    expect Peers.books_of("ada-2") == ["sea1", "sea2"]
  })
}

test "a repair has the same books, though another taste would lead a new order" {
  with_library([FakePatron { ..ada(["crime", "sea", "saga"]), limit: 1 }], () => {
    Peers.set_jams(1)
    _ = dispatch("run")
    expect Peers.books_of("ada-2") == Peers.books_of("ada-1")
  })
}

test "a machine that always fails gets three tries in a run" {
  with_library([ada(["sea"])], () => {
    Peers.set_jams(100)
    Peers.set_copy_time(each(0s, 15s))
    _ = dispatch("run")

    // The third try is halved, and takes both of her places.
    expect Peers.orders.values().map(order => order.books)
      == [["sea1", "sea2"], ["sea1", "sea2"], ["sea1"], ["sea2"]]
  })
}

test "a cartridge that dropped an earlier volume is scrapped and made again" {
  with_library([ada(["saga"])], () => {
    Peers.set_broken(["saga1"])
    _ = dispatch("run --wait 0s")
    Peers.set_broken([])
    expect dispatch("run").has(
      "Order ada-1 is scrapped, as saga2 would be ahead of an earlier volume. Erase cartridge C1."
    )
    expect Peers.orders.size == 2 and Peers.books_of("ada-2") == ["saga1", "saga2"]
  })
}

test "a cartridge that comes out empty is scrapped and made again" {
  with_library([ada(["sea"])], () => {
    Peers.set_broken(["sea1", "sea2"])
    _ = dispatch("run --wait 0s")
    Peers.set_broken([])
    expect dispatch("run")
      .has("Order ada-1 is scrapped, as it wasn't copied as asked. Erase cartridge C1.")
    expect Peers.books_of("ada-2") == ["sea1", "sea2"]
  })
}

test "an order that fails while its patron is gone is made again once they're back" {
  with_library([ada(["sea"])], () => {
    Peers.set_jams(1)
    _ = dispatch("run --wait 0s")
    Peers.remove_patron("ada")
    expect dispatch("run") == ["Order ada-1 failed.", "0 orders are still being copied."]

    Peers.put_patron(ada(["sea"]))
    _ = dispatch("run")
    expect Peers.books_of("ada-2") == ["sea1", "sea2"]
  })
}

// ## Records that change during a run

test "a repair keeps to a limit that was lowered during the run" {
  with_library([ada(["sea"])], () => {
    Peers.set_jams(1)
    result = run_during(() => Peers.put_patron(FakePatron { ..ada(["sea"]), limit: 0 }))
    expect result.exit_code == 0 and result.stdout.contains("Order ada-1 failed.")
    expect Peers.orders.size == 1
  })
}

test "a run doesn't scrap a later run's cartridge for a book that's new to the catalog" {
  with_library([ada(["sea"])], () => {
    result = run_during(() => {
      Peers.put_book(fake_book("sea3"))
      _ = dispatch("run --wait 0s")
    })

    expect result.exit_code == 0 and Peers.books_of("ada-2") == ["sea3"]
    expect dispatch("mail").has("Cartridge C2, order ada-2")
  })
}

test "whatever changes during a run, a repair has the books that a new patron's order would" {
  was = FakePatron { ..ada(["saga"]), limit: 1 }
  now = each(
    was,
    FakePatron { ..was, limit: 0 },
    FakePatron { ..was, limit: -1 },
    FakePatron { ..was, cartridge_megabytes: 100 },
    FakePatron { ..was, tastes: [:subject("sea")] },
    FakePatron { ..was, exclusions: [:series("saga")] },
    FakePatron { ..was, wishes: [FakeWish { id: "w1", book: "sea2" }] },
    FakePatron { ..was, has_read: ["saga1"] },
  )
  entry = each(Entry.as_usual, Entry.withdrawn, Entry.deleted, Entry.as_volume(4))
  with_library([was], () => {
    Peers.set_jams(1)
    _ = run_during(() => {
      Peers.put_patron(now)
      change_catalog(fake_book("saga2"), entry)
    })

    repair = Peers.orders.get("ada-2").map(order => order.books)
    Peers.put_patron(FakePatron { ..now, id: "twin" })
    _ = run_command("run")
    expect repair == Peers.orders.get("twin-1").map(order => order.books)
  })
}

test "a repair knows the volumes that have left the catalog" {
  patron = FakePatron { ..ada([]), tastes: [:series("saga")], limit: 1, cartridge_megabytes: 100 }
  with_library([patron], () => {
    expect books_listed(round()) == ["saga1"]
    Peers.remove_book("saga1")
    Peers.put_book(retold(1))
    Peers.set_jams(1)
    _ = dispatch("run")
    expect Peers.books_of("ada-2") == ["saga2"] and Peers.books_of("ada-3") == ["saga2"]
  })
}

test "copies are still followed when the records can't be read again, and the repair waits" {
  with_library([ada(["sea", "crime"])], () => {
    Peers.set_jams(1)
    result = run_during(() => set_peer("circulation", :status(503)))
    expect result.exit_code == 3 and result.stderr.contains("repairs must wait")
    expect result.stdout.contains("Order ada-2 is on cartridge C2.") and Peers.orders.size == 2

    set_peer("circulation", :ok)
    expect dispatch("run").has("Order ada-3 is on cartridge C3.")
  })
}

test "a run reads the records again only for a repair, and tells of a bad one once" {
  Peers.put_book(FakeBook { ..fake_book("crime1"), is_garbled: true })
  with_library([ada(["sea"])], () => {
    jams = each(0, 1)
    Peers.set_jams(jams)
    since = checkpoint()
    expect run_command("run").stderr.count("left crime1 out") == 1
    expect since.outgoing_calls("GET /patrons").size == 1 + jams
  })
}

test "a repair takes an empty catalog as it does one that can't be read" {
  with_library([ada(["sea", "crime"])], () => {
    Peers.set_jams(1)
    result = run_during(empty_the_catalog)
    expect result.exit_code == 3 and result.stderr.contains("repairs must wait")
    expect not result.stdout.contains("scrapped") and Peers.orders.size == 2
  })
}
