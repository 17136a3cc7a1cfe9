// The circulation server's records, which may be oddly spelled, unreadable or changed.
import tasks
import server/scenarios { CommandResult, Peers, read_file_bytes, run_command }
import ../fakes { FakeBook, FakePatron, Servers, ada, book_ids, fake_book, retold }
import ./helpers {
  ada_wishing, bo_wishing, books_listed, check_s1a, checks_in, dispatch, empty_the_catalog,
  mail_with_no_printer, put_volumes, round, run_during, with_library,
}

with scenarios

with Peers = Servers()

// ## Names

test "an author is the same with either apostrophe, odd spaces or a direction mark" {
  plain = "Patrick O'Brian"
  odd = each(
    "Patrick O’Brian",
    "Patrick  O'Brian",
    "Patrick\u{a0}O'Brian",
    "Patrick O'Brian\u{200e}",
  )
  (hers, its) = each((plain, odd), (odd, plain))
  Peers.put_book(FakeBook { id: "A", subject: "A", author: its })
  wary = FakePatron { ..ada_wishing(["A", "B"], megabytes: 100), exclusions: [:author(hers)] }
  keen = FakePatron { ..bo_wishing([]), tastes: [:author(hers)] }
  vague = FakePatron { ..wary, id: "cy", exclusions: [:author("Patrick OBrian")] }
  with_library([wary, keen, vague], () => {
    lines = dispatch("run")
    expect Peers.books_of("ada-1") == ["B"] and lines.has("Ada (ada) can't have A: it's excluded.")
    expect Peers.books_of("bo-1") == ["A"] and Peers.books_of("cy-1") == ["A"]
  })
}

// ## Records that can't be read

test "one bad record doesn't stop the other patrons' books" {
  with_library([FakePatron { ..ada(["sea"]), id: "bo", limit: -1 }, ada(["sea"])], () => {
    result = run_command("run")
    expect result.exit_code == 3 and result.stderr.contains("left bo out of the patrons")
    expect Peers.orders.keys() == ["ada-1"]
  })
}

test "every command that reads the records does its work, and reports the ones that are bad" {
  with_library([ada(["sea"])], () => {
    _ = dispatch("run")
    _ = dispatch("mail")
    id = each("bo", "crime1")
    if id == "bo" {
      Peers.put_patron(FakePatron { ..ada([]), id, limit: -1 })
    } else {
      Peers.put_book(FakeBook { ..fake_book(id), is_garbled: true })
    }

    result = run_command(each("run", "mail", "reprint 1"))
    expect result.exit_code == 3 and result.stderr.contains("left {id} out")
    expect not result.stdout.is_empty()
  })
}

test "a cartridge with a book whose record can't be read is held, and the others are mailed" {
  with_library([ada(["saga", "sea"])], () => {
    _ = dispatch("run")
    Peers.put_book(FakeBook { ..fake_book("sea1"), is_garbled: true })
    result = run_command("mail")
    expect result.exit_code == 3 and result.stderr.contains("left sea1 out of the books")
    expect result.stderr.contains("Order ada-2 is held, as there's no readable record of sea1.")
    expect result.stdout.starts_with("Mailing list 1: 1 cartridge\n\nCartridge C1, order ada-1")

    Peers.put_book(fake_book("sea1"))
    expect dispatch("mail").has("Cartridge C2, order ada-2")
  })
}

test "whichever record can't be read for a while, and however badly, no cartridge is wasted" {
  with_library([ada(["saga", "sea"])], () => {
    _ = dispatch("run")
    book = fake_book(each("saga1", "saga2", "sea1", "crime1"))
    garbled = each(FakeBook { ..book, is_garbled: true }, FakeBook { ..book, id: " " })
    Peers.remove_book(book.id)
    Peers.put_book(garbled)
    first = run_command(each("run", "mail"))

    Peers.remove_book(garbled.id)
    Peers.put_book(book)
    printed = first.stdout + run_command("mail").stdout
    expect printed.contains("Cartridge C1,") and printed.contains("Cartridge C2,")
    expect first.exit_code == 3 and Peers.orders.size == 2
  })
}

test "a deleted book still scraps its cartridge while another's record can't be read" {
  with_library([ada(["sea"])], () => {
    _ = dispatch("run")
    Peers.remove_book("sea1")
    Peers.put_book(FakeBook { ..fake_book("crime1"), is_garbled: true })
    result = run_command(each("run", "mail"))
    expect (result.stdout + result.stderr).contains(
      "Order ada-1 is scrapped, as sea1 isn't in the catalog."
    )
  })
}

test "an empty catalog isn't believed, and the shelf outlasts it" {
  with_library([ada(["sea"])], () => {
    _ = dispatch("run")
    empty_the_catalog()
    for command in ["run", "mail"] { expect run_command(command).exit_code == 3 }

    for id in book_ids { Peers.put_book(fake_book(id)) }
    expect dispatch("mail").has("Cartridge C1, order ada-1")
  })
}

test "every command takes an empty catalog as it does one that can't be read" {
  with_library([FakePatron { ..ada(["sea", "crime"]), limit: 1 }], () => {
    _ = dispatch("run")
    expect mail_with_no_printer() == 3
    Peers.put_patron(ada(["sea", "crime"]))
    _ = dispatch("run")

    before = read_file_bytes("data/ledger")
    empty_the_catalog()
    expect run_command(each("run", "mail", "reprint 1")) == CommandResult {
      exit_code: 3,
      stderr: "dispatch: can't read the books: the catalog is empty\n",
    }

    expect read_file_bytes("data/ledger") == before
  })
}

// ## Records that change between commands

test "a cartridge is stopped when has_read gains another recording of one of its books" {
  Peers.put_book(retold(1))
  with_library([ada(["saga"])], () => {
    _ = dispatch("run")
    Peers.put_patron(FakePatron { ..ada(["saga"]), has_read: ["retold1"] })
    expect run_command("mail") == CommandResult {
      stdout: "There's nothing to mail.\n",
      stderr: "dispatch: Order ada-1 is scrapped, as saga1 has been read. Erase cartridge C1.\n",
    }

    _ = dispatch("run")
    expect Peers.books_of("ada-2") == ["saga2", "saga3"]
  })
}

test "when two loaded cartridges turn out to have the same book, only the first is mailed" {
  with_library([ada(["saga", "sea"])], () => {
    _ = dispatch("run")
    expect Peers.books_of("ada-1") == ["saga1", "saga2"] and Peers.books_of("ada-2")[0] == "sea1"

    Peers.put_book(FakeBook { ..fake_book("sea1"), volume: 1 })
    result = run_command("mail")
    expect result.stdout.starts_with("Mailing list 1: 1 cartridge\n\nCartridge C1, order ada-1")
    expect result.stderr
      == "dispatch: Order ada-2 is scrapped, as sea1 would be a second copy. Erase cartridge C2.\n"
  })
}

test "a volume stays read when its recording is replaced in the catalog, or can't be read there" {
  with_library([FakePatron { ..ada(["saga"]), has_read: ["saga1"] }], () => {
    _ = dispatch("run")
    _ = dispatch("mail")
    Peers.take_back("ada-1")
    expect Peers.books_of("ada-1") == ["saga2", "saga3"]

    number = each(1, 2)
    Peers.put_book(retold(number))
    if each(false, true) {
      Peers.put_book(FakeBook { ..fake_book("saga{number}"), is_garbled: true })
    } else {
      Peers.remove_book("saga{number}")
    }

    _ = run_command("run")
    expect Peers.orders.size == 2 and Peers.books_of("ada-2") == ["saga4"]
    expect run_command("mail").stdout.contains("order ada-2")
  })
}

// ## Series that are renamed or renumbered

// Runs a command that has to succeed, and returns what it asks the staff to check.
fn checks_from(arguments: Str) -> List<Text> {
  result = run_command(arguments)
  expect result.exit_code == 0
  checks_in(result)
}

// Ada has read S1a, which has since left the catalog, and then S2. S3 is next.
fn with_barset(has_s1b: Bool, scene: fn()) {
  put_volumes("Barset", [("S1a", 1), ("S2", 2), ("S3", 3)])
  with_library([ada_wishing(["S1a"], megabytes: 100)], () => {
    expect books_listed(round()) == ["S1a"]
    Peers.remove_book("S1a")
    if has_s1b { put_volumes("Barset", [("S1b", 1)]) }
    expect books_listed(round()) == ["S2"]
    scene()
  })
}

fn rename_series(from: Str, to: Str) {
  for book in Peers.books.values() {
    if book.series == from { Peers.put_book(FakeBook { ..book, series: to }) }
  }
}

test "a recording that has left the catalog follows its renamed series, and that's said once" {
  with_barset(each(true, false), () => {
    rename_series("Barset", "Barsetshire")
    commands = each(["run", "mail", "run"], ["mail", "run", "mail"])
    checks = commands.map(command => checks_from(command))
    expect Peers.orders.get("ada-3")?.books == ["S3"]
    expect checks == [[check_s1a], [], []]
  })
}

test "a recording that has left the catalog stays as noted if only a part of its series is renamed" {
  with_barset(true, () => {
    put_volumes("Barsetshire", [("S3", 3)])
    expect checks_from("run") == [check_s1a] and Peers.orders.size == 2
  })
}

test "a recording that has left the catalog follows a renumbering, so a prequel isn't skipped" {
  put_volumes("Barset", [("S1a", 1), ("S2", 2)])
  with_library([ada_wishing(["S1a"], megabytes: 100)], () => {
    _ = round()
    Peers.remove_book("S1a")
    put_volumes("Barset", [("P", 1), ("S1b", 2), ("S2", 3)])
    lines = round()
    expect books_listed(lines) == ["P"] and lines.has(check_s1a)
    expect books_listed(round()) == ["S2"]
  })
}

test "listing a recording again as withdrawn puts its volume right" {
  with_barset(true, () => {
    put_volumes("Barsetshire", [("S1b", 1), ("S2", 2), ("N", 3), ("S3", 4)])
    expect checks_from("mail") == [check_s1a]
    Peers.put_book(FakeBook { ..Peers.books["S1b"], id: "S1a", is_withdrawn: true })
    expect books_listed(round()) == ["N"]
  })
}

test "a repair notes that a series has been renamed" {
  with_barset(true, () => {
    Peers.set_jams(1)
    result = run_during(() => rename_series("Barset", "Barsetshire"))
    expect Peers.books_of("ada-4") == ["S3"]
    expect checks_in(result) == [check_s1a] and checks_from("mail").is_empty()
  })
}

test "of several commands at once, just one tells of a renaming" {
  with_barset(true, () => {
    rename_series("Barset", "Barsetshire")
    commands: [Str] = ["run", "mail", "run"]
    checks = simulate(only: [], () => tasks.map(commands, command => checks_from(command)))
    expect Peers.orders.size == 3 and Peers.books_of("ada-3") == ["S3"]
    expect checks.join([]) == [check_s1a]
  })
}
