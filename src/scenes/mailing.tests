// What `mail` and `reprint` print, and what they hold back.
import server/scenarios { CommandResult, Peers, run_command, start_command, wait }
import ../fakes { FakeBook, FakePatron, FakeTopic, Servers, ada }
import ./helpers {
  Standing, ada_wishing, dispatch, mail_with_no_printer, make_two_unprinted_lists, set_standing,
  with_library,
}

with scenarios

with Peers = Servers()

test "the mailing list has each loaded cartridge once, with the present address" {
  with_library([ada(["sea"])], () => {
    _ = dispatch("run --wait 0s")
    expect dispatch("mail") == ["There's nothing to mail."]

    _ = dispatch("run")
    Peers.put_patron(FakePatron { ..ada(["sea"]), address: ["9 New Road", "Leeds"] })
    expect dispatch("mail") == [
      "Mailing list 1: 1 cartridge",
      "",
      "Cartridge C1, order ada-1",
      "To:",
      "  Ada",
      "  9 New Road",
      "  Leeds",
      "Books:",
      "  sea1 Title of sea1",
      "  sea2 Title of sea2",
      "",
      "End of mailing list 1.",
    ]
    expect dispatch("mail") == ["There's nothing to mail."]
    expect dispatch("reprint 1").has("Cartridge C1, order ada-1")
    expect run_command(each("reprint 0", "reprint 2")).exit_code == 1
  })
}

test "a cartridge is held while its patron is gone, or their limit has been lowered" {
  with_library([ada(["sea", "crime"])], () => {
    _ = dispatch("run")
    Peers.remove_patron("ada")
    expect run_command("mail").stdout == "There's nothing to mail.\n"

    Peers.put_patron(FakePatron { ..ada([]), limit: 1 })
    result = run_command("mail")
    expect result.stdout.contains("order ada-1") and not result.stdout.contains("order ada-2")
    expect result.stderr == "dispatch: Order ada-2 is held, as Ada has no room for it.\n"

    Peers.put_patron(ada([]))
    expect dispatch("mail").has("Cartridge C2, order ada-2")
  })
}

test "an exclusion that's newer than the order still stops the cartridge" {
  with_library([ada(["sea"])], () => {
    _ = dispatch("run")
    Peers.put_patron(FakePatron { ..ada([]), exclusions: [:subject("Sea")] })
    expect run_command("mail") == CommandResult {
      stdout: "There's nothing to mail.\n",
      stderr: "dispatch: Order ada-1 is scrapped, as sea1 is excluded. Erase cartridge C1.\n",
    }
  })
}

// ## Lists that are printed again

test "a list that couldn't be printed comes out the next time" {
  with_library([ada(["sea"])], () => {
    _ = dispatch("run")
    expect mail_with_no_printer() == 3

    lines = dispatch("mail")
    expect lines[1].contains("printed before") and lines.has("Cartridge C1, order ada-1")
    expect dispatch("mail") == ["There's nothing to mail."]
  })
}

test "if the printer stops after one list, the second comes out the next time" {
  with_library([], () => {
    make_two_unprinted_lists()
    process = start_command("mail")
    while process.stdout().is_empty() and process.exit_code() is none { wait(1ms) }
    process.close_output()
    expect process.wait_for_exit(1m) == 3 and process.stdout().ends_with("End of mailing list 1.\n")

    lines = dispatch("mail")
    expect lines[0] == "Mailing list 2: 1 cartridge" and lines.has("Cartridge C2, order ada-2")
  })
}

test "a list that's printed again leaves out what's lost, and has no address for a patron who's gone" {
  with_library([ada(["sea", "crime"])], () => {
    _ = dispatch("run")
    _ = dispatch("mail")
    _ = dispatch("lost ada-1")
    Peers.remove_patron("ada")
    lines = dispatch("reprint 1")
    expect lines[0] == "Mailing list 1: 1 cartridge"
    expect lines[3..5] == [
      "Cartridge C2, order ada-2",
      "Don't mail this: the circulation server has no record of its patron.",
    ]
  })
}

test "reprint leaves out a cartridge that has come back since the last run" {
  with_library([ada(["sea", "crime"])], () => {
    _ = dispatch("run")
    _ = dispatch("mail")
    Peers.take_back("ada-1")
    lines = dispatch("reprint 1")
    expect lines[0] == "Mailing list 1: 1 cartridge" and lines[3] == "Cartridge C2, order ada-2"
  })
}

test "reprint says when a patron's record is there but can't be read" {
  with_library([ada(["sea"])], () => {
    _ = dispatch("run")
    _ = dispatch("mail")
    Peers.put_patron(FakePatron { ..ada(["sea"]), limit: -1 })
    result = run_command("reprint 1")
    expect result.exit_code == 3 and result.stderr.contains("left ada out of the patrons")
  })
}

// ## Patrons whose records come and go

test "a list that comes out while its patron is gone comes out again once they're back" {
  with_library([ada(["sea"])], () => {
    _ = dispatch("run")
    expect mail_with_no_printer() == 3
    Peers.remove_patron("ada")
    expect run_command("mail").stdout.contains("Don't mail this")

    Peers.put_patron(ada(["sea"]))
    expect dispatch("mail").has("  1 Quay Street")
    expect dispatch("mail") == ["There's nothing to mail."]
  })
}

test "the staff are reminded of a listed cartridge whose patron is gone, until they call it lost" {
  with_library([ada(["sea"])], () => {
    _ = dispatch("run")
    expect mail_with_no_printer() == 3
    Peers.remove_patron("ada")
    _ = run_command("mail")
    expect run_command("mail") == CommandResult {
      stdout: "There's nothing to mail.\n",
      stderr: "dispatch: Order ada-1 is held, as the circulation server has no record of its patron.\n",
    }

    _ = dispatch("lost ada-1")
    expect dispatch("mail") == ["There's nothing to mail."]
  })
}

data Mailing { ada: Standing, bo: Standing, has_printer: Bool }
type Mailings = List<Mailing> where it.size <= 4

test "in the end every cartridge is listed with an address, and then no more" (mailings: Mailings) {
  for id in ["ada", "bo"] { set_standing(id, :listed) }
  with_library([], () => {
    _ = dispatch("run")
    var printed = ""
    for mailing in mailings + [Mailing { ada: :listed, bo: :listed, has_printer: true }] {
      set_standing("ada", mailing.ada)
      set_standing("bo", mailing.bo)
      if mailing.has_printer {
        printed.add(run_command("mail").stdout)
      } else {
        expect mail_with_no_printer() == 3
      }
    }

    expect dispatch("mail") == ["There's nothing to mail."]
    for name in ["ada-1", "bo-1"] {
      lists = printed.split_text("End of").filter(list => list.contains("order {name}\nTo:"))
      expect not lists.is_empty() and lists[1..].all(list => list.contains("printed before"))
    }
  })
}

// ## Exclusions that are newer than a list

test "on a list that's printed again, a newer exclusion takes the place of the address" {
  patron = ada_wishing(["A", "B"])
  with_library([patron], () => {
    _ = dispatch("run")
    expect mail_with_no_printer() == 3
    Peers.put_patron(FakePatron { ..patron, exclusions: [:subject("B")] })
    for command in ["mail", "reprint 1"] {
      expect dispatch(command)[3..6]
        == ["Cartridge C1, order ada-1", "Don't mail this: B is excluded.", "Books:"]
    }

    expect dispatch("mail") == ["There's nothing to mail."]
    expect dispatch("show ada")[0].contains(": out,")
    _ = dispatch("lost ada-1")
    _ = dispatch("run")
    expect Peers.books_of("ada-2") == ["A"]
  })
}

type Sea = sea1 | sea2

// What the server says at one printing. Each of Ada's books is its own subject.
data Printing {
  excluded: List<Sea> where it.size <= 2,
  sea1: Standing,
  sea2: Standing,
  ada: Standing,
  is_reprint: Bool,
}

type Printings = List<Printing> where it.size <= 4

fn set_book_standing(id: Str, standing: Standing) {
  Peers.put_book(FakeBook { id, subject: id, is_garbled: standing is :unreadable })
  if standing is :missing { Peers.remove_book(id) }
}

test "no printing gives an address for an excluded book, readable or not" (printings: Printings) {
  patron = ada_wishing(["sea1", "sea2"])
  with_library([patron], () => {
    _ = dispatch("run")
    expect mail_with_no_printer() == 3
    for printing in printings {
      set_book_standing("sea1", printing.sea1)
      set_book_standing("sea2", printing.sea2)
      exclusions = printing.excluded.map(book => FakeTopic.subject(book.name))
      Peers.put_patron(FakePatron { ..patron, exclusions })
      if printing.ada is not :listed { set_standing("ada", printing.ada) }

      list = run_command(if printing.is_reprint { "reprint 1" } else { "mail" }).stdout
      if not list.contains("order ada-1") { continue }

      is_known = printing.sea1 is :listed and printing.sea2 is :listed
      if not exclusions.is_empty() or printing.ada is not :listed {
        expect not list.contains("Quay Street") and list.contains("Don't mail this: ")
      } else {
        expect list.contains("Quay Street")
      }

      if is_known and printing.ada is :listed and not exclusions.is_empty() {
        first = if printing.excluded.has(:sea1) { "sea1" } else { "sea2" }
        expect list.contains("Don't mail this: {first} is excluded.\n")
      }
    }
  })
}

test "a list that can't be checked against her exclusions comes out again when it can" {
  with_library([FakePatron { ..ada(["sea"]), exclusions: [:subject("crime")] }], () => {
    _ = dispatch("run")
    expect mail_with_no_printer() == 3
    set_book_standing("sea2", each(Standing.missing, Standing.unreadable))
    expect run_command("mail").stdout
      .contains("Don't mail this: there's no readable record of sea2.")

    reminder = run_command("mail")
    expect reminder.stdout == "There's nothing to mail.\n"
    expect reminder.stderr.contains("Order ada-1 is held, as there's no readable record of sea2.")

    set_book_standing("sea2", :listed)
    expect dispatch("mail").has("  1 Quay Street")
    expect dispatch("mail") == ["There's nothing to mail."]
  })
}
