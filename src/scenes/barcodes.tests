// Barcodes that the duplicator reports for more than one order. Older ledgers' cases are in
// old_ledgers.tests.
import server/scenarios {
  Behavior, Peers, read_file_bytes, run_command, set_peer_behavior, start_command, wait, write_file,
}
import ../fakes { FakePatron, FakeTopic, Servers, ada }
import ./helpers {
  ada_wishing, bo_wishing, books_listed, dispatch, mail_with_no_printer, make_two_unprinted_lists,
  overwritten, round, with_library,
}

with scenarios

with Peers = Servers()

type Barcode = x | y | z
type Barcodes = List<Barcode> where it.size <= 5

// Ada's A is on the shelf, on C-ada-1. The next run orders V for Bo, and loads it there too.
fn with_reused_barcode(scene: fn()) {
  with_library([ada_wishing(["A"])], () => {
    Peers.name_barcodes()
    _ = dispatch("run")
    Peers.put_patron(bo_wishing(["V"]))
    Peers.set_barcodes(["C-ada-1"])
    scene()
  })
}

// ## On the shelf

test "two waiting orders with one barcode are scrapped, and made again" {
  with_library([ada_wishing(["A"]), bo_wishing(["B"])], () => {
    Peers.set_barcodes(List.filled(100, "C1"))
    news = dispatch("run")
    expect dispatch("mail") == ["There's nothing to mail."]
    for name in ["ada-1", "bo-1"] {
      expect news.has(
        "Order {name} is scrapped, as another order has its barcode. Erase cartridge C1."
      )
    }

    Peers.set_barcodes([])
    lines = round()
    expect lines.filter(line => line is "  Ada" | "  Bo") == ["  Ada", "  Bo"]
    expect books_listed(lines) == ["A", "B"]
  })
}

test "just the orders whose barcodes are their own are listed" (barcodes: Barcodes) {
  patrons = List.filled_by(barcodes.size, n => FakePatron { ..ada(["sea"]), id: "p{n}" })
  with_library(patrons, () => {
    Peers.set_barcodes(barcodes.map(barcode => barcode.name))
    lines = round()
    for patron in patrons {
      barcode = Peers.orders["{patron.id}-1"].cartridge
      is_own = barcodes.count(each => each.name == barcode) == 1
      listed = lines.filter(line => line.contains(", order {patron.id}-"))
      expect listed.size == 1 and listed[0].ends_with(if is_own { "-1" } else { "-2" })
    }
  })
}

type Complication = nothing | bad_copy | ada_is_gone | bo_is_scanned

test "a cartridge that's loaded again as it waits isn't listed, whatever becomes of either order" {
  complication = each(Complication.all)
  with_library([ada_wishing(["A"])], () => {
    _ = dispatch("run")
    Peers.put_patron(bo_wishing(["B"]))
    Peers.set_barcodes(["C1"])
    if complication is :bad_copy { Peers.set_broken(["B"]) }
    if complication is :ada_is_gone { Peers.remove_patron("ada") }
    _ = dispatch("run --wait 0s")
    Peers.set_broken([])
    _ = dispatch("run")

    if complication is :bo_is_scanned { Peers.take_back("bo-1") }
    Peers.put_patron(ada_wishing(["A"]))
    lines = round()
    expect not lines.any(line => line.starts_with("Cartridge C1,"))
    expect books_listed(lines) == ["A", "B"]
  })
}

test "a cartridge on the shelf is replaced if an order with a stray scan overwrites it" {
  with_reused_barcode(() => {
    _ = dispatch("run --wait 0s")
    Peers.take_back("bo-1")
    expect dispatch("run")
      .has("Order ada-1 is scrapped, as another order has its barcode. Erase cartridge C-ada-1.")
    expect Peers.books_of("ada-2") == ["A"]
  })
}

type Departure = mailed | returned | lost | scanned | excluded

test "a barcode may be used again once its order has left the shelf" {
  departure = each(Departure.all)
  with_library([ada_wishing(["A"])], () => {
    _ = dispatch("run")
    exclusions: List<FakeTopic> = if departure is :excluded { [:subject("A")] } else { [] }
    Peers.put_patron(FakePatron { ..ada([]), limit: 1, exclusions })
    if departure is :mailed | :returned { _ = dispatch("mail") }
    if departure is :returned | :scanned { Peers.take_back("ada-1") }
    if departure is :lost { _ = dispatch("lost ada-1") }
    _ = dispatch("run")

    Peers.put_patron(bo_wishing(["B"]))
    Peers.set_barcodes(["C1"])
    expect round().join("\n").contains("Cartridge C1, order bo-1\nTo:\n  Bo")
  })
}

test "an order with a stray scan leaves its barcode to another that's reported with it" {
  with_library([ada_wishing(["A"]), bo_wishing(["B"])], () => {
    Peers.set_barcodes(["C1", "C1"])
    _ = dispatch("run --wait 0s")
    (scanned, other) = each(("ada-1", "bo-1"), ("bo-1", "ada-1"))
    Peers.take_back(scanned)
    expect round().join("\n").contains("Cartridge C1, order {other}\nTo:\n")
  })
}

// ## On a list

test "a list that's printed again has no address for a cartridge that has been loaded since" {
  with_library([ada_wishing(["A"])], () => {
    _ = dispatch("run")
    expect mail_with_no_printer() == 3
    Peers.put_patron(bo_wishing(["B"]))
    Peers.set_barcodes(["C1"])
    _ = dispatch("run")

    for command in ["reprint 1", "mail", "reprint 1"] {
      lines = dispatch(command)
      expect lines[3..5]
        == ["Cartridge C1, order ada-1", "Don't mail this: another order has its barcode."]
      expect lines.has("  Bo") == (command == "mail")
    }
  })
}

test "an overwritten cartridge has no address once the later order is scrapped, whatever the clock" {
  with_reused_barcode(() => {
    expect mail_with_no_printer() == 3
    scenarios.move_clock(each(0s, -48h))
    _ = dispatch("run")
    Peers.put_patron(FakePatron { ..bo_wishing(["V"]), has_read: ["V"] })
    result = run_command("mail")
    expect result.stderr.contains("Order bo-1 is scrapped, as V has been read.")
    expect result.stdout.lines()[4] == overwritten and dispatch("reprint 1")[4] == overwritten
  })
}

test "a slow reprint knows of a copy that was recorded while it read the server" {
  with_reused_barcode(() => {
    _ = dispatch("mail")
    _run = start_command("run")
    wait(19s)
    set_peer_behavior("circulation", Behavior { path: "/returns", delay: 5s })
    expect dispatch("reprint 1")[4] == overwritten
  })
}

test "a list knows of a copy that was recorded while an earlier list was being printed" {
  with_library([], () => {
    make_two_unprinted_lists()
    earlier = read_file_bytes("data/ledger") else panic("init made it")
    Peers.put_patron(bo_wishing(["V"]))
    Peers.set_barcodes(["C2"])
    _ = dispatch("run")
    later = read_file_bytes("data/ledger") else panic("init made it")

    // The printer here can't stall, so that run's ledger is put in place between the two lists.
    write_file("data/ledger", earlier)
    process = start_command("mail")
    while process.stdout().is_empty() { wait(1ms) }
    write_file("data/ledger", later)
    expect process.wait_for_exit(1m) == 0
    expect process.stdout().contains("Cartridge C2, order ada-2\n{overwritten}\n")
  })
}

type Mishap = nothing | scanned | lost | read_elsewhere
type Printer = unused | broken | working

// A run reports the last turn's copies, and orders for a new patron on each of these barcodes. Then
// something befalls one of the latest orders, and there may be mail.
data Turn {
  barcodes: List<Barcode> where it.size <= 2,
  is_bad_copy: Bool,
  mishap: Mishap,
  orders_ago: Int where 0 <= it <= 3,
  printer: Printer,
}

fn befall(name: Str, mishap: Mishap) {
  match mishap {
    :nothing => {}
    :scanned => Peers.take_back(name)
    :lost => _ = run_command("lost {name}")
    :read_elsewhere =>
      Peers.put_patron(FakePatron { ..ada([]), id: name.cut('-').0, has_read: ["A"] })
  }
}

test "a cartridge has an address just while no later copy is recorded on it" (turns: [Turn; 5]) {
  set_time_limit(120s)
  with_library([], () => {
    var holders = Map<Text, List<Text>>()  // the orders in the latest report on each barcode
    var reported = 0, lists = 0
    for number, turn in turns {
      names = copy Peers.orders.keys()[reported..]
      reported += names.size
      for name in names {
        barcode = Peers.orders[name].cartridge
        holders[barcode] = names.filter(other => Peers.orders[other].cartridge == barcode)
      }

      for at in 0..turn.barcodes.size {
        Peers.put_patron(FakePatron { ..ada_wishing(["A"]), id: "p{number}{at}" })
      }

      Peers.set_barcodes(turn.barcodes.map(barcode => barcode.name))
      Peers.set_broken(if turn.is_bad_copy { ["A"] } else { [] })
      _ = dispatch("run --wait 0s")
      wait(1m)
      if Peers.orders.keys().reversed().get(turn.orders_ago) is some(name) {
        befall(name, turn.mishap)
      }

      if turn.printer is :broken { _ = mail_with_no_printer() }
      var printed = if turn.printer is :working { run_command("mail").stdout } else { "" }
      if turn.printer is not :unused { lists += 1 }
      for list in 1..=lists { printed.add(run_command("reprint {list}").stdout) }
      for entry in printed.split_text("\n\n") {
        ["Cartridge", barcode, "order", name, ..] = entry.words().list() else continue
        is_intact = holders[barcode.trim_suffix(",")].has(name)
        expect entry.lines()[1] == if is_intact { "To:" } else { overwritten }
      }
    }
  })
}
