// Ledgers that earlier versions wrote, oldest first. Each has to open, and be understood.
import codec
import server/scenarios { CommandResult, Peers, run_command, write_file }
import ../fakes { FakePatron, Servers }
import ./helpers {
  ada_wishing, bo_wishing, books_listed, dispatch, expect_refusal, go_to, lettered_books,
  overwritten, put_volumes, round, standing, with_library,
}

with scenarios

with Peers = Servers()

pub fn restore_ledger(base64: Str) {
  write_file("data/ledger", codec.from_base64(base64.replace("\n", "")) else panic("it's base64"))
}

// Written by the program before it compared barcodes. Orders ada-1 with A, and bob-1 with B, are
// both on C1, and both on list 1.
const ledger_with_barcode_listed_twice = """
  hC8BBwq1fmu5AAEBZENhZGGBsqShBvYJdxJmG3lkPpVBqaEDbC2sS7FxSlRpdGxlIG9mIEFBQeDAZQJgHr28aTaFZAYB
  QkMxQ2JvYoGypKEG9gl3EmYbeWQ+lUGpoQNsLaxLsXFKVGl0bGUgb2YgQkFC4MBlAmAeyrxpNoVkBgFCQzGtOjsF
  """

test "an older ledger's list has no address for either order on a barcode that it has twice" {
  with_library([ada_wishing(["A"]), FakePatron { ..bo_wishing(["B"]), id: "bob" }], () => {
    restore_ledger(ledger_with_barcode_listed_twice)
    lines = dispatch("reprint 1")
    expect lines[3..5] == ["Cartridge C1, order ada-1", overwritten]
    expect lines[8..10] == ["Cartridge C1, order bob-1", overwritten]
  })
}

// Written by the program before it compared barcodes, or noted when a copy was reported. Orders
// ada-1 with A, and bo-1 with B, are both waiting on C1. Cy's order for A and B has failed three
// times.
const ledger_with_shared_barcode = """
  hi8BBwryELV+a7m/ygAAYABmQ2FkYYGypKEH9gl3EmYbFyZ5ZD6VQamhA2wtrEuxcUpUaXRsZSBvZiBBQUHgwPqmYAAe
  XxPuOYFkBuBCQzFCYm+BsqShB/YJdxJmGxcmeWQ+lUGpoQNsLaxLsXFKVGl0bGUgb2YgQkFC4MD6pmAAHnAT7jmBZAbg
  QkMxQmN5gbKkowf2CXcSZhsXJnlkPpVBqaIDbC2sS7FxSlRpdGxlIG9mIEFBQeBKVGl0bGUgb2YgQkFC4MAYL2AAHnIT
  7jmBZAbg4KIDbC2sS7FxSlRpdGxlIG9mIEFBQeBKVGl0bGUgb2YgQkFC4MAYL2AAHjsn7jmBZAbg4KIDbC2sS7FxSlRp
  dGxlIG9mIEFBQeBKVGl0bGUgb2YgQkFC4MAYL2AAHrAu7jmBZAbg4GDDMda+
  """

test "an older ledger opens, and its shared barcodes and failures are dealt with" {
  cy = FakePatron { ..ada_wishing(["A", "B"]), id: "cy" }
  with_library([ada_wishing(["A"]), bo_wishing(["B"]), cy], () => {
    restore_ledger(ledger_with_shared_barcode)
    Peers.set_barcodes(["X", "Y", "Z"])
    result = run_command(each("run", "mail"))
    expect result.exit_code == 0
      and (result.stdout + result.stderr).count("Erase cartridge C1.") == 2

    lines = round()
    expect books_listed(lines) == ["A", "B", "A"] and lines.has("Cartridge Z, order cy-4")
  })
}

// Written by the program before it had loans. Order ada-1, with A, was placed on 01-05, and listed
// on 01-07.
pub const ledger_without_loans = """
  hi8BBwryELV+a7m/ygABaEVzYWdhM4J2a3OdA0RzYWdhRXNhZ2ExgnZrc50BRHNhZ2FFc2FnYTKCdmtznQJEc2FnYUVz
  YWdhNIJ2a3OdBERzYWdhAWJDYWRhgbKkoQj2CXcSZhsXJnlkWnI+lUGpoQNsLaxLsXFKVGl0bGUgb2YgQUFB4MBlAmAA
  HpDLwtROZAYevgbD1E5kBgFHQy1hZGEtMWCqKw85
  """

test "in an older ledger, a cartridge that's out is due 42 days after its order" {
  with_library([FakePatron { ..ada_wishing(["A"]), loan_days: 7 }], () => {
    restore_ledger(ledger_without_loans)
    expect standing("ada-1") == "out, cartridge C-ada-1, mailing list 1, due 2027-02-16"

    go_to("12-01")
    expect dispatch("run") == ["0 orders are still being copied."]
    expect standing("ada-1") == "out, cartridge C-ada-1, mailing list 1, due 2027-02-16"
  })
}

test "a cartridge from an older ledger is renewed for 42 days" {
  with_library([FakePatron { ..ada_wishing(["A"]), loan_days: 7 }], () => {
    restore_ledger(ledger_without_loans)
    go_to("01-06")
    expect dispatch("renew ada-1 --days 1") == ["Order ada-1 is due 2027-02-16."]
    expect dispatch("renew ada-1") == ["Order ada-1 is due 2027-02-17."]
  })
}

// Written by the program before it had `--read`. Of the cartridges that were listed, ada-1 (A) is
// lost, ada-2 (B) is written off and ada-3 (C) is out. ada-4 (A) was lost from the shelf.
const ledger_without_read = """
  hi8BBwryELV+a7m/ygABaEVzYWdhM4J2a3OdA0RzYWdhRXNhZ2ExgnZrc50BRHNhZ2FFc2FnYTKCdmtznQJEc2FnYUVz
  YWdhNIJ2a3OdBERzYWdhAWJDYWRhgmQnsqQBpAn2CXcSZhsXJnlkWnJcjz6VQamhA2wtrEuxcUpUaXRsZSBvZiBBQUHg
  wA+RYAAejERxEHdkBh6eh3EQd2QGg60KGyQE++AYKhmDUQFHQy1hZGEtMaEDbC2sS7FxSlRpdGxlIG9mIEJBQuDAr1tg
  AB6MRHEQd2QGHp6HcRB3ZAaDrQobJAT7GYRRGCoZg1EBR0MtYWRhLTKhA2wtrEuxcUpUaXRsZSBvZiBDQUPgwGUCYAAe
  jERxEHdkBh6eh3EQd2QGg60KGyQE++AYKhnGUgFHQy1hZGEtM6EDbC2sS7FxSlRpdGxlIG9mIEFBQeDAD5FgAB6o3CxX
  C2oGHtYXLVcLagbg4EdDLWFkYS00YA6VY4I=
  """

test "in an older ledger, any cartridge that was mailed and isn't back can be lost after reading" {
  with_library([ada_wishing(lettered_books(4), megabytes: 400)], () => {
    restore_ledger(ledger_without_read)
    expect_refusal("lost ada-4 --read", 1, "ada-4 was never mailed")
    for number in 1..=3 { _ = dispatch("lost ada-{number} --read") }
    expect books_listed(round()) == ["D"]
  })
}

// Written by the program before it took ’ for '. Order ada-1 is out with S1a, which was volume 1 of
// Smiley’s People. The catalog has since dropped it for S1b, and also has S2.
const ledger_with_curly_series = """
  hi8BBwryELV+a7m/ygABZkNTMWGCdmtznQFRc21pbGV54oCZcyBwZW9wbGVCUzKCdmtznQJRc21pbGV54oCZcyBwZW9w
  bGVDUzFignZrc50BUXNtaWxleeKAmXMgcGVvcGxlAWJDYWRhgmQnsqQAoQn2CXcSZhsXJnlkWnJcjz6VQamhA2wtrEux
  cUxUaXRsZSBvZiBTMWFDUzFh4MBlAmAAHh8kihyEZAYeRSmKHIRkBoOtChskBPvgGCoZhFEBR0MtYWRhLTFgXV7tmA==
  """

test "a series goes on from an older ledger, which noted its name with a curly apostrophe" {
  put_volumes(each("Smiley’s People", "Smiley's People"), [("S1b", 1), ("S2", 2)])
  with_library([ada_wishing([], megabytes: 100)], () => {
    restore_ledger(ledger_with_curly_series)
    Peers.take_back("ada-1")
    expect not dispatch("run").any(line => line.starts_with("Check"))
    expect Peers.orders.get("ada-2")?.books == ["S2"]
  })
}

// Written by the program before it numbered the duplicator's reports. ada-1 is on list 1, and cy-1
// is on the shelf, each with A. Then bo-1 and bo-2 had stray scans, and were reported on those two.
const ledger_with_overwriting = """
  hi8BBwryELV+a7m/ygIBYAFmQ2FkYYJkJ7KkAKEJ9gl3EmYbFyZ5ZFpyXI8+lUGpoQNsLaxLsXFKVGl0bGUgb2YgQUFB
  4MBlAmAAHtJNihyEZAYe2VCKHIRkBoOtChskBPvgGCoZhFEBR0MtYWRhLTFCY3mCZCeypAChCfYJdxJmGxcmeWRaclyP
  PpVBqaEDbC2sS7FxSlRpdGxlIG9mIEFBQeDA+qZgAB7aZIochGQGHkloihyEZAbg4EZDLWN5LTFCYm+CZCeypACiCfYJ
  dxJmGxcmeWRaclyPPpVBqaEDbC2sS7FxSlRpdGxlIG9mIEFBQeDA0BRgAR5VcoochGQGHoqEihyEZAbg4EdDLWFkYS0x
  oQNsLaxLsXFKVGl0bGUgb2YgVkFW4MDQFGABHlVyihyEZAYej4SKHIRkBuDgRkMtY3ktMWB1nzAS
  """

test "an older ledger shows which cartridges were overwritten" {
  with_library([ada_wishing(["A"]), FakePatron { ..ada_wishing(["A"]), id: "cy" }], () => {
    restore_ledger(ledger_with_overwriting)
    expect dispatch("reprint 1")[4] == overwritten
    expect run_command("mail") == CommandResult {
      stdout: "There's nothing to mail.\n",
      stderr: "dispatch: Order cy-1 is scrapped, as another order has its barcode. Erase cartridge C-cy-1.\n",
    }
  })
}
