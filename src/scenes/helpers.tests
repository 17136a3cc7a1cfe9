// What the scenes share. A scene runs the real main on a simulated machine, against the servers in
// fakes.tests.
import time { Date }
import server/scenarios {
  CommandResult, Peers, peer_address, read_file_bytes, run_command, start_command, wait,
}
import ../fakes { FakeBook, FakePatron, FakeWish, Servers, ada }
import ../main

with scenarios

with Peers = Servers()

// ## Starting a scene

pub fn with_tool(scene: fn()) {
  variables: [Str] = [
    "CIRCULATION_URL={peer_address("circulation")}",
    "CIRCULATION_TOKEN=circulation-token",
    "DUPLICATION_URL={peer_address("duplication")}",
    "DUPLICATION_TOKEN=duplication-token",
  ]
  scenarios.run(main.main, autostart: false, settings: variables, scene)
}

pub fn without_servers(scene: fn()) { scenarios.run(main.main, autostart: false, scene) }

// Starts with an empty ledger, and these patrons.
pub fn with_library(patrons: [FakePatron], scene: fn()) {
  for patron in patrons { Peers.put_patron(patron) }
  with_tool(() => {
    expect run_command("init") == CommandResult {}
    scene()
  })
}

// Ada's cartridges hold one book each, and her first ones are listed on 01-07.
pub fn with_loans(patron: FakePatron, scene: fn()) {
  with_library([FakePatron { ..patron, cartridge_megabytes: 100 }], () => {
    Peers.set_copy_time(0s)
    Peers.name_barcodes()
    go_to("01-07")
    _ = dispatch("run")
    _ = dispatch("mail")
    scene()
  })
}

// ## Patrons

// Ada has one place, and wishes for these books. Each is its own subject.
pub fn ada_wishing(books: [Text], megabytes: Int = 300) -> FakePatron {
  for id in books {
    if not Peers.books.has(id) { Peers.put_book(FakeBook { id, subject: id }) }
  }

  wishes = books.map(book => FakeWish { id: "for {book}", book })
  FakePatron { ..ada([]), limit: 1, cartridge_megabytes: megabytes, wishes }
}

pub fn bo_wishing(books: [Text]) -> FakePatron {
  FakePatron { ..ada_wishing(books), id: "bo", name: "Bo" }
}

pub fn ada_with_places(count: Int) -> FakePatron {
  FakePatron { ..ada_wishing(lettered_books(count), megabytes: 100), limit: count }
}

pub type Standing = listed | missing | unreadable

pub fn set_standing(id: Str, standing: Standing) {
  match standing {
    :listed => Peers.put_patron(FakePatron { ..ada(["sea"]), id })
    :missing => Peers.remove_patron(id)
    :unreadable => Peers.put_patron(FakePatron { ..ada(["sea"]), id, limit: -1 })
  }
}

// ## The catalog

// Returns the ids A, B, C and so on.
pub fn lettered_books(count: Int) -> List<Text> {
  "ABCDEFGHIJKL".chars.map(c => "{c}").first_items(count)
}

pub fn put_volumes(series: Str, volumes: [(Str, Int)]) {
  for (id, volume) in volumes { Peers.put_book(FakeBook { id, subject: id, series, volume }) }
}

pub fn empty_the_catalog() {
  for id in Peers.books.keys() { Peers.remove_book(id) }
}

pub type Number = Int where 1 <= it <= 4

pub type Entry = as_usual | withdrawn | garbled | deleted | as_volume(Number) | standing_alone

pub fn change_catalog(book: FakeBook, entry: Entry) {
  match entry {
    :as_usual => Peers.put_book(book)
    :withdrawn => Peers.put_book(FakeBook { ..book, is_withdrawn: true })
    :garbled => Peers.put_book(FakeBook { ..book, is_garbled: true })
    :deleted => Peers.remove_book(book.id)
    :as_volume(volume) => Peers.put_book(FakeBook { ..book, volume })
    :standing_alone => Peers.put_book(FakeBook { ..book, volume: none })
  }
}

// ## Running commands

// Runs a command that has to succeed, and returns the lines that it prints.
pub fn dispatch(arguments: Str) -> List<Text> {
  result = run_command(arguments)
  expect result.stderr == "" and result.exit_code == 0
  result.stdout.lines().map(line => "{line}")
}

// Runs a command that has to fail, and leave the ledger as it was.
pub fn expect_refusal(arguments: Str, exit_code: Int, reason: Str) {
  before = read_file_bytes("data/ledger")
  result = run_command(arguments)
  expect result.exit_code == exit_code and result.stdout == "" and result.stderr.contains(reason)
  expect read_file_bytes("data/ledger") == before
}

// Runs, mails, and takes back all that was mailed. Returns what was printed.
pub fn round(run: Str = "run") -> List<Text> {
  lines = dispatch(run) + dispatch("mail")
  take_back_listed(lines)
  lines
}

pub fn rounds(count: Int) -> List<Text> { List.filled_by(count, _ => round()).join([]) }

pub fn take_back_listed(lines: [Text]) {
  for line in lines {
    if line.words().list() is ["Cartridge", _, "order", name] { Peers.take_back(name) }
  }
}

// Does something while a run waits for its first copies. Returns what the run prints.
pub fn run_during(meanwhile: fn()) -> CommandResult {
  process = start_command("run")
  wait(5s)
  meanwhile()
  exit_code = process.wait_for_exit(1h) else panic("a run waits for ten minutes")
  CommandResult { exit_code, stdout: process.stdout(), stderr: process.stderr() }
}

// Returns the exit code.
pub fn run_with_no_printer(arguments: Str) -> Int? {
  process = start_command(arguments)
  process.close_output()
  process.wait_for_exit(1m)
}

pub fn mail_with_no_printer() -> Int? { run_with_no_printer("mail") }

// Leaves lists 1 and 2 to be printed, with C1 and C2.
pub fn make_two_unprinted_lists() {
  for limit in 1..=2 {
    Peers.put_patron(FakePatron { ..ada(["sea", "crime"]), limit })
    _ = dispatch("run")
    expect mail_with_no_printer() == 3
  }
}

// ## Passing time

// Sets the clock to a day in 2027, such as "02-18".
pub fn go_to(day: Str, hour: Duration = 9h) {
  date = Date.parse("2027-{day}") else panic("it's a month and a day")
  scenarios.move_clock(date.start_of_day() + hour - Clock.now())
}

// Leaves a run to write off the cartridges that were listed on 01-07.
pub fn let_reminder_lapse() {
  go_to("02-19")
  _ = dispatch("remind")
  go_to("03-19")
}

// ## Reading what's printed

pub const quiet_run: List<Text> = ["0 orders are still being copied."]

pub const nobody: List<Text> = ["There's nobody to remind."]

pub const overwritten = "Don't mail this: another order has its barcode."

pub const check_s1a = "Check S1a: it has left the catalog, and its series has changed."

pub const lost_after_reading = "lost after reading, cartridge C-ada-1, mailing list 1"

pub fn books_listed(lines: [Text]) -> List<Text> {
  lines.filter(line => line.contains(" Title of ")).map(line => "{line.trim().cut(' ').0}")
}

pub fn orders_chased(lines: [Text]) -> List<Text> {
  var names = List<Text>()
  for line in lines {
    if line.words().list() is ["Cartridge", _, "order", name, "due", _] {
      names.push(name.trim_suffix(","))
    }
  }

  names
}

pub fn checks_in(result: CommandResult) -> List<Text> {
  printed = result.stdout + result.stderr
  lines = printed.lines().map(line => "{line.trim_prefix("dispatch: ")}")
  lines.filter(line => line.starts_with("Check "))
}

// Returns what `show` says of one of Ada's orders, after its date.
pub fn standing(order: Str) -> Text {
  line = dispatch("show ada").first_where(line => line.starts_with("Order {order},"))
  "{(line else panic("it's her order")).cut_text(": ").1 else ""}"
}
