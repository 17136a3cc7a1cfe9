// What a patron sees of the library. It learns only from what's printed and from what's really on
// the cartridges, and fails the test when a promise is broken.
import time { Date }
import ./fakes { FakeBook, FakeOrder, FakePatron, FakeWish }

// Each book, as the catalog last described it to a command, unless it has followed its series
// since.
pub data Listed { books: Map<Text, FakeBook> = Map() }

// Returns the books that the staff have to be told to check. The stories have only one series.
pub fn Listed.update(edit self, catalog: [FakeBook]) -> List<Text> {
  present = Map.of(catalog.filter(book => not book.is_garbled), book => (book.id, book))
  var left = List<Text>(), shifts = Set<Int?>()
  for id, noted in @books {
    was = noted.volume else continue
    if present.get(id) is some(book) {
      shifts.add(book.volume.map(now => now - was))
    } else {
      left.push(id)
    }
  }

  if shifts.keys() is [some(shift)] {
    for id in left {
      if @volume(id) is some(was) and was + shift >= 1 { @books[id].volume = was + shift }
    }
  }

  for id, book in present { @books[id] = book }
  if shifts.any(shift => shift != 0) { left } else { [] }
}

fn Listed.volume(self, id: Str) -> Int? { (try @books.get(id)).volume }

fn Listed.has_copy(self, ids: [Text], book: Str) -> Bool {
  ids.any(id => id == book or (@volume(id) is not none and @volume(id) == @volume(book)))
}

// Where a cartridge is, and what `show` calls that.
pub table Place | is_open: Bool | words: Str {
  copying       | true          | "on order"
  on_shelf      | true          | "ready to mail"
  at_home       | true          | "out"
  finished      | false         | "returned"
  lost          | false         | "lost"
  failed        | false         | "failed"
  scrapped      | false         | "scrapped"
  written_off   | false         | "written off"
  back_late     | false         | "returned late"
  read_and_lost | false         | "lost after reading"
}

// `wished` is another recording if this one replaces a lost copy of that.
data Repeat { book: Text, wished: Text }

data Parcel {
  place: Place,
  books: List<Text> = [],      // once it's loaded
  repeats: List<Repeat> = [],  // those that the patron already knew when it came
  was_scanned: Bool = false,   // at the returns desk
  was_mailed: Bool = false,
  loan_days: Int = 0,  // once it's mailed
  due: Int = 0,        // a day's number, as are the other dates here
  reminded: Int? = none,
}

pub type Reader {
  pub patron: FakePatron,
  parcels: Map<Text, Parcel> = Map(),  // by the order's name
  asked_again: List<Text> = [],        // a book for each such wish, even if it has left the list
  write_offs: Int = 0,                 // since a return or a resumption
}

pub fn Reader.new(patron: FakePatron) -> Reader { Reader { patron } }

fn today() -> Int { time.date(Clock.now()).day_number() }

pub fn Reader.is_paused(self) -> Bool { @write_offs >= 3 }

pub fn Reader.orders_at(self, place: Place) -> List<Text> {
  @parcels.keys().filter(name => @parcels[name].place == place)
}

fn Reader.owns(self, order: Str) -> Bool { order.cut_last('-').0 == @patron.id }

fn Reader.move(edit self, name: Str, from: [Place], to: Place) {
  expect from.has(@parcels[name].place)
  @parcels[name].place = to
}

// Reads the lines about orders, such as "Order ada-1 failed."
pub fn Reader.hear(edit self, news: Str, made: Map<Text, FakeOrder>) {
  for line in news.lines() {
    words = line.trim_prefix("dispatch: ").words().list()
    ["Order", name, ..] = words else continue
    if not @owns(name) { continue }

    match words[2..] {
      ["is", "for", ..] => {
        expect not @parcels.has(name) and not @is_paused()
        @parcels[name] = Parcel { place: :copying }
        expect @parcels.count((_, parcel) => parcel.place.is_open) <= @patron.limit
      }
      ["is", "on", "cartridge", _] => {
        @move(name, [:copying], :on_shelf)
        @parcels[name].books = made[name].loaded
      }
      ["is", "lost.", ..] => @move(name, [:on_shelf, :at_home, :lost], :lost)
      ["is", "lost,", "and", ..] => {
        expect @parcels[name].was_mailed
        was_missing = @parcels[name].place is :lost | :written_off
        @move(name, [:at_home, :lost, :written_off, :read_and_lost], :read_and_lost)
        if was_missing { @excuse_replacements(name) }
      }
      ["is", "written", "off,", ..] => {
        expect @parcels[name].reminded is some(day) and today() - day >= 28
        @move(name, [:at_home], :written_off)
        @write_offs += 1
      }
      ["failed."] => @move(name, [:copying], :failed)
      ["is", "scrapped,", ..] => @move(name, [:copying, :on_shelf], :scrapped)
      else => {}
    }
  }
}

pub fn Reader.get_mail(edit self, list: Str, made: Map<Text, FakeOrder>, listed: Listed) {
  for entry in list.split_text("\n\n") {
    ["Cartridge", barcode, "order", name, ..] = entry.words().list() else continue
    expect entry.contains("To:\n  {@patron.name}\n  {@patron.address[0]}\n") == @owns(name)
    if not @owns(name) { continue }

    order = made[name]
    expect barcode == "{order.cartridge}," and not order.is_jammed
    expect not @parcels[name].was_scanned
    expect entry.ends_with("Books:\n" + titles(order.loaded).trim_end())
    expect 1 <= order.loaded.size <= @patron.cartridge_megabytes / 100
    expect @orders_at(:at_home).size < @patron.limit and not @is_paused()
    @open(name, listed)
    @parcels[name].was_mailed = true
    @parcels[name].loan_days = @patron.loan_days else 42
    @parcels[name].due = today() + @parcels[name].loan_days
  }
}

fn Reader.open(edit self, name: Str, listed: Listed) {
  books = copy @parcels[name].books
  for at, book in books {
    expect not @patron.exclusions.has(:subject(listed.books[book].subject))
    expect not listed.has_copy(@books_at(:at_home) + books[..at], book)

    // Each book that they know already uses up a wish of its own.
    if @has_read(book, listed) {
      unmet = ([book] + @lost_recordings_of(book, listed)).filter(
        wished => @repeats_of(wished, listed) < @times_asked_again(wished)
      )
      expect not unmet.is_empty()
      @parcels[name].repeats.push(Repeat { book, wished: unmet[0] })
    }

    for number in 1..(listed.volume(book) else 1) {
      expect (@books_read() + books[..at]).any(id => listed.volume(id) == number)
    }
  }

  @move(name, [:on_shelf], :at_home)
}

fn titles(books: [Text]) -> Text { books.map(id => "  {id} Title of {id}\n").join("") }

// Checks that a run has left nothing to write off, and has told of a pause just if there is one.
pub fn Reader.check_run(self, news: Str) {
  for name in @orders_at(:at_home) {
    if @parcels[name].reminded is some(day) { expect today() - day < 28 }
  }

  who = "{@patron.name} ({@patron.id}) "
  lines = news.lines().filter(line => line.starts_with(who))
  notice = "{who}is paused, as cartridges aren't coming back."
  if @is_paused() { expect lines == [notice] } else { expect not lines.has(notice) }
}

// Returns the letter that `remind` has to print today, if any, and counts it as printed.
pub fn Reader.await_letter(edit self, made: Map<Text, FakeOrder>) -> Text? {
  var entries = ""
  for name in @orders_at(:at_home) {
    edit parcel = @parcels[name]
    if today() <= parcel.due or parcel.reminded is not none { continue }
    parcel.reminded = today()
    due = Date.from_day_number(parcel.due)
    entries.add("Cartridge {made[name].cartridge}, order {name}, due {due}\n{titles(parcel.books)}")
  }

  if entries.is_empty() { return none }
  address = @patron.address.map(line => "  {line}\n").join("")
  "Reminder\nTo:\n  {@patron.name}\n{address}Please send these back, or ask to renew them:\n"
    + "{entries}End of reminder.\n"
}

// Returns the date that `renew` has to give.
pub fn Reader.renew(edit self, name: Str, days: Int?) -> Date {
  edit parcel = @parcels[name]
  parcel.due = max(parcel.due, today() + (days else parcel.loan_days))
  parcel.reminded = none
  Date.from_day_number(parcel.due)
}

pub fn Reader.resume(edit self) { @write_offs = 0 }

pub fn Reader.wish_for(edit self, book: Str, again: Bool) {
  @patron.wishes.push(FakeWish { id: "w{@patron.wishes.size}", book, again })
  if again { @asked_again.push(book) }
}

pub fn Reader.toggle_has_read(edit self, book: Str) {
  if @patron.has_read.find(book) is some(at) {
    @patron.has_read.remove(at)
  } else {
    @patron.has_read.push(book)
  }
}

// Only a cartridge that was at home has been read.
pub fn Reader.see_scanned(edit self, name: Str) {
  edit parcel = @parcels[name]
  parcel.was_scanned = true
  if parcel.place is not :at_home | :written_off { return }

  @write_offs = 0
  parcel.place = if parcel.place is :at_home { :finished } else { :back_late }
  if parcel.place is :back_late { @excuse_replacements(name) }
}

// A repeat that has been replaced already doesn't use up a second wish by turning out to be read.
fn Reader.excuse_replacements(edit self, name: Str) {
  later = @parcels.values()[(@parcels.keys().find(name) else panic("it's hers")) + 1..]
    .filter(parcel => parcel.place is not :lost | :written_off)
    .flat_map(parcel => parcel.repeats.map(repeat => repeat.wished))
  @parcels[name].repeats.retain(repeat => not later.has(repeat.wished))
}

pub fn Reader.may_be_lost(self, name: Str) -> Bool {
  parcel = @parcels[name]
  parcel.place is :lost or (parcel.place is :on_shelf | :at_home and not parcel.was_scanned)
}

pub fn Reader.may_be_lost_after_reading(self, name: Str) -> Bool {
  @parcels[name].was_mailed and @parcels[name].place is not :finished | :back_late
}

pub fn Reader.next_order(self) -> Text { "{@patron.id}-{@parcels.size + 1}" }

pub fn Reader.books_at(self, place: Place) -> List<Text> {
  @orders_at(place).flat_map(name => @parcels[name].books)
}

pub fn Reader.books_missing(self) -> List<Text> { @books_at(:lost) + @books_at(:written_off) }

// Any of these may have been replaced before the library knew that it was read.
fn Reader.books_read_late(self) -> List<Text> { @books_at(:back_late) + @books_at(:read_and_lost) }

fn Reader.books_finished(self) -> List<Text> { @books_at(:finished) + @books_read_late() }

fn Reader.books_read(self) -> List<Text> { @patron.has_read + @books_finished() }

pub fn Reader.has_read(self, book: Str, listed: Listed) -> Bool {
  listed.has_copy(@books_read(), book)
}

fn Reader.lost_recordings_of(self, book: Str, listed: Listed) -> List<Text> {
  (@books_missing() + @books_read_late()).filter(lost => listed.has_copy([lost], book))
}

// Once a recording has been lost, another may stand in for it.
pub fn Reader.copies_of(self, book: Str, listed: Listed) -> Int {
  @books_finished().count(each => each == book or @lost_recordings_of(each, listed).has(book))
}

// A lost repeat doesn't use up its wish.
fn Reader.repeats_of(self, book: Str, listed: Listed) -> Int {
  @parcels.count(
    (_, parcel) => parcel.place is not :lost | :written_off
      and parcel.repeats.any(
        repeat => repeat.wished == book and listed.has_copy([repeat.book], book)
      )
  )
}

pub fn Reader.times_asked_again(self, book: Str) -> Int { @asked_again.count(each => each == book) }

// Compares what `show` prints with what has really happened.
pub fn Reader.check_history(self, shown: Str) {
  entries = shown.split_text("Order ").list()[1..]
  expect entries.size == @parcels.size
  for at, name in @parcels.keys() {
    parcel = @parcels[name]
    lines = entries[at].lines()
    expect lines[0].starts_with("{name},") and "{lines[0]},".contains(": {parcel.place.words},")
    if not parcel.books.is_empty() {
      expect lines.filter(line => line.contains("Title of")) == titles(parcel.books).lines()
    }
  }
}
