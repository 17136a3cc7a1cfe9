// What a patron sees of the library. It learns only from what's printed and from what's really on
// the cartridges, and fails the test when a promise is broken.
import ./fakes { FakeOrder, FakePatron }

pub type Reader {
  on_order: Set<Text> = Set(),
  pub readonly at_home: Map<Text, List<Text>> = Map(),  // each order's books
  pub readonly finished: Set<Text> = Set(),
  copies: Map<Text, Int> = Map(),  // of each book, apart from lost ones
}

pub fn Reader.new() -> Reader { Reader {} }

// Reads the lines about orders, such as "Order ada-1 failed."
pub fn Reader.hear(edit self, news: Str, patron: FakePatron) {
  for line in news.lines() {
    match line.words().list() {
      ["Order", name, "is", "for", ..] => {
        expect @on_order.add(name)
        expect @on_order.size + @at_home.size <= patron.limit
      }
      ["Order", name, "failed."]
        | ["Order", name, "is", "scrapped,", ..]
        | ["dispatch:", "Order", name, "is", "scrapped,", ..] => expect @on_order.swap_remove(name)
      else => {}
    }
  }
}

pub fn Reader.get_mail(edit self, list: Str, made: Map<Text, FakeOrder>, patron: FakePatron) {
  read_before = copy @finished
  for entry in list.split_text("\n\n") {
    ["Cartridge", barcode, "order", name, ..] = entry.words().list() else continue
    order = made[name]
    expect barcode == "{order.cartridge}," and not order.is_jammed
    expect entry.ends_with("Books:" + order.loaded.map(id => "\n  {id} Title of {id}").join(""))
    expect 1 <= order.loaded.size <= patron.cartridge_megabytes / 100
    expect @on_order.swap_remove(name) and @at_home.size < patron.limit
    @at_home[name] = order.loaded

    for at, book in order.loaded {
      @copies.increment(book)
      expect @copies[book] <= 1 + patron.wishes.count(wish => wish.again and wish.book == book)
      expect not patron.exclusions.has(:subject(book[..book.size - 1]))
      for earlier in ["saga1", "saga2", "saga3"] {
        if book.starts_with("saga") and earlier < book {
          expect read_before.has(earlier) or order.loaded[..at].has(earlier)
        }
      }
    }
  }
}

pub fn Reader.finish(edit self, name: Str) {
  @finished.extend(@at_home.swap_remove(name) else panic("it's at home"))
}

pub fn Reader.lose(edit self, name: Str) {
  for book in @at_home.swap_remove(name) else panic("it's at home") { @copies[book] -= 1 }
}

pub fn Reader.copies_of(self, book: Str) -> Int { @copies.get(book) else 0 }
