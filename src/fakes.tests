// The circulation and duplication servers, as README.md describes them.
import json { Json }
import server/scenarios { FakeResponse, PeerRequest, Peers }

pub type FakeTopic = author(Text) | subject(Text) | series(Text)
pub data FakeWish { id: Text, book: Text, again: Bool = false }

pub data FakePatron {
  id: Text,
  name: Text,
  address: List<Text> = ["1 Quay Street", "Dover"],
  limit: Int = 2,
  cartridge_megabytes: Int = 200,  // two books
  tastes: List<FakeTopic>,
  exclusions: List<FakeTopic> = [],
  wishes: List<FakeWish> = [],
  has_read: List<Text> = [],
  loan_days: Int? = none,
}

FakePatron is Json

pub fn ada(subjects: [Str]) -> FakePatron {
  FakePatron { id: "ada", name: "Ada", tastes: subjects.map(name => FakeTopic.subject(name)) }
}

// A book that's garbled has a record that can't be read.
pub data FakeBook {
  id: Text,
  subject: Text,
  megabytes: Int = 100,
  author: Text = "Anon",
  series: Text = "Saga",  // if it has a volume
  volume: Int? = none,
  is_withdrawn: Bool = false,
  is_garbled: Bool = false,
}

// A book's subject is its id without the number.
pub const book_ids: List<Text> = [
  "saga3", "saga1", "saga2", "saga4", "crime1", "crime2", "crime3", "sea1", "sea2",
]

pub fn fake_book(id: Str) -> FakeBook {
  (subject, number) = (id[..id.size - 1], id[id.size - 1..])
  FakeBook { id, subject, volume: if subject == "saga" { number.to_int() } else { none } }
}

// A second recording of a volume of the saga, which the catalog doesn't have at first.
pub fn retold(volume: Int) -> FakeBook {
  FakeBook { id: "retold{volume}", subject: "saga", volume }
}

fn book_json(book: FakeBook) -> Text {
  series = if book.volume is some(number) {
    "\{\"name\": \"{book.series}\", \"volume\": {number}}"
  } else {
    "null"
  }

  megabytes = if book.is_garbled { 0 } else { book.megabytes }
  """
    \{"id": "{book.id}", "title": "Title of {book.id}", "megabytes": {megabytes},
     "authors": ["{book.author}"], "subjects": ["{book.subject}"], "series": {series},
     "withdrawn": {book.is_withdrawn}}
    """
}

pub data FakeOrder {
  books: List<Text>,
  loaded: List<Text>,
  cartridge: Text,
  done_at: Moment,
  is_jammed: Bool,
}

// What a bad recording does to every order that has it.
pub type Damage = left_off | fatal | refused

// What goes wrong with just one order.
pub type BadCopy = without(Text) | failed

data Books is Json { books: List<Text> }

pub shared type Servers {
  pub books: Map<Text, FakeBook>,
  patrons: Map<Text, FakePatron> = Map(),
  pub orders: Map<Text, FakeOrder> = Map(),
  returns: List<Text?> = [],         // by id, from 1
  coming_scan: (Int, Text)? = none,  // how many calls come before it, and the order
  cartridges_used: Int = 0,
  barcodes: List<Text> = [],     // for the next orders, in place of new ones
  names_barcodes: Bool = false,  // after their orders, as in C-ada-1
  copy_time: Duration = 15s,
  broken: List<Text> = [],           // books that won't load
  fatal: List<Text> = [],            // books that fail the whole order
  refusals: Map<Text, Int> = Map(),  // a status, with no state, for any order that has the book
  jams: Int = 0,                     // how many of the next orders will fail
  next_copies: List<BadCopy> = [],
}

pub fn Servers.new() -> Servers {
  Servers { books: Map.of(book_ids, id => (id, fake_book(id))) }
}

pub fn Servers.put_book(edit self, book: FakeBook) { @books[book.id] = book }
pub fn Servers.remove_book(edit self, id: Str) { @books.retain((each, _) => each != id) }
pub fn Servers.put_patron(edit self, patron: FakePatron) { @patrons[patron.id] = patron }
pub fn Servers.remove_patron(edit self, id: Str) { _ = @patrons.swap_remove(id) }
pub fn Servers.take_back(edit self, order: Str) { @returns.push(order) }
pub fn Servers.skip_return_ids(edit self, count: Int) { @returns.grow_by(count, none) }
pub fn Servers.set_barcodes(edit self, barcodes: [Text]) { @barcodes = barcodes }
pub fn Servers.name_barcodes(edit self) { @names_barcodes = true }
pub fn Servers.set_copy_time(edit self, time: Duration) { @copy_time = time }
pub fn Servers.set_broken(edit self, books: [Text]) { @broken = books }
pub fn Servers.set_fatal(edit self, books: [Text]) { @fatal = books }
pub fn Servers.set_jams(edit self, count: Int) { @jams = count }
pub fn Servers.set_next_copies(edit self, copies: [BadCopy]) { @next_copies = copies }
pub fn Servers.refuse(edit self, book: Str, status: Int) { @refusals[book] = status }
pub fn Servers.forget(edit self, name: Str) { _ = @orders.swap_remove(name) }
pub fn Servers.books_of(self, name: Str) -> List<Text> { @orders[name].books }

pub fn Servers.spoil(edit self, book: Text, damage: Damage) {
  match damage {
    :left_off => @set_broken([book])
    :fatal => @set_fatal([book])
    :refused => @refuse(book, 422)
  }
}

// The order is scanned once the servers have answered this many more calls.
pub fn Servers.take_back_after(edit self, calls: Int, order: Str) { @coming_scan = (calls, order) }

fn Servers.count_down_to_scan(edit self) {
  some((calls, order)) = @coming_scan.take() else return
  if calls == 0 { @take_back(order) } else { @take_back_after(calls - 1, order) }
}

pub Servers is Peers {
  fn respond(edit self, request: PeerRequest) -> FakeResponse {
    expect request.header("authorization") == "Bearer {request.peer}-token"
    @count_down_to_scan()
    match [request.peer] + request.route {
      ["circulation", "GET", "books"] => page(@books.values().map(book_json), request)
      ["circulation", "GET", "patrons"] =>
        page(@patrons.values().map(each => json.encode(each)), request)
      ["circulation", "GET", "returns"] => @returns_page(request)
      ["duplication", "GET", "orders", name] => @status(name, request.at)
      ["duplication", "PUT", "orders", name] => {
        Books { books } = json.try_decode<Books>(request.body) else panic("a bad order")
        for book in books {
          if @refusals.get(book) is some(status) {
            return FakeResponse { status, body: `{"code": "no_master"}` }
          }
        }

        @accept(name, books, request.at)
        @status(name, request.at)
      }
      else => panic("no such route")
    }
  }
}

fn page(records: [Text], request: PeerRequest) -> FakeResponse {
  start = (request.query.get("cursor") else "0").to_int() else panic("a bad cursor")
  items = records[start..].first_items(6)
  next = if start + 6 < records.size { "{start + 6}" } else { "" }
  FakeResponse { body: json.object().raw_list("items", items).put("next", next).finish() }
}

fn Servers.returns_page(self, request: PeerRequest) -> FakeResponse {
  after = request.query["after"].to_int() else panic("a bad id")
  var items = List<Text>()
  for at, scan in @returns {
    order = scan else continue
    if at < after or items.size == 2 { continue }
    items.push(json.object().put("id", at + 1).put("order", order).finish())
  }

  FakeResponse { body: json.object().raw_list("items", items).finish() }
}

fn Servers.accept(edit self, name: Str, books: [Text], now: Moment) {
  if @orders.get(name) is some(order) {
    expect order.books == books  // A name is never used for two orders.
    return
  }

  @cartridges_used += 1
  fresh = if @names_barcodes { "C-{name}" } else { "C{@cartridges_used}" }
  @orders[name] = FakeOrder {
    loaded: books.filter(book => not @broken.has(book)),
    books,
    cartridge: if @barcodes.is_empty() { fresh } else { @barcodes.remove(0) },
    done_at: now + @copy_time,
    is_jammed: @jams > 0 or books.any(book => @fatal.has(book)),
  }

  if @jams > 0 { @jams -= 1 }
  if @next_copies.is_empty() { return }

  match @next_copies.remove(0) {
    :without(book) => @orders[name].loaded.retain(each => each != book)
    :failed => @orders[name].is_jammed = true
  }
}

fn Servers.status(self, name: Str, now: Moment) -> FakeResponse {
  order = @orders.get(name) else return FakeResponse { status: 404 }
  if now < order.done_at { return FakeResponse { body: `{"state": "working"}` } }
  if order.is_jammed { return FakeResponse { body: `{"state": "failed"}` } }

  done = json.object().put("state", "done").put("cartridge", order.cartridge)
  FakeResponse { body: done.put("loaded", order.loaded).finish() }
}
