// The circulation server, which has the catalog, the patrons and the returns. We only read it.
import json { Json, RawJson }
import printf { replace_control_chars }
import web
import ./catalog { Book, BookId, Catalog, Megabytes, Topic, Volume, VolumeNumber }
import ./failure { Failure }
import ./loan { LoanDays, usual_days }
import ./names { name_key }
import ./patron { Patron, PatronId, Wish }
import ./wire { Id }

pub type Circulation { api: web.Client }

pub fn from_settings() -> Circulation {
  api = web.from_env(url: "CIRCULATION_URL", bearer: "CIRCULATION_TOKEN") catch e {
    fail Failure.bad_setting("{e}")
  }

  Circulation { api: wire.with_retries(api) }
}

// `problems` has a line for each record that couldn't be read. Those are left out, so that one bad
// record doesn't stop everyone's books.
pub data Library {
  catalog: Catalog,
  patrons: Map<PatronId, Patron>,
  problems: List<Text>,
  unreadable_books: Set<BookId?>,  // It has none for a record whose id couldn't be read either.
}

// If so, the book's absence from the catalog doesn't show that it's been deleted.
pub fn Library.may_have_left_out(self, book: BookId) -> Bool {
  @unreadable_books.has(book) or @unreadable_books.has(none)
}

// A command does what it can with the other records, and ends with this.
pub fn fail_if_any(problems: [Text]) {
  if not problems.is_empty() { fail Failure.unfinished("some records couldn't be read") }
}

// A record that an order needs, and that the server lacks or has garbled.
pub type MissingRecord = patron | book(BookId)

pub fn MissingRecord.describe(self) -> Text {
  match self {
    :patron => "the circulation server has no record of its patron"
    :book(book) => "there's no readable record of {book}"
  }
}

pub fn Circulation.library(self) -> Library {
  var books = List<Book>(), problems = List<Text>()
  unreadable_books =
    @each_record("books", edit problems, raw => books.push(raw.decode<BookRecord>().book()))

  // That's far likelier to be the server's fault than the truth, and would scrap the whole shelf.
  if books.is_empty() and unreadable_books.is_empty() {
    fail Failure.unfinished("can't read the books: the catalog is empty")
  }

  // A record that's edited between pages can come twice, and the bad one may be the newer.
  books.retain(book => not unreadable_books.has(book.id))

  patrons = @patrons(edit problems)
  Library { catalog: Catalog(books), patrons, problems, unreadable_books }
}

// As with a book, a patron is left out if any of their records can't be read.
pub fn Circulation.patrons(self, edit problems: List<Text>) -> Map<PatronId, Patron> {
  var patrons = Map<PatronId, Patron>()
  unreadable = @each_record("patrons", edit problems, raw => {
    patron = raw.decode<PatronRecord>().patron()
    patrons[patron.id] = patron
  })

  patrons.retain((id, _) => not unreadable.has(id))
  patrons
}

// A cartridge that has come back. They're reused, so a return names the order and not the barcode.
pub data Return { id: Size, order: Text }
data Returns is Json { items: List<Return> }

pub fn Circulation.returns_after(self, last_seen: Size) -> List<Return> {
  var all = List<Return>(), after = last_seen
  loop {
    page = @api.get_json<Returns>("/returns?after={after}") catch e {
      fail Failure.unfinished("can't read the returns: {e.operator_message()}")
    }

    if page.items.is_empty() { return all }
    for item in page.items {
      if item.id <= after {
        fail Failure.unfinished("the returns aren't in rising order")
      }

      after = item.id
      all.push(item)
    }
  }
}

// ## Pages

data Page is Json { items: List<RawJson>, next: Text? }
data Named is Json { id: Id }

// Returns the ids of the records that weren't accepted.
fn Circulation.each_record(
  self,
  list: Str,
  edit problems: List<Text>,
  accept: fn(RawJson) fails json.Error,
) -> Set<Text?> {
  var cursor: Text? = none, cursors_seen = Set<Text>(), left_out = Set<Text?>()
  loop {
    page = @page(list, cursor) catch e {
      fail Failure.unfinished("can't read the {list}: {e.operator_message()}")
    }

    for raw in page.items {
      accept(raw) catch e {
        id: Text? = json.try_decode<Named>(raw.text())?.id
        problems.push("left {id else "a record with no id"} out of the {list}: {e}")
        left_out.add(id)
      }
    }

    next = page.next else return left_out
    if next.is_empty() { return left_out }
    if not cursors_seen.add(next) {
      fail Failure.unfinished("the pages of {list} go in a circle")
    }

    cursor = next
  }
}

fn Circulation.page(self, list: Str, cursor: Text?) -> Page {
  if cursor is some(from) { return @api.get_json<Page>("/{list}?cursor={from}") }
  @api.get_json<Page>("/{list}")
}

// ## Records
// The fields that keep a book from a patron have no defaults.

data SeriesRecord { name: Id, volume: VolumeNumber }

data BookRecord is Json {
  id: Id,
  title: Text,
  megabytes: Megabytes,
  authors: List<Text>,
  subjects: List<Text>,
  series: SeriesRecord?,
  withdrawn: Bool = false,
}

fn BookRecord.book(self) -> Book {
  volume = @series.map(series => Volume { series: name_key(series.name), number: series.volume })
  var topics = @authors.map(name => Topic.author(name_key(name)))
  for name in @subjects { topics.push(:subject(name_key(name))) }
  if volume is some(place) { topics.push(:series(place.series)) }
  Book {
    id: @id,
    title: replace_control_chars(@title),
    megabytes: @megabytes,
    topics,
    volume,
    is_withdrawn: @withdrawn,
  }
}

type TopicRecord = author(Text) | subject(Text) | series(Text)

table topic(record: TopicRecord) -> Topic {
  :author(name)  => :author(name_key(name))
  :subject(name) => :subject(name_key(name))
  :series(name)  => :series(name_key(name))
}

data WishRecord { id: Id, book: Id, again: Bool = false }

type Address = List<Text> where it.any(line => not line.is_blank()), "can't be blank"

data PatronRecord is Json {
  id: Id,
  name: Text,
  address: Address,
  limit: Size,
  cartridge_megabytes: Megabytes,
  exclusions: List<TopicRecord>,
  tastes: List<TopicRecord> = [],
  wishes: List<WishRecord> = [],
  has_read: List<Text> = [],
  loan_days: LoanDays = usual_days,
}

fn PatronRecord.patron(self) -> Patron {
  Patron {
    id: @id,
    name: replace_control_chars(@name),
    address: @address.filter(line => not line.is_blank()).map(line => replace_control_chars(line)),
    limit: @limit,
    space: @cartridge_megabytes,
    loan_days: @loan_days,
    tastes: @tastes.map(topic),
    exclusions: @exclusions.map(topic),
    wishes: @wishes.map(wish => Wish { id: wish.id, book: wish.book, again: wish.again }),
    has_read: @has_read,
  }
}
