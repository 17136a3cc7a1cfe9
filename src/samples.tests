// A small library that the tests share.
import bytes
import ./account { Account, Item, Order, Stage }
import ./catalog { Book, Catalog, Topic, Volume }
import ./patron { Patron }

pub fn novel(id: Str, subject: Str, megabytes: Int = 100) -> Book {
  Book { id, title: "Title of {id}", megabytes, topics: [Topic.subject(subject)] }
}

// The id is the series and the number, as in "saga2".
pub fn volume(series: Str, number: Int, subject: Str = "fantasy") -> Book {
  Book {
    ..novel("{series}{number}", subject),
    topics: [Topic.subject(subject), Topic.series(series)],
    volume: Volume { series, number },
  }
}

// The series is out of order on purpose.
pub fn books() -> List<Book> {
  [
    volume("saga", 3),
    volume("saga", 1),
    volume("saga", 2),
    volume("saga", 4),
    novel("crime1", "crime"),
    novel("crime2", "crime"),
    novel("crime3", "crime"),
    novel("sea1", "sea"),
    novel("sea2", "sea"),
    novel("epic", "sea", megabytes: 900),
  ]
}

pub fn library() -> Catalog { Catalog(books()) }

// "retold" is a second recording of saga1.
pub fn library_with_retold() -> Catalog {
  Catalog(books() + [Book { ..volume("saga", 1), id: "retold" }])
}

// Her cartridges hold three ordinary books.
pub fn ada() -> Patron {
  Patron { id: "ada", name: "Ada Byron", address: ["1 Quay Street"], limit: 2, space: 300 }
}

pub fn order_of(stage: Stage, ids: [Str], repeat: Text? = none) -> Order {
  Order {
    placed: Moment.epoch(),
    stage,
    items: ids.map(book => Item { book, title: book, repeat }),
  }
}

data History { orders: List<Order> }
History is bytes.Bytes

// Makes an account with any history, as if it had been read from a ledger.
pub fn account_with(orders: [Order]) -> Account {
  bytes.try_decode<Account>(bytes.encode(History { orders })) else panic("a History is an Account")
}
