// A reader, as the circulation server describes them.
import ./catalog { Book, BookId, Megabytes, Topic }
import ./loan { LoanDays, usual_days }

pub type PatronId = Text
pub type WishId = Text

// A wish may stay on the list after it's met, so only one that says `again` asks for a second copy.
pub data Wish { id: WishId, book: BookId, again: Bool = false }

pub data Patron {
  id: PatronId,
  name: Text,
  address: List<Text>,
  limit: Size,       // the most cartridges that may be out or on order
  space: Megabytes,  // how much one cartridge holds
  loan_days: LoanDays = usual_days,
  tastes: List<Topic> = [],
  exclusions: List<Topic> = [],
  wishes: List<Wish> = [],
  has_read: List<BookId> = [],  // books that they've read some other way
}

pub fn Patron.excludes(self, book: Book) -> Bool {
  book.topics.any(topic => @exclusions.has(topic))
}

pub fn address_lines(patron: Patron) -> Text {
  "To:\n  {patron.name}\n" + patron.address.map(line => "  {line}\n").join("")
}
