// The library's recorded books, and the ways to look them up.
import ./promises { has_moved_whole, is_same_book, is_volume, volume_in }

pub type BookId = Text
pub type Megabytes = Int where it >= 1
pub type VolumeNumber = Int where it >= 1

// Something that a patron may like or exclude.
pub type Topic = author(Text) | subject(Text) | series(Text)

// A place in a series. Two recordings of one book have the same place.
pub data Volume { series: Text, number: VolumeNumber }

// What a patron counts as one book, whichever recording they get.
pub type Work = volume(Volume) | single(BookId)

pub data Book {
  id: BookId,
  title: Text,
  megabytes: Megabytes,
  topics: List<Topic> = [],
  volume: Volume? = none,
  is_withdrawn: Bool = false,  // It can't be copied, but it keeps its place in its series.
}

// The size is repeated here so that a search can pass over what won't fit without a lookup.
pub data Listing { book: BookId, megabytes: Megabytes }

pub type Catalog {
  pub readonly books: Map<BookId, Book>,
  pub readonly former_volumes: Map<BookId, Volume> = Map(),  // from earlier catalogs
  shelves: Map<Topic, List<Listing>>,
  recordings: Map<Volume, List<BookId>>,
}

// If an id is repeated, the last book with that id counts.
pub fn Catalog.new(all: [Book]) -> Catalog {
  books = Map.of(all, book => (book.id, book))
  var shelves = Map<Topic, List<Listing>>(), recordings = Map<Volume, List<BookId>>()
  for id, book in books {
    if book.is_withdrawn { continue }

    for topic in book.topics {
      shelves.get_or_insert(topic, []).push(Listing { book: id, megabytes: book.megabytes })
    }

    if book.volume is some(volume) { recordings.get_or_insert(volume, []).push(id) }
  }

  Catalog { books, shelves, recordings }
}

// Learns from the ledger's `known` which volumes the books that have left the catalog were, and
// brings that up to date. Without this, a patron who has had one would be sent its new recording.
pub fn Catalog.recall_volumes(edit self, edit known: Map<BookId, Volume>) {
  claim identical(@books, old @books)
  claim every id: BookId { @books.has(id) or volume_in(self, id) == (old known).get(id) }
  claim every id: BookId { known.get(id) == volume_in(self, id) }

  // A series that's renamed or renumbered whole leaves none of its recordings behind.
  claim every id, was in old known {
    every to: Text, shift: Int {
      if has_moved_whole(old known, @books, was.series, to, shift)
          and 1 <= was.number + shift <= Int.max_value() {
        is_volume(self, id, to, was.number + shift)
      }
    }
  }

  for id, book in @books {
    if book.volume is some(volume) { known[id] = volume } else { _ = known.swap_remove(id) }
  }

  @former_volumes = known
}

// Returns the books on a topic that can be copied, in the catalog's order.
pub fn Catalog.shelf(self, topic: Topic) -> [Listing] { @shelves.get(topic) else return [] }

// Returns the recordings of a volume that can be copied.
pub fn Catalog.recordings_of(self, volume: Volume) -> [BookId] {
  @recordings.get(volume) else return []
}

// Returns none for a book that stands alone, or that no catalog has had.
pub fn Catalog.volume_of(self, id: BookId) -> read Volume? {
  book = @books.get(id) else return @former_volumes.get(id)
  book.volume
}

pub fn Catalog.work_of(self, id: BookId) -> Work {
  if @volume_of(id) is some(volume) { :volume(volume) } else { :single(id) }
}

pub fn Catalog.add_works(self, edit works: Set<Work>, ids: [BookId]) {
  claim every book: BookId {
    works.has(@work_of(book))
      == ((old works).has(@work_of(book)) or ids.any(id => is_same_book(self, id, book)))
  }

  for id in ids { works.add(@work_of(id)) }
}

// The same as comparing with `work_of`, but it needs no lookup for a book that stands alone.
pub fn Catalog.is_recording(self, id: BookId, work: Work) -> Bool {
  match work {
    :volume(volume) => @volume_of(id) == volume
    :single(only) => id == only
  }
}
