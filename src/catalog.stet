// The library's recorded books, and the ways to look them up.
import ./promises { has_changed, has_moved_whole, is_same_book, is_volume, volume_in }

pub type BookId = Text
pub type Megabytes = Int where it >= 1
pub type VolumeNumber = Int where it >= 1

// Something that a patron may like or exclude.
pub type Topic = author(Text) | subject(Text) | series(Text)

// A place in a series. Two recordings of one book have the same place.
pub data Volume { series: Text, number: VolumeNumber }

// What a patron counts as one book, whichever recording they get.
pub type Work = volume(Volume) | single(BookId)

pub data Book {
  id: BookId,
  title: Text,
  megabytes: Megabytes,
  topics: List<Topic> = [],
  volume: Volume? = none,
  is_withdrawn: Bool = false,  // It can't be copied, but it keeps its place in its series.
}

// The size is repeated here so that a search can pass over what won't fit without a lookup.
pub data Listing { book: BookId, megabytes: Megabytes }

pub type Catalog {
  pub readonly books: Map<BookId, Book>,
  pub readonly former_volumes: Map<BookId, Volume> = Map(),  // from earlier catalogs
  shelves: Map<Topic, List<Listing>>,
  recordings: Map<Volume, List<BookId>>,
}

// If an id is repeated, the last book with that id counts.
pub fn Catalog.new(all: [Book]) -> Catalog {
  books = Map.of(all, book => (book.id, book))
  var shelves = Map<Topic, List<Listing>>(), recordings = Map<Volume, List<BookId>>()
  for id, book in books {
    if book.is_withdrawn { continue }

    for topic in book.topics {
      shelves.get_or_insert(topic, []).push(Listing { book: id, megabytes: book.megabytes })
    }

    if book.volume is some(volume) { recordings.get_or_insert(volume, []).push(id) }
  }

  Catalog { books, shelves, recordings }
}

// Learns from the ledger's `known` which volumes the books that have left the catalog were, and
// brings that up to date. Without this, a patron who has had one would be sent its new recording.
// Returns those whose series has changed, which the staff should check.
pub fn Catalog.recall_volumes(edit self, edit known: Map<BookId, Volume>) -> List<BookId> {
  claim identical(@books, old @books)
  claim every id: BookId { known.get(id) == volume_in(self, id) }

  // A series that's renamed or renumbered whole leaves none of its recordings behind.
  claim every id, was in old known {
    every to: Text, shift: Int {
      if has_moved_whole(old known, @books, was.series, to, shift)
          and 1 <= was.number + shift <= Int.max_value() {
        is_volume(self, id, to, was.number + shift)
      }
    }
  }

  // Nothing else moves one that has left.
  claim every id: BookId {
    @books.has(id)
      or volume_in(self, id) == (old known).get(id)
      or ((old known).get(id) is some(was)
        and volume_in(self, id) is some(now)
        and has_moved_whole(old known, @books, was.series, now.series, now.number - was.number))
  }

  claim every id: BookId {
    result.has(id)
      == (not @books.has(id)
        and (old known).get(id) is some(was)
        and has_changed(old known, @books, was.series))
  }

  moves = series_moves(known, @books)
  left = follow_moves(known, @books, moves)
  for id, volume in left { known[id] = volume }
  for id, book in @books {
    if book.volume is some(volume) { known[id] = volume } else { _ = known.swap_remove(id) }
  }

  @former_volumes = known
  prove every id: BookId {
    @books.has(id) or volume_in(self, id) == (left.get(id) else (old known).get(id))
  }

  left.keys()
}

// Returns each recording that has left a series which has changed, with the volume that it now is.
fn follow_moves(
  known: Map<BookId, Volume>,
  books: Map<BookId, Book>,
  moves: Map<Text, Move>,
) -> Map<BookId, Volume> {
  claim every id: BookId {
    if not books.has(id)
        and known.get(id) is some(was)
        and moves.get(was.series) is some(move)
        and move != :whole(was.series, 0) {
      result.get(id) == was.after(move)
    } else {
      not result.has(id)
    }
  }

  var left = Map<BookId, Volume>()
  for id, was in known {
    if books.has(id) { continue }
    move = moves.get(was.series) else continue
    if move != :whole(was.series, 0) { left[id] = was.after(move) }
  }

  left
}

// What has become of the recordings that were noted in a series, and are still in the catalog.
type Move = whole(series: Text, shift: Int) | split

fn series_moves(known: Map<BookId, Volume>, books: Map<BookId, Book>) -> Map<Text, Move> {
  claim every from: Text, to: Text, shift: Int {
    (result.get(from) is some(:whole(series, amount)) and series == to and amount == shift)
      == has_moved_whole(known, books, from, to, shift)
  }

  claim every series: Text {
    (result.get(series) is some(move) and move != :whole(series, 0))
      == has_changed(known, books, series)
  }

  var moves = Map<Text, Move>()
  for id, was in known {
    invariant every seen, noted in known {
      if not _rest.has(seen) and books.get(seen) is some(book) {
        moves.get(noted.series) is some(move)
          and (move is :split or move == noted.move_to(book.volume))
      }
    }

    invariant every series, _ in moves {
      any seen, noted in known {
        not _rest.has(seen) and noted.series == series and books.has(seen)
      }
    }

    invariant every from: Text, to: Text, shift: Int {
      if moves.get(from) is some(:split) { not has_moved_whole(known, books, from, to, shift) }
    }

    book = books.get(id) else continue
    move = was.move_to(book.volume)
    edit shared = moves.get_or_insert(was.series, move)
    if shared != move { shared = :split }
  }

  moves
}

fn Volume.move_to(self, place: Volume?) -> Move {
  now = place else return :split
  :whole(now.series, now.number - @number)
}

fn Volume.after(self, move: Move) -> Volume {
  :whole(series, shift) = move else return self
  number = VolumeNumber.of(i128(@number) + shift) else return self
  Volume { series, number }
}

// Returns the books on a topic that can be copied, in the catalog's order.
pub fn Catalog.shelf(self, topic: Topic) -> [Listing] { @shelves.get(topic) else return [] }

// Returns the recordings of a volume that can be copied.
pub fn Catalog.recordings_of(self, volume: Volume) -> [BookId] {
  @recordings.get(volume) else return []
}

// ## Which recordings are one book

// What knows each recording's volume: the catalog, or the ledger, as it last noted that.
pub trait Volumes {
  // Returns none for a book that stands alone, or that no catalog has had.
  volume_of(self, id: BookId) -> read Volume?
}

pub fn Volumes.work_of(self, id: BookId) -> Work {
  if @volume_of(id) is some(volume) { :volume(volume) } else { :single(id) }
}

// The same as comparing with `work_of`, but it needs no lookup for a book that stands alone.
pub fn Volumes.is_recording(self, id: BookId, work: Work) -> Bool {
  match work {
    :volume(volume) => @volume_of(id) == volume
    :single(only) => id == only
  }
}

pub Catalog is Volumes {
  fn volume_of(self, id: BookId) -> read Volume? {
    book = @books.get(id) else return @former_volumes.get(id)
    book.volume
  }
}

pub fn Catalog.add_works(self, edit works: Set<Work>, ids: [BookId]) {
  claim every book: BookId {
    works.has(@work_of(book))
      == ((old works).has(@work_of(book)) or ids.any(id => is_same_book(self, id, book)))
  }

  for id in ids { works.add(@work_of(id)) }
}
