import ./samples { library, novel, volume }

test "a shelf has its topic's books, in the catalog's order" {
  expect library().shelf(:subject("sea")).map(listing => listing.book) == ["sea1", "sea2", "epic"]
  expect library().shelf(:author("sea")).is_empty()
}

test "a withdrawn book isn't offered, but keeps its place in its series" {
  catalog = Catalog([Book { ..volume("saga", 1), is_withdrawn: true }])
  first = Volume { series: "saga", number: 1 }
  expect catalog.shelf(:series("saga")).is_empty() and catalog.recordings_of(first).is_empty()
  expect catalog.volume_of("saga1") == first
}

test "the last book with an id counts" {
  catalog = Catalog([novel("a", "sea"), novel("a", "crime")])
  expect catalog.shelf(:subject("sea")).is_empty() and catalog.shelf(:subject("crime")).size == 1
}

test "a book that leaves the catalog is still the volume that it last was" {
  var known = Map<BookId, Volume>()
  var first = Catalog([volume("saga", 1), volume("saga", 2), volume("saga", 3)])
  first.recall_volumes(edit known)

  var corrected = Catalog([Book { ..volume("saga", 7), id: "saga2" }, novel("saga3", "sea")])
  corrected.recall_volumes(edit known)

  var empty = Catalog([])
  empty.recall_volumes(edit known)
  expect empty.volume_of("saga1") == Volume { series: "saga", number: 1 }
  expect empty.volume_of("saga2") == Volume { series: "saga", number: 7 }
  expect empty.volume_of("saga3") is none
}
