import ./samples { library, novel, volume }

test "a shelf has its topic's books, in the catalog's order" {
  expect library().shelf(:subject("sea")).map(listing => listing.book) == ["sea1", "sea2", "epic"]
  expect library().shelf(:author("sea")).is_empty()
}

test "a withdrawn book isn't offered, but keeps its place in its series" {
  catalog = Catalog([Book { ..volume("saga", 1), is_withdrawn: true }])
  first = Volume { series: "saga", number: 1 }
  expect catalog.shelf(:series("saga")).is_empty() and catalog.recordings_of(first).is_empty()
  expect catalog.volume_of("saga1") == first
}

test "the last book with an id counts" {
  catalog = Catalog([novel("a", "sea"), novel("a", "crime")])
  expect catalog.shelf(:subject("sea")).is_empty() and catalog.shelf(:subject("crime")).size == 1
}

test "a book that leaves the catalog is still the volume that it last was" {
  var known = Map<BookId, Volume>()
  var first = Catalog([volume("saga", 1), volume("saga", 2), volume("saga", 3)])
  _ = first.recall_volumes(edit known)

  var corrected = Catalog([Book { ..volume("saga", 7), id: "saga2" }, novel("saga3", "sea")])
  _ = corrected.recall_volumes(edit known)

  var empty = Catalog([])
  _ = empty.recall_volumes(edit known)
  expect empty.volume_of("saga1") == Volume { series: "saga", number: 1 }
  expect empty.volume_of("saga2") == Volume { series: "saga", number: 7 }
  expect empty.volume_of("saga3") is none
}

// Notes one catalog and then another. Returns what's then known, and the books to check.
fn noted_after(first: [Book], second: [Book]) -> (Map<BookId, Volume>, List<BookId>) {
  var known = Map<BookId, Volume>(), earlier = Catalog(first), later = Catalog(second)
  _ = earlier.recall_volumes(edit known)
  to_check = later.recall_volumes(edit known)
  (known, to_check)
}

test "a book that has left doesn't follow its series to a number that a volume can't have" {
  (left, moved_to) = each((1, 1), (Int.max_value(), 3))
  (known, to_check) = noted_after(
    [volume("saga", left), volume("saga", 2)],
    [Book { ..volume("epic", moved_to), id: "saga2" }],
  )
  expect known["saga{left}"] == Volume { series: "saga", number: left }
  expect to_check == ["saga{left}"]
}

test "two series can swap names, even if all that stays of them is withdrawn" {
  (known, to_check) = noted_after(
    [volume("saga", 1), volume("saga", 2), volume("epic", 1), volume("epic", 2), volume("ode", 1)],
    [
      Book { ..volume("epic", 2), id: "saga2", is_withdrawn: true },
      Book { ..volume("saga", 5), id: "epic2", is_withdrawn: true },
    ],
  )
  expect known["saga1"] == Volume { series: "epic", number: 1 }
  expect known["epic1"] == Volume { series: "saga", number: 4 }
  expect to_check == ["saga1", "epic1"]
}
