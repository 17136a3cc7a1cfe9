// Recordings that can't be copied, and jams that look like them.
import server/scenarios { Peers, wait }
import ../fakes { Damage, FakeBook, FakePatron, FakeTopic, Servers, ada, retold }
import ./helpers {
  ada_wishing, books_listed, dispatch, lettered_books, put_volumes, round, rounds, take_back_listed,
  with_library,
}

with scenarios

with Peers = Servers()

// ## Setting a book aside

test "a book that fails twice makes way for others, and is tried again after a week" {
  with_library([FakePatron { ..ada(["saga"]), limit: 1 }], () => {
    Peers.set_broken(["saga1"])
    _ = dispatch("run")
    expect Peers.orders.size == 2

    Peers.put_patron(FakePatron { ..ada(["saga", "sea"]), limit: 2 })
    wait(24h * 6)
    _ = dispatch("run")
    expect Peers.orders.size == 3 and Peers.books_of("ada-3") == ["sea1", "sea2"]

    wait(24h)
    _ = dispatch("run --wait 0s")
    expect Peers.books_of("ada-4") == ["saga1", "saga2"]
  })
}

test "failures count when runs are over a week apart" {
  with_library([ada_wishing(["A", "B"], megabytes: 100)], () => {
    Peers.set_broken(["A"])
    for _ in 0..3 {
      _ = dispatch("run --wait 0s")
      wait(24h * 8)
    }

    expect Peers.orders.values().map(order => order.books) == [["A"], ["A"], ["B"]]
  })
}

test "the week aside starts when the latest failure is recorded" {
  with_library([ada_wishing(["A"])], () => {
    Peers.spoil("A", each(Damage.left_off, Damage.fatal))
    _ = dispatch("run --wait 0s")
    wait(24h * 30)
    _ = dispatch("run --wait 0s")

    // That's the second failure and then the third.
    for orders in 2..=3 {
      wait(24h * 30)
      _ = dispatch("run --wait 0s")
      wait(24h * 7 - 1m)
      _ = dispatch("run --wait 0s")
      expect Peers.orders.size == orders

      wait(1m)
      _ = dispatch("run --wait 0s")
      expect Peers.orders.size == orders + 1
    }
  })
}

test "being left off and failing outright are counted apart" {
  with_library([ada_wishing(["A"], megabytes: 100)], () => {
    Peers.set_copy_time(0s)
    Peers.set_next_copies([:without("A"), :failed])
    expect dispatch("run") == [
      "Order ada-1 is for Ada, with 1 book.",
      "Order ada-1 couldn't load A.",
      "Order ada-1 is scrapped, as it wasn't copied as asked. Erase cartridge C1.",
      "Order ada-2 is for Ada, with 1 book.",
      "Order ada-2 failed.",
      "Order ada-3 is for Ada, with 1 book.",
      "Order ada-3 is on cartridge C3.",
      "0 orders are still being copied.",
    ]
  })
}

// ## Finding the book at fault

test "a book that fails whole orders is found and set aside, and the others are mailed" {
  bad = each("A", "B", "C")
  with_library([ada_wishing(lettered_books(3))], () => {
    Peers.set_fatal([bad])
    lines = rounds(5)
    expect Peers.books_of("ada-1") == lettered_books(3)
      and Peers.books_of("ada-2") == lettered_books(3)
    expect books_listed(lines).sorted() == lettered_books(3).filter(book => book != bad)
    expect lines.has("Ada (ada) can't have {bad}: it keeps failing to load.")
  })
}

test "a book whose orders are refused with 422 is found and set aside, and the others are mailed" {
  bad = each("A", "B", "C")
  with_library([ada_wishing(lettered_books(3))], () => {
    Peers.refuse(bad, 422)
    lines = rounds(5)
    expect books_listed(lines).sorted() == lettered_books(3).filter(book => book != bad)
    expect lines.has("Ada (ada) can't have {bad}: it keeps failing to load.")
    expect not dispatch("show ada").any(line => line.contains("on order"))
  })
}

test "a jam that lasts for a run sets no book aside" {
  with_library([ada_wishing(lettered_books(12), megabytes: 400)], () => {
    Peers.set_jams(100)
    _ = dispatch("run")
    Peers.set_jams(0)
    expect books_listed(rounds(5)).sorted() == lettered_books(12)
  })
}

test "a week after a jam of any length, every book comes, and most cartridges are full" {
  set_time_limit(120s)
  with_library([ada_wishing(lettered_books(12), megabytes: 400)], () => {
    Peers.set_jams(100)
    for _ in 0..each(2..=10) { _ = dispatch("run") }
    Peers.set_jams(0)
    wait(24h * 7)
    expect books_listed(rounds(4)).sorted() == lettered_books(12)
  })
}

// ## Keeping no other book away

data Routine {
  damage: Damage,
  is_by_taste: Bool,
  books: Int where 1 <= it <= 5,
  bad: Int where 0 <= it <= 4,
  per_cartridge: Int where 1 <= it <= 4,
  limit: Int where 1 <= it <= 2,
  days_apart: Int where 0 <= it <= 30,
  is_rushed: Bool,
}

test "whatever the routine, one bad recording keeps no other book away" (routine: Routine) {
  set_time_limit(120s)
  books = lettered_books(routine.books)
  bad = books[routine.bad % books.size]
  var patron = FakePatron {
    ..ada_wishing(books, routine.per_cartridge * 100),
    limit: routine.limit,
  }

  if routine.is_by_taste {
    patron.wishes = []
    patron.tastes = books.map(book => FakeTopic.subject(book))
  }

  with_library([patron], () => {
    Peers.spoil(bad, routine.damage)
    var lines = List<Text>()
    for _ in 0..20 {
      lines += round(if routine.is_rushed { "run --wait 0s" } else { "run" })
      wait(1m + 24h * routine.days_apart)
    }

    expect books_listed(lines).sorted() == books.filter(book => book != bad)
    expect lines.has("Ada (ada) can't have {bad}: it keeps failing to load.")
  })
}

test "a bad volume stops its series there, and nothing else, unless it has another recording" {
  set_time_limit(120s)
  number = each(1..=4)
  is_retold = each(false, true)
  if is_retold { Peers.put_book(retold(number)) }
  with_library([FakePatron { ..ada(["saga", "sea"]), limit: 1, cartridge_megabytes: 400 }], () => {
    Peers.spoil("saga{number}", each(Damage.all))
    mailed = books_listed(rounds(8))
    volumes = mailed.filter_map(book => Peers.books[book].volume)
    expect volumes == List.filled_by(if is_retold { 4 } else { number - 1 }, n => n + 1)
    expect mailed.filter(book => book.starts_with("sea")).sorted() == ["sea1", "sea2"]
  })
}

// ## Weekly tries

test "once a recording has been set aside, a failure of either kind is its latest" {
  put_volumes("Barset", [("S1a", 1), ("S1b", 1)])
  with_library(
    [FakePatron { ..ada_wishing([], megabytes: 100), tastes: [:series("Barset")] }],
    () => {
      Peers.set_copy_time(0s)
      Peers.set_broken(["S1a", "S1b"])
      for _ in 0..2 { _ = dispatch("run") }

      wait(24h * 8)
      Peers.set_jams(1)
      _ = dispatch("run")
      expect Peers.orders.values().first_items(6).map(order => order.books.join(" "))
        == ["S1a", "S1a", "S1b", "S1b", "S1a", "S1b"]
    },
  )
}

// Adds two recordings of volume 1 of Barset, S1a and S1b, and 40 tales, T0 to T39.
fn put_barset_and_tales(megabytes: Int) {
  for id in ["S1a", "S1b"] {
    Peers.put_book(FakeBook { id, subject: id, megabytes, series: "Barset", volume: 1 })
  }

  for n in 0..40 { Peers.put_book(FakeBook { id: "T{n}", subject: "tales" }) }
}

// Runs and mails daily, for one patron who keeps each cartridge for 14 days. Returns their books.
fn fortnights(count: Int) -> List<List<Text>> {
  List.filled_by(count, _ => {
    var lines = List<Text>()
    for _ in 0..14 {
      lines += dispatch("run") + dispatch("mail")
      wait(24h)
    }

    take_back_listed(lines)
    books_listed(lines)
  })
}

// Ada's cartridge holds one volume and one tale. S1a is always left off.
fn with_bad_first_volume(wishes: [Text], scene: fn()) {
  put_barset_and_tales(200)
  Peers.put_book(FakeBook { ..Peers.books["S1a"], id: "S2", volume: 2 })
  Peers.set_broken(["S1a"])
  with_library([FakePatron { ..ada_wishing(wishes), tastes: [:subject("tales")] }], scene)
}

test "a slow reader gets the good recording of an earlier volume" {
  wishes: List<Text> = if each(false, true) { ["S1a", "S2"] } else { ["S2"] }
  with_bad_first_volume(wishes, () => {
    expect fortnights(4) == [["T0"], ["T1"], ["S1b", "T2"], ["S2", "T3"]]
  })
}

test "a slow reader's wish for just the bad recording is tried each time" {
  with_bad_first_volume(["S1a"], () => {
    _ = fortnights(5)
    expect Peers.orders.values().map(order => order.books.join(" "))
      == List.filled_by(5, n => "S1a T{n}")
  })
}

test "a weekly try waits if it would again take the room of an awaited book" {
  Peers.put_book(FakeBook { id: "B", subject: "B", megabytes: 200 })
  with_bad_first_volume(["S1a", "B"], () => {
    expect fortnights(4) == [["T0"], ["T1"], ["B", "T2"], ["T3"]]
    expect Peers.books_of("ada-4") == ["S1a", "T3"]
  })
}

test "a slow reader gets the good recording of a lost book" {
  put_barset_and_tales(100)
  patron = FakePatron { ..ada([]), limit: 1, tastes: [:series("Barset"), :subject("tales")] }
  with_library([patron], () => {
    _ = dispatch("run")
    expect books_listed(dispatch("mail")) == ["S1a", "T0"]
    _ = dispatch("lost ada-1")
    Peers.set_broken(["S1a"])
    expect fortnights(3) == [["T0"], ["T1"], ["S1b", "T2"]]
  })
}
