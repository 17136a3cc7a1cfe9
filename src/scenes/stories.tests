// Generated stories of two patrons, who check every promise from their own side (reader.tests).
import server/scenarios { CommandResult, Peers, run_command, wait }
import ../fakes { FakeBook, FakePatron, Servers, ada, book_ids, fake_book, retold }
import ../reader { Listed, Place, Reader }
import ./helpers { Entry, change_catalog, check_s1a, checks_in, dispatch, nobody, with_library }

with scenarios

with Peers = Servers()

type Who = ada | bo
type Pick = Int where 0 <= it <= 10  // one of story_books(), or of a patron's cartridges
type Limit = Int where 0 <= it <= 3

type Event =
  | nothing
  | give_back(Who, Pick)
  | lose(Who, Pick)
  | lose_after_reading(Who, Pick)
  | scan(Who, Place, Pick)         // as a return, wherever the cartridge really is
  | report_lost(Who, Place, Pick)  // likewise
  | report_read(Who, Place, Pick)  // likewise, with --read
  | scan_next_order(Who)           // which doesn't exist yet
  | wish(Who, Pick, again: Bool)
  | toggle_has_read(Who, Pick)
  | change_catalog(Pick, Entry)
  | damage(Pick)
  | damage_fatally(Pick)
  | jam
  | change_limit(Who, Limit)
  | exclude_crime(Who, Bool)

// Each day there's a run that may not wait for the copies, and perhaps mail. Something happens
// before each.
data Day {
  morning: Event = :nothing,
  is_rushed: Bool = false,
  noon: Event = :nothing,
  has_mail: Bool = true,
}

type Days = List<Day> where it.size <= 12

fn story_books() -> List<FakeBook> { [retold(1), retold(2)] + book_ids.map(id => fake_book(id)) }

type Story {
  readers: List<Reader>,  // in the order of Who
  listed: Listed = Listed {},
  has_new_rest: Bool = false,  // A failure has set a book aside since the last week's wait.
}

fn Story.new() -> Story {
  Peers.put_book(retold(1))
  bo = FakePatron {
    ..ada(["sea", "saga", "crime"]),
    id: "bo",
    name: "Bo",
    address: ["2 Mill Lane"],
    cartridge_megabytes: 300,
  }

  Story { readers: [Reader(ada(["saga", "crime", "sea"])), Reader(bo)] }
}

fn Story.live_through(edit self, event: Event) {
  match event {
    :nothing => {}
    :give_back(who, pick) => @scan(who, :at_home, pick)
    :lose(who, pick) => @report_lost(who, :at_home, pick)
    :lose_after_reading(who, pick) => @report_read(who, :at_home, pick)
    :scan(who, place, pick) => @scan(who, place, pick)
    :report_lost(who, place, pick) => @report_lost(who, place, pick)
    :report_read(who, place, pick) => @report_read(who, place, pick)
    :scan_next_order(who) => Peers.take_back(@readers[Int(who)].next_order())
    :wish(who, pick, again) => @readers[Int(who)].wish_for(story_books()[pick].id, again)
    :toggle_has_read(who, pick) => @readers[Int(who)].toggle_has_read(story_books()[pick].id)
    :change_catalog(pick, entry) => change_catalog(story_books()[pick], entry)
    :damage(pick) => Peers.set_broken([story_books()[pick].id])
    :damage_fatally(pick) => Peers.set_fatal([story_books()[pick].id])
    :jam => Peers.set_jams(1)
    :change_limit(who, limit) => @readers[Int(who)].patron.limit = limit
    :exclude_crime(who, is_on) => @readers[Int(who)].patron.exclusions = if is_on {
      [:subject("crime")]
    } else {
      []
    }
  }
}

fn Story.scan(edit self, who: Who, place: Place, pick: Pick) {
  name = @choose(who, place, pick) else return
  @readers[Int(who)].see_scanned(name)
  Peers.take_back(name)
}

fn Story.report_lost(edit self, who: Who, place: Place, pick: Pick) {
  name = @choose(who, place, pick) else return
  expected = if @readers[Int(who)].may_be_lost(name) { 0 } else { 1 }
  expect @command("lost {name}").exit_code == expected
}

fn Story.report_read(edit self, who: Who, place: Place, pick: Pick) {
  name = @choose(who, place, pick) else return
  expected = if @readers[Int(who)].may_be_lost_after_reading(name) { 0 } else { 1 }
  expect @command("lost {name} --read").exit_code == expected
}

fn Story.choose(self, who: Who, place: Place, pick: Pick) -> Text? {
  names = @readers[Int(who)].orders_at(place)
  if names.is_empty() { none } else { names[pick % names.size] }
}

// Runs a command on the patrons' present records, and has each of them follow what it prints.
fn Story.command(edit self, arguments: Str) -> CommandResult {
  for reader in @readers { Peers.put_patron(reader.patron) }
  result = run_command(arguments)
  has_failure = result.stdout.contains(" failed.") or result.stdout.contains("couldn't load")
  if has_failure and result.stdout.contains("keeps failing") { @has_new_rest = true }
  for edit reader in @readers {
    reader.hear(result.stderr + result.stdout, Peers.orders)
    reader.get_mail(result.stdout, Peers.orders, @listed)
  }

  result
}

// Runs a command that reads the catalog. Only a garbled record, or none at all, may fail it.
fn Story.work(edit self, arguments: Str) {
  to_check = @listed.update(Peers.books.values())
  result = @command(arguments)
  expect checks_in(result).sorted() == to_check.map(id => check_s1a.replace("S1a", id)).sorted()
  if Peers.books.is_empty() {
    expect result.exit_code == 3 and result.stdout == ""
    return
  }

  if arguments != "mail" {
    for reader in @readers { reader.check_run(result.stdout) }
  }

  has_garbled = Peers.books.any((_, book) => book.is_garbled)
  expect result.exit_code == if has_garbled { 3 } else { 0 }
  expect result.stderr.lines().all(line => {
    (arguments == "mail" and line.starts_with("dispatch: Order "))
      or (arguments == "mail" and line.starts_with("dispatch: Check "))
      or (arguments == "mail" and line.ends_with("isn't an order."))
      or (has_garbled and line.contains("out of the books"))
      or (has_garbled and line.ends_with("some records couldn't be read"))
  })
}

fn Story.spend(edit self, day: Day) {
  @live_through(day.morning)
  @work(if day.is_rushed { "run --wait 0s" } else { "run" })
  @live_through(day.noon)
  if day.has_mail { @work("mail") }
}

fn Story.read_until_nothing_comes(edit self) {
  loop {
    for who in Who.all {
      while @choose(who, :at_home, 0) is not none { @live_through(:give_back(who, 0)) }
    }

    scrapped_before = @scrapped_count()
    @spend(Day {})
    if Who.all.any(who => @choose(who, :at_home, 0) is not none) { continue }

    // What `mail` scraps is ordered again only by the next run.
    if @scrapped_count() > scrapped_before { continue }

    // A jam or a bad copy from before the troubles ended may have been reported only now.
    if not @has_new_rest { return }
    @wait_a_week()
  }
}

fn Story.scrapped_count(self) -> Int { @readers.sum(reader => reader.orders_at(:scrapped).size) }

fn Story.wait_a_week(edit self) {
  wait(24h * 7)
  @has_new_rest = false
}

// The troubles end, and all that's owed has to come.
fn Story.end(edit self) {
  Peers.set_broken([])
  Peers.set_fatal([])
  for book in story_books() { Peers.put_book(book) }
  for who in Who.all { @chase(:resume(who)) }
  @wait_a_week()

  // At first they ask for nothing, so a lost book can come only as a replacement.
  patrons = @readers.map(reader => FakePatron { ..reader.patron, limit: 3, exclusions: [] })
  for at, patron in patrons {
    @readers[at].patron = FakePatron { ..patron, tastes: [], wishes: [] }
  }

  @read_until_nothing_comes()
  for reader in @readers {
    expect reader.books_missing().all(book => reader.has_read(book, @listed))
  }

  for at, patron in patrons { @readers[at].patron = patron }
  @read_until_nothing_comes()
  for reader in @readers {
    for book in story_books() {
      expect reader.has_read(book.id, @listed)
      expect reader.copies_of(book.id, @listed) >= reader.times_asked_again(book.id)
    }

    reader.check_history(run_command("show {reader.patron.id}").stdout)
  }
}

fn tell(days: [Day]) {
  with_library([], () => {
    var story = Story()
    for day in days { story.spend(day) }
    story.end()
  })
}

test "whatever happens the promises hold, and in the end every book is read" (days: Days) {
  set_time_limit(120s)
  tell(days)
}

test "a jam may cost a mended recording another week, and no more" {
  tell([
    Day { noon: :damage_fatally(2) },
    Day { morning: :give_back(:ada, 0), noon: :jam, has_mail: false },
  ])
}

test "a replacement that mail scraps is made again by the next run" {
  tell([
    Day {},
    Day {
      morning: :change_catalog(0, :standing_alone),
      noon: :give_back(:ada, 1),
      has_mail: false,
    },
    Day { morning: :lose(:bo, 1), noon: :give_back(:bo, 0), has_mail: false },
    Day { morning: :lose(:ada, 0), is_rushed: true },
  ])
}

// Generated stories seldom pair the right two books, so this tries each change to each book.
test "the promises hold when a record changes between a run and its mail" {
  set_time_limit(120s)
  pick = each(0..story_books().size)
  event = each(
    Event.toggle_has_read(:ada, pick),
    Event.change_catalog(pick, :deleted),
    Event.change_catalog(pick, :as_volume(1)),
    Event.change_catalog(pick, :as_volume(3)),
  )
  tell([Day { noon: event }, Day { morning: :give_back(:ada, 0) }])
}

test "the promises hold when a lost recording can't be sent, even if it was asked for again" {
  set_time_limit(120s)
  saga1 = 3  // among story_books()
  with_library([], () => {
    var story = Story()
    is_repeat = each(false, true)
    if is_repeat { story.live_through(:toggle_has_read(:ada, saga1)) }
    story.spend(Day { morning: :wish(:ada, saga1, again: is_repeat) })
    story.live_through(:change_catalog(saga1, each(Entry.withdrawn, Entry.deleted, Entry.garbled)))
    story.spend(Day { morning: :lose(:ada, 0) })
    expect story.readers[0].books_at(:at_home).has("retold1")
    story.end()
  })
}

// ## Stories in which cartridges are overdue

// Each is at or beside a limit.
table Gap      | days: Int {
  past_loan    | 43
  grace        | 28
  loan         | 42
  within_grace | 27
  overnight    | 1
  same_day     | 0
}

type Chase =
  | nothing
  | give_back_late(Who, Pick)
  | report_read_late(Who, Pick)
  | renew(Who, Pick, Gap)  // for the loan's own length, if that's no days
  | resume(Who)
  | change_loan(Who, Gap)

// Time passes before the letters and after them, and then there's a day like any other.
data Season {
  before: Gap = :past_loan,
  has_letters: Bool = true,
  after: Gap = :grace,
  morning: Chase = :nothing,
  day: Day = Day {},
  evening: Chase = :nothing,
}

type Seasons = List<Season> where it.size <= 8

fn Story.chase(edit self, chase: Chase) {
  match chase {
    :nothing => {}
    :give_back_late(who, pick) => @scan(who, :written_off, pick)
    :report_read_late(who, pick) => @report_read(who, :written_off, pick)
    :renew(who, pick, gap) => {
      name = @choose(who, :at_home, pick) else return
      due = @readers[Int(who)].renew(name, days_of(gap))
      option = if days_of(gap) is some(days) { " --days {days}" } else { "" }
      expect dispatch("renew {name}{option}") == ["Order {name} is due {due}."]
    }
    :resume(who) => if @readers[Int(who)].is_paused() {
      _ = dispatch("resume {who.name}")
      @readers[Int(who)].resume()
    }
    :change_loan(who, gap) => @readers[Int(who)].patron.loan_days = days_of(gap)
  }
}

fn days_of(gap: Gap) -> Int? {
  if gap.days == 0 { none } else { gap.days }
}

fn Story.remind(edit self) {
  var expected = List<Text>()
  for edit reader in @readers {
    Peers.put_patron(reader.patron)
    if reader.await_letter(Peers.orders) is some(letter) { expected.push(letter) }
  }

  result = run_command("remind")
  for edit reader in @readers { reader.hear(result.stderr, Peers.orders) }
  expect result.exit_code == 0
  expect result.stdout == if expected.is_empty() { "{nobody[0]}\n" } else { expected.join("\n") }
}

fn Story.spend_season(edit self, season: Season) {
  wait(24h * season.before.days)
  if season.has_letters { @remind() }
  wait(24h * season.after.days)
  @chase(season.morning)
  @spend(season.day)
  @chase(season.evening)
}

test "whatever is overdue the promises hold, and in the end every book is read" (seasons: Seasons) {
  set_time_limit(120s)
  with_library([], () => {
    var story = Story()
    story.spend(Day {})
    for season in seasons { story.spend_season(season) }
    story.end()
  })
}

// Generated stories seldom get so far, so this tries a late return at each step of a replacement.
test "the promises hold whenever a written-off cartridge comes back, even with a repeat" {
  set_time_limit(120s)
  crime1 = 6  // among story_books()
  day = each(
    Day { is_rushed: true },
    Day { has_mail: false },
    Day {},
    Day { noon: :report_lost(:ada, :on_shelf, 0) },
  )
  with_library([], () => {
    var story = Story()
    if each(false, true) {
      story.live_through(:toggle_has_read(:ada, crime1))
      for _ in 0..2 { story.live_through(:wish(:ada, crime1, again: true)) }
    }

    story.spend(Day {})
    story.spend_season(Season { day })
    if each(false, true) { story.spend_season(Season {}) }
    story.chase(:give_back_late(:ada, 0))
    story.work("mail")
    story.end()
  })
}

test "the promises hold whenever a missing cartridge is found to have been read, even a repeat" {
  set_time_limit(120s)
  crime1 = 6  // among story_books()
  day = each(
    Day { is_rushed: true },
    Day { has_mail: false },
    Day {},
    Day { noon: :report_lost(:ada, :on_shelf, 0) },
  )
  with_library([], () => {
    var story = Story()
    if each(false, true) {
      story.live_through(:toggle_has_read(:ada, crime1))
      for _ in 0..2 { story.live_through(:wish(:ada, crime1, again: true)) }
    }

    story.spend(Day {})
    place = each(Place.lost, Place.written_off)
    if place is :lost {
      story.spend(Day { ..day, morning: :lose(:ada, 0) })
    } else {
      story.spend_season(Season { day })
    }

    story.live_through(:report_read(:ada, place, 0))
    expect story.readers[0].orders_at(:read_and_lost) == ["ada-1"]
    if each(false, true) { story.work("mail") }
    story.end()
  })
}

// Leaves Ada with a cartridge in every place.
fn story_with_every_place() -> Story {
  var story = Story()
  story.live_through(:change_limit(:ada, 3))
  story.live_through(:change_limit(:bo, 0))  // so that the jam is hers
  story.spend(Day {})
  story.spend_season(Season { day: Day { is_rushed: true } })
  story.chase(:give_back_late(:ada, 1))
  story.chase(:report_read_late(:ada, 1))
  story.spend(Day { noon: :scan(:ada, :on_shelf, 0) })
  story.spend(Day { morning: :jam, noon: :give_back(:ada, 0) })
  story.spend(Day { morning: :wish(:ada, 6, again: true) })
  story.spend(Day { morning: :lose(:ada, 0), has_mail: false })
  story.spend(Day { morning: :wish(:ada, 7, again: true), is_rushed: true, has_mail: false })
  expect Place.all.all(place => story.choose(:ada, place, 0) is not none)
  story
}

test "the promises hold when a cartridge is scanned or reported lost, wherever it is" {
  set_time_limit(120s)
  with_library([], () => {
    var story = story_with_every_place()
    place = each(Place.all)
    story.live_through(
      each(
        Event.scan(:ada, place, 0),
        Event.report_lost(:ada, place, 0),
        Event.report_read(:ada, place, 0),
      )
    )
    if each(false, true) { story.work("mail") }
    story.end()
  })
}
