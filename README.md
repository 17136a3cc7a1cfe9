# Talking Book Dispatch

A talking book library mails its blind patrons reusable cartridges, each loaded with several
recorded books. `dispatch` is the command that the library's staff run to keep those cartridges
coming. It chooses each patron's next books, has them copied, and prints a list of what to mail to
whom. It also repairs orders that fail, chases overdue cartridges and replaces lost ones.

It works with two servers. The *circulation server* has the catalog, the patrons and the returns,
and the *duplication server* copies books onto cartridges. `dispatch` keeps its own record of every
order in a file, the *ledger*.

It's built around three promises. A patron doesn't get a book twice, unless they ask or it was lost.
A later volume isn't sent ahead of an unread earlier one. A patron's cartridges, out and on order,
stay within their limit. [What's proved](#whats-proved) says exactly how far those are proved, and
[Known limits](#known-limits) says where the program falls short.

## Try it

You need Stet and Python 3. test/demo.py stands in for both servers, with four books and one patron,
and stops by itself after ten minutes. Run this from the project's folder:

    stet build -o tmp/dispatch
    export PATH="$PWD/tmp:$PATH"
    python3 test/demo.py &
    sleep 2

    export CIRCULATION_URL=http://127.0.0.1:8765/circulation CIRCULATION_TOKEN=circulation-token
    export DUPLICATION_URL=http://127.0.0.1:8765/duplication DUPLICATION_TOKEN=duplication-token
    export DISPATCH_DATA="$(mktemp -d)"

    dispatch init
    dispatch run
    dispatch mail

`init` starts an empty ledger, and prints nothing. Ada has wished for the second volume of a series,
so `run` orders a cartridge with the first two, and waits until it's copied:

    Order ada-1 is for Ada Byron, with 2 books.
    Order ada-1 is on cartridge C-ada-1.
    0 orders are still being copied.

`mail` then prints the mailing list, and counts the cartridge as out:

    Mailing list 1: 1 cartridge

    Cartridge C-ada-1, order ada-1
    To:
      Ada Byron
      1 Quay Street
      Dover
    Books:
      DB101 The Warden
      DB102 Barchester Towers

    End of mailing list 1.

## Running it in a library

Build it with `stet release -o out/dispatch`, and put the folder out/ on your PATH. Set the four
variables above to your own servers' addresses and tokens, and run `init` once. The daily job is
`run` and then `mail`. Mail a cartridge only when a list has it, with an address.

| Command | What it does |
|-|-|
| `dispatch init` | Starts an empty ledger. |
| `dispatch run --wait 30m` | Orders what's due, and waits for the copies, by default for 10 minutes. The next run picks up the rest. |
| `dispatch mail` | Prints a list of the loaded cartridges, which then count as out. |
| `dispatch reprint 1` | Prints list 1 again. |
| `dispatch remind` | Prints a letter to each patron who has an overdue cartridge. |
| `dispatch renew ada-1` | Moves a cartridge's due date. `--days 30` makes that 30 days from today. |
| `dispatch lost ada-1` | Records a cartridge as lost, so that the next run replaces it. |
| `dispatch lost ada-1 --read` | Records it as lost after it was read, so that it isn't replaced. |
| `dispatch resume ada` | Ends a patron's pause. |
| `dispatch show ada` | Lists a patron's orders. |

The ledger is in the folder that `DISPATCH_DATA` names, or ./data. It's the only record of what has
been sent, so back it up after each command: an old copy would send books again and reuse order
names. Put a backup back only while no command is running.

The exit code is 1 if a command is refused, 2 for a bad option or setting, and 3 if a server, a
record or the disk kept it from finishing. You can run any command again, or several at once,
without doubling an order. The known limits say what else can go wrong then.

## The servers

Both servers speak JSON, and take a bearer token. An address has to be https, unless it's on this
machine. An answer has to come within 10 seconds and be at most 16 MB, so a large catalog needs
pages.

| Circulation | Answers |
|-|-|
| `GET /books`, `GET /patrons` | `{"items": […], "next": "…"}`. If there's a `next`, `?cursor=` asks for that page. |
| `GET /returns?after=N` | `{"items": [{"id": 8, "order": "ada-1"}]}`: some of those after N, with rising ids from 1, or none at the end. |

This is a book's record, in which `series` and `withdrawn` are optional. Volumes are numbered with
whole numbers from 1.

    {"id": "DB102", "title": "Barchester Towers", "megabytes": 150, "authors": ["Anthony Trollope"],
     "subjects": ["classics"], "series": {"name": "Barsetshire", "volume": 2}, "withdrawn": false}

This is a patron's record, in which `loan_days`, `tastes`, `wishes`, `again` and `has_read` are
optional. `limit` is how many cartridges they may have, and `loan_days` is from 1 to 365. A taste or
an exclusion names an `author`, a `subject` or a `series`. A wish that says `again` asks for a book
even if they've had it. `has_read` has the ids of books read some other way.

    {"id": "ada", "name": "Ada Byron", "address": ["1 Quay Street", "Dover"],
     "limit": 2, "cartridge_megabytes": 400, "loan_days": 42,
     "tastes": [{"author": "Anthony Trollope"}], "exclusions": [{"subject": "violence"}],
     "wishes": [{"id": "w1", "book": "DB102", "again": false}], "has_read": []}

| Duplication | Answers |
|-|-|
| `PUT /orders/NAME` with `{"books": ["DB101", "DB102"]}` | The order's state. Repeating it makes no second cartridge. A 422 counts as `failed`. |
| `GET /orders/NAME` | The order's state, or 404. |

The state is `{"state": "working"}`, `{"state": "failed"}` if no cartridge was made, or
`{"state": "done", "cartridge": "C-ada-1", "loaded": ["DB101"]}`. `loaded` keeps the order that was
asked for, and leaves out any book that couldn't be copied. The duplicator writes the order's name
on the cartridge, for the returns desk to scan.

## What goes on a cartridge

A cartridge is filled with replacements first, then wishes, then the books of a failed order, then
series that the patron has begun, and then their tastes in turn. A loaded cartridge waits *on the
shelf* until `mail` lists it. If it turns out that it mustn't be mailed, it's *scrapped*: its books
can be ordered again, and the staff are usually told to erase it. `run` also reports wishes that
can't be met, and patrons who have nothing to read.

A list that's printed again may say "Don't mail this" and why, such as a newer exclusion. If you
still have a cartridge with an excluded book, record it with `lost`. A return would count it as
read.

If the duplicator reports an order on a barcode that's on record as loaded, the earlier copy has
been overwritten, whatever becomes of the new order. If it's on the shelf it's scrapped and
replaced, and if it's listed, no later printing has its address.

## When a cartridge doesn't come back

A cartridge is due 42 days after its list is made, or the patron's `loan_days`, and is overdue from
the next day. Days are UTC dates. `show` gives the date, and that of any reminder.

**Run `remind` regularly, since nothing is written off without a reminder.** It prints one letter
for each patron, with their overdue cartridges that haven't had one:

    Reminder
    To:
      Ada Byron
      1 Quay Street
      Dover
    Please send these back, or ask to renew them:
    Cartridge C-ada-1, order ada-1, due 2027-02-18
      DB101 The Warden
      DB102 Barchester Towers
    End of reminder.

A letter counts once it's printed whole. After an interruption, the next `remind` may repeat some.

- **Renewing.** `renew` makes a cartridge that's out due 1 to 365 days from today, by default its
  first loan's length, unless it's due later already. It cancels the reminder.
- **Writing off.** `run` writes off a cartridge that's still out 28 days after its reminder. That
  frees its place, and its books are replaced as lost ones are.
- **Late returns.** A written-off cartridge that's scanned is "returned late", and its books count
  as read. A replacement is scrapped once it's loaded, unless it's on a list already.
- **Pausing.** After three write-offs since a patron's last return, nothing is ordered or newly
  listed for them, and each run says so. A return ends the pause, and so does `resume`.

`lost ORDER` lists the books that will be replaced. It leaves out any that the ledger shows as read,
in whichever recording, unless this copy was for an `again` wish that's still unmet. If none is
left, it says that they won't be sent again.

**If the patron had finished a cartridge that's gone, use `lost ORDER --read`.** It takes one that's
out, lost or written off, but not one that was never mailed. `show` then calls it "lost after
reading", which can't be undone, and a scan doesn't change. Its place is free, and its books count
as a returned cartridge's do, so their series go on and they aren't replaced. A replacement that's
ordered already is treated as after a late return. A pause and the count of write-offs stay as they
are.

A ledger from before due dates still opens, and its cartridges that are out are due 42 days after
they were ordered. Once this version has saved a ledger, earlier versions can't read it.

## When a copy fails

A book that's left off a cartridge twice is set aside for that patron, and `run` normally reports
that "it keeps failing to load". Failures count however far apart they are. The book gets a *weekly
try*: it's ordered again a week after its latest failure was recorded, until it's mended or
withdrawn. That try sits out an order if it would keep crowding out an *awaited* book, which is one
that's wished for, is a replacement or is in a series.

Wherever another recording of that volume would be chosen during the week, it's chosen after it too:
as a replacement, for a series or a taste, or ahead of a later volume. If all that could be sent
have been set aside, the one whose latest failure is oldest is tried once its week is over, and ties
go by the catalog's order. A wish for just the bad recording brings no other.

When an order fails outright, the duplicator doesn't say which book is at fault, so **the order is
halved until the book is alone.** The first failure brings the same books again. From a book's
second failure on, it goes only in an order half the size of its last failed one, rounded down. A
book that fails twice alone is set aside as above. If a book that failed alone loads after all, the
machine was at fault, and the patron's orders go back to full size. Until then the good books come
on smaller cartridges, so they take a few more mailings.

## How names are matched

Authors, subjects and series are compared without regard to case, spaces at the ends, or whether an
accented letter is one character or two. ‘ and ’ count as ', the direction marks U+200E and U+200F
are ignored, and any run of plain or no-break spaces (U+00A0) counts as one space.

**Any other difference makes a different name, which an exclusion misses.** Excluding `Patrick
OBrian` doesn't keep away `Patrick O'Brian`. The same goes for accents, dashes, other spaces such as
the narrow U+202F, and Turkish case (IŞIK and Işık), so exclude each such spelling. A book's record
can't be read if its series' name has a direction mark.

## When a series is renamed or renumbered

The ledger notes each recording's volume, so one that leaves the catalog still counts as read. It
follows the recordings that were last noted in its series and are still in the catalog, if they all
have one series name and their numbers have all moved by one amount. If any of them has changed, the
`run` or `mail` that notes this says so, once (`mail` on standard error):

    Check S1a: it has left the catalog, and its series has changed.

**Otherwise it stays as noted, and a book could be sent twice or skipped.** That happens if a series
is split, if a volume is put into its middle, or if the new number would be below 1. It happens with
no `Check` line if none of the series' recordings has stayed. The remedy is to list the recording
again as `withdrawn`, with its right series and volume. Do that before the next `mail`, or better,
along with the change, since the command that prints the line goes on as usual.

## Known limits

Wishes and series:
- One `again` wish can bring two copies, if a later volume that's wished for first brings that book
  along as an earlier one.
- A wish for one recording can be met silently with another recording of that volume.
- A list that was saved but never printed isn't checked again for series order.
- An exclusion misses a name that's spelled differently, and a series that's split or has a volume
  put into its middle can send a book twice or skip one. The two sections above give the remedies.

Copies that fail:
- A book can be set aside with no report, if the run can't read the catalog again just then.
- A recording that always loads out of turn is never set aside, and can hold up other books.
- A weekly try can crowd out a large book that's in no series and only suits a taste.
- Several bad recordings can use up all of a patron's tries, if runs are a week or more apart. That
  takes three, or two if each copy outlasts the wait. Withdraw the ones that `run` reports.
- A jam looks just like a bad recording, so a good book that it fails twice alone waits a week.
- With many repairs, `run` goes on long after `--wait`.

Commands and servers:
- **`mail` can't know of a copy that no run has recorded,** which may have overwritten a cartridge.
  So if a run ends with orders still being copied, run again before you mail.
- Of two commands at once, a slow one can scrap a good cartridge with a newly added book.
- Putting a backup back during a command can lose mailing lists, whose cartridges then count as out
  without being printed. It can also crash a run, with exit code 101.
- An empty list of patrons is believed, and one title that isn't UTF-8 stops a run for everyone.
- A listed cartridge that's held for want of a record can be overdue before it gets an address.

## What's proved

Stet's compiler proves the rules below for every input, and a test only tries some. In short, the
three promises and the rules on exclusions and loans are proved of each change to a patron's account
in the ledger. Talking to the servers, choosing books and printing are only tested.

src/promises.stet defines the terms:
- A cartridge is **mailed** once it's on a saved list, even if that was never printed or said "Don't
  mail this".
- A book is **read** if it's in `has_read`, or its cartridge is returned, returned late or lost
  after reading. **Lost** means plainly lost.
- Two recordings of one volume are **one book**, as the catalog stands at that command. A book that
  has left the catalog is the volume that the ledger last noted. Outside a series, each recording
  counts as a different book.

**What's sent**
- A book is ordered only if the patron hasn't had it and it isn't on its way, or if they've asked
  for it again and have no copy out or on order. Lost and written-off copies don't count as had.
- A copy that's ordered for an `again` wish is the only one sent for it, unless it's lost or written
  off. But a first copy that's ordered for another reason doesn't meet the wish, so asking once can
  bring two.
- A cartridge isn't mailed if it has a book twice, or one that's out already, or one that the patron
  has read, unless that was ordered for an `again` wish that's still unmet. A replacement can still
  go out before the first cartridge is recorded as returned late or lost after reading.
- A volume is neither ordered nor mailed unless each earlier one is read, or ahead of it on that
  cartridge.
- An excluded book is neither ordered nor mailed. If a patron has exclusions, a list gives their
  address only when the catalog has all of the order's books, and none is excluded.
- A list gives no address for a cartridge if the ledger that it's printed from has a later copy on
  that barcode. That copies are numbered in the order of their reports is only tested.
- No order is larger than the patron's cartridge.
- An order never takes the cartridges out and on order past the limit, and nothing else adds to
  them. Mailing never takes those that are out past the limit.
- The inspection before mailing refuses a cartridge only for a second copy, a volume out of order,
  an excluded book or one that the catalog lacks. A new order would pass it, if nothing changed.

**What's recorded**
- When a copy is accepted, its record has exactly the books that the duplicator reported loading.
- No command removes an account or an order, or moves an order back a stage. A loaded order keeps
  its books. One that's returned, returned late, lost after reading, failed or scrapped never
  changes again. A lost one can only become lost after reading, and a written-off one only that or
  returned late.
- Only `mail` marks an order as mailed, and only plain `lost` marks it as lost. No order counts as
  read unless it was mailed.
- Only `lost --read` marks an order as lost after reading. It takes just those that were mailed, and
  are out, lost or written off.
- An order is marked as returned only if it was out and a new return names it. The same goes for a
  written-off one that's marked as returned late. The ledger keeps the highest id among the returns
  that it has recorded, and only a higher one is new.
- Marking a list as printed marks no later one.
- When a catalog is noted, a recording that has left it follows its series just if the rest have
  moved as one and its new number is one that a volume can have. It's picked out for the staff to
  check just if any of the rest has changed. That the line is then printed, once, is only tested.

**Overdue cartridges**
- A mailed cartridge is due in its patron's `loan_days`. Only `renew` moves that date: to the days
  asked for or else the first loan's length, unless it's later already. It cancels any reminder, and
  refuses just the orders that aren't out.
- Only `remind` records a reminder, and only for a cartridge that's out, is overdue and has none.
- Only `run` writes off a cartridge, and only while it's out, with a reminder on record from at
  least 28 days before. That a reminder on record was really printed that day, and wasn't overtaken
  by a renewal during the printing, is only tested.
- Nothing is ordered or mailed for a patron whose count of write-offs is three or more. Each
  write-off adds one. The count restarts when a cartridge that was out or written off comes back, or
  when `resume` finds it at three or more, and nothing else changes it.

**The order of each command's steps**
- `run` records returns before it writes anything off, and looks for write-offs before it orders.
  `lost --read` records returns first too.
- Once a run has polled the duplicator, it reads the catalog and the patrons again before it orders
  anything or scraps a cartridge that fails inspection. Between each reading and any order, it looks
  up in the ledger which volumes the books that have left the catalog were.
- `mail` and `reprint` ask for the returns after the catalog and the patrons, and before they mail
  or list anything.

**Where the proofs stop.** They take as given the catalog, patron, returns, order and date that a
command hands to each rule. That it hands over the right ones, from the servers' latest answers, is
only tested. So are the matching of names, as in exclusions, which lists and letters are printed,
the bytes in the file, the lock between commands, and the rest of what's sent to the duplicator and
printed. The rules speak of the books on an order's record, which an overwritten cartridge no longer
holds. Apart from the one on keeping history, they cover changes that are made through an account's
methods, as all are now.

## What's only tested

- That books do get sent, which ones are chosen, and that failed, lost and written-off ones are sent
  again.
- That every overdue cartridge gets its letter, what that says, and that a kill or a failing printer
  skips none. That a run writes off all that it should, and scraps a replacement that isn't needed.
- That a cartridge which is lost after reading begins its series, and what either kind of `lost`
  prints.
- That older ledgers open, keep their series, and show which cartridges were overwritten.
- That one recording which is left off or fails its orders is found and reported, and keeps no other
  book away however far apart the runs are, apart from the known limits. That the books come after a
  jam. That a good recording of the same volume comes in its place, and then the rest of the series,
  however long cartridges are kept.
- That orders on the shelf which share a barcode or are overwritten are scrapped and replaced, and
  that an empty catalog isn't believed.
- Reading the servers, saving the ledger and printing the lists. That every return is recorded, and
  that `mail` notes each book's volume before it decides.
- All the promises from the reader's side, in generated stories of two patrons. The catalog and
  their records change between commands, returns are stray, doubled or late, and cartridges are
  lost before mailing, after it and after reading, or are kept through reminders, renewals,
  write-offs and pauses.
- That a record which is unreadable for a while wastes no cartridge, that every cartridge is listed
  with an address once its records are back, and that orders which the duplicator refuses hold up no
  others.
- That kills, power cuts, lost replies and commands that run at once neither double an order nor
  strand one. These run the whole program against simulated servers.
- Size. With 100,000 books and 10,000 patrons, a run that ordered 30,000 cartridges took about half
  a minute, and 10,000 letters took a few seconds. The ledger grows by about 380 bytes an order, has
  about 30 for each book in a series, and is read and written whole. Memory grows with it, and
  peaked at about 725 MB with 150,000 orders.

## What's checked as it runs

- The ledger's checksum, each time that it's read.
- That a cartridge is loaded and on the shelf, when it's mailed or scrapped from there.

## Finding your way in the code

`stet test` runs the tests, and `stet prove` proves the claims. NOTES.md has the rules that must
always hold, and the finer ones that this page leaves out.

| In src/ | What's there |
|-|-|
| main, run, mail, remind, renew, lost, resume | The commands. `run` uses polling and repair, and `mail` uses recheck and printout. |
| ledger, account, loan, desk | The ledger, and the changes that are made to it. |
| choose, draft, faults, retry, stuck | Which books are ordered, and why some can't be. |
| copies, series, inspect, barcodes | Whether a book is due, and whether a loaded cartridge may be mailed. |
| circulation, duplication, catalog, patron | The two servers, and their records. |
| promises | The terms that the claims use. They share no code with what they judge. |
| scenes/ | Tests of the whole program on a simulated machine, in a file for each topic. |

The scripts in test/ run the built program, and `stet test --scripts` includes them.
