# Reviews

Bugs 1, 3, 5 and 6 have since been mended. So have the exclusions that missed a curly apostrophe, an
odd space or a direction mark, and the cartridge that was overwritten after a stray scan.

## 2027-01-08, at fc6781d

I ran the built program against stand-in servers. To pass time, I moved the dates in a scratch
ledger back, as test/overdue.py does. Below, S1a and S1b are two recordings of volume 1 of a series,
in that order in the catalog, and S2 is volume 2. Unless it says otherwise, books are 100 MB, Ada's
cartridge is 200 MB and her limit is 1. Copies finish at once.

### Bugs, worst first

**1. One bad recording keeps a lost book, or the rest of a series, from a patron who takes over a
week to return a cartridge, though a good recording is there.**
- Input: Ada's tastes are the series and a subject with 40 books, T0 to T39. ada-1 has S1a and T0,
  and is mailed and then `lost`. From then on the duplicator leaves S1a off, and could copy S1b.
  `run` and `mail` are run daily, and she returns each cartridge after 14 days.
- Right: she gets S1b. By rule 6 a lost book is sent again "in whichever recording", and NOTES.md
  says that one which is set aside is replaced by another.
- Seen: in 140 days, all 11 further orders asked for S1a and were mailed half empty. None had S1b.
  The runs said only that she "can't have S1a: it keeps failing to load".
- It needs no loss. Make the three recordings 200 MB and her cartridge 300 MB, and give her the
  subject and a wish for S2. In 140 days she got neither S1b nor S2, against rule 9, and S2 wasn't
  reported when S1a was. With returns after 6 days, S1b came on her third cartridge and S2 on her
  fourth.

**2. One `again` wish gets two copies, depending on the order of the wishes.**
- Input: the catalog has S1 and S2. Ada read them before the ledger began, and they aren't in her
  `has_read`. Her wishes are S2 `again`, and then S1 `again`. Do `run`, `mail`, `lost ada-1 --read`,
  `run` and `mail`.
- Right: ada-1 has S1 and S2, and nothing follows, as happens with the wishes swapped. By rule 1,
  "Asking once gets one copy". By rule 13, no new list has those books unless she asks again.
- Seen: ada-1 has S1 and S2, and list 2 sends her S1 again on ada-2. It also happens when the wish
  for S2 is a plain one, and ada-1 is returned as usual.

**3. A list gives an address for a cartridge that's known to have been overwritten.**
- Input: Ada wishes for A, and excludes V's subject. ada-1 is loaded on C-ada-1, and its list is
  saved but not printed (`mail >/dev/full`). The next run orders V for Bob, and the duplicator
  reports bob-1 on C-ada-1 too. `reprint 1` rightly says "Don't mail this: another order has its
  barcode". Then V is added to Bob's `has_read`, and `mail` is run.
- Right: list 1 still has no address for ada-1. NOTES.md says so of a barcode that has since been
  used for a waiting order, "even if the earlier list was never printed".
- Seen: `mail` scraps bob-1, saying "Erase cartridge C-ada-1", and lists C-ada-1 with Ada's address
  and book A. She'd be sent a blank cartridge, or the book that she excludes.

**4. A wish for one recording is silently met with another.**
- Input: Ada wishes for S2, and then S1b.
- Right: she gets S1b and S2. NOTES.md says that "a wish is for the recording that it names".
- Seen: ada-1 has S1a and S2. After its return the run has "nothing to send", and nobody is told
  about S1b. She gets S1a even when S1b is wished for ahead of S2, or S1a only suits a taste, if S1b
  is 200 MB and an earlier wish has half filled the cartridge. That was with a second place free.

**5. `lost` promises a replacement that won't come.**
- Input: the ticket's case 4. ada-1 has S1 and is lost, and its replacement ada-2 is listed. Then do
  `lost ada-1 --read` and `lost ada-2`.
- Right: the staff aren't told that S1 will be sent, since it now counts as read.
- Seen: "Order ada-2 is lost. The next run puts its books ahead of any others:", and S1. The next
  run rightly orders S2 alone.

### For the owner to decide

These look deliberate, and README.md or NOTES.md names or implies each. I saw each one, and it could
hurt a patron.
- Two authors' series with one name count as one. A patron who had read the other author's volume 1,
  and wished for volumes 1 and 2, was ordered just volume 2, with no warning.
- Two recordings of a book that's in no series count as two books. Both went on one cartridge.
- An id in `has_read` that the catalog never had doesn't stop a new recording of that volume.
- `lost --read` takes a cartridge whose list was never printed, and can't be undone. The next list
  had volume 2, for a patron who was never sent volume 1.
- A cartridge whose only list said "Don't mail this" gets its patron a reminder. If it's scanned, it
  counts as read, and the next volume is ordered.
- A replacement whose list was saved but never printed is still given an address after `lost --read`.
- A plainly lost cartridge that's scanned is still replaced, even if nothing was ordered yet.
- An order that the duplicator answers with 400 keeps its place for as long as that lasts, even once
  its book is withdrawn. `lost` refuses it, so a patron whose limit is 1 gets nothing.
- Three bad recordings, with runs 8 days apart, kept a fourth wish away for all of 12 runs. A jam
  that fails a good book twice alone keeps it away for a week.
- One return with `"order": null` stops `run` and `mail` for everyone.
- A catalog that lacks a book for one reading scraps the loaded cartridge that has it.
- An old copy of the ledger is believed, and listed ada-1 again with no warning.

### Tried, with no bug found

- `lost --read` on cartridges that were out, lost, written off, on the shelf and back, repeated, and
  during a pause. The last day before a reminder and a write-off, and the first day of each.
- Ids and cursors with slashes, spaces and URL marks, control characters in titles, null, missing and
  huge fields, replies that were cut short, odd values of `--wait`, and an order whose call hangs.
- A ledger that's cut short, empty or a link out of its folder (each is refused), and output that's
  closed or full.
- Twenty rounds of up to twelve commands at once, with kills, lost replies and bad recordings. The
  limits, the series' order and single copies held over 1,840 orders.
- 100,000 books and 10,000 patrons (`run` took 13 to 16 s), a series of 500 volumes, a limit of 999,
  and a taste whose 100,000 books are all excluded.

## 2027-01-08, again, at 094b029

The code is the same, so I looked where the review above didn't, and go on with its numbers. I also
ran the built program against stand-in servers, and moved a scratch ledger's dates to pass time.
Unless it says otherwise, books and cartridges are 100 MB, limits are 1 and copies finish at once.

### Bugs, worst first

**6. Renaming or renumbering a series sends a book twice, or out of order, if a recording that the
patron read has left the catalog.**
- Input: the series "Barset" has S1a, S2 and S3. Ada wishes for S1a, is mailed it and returns it.
  The catalog drops S1a for S1b, and she's rightly mailed S2, which she returns. Then the series is
  renamed "Barsetshire" on all three of its records. Do `run` and `mail`.
- Right: she gets S3, as she does with no renaming, or with S1a kept as withdrawn. By rule 1 she
  never gets a book twice, and NOTES.md says that one which has left "still counts as had and as
  read".
- Seen: list 3 sends her volume 1 again, as S1b, with no warning. If there's no S1b, her series
  stops instead: the run says only that "there's nothing to send".
- Or once she has returned S1a, keep the name, add a prequel as volume 1, and make S1b and S2
  volumes 2 and 3. She's mailed S1b, which she has read, and not the prequel, against rules 1 and 2.

**7. If a backup is put back while `mail` is printing, later lists are never printed.**
- Input: ada-1 is loaded. Copy the ledger, and start `mail` with its output on a full pipe, as with
  a stalled printer. Put the copy back, and then drain the pipe. Bob wishes for A. Do `run` and
  `mail`.
- Right: the list has bob-1, as it does if the copy is put back just after the first `mail` ends.
  Or that `mail` refuses the replaced ledger. NOTES.md says that a list which may not have been
  printed is printed by the next `mail`.
- Seen: this `mail` and the next say "There's nothing to mail", and all exit with 0. But `show bob`
  has bob-1 as out and due in 42 days, on a list that never printed it. With a copy that was three
  lists behind, the next three lists were all lost so.

**8. In a busy library, `run` goes on long after `--wait` is over.**
- Input: 100,000 books of 200 MB, and 1,000 patrons with a limit of 3 and 2,000 MB cartridges, who
  each like an author of 100 books. The duplicator answers in 50 ms and finishes two orders a
  second, in turn. One recording in 50 fails its order outright. Do `run --wait 1m`.
- Right: it stops soon after a minute, and leaves the rest to the next run, as the option's help
  says. With no bad recordings it took 68 s.
- Seen: it was still going when I killed it at 9 minutes. By then it had asked the duplicator about
  an order 78,807 times, and read the whole catalog 30 times. With one in 100, it took 406 s.

**9. Of two commands at once, the slower scraps a good cartridge that the other has just loaded.**
- Input: start `mail`, and let the server be slow to answer its `GET /patrons`. Meanwhile book N is
  added to the catalog, Ada wishes for it, and a `run` loads it on ada-1.
- Right: ada-1 is listed, or left for the next `mail`. N has been in the catalog ever since before
  its order, and README.md says that it's safe to run several commands at once.
- Seen: "Order ada-1 is scrapped, as N isn't in the catalog. Erase cartridge C-ada-1." A slow `run`
  does the same.

**10. `run` panics if a backup is put back just before a repair.**
- Input: copy the ledger before Ada's first run. In that run ada-1 fails. Put the copy back while
  the run is reading the catalog again.
- Right: it says that the ledger was replaced, with one of README.md's exit codes.
- Seen: "stopped: MissingKey at src/run.stet:183", a stack trace, and exit code 101.

**11. A book can be set aside with no report.**
- Input: Ada's cartridge is 200 MB, and her taste suits A, G and H. A is left off ada-1, which is
  mailed and returned. It's left off ada-2 too, and the catalog then answers 503 until that run ends.
- Right: the staff are told that A "keeps failing to load". NOTES.md says that the run which records
  it "says so, even if nobody wished for the book".
- Seen: that run says only that ada-2 couldn't load A, and that repairs must wait. The next run says
  nothing of A.

### For the owner to decide

I saw each of these. They look deliberate, or the servers are partly at fault, but each could hurt
a patron.
- An exclusion silently misses a name that differs only by a doubled or no-break space inside it, a
  curly apostrophe (O'Brian and O’Brian), an invisible direction mark, or Turkish case (IŞIK and
  Işık). The book was ordered each time.
- A list gave Ada's address for a cartridge that bob-1 had overwritten with a book that she
  excludes, in two more ways than bug 3. In one, bob-1 had a stray scan while it was on order, and
  was then reported on her barcode. In the other, it finished after the run had stopped waiting.
- A list that was saved but never printed isn't checked for series order again. With a mistaken
  volume 1 taken out of `has_read`, its first printing still sent volume 2.
- A recording that the duplicator always loads out of turn is never set aside. Ten runs scrapped 30
  cartridges, and the patron's two good wishes weren't mailed, despite rule 9.
- If the first 32 orders are always answered with 403, say for one restricted book, the duplicator
  never hears of any order behind them.
- A cartridge that was held for want of its patron's record, and first got an address 50 days later,
  was overdue that same day, and `remind` printed its letter.
- Direction marks, as in Hebrew or Arabic text, are printed as "�" in a name or an address. One in a
  series' name leaves the book out, and so does a volume numbered 0 or 1.5.
- One title with a byte that isn't UTF-8 stops `run` for everyone.
- An empty list of patrons is believed, unlike an empty catalog. `run` exits with 0 and no warning.
- After `lost` for a cartridge with an excluded book, as README.md advises, runs still said 400 days
  later that the patron "can't have" it. Such lines could bury those that need the staff.

### Tried, with no bug found

- 600 random stories with one bad recording that's left off, fails its order or does either. They had
  jams, both kinds of loss, an `again` wish, copies that outlast the wait, and runs 2 to 15 days
  apart. Each volume had one recording. Every book that could come did, once and in order.
- Ledgers that builds of db76c01 and 822bb12 wrote, through `lost --read`, a reminder and a
  write-off. Those builds then refused them.
- A duplicator that limits its rate, fails every first call, asks for an hour's wait, speaks
  HTTP/1.0, or adds fields or states. Redirects, and a login page in place of the catalog.
- Patrons named ada, ADA, ada-1 and -5 together, exclusions with two keys, German and Greek case, and
  one barcode that's reused after each return.
- SIGINT, SIGTERM and SIGHUP during a wait and a stalled printing, and a data folder that's a link.
- Patrons with 5,000 books read and 1,000 wishes, or some 500 orders each, a 1 TB cartridge, and a
  volume numbered 2^62. The runs that I timed took at most about a second.
