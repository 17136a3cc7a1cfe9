# Reviews

## 2027-01-08, at fc6781d

I ran the built program against stand-in servers. To pass time, I moved the dates in a scratch
ledger back, as test/overdue.py does. Below, S1a and S1b are two recordings of volume 1 of a series,
in that order in the catalog, and S2 is volume 2. Unless it says otherwise, books are 100 MB, Ada's
cartridge is 200 MB and her limit is 1. Copies finish at once.

### Bugs, worst first

**1. One bad recording keeps a lost book, or the rest of a series, from a patron who takes over a
week to return a cartridge, though a good recording is there.**
- Input: Ada's tastes are the series and a subject with 40 books, T0 to T39. ada-1 has S1a and T0,
  and is mailed and then `lost`. From then on the duplicator leaves S1a off, and could copy S1b.
  `run` and `mail` are run daily, and she returns each cartridge after 14 days.
- Right: she gets S1b. By rule 6 a lost book is sent again "in whichever recording", and NOTES.md
  says that one which is set aside is replaced by another.
- Seen: in 140 days, all 11 further orders asked for S1a and were mailed half empty. None had S1b.
  The runs said only that she "can't have S1a: it keeps failing to load".
- It needs no loss. Make the three recordings 200 MB and her cartridge 300 MB, and give her the
  subject and a wish for S2. In 140 days she got neither S1b nor S2, against rule 9, and S2 wasn't
  reported when S1a was. With returns after 6 days, S1b came on her third cartridge and S2 on her
  fourth.

**2. One `again` wish gets two copies, depending on the order of the wishes.**
- Input: the catalog has S1 and S2. Ada read them before the ledger began, and they aren't in her
  `has_read`. Her wishes are S2 `again`, and then S1 `again`. Do `run`, `mail`, `lost ada-1 --read`,
  `run` and `mail`.
- Right: ada-1 has S1 and S2, and nothing follows, as happens with the wishes swapped. By rule 1,
  "Asking once gets one copy". By rule 13, no new list has those books unless she asks again.
- Seen: ada-1 has S1 and S2, and list 2 sends her S1 again on ada-2. It also happens when the wish
  for S2 is a plain one, and ada-1 is returned as usual.

**3. A list gives an address for a cartridge that's known to have been overwritten.**
- Input: Ada wishes for A, and excludes V's subject. ada-1 is loaded on C-ada-1, and its list is
  saved but not printed (`mail >/dev/full`). The next run orders V for Bob, and the duplicator
  reports bob-1 on C-ada-1 too. `reprint 1` rightly says "Don't mail this: another order has its
  barcode". Then V is added to Bob's `has_read`, and `mail` is run.
- Right: list 1 still has no address for ada-1. NOTES.md says so of a barcode that has since been
  used for a waiting order, "even if the earlier list was never printed".
- Seen: `mail` scraps bob-1, saying "Erase cartridge C-ada-1", and lists C-ada-1 with Ada's address
  and book A. She'd be sent a blank cartridge, or the book that she excludes.

**4. A wish for one recording is silently met with another.**
- Input: Ada wishes for S2, and then S1b.
- Right: she gets S1b and S2. NOTES.md says that "a wish is for the recording that it names".
- Seen: ada-1 has S1a and S2. After its return the run has "nothing to send", and nobody is told
  about S1b. She gets S1a even when S1b is wished for ahead of S2, or S1a only suits a taste, if S1b
  is 200 MB and an earlier wish has half filled the cartridge. That was with a second place free.

**5. `lost` promises a replacement that won't come.**
- Input: the ticket's case 4. ada-1 has S1 and is lost, and its replacement ada-2 is listed. Then do
  `lost ada-1 --read` and `lost ada-2`.
- Right: the staff aren't told that S1 will be sent, since it now counts as read.
- Seen: "Order ada-2 is lost. The next run puts its books ahead of any others:", and S1. The next
  run rightly orders S2 alone.

### For the owner to decide

These look deliberate, and README.md or NOTES.md names or implies each. I saw each one, and it could
hurt a patron.
- Two authors' series with one name count as one. A patron who had read the other author's volume 1,
  and wished for volumes 1 and 2, was ordered just volume 2, with no warning.
- Two recordings of a book that's in no series count as two books. Both went on one cartridge.
- An id in `has_read` that the catalog never had doesn't stop a new recording of that volume.
- `lost --read` takes a cartridge whose list was never printed, and can't be undone. The next list
  had volume 2, for a patron who was never sent volume 1.
- A cartridge whose only list said "Don't mail this" gets its patron a reminder. If it's scanned, it
  counts as read, and the next volume is ordered.
- A replacement whose list was saved but never printed is still given an address after `lost --read`.
- A plainly lost cartridge that's scanned is still replaced, even if nothing was ordered yet.
- An order that the duplicator answers with 400 keeps its place for as long as that lasts, even once
  its book is withdrawn. `lost` refuses it, so a patron whose limit is 1 gets nothing.
- Three bad recordings, with runs 8 days apart, kept a fourth wish away for all of 12 runs. A jam
  that fails a good book twice alone keeps it away for a week.
- One return with `"order": null` stops `run` and `mail` for everyone.
- A catalog that lacks a book for one reading scraps the loaded cartridge that has it.
- An old copy of the ledger is believed, and listed ada-1 again with no warning.

### Tried, with no bug found

- `lost --read` on cartridges that were out, lost, written off, on the shelf and back, repeated, and
  during a pause. The last day before a reminder and a write-off, and the first day of each.
- Ids and cursors with slashes, spaces and URL marks, control characters in titles, null, missing and
  huge fields, replies that were cut short, odd values of `--wait`, and an order whose call hangs.
- A ledger that's cut short, empty or a link out of its folder (each is refused), and output that's
  closed or full.
- Twenty rounds of up to twelve commands at once, with kills, lost replies and bad recordings. The
  limits, the series' order and single copies held over 1,840 orders.
- 100,000 books and 10,000 patrons (`run` took 13 to 16 s), a series of 500 volumes, a limit of 999,
  and a taste whose 100,000 books are all excluded.
