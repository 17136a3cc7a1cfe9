# Notes

## Open questions
None.

## Rules that must always hold
These are in a patron's words. Where the program is known to fall short of one, the rule says so,
and README.md's known limits have the details.

1. I never get a book twice, unless I ask for it again or it was lost or written off. Asking once
   gets one copy, except when a wish for a later volume has already brought that book.
2. Once my cartridge is recorded as back late or as lost after reading, no new list has its books
   for me, unless I ask again.
3. No new list sends me a later volume ahead of an earlier one that I haven't read, even in a
   repair. A list that was saved but never printed isn't checked for that again.
4. Giving a whole series an unused name, while one of its recordings stays in the catalog, never
   changes which volumes I've read.
5. My cartridges that are out or on order never exceed my limit.
6. I'm never sent what I've excluded, and no order is more than my cartridge holds.
7. No list gives my address for a book that I've excluded, or for a cartridge that's on record as
   overwritten or that another waiting order also names.
8. My record shows only the books that were really loaded, so one that failed can still come.
9. If my cartridge is lost or written off, its books are sent again, once, in whichever recording.
   They wait while I'm paused, and aren't owed once it's back late or lost after reading.
10. However long I keep cartridges, one recording that can't be copied never keeps my other books
    from me for good. That includes a replacement or a later volume, if a good recording could be
    sent. But one that always loads out of turn can hold up other books, and a weekly try can crowd
    out a large book that's in no series and only suits a taste.
11. My cartridge is never written off unless a reminder for it was printed at least 28 days before,
    and it hasn't been renewed since.
12. A crash, a lost reply or two runs at once never doubles my order or leaves it stranded.
13. My history is never dropped or rewritten, and only a cartridge that I was mailed counts as read.

## Other rules

### Series
- Only a cartridge that's been read begins a series. After `has_read`, the next volume comes only
  for a wish or a taste.
- If the catalog lacks a volume, the series stops at the gap for those who haven't read it. A
  withdrawn book isn't ordered, but still counts as a volume of its series.
- Two series with the same name count as one, whoever wrote them.
- Deleting a book doesn't undo a wrong volume number, so correct the number. An id in `has_read`
  that was never seen in the catalog can't be matched to a volume.
- When a series changes, a recording whose record can't be read counts as having left the catalog,
  and a withdrawn one as still there. One that's now in no series keeps the others from following.

### Wishes and tastes
- A wish overrides neither an exclusion nor a series' order. A wish for a later volume brings the
  unread earlier ones first.
- A wish orders only the recording that it names, and the staff are told if that one can't be
  copied. But if another recording of the volume is chosen first for some other reason, that
  silently meets the wish.
- An `again` wish waits until the first copy has come back or is lost after reading, in whichever
  recording. For a lost book, the replacement comes, and then one more copy.
- A different taste leads each order. One that's spoiled by a book's third or later failure hands
  its turn on to the next that's placed.

### The duplicator
- An order that it has forgotten is placed again under the same name. One that it never finishes
  keeps its place, until someone fails it there.
- After any refusal but a 422 to placing it, an order is reported and tried again by each run, and
  keeps its place. The staff can't cancel it from here.
- An order whose call fails after three tries waits for the next run. So do the rest, after 32 calls
  together all find the duplicator down: no answer, or status 401, 403, 408, 429 or 502 to 504.

### Repairs and bad recordings
- A run orders again for a patron at most twice. Further repairs wait for the next run, as they do
  if it can't read the catalog and the patrons again.
- A repair goes by the records as they now stand. So it has the failed order's books unless, say,
  the patron has made a new wish or dropped the wish or taste that brought them.
- Being left off and failing alone are counted apart, so one of each doesn't set a book aside. Once
  it has been set aside, a failure of either kind counts as its latest when recordings are compared.
- The run that records a book's repeated failure says that it's set aside, even if nobody wished for
  it. If that run can't read the records again, it doesn't, and there may be no later report.
- After its week, a recording gives way to another of its volume only if that would then go on one
  of the orders that are being placed for the patron. It does so even if it has since loaded.
- A weekly try gives way to an awaited book. Once a try has been left off a cartridge with other
  books on it, and until a later one has an awaited book, the tries wait if they'd keep out an
  awaited book that would otherwise be first.

### The shelf
- A cartridge that lacks some of its books is still mailed, and those can go on a later one.
- A loaded cartridge is scrapped if it's empty, shuffled, has a stray book or breaks a series'
  order. So is one with a book that has since been excluded or read, that's missing from the catalog
  as the command read it, or that the catalog now shows to be a second copy. If two loaded
  cartridges have it, the first is mailed.
- A cartridge that's copied whole is next inspected by `mail` or the next run, and never by `remind`
  or `lost`. But one with a book that has come back late or was lost after reading is inspected at
  once by the run that loads it.
- A loaded cartridge is held while its patron is missing from the circulation server, or one of its
  books' records can't be read. While a record has no readable id, any missing book may be that one.
- If a limit is lowered below what a patron has, nothing is recalled or canceled. Nothing more is
  ordered, and a finished cartridge isn't mailed, until there's room for it.

### Barcodes
- Waiting orders that have one barcode are all scrapped, and the staff are told to erase it. So is a
  waiting order whose barcode is reported for a bad copy.
- A barcode is free once its order is mailed, scanned, lost or scrapped. That holds even if its list
  was never printed: a later order on that barcode is mailed, and the earlier needs `lost`.
- Copies that a run finds in one round of polling are reported together, and neither is the later.
  If one of them had a stray scan while it was on order, the other keeps the barcode.
- A ledger from before barcodes were compared may list one twice. Printing that list again gives no
  address for either order.

### Mailing lists
- A list that may not have been printed whole is printed again by the next `mail`, and says so,
  unless a backup was put back during a command. It has only the cartridges that are still out.
- A list that's printed again names the first of a cartridge's books that's now excluded. The
  cartridge stays out until it's returned, lost or written off, since an earlier printing may have
  sent it.
- If `mail` prints a cartridge without an address, as a record is missing, it prints that list again
  once the record is back. Until then it reports the cartridge as held, while it's still out. Its
  loan runs meanwhile.
- A line break, a tab or a direction mark in a name, an address line or a title is printed as a
  replacement character.

### Records that can't be read
- A catalog with no records at all counts as one that can't be read: nothing is ordered, scrapped or
  listed by it, and the exit code is 3. One that only lacks some books is believed, and so is an
  empty list of patrons.
- A book or a patron whose record can't be read is reported and left out, and the exit code is 3.
  But text that isn't UTF-8 makes its whole list unreadable, which stops the command.
- If an id is listed twice, both records have to be readable, and the last one counts.
- `"loan_days": null` makes a patron's record unreadable. One with the usual loan has no such field.
- A return that can't be read stops every command but `show`, `init`, `renew` and `resume`, until
  the server mends it. `renew` and `resume` don't know of a scan that no command has recorded.

### Stray scans
- A cartridge that's scanned as a return before it's mailed is scrapped. If it's still on order, it
  keeps its place until the duplicator has finished with it.
- A stray scan that the server reports only after `mail` has asked for the returns, which is the
  last thing that it reads, can't be told from a real return. Its books count as read.

### Lost cartridges
- Plain `lost` takes a cartridge that's on the shelf, out or lost already, and no other. If the
  patron has read the books of one that was never mailed, use `has_read`.
- Plain `lost` goes by the ledger, so it still lists a book that's only in `has_read`. It counts an
  `again` wish as met once a copy that was sent for it has been read.
- A lost or written-off recording that's withdrawn, missing, excluded, set aside or larger than a
  cartridge is replaced by the first other one, in the catalog's order, that's none of those. That
  goes for a copy that was asked for again too. If there's no other, each run tells the staff.
- A lost cartridge that turns up stays lost: its books don't count as read, and are still replaced,
  unless the staff use `lost --read`, which takes it even then.
- Each scan of a cartridge that's lost after reading is reported. If the patron wants its books
  after all, it takes an `again` wish.

### Reminders and write-offs
- A cartridge is chased even if its list said "Don't mail this", or was never printed, since it's
  out and may have been sent. If it never left, the staff have to use `lost`, or its patron is
  reminded of it and its write-off counts toward a pause.
- `remind` doesn't read the catalog. It saves the returns, and tells of them on standard error.
- A reminder dates from the day that its letter was printed whole. It doesn't count for a cartridge
  that was renewed after the letter was written.
- If the printer fails, only the letter that was cut short is repeated. A kill repeats at most a
  tenth of the letters, rounded up.
- A cartridge that's had its reminder is written off even if its patron has no readable record.

### Pauses
- A cartridge that's lost or lost after reading doesn't end a pause by turning up. A loss doesn't
  count toward one, unless the cartridge had been written off first.
- A paused patron's orders that were already placed are still copied, and then held. A failed one is
  repaired after the pause. A run says that they're paused only if it can read their record.
