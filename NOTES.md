# Notes

## Open questions
None.

## Rules that must always hold
1. I never get a book twice, unless I ask for it again or it was lost or written off. Asking once
   gets one copy.
2. I'm never sent a later volume ahead of an earlier one that I haven't read.
3. My cartridges that are out or on order never exceed my limit.
4. I'm never sent what I've excluded, and no order is more than my cartridge holds.
5. My record shows only the books that were really loaded, so one that failed can still come.
6. If my cartridge is lost or written off, its books are sent again, once, in whichever recording.
   They wait while I'm paused, and aren't owed if a written-off cartridge has brought them back,
   or if the cartridge is recorded as lost after reading.
7. A crash, a lost reply or two runs at once never doubles my order or leaves it stranded.
8. My history is never dropped or rewritten, and only a cartridge that I was mailed counts as read.
9. One recording that can't be copied never keeps my other books from me for good, and its repair
   never sends a volume ahead of an earlier one.
10. No list gives my address for a book that I've excluded, or for a cartridge that another waiting
    order also names.
11. My cartridge is never written off unless a reminder for it was printed at least 28 days before,
    and it hasn't been renewed since.
12. Once a written-off cartridge is recorded as back, no new list has its books for me, unless I ask
    again.
13. Once my cartridge is recorded as lost after reading, no new list has its books for me, unless I
    ask again.
14. Giving a whole series an unused name, while one of its recordings stays in the catalog, never
    changes which volumes I've read.
15. No list gives my address for a cartridge that's on record as overwritten.
16. However long I keep cartridges, a bad recording never keeps away a replacement or a later volume
    for good, if a good recording could be sent.

## Other rules
- A volume is read when its cartridge comes back or is lost after reading, or when the patron's
  record lists it. So the next volume waits for that, unless it follows on the same cartridge.
- If the catalog lacks a volume, the series stops at the gap for those who haven't read it.
- A book that has left the catalog is the volume that `run` or `mail` last noted, so it still counts
  as had and as read. So correct a wrong volume number, and don't just delete the book. An id in
  `has_read` that was never seen in the catalog can't be matched to a volume.
- When a series changes, a recording whose record can't be read counts as having left the catalog,
  and a withdrawn one as still there. One that's now in no series keeps the others from following.
- Two series with the same name count as one, whoever wrote them.
- Only a cartridge that's returned or lost after reading begins a series. After `has_read`, the next
  volume comes only for a wish or a taste.
- A wish overrides neither an exclusion nor a series' order. A wish for a later volume brings the
  unread earlier ones first.
- If a limit is lowered below what a patron has, nothing is recalled or canceled. Nothing more is
  ordered, and a finished cartridge isn't mailed, until there's room for it.
- `again` for a lost book isn't a wish for its replacement. That comes, and then one more copy.
- Only a wish marked `again` asks for a second copy. It waits until the first has come back or is
  lost after reading, in whichever recording.
- A line break or a tab in a name, an address line or a title is printed as a replacement character.
- Two recordings of the same volume of a series count as one book. But a wish is for the recording
  that it names, and the staff are told if that one can't be copied.
- A lost recording that's withdrawn, missing, excluded, set aside or larger than a cartridge is
  replaced by the first other one, in the catalog's order, that's none of those. That goes for a
  lost copy that was asked for again too. If there's no other, the staff are told.
- A withdrawn book isn't ordered, but still counts as a volume of its series.
- A cartridge that lacks some of its books is still mailed, and those can go on a later one.
- A loaded cartridge is scrapped if it's empty, shuffled, has a stray book or breaks a series' order.
  So is one with a book that has since been excluded, read or deleted from the catalog, or that the
  catalog now shows to be a second copy. If two loaded cartridges have it, the first is mailed.
- Waiting orders that have one barcode are all scrapped, and the staff are told to erase it. So is a
  waiting order whose barcode is reported for a bad copy. A barcode is free once its order is mailed,
  scanned, lost or scrapped. That holds even if its list was never printed: a later order on that
  barcode is mailed, and the earlier needs `lost`.
- Copies that a run finds in one round of polling are reported together, and neither is the later.
  If one of them had a stray scan while it was on order, the other keeps the barcode.
- A run orders again for a patron at most twice. Further repairs wait for the next run.
- A repair goes by the records as they now stand. So it has the failed order's books unless, say,
  the patron has made a new wish or dropped the wish or taste that brought them.
- A book that fails to load twice, however far apart, is set aside for that patron for a week from
  when the latest failure is recorded. The run that records it says so, even if nobody wished for
  the book. README.md says how a book that fails whole orders is found.
- After its week, a recording gives way to another of its volume only if that would then go on one
  of the orders that are being placed for the patron. It does so even if it has since loaded.
- A weekly try gives way to an awaited book: one that's wished for, is a replacement or is in a
  series. Once a try has been left off a cartridge with other books on it, and until a later one has
  an awaited book, the tries wait if they'd keep out an awaited book that would otherwise be first.
- Otherwise bad recordings don't take turns with the good books. Each is tried again after its week,
  even if several of them then use up a patron's tries.
- A different taste leads each order. One that's spoiled by a book's third or later failure hands
  its turn on to the next that's placed.
- An order that the duplicator has forgotten is placed again under the same name. One that it never
  finishes keeps its place, until someone fails it there.
- An order has failed outright if placing it is answered with 422. After any other refusal it's
  reported and tried again by each run, and keeps its place. The staff can't cancel it from here.
- An order whose call fails after three tries waits for the next run. So do the rest, after a batch
  of 32 that all find the duplicator down: no answer, or status 401, 403, 408, 429 or 502 to 504.
- A run reads the circulation server at its start, and reads the catalog and the patrons again
  before each round of repairs. If it can't, those repairs wait for the next run. A cartridge that's
  copied whole is next inspected by `mail` or the next run, which read the server afresh. But one
  with a book that has come back late or was lost after reading is inspected at once, as for a
  repair.
- A catalog with no records at all counts as one that can't be read: nothing is ordered, scrapped or
  listed by it, and the exit code is 3. One that only lacks some books is believed.
- A book or a patron whose record can't be read is reported and left out, and the exit code is 3.
  If an id is listed twice, both records have to be readable, and the last one counts.
- A loaded cartridge is held while its patron is missing from the circulation server, or one of its
  books' records can't be read. While a record has no readable id, any missing book may be that one.
- A list that may not have been printed whole is printed again by the next `mail`, and says so. A
  list that's printed again has only the cartridges that are still out.
- A cartridge is out once its list is saved. A list that's printed again has no address for one with
  a book that's now excluded, and names the first. It stays out until it's returned, lost or written
  off, and counts as read if it's returned, since an earlier printing may have sent it.
- If a patron has any exclusions, a reprinted list has no address for their cartridge while one of
  its books has no readable record.
- If `mail` prints a cartridge without an address, as a record is missing, it prints that list again
  once the record is back. Until then it reports the cartridge as held, while it's still out.
- A cartridge is lost only when the staff say so. It can't be before it's loaded, or once it's
  back. Only `lost --read` takes one that's written off.
- `lost --read` refuses a cartridge that's ready to mail, or was lost before it was on a list. Plain
  `lost` takes those. If the patron has read the books some other way, use `has_read`.
- Plain `lost` goes by the ledger, so it still lists a book that's only in `has_read`. It counts an
  `again` wish as met once a copy that was sent for it has been read.
- A lost cartridge that turns up stays lost: its books don't count as read, and are still replaced,
  unless the staff use `lost --read`, which takes it even then.
- "Lost after reading" is final. If the patron wants its books after all, it takes an `again` wish.
  Each scan of such a cartridge is reported, and changes nothing.
- A cartridge that's scanned as a return before it's mailed is scrapped. If it's still on order, it
  keeps its place until the duplicator has finished with it.
- A stray scan that the server reports only after `mail` has asked for the returns, which is the last
  thing that it reads, can't be told from a real return. Its books count as read.
- A return that can't be read stops every command but `show`, `init`, `renew` and `resume`, until
  the server mends it.
- `"loan_days": null` makes a patron's record unreadable. One with the usual loan has no such field.
- A cartridge is chased even if its list said "Don't mail this", or was never printed, since it's
  out and may have been sent. If it never left, the staff have to use `lost`, or its patron is
  reminded of it and its write-off counts toward a pause.
- A loan's length is the patron's `loan_days` when the list is made. A renewal doesn't change it.
- `remind` doesn't read the catalog. It saves the returns, and tells of them on standard error.
- A reminder dates from the day that its letter was printed whole. It doesn't count for a cartridge
  that was renewed while `remind` was running.
- If the printer fails, only the letter that was cut short is repeated. A kill repeats at most a
  tenth of the letters, rounded up.
- A cartridge that's had its reminder is written off even if its patron has no readable record.
- The rules above for replacing a lost book go for a written-off one too.
- A replacement for a cartridge that came back late or was lost after reading is scrapped by the
  `run` or `mail` that next inspects it, and not by `remind` or `lost`.
- `renew` and `resume` go by the ledger, so they don't know of a scan that no command has recorded.
- Only a cartridge that was out or written off ends a pause. One that's `lost` neither counts toward
  a pause nor ends it by turning up. A run records returns before it counts its write-offs.
- A write-off still counts toward a pause once its cartridge is recorded as lost after reading, and
  that cartridge no longer ends the pause by turning up.
- A paused patron's orders that were already placed are still copied, and then held. A failed one is
  repaired after the pause. A run says that they're paused only if it can read their record.
