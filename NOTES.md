# Notes

## Open questions
- **What do the two servers' APIs look like?** SPEC.md doesn't say, so README.md defines them.
- **When is a volume read?** When its cartridge comes back, or when the patron's record lists it.
  One that's only in the mail may still be lost, so the next volume waits for its return, unless
  it follows on the same cartridge.
- **What if the catalog lacks a volume?** The series stops at the gap. That's the safer reading,
  but the patron then waits until the library lists the volume.
- **Does a wish override an exclusion, or a series' order?** No. A wish for a later volume brings
  the unread earlier ones first.
- **What if a limit is lowered below what a patron already has?** Nothing is recalled or canceled.
  Nothing more is ordered, and a finished cartridge isn't mailed, until there's room for it.

## Rules that must always hold
1. I never get a book twice, unless I ask for it again or it was lost. Asking once gets one copy.
2. I'm never sent a later volume ahead of an earlier one that I haven't read.
3. My cartridges that are out or on order never exceed my limit.
4. I'm never sent what I've excluded, and no order is more than my cartridge holds.
5. My record shows only the books that were really loaded, so one that failed can still come.
6. If my cartridge is lost, its books are sent again, once.
7. A crash, a lost reply or two runs at once never doubles my order or leaves it stranded.
