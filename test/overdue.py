#!/usr/bin/env python3
# A large library to which nothing comes back in time, through the built program.
# To try a larger one by hand, set PATRONS.
import os
import re
import zlib

from servers import Library, serve, timing

BOOKS, PATRONS = 100_000, int(os.environ.get("PATRONS", 2000))

books = [
    {"id": f"DB{n}", "title": f"The title of book {n}", "megabytes": 200, "authors": [f"author {n // 100}"], "subjects": []}
    for n in range(BOOKS)
]
patrons = [
    {
        "id": f"p{n}", "name": f"Patron {n}", "address": [f"{n} Quay Street"], "limit": 3, "cartridge_megabytes": 2000,
        "tastes": [{"author": f"author {n % 1000}"}], "exclusions": [],
    }
    for n in range(PATRONS)
]
library = Library(books, patrons)
dispatch = serve(library)
timed = timing(dispatch)


def age_loans(days):
    """The built program's clock can't be moved, so this moves the dates in its ledger instead."""

    def earlier(date):
        return (int.from_bytes(date, "little") - days).to_bytes(2, "little")

    def aged(loan):
        reminded = b"\x19" + earlier(loan[1]) if loan[1] else b"\xe0"
        return reminded + b"\x18\x2a\x19" + earlier(loan[2])

    # A loan is saved as its reminder's day or none, its length of 42, and the day that it's due.
    with open("data/ledger", "r+b") as file:
        saved, loans = re.subn(rb"(?:\xe0|\x19(..))\x18\x2a\x19(..)", aged, file.read()[:-4], flags=re.DOTALL)
        assert loans == 3 * PATRONS, loans
        file.seek(0)
        file.write(saved + zlib.crc32(saved).to_bytes(4, "big"))


def orders_in(text):
    return re.findall(r"^Cartridge \S+, order ([^\s,]+)", text, re.MULTILINE)


def copies_on(names):
    return {(name.split("-")[0], id) for name in names for id in library.orders[name]["loaded"]}


dispatch("init")
timed("run")
names = orders_in(timed("mail"))
assert len(names) == 3 * PATRONS, len(names)

age_loans(43)
letters = timed("remind")
assert sorted(orders_in(letters)) == sorted(names)
assert letters.count("End of reminder.") == PATRONS
assert timed("remind") == "There's nobody to remind.\n"

# One cartridge is renewed, so its patron alone has too few write-offs to be paused.
timed("renew", names.pop())
age_loans(28)
news = timed("run")
assert sorted(re.findall(r"^Order (\S+) is written off", news, re.MULTILINE)) == sorted(names)
paused = re.findall(r"\((\S+)\) is paused", news)
assert len(paused) == PATRONS - 1, len(paused)
timed("resume", paused[0])

# One of them was read, and all of them turn up.
assert "its books count as read" in timed("lost", names[-1], "--read")
for name in names:
    library.take_back(name)
news = timed("run")
assert news.count("came back late") == len(names) - 1
assert f"Order {names[-1]} came back, but stays on record as lost after reading." in news

listed = orders_in(timed("mail"))
assert len(listed) == len(names), len(listed)
assert not copies_on(names) & copies_on(listed)
