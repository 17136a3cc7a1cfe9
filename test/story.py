#!/usr/bin/env python3
# README.md's example, through the built program and real sockets.
from servers import Library, serve


def book(id, title, **rest):
    return {"id": id, "title": title, "megabytes": 150, "authors": ["Anthony Trollope"], "subjects": ["classics"], **rest}


books = [
    book("DB102", "Barchester Towers", series={"name": "Barsetshire", "volume": 2}),
    book("DB101", "The Warden", series={"name": "Barsetshire", "volume": 1}),
    book("DB103", "Doctor Thorne", series={"name": "Barsetshire", "volume": 3}),
    book("DB200", "The Fixed Period", subjects=["violence"]),
]
ada = {
    "id": "ada", "name": "Ada Byron", "address": ["1 Quay Street", "Dover"],
    "limit": 2, "cartridge_megabytes": 400,
    "tastes": [{"author": "Anthony Trollope"}], "exclusions": [{"subject": "violence"}],
    "wishes": [{"id": "w1", "book": "DB102", "again": False}], "has_read": [],
}
library = Library(books, [ada])
dispatch = serve(library)

dispatch("init")
assert dispatch("run", "--wait", "30m") == """\
Order ada-1 is for Ada Byron, with 2 books.
Order ada-1 is on cartridge C-ada-1.
0 orders are still being copied.
"""
assert dispatch("mail") == """\
Mailing list 1: 1 cartridge

Cartridge C-ada-1, order ada-1
To:
  Ada Byron
  1 Quay Street
  Dover
Books:
  DB101 The Warden
  DB102 Barchester Towers

End of mailing list 1.
"""
assert "Cartridge C-ada-1" in dispatch("reprint", "1")

dispatch("lost", "ada-1")
dispatch("run")
dispatch("mail")
library.take_back("ada-2")
dispatch("run")
loaded = [order["loaded"] for order in library.orders.values()]
assert loaded == [["DB101", "DB102"], ["DB101", "DB102"], ["DB103"]], loaded
assert "lost, cartridge C-ada-1" in dispatch("show", "ada")

# An id needn't be safe in a path.
library.lists["patrons"].append({**ada, "id": "é/1 ?%"})
dispatch("run")
assert "é/1 ?%-1" in library.orders
