#!/usr/bin/env python3
# README.md's example, through the built program and real sockets.
from demo import ada, library
from servers import serve

dispatch = serve(library)

dispatch("init")
assert dispatch("run") == """\
Order ada-1 is for Ada Byron, with 2 books.
Order ada-1 is on cartridge C-ada-1.
0 orders are still being copied.
"""
assert dispatch("mail") == """\
Mailing list 1: 1 cartridge

Cartridge C-ada-1, order ada-1
To:
  Ada Byron
  1 Quay Street
  Dover
Books:
  DB101 The Warden
  DB102 Barchester Towers

End of mailing list 1.
"""
assert "Cartridge C-ada-1" in dispatch("reprint", "1")

dispatch("lost", "ada-1")
dispatch("run", "--wait", "30m")
dispatch("mail")
library.take_back("ada-2")
dispatch("run")
loaded = [order["loaded"] for order in library.orders.values()]
assert loaded == [["DB101", "DB102"], ["DB101", "DB102"], ["DB103"]], loaded
assert "lost, cartridge C-ada-1" in dispatch("show", "ada")

# An id needn't be safe in a path.
library.lists["patrons"].append({**ada, "id": "é/1 ?%"})
dispatch("run")
assert "é/1 ?%-1" in library.orders
