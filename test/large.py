#!/usr/bin/env python3
# A large library, through the built program. It checks the promises on all that's mailed.
# To try a larger one by hand, set PATRONS and ROUNDS.
import os
import random
import re

from servers import Library, serve, timing

BOOKS, PATRONS, ROUNDS = 100_000, int(os.environ.get("PATRONS", 2000)), int(os.environ.get("ROUNDS", 3))
rng = random.Random(1)

books = [
    {
        "id": f"DB{n}", "title": f"The title of book {n}", "megabytes": rng.randint(60, 400),
        "authors": [f"author {n // 10}"], "subjects": [f"subject {rng.randrange(30)}" for _ in range(2)],
        "series": {"name": f"series {n // 10}", "volume": n % 10 + 1} if n // 10 % 3 == 0 else None,
    }
    for n in range(BOOKS)
]
patrons = [
    {
        "id": f"p{n}", "name": f"Patron {n}", "address": [f"{n} Quay Street"], "limit": 3, "cartridge_megabytes": 2000,
        "tastes": [{"subject": f"subject {s}"} for s in rng.sample(range(30), 4)],
        "exclusions": [{"subject": f"subject {rng.randrange(30)}"}],
        "wishes": [{"id": f"w{w}", "book": f"DB{rng.randrange(BOOKS)}"} for w in range(20)],
        "has_read": [f"DB{rng.randrange(BOOKS)}" for _ in range(100)],
    }
    for n in range(PATRONS)
]
library = Library(rng.sample(books, BOOKS), patrons)
library.broken = {book["id"] for book in rng.sample(books, BOOKS // 100)}
dispatch = serve(library)
timed = timing(dispatch)

dispatch("init")
finished = [set(patron["has_read"]) for patron in patrons]
for _ in range(ROUNDS):
    timed("run")
    names = re.findall(r"^Cartridge \S+, order (\S+)$", timed("mail"), re.MULTILINE)
    assert len(names) > 0.99 * 3 * PATRONS, len(names)

    parcels = {}
    for name in names:
        parcels.setdefault(int(name[1:].split("-")[0]), []).append(library.orders[name]["loaded"])
        library.take_back(name)

    for n, cartridges in parcels.items():
        sent = [id for loaded in cartridges for id in loaded]
        assert len(cartridges) <= 3 and len(set(sent) - finished[n]) == len(sent)
        for loaded in cartridges:
            assert sum(books[int(id[2:])]["megabytes"] for id in loaded) <= 2000
            for at, id in enumerate(loaded):
                number = int(id[2:])
                assert patrons[n]["exclusions"][0]["subject"] not in books[number]["subjects"]
                earlier = range(number - number % 10, number) if books[number]["series"] else []
                assert all(f"DB{e}" in finished[n] or f"DB{e}" in loaded[:at] for e in earlier)
        finished[n].update(sent)

# Every series is renamed as its first volume is recorded anew. Nobody gets that volume again.
firsts = {book["id"] for book in books if book["series"] and book["series"]["volume"] == 1}
for book in books:
    if book["series"]:
        book["series"]["name"] += ", revised"
    if book["id"] in firsts:
        book["id"] += "b"

earlier = set(library.orders)
assert sorted(re.findall(r"^Check (\S+):", timed("run"), re.MULTILINE)) == sorted(firsts)
for name in set(library.orders) - earlier:
    assert not finished[int(name[1:].split("-")[0])] & {id.rstrip("b") for id in library.orders[name]["loaded"]}
timed("mail")
