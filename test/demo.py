# The small library in README.md's example. `python3 test/demo.py` serves it for ten minutes.
import time

from servers import Library, listen


def book(id, title, **rest):
    return {"id": id, "title": title, "megabytes": 150, "authors": ["Anthony Trollope"], "subjects": ["classics"], **rest}


books = [
    book("DB102", "Barchester Towers", series={"name": "Barsetshire", "volume": 2}),
    book("DB101", "The Warden", series={"name": "Barsetshire", "volume": 1}),
    book("DB103", "Doctor Thorne", series={"name": "Barsetshire", "volume": 3}),
    book("DB200", "The Fixed Period", subjects=["violence"]),
]
ada = {
    "id": "ada", "name": "Ada Byron", "address": ["1 Quay Street", "Dover"],
    "limit": 2, "cartridge_megabytes": 400,
    "tastes": [{"author": "Anthony Trollope"}], "exclusions": [{"subject": "violence"}],
    "wishes": [{"id": "w1", "book": "DB102", "again": False}], "has_read": [],
}
library = Library(books, [ada])

if __name__ == "__main__":
    listen(library, 8765)
    time.sleep(600)
