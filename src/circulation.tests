const dune = `
  {"id": "b1", "title": "Dune\nII", "megabytes": 90, "authors": ["Frank Herbert"],
   "subjects": ["Violence "], "series": {"name": "DUNE", "volume": 2}}
  `

const ada = `
  {"id": "ada", "name": "Ada", "address": ["1 Quay Street", ""], "limit": 2,
   "cartridge_megabytes": 300, "exclusions": [{"subject": "violence"}]}
  `

fn page(items: [Str], next: Str = "") -> Text {
  json.object().raw_list("items", items.map(item => "{item}")).put("next", next).finish()
}

fn library_from(pages: [Text]) -> Library {
  var http = web.FakeHttp { replies: pages.map(body => web.reply(200, body)) }
  server = Circulation { api: web.Client { site: web.site("https://circulation.example") } }
  with Http = edit http { server.library() }
}

test "every page is read, and names are compared without regard to case" {
  library = library_from([page([], next: "2"), page([dune]), page([ada])])
  book = library.catalog.books["b1"]
  expect library.problems.is_empty()
  expect book.volume == Volume { series: "dune", number: 2 }
  expect library.patrons["ada"].excludes(book)
}

test "an exclusion of any kind matches, however it's capitalized or padded" {
  exclusion = each(`"author": " frank HERBERT"`, `"subject": "VIOLENCE"`, `"series": "Dune "`)
  patron = ada.replace(`"subject": "violence"`, exclusion)
  library = library_from([page([dune]), page([patron])])
  expect library.patrons["ada"].excludes(library.catalog.books["b1"])
}

// What a name is made of. Each part has three spellings that count as the same.
table Part   | first: Str | second: Str | third: Str {
  apostrophe | "'"        | "’"         | "‘"
  space      | " "        | "\u{a0}"    | " \u{a0} "
  letter     | "e"        | "E"         | "e"
  accented   | "é"        | "É"         | "e\u{301}"
  backtick   | "`"        | "`"         | "`"
  em_space   | "\u{2003}" | "\u{2003}"  | "\u{2003}"
  joiner     | "\u{200d}" | "\u{200d}"  | "\u{200d}"
}

table Mark      | text: Str {
  unmarked      | ""
  left_to_right | "\u{200e}"
  right_to_left | "\u{200f}"
}

type Parts = List<Part> where it.size <= 4
type Way = Int where 0 <= it <= 2
data Spelling { ways: [Way; 4], mark: Mark, is_padded: Bool }

fn spell(parts: Parts, spelling: Spelling) -> Text {
  var name = "x"
  for at, part in parts {
    name.add([part.first, part.second, part.third][spelling.ways[at]])
  }

  name = if spelling.is_padded { " {name}x\u{a0}" } else { "{name}x" }
  name.chars.map(c => "{c}{spelling.mark.text}").join("")
}

// Each run of spaces counts as one.
fn what_counts(parts: [Part]) -> List<Part> {
  var kept = List<Part>()
  for part in parts {
    if part is not :space or kept.last() != part { kept.push(part) }
  }

  kept
}

test "names match however they're spelled, and only if they have the same parts" (
  parts: Parts,
  other_parts: Parts,
  in_book: Spelling,
  in_patron: Spelling,
) {
  (kind, name) = each(("author", "Frank Herbert"), ("subject", "Violence "), ("series", "DUNE"))
  her_parts = each(parts, other_parts)
  topics = "[\{\"{kind}\": \"{spell(her_parts, in_patron)}\"}]"
  library = library_from([
    page([dune.replace(name, spell(parts, in_book))]),
    page([ada.replace(`[{"subject": "violence"}]`, "{topics}, \"tastes\": {topics}")]),
  ])

  is_readable = kind != "series" or in_book.mark is :unmarked
  expect library.catalog.books.has("b1") == is_readable
  if not is_readable { return }

  is_same = what_counts(parts) == what_counts(her_parts)
  patron = library.patrons["ada"]
  expect patron.excludes(library.catalog.books["b1"]) == is_same
  expect library.catalog.shelf(patron.tastes[0]).is_empty() != is_same
}

test "has_read and withdrawn are passed on" {
  book = dune.replace(`"id"`, `"withdrawn": true, "id"`)
  patron = ada.replace(`"id"`, `"has_read": ["b7", "b1"], "id"`)
  library = library_from([page([book]), page([patron])])
  expect library.catalog.books["b1"].is_withdrawn
    and library.patrons["ada"].has_read == ["b7", "b1"]
}

test "text can't add a line to a mailing list" {
  library = library_from([page([dune]), page([ada])])
  expect not library.catalog.books["b1"].title.contains("\n")
  expect library.patrons["ada"].address == ["1 Quay Street"]
}

test "a bad record is reported and left out" {
  (good, bad) = each(
    (`"limit": 2`, `"limit": -1`),
    (`"exclusions"`, `"exclusion"`),
    (`"subject"`, `"genre"`),
    (`"1 Quay Street"`, `" "`),
    (`300`, `0`),
    (`"ada"`, `"a\nb"`),
  )
  library = library_from([page([dune]), page([ada.replace(good, bad), ada.replace("ada", "bo")])])
  expect library.patrons.keys() == ["bo"] and library.problems.size == 1
}

test "loan_days is a whole number from 1 to 365, and 42 if it's left out" {
  expect library_from([page([dune]), page([ada])]).patrons["ada"].loan_days == 42

  value = each("1", "365", "0", "366", "-1", "7.5", `"7"`, "null", "true", "[]")
  patron = ada.replace(`"id"`, "\"loan_days\": {value}, \"id\"")
  library = library_from([page([dune]), page([patron])])
  if value is "1" | "365" {
    expect library.patrons["ada"].loan_days == value.to_int()
  } else {
    expect library.patrons.is_empty() and library.problems.size == 1
  }
}

test "a patron is left out even if an earlier page had them" {
  edited = ada.replace(`"subject"`, `"genre"`)
  library = library_from([page([dune]), page([ada], next: "2"), page([edited])])
  expect library.problems[0].starts_with("left ada out") and library.patrons.is_empty()
}

data Entry { id: Name, is_readable: Bool }
type Name = a | b | c

fn records(sample: Str, id: Str, entries: [Entry]) -> Text {
  texts = entries.map(entry => {
    text = sample.replace("\"{id}\"", "\"{entry.id.name}\"")
    if entry.is_readable { text } else { text.replace("megabytes", "size") }
  })

  json.object().raw_list("items", texts).finish()
}

test "just the ids whose records can all be read are used" (entries: List<Entry>) {
  pages = [records(dune, "b1", entries), records(ada, "ada", entries)]
  if entries.is_empty() {
    expect library_from(pages) fails :unfinished(_)
    return
  }

  library = library_from(pages)
  for id in Name.all {
    own = entries.filter(entry => entry.id == id)
    is_used = not own.is_empty() and own.all(entry => entry.is_readable)
    expect library.catalog.books.has(id.name) == is_used and library.patrons.has(id.name) == is_used
  }
}

test "a list that can't be read whole isn't used at all" {
  expect library_from([page([dune], next: "2"), `{}`]) fails :unfinished(_)
  expect library_from([page([dune], next: "2"), page([], next: "2")]) fails :unfinished(
    "the pages of books go in a circle"
  )
}

test "a catalog is refused just when none of its pages has a record" (has_record: [Bool; 3]) {
  books = each(dune, `{}`)
  pages = List.filled_by(3, at => {
    items: List<Str> = if has_record[at] { [books] } else { [] }
    page(items, next: if at < 2 { "{at}" } else { "" })
  })

  if has_record.has(true) {
    expect library_from(pages + [page([ada])]).patrons.size == 1
  } else {
    expect library_from(pages + [page([ada])]) fails :unfinished(_)
  }
}
