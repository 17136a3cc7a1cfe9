import ./samples { ada, novel, volume }

test "any one of a book's topics can exclude it" {
  patron = Patron { ..ada(), exclusions: [:series("saga"), :author("crime")] }
  expect patron.excludes(volume("saga", 1))
  expect not patron.excludes(novel("a", "crime"))
}
