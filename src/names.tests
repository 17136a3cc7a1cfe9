test "a key that any version has saved still matches its series" (name: Text) {
  readable = name.chars.filter(c => not c.is_unsafe_to_print()).map(c => "{c}").join("")
  saved = each(unicode.name_key(readable), name_key(readable))
  expect name_key(saved) == name_key(readable)
}
