// How authors, subjects and series are compared. Otherwise "Violence" would get past an exclusion
// of "violence", and O’Brian past one of O'Brian.
import unicode

// Two names count as the same if they have the same key. A key is its own key.
pub fn name_key(name: Str) -> Text {
  var plain = ""
  for c in name.chars {
    match c {
      '‘' | '’' => plain.push('\'')
      '\u{200e}' | '\u{200f}' => {}  // direction marks
      ' ' | '\u{a0}' => if not plain.ends_with(" ") { plain.push(' ') }
      else => plain.push_char(c)
    }
  }

  unicode.name_key(plain)
}
