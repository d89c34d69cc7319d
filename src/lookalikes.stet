// Telling apart the names of people, and of logins.
import unicode

// Two names have the same key if they differ only in case, in zero-width characters, or in the
// white space around and between their words.
pub fn key(name: Str) -> Text {
  var visible = ""
  for char in name.chars {
    if not unicode.is_default_ignorable(char) { visible.push_char(char) }
  }

  unicode.name_key(unicode.words(visible).join(" "))
}

const braille_blank = '\u{2800}'

// Whether it has anything but white space, zero-width characters and Braille blanks.
pub fn can_be_seen(name: Str) -> Bool {
  not name.chars.all(
    char => char.is_space() or unicode.is_default_ignorable(char) or char == braille_blank
  )
}
