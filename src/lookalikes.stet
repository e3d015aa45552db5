// Names that a reader couldn't tell apart.
import unicode

// Two names have the same key if they differ only in capitals, in the width of their spaces, or in
// characters that aren't drawn. Letters of two alphabets, such as a Latin and a Cyrillic a, differ.
pub fn key_of(name: Str) -> Text {
  var drawn = ""
  for char in name.chars {
    if not unicode.is_default_ignorable(char) { drawn.push_char(char) }
  }

  unicode.name_key(unicode.words(drawn).join(" "))
}
