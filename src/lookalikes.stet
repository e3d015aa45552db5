// Names that a reader couldn't tell apart.
import unicode

// Two names have the same key if they differ only in capitals, in the width of their spaces, or in
// characters that aren't drawn. Letters of two alphabets, such as a Latin and a Cyrillic a, differ.
pub fn key_of(name: Str) -> Text {
  var drawn = ""
  for char in name.chars {
    if not unicode.is_default_ignorable(char) { drawn.push_char(char) }
  }

  unicode.name_key(unicode.words(drawn).join(" "))
}

// Why something may not be given a name. The types of names can't say this, since they have to go
// on reading those that are already saved.
pub table Flaw    | message: Str {
  invisible       | "That has an invisible character. Clear it and type it afresh, without pasting."
  symbol          | "A name can have only letters, accents, digits, spaces and punctuation."
  no_letter       | "A name needs a letter."
  mixed_alphabets | "A name can't mix Latin letters with Greek or Cyrillic ones."
}

// A batch number or a pretreatment may need symbols, as in "Heat 80°C + smoke".
pub fn flaw_in_number_or_pretreatment(text: Str) -> Flaw? {
  if text.chars.list().any(is_invisible) { :invisible } else { none }
}

pub fn flaw_in_persons_name(name: Str) -> Flaw? {
  chars = name.chars.list()
  if chars.any(is_invisible) { return :invisible }
  if not chars.all(suits_a_name) { return :symbol }
  alphabets = chars.filter(unicode.is_letter).map(it => unicode.script(it))
  if alphabets.is_empty() { return :no_letter }
  if alphabets.has(:latin) and alphabets.any(it => it is :greek | :cyrillic) {
    :mixed_alphabets
  } else {
    none
  }
}

// Unicode counts these as letters, marks or symbols, but they're meant to leave no ink.
const blanks = [
  '\u{2800}',                // a blank braille cell
  '\u{2d7f}', '\u{1107f}',   // the joiners of Tifinagh and Brahmi
  '\u{303f}', '\u{16fe4}',   // the fillers of Chinese and Khitan
  '\u{fffc}',                // where a picture was, in pasted text
  '\u{13441}', '\u{13442}',  // blank hieroglyphs
  '\u{1d159}',               // a musical note with no head
]

// A font may draw nothing for a character that's private or unassigned, so those count too.
fn is_invisible(char: Char) -> Bool {
  if unicode.category(char) is :space_separator { return false }
  not unicode.is_printable(char) or unicode.is_default_ignorable(char) or blanks.has(char)
}

fn suits_a_name(char: Char) -> Bool {
  match unicode.category(char) {
    :uppercase_letter | :lowercase_letter | :titlecase_letter | :modifier_letter | :other_letter =>
      true
    // These are accents, and the vowel signs of scripts such as Devanagari.
    :nonspacing_mark | :spacing_mark => true
    :decimal_number | :space_separator => true
    :connector_punctuation | :dash_punctuation | :open_punctuation | :close_punctuation => true
    :initial_punctuation | :final_punctuation | :other_punctuation => true
    else => false
  }
}
