// What a new name may be made of, tried on whole classes of characters.
import unicode
import ./lookalikes { flaw_in_label, flaw_in_name }
import ./records { BatchNumber, Pretreatment, UserName }

// Every character that has this Unicode property.
fn all_with(property: Str) -> List<Char> {
  var found = List<Char>()
  for range in (unicode.property_ranges(property) else panic("it's a property")).chunks(2) {
    for code in range[0]..=range[1] { found.push(Char.of(code) else continue) }
  }

  found
}

test "nothing invisible gets into a name or a label" {
  for char in all_with(each("Default_Ignorable_Code_Point", "Cc", "Cf", "Zl", "Zp")) {
    expect flaw_in_name("A{char}nn") == :invisible and flaw_in_label("KP-1{char}") == :invisible
  }
}

test "nor does a blank, or a character that has no agreed shape" {
  char = each('\u{2800}', '\u{fffc}', '\u{13441}', '\u{1d159}', '\u{e000}', '\u{378}')
  expect flaw_in_name("{char}") == :invisible and flaw_in_label("{char}KP-1") == :invisible
}

test "any space may part two words, but spaces alone are no name" {
  for char in all_with("Zs") {
    expect flaw_in_name("Ann{char}Lee") is none and flaw_in_label("Hot{char}water") is none
    expect UserName.of("{char}") is none
    expect Pretreatment.of("{char}") is none and BatchNumber.of("{char}") is none
  }
}

test "digits and punctuation may go with a letter, but not alone" {
  for char in all_with(each("Nd", "P")) {
    expect flaw_in_name("Ann{char}") is none and flaw_in_name("{char}") == :no_letter
  }
}

test "a symbol may be in a label, but not in a name" {
  for char in all_with(each("Sm", "Sc", "Sk", "Nl", "No")) {
    expect flaw_in_name("Ann{char}") == :symbol and flaw_in_label("Heat {char}") is none
  }
}

test "a Greek or Cyrillic letter may be in a name, but not beside a Latin one" {
  for char in all_with(each("Greek", "Cyrillic")).filter(unicode.is_letter) {
    expect flaw_in_name("{char}") is none and flaw_in_label("KP-{char}") is none
    expect flaw_in_name("Cur{char}tor") == :mixed_alphabets
    expect flaw_in_name("{char} É.") == :mixed_alphabets
  }
}

expect ["Zoe\u{308}", "प्रिया", "Ann 李", "Kaʻiulani"].all(it => flaw_in_name(it) is none)
