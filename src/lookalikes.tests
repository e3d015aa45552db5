import calls { Edit }
import test_tabs { css }
import server/scenarios
import ./account { signed_in }
import ./batches
import ./garden { enter, kangaroo_paw }
import ./main { play }
import ./people { invited }
import ./pretreatments
import ./records { BatchNumber, Details, Pretreatment, UserName }

// ## What a new name may be made of, tried on whole classes of characters

// Every character that has this Unicode property.
fn all_with(property: Str) -> List<Char> {
  var found = List<Char>()
  for range in (unicode.property_ranges(property) else panic("it's a property")).chunks(2) {
    for code in range[0]..=range[1] { found.push(Char.of(code) else continue) }
  }

  found
}

test "nothing invisible gets into a name, a batch number or a pretreatment" {
  for char in all_with(each("Default_Ignorable_Code_Point", "Cc", "Cf", "Zl", "Zp")) {
    expect flaw_in_persons_name("A{char}nn") == :invisible
      and flaw_in_number_or_pretreatment("KP-1{char}") == :invisible
  }
}

test "nor does a blank, or a character that has no agreed shape" {
  char = each('\u{2800}', '\u{fffc}', '\u{13441}', '\u{1d159}', '\u{e000}', '\u{378}')
  expect flaw_in_persons_name("{char}") == :invisible
    and flaw_in_number_or_pretreatment("{char}KP-1") == :invisible
}

test "any space may part two words, but spaces alone are no name" {
  for char in all_with("Zs") {
    expect flaw_in_persons_name("Ann{char}Lee") is none
      and flaw_in_number_or_pretreatment("Hot{char}water") is none
    expect UserName.of("{char}") is none
    expect Pretreatment.of("{char}") is none and BatchNumber.of("{char}") is none
  }
}

test "digits and punctuation may go with a letter, but not alone" {
  for char in all_with(each("Nd", "P")) {
    expect flaw_in_persons_name("Ann{char}") is none
      and flaw_in_persons_name("{char}") == :no_letter
  }
}

test "a symbol may be in a batch number or a pretreatment, but not in a name" {
  for char in all_with(each("Sm", "Sc", "Sk", "Nl", "No")) {
    expect flaw_in_persons_name("Ann{char}") == :symbol
      and flaw_in_number_or_pretreatment("Heat {char}") is none
  }
}

test "a Greek or Cyrillic letter may be in a name, but not beside a Latin one" {
  for char in all_with(each("Greek", "Cyrillic")).filter(unicode.is_letter) {
    expect flaw_in_persons_name("{char}") is none
      and flaw_in_number_or_pretreatment("KP-{char}") is none
    expect flaw_in_persons_name("Cur{char}tor") == :mixed_alphabets
    expect flaw_in_persons_name("{char} É.") == :mixed_alphabets
  }
}

expect ["Zoe\u{308}", "प्रिया", "Ann 李", "Kaʻiulani"].all(it => flaw_in_persons_name(it) is none)

// ## Names that read alike

// What can stand for a space with no sign of it on a screen.
table Gap          | text: Str    | is_only_spaces: Bool {
  plain            | " "          | true
  doubled          | "  "         | true
  no_break         | "\u{a0}"     | true
  thin             | "\u{2009}"   | true
  tab              | "\t"         | false
  new_line         | "\n"         | false
  zero_width_space | " \u{200b}"  | false
  soft_hyphen      | "\u{ad} "    | false
  direction_mark   | " \u{200e} " | false
}

data Disguise { before: Gap?, between: Gap, after: Gap?, is_in_capitals: Bool }

fn Disguise.of(self, name: Str) -> Text {
  spaced = "{@before?.text else ""}{name.replace(" ", @between.text)}{@after?.text else ""}"
  if @is_in_capitals { spaced.upper_ascii() } else { spaced }
}

fn has_invisible_gap(typed: Str) -> Bool {
  Gap.all.any(it => not it.is_only_spaces and typed.contains(it.text))
}

// A name that was saved with an invisible character still holds its place.
test "a name reads the same in any disguise, and like no other" (disguise: Disguise) {
  for name in ["Hot water", "Hot waters", "Hotwater"] {
    expect (key_of(disguise.of(name)) == key_of("Hot water")) == (name == "Hot water")
  }
}

test "a name that reads as one that's taken is refused, and any other that's visible is accepted" (
  disguise: Disguise,
) with scenarios {
  play(() => {
    (_, curator) = (enter(Details { ..kangaroo_paw, number: "Hot water" }), signed_in("admin"))
    for (name, is_taken) in [("Hot water", true), ("Hot waters", false), ("Hotwater", false)] {
      typed = disguise.of(name)
      details = Details { ..kangaroo_paw, number: BatchNumber.of(typed) else never }
      replies = [
        curator.post_call(Server.pretreatments.add(Pretreatment.of(typed) else never)),
        curator.post_call(Server.batches.add(details, 200)),
      ]
      for reply in replies {
        expect reply.status() == if is_taken or has_invisible_gap(typed) { 400 } else { 200 }
      }
    }
  })
}

// ## Refusing a disguise

test "nobody takes a name that's disguised, on their account screen or by an invitation"
    with scenarios {
  play(() => {
    ((ann, _), curator) = (invited("ann"), signed_in("admin"))
    refused: List<(UserName, Text)> = [
      ("\u{202e}rotaruC\u{202c}", "invisible character"),
      ("Curator\u{2800}", "invisible character"),
      ("\u{200e}", "invisible character"),
      ("\u{3164}", "invisible character"),
      ("Cur\u{430}tor", "can't mix Latin letters with Greek or Cyrillic"),
      ("Ann + Bo", "only letters, accents, digits, spaces and punctuation"),
      ("(2)", "needs a letter"),
    ]
    for (name, why) in refused {
      expect ann.send(Server.account.rename(Edit.of("ann", name))) fails e
        and e.field == "name"
        and e.message.contains(why)
      expect curator.send(Server.people.invite(name, "bo@example.com", :volunteer)) fails e
        and e.field == "name"
        and e.message.contains(why)
    }

    expect curator.send(Server.people.list()).map(it => it.name) == ["Curator", "ann"]
  })
}

test "real names are accepted, in any alphabet" with scenarios {
  name: UserName = each("Zoë O’Brien-Smith", "Nguyễn Thị", "Мария", "李明", "Ann B. (2)")
  play(() => {
    ((ann, _), curator) = (invited("ann"), signed_in("admin"))
    expect ann.send(Server.account.rename(Edit.of("ann", name))) == name
    _ = ann.send(Server.account.rename(Edit.of(name, "ann")))
    curator.send(Server.people.invite(name, "bo@example.com", :volunteer))
  })
}

test "a pretreatment or a batch number may have symbols, but nothing invisible" with scenarios {
  play(() => {
    (paw, curator) = (enter(), signed_in("admin"))
    for typed in ["Smoke\u{2800}", "\u{200e}"] {
      details = Details { ..kangaroo_paw, number: BatchNumber.of(typed) else never }
      expect curator.send(Server.pretreatments.add(Pretreatment.of(typed) else never)) fails e
        and e.field == "name"
        and e.message.contains("invisible character")
      expect curator.send(Server.batches.add(details, 200)) fails e
        and e.field == "number"
        and e.message.contains("invisible character")
      expect curator.send(Server.batches.update(paw, Edit.of(kangaroo_paw, details))) fails e
        and e.field == "number"
        and e.message.contains("invisible character")
    }

    curator.send(Server.pretreatments.add("Heat 80°C + smoke"))
    _ = enter(Details { ..kangaroo_paw, number: "№ 7½ + 2" })
  })
}

test "a disguised name is explained in the form" with scenarios, test_tabs {
  play(() => {
    tab = signed_in("admin").open_tab("/account")
    tab.type("Your name", "Cleo\u{2800}")
    tab.click("Save name")
    expect tab.has_text(css("form:first-child"), "That has an invisible character.")
    tab.visit("/people")
    tab.type("Their name", "Cur\u{430}tor")
    tab.type("Their email", "bo@example.com")
    tab.click("Invite")
    expect tab.texts(css(".field-error"))
      == ["A name can't mix Latin letters with Greek or Cyrillic ones."]
  })
}
