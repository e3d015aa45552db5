import calls { Edit }
import server/scenarios
import ./account { signed_in }
import ./batches
import ./garden { enter, kangaroo_paw }
import ./main { play }
import ./people { invited }
import ./pretreatments
import ./records { BatchNumber, Details, Pretreatment, UserName }

with scenarios

// What can stand for a space with no sign of it on a screen.
table Gap          | text: Str {
  plain            | " "
  doubled          | "  "
  no_break         | "\u{a0}"
  tab              | "\t"
  new_line         | "\n"
  zero_width_space | " \u{200b}"
  soft_hyphen      | "\u{ad} "
  direction_mark   | " \u{200e} "
}

data Disguise { before: Gap?, between: Gap, after: Gap?, is_in_capitals: Bool }

fn Disguise.of(self, name: Str) -> Text {
  spaced = "{@before?.text else ""}{name.replace(" ", @between.text)}{@after?.text else ""}"
  if @is_in_capitals { spaced.upper_ascii() } else { spaced }
}

test "a name that reads as one that's taken is refused, and any other is accepted" (
  disguise: Disguise,
) {
  play(() => {
    (_, curator) = (enter(Details { ..kangaroo_paw, number: "Hot water" }), signed_in("admin"))
    for (name, is_taken) in [("Hot water", true), ("Hot waters", false), ("Hotwater", false)] {
      typed = disguise.of(name)
      details = Details { ..kangaroo_paw, number: BatchNumber.of(typed) else never }
      replies = [
        curator.post_call(Server.pretreatments.add(Pretreatment.of(typed) else never)),
        curator.post_call(Server.batches.add(details, 200)),
      ]
      for reply in replies {
        expect reply.status() == if is_taken { 400 } else { 200 }
      }
    }
  })
}

test "nobody takes a name that's disguised, on their account screen or by an invitation" {
  play(() => {
    ((ann, _), curator) = (invited("ann"), signed_in("admin"))
    refused: List<(UserName, Text)> = [
      ("\u{202e}rotaruC\u{202c}", "invisible character"),
      ("Curator\u{2800}", "invisible character"),
      ("\u{200e}", "invisible character"),
      ("\u{3164}", "invisible character"),
      ("Cur\u{430}tor", "can't mix Latin letters with Greek or Cyrillic"),
      ("Ann + Bo", "only letters, accents, digits, spaces and punctuation"),
      ("(2)", "needs a letter"),
    ]
    for (name, why) in refused {
      expect ann.send(Server.account.rename(Edit.of("ann", name))) fails e
        and e.field == "name"
        and e.message.contains(why)
      expect curator.send(Server.people.invite(name, "bo@example.com", :volunteer)) fails e
        and e.field == "name"
        and e.message.contains(why)
    }

    expect curator.send(Server.people.list()).map(it => it.name) == ["Curator", "ann"]
  })
}

test "real names are accepted, in any alphabet" {
  name: UserName = each("Zoë O’Brien-Smith", "Nguyễn Thị", "Мария", "李明", "Ann B. (2)")
  play(() => {
    ((ann, _), curator) = (invited("ann"), signed_in("admin"))
    expect ann.send(Server.account.rename(Edit.of("ann", name))) == name
    _ = ann.send(Server.account.rename(Edit.of(name, "ann")))
    curator.send(Server.people.invite(name, "bo@example.com", :volunteer))
  })
}

test "a pretreatment or a batch number may have symbols, but nothing invisible" {
  play(() => {
    (paw, curator) = (enter(), signed_in("admin"))
    for typed in ["Smoke\u{2800}", "\u{200e}", "\u{a0}"] {
      details = Details { ..kangaroo_paw, number: BatchNumber.of(typed) else never }
      expect curator.send(Server.pretreatments.add(Pretreatment.of(typed) else never)) fails e
        and e.field == "name"
        and e.message.contains("invisible character")
      expect curator.send(Server.batches.add(details, 200)) fails e
        and e.field == "number"
        and e.message.contains("invisible character")
      expect curator.send(Server.batches.update(paw, Edit.of(kangaroo_paw, details))) fails e
        and e.field == "number"
        and e.message.contains("invisible character")
    }

    curator.send(Server.pretreatments.add("Heat 80°C + smoke"))
    _ = enter(Details { ..kangaroo_paw, number: "№ 7½ + 2" })
  })
}
