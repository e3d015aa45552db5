import server/scenarios
import ./account { signed_in }
import ./batches
import ./garden { enter, kangaroo_paw }
import ./main { play }
import ./pretreatments
import ./records { BatchNumber, Details, Pretreatment }

with scenarios

// What can stand for a space with no sign of it on a screen.
table Gap          | text: Str {
  plain            | " "
  doubled          | "  "
  no_break         | "\u{a0}"
  tab              | "\t"
  new_line         | "\n"
  zero_width_space | " \u{200b}"
  soft_hyphen      | "\u{ad} "
  direction_mark   | " \u{200e} "
}

data Disguise { before: Gap?, between: Gap, after: Gap?, is_in_capitals: Bool }

fn Disguise.of(self, name: Str) -> Text {
  spaced = "{@before?.text else ""}{name.replace(" ", @between.text)}{@after?.text else ""}"
  if @is_in_capitals { spaced.upper_ascii() } else { spaced }
}

test "a name that reads as one that's taken is refused, and any other is accepted" (
  disguise: Disguise,
) {
  play(() => {
    (_, curator) = (enter(Details { ..kangaroo_paw, number: "Hot water" }), signed_in("admin"))
    for (name, is_taken) in [("Hot water", true), ("Hot waters", false), ("Hotwater", false)] {
      typed = disguise.of(name)
      details = Details { ..kangaroo_paw, number: BatchNumber.of(typed) else never }
      replies = [
        curator.post_call(Server.pretreatments.add(Pretreatment.of(typed) else never)),
        curator.post_call(Server.batches.add(details, 200)),
      ]
      for reply in replies {
        expect reply.status() == if is_taken { 400 } else { 200 }
      }
    }
  })
}
