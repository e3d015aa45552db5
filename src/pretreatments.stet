// The pretreatments that a test can have. They're picked from a list and never typed, since results
// are only compared when their pretreatments have exactly the same name.
import calls
import server/backend { Staff, Tx, User }
import ./lookalikes
import ./records { Pretreatment }
import ./state { State }

pub const untreated = "Untreated"

const standard: List<Text> = [
  untreated,
  "Smoke",
  "Heat",
  "Heat and smoke",
  "Hot water",
  "Scarified",
  "Gibberellic acid",
]

pub spec fn is_listed(db: State, name: Str) -> Bool {
  standard.any(it => it == name) or db.pretreatments.entries().any(it => it.1 == name)
}

pub fn names(db: State) -> List<Text> {
  claim identical(result, standard + db.pretreatments.entries().map(it => Text(it.1)))
  claim every name: Text { result.has(name) == is_listed(db, name) }

  standard + db.pretreatments.all().values().map(it => Text(it))
}

export query list(_: User, db: State) -> List<Text> { names(db) }

export mutation add(_: Staff, edit db: State, edit tx: Tx, name: Pretreatment) {
  if lookalikes.flaw_in_number_or_pretreatment(name) is some(flaw) {
    fail calls.invalid(flaw.message, field: "name")
  }

  wanted = lookalikes.key_of(name)
  if names(db).first_where(it => lookalikes.key_of(it) == wanted) is some(twin) {
    fail calls.invalid("{twin} is already on the list.", field: "name")
  }

  db.pretreatments.insert(tx.new_id(), name)
}
