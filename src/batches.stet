// What a curator does to batches.
import calls
import unicode
import server/backend { Staff, Tx, User }
import ../share/stock { SomeSeeds, Stock }
import ./access
import ./perth
import ./records { Batch, Details }
import ./state { State }

pub data Listed { key id: Text, details: Details, stock: Stock }

export query list(user: User, db: State) -> List<Listed> {
  access.batches(db, user)
    .map(((id, batch)) => Listed { id, details: batch.details, stock: batch.stock })
}

// Returns the new batch's id.
export mutation add(
  _: Staff,
  edit db: State,
  edit tx: Tx,
  details: Details,
  received: SomeSeeds,
) -> Text {
  (id, today) = (tx.new_id(), perth.date(tx.now))
  check_number_is_free(db, id, details.number)
  if details.collected_on > today {
    fail calls.invalid("That day hasn't come yet.", field: "collected_on")
  }

  db.batches.insert(id, Batch { details, stock: Stock(received), entered_on: today })
  id
}

fn check_number_is_free(db: State, id: Str, number: Str) {
  (holder_id, holder) = db.batches.find(it => it.number, unicode.name_key(number)) else return
  if holder_id != id {
    fail calls.invalid(
      "A batch of {holder.details.species} already has that number.",
      field: "number",
    )
  }
}
