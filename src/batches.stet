// What a curator does to batches.
import calls
import unicode
import server/backend { Now, Staff, Tx }
import ../share/stock { SomeSeeds, Stock }
import ./history
import ./perth
import ./records { Batch, BatchNumber, Details }
import ./state { State }

// What the form for a new batch starts with.
pub data NewForm { number: BatchNumber }

export query new_form(_: Staff, db: State, now: Now) -> NewForm {
  NewForm { number: free_number(db, perth.date(now).year) }
}

// The first of 2027-001, 2027-002 and so on that no batch has.
fn free_number(db: State, year: Int) -> BatchNumber {
  var serial = 1
  while db.batches.find(it => it.number, unicode.name_key("{year}-{serial.zero_pad(3)}"))
      is not none {
    serial += 1
  }

  BatchNumber.of("{year}-{serial.zero_pad(3)}") else panic("that's short enough")
}

// Returns the new batch's id.
export mutation add(
  _: Staff,
  edit db: State,
  edit tx: Tx,
  details: Details,
  received: SomeSeeds,
) -> Text {
  (id, today) = (tx.new_id(), perth.date(tx.now))
  check_number_is_free(db, id, details.number)
  if details.collected_on > today {
    fail calls.invalid("That day hasn't come yet.", field: "collected_on")
  }

  db.batches.insert(id, Batch { details, stock: Stock(received), entered_on: today })
  history.record(edit db, edit tx, id, :received)
  id
}

fn check_number_is_free(db: State, id: Str, number: Str) {
  (holder_id, holder) = db.batches.find(it => it.number, unicode.name_key(number)) else return
  if holder_id != id {
    fail calls.invalid(
      "A batch of {holder.details.species} already has that number.",
      field: "number",
    )
  }
}
