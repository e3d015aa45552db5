// Each batch's history, which says who did what to it and when.
import time
import server/backend { Tx, User }
import ./access
import ./account
import ./perth
import ./records { Entry, Event }
import ./state { State }

// Call this once the batch has been saved. `State.rules` refuses a change that leaves it out.
pub fn record(edit db: State, edit tx: Tx, batch_id: Str, event: Event) {
  batch = db.batches.get(batch_id) else panic("the caller has just saved it")
  entry = Entry { at: tx.now, by: tx.user_id, event, stored: batch.stock.stored }
  db.history.insert((batch_id, tx.new_id()), entry)
}

pub data Line { key id: Text, day: time.Date, name: Text, event: Event, stored: Int }

// The newest comes first.
export query of_batch(user: User, db: State, id: Text) -> List<Line> {
  access.history_of(db, user, id).reversed().map((((_, entry_id), entry)) => Line {
    id: entry_id,
    day: perth.date(entry.at),
    name: account.name_of(db, entry.by),
    event: entry.event,
    stored: entry.stored,
  })
}
