// Each batch's history, which says who did what to it and when.
import time
import server/backend { Tx, User }
import ./access
import ./account
import ./perth
import ./records { Details, Entry, Event, Sowing }
import ./state { State }

// Call this once the batch has been saved. `State.rules` refuses a change that leaves it out.
pub fn record(edit db: State, edit tx: Tx, batch_id: Str, event: Event) {
  access.check_allowance(db, tx)
  batch = db.batches.get(batch_id) else panic("the caller has just saved it")
  entry = Entry {
    at: tx.now,
    by: tx.user_id,
    event: without_test_note(event),
    stored: batch.stock.stored,
  }

  db.history.insert((batch_id, tx.new_id()), entry)
}

// The test keeps its note, which may be long, so each line about it needn't have a copy.
fn without_test_note(event: Event) -> Event {
  match event {
    :sown(sowing) => :sown(Sowing { ..sowing, note: "" })
    :ended(sowing, outcome) => :ended(Sowing { ..sowing, note: "" }, outcome)
    :corrected(was, now, has_changed_note, reason) =>
      :corrected(Sowing { ..was, note: "" }, Sowing { ..now, note: "" }, has_changed_note, reason)
    else => event
  }
}

pub data Line {
  key id: Text,
  day: time.Date,
  name: Text,
  event: Event,  // An edit's notes are left blank.
  has_changed_notes: Bool,
  stored: Int,
}

// The newest comes first.
export query of_batch(user: User, db: State, id: Text) -> List<Line> {
  access.history_of(db, user, id).reversed().map((((_, entry_id), entry)) => Line {
    id: entry_id,
    day: perth.date(entry.at),
    name: account.name_of(db, entry.by),
    event: without_batch_notes(entry.event),
    has_changed_notes: entry.event is :edited(was, now) and was.notes != now.notes,
    stored: entry.stored,
  })
}

// A curator may have taken something out of the notes because volunteers mustn't know it.
fn without_batch_notes(event: Event) -> Event {
  :edited(was, now) = event else return event
  :edited(Details { ..was, notes: "" }, Details { ..now, notes: "" })
}
